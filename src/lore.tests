import ./fixtures { sample_town, towns_with }
import ./trades { Role }

test "an answer follows the local custom" {
  expect about_thing(sample_town(), :knot).contains("jams the pulley")
  expect about_thing(sample_town(), :crust).contains("breaks your teeth")
  expect about_thing(sample_town(), :crumb).contains("three times a day")
}

// The phrases by which a reader would tell each part from the others.
table signs_of(role: Role) -> Str {
  :whole    => "all of it|the whole|the lot|everything together"
  :everyday => "every day|every morning|each morning|times a day|at breakfast"
  :nuisance => "nobody wants|hate|rots|do without|horrible|lose sleep|stings|uninvited|wish they"
  :origin   => "new rope|new water|new loaf|new flame|new bees|everything new"
  :store    => "keep it|keep them|years to fill|for winter|in winter|hard winters|put it by|put by"
}

test "what I'm told about a thing describes the part that it plays in this town, and no other" {
  thing = each(Thing.all)
  for town in towns_with(:time) {
    answer = about_thing(town, thing).lower_ascii()
    described =
      Role.all.filter(role => signs_of(role).split('|').any(sign => answer.contains(sign)))
    expect (answer, described) == (answer, [town.role_of(thing)])
  }
}

test "an answer names its thing, and tells the two customs apart" {
  thing = each(Thing.all)
  expect custom(thing, each(true, false)).lower_ascii().contains(thing.name)
  expect (custom(thing, true) == custom(thing, false)) == (thing.usual_role == :whole)
}

test "both ends of the honest quality get one answer, which names the honest end first" {
  honest_quality = each(Quality.all[2..])
  town = Town { ..sample_town(), honest_quality }
  answer = about_quality(town, honest_quality)
  expect about_quality(town, opposite(honest_quality)) == answer
  (before, _) = answer.cut_text(opposite(honest_quality).name)
  expect before.contains(honest_quality.name) and before != answer
}
