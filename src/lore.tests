import ./fixtures { sample_town }

test "an answer follows the local custom" {
  expect about_thing(sample_town(), :knot).contains("jams the pulley")
  expect about_thing(sample_town(), :crust).contains("breaks your teeth")
  expect about_thing(sample_town(), :crumb).contains("three times a day")
}

test "an answer names its thing, and tells the two customs apart" {
  thing = each(Thing.all)
  expect custom(thing, each(true, false)).lower_ascii().contains(thing.name)
  expect (custom(thing, true) == custom(thing, false)) == (thing.usual_role == :whole)
}

test "both ends of the honest quality get one answer, which names the honest end first" {
  honest_quality = each(Quality.all[2..])
  town = Town { ..sample_town(), honest_quality }
  answer = about_quality(town, honest_quality)
  expect about_quality(town, opposite(honest_quality)) == answer
  (before, _) = answer.cut_text(opposite(honest_quality).name)
  expect before.contains(honest_quality.name) and before != answer
}
