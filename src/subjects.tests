import ./fixtures { brief, expect_brief, spellings }
import ./trades { Action, Thing }
import ./vocabulary { inflect }

test "what I'll watch or make things do is what happens to them, whatever the verb" {
  action = each(Action.all)
  seen = if action == :share { "" } else { "sees " }  // To share is never only observed.
  for at, verb in spellings(:verb(action)) {
    name = Thing.all[at % Thing.all.size].name
    expect_brief("I'll watch your {name} {verb}", "{action} yours {name}")
    expect_brief("Watch your poor {name} slowly {verb}", "{action} yours {name}")
    expect_brief("I won't watch your {name} be {verb}", "not {action} yours {name}")
    expect_brief("I watched your {name} {verb}", "{seen}{action} yours {name}")
    for helper in ["watch", "make", "help"] {
      expect_brief(
        "I'll {helper} your root and your coil {verb}",
        "{action} yours root, {action} yours coil",
      )
    }
  }
}

test "each thing keeps its own verb when as joins them, just as with while" (
  first: Thing,
  second: Thing,
  wished: Action,
  seen: Action,
) {
  (verb, other) = (first.verb(wished), second.verb(seen))
  openings: List<Text> = [
    "May your {first.name} {verb}",
    "Your {first.name} will never {verb}",
    "I'll {verb} your {first.name}",
    "May your {first.name} shrivel",
    "I'll watch",
  ]
  endings: List<Text> = [
    "your {second.name} {other}s",
    "my old {second.name} shrivels",
    "your {second.name} is big",
    "I {other} your {second.name}",
    "the gulls {other} your {second.name}",
  ]
  for opening in openings {
    for ending in endings.first_items(if opening == "I'll watch" { 3 } else { 5 }) {
      for link in ["as", "whilst", "before", "after"] {
        expect_brief("{opening} {link} {ending}", brief("{opening} while {ending}"))
      }
    }
  }
}

test "every verb that's wished on a thing is heard, however many follow" {
  (first, second) = (each(Action.all), each(Action.grow, :shrink, :mend, :end))
  for at, verb in spellings(:verb(second)) {
    thing = Thing.all[at % Thing.all.size]
    images = Set.of([first, second, Action.end]).keys().map(action => "{action} yours {thing.name}")
    for opening in ["May your _", "Your _ will", "I'll watch your _", "I want your _ to"] {
      for joint in [" and", " and then", ",", ", then", " or", " but", " and will soon"] {
        start = opening.replace("_", thing.name)
        expect_brief("{start} {thing.verb(first)}{joint} {verb} and die", images.join(", "))
      }
    }
  }
}

const plans: List<(Text, Text)> = [
  ("I'll prune your vine", "shrink yours vine"),
  ("I won't water your vine", "not grow yours vine"),
  ("I'll make your vine smaller", "shrink yours vine"),
  ("May your vine wither", "shrink yours vine"),
  ("I'll keep your vine", "keep yours vine"),
  ("I'll poison your vine", "yours vine"),
]

test "what it does to another thing is only observed, after before or after" {
  ((plan, images), action) = (each(plans), each(Action.all))
  for at, verb in spellings(:verb(action)) {
    name = Thing.all.filter(thing => thing != :vine)[at % (Thing.all.size - 1)].name
    link = if at % 2 == 0 { "before" } else { "after" }
    for deed in ["{inflect(verb, :s)} your _", "can {verb} your _", "makes your _ {verb}"] {
      expect_brief(
        "{plan} {link} it {deed.replace("_", name)}",
        "{images}, sees {action} yours {name}",
      )
    }
  }
}

test "what's done to it is only observed after before, unless I do it" {
  action = each(Action.all)
  for verb in spellings(:verb(action)) {
    plan = "I'll poison your vine before"
    expect_brief("{plan} frost {inflect(verb, :s)} it", "yours vine, sees {action} yours vine")
    expect_brief("{plan} the frost {inflect(verb, :s)} it", "yours vine")
    expect_brief("{plan} I {verb} it", "{action} yours vine")
  }
}

test "before it does something to no other thing, nothing more is said to happen" {
  ((plan, images), action) = (each(plans), each(Action.all))
  for verb in spellings(:verb(action)) {
    for deed in [inflect(verb, :s), "can {verb}", "is {inflect(verb, :ed)}", "gets any bigger"] {
      expect_brief("{plan} before it {deed}", images)
    }

    expect_brief(
      "{plan} before it {inflect(verb, :s)} and I'll feed your seed",
      "{images}, grow yours seed",
    )
    expect_brief(
      "I'll prune your vine before it {inflect(verb, :s)} and feed your seed",
      "shrink yours vine, grow yours seed",
    )
  }
}
