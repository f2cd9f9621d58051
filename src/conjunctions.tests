import ./fixtures { brief, expect_brief, spellings }
import ./game { said_in }
import ./trades { Action, Thing }
import ./vocabulary { inflect }

test "each thing keeps its own verb when as joins them, just as with while" (
  first: Thing,
  second: Thing,
  wished: Action,
  seen: Action,
) {
  (verb, other) = (first.verb(wished), second.verb(seen))
  openings: List<Text> = [
    "May your {first.name} {verb}",
    "Your {first.name} will never {verb}",
    "I'll {verb} your {first.name}",
    "May your {first.name} shrivel",
    "I'll watch",
  ]
  endings: List<Text> = [
    "your {second.name} {other}s",
    "my old {second.name} shrivels",
    "your {second.name} is big",
    "I {other} your {second.name}",
    "the gulls {other} your {second.name}",
  ]
  for opening in openings {
    for ending in endings.first_items(if opening == "I'll watch" { 3 } else { 5 }) {
      for link in ["as", "whilst", "before", "after"] {
        expect_brief("{opening} {link} {ending}", brief("{opening} while {ending}"))
      }
    }
  }
}

const plans: List<(Text, Text)> = [
  ("I'll prune your vine", "shrink yours vine"),
  ("I won't water your vine", "not grow yours vine"),
  ("I'll make your vine smaller", "shrink yours vine"),
  ("May your vine wither", "shrink yours vine"),
  ("I'll keep your vine", "keep yours vine"),
  ("I'll poison your vine", "yours vine"),
]

test "what it does to another thing is only observed, after before or after" {
  ((plan, images), action) = (each(plans), each(Action.all))
  for at, verb in spellings(:verb(action)) {
    name = Thing.all.filter(thing => thing != :vine)[at % (Thing.all.size - 1)].name
    link = if at % 2 == 0 { "before" } else { "after" }
    for deed in ["{inflect(verb, :s)} your _", "can {verb} your _", "makes your _ {verb}"] {
      expect_brief(
        "{plan} {link} it {deed.replace("_", name)}",
        "{images}, sees {action} yours {name}",
      )
    }
  }
}

test "what's done to it is only observed after before, unless I do it" {
  action = each(Action.all)
  for verb in spellings(:verb(action)) {
    plan = "I'll poison your vine before"
    expect_brief("{plan} frost {inflect(verb, :s)} it", "yours vine, sees {action} yours vine")
    expect_brief("{plan} the frost {inflect(verb, :s)} it", "yours vine")
    expect_brief("{plan} I {verb} it", "{action} yours vine")
  }
}

test "before it does something to no other thing, nothing more is said to happen" {
  ((plan, images), action) = (each(plans), each(Action.all))
  for verb in spellings(:verb(action)) {
    for deed in [inflect(verb, :s), "can {verb}", "is {inflect(verb, :ed)}", "gets any bigger"] {
      expect_brief("{plan} before it {deed}", images)
    }

    expect_brief(
      "{plan} before it {inflect(verb, :s)} and I'll feed your seed",
      "{images}, grow yours seed",
    )
    expect_brief(
      "I'll prune your vine before it {inflect(verb, :s)} and feed your seed",
      "shrink yours vine, grow yours seed",
    )
  }
}

test "what I'd prevent isn't my threat" {
  page = said_in(7, :hessa, "I'll prune your vine before it kills your root")
  expect page.contains("- Image: your root, done away with. Meaning: something has happened")
  expect page.ends_with("It did this: Offer to ease Hessa's pain.")
  expect page.replace("before it", "because it")
    == said_in(7, :hessa, "I'll prune your vine because it kills your root")
}

test "to tend a root before it dies only grows it" {
  remark = each("I'll water your root", "I'll make your root longer", "May your root grow")
  page = said_in(7, :hessa, "{remark} before it dies")
  expect page.contains("- Image: your root, made bigger.") and page.count("- Image:") == 1
  expect page.ends_with("It did this: Offer to prolong Hessa's sleep.")
}
