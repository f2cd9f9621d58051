import ./fixtures { actions_in }
import ./game { said_in }
import ./trades { Action, Thing }

test "what a thing has in it is what's described, and what it or them stands for" {
  thing = each(Thing.all)
  for has in ["has", "has got", "is full of"] {
    for (object, pronoun, action) in [
      ("gulls", "them", none),
      ("a big gull", "it", none),
      ("a dead mouse in it", "it", none),
      ("mud in it", "it", some(Action.mend)),
      ("a little leak", "it", some(Action.mend)),
      ("weeds", "them", some(Action.mend)),
    ] {
      sight = "Your {thing.name} {has} {object}"
      seen: List<Action> = if has == "is full of" and action is none { [:grow] } else { [] }
      expect (sight, actions_in(sight)) == (sight, seen)
      for verb in ["clear", "stop", "reduce", thing.verb(:end)] {
        line = "{sight}, I'll {verb} {pronoun}"
        expect (line, actions_in(line)) == (line, if action is some(cure) { [cure] } else { seen })
      }
    }
  }
}

test "them is never one thing, if something else could be meant" {
  thing = each(Thing.all)
  for action in [Action.shrink, :end] {
    line = "I love your {thing.name}. If gulls come I'll {thing.verb(action)} them"
    expect (line, actions_in(line)) == (line, [])
  }
}

test "what's wrong in Hessa's cistern isn't mistaken for the cistern" {
  expect said_in(12, :hessa, "Your cistern has mud in it, I'll clear it")
    .ends_with("It did this: Offer to prolong Hessa's sleep.")
  remark = each(
    "Your cistern has a big hole",
    "Your cistern has gulls on it, I'll chase them",
    "No water from your cistern",
  )
  expect said_in(12, :hessa, remark).ends_with("None of it was what Hessa needed to hear.")
}
