import ./fixtures { expect_images }
import ./frames { Promise }
import ./game { said_in }
import ./images { Event, Image }
import ./trades { Action, Thing }

test "what's said of a list of things is said of each" (
  first: Thing,
  second: Thing,
  action: Action,
) {
  things = Set.of([first, second, Thing.coil]).keys()
  for promise in [Promise.wish, :forecast, :charm] {
    for joint in [" and your ", " and ", ", your ", " and your poor old "] {
      names = things.map(thing => thing.name).join(joint)
      event = Event { action, owner: :yours, is_negated: promise.is_negated }
      expect_images(
        promise.worded(first.verb(action), names, first, action, :yours).text,
        things.map(thing => Image.figure(thing, event)),
      )
    }
  }
}

test "a wish for two things is a wish for both" {
  expect said_in(12, :hessa, "May your cistern and barrel fill")
    .ends_with("It did this: Offer to prolong Hessa's sleep.")
  expect said_in(12, :hessa, "May your puddle and your cistern fill").contains("That went badly.")
}
