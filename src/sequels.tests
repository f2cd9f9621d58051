import ./fixtures { expect_brief, spellings }
import ./trades { Action, Thing }

test "every verb that's wished on a thing is heard, however many follow" {
  (first, second) = (each(Action.all), each(Action.grow, :shrink, :mend, :end))
  for at, verb in spellings(:verb(second)) {
    thing = Thing.all[at % Thing.all.size]
    images = Set.of([first, second, Action.end]).keys().map(action => "{action} yours {thing.name}")
    for opening in ["May your _", "Your _ will", "I'll watch your _", "I want your _ to"] {
      for joint in [" and", " and then", ",", ", then", " or", " but", " and will soon"] {
        start = opening.replace("_", thing.name)
        expect_brief("{start} {thing.verb(first)}{joint} {verb} and die", images.join(", "))
      }
    }
  }
}
