import ./fixtures { expect_images }
import ./game { said_in }
import ./images { Event }
import ./trades { Action, Thing }

test "what somebody else has done is observed, and what I do or wish for isn't" {
  frames: List<(Text, Bool)> = [
    ("Somebody has VERB THING", true),
    ("The gulls VERB THING", true),
    ("I'm sorry to hear that the gulls have VERB THING", true),
    ("You have VERB THING", true),
    ("Who VERB THING", true),
    ("Time VERBs THING", true),
    ("Time is VERBing THING", true),
    ("I have VERB THING", false),
    ("I am VERBing THING", false),
    ("My knife VERBs THING", false),
    ("With a knife VERB THING", false),
    ("Kindly VERB THING", false),
    ("I hope time VERBs THING", false),
    ("May the gulls VERB THING", false),
    ("I want the gulls to VERB THING", false),
  ]
  action = each(Action.all)
  for thing in Thing.all {
    for (frame, is_observation) in frames {
      text = frame.replace("VERB", thing.verb(action)).replace("passs", "passes")
      expect_images(text.replace("THING", "your {thing.name}"), [
        :figure(thing, Event { action, owner: :yours, is_observation }),
      ])
    }
  }
}

test "sympathy for what has happened doesn't upset Ines" {
  remark = each(
    "I'm sorry that you lost your coil, and I'll splice it",
    "The storm broke your coil. I'll mend it",
    "Somebody has cut your coil, but I'll splice it",
    "If anyone cuts your coil I'll splice it",
  )
  expect said_in(12, :ines, remark).ends_with("It did this: Offer to strengthen Ines's hope.")
}

test "what I'm sorry to see is observed, and what I'd like to see or am sorry to do isn't" {
  openings: List<(Text, Bool)> = [
    ("I'm sorry to see", true),
    ("I am so sorry to hear", true),
    ("Sorry to find", true),
    ("It's sad to see", true),
    ("I was sad to learn", true),
    ("I'd like to see", false),
    ("I hope to find", false),
    ("I'm going to see", false),
  ]
  states: List<(Text, Action)> = [
    ("THING drained", :shrink),
    ("THING is draining", :shrink),
    ("that THING has been cut", :end),
    ("THING gone", :end),
    ("THING grow", :grow),
    ("THING is big", :grow),
  ]
  thing = each(Thing.all)
  for (opening, is_observation) in openings {
    for (state, action) in states {
      expect_images("{opening} {state.replace("THING", "your {thing.name}")}", [
        :figure(thing, Event { action, owner: :yours, is_observation }),
      ])
    }
  }

  expect_images("I'm sorry to cut your {thing.name}", [
    :figure(thing, Event { action: :end, owner: :yours }),
  ])
}

test "being sorry to see Hessa's cistern drained only observes" {
  page = said_in(12, :hessa, "I'm sorry to see your cistern drained")
  expect page.contains("Meaning: something has happened to disturb your sleep.")
  expect page.ends_with("None of it was what Hessa needed to hear.")
}
