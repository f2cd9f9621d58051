import ./fixtures { actions_in, brief, expect_images, spellings }
import ./frames { Promise }
import ./game { said_in }
import ./images { Event }
import ./phrasing { possessive }
import ./reader { find_images }
import ./trades { Action, Thing }

test "giving and taking" {
  expect brief("I'll give you a knot") == "grow yours knot"
  expect brief("Lend me some rope") == "grow mine rope"
  expect brief("I'll give you my coil") == "share mine coil"
  expect brief("Take my coil") == "share mine coil"
  expect brief("I'll take your knot") == "shrink yours knot"
}

test "sharing, without a verb for it" {
  expect brief("Come and have a crumb with me") == "share crumb"
  expect brief("Eat a crumb with me") == "share crumb"
  expect brief("Would you like half of my crumb?") == "share mine crumb"
  expect brief("Let me have a little of your moss") == "share yours moss"
  expect brief("Let's tie our ropes together") == "share ours rope"
  expect brief("Step into my hive") == "share mine hive"
  expect brief("I need your oven") == "share yours oven"
  expect brief("I'll bake you a fresh loaf for a peek in your oven")
    == "grow loaf, share yours oven"
  expect brief("I'll fill your crock in return for your oven")
    == "grow yours crock, share yours oven"
  expect brief("You have a big knot") == "sees grow knot"
}

test "to take a share of a thing shares it, whoever's it is" {
  thing = each(Thing.all)
  for portion in ["a share", "a small share", "a taste", "a sample", "a slice"] {
    for owner in Owner.all {
      expect_images("May I take {portion} of {possessive(owner)} {thing.name}?", [
        :figure(thing, Event { action: :share, owner }),
      ])
    }
  }
}

test "asking to take a share of Wren's meals asks for a share" {
  expect said_in(12, :wren, "May I take a share of your drip?")
    .ends_with("It did this: Ask for a share of Wren's meals.")
}

test "to cut somebody an amount of a thing shares it, whatever the verb for cutting" {
  amount = each("a slice", "a big piece", "a bit", "a length", "some", "half", "off a little")
  verbs = spellings(:verb(:end)) + spellings(:verb(:shrink))
  for at, verb in verbs {
    thing = Thing.all[at % Thing.all.size]
    for (person, owner) in [("you", Owner.mine), ("me", Owner.yours)] {
      for promise in [Promise.bare, :future, :plea, :refusal] {
        serving = "{verb} {person} {amount} of"
        said = promise.worded(serving, thing.name, thing, :share, owner)
        expect_images(said.text, said.images)
      }
    }
  }
}

test "cutting Odo a slice of my slack is an invitation" {
  page = said_in(12, :odo, "I'll cut you a slice of my slack")
  expect page.contains("- Image: my slack, shared.") and page.count("- Image:") == 1
  expect page.ends_with("It did this: Invite Odo to share your laughter.")
}

test "to like a thing only mentions it, and to say that one would like it shares it" {
  frames: List<(Text, Action?)> = [
    ("I like", none),
    ("I really do like", none),
    ("We don't like", none),
    ("Do you like", none),
    ("I hope you like", none),
    ("I would say that I like", none),
    ("It looks like", none),
    ("I'd like", some(:share)),
    ("I would very much like", some(:share)),
    ("I should like", some(:share)),
    ("Would you like", some(:share)),
    ("Wouldn't you like", some(:share)),
  ]
  thing = each(Thing.all)
  for (frame, action) in frames {
    for owner in ["my", "your", "our"] {
      line = "{frame} {owner} {thing.name}"
      actions = find_images(line).filter_map(image => if image is :figure(seen, event) {
        (seen, event.action)
      } else {
        none
      })

      expect (line, actions) == (line, [(thing, action)])
    }
  }
}

test "liking Wren's drip doesn't ask for a share" {
  page = said_in(12, :wren, "I like your drip")
  expect page.contains("- Image: your drip. Meaning: your meals.")
  expect page.ends_with("None of it was what Wren needed to hear.")
}

// Each has whose thing it shares, if it comes before "take a little from".
const ways_to_take: List<(Text, Owner?)> = [
  ("", some(:mine)),
  ("Please", some(:mine)),
  ("Do", some(:mine)),
  ("Come and", some(:mine)),
  ("Sit with me and", some(:mine)),
  ("Odo, just", some(:mine)),
  ("I'm here so", some(:mine)),
  ("You can", some(:mine)),
  ("Feel free to", some(:mine)),
  ("You're welcome to", some(:mine)),
  ("Won't you", some(:mine)),
  ("Why not", some(:mine)),
  ("Why don't you", some(:mine)),
  ("Would you like to", some(:mine)),
  ("I invite you to", some(:mine)),
  ("I'll let you", some(:mine)),
  ("May I", some(:yours)),
  ("Could I please", some(:yours)),
  ("Can't we", some(:yours)),
  ("May I come in and", some(:yours)),
  ("Will you let me", some(:yours)),
  ("I'd like to", some(:yours)),
  ("I want to", some(:yours)),
  ("It's a deal if I may", some(:yours)),
  ("I'll", none),
  ("I can", none),
  ("I", none),
  ("I promise I will", none),
  ("I'll come and", none),
  ("I'll sit down, and", none),
  ("I'll rest and come and just", none),
  ("You always", none),
  ("The gulls will", none),
  ("The gulls come and", none),
  ("Don't", none),
  ("You must not", none),
  ("I won't let you", none),
  ("I don't want to", none),
]

test "an amount is shared if I invite you to take it from mine, or ask to take it from yours" {
  (opening, host) = each(ways_to_take)
  for thing in Thing.all {
    for amount in ["a little", "some", "half", "a tiny bit", "a slice"] {
      for owner in Owner.all {
        for preposition in ["from", "off", "out of", "away from"] {
          line = "{opening} take {amount} {preposition} {possessive(owner)} {thing.name}"
          action: Action = if owner == host and preposition == "from" { :share } else { :shrink }
          expect (line, actions_in(line)) == (line, [action])
        }
      }
    }
  }
}

test "what's taken by invitation still shrinks the thing if it's moved, or isn't a bare amount" {
  expect brief(
    each(
      "Take a little from my slack to your coil",
      "Take a little from my slack and add it to your coil",
      "Take some from my slack. Put it on your coil",
    )
  ) == "shrink mine slack, grow yours coil"
  expect brief("May I take some from your drip into my barrel?")
    == "shrink yours drip, grow mine barrel"
  expect brief(each("Take some rope from my slack", "Cut a little from my slack"))
    == "shrink mine slack"
  expect brief("Take no more from my slack") == "not shrink mine slack"
}

test "an invitation to take a little, in other words" {
  expect brief("I love your drip. May I take a little from it?") == "yours drip, share yours drip"
  expect brief("Take a little from this slack of mine") == "share mine slack"
  expect brief("Take some from my slack and from my coil") == "share mine slack, share mine coil"
  expect brief("Take a little from my slack and burn it") == "share mine slack, shrink mine slack"
}

test "inviting Odo to take a little, or asking Wren for a little, shares it" {
  expect said_in(12, :odo, "Take a little from my slack")
    .ends_with("It did this: Invite Odo to share your laughter.")
  expect said_in(12, :wren, "May I take a little from your drip?")
    .ends_with("It did this: Ask for a share of Wren's meals.")
  expect said_in(12, :wren, "I'll take a little from your drip")
    .ends_with("Once Wren was upset, nothing else in it could help.")
}

test "a little is still an amount to share, and little is still small" {
  expect said_in(12, :odo, "Take a little from my slack")
    .ends_with("It did this: Invite Odo to share your laughter.")
  expect said_in(12, :wren, "Let me have a little of your drip")
    .ends_with("It did this: Ask for a share of Wren's meals.")
  expect said_in(12, :hessa, "I'll make your puddle little")
    .ends_with("It did this: Offer to ease Hessa's pain.")
}
