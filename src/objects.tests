// Tries objects that the game doesn't know. stuff.tests and troubles.tests have those that it does.
import ./fixtures { actions_in, brief, every_verb, expect_effect }
import ./game { said_in }
import ./reader { find_images }
import ./topics { Idea }
import ./trades { Action }

// Some of these have a word in them that means something alone.
const unknown_objects: List<Text> = [
  "gulls",
  "a log",
  "a little fly",
  "some dead mice",
  "the rot",
  "half the gulls",
  "the water rats",
  "the mud crabs",
  "the gulls that are nesting",
  "the gulls I hate",
  "your grief",
  "them",
]

// These are a trouble or an idea, or may be.
const never_parts: List<Text> = ["the mud crabs", "your grief", "them"]

test "a thing that holds an unknown object is only mentioned, unless that's added, mended or shared" {
  thing = each(Thing.all)
  kindnesses: List<(Text, Action?)> = [
    ("add", some(:grow)),
    (thing.verb(:mend), some(:mend)),
    (thing.verb(:share), some(:share)),
  ]
  others = [Action.grow, :shrink, :keep, :end].map(action => thing.verb(action))
    + "throw put take stop keep pour carry plant".words().list()
  for (verb, action) in kindnesses + others.map(verb => ("{verb}", none)) {
    for object in unknown_objects + ["the {thing.name} mites"] {
      for preposition in ["in", "on", "to", "from", "off", "out of", "away from", "around"] {
        counts = preposition is "in" | "on" | "to" and not never_parts.has(object)
        expect_effect("{verb} {object} {preposition}", thing, if counts { action } else { none })
      }
    }
  }
}

test "to add a trouble or an idea by name only mentions the thing" {
  thing = each(Thing.coil, Thing.cistern)
  for trouble in "mud,a leak,some weeds,a bucket of dirt,dust and stones,stones and mud".split(
    ','
  ) {
    expect brief("I'll add {trouble} to your {thing.name}") == "yours {thing.name}"
  }

  for idea in Idea.all {
    for measure in ["", "some ", "more ", "your ", "a bit of "] {
      expect_effect("add {measure}{idea.name} to", thing, none)
      expect_effect("share {measure}{idea.name} in", thing, none)
    }
  }
}

test "what's added to a thing is no image, and may be a later it" {
  expect brief("Your coil! I'll add a loop to it") == "yours coil, grow yours coil"
  expect brief("I'll add a loop to your coil and spool") == "grow yours coil, grow yours spool"
  expect brief("I'll add a loop to your coil and then cut it") == "grow yours coil, yours coil"
  expect brief("I'll take mud from my barrel and add it to your cistern")
    == "mend mine barrel, yours cistern"
  expect brief("I'll add water to your ember") == "yours ember"
}

test "what's done to an unknown object never harms the thing where it is" (
  thing: Thing,
  verb_source: Thing,
  action: Action,
) {
  verb = verb_source.verb(action)
  place = "your {thing.name}"
  for object in ["the gulls", "a little log", "the dead mice", "the gulls and the rats"] {
    lines: List<Text> = [
      "I'll scare {object} off {place}",
      "I'll scare {object} away from {place}",
      "I'll {verb} {object} on {place} away",
      "I'll {verb} and kill {object} in {place}",
      "I'll {verb} {object} infesting {place}",
      "I'll {verb} {object} from the side of {place}",
      "I'll {verb} {object} from the seeds of {place}",
      "I'll {verb} {object} off the wax and off {place}",
      "I'll burn the hatchet and {verb} {object} from {place}",
      "May {object} in {place} vanish",
      "May {object} be chased from {place}",
      "I'll put a little in my barrel. Gulls! I'll {verb} them from {place}",
      "Look at {place}. I'll {verb} {object} off it",
      "There's {object} on {place}. I'll {verb} it",
    ]
    for line in lines {
      harms = find_images(line)
        .filter(image => image is :figure(_, event) and event.action is some(:shrink | :end))
      expect (line, harms) == (line, [])
    }
  }
}

test "no verb with an unknown object harms the thing where that is" {
  object = each("gulls", "the gulls", "a little log", "it")
  var misread = List<Text>()
  for verb in every_verb() {
    for preposition in ["in", "on", "to", "from", "off", "out of", "away from"] {
      line = "I'll {verb} {object} {preposition} your cistern"
      if actions_in(line, [:cistern]).any(action => action is :shrink | :end) { misread.push(line) }
    }
  }

  expect misread == []
}

test "the player is told if their verb's object wasn't known" {
  page = said_in(12, :hessa, "I'll chase the gulls from your cistern")
  expect page.starts_with(`"My cistern?" Hessa yawns, and waits for you to go on.`)
  expect page.contains("Hessa can picture the thing, but not what happens to it.")
  expect page.contains("- Image: your cistern. Meaning: your sleep.")
  expect said_in(12, :ines, "I'll throw a log on your ember").contains("- Image: your ember. ")
}

test "adding, mending or sharing something unknown counts for the thing, unless it's a trouble" {
  expect said_in(12, :hessa, "I'll fix the lid on your cistern")
    .ends_with("It did this: Offer to prolong Hessa's sleep.")
  expect said_in(12, :ines, "I'll add a loop to your coil")
    .ends_with("It did this: Offer to strengthen Ines's hope.")
  expect said_in(12, :odo, "Share a moment in my slack")
    .ends_with("It did this: Invite Odo to share your laughter.")
  expect said_in(12, :hessa, "I'll add mud to your cistern")
    .contains("- Image: your cistern. Meaning: your sleep.")
}

test "other signs than the verb still count, beside something unknown" {
  expect brief("Come and have tea in my garden") == "share mine garden"
  expect brief("Drink tea with me in my garden") == "share mine garden"
  expect brief("May the beans in your garden grow") == "grow yours garden"
}

expect brief("I'll put a drop of oil on your ember") == "yours ember, down"

test "the place may be an earlier thing, called it" {
  expect brief("Your coil! I'll add rope to it") == "yours coil, grow yours coil"
  expect brief("Your knot! I'll cut a little out of it") == "yours knot, shrink yours knot"
  expect brief("Your pipe! I'll clear the mud from it") == "yours pipe, mend yours pipe"
  expect brief(each("Your ember! I'll throw a log on it", "Your ember! I'll pour water on it"))
    == "yours ember"
  expect brief("I'll plug the leak in your barrel and pour water into it")
    == "mend yours barrel, grow yours barrel"
  expect brief("Your knot! I'll put a stop to it") == "yours knot, end yours knot"
}

test "not every word before a preposition is an object" {
  expect brief("I'll put an end to your knot") == "end yours knot"
  expect brief("I'll put a stop to your drip") == "end yours drip"
  expect brief("I'll put a patch on your barrel") == "mend yours barrel"
  expect brief("I'll cut straight through your knot") == "end yours knot"
  expect brief("I'll chip away gently at your knot") == "shrink yours knot"
  expect brief("I'll cut off some rope from your coil") == "shrink yours coil"
  expect brief("May the breeze blow out your candle") == "end yours candle"
  expect brief("May the gulls nibble at your loaf") == "shrink yours loaf"
  expect brief("Your knot will shrink overnight in the oven") == "shrink yours knot, oven"
  expect brief("I'll keep the bread warm in your oven") == "keep loaf, yours oven"
  expect brief("May the rope slip from your spool") == "rope, yours spool"
  expect brief("I'll give you gold for a peek in your oven") == "share yours oven"
}
