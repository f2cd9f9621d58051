// Puts a thing's own stuff into it, takes some out, and moves it from one thing to another.
import ./fixtures { actions_in, brief, every_verb, expect_effect, expect_images }
import ./game { said_in }
import ./images { Event, Image }
import ./trades { Trade }

table names_of_whole(trade: Trade) -> Str {
  :rope       => "rope cord twine"
  :plumbing   => "pipe plumbing water"
  :baking     => "loaf loaves bread"
  :lighting   => "lamp lamplight fire"
  :gardening  => "garden water"
  :beekeeping => "hive bees"
}

// Lists some ways to name a thing's own stuff.
pub fn own_stuff(thing: Thing) -> List<Text> {
  names = "{thing.name} {names_of_whole(thing.trade)} {if thing == :comb { "honey" } else { "" }}"
  measures: List<Text> = ["", "some ", "the ", "more ", "a little ", "a bit of lovely fresh "]
  names.words().list().flat_map(name => measures.map(measure => "{measure}{name}"))
}

test "whatever its own stuff is put into is what grows" {
  thing = each(Thing.all)
  for stuff in own_stuff(thing) {
    for verb in "add put pour wind throw".words() {
      for preposition in "to in into on onto".words() {
        expect_effect("{verb} {stuff} {preposition}", thing, :grow)
      }
    }
  }
}

test "putting stuff in, in other words" {
  expect brief("Let me gently pour cold water back into your poor broken cistern")
    == "grow yours cistern"
  expect brief("I'll put a loaf of bread in your oven") == "grow yours oven"
  expect brief("I'll put a little in your barrel") == "grow yours barrel"
  expect brief("I'll add no more rope to your knot") == "not grow yours knot"
  expect brief("Stop putting rope on your knot") == "not grow yours knot"
  expect brief("I'll add rope to your coil and your spool") == "grow yours coil, grow yours spool"
  expect brief("I'll cut your knot to add rope to your coil") == "end yours knot, grow yours coil"
  expect brief("I'll cut and wind rope onto your coil") == "grow yours coil"
}

test "putting rope on Ines's coil gives her hope" {
  page =
    said_in(12, :ines, each("I'll add rope to your coil", "I'll wind more rope onto your coil"))
  expect page.starts_with(`"Thicken my coil?" Ines swings her feet.`)
  expect page.contains("- Image: your coil, made bigger.") and page.count("- Image:") == 1
  expect page.ends_with("It did this: Offer to strengthen Ines's hope.")
}

test "honey fills a comb, and a loaf an oven" {
  expect said_in(7, :wren, "I'll pour honey into your comb")
    .ends_with("It did this: Offer to strengthen Wren's trust.")
  expect said_in(7, :tobit, "I'll put a loaf in your oven").starts_with(`"Stoke my oven?"`)
}

test "whatever its own stuff, or an amount, is taken out of is what shrinks" {
  thing = each(Thing.all)
  amounts: List<Text> = ["a little", "some", "half", "a tiny bit", "a slice", "a few inches"]
  for stuff in own_stuff(thing) + amounts {
    for verb in "take cut remove drain pull pour".words() {
      for preposition in ["from", "off", "out of"] {
        expect_effect("{verb} {stuff} {preposition}", thing, :shrink)
      }
    }
  }
}

test "taking stuff out, in other words" {
  expect brief("I'll prise some wax out of your comb") == "end wax, yours comb"
  expect brief("I'll prise some honey out of your comb") == "shrink yours comb"
  expect brief("Slice a little off your loaf") == "shrink yours loaf"
  expect brief("I'll draw water from your puddle") == "shrink yours puddle"
  expect brief("I'll cut the rope away from your knot") == "shrink yours knot"
  expect brief("I'll stop them taking rope from your coil") == "not shrink yours coil"
}

test "cutting rope from Ines's coil weakens her hope, and promising not to is a comfort" {
  page = said_in(12, :ines, "I'll cut some rope from your coil")
  expect page.starts_with(`"Unwind my coil?" Ines climbs one rung further from you.`)
  expect page.contains("- Image: your coil, made smaller.") and page.count("- Image:") == 1
  expect said_in(12, :ines, "I'll never cut rope from your coil")
    .ends_with("It did this: Offer to strengthen Ines's hope.")
}

test "draining water from Hessa's puddle eases her pain" {
  expect said_in(12, :hessa, "I'll drain the water from your puddle")
    .contains("- Image: your puddle, made smaller. Meaning: to ease your pain.")
}

test "what's done to stuff, or to a lack of it, never does away with the thing" {
  thing = each(Thing.all)
  lines: List<Text> = [
    "I'll take a little from your {thing.name} and throw it away",
    "I'll take a little from your {thing.name}. I'll {thing.verb(:end)} it",
    "No water from your {thing.name}",
    "No more water from your {thing.name}",
    "May your {thing.name} have no gulls",
  ]
  expect lines.filter(line => actions_in(line).has(:end)) == []
}

// Lists what's the own stuff of both things.
fn shared_stuff(from: Thing, to: Thing) -> List<Text> {
  amounts: List<Text> = ["a little", "some"]
  if from.trade != to.trade { return amounts }

  names = names_of_whole(from.trade).words()
  amounts + names.map(name => "{name}") + names.map(name => "some of the {name}")
}

test "when stuff goes from one thing to another, the first shrinks and the second grows" {
  from = each(Thing.all)
  for to in Thing.all.filter(
    other => other != from and (other.trade == from.trade or other == :coil)
  ) {
    (source, goal) = ("my {from.name}", "your {to.name}")
    for stuff in shared_stuff(from, to) {
      for verb in "move carry bring send transfer take pull drain pour put".words() {
        for is_negated in [false, true] {
          opening = "{if is_negated { "I won't" } else { "I'll" }} {verb} {stuff}"
          less = Image.figure(from, Event { action: :shrink, owner: :mine, is_negated })
          more = Image.figure(to, Event { action: :grow, owner: :yours, is_negated })
          expect_images("{opening} from {source} to {goal}", [less, more])
          expect_images("{opening} out of {source} into {goal}", [less, more])
          expect_images("{opening} to {goal} from {source}", [more, less])
        }
      }
    }
  }
}

test "the stuff or the verb may be understood from the place before" {
  thing = each(Thing.all.filter(other => other != :barrel))
  whole = thing.trade.usual_thing(:whole).name
  (place, name) = ("your {thing.name}", "yours {thing.name}")
  expect brief("I'll take a little from my barrel and add it to {place}")
    == "shrink mine barrel, grow {name}"
  expect brief("I'll take {whole} from {place} and put it back in {place}")
    == "shrink {name}, grow {name}"
  expect brief("I'll take {whole} from {place} and water from my barrel")
    == "shrink {name}, shrink mine barrel"
  expect brief("I won't pour water into my barrel or more {whole} onto {place}")
    == "not grow mine barrel, not grow {name}"
  expect brief("I'll take water from my barrel, catch a gull and throw it on {place}")
    .ends_with(", {name}")
}

test "one act may have several places" {
  expect brief("I'll pour water from my barrel into your cistern")
    == "shrink mine barrel, grow yours cistern"
  expect brief("I won't cut rope off your coil and off your spool")
    == "not shrink yours coil, not shrink yours spool"
  expect brief("I'll pour water into your barrel in my garden") == "grow yours barrel, mine garden"
}

test "moving water from Hessa's puddle to her cistern eases her pain and prolongs her sleep" {
  page = said_in(12, :hessa, "I'll move water from your puddle to your cistern")
  expect page.contains("- Image: your puddle, made smaller. Meaning: to ease your pain.")
  expect page.contains("- Image: your cistern, made bigger. Meaning: to prolong your sleep.")
  expect page.contains("[x] Hessa the ropemaker")
}

test "water that leaves a thing never makes it bigger" {
  thing = each(Thing.puddle, Thing.cistern, Thing.garden)
  var misread = List<Text>()
  for verb in every_verb() {
    for water in ["water", "the water", "some cold water", "water gently"] {
      for preposition in ["from", "off", "out of", "away from"] {
        for owner in ["your", "the"] {
          line = "I'll {verb} {water} {preposition} {owner} {thing.name}"
          if actions_in(line, [thing]).has(:grow) { misread.push(line) }
        }
      }
    }
  }

  expect misread == []
}

test "water that goes into a thing never harms it" {
  thing = each(Thing.puddle, Thing.cistern, Thing.garden)
  var misread = List<Text>()
  for verb in every_verb() {
    for water in ["water", "the water", "some cold water", "a little water"] {
      for preposition in ["to", "into", "onto"] {
        line = "I'll {verb} {water} {preposition} your {thing.name}"
        if actions_in(line, [thing]).any(action => action is :shrink | :end) { misread.push(line) }
      }
    }
  }

  expect misread == []
}

test "water isn't every thing's stuff" {
  expect brief(each("I'll throw water on your ember", "I'll put some water on your ember"))
    == "yours ember"
  expect brief("I'll pour my water into your cistern") == "yours cistern"
}

test "a part, or stuff that has an owner, is still what the verb acts on" {
  expect brief("I'll add a knot to your rope") == "grow knot, yours rope"
  expect brief("I'll add my rope to your coil") == "grow mine rope, yours coil"
  expect brief("I'll pour honey into your hive") == "share yours comb"
  expect brief("I'll throw a loaf in your cistern") == "end loaf, yours cistern"
  expect brief("I'll throw out the bread in your oven") == "end loaf, yours oven"
}

test "stuff from a thing isn't always taken from it" {
  expect brief("I love the bread from your oven") == "loaf, yours oven"
  expect brief("I'll spin rope from your spool") == "grow rope, yours spool"
  expect brief("Let me borrow a little from your coil") == "share yours coil"
  expect brief("I'll cut your rope from your coil") == "end yours rope, yours coil"
  expect brief("I'll get rid of the rope on your coil") == "end rope, yours coil"
}

test "a thing that's the verb's object is still what it acts on" {
  expect said_in(12, :hessa, "I'll empty your cistern").starts_with(`"Burst my cistern?"`)
  expect said_in(12, :ines, "I'll add a knot to your rope").starts_with(`"Double the knot?"`)
  expect said_in(12, :ines, "I'll cut the knot from your rope").starts_with(`"Undo my knot?"`)
}
