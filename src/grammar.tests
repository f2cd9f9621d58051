import ./clauses { split_clauses }
import ./fixtures { actions_in, brief, expect_brief, expect_images }
import ./phrasing { possessive }
import ./reader { find_images }
import ./tokens { is_noun_or_water }
import ./topics { Idea }
import ./trades { Thing, Trade }
import ./vocabulary { read_tokens }
import ./wishes { mark_wishes }

test "a verb acts on its object, or else on its subject" {
  expect brief("Let me snip that wretched knot for you") == "end knot"
  expect brief("May your coil grow") == "grow yours coil"
  expect brief("My spark will melt your wax") == "shrink yours wax, mine spark"
  expect brief("With my coil I'll mend your rope") == "mend yours rope, mine coil"
  expect brief("Your knot will shrink in the oven") == "shrink yours knot, oven"
  expect brief("knot") == "knot"
}

test "a description doesn't displace the verb" {
  expect brief("I'll mend your poor broken pipe") == "mend yours pipe"
  expect brief("I'll cut your big knot") == "end yours knot"
  expect brief("May the rain fill your cistern") == "grow yours cistern"
  expect brief("I wish you a long rope") == "grow rope"
}

test "a part is read with its whole" {
  expect brief("I'll cut the knot from your rope") == "end yours knot"
  expect brief("I'll rid your rope of knots") == "end yours knot"
  expect brief("May your rope's knot loosen") == "shrink yours knot"
  expect brief("I'll cut your rope with my knot") == "end yours rope, mine knot"
}

test "helping verbs" {
  expect brief("Stop your drip") == "end yours drip"
  expect brief("I'll stop your puddle growing") == "not grow yours puddle"
  expect brief("I'll keep your puddle from growing") == "not grow yours puddle"
  expect brief("Keep filling your barrel") == "grow yours barrel"
  expect brief("I'll make your knot smaller") == "shrink yours knot"
  expect brief("Let me help with your knot") == "mend yours knot"
}

test "giving and taking" {
  expect brief("I'll give you a knot") == "grow yours knot"
  expect brief("Lend me some rope") == "grow mine rope"
  expect brief("I'll give you my coil") == "share mine coil"
  expect brief("Take my coil") == "share mine coil"
  expect brief("I'll take your knot") == "shrink yours knot"
}

test "sharing, without a verb for it" {
  expect brief("Come and have a crumb with me") == "share crumb"
  expect brief("Eat a crumb with me") == "share crumb"
  expect brief("Would you like half of my crumb?") == "share mine crumb"
  expect brief("Let me have a little of your moss") == "share yours moss"
  expect brief("Let's tie our ropes together") == "share ours rope"
  expect brief("Step into my hive") == "share mine hive"
  expect brief("I need your oven") == "share yours oven"
  expect brief("I'll bake you a fresh loaf for a peek in your oven")
    == "grow loaf, share yours oven"
  expect brief("I'll fill your crock in return for your oven")
    == "grow yours crock, share yours oven"
  expect brief("You have a big knot") == "sees grow knot"
}

test "a particle shows what an unknown verb does" {
  expect brief("Let me pull that vine off you") == "end vine"
  expect brief("I'll smoke out the swarm") == "end swarm"
  expect brief("May your rope never run out") == "not end yours rope"
  expect brief("Your knot is big. I'll prise it out") == "sees grow yours knot, end yours knot"
  expect brief("I'll blow out your candle") == "end yours candle"
  expect brief("Come out to my garden") == "share mine garden"
}

test "negation" {
  expect brief("I won't cut your rope") == "not end yours rope"
  expect brief("I'll never cut or shorten your rope") == "not end yours rope, not shrink yours rope"
  expect brief("I'll cut your knot, not your rope") == "end yours knot, not yours rope"
  expect brief("No more knots!") == "end knot"
  expect brief("No, I'll cut it") == ""
  expect brief("Won't you share my loaf?") == "share mine loaf"
  expect brief("Why not share my loaf?") == "share mine loaf"
  expect brief("Don't worry I'll cut your knot") == "end yours knot"
}

test "several clauses" {
  expect brief("I'll sweep your crumbs if you open your crock")
    == "end yours crumb, share yours crock"
  expect brief("Cut your knot to fill your spool") == "end yours knot, grow yours spool"
  expect brief("I'll splice your coil and spool") == "mend yours coil, mend yours spool"
  expect brief("I'll cut and splice your rope") == "end yours rope, mend yours rope"
  expect brief("I'll ease your grief and share my rope") == "share mine rope"
  expect brief("May your knot shrink may your coil grow") == "shrink yours knot, grow yours coil"
  expect brief("Stay, I'll cut your knot") == "end yours knot"
  expect brief("At last, cut your knot") == "end yours knot"
  expect brief("cut the knot, cut the knot") == "end knot"
}

test "observations and pronouns" {
  expect brief("Your knot is big, but I'll cut it") == "sees grow yours knot, end yours knot"
  expect brief("Your knot grows. It will shrink.") == "sees grow yours knot, shrink yours knot"
  expect brief("Cut your knot, it will save you") == "end yours knot"
  expect brief("May your vine grow and your root wither") == "grow yours vine, shrink yours root"
  expect brief("May your vine grow, and your root be cut") == "grow yours vine, end yours root"
  expect brief("I'll mend your vine, and your root is weak")
    == "mend yours vine, sees shrink yours root"
  expect brief("I am cutting your rope") == "end yours rope"
}

test "the visitor's own idioms are pictured literally" {
  expect brief("I'm feeling down") == "self down"
  expect brief("Cheer up!") == "up"
  expect brief("I won't let you down") == "not down"
  expect brief("Let's break the ice") == "ice"
  expect brief("A warm welcome") == "warm"
}

test "words in any order can be read" (words: List<Word>) {
  var context = Context {}
  for clause in split_clauses(words) {
    found = read_clause(clause, edit context)

    // No quality is ever dropped, since one may be an insult.
    for word in clause.words {
      if word is :quality(quality) | :listeners_quality(quality) {
        expect found.any(image => image is :quality(seen, _) and seen == quality)
      }
    }
  }
}

test "any text can be read" (line: Text) {
  found = find_images(line)
  expect Set.of(found).size == found.size
}

table names_of_whole(trade: Trade) -> Str {
  :rope       => "rope cord twine"
  :plumbing   => "pipe plumbing water"
  :baking     => "loaf loaves bread"
  :lighting   => "lamp lamplight fire"
  :gardening  => "garden water"
  :beekeeping => "hive bees"
}

// Lists some ways to name a thing's own stuff.
fn own_stuff(thing: Thing) -> List<Text> {
  names = "{thing.name} {names_of_whole(thing.trade)} {if thing == :comb { "honey" } else { "" }}"
  measures: List<Text> = ["", "some ", "the ", "more ", "a little ", "a bit of lovely fresh "]
  names.words().list().flat_map(name => measures.map(measure => "{measure}{name}"))
}

// Expects the phrase to do just this to the thing that follows it, for any owner, and negated too.
fn expect_effect(phrase: Str, thing: Thing, action: Action?) {
  for owner in Owner.all {
    for is_negated in [false, true] {
      line =
        "{if is_negated { "I won't" } else { "I'll" }} {phrase} {possessive(owner)} {thing.name}"
      image = Image.figure(thing, Event { action, owner, is_negated })
      expect_images(line, [image])
    }
  }
}

test "whatever its own stuff is put into is what grows" {
  thing = each(Thing.all)
  for stuff in own_stuff(thing) {
    for verb in "add put pour wind throw".words() {
      for preposition in "to in into on onto".words() {
        expect_effect("{verb} {stuff} {preposition}", thing, :grow)
      }
    }
  }
}

test "putting stuff in, in other words" {
  expect brief("Let me gently pour cold water back into your poor broken cistern")
    == "grow yours cistern"
  expect brief("I'll put a loaf of bread in your oven") == "grow yours oven"
  expect brief("I'll put a little in your barrel") == "grow yours barrel"
  expect brief("I'll add no more rope to your knot") == "not grow yours knot"
  expect brief("Stop putting rope on your knot") == "not grow yours knot"
  expect brief("I'll add rope to your coil and your spool") == "grow yours coil, grow yours spool"
  expect brief("I'll cut your knot to add rope to your coil") == "end yours knot, grow yours coil"
  expect brief("I'll cut and wind rope onto your coil") == "grow yours coil"
}

test "a part, or stuff that has an owner, is still what the verb acts on" {
  expect brief("I'll add a knot to your rope") == "grow knot, yours rope"
  expect brief("I'll add my rope to your coil") == "grow mine rope, yours coil"
  expect brief("I'll pour honey into your hive") == "share yours comb"
  expect brief("I'll throw a loaf in your cistern") == "end loaf, yours cistern"
  expect brief("I'll throw out the bread in your oven") == "end loaf, yours oven"
}

test "whatever its own stuff, or an amount, is taken out of is what shrinks" {
  thing = each(Thing.all)
  amounts: List<Text> = ["a little", "some", "half", "a tiny bit", "a slice", "a few inches"]
  for stuff in own_stuff(thing) + amounts {
    for verb in "take cut remove drain pull pour".words() {
      for preposition in ["from", "off", "out of"] {
        expect_effect("{verb} {stuff} {preposition}", thing, :shrink)
      }
    }
  }
}

test "whatever its own stuff leaves is what shrinks" {
  thing = each(Thing.all)
  frames: List<(Text, Text)> = [
    ("I'll stop STUFF leaving", "not "),
    ("I'll stop STUFF from leaving", "not "),
    ("I'll keep STUFF from ever leaving", "not "),
    ("I won't let STUFF leave", "not "),
    ("May STUFF never leave", "not "),
    ("I'll make STUFF leave", ""),
    ("STUFF will leave from", ""),
    ("STUFF is leaving", "sees "),
  ]
  for stuff in own_stuff(thing) {
    for (frame, mood) in frames {
      line = "{frame.replace("STUFF", stuff)} your {thing.name}"
      expect_brief(line, "{mood}shrink yours {thing.name}")
    }
  }
}

// Each has whose thing it shares, if it comes before "take a little from".
const ways_to_take: List<(Text, Owner?)> = [
  ("", some(:mine)),
  ("Please", some(:mine)),
  ("Do", some(:mine)),
  ("Come and", some(:mine)),
  ("Sit with me and", some(:mine)),
  ("Odo, just", some(:mine)),
  ("I'm here so", some(:mine)),
  ("You can", some(:mine)),
  ("Feel free to", some(:mine)),
  ("You're welcome to", some(:mine)),
  ("Won't you", some(:mine)),
  ("Why not", some(:mine)),
  ("Why don't you", some(:mine)),
  ("Would you like to", some(:mine)),
  ("I invite you to", some(:mine)),
  ("I'll let you", some(:mine)),
  ("May I", some(:yours)),
  ("Could I please", some(:yours)),
  ("Can't we", some(:yours)),
  ("May I come in and", some(:yours)),
  ("Will you let me", some(:yours)),
  ("I'd like to", some(:yours)),
  ("I want to", some(:yours)),
  ("It's a deal if I may", some(:yours)),
  ("I'll", none),
  ("I can", none),
  ("I", none),
  ("I promise I will", none),
  ("I'll come and", none),
  ("I'll sit down, and", none),
  ("I'll rest and come and just", none),
  ("You always", none),
  ("The gulls will", none),
  ("The gulls come and", none),
  ("Don't", none),
  ("You must not", none),
  ("I won't let you", none),
  ("I don't want to", none),
]

test "an amount is shared if I invite you to take it from mine, or ask to take it from yours" {
  (opening, host) = each(ways_to_take)
  for thing in Thing.all {
    for amount in ["a little", "some", "half", "a tiny bit", "a slice"] {
      for owner in Owner.all {
        for preposition in ["from", "off", "out of", "away from"] {
          line = "{opening} take {amount} {preposition} {possessive(owner)} {thing.name}"
          action: Action = if owner == host and preposition == "from" { :share } else { :shrink }
          expect (line, actions_in(line)) == (line, [action])
        }
      }
    }
  }
}

test "what's taken by invitation still shrinks the thing if it's moved, or isn't a bare amount" {
  expect brief(
    each(
      "Take a little from my slack to your coil",
      "Take a little from my slack and add it to your coil",
      "Take some from my slack. Put it on your coil",
    )
  ) == "shrink mine slack, grow yours coil"
  expect brief("May I take some from your drip into my barrel?")
    == "shrink yours drip, grow mine barrel"
  expect brief(each("Take some rope from my slack", "Cut a little from my slack"))
    == "shrink mine slack"
  expect brief("Take no more from my slack") == "not shrink mine slack"
}

test "an invitation to take a little, in other words" {
  expect brief("I love your drip. May I take a little from it?") == "yours drip, share yours drip"
  expect brief("Take a little from this slack of mine") == "share mine slack"
  expect brief("Take some from my slack and from my coil") == "share mine slack, share mine coil"
  expect brief("Take a little from my slack and burn it") == "share mine slack, shrink mine slack"
}

test "taking stuff out, in other words" {
  expect brief("I'll prise some wax out of your comb") == "end wax, yours comb"
  expect brief("I'll prise some honey out of your comb") == "shrink yours comb"
  expect brief("Slice a little off your loaf") == "shrink yours loaf"
  expect brief("I'll draw water from your puddle") == "shrink yours puddle"
  expect brief("I'll cut the rope away from your knot") == "shrink yours knot"
  expect brief("I'll stop them taking rope from your coil") == "not shrink yours coil"
}

// Lists what's the own stuff of both things.
fn shared_stuff(from: Thing, to: Thing) -> List<Text> {
  amounts: List<Text> = ["a little", "some"]
  if from.trade != to.trade { return amounts }

  names = names_of_whole(from.trade).words()
  amounts + names.map(name => "{name}") + names.map(name => "some of the {name}")
}

test "when stuff goes from one thing to another, the first shrinks and the second grows" {
  from = each(Thing.all)
  for to in Thing.all.filter(
    other => other != from and (other.trade == from.trade or other == :coil)
  ) {
    (source, goal) = ("my {from.name}", "your {to.name}")
    for stuff in shared_stuff(from, to) {
      for verb in "move carry bring send transfer take pull drain pour put".words() {
        for is_negated in [false, true] {
          opening = "{if is_negated { "I won't" } else { "I'll" }} {verb} {stuff}"
          less = Image.figure(from, Event { action: :shrink, owner: :mine, is_negated })
          more = Image.figure(to, Event { action: :grow, owner: :yours, is_negated })
          expect_images("{opening} from {source} to {goal}", [less, more])
          expect_images("{opening} out of {source} into {goal}", [less, more])
          expect_images("{opening} to {goal} from {source}", [more, less])
        }
      }
    }
  }
}

test "the stuff or the verb may be understood from the place before" {
  thing = each(Thing.all.filter(other => other != :barrel))
  whole = thing.trade.usual_thing(:whole).name
  (place, name) = ("your {thing.name}", "yours {thing.name}")
  expect brief("I'll take a little from my barrel and add it to {place}")
    == "shrink mine barrel, grow {name}"
  expect brief("I'll take {whole} from {place} and put it back in {place}")
    == "shrink {name}, grow {name}"
  expect brief("I'll take {whole} from {place} and water from my barrel")
    == "shrink {name}, shrink mine barrel"
  expect brief("I won't pour water into my barrel or more {whole} onto {place}")
    == "not grow mine barrel, not grow {name}"
  expect brief("I'll take water from my barrel, catch a gull and throw it on {place}")
    .ends_with(", {name}")
}

test "one act may have several places" {
  expect brief("I'll pour water from my barrel into your cistern")
    == "shrink mine barrel, grow yours cistern"
  expect brief("I won't cut rope off your coil and off your spool")
    == "not shrink yours coil, not shrink yours spool"
  expect brief("I'll pour water into your barrel in my garden") == "grow yours barrel, mine garden"
}

test "stuff from a thing isn't always taken from it" {
  expect brief("I love the bread from your oven") == "loaf, yours oven"
  expect brief("I'll spin rope from your spool") == "grow rope, yours spool"
  expect brief("Let me borrow a little from your coil") == "share yours coil"
  expect brief("I'll cut your rope from your coil") == "end yours rope, yours coil"
  expect brief("I'll get rid of the rope on your coil") == "end rope, yours coil"
}

test "whatever a trouble is removed from is put right" {
  thing = each(Thing.all)
  for trouble in "leak leaks hole holes crack cracks mud dirt dust weeds".words() {
    for verb in "stop plug lessen reduce remove clear fix".words() {
      for preposition in "in on from".words() {
        expect_effect("{verb} {trouble} {preposition}", thing, :mend)
        expect_effect("{verb} the big {trouble} {preposition}", thing, :mend)
      }
    }
  }
}

// Some of these have a word in them that means something alone.
const unknown_objects: List<Text> = [
  "gulls",
  "a log",
  "a little fly",
  "some dead mice",
  "the rot",
  "half the gulls",
  "the water rats",
  "the mud crabs",
  "the gulls that are nesting",
  "the gulls I hate",
  "your grief",
  "them",
]

// These are a trouble or an idea, or may be.
const never_parts: List<Text> = ["the mud crabs", "your grief", "them"]

test "a thing that holds an unknown object is only mentioned, unless that's added, mended or shared" {
  thing = each(Thing.all)
  kindnesses: List<(Text, Action?)> = [
    ("add", some(:grow)),
    (thing.verb(:mend), some(:mend)),
    (thing.verb(:share), some(:share)),
  ]
  others = [Action.grow, :shrink, :keep, :end].map(action => thing.verb(action))
    + "throw put take stop keep pour carry plant".words().list()
  for (verb, action) in kindnesses + others.map(verb => ("{verb}", none)) {
    for object in unknown_objects + ["the {thing.name} mites"] {
      for preposition in ["in", "on", "to", "from", "off", "out of", "away from", "around"] {
        counts = preposition is "in" | "on" | "to" and not never_parts.has(object)
        expect_effect("{verb} {object} {preposition}", thing, if counts { action } else { none })
      }
    }
  }
}

test "to add a trouble or an idea by name only mentions the thing" {
  thing = each(Thing.coil, Thing.cistern)
  for trouble in "mud,a leak,some weeds,a bucket of dirt,dust and stones,stones and mud".split(
    ','
  ) {
    expect brief("I'll add {trouble} to your {thing.name}") == "yours {thing.name}"
  }

  for idea in Idea.all {
    for measure in ["", "some ", "more ", "your ", "a bit of "] {
      expect_effect("add {measure}{idea.name} to", thing, none)
      expect_effect("share {measure}{idea.name} in", thing, none)
    }
  }
}

test "what's added to a thing is no image, and may be a later it" {
  expect brief("Your coil! I'll add a loop to it") == "yours coil, grow yours coil"
  expect brief("I'll add a loop to your coil and spool") == "grow yours coil, grow yours spool"
  expect brief("I'll add a loop to your coil and then cut it") == "grow yours coil, yours coil"
  expect brief("I'll take mud from my barrel and add it to your cistern")
    == "mend mine barrel, yours cistern"
  expect brief("I'll add water to your ember") == "yours ember"
}

test "what's done to an unknown object never harms the thing where it is" (
  thing: Thing,
  verb_source: Thing,
  action: Action,
) {
  verb = verb_source.verb(action)
  place = "your {thing.name}"
  for object in ["the gulls", "a little log", "the dead mice", "the gulls and the rats"] {
    lines: List<Text> = [
      "I'll scare {object} off {place}",
      "I'll scare {object} away from {place}",
      "I'll {verb} {object} on {place} away",
      "I'll {verb} and kill {object} in {place}",
      "I'll {verb} {object} infesting {place}",
      "I'll {verb} {object} from the side of {place}",
      "I'll {verb} {object} from the seeds of {place}",
      "I'll {verb} {object} off the wax and off {place}",
      "I'll burn the hatchet and {verb} {object} from {place}",
      "May {object} in {place} vanish",
      "May {object} be chased from {place}",
      "I'll put a little in my barrel. Gulls! I'll {verb} them from {place}",
      "Look at {place}. I'll {verb} {object} off it",
      "There's {object} on {place}. I'll {verb} it",
    ]
    for line in lines {
      harms = find_images(line)
        .filter(image => image is :figure(_, event) and event.action is some(:shrink | :end))
      expect (line, harms) == (line, [])
    }
  }
}

test "what a thing has in it is what's described, and what it or them stands for" {
  thing = each(Thing.all)
  for has in ["has", "has got", "is full of"] {
    for (object, pronoun, action) in [
      ("gulls", "them", none),
      ("a big gull", "it", none),
      ("a dead mouse in it", "it", none),
      ("mud in it", "it", some(Action.mend)),
      ("a little leak", "it", some(Action.mend)),
      ("weeds", "them", some(Action.mend)),
    ] {
      sight = "Your {thing.name} {has} {object}"
      seen: List<Action> = if has == "is full of" and action is none { [:grow] } else { [] }
      expect (sight, actions_in(sight)) == (sight, seen)
      for verb in ["clear", "stop", "reduce", thing.verb(:end)] {
        line = "{sight}, I'll {verb} {pronoun}"
        expect (line, actions_in(line)) == (line, if action is some(cure) { [cure] } else { seen })
      }
    }
  }
}

test "to stop or plug a thing that's leaking puts it right, and other verbs act on the thing" {
  thing = each(Thing.all)
  sights = "_ is leaking,_ leaks,_ has been leaking badly,_ is leaking on my boat,_ is cracked"
  others = Action.all.map(action => ("{thing.verb(action)} it", action))
  cures = ["stop it", "plug it", "put a stop to it"].map(cure => ("{cure}", Action.mend))
  for sight in sights.split(',') {
    for (deed, action) in cures[..] + others {
      for (joint, is_negated) in [(", I'll", false), (". Let me", false), (" but I won't", true)] {
        line = "{sight.replace("_", "Your {thing.name}")}{joint} {deed}"
        expected = Image.figure(thing, Event { action, owner: :yours, is_negated })
        expect (line, find_images(line).last()) == (line, expected)
      }
    }
  }
}

test "it's only the leak that's stopped while the leaking thing is meant" {
  expect brief("Your pipe is leaking and your drip is big. I'll stop it")
    .ends_with("end yours drip")
  expect brief("Your pipe isn't leaking, so I'll plug it").ends_with("end yours pipe")
  expect brief("Your pipe leaks. I'll stop it {each("leaking", "from leaking")}")
    .ends_with("not shrink yours pipe")
  expect brief("Your pipe leaks. I'll plug it and smash it")
    .ends_with("mend yours pipe, end yours pipe")
}

test "them is never one thing, if something else could be meant" {
  thing = each(Thing.all)
  for action in [Action.shrink, :end] {
    line = "I love your {thing.name}. If gulls come I'll {thing.verb(action)} them"
    expect (line, actions_in(line)) == (line, [])
  }
}

test "what's done to stuff, or to a lack of it, never does away with the thing" {
  thing = each(Thing.all)
  lines: List<Text> = [
    "I'll take a little from your {thing.name} and throw it away",
    "I'll take a little from your {thing.name}. I'll {thing.verb(:end)} it",
    "No water from your {thing.name}",
    "No more water from your {thing.name}",
    "May your {thing.name} have no gulls",
  ]
  expect lines.filter(line => actions_in(line).has(:end)) == []
}

test "putting a trouble right, in other words" {
  line = each(
    "I'll seal the crack in your cistern",
    "I'll pull the weeds out of your cistern",
    "I'll swish the mud off your cistern",
    "I'll throw out the mud in your cistern",
    "I'll get rid of the mud in your cistern",
    "I'll put an end to the leak in your cistern",
    "I'll keep the dust from your cistern",
    "I'll clear the mud and dust from your cistern",
    "I'll scrape and wash the dirt from the side of your cistern",
    "I'll stop the water leaking from your cistern",
    "I'll stop the weeds growing in your cistern",
    "I'll make the hole in your cistern smaller",
    "May the mud in your cistern vanish",
    "May the mud be cleared from your cistern",
    "I'll rid your cistern of weeds",
    "I'll clear your cistern of all the mud",
    "I'll remove half the mud from your cistern",
    "No more leaks in your cistern",
    "I'll clear the mud from your cistern and throw it away",
  )
  expect brief(line) == "mend yours cistern"
}

test "a trouble may be referred to again, or be in a second thing" {
  expect brief("There's a leak in your pipe. I'll plug it") == "yours pipe, mend yours pipe"
  expect brief("I'll clear the mud from your barrel and fill it")
    == "mend yours barrel, grow yours barrel"
  expect brief("I'll cut your knot and the weeds from your garden")
    == "end yours knot, mend yours garden"
  expect brief("I won't plug the holes and cracks in your pipe") == "not mend yours pipe"
}

test "the place may be an earlier thing, called it" {
  expect brief("Your coil! I'll add rope to it") == "yours coil, grow yours coil"
  expect brief("Your knot! I'll cut a little out of it") == "yours knot, shrink yours knot"
  expect brief("Your pipe! I'll clear the mud from it") == "yours pipe, mend yours pipe"
  expect brief(each("Your ember! I'll throw a log on it", "Your ember! I'll pour water on it"))
    == "yours ember"
  expect brief("I'll plug the leak in your barrel and pour water into it")
    == "mend yours barrel, grow yours barrel"
  expect brief("Your knot! I'll put a stop to it") == "yours knot, end yours knot"
}

test "causing a trouble doesn't put anything right" {
  line = each(
    "I'll throw mud in your barrel",
    "I'll sweep the dust into your barrel",
    "I'll cut a hole in your barrel",
    "I'll make a hole in your barrel",
    "I'll widen the crack in your barrel",
    "May the leak in your barrel grow",
  )
  expect brief(line) == "yours barrel"
}

test "water isn't every thing's stuff" {
  expect brief(each("I'll throw water on your ember", "I'll put some water on your ember"))
    == "yours ember"
  expect brief("I'll pour my water into your cistern") == "yours cistern"
}

test "not every word before a preposition is an object" {
  expect brief("I'll put an end to your knot") == "end yours knot"
  expect brief("I'll put a stop to your drip") == "end yours drip"
  expect brief("I'll put a patch on your barrel") == "mend yours barrel"
  expect brief("I'll cut straight through your knot") == "end yours knot"
  expect brief("I'll chip away gently at your knot") == "shrink yours knot"
  expect brief("I'll cut off some rope from your coil") == "shrink yours coil"
  expect brief("May the breeze blow out your candle") == "end yours candle"
  expect brief("May the gulls nibble at your loaf") == "shrink yours loaf"
  expect brief("Your knot will shrink overnight in the oven") == "shrink yours knot, oven"
  expect brief("I'll keep the bread warm in your oven") == "keep loaf, yours oven"
  expect brief("May the rope slip from your spool") == "rope, yours spool"
  expect brief("I'll give you gold for a peek in your oven") == "share yours oven"
}

test "other signs than the verb still count, beside something unknown" {
  expect brief("Come and have tea in my garden") == "share mine garden"
  expect brief("Drink tea with me in my garden") == "share mine garden"
  expect brief("May the beans in your garden grow") == "grow yours garden"
}

test "a quality may be the listener's" {
  expect brief(each("You aren't smooth", "Your offer isn't smooth")) == "you not smooth"
  expect brief("Your rope is rough") == "sees yours rope, you rough"
  expect brief("You are rough, and I am rough") == "you rough, self rough"
  expect brief("You are smooth but my offer is rough") == "you smooth, rough"
  expect brief("You are down") == "you down"
  expect brief(each("You'll be down", "I'll keep you down", "You're tired. Come down")) == "down"
}

// One word of each sort that the reading of objects and persons turns on.
const sample_words: List<Text> = [
  "put", "pour", "cut", "take", "stop", "make", "end", "scare", "rope", "coil", "water", "little",
  "drop", "leak", "mud", "gulls", "the", "your", "my", "you", "I'll", "are", "isn't", "so", "rough",
  "down", "to", "in", "from", "off", "of", "with", "for", "and", "it", "there", ".",
]

test "no quality is lost as a line is reworded, unless it's wished on a thing" (choices: List<u8>) {
  line = choices.map(choice => sample_words[Int(choice) % sample_words.size]).join(" ")
  for sentence in [line, "I'll throw {line} on your ember", "I'll add {line} rope to your coil"] {
    found = find_images(sentence)
    has_thing = read_tokens(sentence).any(is_noun_or_water)
    for token in mark_wishes(read_tokens(sentence)) {
      if token.word is :quality(quality)
          and (quality == :down or not (has_thing and token.is_wished)) {
        expect found.any(image => image is :quality(seen, _) and seen == quality)
      }
    }
  }
}

expect brief("I'll put a drop of oil on your ember") == "yours ember, down"
