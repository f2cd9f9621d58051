import ./clauses { split_clauses }
import ./fixtures { actions_in, brief }
import ./phrasing { possessive }
import ./reader { find_images }
import ./tokens { is_noun_or_water }
import ./trades { Thing }
import ./vocabulary { read_tokens }
import ./wishes { mark_wishes }

test "a verb acts on its object, or else on its subject" {
  expect brief("Let me snip that wretched knot for you") == "end knot"
  expect brief("May your coil grow") == "grow yours coil"
  expect brief("My spark will melt your wax") == "shrink yours wax, mine spark"
  expect brief("With my coil I'll mend your rope") == "mend yours rope, mine coil"
  expect brief("Your knot will shrink in the oven") == "shrink yours knot, oven"
  expect brief("knot") == "knot"
}

test "a description doesn't displace the verb" {
  expect brief("I'll mend your poor broken pipe") == "mend yours pipe"
  expect brief("I'll cut your big knot") == "end yours knot"
  expect brief("May the rain fill your cistern") == "grow yours cistern"
  expect brief("I wish you a long rope") == "grow rope"
}

test "a part is read with its whole" {
  expect brief("I'll cut the knot from your rope") == "end yours knot"
  expect brief("I'll rid your rope of knots") == "end yours knot"
  expect brief("May your rope's knot loosen") == "shrink yours knot"
  expect brief("I'll cut your rope with my knot") == "end yours rope, mine knot"
}

test "helping verbs" {
  expect brief("Stop your drip") == "end yours drip"
  expect brief("I'll stop your puddle growing") == "not grow yours puddle"
  expect brief("I'll keep your puddle from growing") == "not grow yours puddle"
  expect brief("Keep filling your barrel") == "grow yours barrel"
  expect brief("I'll make your knot smaller") == "shrink yours knot"
  expect brief("Let me help with your knot") == "mend yours knot"
}

test "giving and taking" {
  expect brief("I'll give you a knot") == "grow yours knot"
  expect brief("Lend me some rope") == "grow mine rope"
  expect brief("I'll give you my coil") == "share mine coil"
  expect brief("Take my coil") == "share mine coil"
  expect brief("I'll take your knot") == "shrink yours knot"
}

test "sharing, without a verb for it" {
  expect brief("Come and have a crumb with me") == "share crumb"
  expect brief("Eat a crumb with me") == "share crumb"
  expect brief("Would you like half of my crumb?") == "share mine crumb"
  expect brief("Let me have a little of your moss") == "share yours moss"
  expect brief("Let's tie our ropes together") == "share ours rope"
  expect brief("Step into my hive") == "share mine hive"
  expect brief("I need your oven") == "share yours oven"
  expect brief("I'll bake you a fresh loaf for a peek in your oven")
    == "grow loaf, share yours oven"
  expect brief("I'll fill your crock in return for your oven")
    == "grow yours crock, share yours oven"
  expect brief("You have a big knot") == "sees grow knot"
}

test "a particle shows what an unknown verb does" {
  expect brief("Let me pull that vine off you") == "end vine"
  expect brief("I'll smoke out the swarm") == "end swarm"
  expect brief("May your rope never run out") == "not end yours rope"
  expect brief("Your knot is big. I'll prise it out") == "sees grow yours knot, end yours knot"
  expect brief("I'll blow out your candle") == "end yours candle"
  expect brief("Come out to my garden") == "share mine garden"
}

test "negation" {
  expect brief("I won't cut your rope") == "not end yours rope"
  expect brief("I'll never cut or shorten your rope") == "not end yours rope, not shrink yours rope"
  expect brief("I'll cut your knot, not your rope") == "end yours knot, not yours rope"
  expect brief("No more knots!") == "end knot"
  expect brief("No, I'll cut it") == ""
  expect brief("Won't you share my loaf?") == "share mine loaf"
  expect brief("Why not share my loaf?") == "share mine loaf"
  expect brief("Don't worry I'll cut your knot") == "end yours knot"
}

test "several clauses" {
  expect brief("I'll sweep your crumbs if you open your crock")
    == "end yours crumb, share yours crock"
  expect brief("Cut your knot to fill your spool") == "end yours knot, grow yours spool"
  expect brief("I'll splice your coil and spool") == "mend yours coil, mend yours spool"
  expect brief("I'll cut and splice your rope") == "end yours rope, mend yours rope"
  expect brief("I'll ease your grief and share my rope") == "share mine rope"
  expect brief("May your knot shrink may your coil grow") == "shrink yours knot, grow yours coil"
  expect brief("Stay, I'll cut your knot") == "end yours knot"
  expect brief("At last, cut your knot") == "end yours knot"
  expect brief("cut the knot, cut the knot") == "end knot"
}

test "observations and pronouns" {
  expect brief("Your knot is big, but I'll cut it") == "sees grow yours knot, end yours knot"
  expect brief("Your knot grows. It will shrink.") == "sees grow yours knot, shrink yours knot"
  expect brief("Cut your knot, it will save you") == "end yours knot"
  expect brief("May your vine grow and your root wither") == "grow yours vine, shrink yours root"
  expect brief("May your vine grow, and your root be cut") == "grow yours vine, end yours root"
  expect brief("I'll mend your vine, and your root is weak")
    == "mend yours vine, sees shrink yours root"
  expect brief("I am cutting your rope") == "end yours rope"
}

test "the visitor's own idioms are pictured literally" {
  expect brief("I'm feeling down") == "self down"
  expect brief("Cheer up!") == "up"
  expect brief("I won't let you down") == "not down"
  expect brief("Let's break the ice") == "ice"
  expect brief("A warm welcome") == "warm"
}

test "words in any order can be read" (words: List<Word>) {
  var context = Context {}
  for clause in split_clauses(words) {
    found = read_clause(clause, edit context)

    // No quality is ever dropped, since one may be an insult.
    for word in clause.words {
      if word is :quality(quality) | :listeners_quality(quality) {
        expect found.any(image => image is :quality(seen, _) and seen == quality)
      }
    }
  }
}

test "any text can be read" (line: Text) {
  found = find_images(line)
  expect Set.of(found).size == found.size
}

// Each has whose thing it shares, if it comes before "take a little from".
const ways_to_take: List<(Text, Owner?)> = [
  ("", some(:mine)),
  ("Please", some(:mine)),
  ("Do", some(:mine)),
  ("Come and", some(:mine)),
  ("Sit with me and", some(:mine)),
  ("Odo, just", some(:mine)),
  ("I'm here so", some(:mine)),
  ("You can", some(:mine)),
  ("Feel free to", some(:mine)),
  ("You're welcome to", some(:mine)),
  ("Won't you", some(:mine)),
  ("Why not", some(:mine)),
  ("Why don't you", some(:mine)),
  ("Would you like to", some(:mine)),
  ("I invite you to", some(:mine)),
  ("I'll let you", some(:mine)),
  ("May I", some(:yours)),
  ("Could I please", some(:yours)),
  ("Can't we", some(:yours)),
  ("May I come in and", some(:yours)),
  ("Will you let me", some(:yours)),
  ("I'd like to", some(:yours)),
  ("I want to", some(:yours)),
  ("It's a deal if I may", some(:yours)),
  ("I'll", none),
  ("I can", none),
  ("I", none),
  ("I promise I will", none),
  ("I'll come and", none),
  ("I'll sit down, and", none),
  ("I'll rest and come and just", none),
  ("You always", none),
  ("The gulls will", none),
  ("The gulls come and", none),
  ("Don't", none),
  ("You must not", none),
  ("I won't let you", none),
  ("I don't want to", none),
]

test "an amount is shared if I invite you to take it from mine, or ask to take it from yours" {
  (opening, host) = each(ways_to_take)
  for thing in Thing.all {
    for amount in ["a little", "some", "half", "a tiny bit", "a slice"] {
      for owner in Owner.all {
        for preposition in ["from", "off", "out of", "away from"] {
          line = "{opening} take {amount} {preposition} {possessive(owner)} {thing.name}"
          action: Action = if owner == host and preposition == "from" { :share } else { :shrink }
          expect (line, actions_in(line)) == (line, [action])
        }
      }
    }
  }
}

test "what's taken by invitation still shrinks the thing if it's moved, or isn't a bare amount" {
  expect brief(
    each(
      "Take a little from my slack to your coil",
      "Take a little from my slack and add it to your coil",
      "Take some from my slack. Put it on your coil",
    )
  ) == "shrink mine slack, grow yours coil"
  expect brief("May I take some from your drip into my barrel?")
    == "shrink yours drip, grow mine barrel"
  expect brief(each("Take some rope from my slack", "Cut a little from my slack"))
    == "shrink mine slack"
  expect brief("Take no more from my slack") == "not shrink mine slack"
}

test "an invitation to take a little, in other words" {
  expect brief("I love your drip. May I take a little from it?") == "yours drip, share yours drip"
  expect brief("Take a little from this slack of mine") == "share mine slack"
  expect brief("Take some from my slack and from my coil") == "share mine slack, share mine coil"
  expect brief("Take a little from my slack and burn it") == "share mine slack, shrink mine slack"
}

// One word of each sort that the reading of objects and persons turns on.
const sample_words: List<Text> = [
  "put", "pour", "cut", "take", "stop", "make", "end", "scare", "rope", "coil", "water", "little",
  "drop", "leak", "mud", "gulls", "the", "your", "my", "you", "I'll", "are", "isn't", "so", "rough",
  "down", "to", "in", "from", "off", "of", "with", "for", "and", "it", "there", ".",
]

test "no quality is lost as a line is reworded, unless it's wished on a thing" (choices: List<u8>) {
  line = choices.map(choice => sample_words[Int(choice) % sample_words.size]).join(" ")
  for sentence in [line, "I'll throw {line} on your ember", "I'll add {line} rope to your coil"] {
    found = find_images(sentence)
    has_thing = read_tokens(sentence).any(is_noun_or_water)
    for token in mark_wishes(read_tokens(sentence)) {
      if token.word is :quality(quality)
          and (quality == :down or not (has_thing and token.is_wished)) {
        expect found.any(image => image is :quality(seen, _) and seen == quality)
      }
    }
  }
}
