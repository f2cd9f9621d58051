// Tries the words such as "smaller", which say what happens to a thing without a verb.
import ./corpus { corpus_cases }
import ./fixtures { expect_images, spellings }
import ./game { said_in }
import ./images { Event }
import ./reader { find_images }
import ./residents { Resident }
import ./trades { Action, Thing }

test "to grow or stay small or gone is to be so" {
  thing = each(Thing.all)
  lessenings = spellings(:adjective(:shrink)) + ["smaller", "lighter", "thinner"]
  for (action, adjectives) in [
    (Action.shrink, lessenings),
    (Action.end, spellings(:adjective(:end))),
  ] {
    for adjective in adjectives {
      for verb in ["be", "grow", "grow ever", "grow much", "stay", "remain"] {
        for negation in ["", "never "] {
          expect_images("May your {thing.name} {negation}{verb} {adjective}", [
            :figure(thing, Event { action, owner: :yours, is_negated: negation != "" }),
          ])
        }
      }
    }
  }
}

test "a puddle that grows smaller eases Hessa's pain" {
  remark = each(
    "May your puddle grow smaller",
    "May your puddle stay away",
    "Let me make your puddle lighter",
    "At last your puddle will shrink",
  )
  expect said_in(12, :hessa, remark).ends_with("It did this: Offer to ease Hessa's pain.")
}

test "a comparison says what happens to a thing, however much of it I say there is" {
  degree = each("a little", "a bit", "a little bit", "a tiny bit", "a whole lot")
  (action, comparisons) = each(
    (Action.grow, "bigger larger longer wider thicker fuller brighter stronger deeper taller"),
    (:shrink, "smaller shorter weaker fainter looser tinier lighter less thinner narrower"),
    (:keep, "tighter firmer steadier"),
    (:mend, "better fresher straighter cleaner"),
  )
  frames: List<(Text, Bool, Bool)> = [
    ("I'll make THING _", false, false),
    ("I won't make THING _", true, false),
    ("May THING be _", false, false),
    ("THING is _", false, true),
  ]
  for thing in Thing.all {
    for comparison in comparisons.words() {
      for (frame, is_negated, is_observation) in frames {
        expect_images(
          frame.replace("THING", "your {thing.name}").replace("_", "{degree} {comparison}"),
          [:figure(thing, Event { action, owner: :yours, is_negated, is_observation })],
        )
      }
    }
  }
}

test "saying how much before a comparison changes no reading, wherever that stands" {
  degree = each("a little", "a bit", "a little bit", "a tiny bit", "a whole lot")
  comparisons = "more less longer smaller better worse fewer lighter thinner lower rougher healthier later".words()
    .list()
  var count = degree.size
  for (sentence, _) in corpus_cases() {
    words = sentence.words().map(word => "{word}")
    for at in 0..=words.size {
      count += 1
      line =
        "{words[..at].join(" ")} _{comparisons[count % comparisons.size]} {words[at..].join(" ")}"
      expect_images(line.replace("_", "{degree} "), find_images(line.replace("_", "")))
    }
  }
}

test "saying how much doesn't reverse me" {
  (town, resident, remark, image, verdict) = each(
    (7, Resident.hessa, "I'll make your root a little longer", "your root, made bigger", "It did"),
    (7, :hessa, "I'll make your root a bit longer", "your root, made bigger", "It did"),
    (7, :hessa, "I'll make your root a bit shorter", "your root, made smaller", "Once Hessa"),
    (7, :hessa, "May your vine grow a little smaller", "your vine, made smaller", "It did"),
    (7, :hessa, "I'll make your vine a little bigger", "your vine, made bigger", "Once Hessa"),
    (12, :hessa, "I'll make your puddle a whole lot bigger", "your puddle, made bigger", "Once"),
    (12, :marl, "Make your wax a little bigger", "your wax, made bigger", "None of it"),
    (12, :marl, "Make your wax a little smaller", "your wax, made smaller", "It did"),
    (12, :ines, "I wish you a little more coil", "the coil, made bigger", "It did"),
  )
  page = said_in(town, resident, remark)
  expect page.contains("- Image: {image}. ") and page.contains("\n{verdict}")
}
