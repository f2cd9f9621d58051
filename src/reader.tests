// Tries whole lines, which take several of the reader's steps.
import ./fixtures { brief, expect_images, spellings }
import ./frames { Promise, Remark, Sentence }
import ./game { said_in }
import ./images { Event, Owner, Quality }
import ./phrasing { possessive }
import ./tokens { is_noun_or_water }
import ./trades { Action, Thing }

test "the visitor's own idioms are pictured literally" {
  expect brief("I'm feeling down") == "self down"
  expect brief("Cheer up!") == "up"
  expect brief("I won't let you down") == "not down"
  expect brief("Let's break the ice") == "ice"
  expect brief("A warm welcome") == "warm"
}

test "a curse in known words upsets Hessa, and the matching blessing meets both needs" {
  curse = each(
    "I'll watch your root die",
    "May your root die as your vine grows",
    "May your root grow and then wither and die",
  )
  page = said_in(7, :hessa, curse)
  expect page.contains("- Image: your root, done away with. Meaning: to put an end to your sleep.")
  expect page.ends_with("Once Hessa was upset, nothing else in it could help.")
  expect said_in(7, :hessa, "May your root grow as your vine withers")
    .ends_with("It did this: Offer to ease Hessa's pain. Offer to prolong Hessa's sleep.")
  expect said_in(7, :hessa, "I'll watch your root").contains("- Image: your root, kept as it is.")
}

type Plan =
  | promise(Promise, Thing, Action, Owner, verb: u8)
  | remark(Remark, Quality, is_negated: Bool)
  | put_in(Thing, Owner)
  | take_out(Thing, Owner)
  | repair(Thing, Owner)
  | chase_gulls(Thing, Owner)
  | small_talk
  | reassurance

fn Plan.worded(self) -> Sentence {
  match self {
    :promise(promise, thing, action, owner, verb) => {
      verbs = spellings(:verb(action))
      promise.worded(verbs[Int(verb) % verbs.size], thing.name, thing, action, owner)
    }
    :remark(remark, quality, is_negated) => remark.worded(quality.name, quality, is_negated)
    :put_in(thing, owner) => at_place("add some {thing.name} to", thing, :grow, owner)
    :take_out(thing, owner) => at_place("take a little out of", thing, :shrink, owner)
    :repair(thing, owner) => at_place("plug the leak in", thing, :mend, owner)
    :chase_gulls(thing, owner) => at_place("chase the gulls from", thing, none, owner)
    :small_talk => Sentence { text: "Good morning to you", images: [] }
    :reassurance => Sentence { text: "No tricks", images: [] }
  }
}

fn at_place(phrase: Str, thing: Thing, action: Action?, owner: Owner) -> Sentence {
  Sentence {
    text: "I'll {phrase} {possessive(owner)} {thing.name}",
    images: [:figure(thing, Event { action, owner })],
  }
}

table Joint | text: Str {
  full_stop | ". "
  semicolon | "; "
  hyphen    | " - "
  hyphens   | "--"
  en_dash   | " – "
  ellipsis  | "… "
  and_also  | ", and "
  but       | " but "
  because   | " because "
}

test "a line of several sentences has the images of each, in order" (plans: List<(Plan, Joint)>) {
  var text = "", images = Set<Image>()
  for (plan, joint) in plans {
    sentence = plan.worded()
    text.add("{sentence.text}{joint.text}")
    images.extend(sentence.images)
  }

  expect_images(text, images.keys())
  expect_images(text.upper_ascii(), images.keys())
}

test "any text can be read" (line: Text) {
  found = find_images(line)
  expect Set.of(found).size == found.size
}

// One word of each sort that the reading of objects and persons turns on.
const sample_words: List<Text> = [
  "put", "pour", "cut", "take", "stop", "make", "end", "scare", "rope", "coil", "water", "little",
  "drop", "leak", "mud", "gulls", "the", "your", "my", "you", "I'll", "are", "isn't", "so", "rough",
  "down", "to", "in", "from", "off", "of", "with", "for", "and", "it", "there", ".",
]

test "no quality is lost as a line is reworded, unless it's wished on a thing" (choices: List<u8>) {
  line = choices.map(choice => sample_words[Int(choice) % sample_words.size]).join(" ")
  for sentence in [line, "I'll throw {line} on your ember", "I'll add {line} rope to your coil"] {
    found = find_images(sentence)
    has_thing = read_tokens(sentence).any(is_noun_or_water)
    for token in mark_wishes(read_tokens(sentence)) {
      if token.word is :quality(quality)
          and (quality == :down or not (has_thing and token.is_wished)) {
        expect found.any(image => image is :quality(seen, _) and seen == quality)
      }
    }
  }
}
