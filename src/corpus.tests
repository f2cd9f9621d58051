// Reads the sentences in corpus.txt, as they are and reworded in ways that change no image.
import ./fixtures { brief, expect_images }
import ./reader { find_images }
import ./trades { Thing }
import ./vocabulary { effect_of, entries }

const corpus: [u8] = embed "corpus.txt"

// Returns each sentence, with the reading that it gets today.
fn cases() -> List<(Text, Text)> {
  var all = List<(Text, Text)>()
  for line in corpus.utf8_lossy().lines() {
    if line.is_blank() or line.starts_with("#") { continue }

    (sentence, some(readings)) = line.cut_text(" => ") else panic("a case has no reading")
    (right, wrong) = readings.cut_text(" | misread as ")
    all.push((sentence, wrong else right))
  }

  all
}

test "each sentence is read as recorded" {
  changed = cases().filter(((sentence, reading)) => brief(sentence) != reading)
  expect changed.map(((sentence, _)) => "{sentence} => {brief(sentence)}") == []
}

test "capitals, punctuation and small talk change no reading" {
  for (sentence, _) in cases() {
    rewordings: List<Text> = [
      sentence.upper_ascii(),
      sentence.replace("'", "’").replace(" ", "  "),
      "\"{sentence}!\"",
      "Good morning. {sentence}",
      "Well, {sentence}",
      "{sentence}. Thank you.",
      "{sentence}, my friend",
    ]
    for line in rewordings { expect_images(line, find_images(sentence)) }
  }
}

test "an opening whose no denies nothing changes no reading" {
  opening = each(
    "No doubt",
    "I have no doubt",
    "I've no doubt",
    "We have no doubt",
    "There's no doubt",
    "Without a doubt",
    "I don't doubt",
    "No wonder",
    "It's no wonder",
    "Don't worry",
    "Do not worry",
  )
  for (sentence, _) in cases() { expect_images("{opening} {sentence}", find_images(sentence)) }
}

test "not to hesitate or forget to do something is to do it" {
  (denial, plain) = each(
    ("I won't", "I will"),
    ("I'll never", "I will"),
    ("I will not ever", "I will"),
    ("I wouldn't even", "I would"),
    ("I can't", "I"),
    ("I promise not to", "I promise"),
    ("Nobody will", ""),
    ("Don't", ""),
    ("Don't you", ""),
    ("Never", ""),
    ("Please don't", "Please"),
  )
  deeds = cases()
      .filter_map(((sentence, _)) => sentence.strip_prefix("I'll ").map(deed => "{deed}"))
    + ["be rough", "take a little from my slack"]
  for deed in deeds {
    for verb in ["hesitate", "forget"] {
      expect_images("{denial} {verb} to {deed}", find_images("{plain} {deed}"))
    }
  }
}

test "another name for a thing or a quality changes no reading" {
  names = entries().filter(entry => entry.1 is :noun(:thing(_)) | :quality(:rough | :smooth | :dry))
  for (sentence, _) in cases() {
    for (name, word) in names.filter(entry => sentence.words().has(entry.0)) {
      for (synonym, _) in names.filter(entry => entry.1 == word) {
        line = sentence.words()
          .map(each_word => if each_word == name { synonym[..] } else { each_word })
          .join(" ")
        expect_images(line, find_images(sentence))
      }
    }
  }
}

const contractions: List<(Text, Text)> = [
  ("won't", "will not"),
  ("can't", "can not"),
  ("cannot", "can not"),
  ("shan't", "shall not"),
  ("wouldn't", "would not"),
  ("couldn't", "could not"),
  ("shouldn't", "should not"),
  ("mustn't", "must not"),
  ("don't", "do not"),
  ("doesn't", "does not"),
  ("didn't", "did not"),
  ("isn't", "is not"),
  ("aren't", "are not"),
  ("wasn't", "was not"),
  ("hasn't", "has not"),
  ("i'm", "i am"),
  ("you're", "you are"),
  ("you'll", "you will"),
  ("that's", "that is"),
  ("let's", "let us"),
]

test "a contraction is read as its long form, with or without its apostrophe" {
  (short, long) = each(contractions)
  frames = "_ cut your coil,I _ cut your coil,your coil _ grow,your coil _ long,_ rough,_ be down"
  lines = frames.split(',').map(frame => frame.replace("_", short))
    + cases().map(((sentence, _)) => sentence.lower_ascii()).filter(line => line.words().has(short))
  for line in lines {
    expect_images(line, find_images(line.replace(short, long)))
    expect_images(line.replace(short, short.replace("'", "")), find_images(line))
  }
}

test "a thing's 's is \"is\", unless something of the thing's follows" {
  name = each(Thing.all).name
  for rest in "big,too small,not long,gone,growing,been cut,rough,down".split(',') {
    expect_images("Your {name}'s {rest}", find_images("Your {name} is {rest}"))
  }

  expect_images("May your {name}'s big knot shrink", find_images("May your {name} big knot shrink"))
}

test "saying how much before a comparison changes no reading, wherever that stands" {
  degree = each("a little", "a bit", "a little bit", "a tiny bit", "a whole lot")
  comparisons = "more less longer smaller better worse fewer lighter thinner lower rougher healthier later".words()
    .list()
  var count = degree.size
  for (sentence, _) in cases() {
    words = sentence.words().map(word => "{word}")
    for at in 0..=words.size {
      count += 1
      line =
        "{words[..at].join(" ")} _{comparisons[count % comparisons.size]} {words[at..].join(" ")}"
      expect_images(line.replace("_", "{degree} "), find_images(line.replace("_", "")))
    }
  }
}

test "to spread is heard as to enlarge is, in place of any verb and in any form" {
  (spread, enlarge) =
    each(("spread", "enlarge"), ("spreads", "enlarges"), ("spreading", "enlarging"))
  for (sentence, _) in cases() {
    words = sentence.words().map(word => "{word}")
    for at, word in words {
      if effect_of(word) is none { continue }

      line = "{words[..at].join(" ")} _ {words[at + 1..].join(" ")}"
      expect_images(line.replace("_", spread), find_images(line.replace("_", enlarge)))
    }
  }
}
