// Reads the sentences in corpus.txt, as they are and reworded in ways that change no image.
import ./fixtures { brief, expect_images }
import ./reader { find_images }
import ./vocabulary { entries }

const corpus: [u8] = embed "corpus.txt"

// Returns each sentence, with the reading that it gets today.
pub fn corpus_cases() -> List<(Text, Text)> {
  var all = List<(Text, Text)>()
  for line in corpus.utf8_lossy().lines() {
    if line.is_blank() or line.starts_with("#") { continue }

    (sentence, some(readings)) = line.cut_text(" => ") else panic("a case has no reading")
    (right, wrong) = readings.cut_text(" | misread as ")
    all.push((sentence, wrong else right))
  }

  all
}

test "each sentence is read as recorded" {
  changed = corpus_cases().filter(((sentence, reading)) => brief(sentence) != reading)
  expect changed.map(((sentence, _)) => "{sentence} => {brief(sentence)}") == []
}

test "capitals, punctuation and small talk change no reading" {
  for (sentence, _) in corpus_cases() {
    rewordings: List<Text> = [
      sentence.upper_ascii(),
      sentence.replace("'", "’").replace(" ", "  "),
      "\"{sentence}!\"",
      "Good morning. {sentence}",
      "Well, {sentence}",
      "{sentence}. Thank you.",
      "{sentence}, my friend",
    ]
    for line in rewordings { expect_images(line, find_images(sentence)) }
  }
}

test "another name for a thing or a quality changes no reading" {
  names = entries().filter(entry => entry.1 is :noun(:thing(_)) | :quality(:rough | :smooth | :dry))
  for (sentence, _) in corpus_cases() {
    for (name, word) in names.filter(entry => sentence.words().has(entry.0)) {
      for (synonym, _) in names.filter(entry => entry.1 == word) {
        line = sentence.words()
          .map(each_word => if each_word == name { synonym[..] } else { each_word })
          .join(" ")
        expect_images(line, find_images(sentence))
      }
    }
  }
}
