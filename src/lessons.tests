import ./questions { find_subjects }
import ./topics { Idea }
import ./vocabulary { entries }

fn outcome(word: Str, verb: Str) -> Outcome {
  var lessons = Lessons.new()
  result = lessons.teach(Lesson { word, verb })
  expect lessons.glossary().is_empty() == (result is not :taught(_))
  result
}

fn accepted(words: Str) -> List<Str> {
  words.words().filter(word => outcome(word, "mop") != :word_in_use)
}

test "no word that the game uses for anything can be taught" {
  expect accepted(entries().map(entry => entry.0).join(" ")) == []
  expect accepted(Idea.all.map(idea => idea.name).join(" ")) == []
  expect accepted("puddles mopping roughly bigger shovels holes hessa baker gently mud do") == []
  expect accepted("wont im cannot free think sorry dare instead sooner than does did") == []
  expect accepted("teach as again leave go ask say notes map listen what around explain") == []
}

test "a word that only looks like a known one can be taught" {
  expect outcome(each("shed", "beer", "don", "haven", "scrap", "note"), "mop") == :taught(:shrink)
}

test "the verb is keep, or any that ask mimes" {
  for (spelling, _) in entries() {
    for ending in ",s,ed,ing,er".split(',') {
      verb = "{spelling}{ending}"
      expected: Outcome = match find_subjects(verb) {
        [:verb(action)] => :taught(action)
        else => if verb == "keep" { :taught(:keep) } else { :unknown_verb }
      }

      expect (verb, outcome("swab", verb)) == (verb, expected)
    }
  }

  expect outcome("swab", each("", "mop2", "un-tie", "mop's", "möp", "shovel")) == :unknown_verb
}

test "the glossary is alphabetical, and has each word's last lesson" {
  var lessons = Lessons.new()
  for (word, verb) in [("swab", "fill"), ("blot", "mop"), ("swab", "mop"), ("swab", "rope")] {
    _ = lessons.teach(Lesson { word, verb })
  }

  expect lessons.glossary() == ["Words you've taught:", "- blot = mop", "- swab = mop"]
}
