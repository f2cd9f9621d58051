import ./fixtures { brief, sample_town }
import ./images { Quality, opposite }
import ./questions { find_subjects }
import ./spelling { spell_out }
import ./topics { Idea }
import ./vocabulary { entries }

const quality_verbs = "chill cool dry freeze heat smooth sour sweeten warm wet"

fn town_where(honest_quality: Quality) -> Town { Town { ..sample_town(), honest_quality } }

// Unless a test says otherwise, rough is honest and smooth is deceitful.
fn outcome(word: Str, verb: Str, honest: Quality = :rough) -> Outcome {
  var lessons = Lessons.new()
  result = lessons.teach(Lesson { word, verb }, town_where(honest))
  expect lessons.glossary().is_empty() == (result is not :taught(_))
  result
}

// Returns the words that some town would learn.
fn accepted(words: Str) -> List<Str> {
  words.words().filter(
    word => [Quality.rough, :warm].any(honest => outcome(word, "mop", honest) != :word_in_use)
  )
}

test "no word that the game uses for anything can be taught, except the ten" {
  expect accepted(entries().map(entry => entry.0).join(" ")).sorted().join(" ") == quality_verbs
  expect accepted("dries dried drying drier frozen cold chilly heats sweet warmth wetting") == []
  expect accepted(Idea.all.map(idea => idea.name).join(" ")) == []
  expect accepted("puddles mopping roughly bigger shovels holes hessa baker gently mud do") == []
  expect accepted("wont im cannot free think sorry dare instead sooner than does did") == []
  expect accepted("doubt wonder worry hesitate forget forgot during overnight whilst worse") == []
  expect accepted("teach as again leave go ask say notes map listen what around explain mean") == []
}

test "a town refuses just those of the ten that it uses for honest or deceitful" {
  (quality, expected) = each(
    (Quality.warm, "chill cool freeze heat warm"),
    (:wet, "dry wet"),
    (:smooth, "smooth"),
    (:sweet, "sour sweeten"),
  )
  honest = each(quality, opposite(quality))
  for word in quality_verbs.words() {
    is_refused = expected.words().has(word)
    expect outcome(word, "mop", honest) == if is_refused { :word_in_use } else { :taught(:shrink) }
    expect outcome(word, "rope", honest) == if is_refused { :word_in_use } else { :unknown_verb }
  }
}

test "a word that only looks like a known one can be taught" {
  expect outcome(each("shed", "beer", "don", "haven", "scrap", "note"), "mop") == :taught(:shrink)
}

test "the verb is keep, or any that ask mimes" {
  for (spelling, _) in entries() {
    for ending in ",s,ed,ing,er".split(',') {
      verb = "{spelling}{ending}"
      expected: Outcome = match find_subjects(verb) {
        [:verb(action)] => :taught(action)
        else => if verb == "keep" { :taught(:keep) } else { :unknown_verb }
      }

      expect (verb, outcome("swab", verb)) == (verb, expected)
    }
  }

  expect outcome("swab", each("", "mop2", "un-tie", "mop's", "möp", "shovel")) == :unknown_verb
}

test "the glossary is alphabetical, and has each word's last lesson" {
  var lessons = Lessons.new()
  for (word, verb) in [("swab", "fill"), ("blot", "mop"), ("swab", "mop"), ("swab", "rope")] {
    _ = lessons.teach(Lesson { word, verb }, sample_town())
  }

  expect lessons.glossary() == ["Words you've taught:", "- blot = mop", "- swab = mop"]
}

// Teaches lessons that are written as in "swab mop,tar keep".
fn taught(pairs: Str, honest: Quality = :rough) -> Lessons {
  var lessons = Lessons.new()
  for pair in pairs.split(',') {
    (word, some(verb)) = pair.cut(' ') else panic("a lesson has no verb")
    expect lessons.teach(Lesson { word, verb }, town_where(honest)) is :taught(_)
  }

  lessons
}

fn Lessons.heard(self, line: Str) -> Text { brief(@translate(line).text) }

const frames = """
  I'll _ your puddle|I won't _ it or _ your coil|The storm has _ your pipe|Gulls _ your pipe|
  I'll _ water into your cistern|_ a hole in your pipe|Your pipe leaks, I'll _ it|
  I'll _ you a slice of my loaf|May your coil _ smaller|At _ your knot is small|Give me a rough _|
  Clear the _ from your garden|I'll '_' your rope--no, _- your knot|Your _’s rough|_ your rope dry
  """

test "a taught word is heard as its verb, whatever the verb and the frame" {
  for (verb, _) in entries().filter(entry => effect_of(entry.0) is not none) {
    // Its own spelling would make "embed" a past, and "focus" a plural.
    lessons = taught("embed {verb},focus {verb}")
    for frame in frames.split('|') {
      expected = (frame, verb, brief(frame.replace("_", verb)))
      for word in "embed FOCUS".words() {
        expect (frame, verb, lessons.heard(frame.replace("_", word))) == expected
      }
    }
  }
}

test "a taught word takes no -er or -est" {
  expect lesson_for("slimmer slimmest", "slim thin") == ""
}

test "a lesson is only for a whole word" {
  lessons = taught("don wrap,haven shelter,ll cut,re cut,swab mop")
  line = each("Don't cut it", "I haven’t, you're sure, I'll go", "swabé unswab o'swab")
  expect lessons.translate(line) == Translation { text: line }
}

test "the rest of a line is read as it was, beside a taught word" (before: Text, after: Text) {
  line = "{before} qzqz {after}"
  lessons = taught("qzqz mop")
  expect spell_out(lessons.translate(line).text)
    == spell_out(line).map(word => lessons.respell(word)?.verb_form else word)
}

test "each form of a taught word is heard as that form of its verb" {
  words = each(
    "swab swabs swabbed swabbing",
    "gouge gouges gouged gouging",
    "slosh sloshes sloshed sloshing",
    "bully bullies bullied bullying",
    "hogtie hogties hogtied hogtying",
    "mimic mimics mimicked mimicking",
    "puree purees pureed pureeing",
    "embed embeds embedded embedding",
    "ax axes axed axing",
    "chill chills chilled chilling",
    "cool cools cooled cooling",
    "dry dries dried drying",
    "freeze freezes freezed freezing",
    "heat heats heated heating",
    "smooth smoothes smoothed smoothing",
    "sour sours soured souring",
    "sweeten sweetens sweetened sweetening",
    "warm warms warmed warming",
    "wet wets wetted wetting",
  )
    .words()
    .list()
  for forms in [
    "mop mops mopped mopping",
    "pour pours poured pouring",
    "plug plugs plugged plugging",
    "leak leaks leaked leaking",
    "tie ties tied tieing",
    "pass passes passed passing",
    "break breaks broke breaking",
    "end ends ended ending",
    "keep keeps kept keeping",
  ] {
    verbs = forms.words().list()
    lessons = taught("{words[0]} {verbs[0]}", if words[0] == "smooth" { :warm } else { :rough })
    for frame in "{frames}|Your coil is _|May your never _ coil grow".split('|') {
      for at, word in words {
        expect (frame, word, lessons.heard(frame.replace("_", word)))
          == (frame, word, brief(frame.replace("_", verbs[at])))
      }
    }
  }
}

test "a word that's taught as a form of a verb has its own forms" {
  lessons = taught("bust smashed")
  expect lessons.heard("Gulls bust your pipe") == "sees end yours pipe"
  expect lessons.heard("I'm busting your pipe") == "end yours pipe"
}

expect taught("roast bake").heard("I'm roasting your loaf") == "grow yours loaf"

fn lesson_for(word: Str, pairs: Str) -> Text {
  taught(pairs).translate(word).lessons.map(lesson => "{lesson.word} {lesson.verb}").join(",")
}

test "the exact lesson wins, or else the later" {
  expect lesson_for("taped", each("taped cut,tape mend", "tape mend,taped cut")) == "taped cut"
  expect lesson_for("taped", "tap drain,tape mend") == "tape mend"
  expect lesson_for("taped", "tape mend,tap drain") == "tap drain"
  expect lesson_for("taped", "tap drain,tape mend,tap fill") == "tap fill"
  expect lesson_for("taps tapped tap", "tap drain,tape mend") == "tap drain"
}

test "a spelling that the game knows wins over a lesson" {
  pairs = "scrap cut,se cut,hop cut,price cut,doe cut,note cut,circumstance cut"
  expect lesson_for("scraped scraping seed hoping prices does notes circumstances", pairs) == ""
  expect lesson_for("scrapped", pairs) == "scrap cut"
}

test "no lesson but the ten changes a known word, even if all that it begins with is taught" {
  var lessons = Lessons.new()
  known = entries().map(entry => entry.0) + Idea.all.map(idea => "{idea.name}")
  for word in known {
    for size in 2..word.size {
      for last in ",e,y".split(',') {
        start = word.first_bytes(size) + last
        if not quality_verbs.words().has(start) {
          _ = lessons.teach(Lesson { word: start, verb: "smash" }, sample_town())
        }
      }
    }
  }

  line = known.join(" ")
  expect lessons.verbs.size > 1000 and lessons.translate(line) == Translation { text: line }
}

test "only its own lesson takes over a known word's spellings" {
  others = "dri cut,drie cut,chil cut,freez cut,wett cut,swee cut"
  expect lesson_for("dry dries dried drying chilled freezing wetted", others) == ""
  expect lesson_for("dries dried drying", each("dry mop,{others}", "{others},dry mop")) == "dry mop"
  expect lesson_for("chill chilled freeze freezing cold", "cool shrink") == ""
}

test "one of the ten leaves its other forms, and every other known word, as they were" {
  word = each(quality_verbs.words().list())
  lessons = taught("{word} mop", if word == "smooth" { :warm } else { :rough })
  others = entries().map(entry => entry.0).filter(spelling => spelling != word).join(" ")
  line = "{others} {word}er {word}est {word}ly drier driest wetter freezer chillier"
  expect lessons.translate(line) == Translation { text: line }
}

// So a town that can spare the word can spare its forms, and no other lesson can have one.
test "every form of one of the ten is known, as the same quality" {
  word = each(quality_verbs.words().list())
  expect quality_of(word) is not none
  expect forms_of(word).filter(form => quality_of(form.0) != quality_of(word)) == []
}

test "none of the ten is a verb to teach with, whether or not it has been taught" {
  var lessons = taught("dry mop,chill shrink")
  for verb in "{quality_verbs} dries chilled".words() {
    for word in "swab dry wet".words() {
      expect lessons.teach(Lesson { word, verb }, town_where(:rough)) == :unknown_verb
    }
  }

  expect lessons == taught("dry mop,chill shrink")
}

test "teaching a word again replaces the lesson for all of its forms" {
  expect lesson_for("swab swabs swabbed swabbing", "swab fill,swab mop") == "swab mop"
  expect lesson_for("dry dries dried drying", "dry fill,dry mop") == "dry mop"
}
