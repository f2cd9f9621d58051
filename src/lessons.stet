// The verbs that the player has taught the town.
//
// Before a line is read, each taught word in it is respelled as its verb. So the rest of the game
// knows nothing of lessons, and can't treat the two differently.
import ./commands { is_command_word }
import ./images { opposite }
import ./layout { section }
import ./spelling { first_word, split_pieces }
import ./town { Town }
import ./trades { Action }
import ./vocabulary { Ending, effect_of, inflect, is_in_vocabulary, quality_of }

// `word` is the player's, and `verb` is one that the game knows.
pub data Lesson { word: Text, verb: Text }

pub type Outcome = taught(Action) | word_in_use | unknown_verb

// A line in the town's own words, with each lesson that it took, in order of first use.
pub data Translation { text: Text, lessons: List<Lesson> = [] }

// What one spelling is heard as, and why.
data Respelling { verb_form: Text, lesson: Lesson }

pub type Lessons {
  verbs: Map<Text, Text> = Map(),
  forms: Map<Text, Respelling> = Map(),  // each from the latest lesson that has such a form
}
  // A spelling that the game knows only has a lesson if it's a quality verb, or a form of one that
  // has been taught.
  claim every word: Text {
    if @verbs.has(word) and is_known(word) { is_quality_verb(word) }
  }

  claim every spelling: Text {
    if @forms.get(spelling) is some(form) and is_known(spelling) {
      @takes_over(form.lesson.word, spelling)
    }
  }

// Says whether the word is a quality verb that has been taught, and the spelling is its own.
spec fn Lessons.takes_over(self, word: Str, spelling: Str) -> Bool {
  is_quality_verb(word)
    and @verbs.has(word)
    and (spelling == word or forms_of(word).any(form => form.0 == spelling))
}

// Says whether every word for honest or deceitful in this town is without a lesson of its own.
pub spec fn Lessons.spares_honesty(self, town: Town) -> Bool {
  every word: Text {
    if @verbs.has(word) and quality_of(word) is some(quality) {
      quality != town.honest_quality and quality != opposite(town.honest_quality)
    }
  }
}

pub fn Lessons.new() -> Lessons {
  claim every town: Town { result.spares_honesty(town) }

  Lessons {}
}

// Says whether the game itself has a use for the spelling, whatever has been taught.
fn is_known(spelling: Str) -> Bool { is_in_vocabulary(spelling) or is_command_word(spelling) }

// These name qualities, but are verbs in English too. No other known word can be taught.
fn is_quality_verb(word: Str) -> Bool {
  word is "chill" | "cool" | "dry" | "freeze" | "heat" | "smooth" | "sour" | "sweeten" | "warm"
    | "wet"
}

// A town can't spare a word for a quality that it speaks in, or "my offer is dry" would follow its
// mapping and not be understood.
fn is_in_use(word: Str, town: Town) -> Bool {
  if not is_quality_verb(word) { return is_known(word) }

  quality_of(word) is some(quality) and town.sense_of(quality) is not none
}

pub fn Lessons.teach(edit self, lesson: Lesson, town: Town) -> Outcome {
  // A lesson is refused just if the word is in use, or else the verb isn't one.
  claim (result == :word_in_use) == is_in_use(lesson.word, town)
  claim (result is :taught(_))
    == (not is_in_use(lesson.word, town) and effect_of(lesson.verb) is not none)

  // A refusal teaches nothing. Otherwise the word now stands for the verb, whatever it did before.
  claim if result is :taught(_) {
    @respell(lesson.word) == Respelling { verb_form: lesson.verb, lesson }
  } else {
    identical(self, old self)
  }

  // No lesson takes away a word that the town uses for honest or deceitful.
  claim if (old self).spares_honesty(town) { @spares_honesty(town) }

  // No word is taught along with another.
  claim every word: Text {
    if word != lesson.word { @verbs.has(word) == (old @verbs).has(word) }
  }

  // Every other word that was taught keeps its lesson.
  claim every word: Text {
    if word != lesson.word and (old @verbs).has(word) { @respell(word) == (old self).respell(word) }
  }

  if is_in_use(lesson.word, town) { return :word_in_use }

  action = effect_of(lesson.verb) else return :unknown_verb
  @verbs[lesson.word] = lesson.verb
  for (spelling, ending) in forms_of(lesson.word) {
    if is_quality_verb(lesson.word) or not is_known(spelling) {
      @forms[spelling] = Respelling { verb_form: inflect(lesson.verb, ending), lesson }
    }
  }

  :taught(action)
}

// Lists the ways that a word may be spelled with an ending, as in swabb-ed, goug-ing or tidi-es.
fn forms_of(word: Str) -> List<(Text, Ending)> {
  var stems: List<Text> = [word, word + word.last_bytes(1)]
  for (last, changed) in [("e", ""), ("y", "i"), ("ie", "y"), ("c", "ck")] {
    if word.strip_suffix(last) is some(start) { stems.push(start + changed) }
  }

  var forms: List<(Text, Ending)> = [("{word}s", :s)]
  for stem in stems {
    for ending in [Ending.es, :ed, :ing] { forms.push((stem + ending.name, ending)) }
  }

  forms
}

// A word that was taught wins over a form of another.
fn Lessons.respell(self, word: Str) -> Respelling? {
  // A known word is read as it always was, until its own lesson takes it over.
  claim if is_known(word) and result is some(respelling) {
    @takes_over(respelling.lesson.word, word)
  }

  verb = @verbs.get(word) else return @forms.get(word)
  Respelling { verb_form: verb, lesson: Lesson { word, verb } }
}

pub fn Lessons.translate(self, line: Str) -> Translation {
  // A line with no taught word is left as it is.
  claim if split_pieces(line).all(piece => @respell(first_word(piece)) is none) {
    result == Translation { text: line }
  }

  if @verbs.is_empty() { return Translation { text: line } }

  var text = "", used = Set<Lesson>()
  for piece in split_pieces(line) {
    word = first_word(piece)
    if @respell(word) is some(respelling) {
      text.add(piece.replace_first(word, respelling.verb_form))
      _ = used.add(respelling.lesson)
    } else {
      text.add(piece)
    }
  }

  Translation { text: if used.is_empty() { line } else { text }, lessons: used.keys() }
}

// Lists the lessons alphabetically under a heading, or returns nothing if there are none.
pub fn Lessons.glossary(self) -> List<Text> {
  section("Words you've taught:", @verbs.keys().sorted().map(word => "- {word} = {@verbs[word]}"))
}
