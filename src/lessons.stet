// The verbs that the player has taught the town.
import ./commands { is_command_word }
import ./layout { section }
import ./trades { Action }
import ./vocabulary { effect_of, is_in_vocabulary }

// `word` is the player's, and `verb` is one that the game knows.
pub data Lesson { word: Text, verb: Text }

pub type Outcome = taught(Action) | word_in_use | unknown_verb

pub type Lessons { verbs: Map<Text, Text> = Map() }

pub fn Lessons.new() -> Lessons { Lessons {} }

// Says whether the game itself has a use for the spelling, whatever has been taught.
fn is_known(spelling: Str) -> Bool { is_in_vocabulary(spelling) or is_command_word(spelling) }

pub fn Lessons.teach(edit self, lesson: Lesson) -> Outcome {
  if is_known(lesson.word) { return :word_in_use }

  action = effect_of(lesson.verb) else return :unknown_verb
  @verbs[lesson.word] = lesson.verb
  :taught(action)
}

// Lists the lessons alphabetically under a heading, or returns nothing if there are none.
pub fn Lessons.glossary(self) -> List<Text> {
  section("Words you've taught:", @verbs.keys().sorted().map(word => "- {word} = {@verbs[word]}"))
}
