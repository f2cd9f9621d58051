// Answers `teach`. lessons.stet decides what can be taught, and keeps the lessons.
part of game

fn Game.teach(edit self, lesson: Lesson) -> Text {
  name = @listener.called
  match @lessons.teach(lesson, @town) {
    :taught(action) => "You mime it, and {name} passes it on: "
      + "\"{lesson.word}\" is \"{lesson.verb}\" ({literal_effect(action)})."
    :word_in_use => "{name} already has a use for \"{lesson.word}\"."
    :unknown_verb =>
      "{name} doesn't know \"{lesson.verb}\" as a verb. (Type `words` for some verbs.)"
  }
}
