// Answers `ask`, and notes what was asked about. questions.stet words the answers.
part of game

fn Game.ask(edit self, question: Str) -> List<Text> {
  subjects = questions.find_subjects(@lessons.translate(question).text)
  if subjects.is_empty() { return questions.answer(@town, @listener, none) }

  for subject in subjects {
    if subject is :noun(:thing(thing)) { @notebook.note_answer(thing) }
  }

  subjects.flat_map(subject => questions.answer(@town, @listener, subject))
}
