// A record of something that the player said, from which it can be explained afterward.
import ./hearing { Feeling, Reading, feeling_about }
import ./lessons { Lesson }
import ./needs { Verdict }
import ./phrasing { describe_image, describe_mapping, describe_meaning }
import ./residents { Resident }

pub data Exchange {
  listener: Resident,
  remark: Text,
  readings: List<Reading>,
  lessons: List<Lesson> = [],  // those that it used, as they stood then
  verdict: Verdict? = none,    // This is none if nothing was at stake.
}

// Returns a heading, and then an item for each image and each lesson.
pub fn Exchange.explain(self) -> List<Text> {
  claim result.size >= 1 + @readings.size
  claim result[0] == "You said to {@listener.called}, \"{@remark}\":"
  claim every at, reading in @readings { result[1 + at] == explain_reading(reading) }

  // The lessons follow the images, or the item which says that there were none.
  claim every at, lesson in @lessons {
    result.get(1 + max(@readings.size, 1) + at) == explain_lesson(lesson)
  }

  heading = "You said to {@listener.called}, \"{@remark}\":"
  var lines: List<Text> = [heading]
  lines.append(@readings.map(reading => explain_reading(reading)))
  if @readings.is_empty() {
    lines.push("- There was no image in it, so nothing to follow.")
  }

  lines.append(@lessons.map(lesson => explain_lesson(lesson)))
  if @verdict is some(verdict) { lines.push(explain_verdict(verdict, @listener.called)) }
  lines
}

fn explain_lesson(lesson: Lesson) -> Text {
  "- You had taught \"{lesson.word}\" as \"{lesson.verb}\"."
}

fn explain_verdict(verdict: Verdict, name: Str) -> Text {
  match verdict {
    :upset => "Once {name} was upset, nothing else in it could help."
    :scattered => "Too much of it was about other things than {name} had in mind."
    :heard([]) => "None of it was what {name} needed to hear."
    :heard(met) => "It did this: {met.map(need => need.goal(name)).join(". ")}."
  }
}

fn explain_reading(reading: Reading) -> Text {
  // An entry leads with the literal image, and then its local meaning.
  claim result.starts_with(
    "- Image: {describe_image(reading.image)}. Meaning: {describe_meaning(reading.meaning)}. "
  )

  "- Image: {describe_image(reading.image)}. Meaning: {describe_meaning(reading.meaning)}. "
    + "{describe_mapping(reading.image, reading.meaning)} {consequence(reading)}"
}

fn consequence(reading: Reading) -> Str {
  match feeling_about(reading.meaning) {
    :pleased => "That was good to hear."
    :hurt => "That was upsetting."
    :worried => "That was worrying."
    :baffled => "So it was taken literally."
    :attentive if reading.lacks_action() =>
      "No word that they know said what happens to it. Type `words` for some that do."
    :attentive => "That was understood."
  }
}
