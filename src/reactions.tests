import ./fixtures { sample_town }
import ./hearing { hear }
import ./reader { find_images }

fn answer(listener: Resident, remark: Str) -> Text {
  hear(sample_town(), remark).map(reading => react(listener, reading)).join("\n")
}

test "a listener repeats the image, and answers its meaning" {
  expect answer(:hessa, "I'll snip your coil")
    == `"Cut my coil?" Hessa stops walking. "Would you have me forget my own mother?"`
  expect answer(:wren, "May your crust shrink")
    == `"Trim my crust?" Wren bounces inside her veil. "I could walk past the bailiff without a false beard."`
  expect answer(:odo, "I'll burst my barrel")
    == `"Smash your barrel?" Odo fingers a neighbor's spare key. "But why would you do that to yourself?"`
  expect answer(:ines, "Share my rope")
    == `"Share your rope?" Ines glances at the town clock. "The two of us? That's good of you."`
  expect answer(:ines, "Share your rope").ends_with(`"With you? I don't see why not."`)
  expect answer(:marl, "the spool")
    == `"The spool?" Marl leafs ahead through next year's almanac, and waits for you to go on.`
}

test "qualities are answered by their sense" {
  expect answer(:odo, "I'm feeling down").contains("I'm so glad")
  expect answer(:odo, "Chin up").contains("grabs the handrail")
  expect answer(:odo, "It's a cold promise").contains("puts the coin scales away")
  expect answer(:odo, "It's not cold").contains("counting the spoons")
}

test "what's only literal is taken literally" {
  expect answer(:hessa, "break the ice")
    == `"The ice?" Hessa looks all around, and then under a bucket. "Don't see one."`
  expect answer(:wren, "feed your queen").contains("looks at the actual queen")
}

test "every resident says the same about an idea" {
  expect answer(each(Resident.all), "I'll drain your barrel")
    .ends_with(`"Then how could anyone believe anyone?"`)
}

// The quoted words after the echo have to suit any town, so they can't use an image.
test "no reply has an image of its own" (listener: Resident, reading: Reading) {
  quoted = react(listener, reading).split('"').get(3) else ""
  expect find_images(quoted) == []
}

test "no reply about an idea has an image of its own" {
  expect find_images(reply(each(Idea.all), each(true, false))) == []
}

test "plain words move nobody" {
  expect react_to_no_image(:odo, "I'll ease your grief")[0]
    .starts_with(`"'Grief' is a word for tax forms`)
  expect react_to_no_image(:odo, "hello")[0] == "Odo listens politely, but can't picture anything."
}
