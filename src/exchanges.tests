import ./fixtures { sample_town }
import ./hearing { hear }

fn explained(remark: Str) -> List<Text> {
  Exchange { listener: :odo, remark, readings: hear(sample_town(), remark) }.explain()
}

test "each image of a remark is explained" {
  expect explained("Cheer up, I'll cut your coil") == [
    `You said to Odo, "Cheer up, I'll cut your coil":`,
    "- Image: up. Meaning: you are in danger. Here, up is dangerous. That was upsetting.",
    "- Image: your coil, done away with. Meaning: to put an end to your memories. Here, time is "
      + "rope, and the coil, the part that's kept from before, is memories. That was upsetting.",
  ]
}

test "a word that wasn't known, and a remark with no image" {
  expect explained("I'll defenestrate your knot")[1].contains("No word that they know")
  expect explained("hello")[1] == "- There was no image in it, so nothing to follow."
}
