import ./fixtures { expect_brief }
import ./game { said_in }
import ./stuff { own_stuff }

test "whatever its own stuff leaves is what shrinks" {
  thing = each(Thing.all)
  frames: List<(Text, Text)> = [
    ("I'll stop STUFF leaving", "not "),
    ("I'll stop STUFF from leaving", "not "),
    ("I'll keep STUFF from ever leaving", "not "),
    ("I won't let STUFF leave", "not "),
    ("May STUFF never leave", "not "),
    ("I'll make STUFF leave", ""),
    ("STUFF will leave from", ""),
    ("STUFF is leaving", "sees "),
  ]
  for stuff in own_stuff(thing) {
    for (frame, mood) in frames {
      line = "{frame.replace("STUFF", stuff)} your {thing.name}"
      expect_brief(line, "{mood}shrink yours {thing.name}")
    }
  }
}

test "stopping water leaving Hessa's cistern keeps her sleep" {
  page = said_in(12, :hessa, "I'll stop water leaving your cistern")
  expect page.contains("- Image: your cistern, not made smaller.") and page.count("- Image:") == 1
  expect page.ends_with("It did this: Offer to prolong Hessa's sleep.")
}
