// Puts a leak, a hole, mud and the like right, or causes one.
import ./fixtures { brief, expect_effect }
import ./game { said_in }
import ./images { Event, Image }
import ./reader { find_images }
import ./trades { Action, Thing }

test "whatever a trouble is removed from is put right" {
  thing = each(Thing.all)
  for trouble in "leak leaks hole holes crack cracks mud dirt dust weeds".words() {
    for verb in "stop plug lessen reduce remove clear fix".words() {
      for preposition in "in on from".words() {
        expect_effect("{verb} {trouble} {preposition}", thing, :mend)
        expect_effect("{verb} the big {trouble} {preposition}", thing, :mend)
      }
    }
  }
}

test "putting a trouble right, in other words" {
  line = each(
    "I'll seal the crack in your cistern",
    "I'll pull the weeds out of your cistern",
    "I'll swish the mud off your cistern",
    "I'll throw out the mud in your cistern",
    "I'll get rid of the mud in your cistern",
    "I'll put an end to the leak in your cistern",
    "I'll keep the dust from your cistern",
    "I'll clear the mud and dust from your cistern",
    "I'll scrape and wash the dirt from the side of your cistern",
    "I'll stop the water leaking from your cistern",
    "I'll stop the weeds growing in your cistern",
    "I'll make the hole in your cistern smaller",
    "May the mud in your cistern vanish",
    "May the mud be cleared from your cistern",
    "I'll rid your cistern of weeds",
    "I'll clear your cistern of all the mud",
    "I'll remove half the mud from your cistern",
    "No more leaks in your cistern",
    "I'll clear the mud from your cistern and throw it away",
  )
  expect brief(line) == "mend yours cistern"
}

test "a trouble may be referred to again, or be in a second thing" {
  expect brief("There's a leak in your pipe. I'll plug it") == "yours pipe, mend yours pipe"
  expect brief("I'll clear the mud from your barrel and fill it")
    == "mend yours barrel, grow yours barrel"
  expect brief("I'll cut your knot and the weeds from your garden")
    == "end yours knot, mend yours garden"
  expect brief("I won't plug the holes and cracks in your pipe") == "not mend yours pipe"
}

test "causing a trouble doesn't put anything right" {
  line = each(
    "I'll throw mud in your barrel",
    "I'll sweep the dust into your barrel",
    "I'll cut a hole in your barrel",
    "I'll make a hole in your barrel",
    "I'll widen the crack in your barrel",
    "May the leak in your barrel grow",
  )
  expect brief(line) == "yours barrel"
}

test "ridding Hessa's cistern of a leak or mud restores her sleep" {
  remark = each(
    "I'll plug the leak in your cistern",
    "I'll stop the leak in your cistern",
    "I'll clear the mud from your cistern",
  )
  page = said_in(12, :hessa, remark)
  expect page.starts_with(`"Patch my cistern?" Hessa very nearly smiles.`)
  expect page.contains("- Image: your cistern, put right. Meaning: to restore your sleep.")
  expect page.ends_with("It did this: Offer to prolong Hessa's sleep.")
}

test "to stop or plug a thing that's leaking puts it right, and other verbs act on the thing" {
  thing = each(Thing.all)
  sights = "_ is leaking,_ leaks,_ has been leaking badly,_ is leaking on my boat,_ is cracked"
  others = Action.all.map(action => ("{thing.verb(action)} it", action))
  cures = ["stop it", "plug it", "put a stop to it"].map(cure => ("{cure}", Action.mend))
  for sight in sights.split(',') {
    for (deed, action) in cures[..] + others {
      for (joint, is_negated) in [(", I'll", false), (". Let me", false), (" but I won't", true)] {
        line = "{sight.replace("_", "Your {thing.name}")}{joint} {deed}"
        expected = Image.figure(thing, Event { action, owner: :yours, is_negated })
        expect (line, find_images(line).last()) == (line, expected)
      }
    }
  }
}

test "it's only the leak that's stopped while the leaking thing is meant" {
  expect brief("Your pipe is leaking and your drip is big. I'll stop it")
    .ends_with("end yours drip")
  expect brief("Your pipe isn't leaking, so I'll plug it").ends_with("end yours pipe")
  expect brief("Your pipe leaks. I'll stop it {each("leaking", "from leaking")}")
    .ends_with("not shrink yours pipe")
  expect brief("Your pipe leaks. I'll plug it and smash it")
    .ends_with("mend yours pipe, end yours pipe")
}

test "stopping Hessa's cistern when it's leaking restores her sleep" {
  page = said_in(12, :hessa, "Your cistern is leaking, I'll stop it")
  expect page.contains("Meaning: something has happened to disturb your sleep.")
  expect page.contains("- Image: your cistern, put right.") and page.count("- Image:") == 2
  expect page.ends_with("It did this: Offer to prolong Hessa's sleep.")
}
