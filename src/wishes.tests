import ./game { said_in }
import ./images { Image, Quality, Stance }
import ./reader { find_images }
import ./trades { Thing }

fn qualities_in(line: Str) -> (Text, List<Image>) {
  (line, find_images(line).filter(image => image is :quality(_, _)))
}

const wishes_on_anybodys: List<Text> = [
  "I hope WHOSE THING never runs _",
  "I hope WHOSE THING is never _",
  "I wish WHOSE THING were _",
  "I promise you WHOSE THING will be _",
  "You have my word that WHOSE THING will stay _",
  "WHOSE THING is going to be so _",
  "I want WHOSE THING _",
  "Don't let WHOSE THING run _",
  "May WHOSE THING be full, _ and _",
  "May WHOSE THING be _, not _",
  "May WHOSE THING grow but never run _",
  "May WHOSE THING be a _ place",
  "May the side of WHOSE THING be _",
  "May _ rain land on WHOSE THING",
  "I wish _ rain on WHOSE THING",
  "I'll keep WHOSE THING nice and very _",
  "I'll keep WHOSE THING in the yard _",
  "I'll fill WHOSE THING with _ wine",
  "I'll fill WHOSE THING and keep it _",
  "I'll fill WHOSE THING so that it stays _",
  "I'll fill WHOSE THING until it is _",
  "I'll fill WHOSE THING. It will be _",
  "I love WHOSE THING. May it never be _",
  "I'll add a _ loop to WHOSE THING",
  "I'll give you WHOSE _, _ old THING",
  "_ WHOSE THING",
  "I'll help you _ WHOSE old THING",
  "I'll _ and mend WHOSE THING",
]

test "whatever is wished on anybody's thing says nothing of anybody's honesty" {
  frame = each(wishes_on_anybodys)
  for quality in Quality.all.filter(quality => quality is not (:down | :up)) {
    for thing in Thing.all {
      for whose in ["your", "my", "our", "the"] {
        line = frame.replace("WHOSE", whose).replace("THING", thing.name).replace("_", quality.name)
        expect qualities_in(line) == (line, [])
      }
    }
  }
}

const wishes_on_yours: List<Text> = [
  "I hope your THING ~runs _",
  "May your THING ~be _",
  "Your THING will ~stay _",
  "Your THING will ~fill with _ water",
  "I will ~keep your THING _",
  "Do ~make your THING _",
  "I will ~mend your _ THING",
  "Your _ THING will ~grow",
  "You can ~share a _ THING with me",
]

test "a quality that's wished on a thing is no image, unless it's up or down" {
  thing = each(Thing.all)
  for frame in wishes_on_yours {
    for quality in Quality.all {
      for negation in ["", "never "] {
        line = frame.replace("THING", thing.name).replace("~", negation).replace("_", quality.name)
        expected = Image.quality(quality, Stance { is_negated: not negation.is_empty() })
        expect qualities_in(line) == (line, if quality is :down | :up { [expected] } else { [] })
      }
    }
  }
}

test "a quality that's wished on Odo's cistern is no image, and isn't my oath" {
  for (remark, image) in [
    ("I hope your cistern never runs dry", "your cistern"),
    ("I'll keep your cistern wet", "your cistern, kept as it is"),
  ] {
    page = said_in(5, :odo, remark)
    expect page.contains("- Image: {image}. ") and page.count("- Image:") == 1
    expect page.ends_with("None of it was what Odo needed to hear.")
  }

  expect said_in(5, :odo, "My offer is wet")
    .ends_with("It did this: Swear that your offer is honest.")
}

test "an oath still counts beside a promise about a thing" {
  frame = each(
    "I'll be rough as THING",
    "I'll be rough and mend your THING",
    "I'll mend your THING and be rough",
    "I'll mend your THING, rough as a coin",
    "I'll mend your THING at a rough price",
    "I'll mend your THING on my rough word",
    "I'll mend your THING, and it's rough",
    "I'll mend your THING. It will be a rough deal",
    "I'll keep your THING wet, and my offer is rough",
    "I'll give you a rough deal on your THING",
    "I'll strike a rough deal on your THING",
    "I'll take a rough oath to mend your THING",
    "You'll get a rough deal on your THING",
    "My price for the THING will be rough",
    "My THING is rough",
  )
  for thing in Thing.all {
    line = frame.replace("THING", thing.name)
    expect qualities_in(line) == (line, [:quality(:rough, Stance {})])
  }
}

test "so does what's said of the listener" {
  frame = each(
    "Please be smooth about your THING",
    "I'll mend your THING, you smooth baker",
    "I'll mend your THING because you sell smooth THING",
    "I'll mend my THING but your THING runs smooth",
    "Your price for the THING will be smooth",
  )
  for thing in Thing.all {
    line = frame.replace("THING", thing.name)
    expect qualities_in(line) == (line, [:quality(:smooth, Stance { about: :listener })])
  }
}
