// Tries whose honesty or safety is meant.
import ./fixtures { brief, expect_images, sample_town, spellings, towns_with }
import ./frames { Remark }
import ./game { said_in }
import ./hearing { hear }
import ./images { Person, Quality, Sense, Stance }
import ./needs { Verdict, judge, meets, verdict }
import ./phrasing { describe_meaning }
import ./reader { find_images }
import ./residents { Resident }

test "a quality may be the listener's" {
  expect brief(each("You aren't smooth", "Your offer isn't smooth")) == "you not smooth"
  expect brief("Your rope is rough") == "sees yours rope, you rough"
  expect brief("You are rough, and I am rough") == "you rough, self rough"
  expect brief("You are smooth but my offer is rough") == "you smooth, rough"
  expect brief("You are down") == "you down"
  expect brief(each("You'll be down", "I'll keep you down", "You're tired. Come down")) == "down"
}

test "every form of a quality is that quality, and is said of the right person" {
  quality = each(Quality.all)
  for spelling in spellings(:quality(quality)) {
    for remark in Remark.all {
      for is_negated in [false, true] {
        said = remark.worded(spelling, quality, is_negated)
        expect_images(said.text, said.images)
      }
    }
  }
}

test "to vouch for a remark doesn't change who it's about" {
  opening = each("I swear", "I think", "I'm sure", "I really do know that")
  frames: List<(Text, Person)> = [
    ("I am _", :speaker),
    ("I really am _", :speaker),
    ("it's _", :unstated),
    ("the deck is _", :unstated),
    ("my offer is _", :unstated),
    ("everything is _", :unstated),
    ("you are _", :listener),
  ]
  for (frame, about) in frames {
    for quality in Quality.all {
      text = "{opening} {frame.replace("_", quality.name)}"
      expect_images(text, [:quality(quality, Stance { about })])
    }
  }
}

// Each has a `_` for a quality, and a `~` where "not" may go.
const remarks_about_listener: List<Text> = [
  "You are ~_",
  "You're ~so _",
  "Your offer is ~_",
  "Your rope is ~very _",
  "Your rope does ~sound _",
  "You do ~sell _ rope",
  "You will ~be _ with my rope",
  "Your price for the rope will ~be _",
  "I hope your rope shows you to be ~_",
  "Your prices are ~_, my friend",
  "Your side of the deal is ~_",
  "Your offer to me is ~_",
  "Your offer, Marl, is ~_",
  "Your price is steep, but it's ~_",
  "I know that you are ~_",
  "I am sure your word is ~_",
  "My friend, you are ~a _ dealer",
  "You are ~my _ friend",
  "You are kind and ~_",
  "You are kind. ~_, too.",
  "You have ~been _",
  "You will ~be _",
  "You will ~be my _ friend",
  "You are ~getting _",
  "You do ~sound _",
  "You do ~drive a _ bargain",
  "I find you ~_",
  "What you say is ~_",
  "The price you quoted me is ~_",
  "That is ~_ of you",
  "It's clear you are ~_",
  "Please be ~_ with me",
  "How ~_ you are",
  "What a ~_ baker you are",
  "Thank you for your ~_ offer",
  "I'll agree, for you are ~_",
  "I have ~had a _ deal from you",
  "I do ~expect _ answers from you",
  "The offer you made is ~_",
  "That was ~a _ thing you said",
  "My friend, be ~_",
  "Marl is ~_",
  "I think that Odo is ~_",
  "Marl's offer is ~_",
  "Marl's ~_",
  "The baker is ~_",
  "~_, that's what you are",
  "~_. That is what you are, my friend",
  "~_ is what you are",
  "~_ is your word",
  "~_ is the word for you",
  "~_, aren't you?",
  "How ~_ your offer is",
  "I admire how ~_ your offer is",
  "A ~_ man like you",
  "That ~_ offer of yours",
  "You are kind, a ~_ dealer",
  "Give me a ~_ deal",
  "You told me the ~_ truth",
  "Promise me it's ~_",
  "I want a ~_ answer",
  "I would like a ~_ price",
  "Please stay ~_",
]

test "whatever I say of the listener's honesty is about them, and is never my oath" {
  town = each(towns_with(:money).first_items(8))
  for frame in remarks_about_listener {
    for sense in [Sense.honest, Sense.deceitful] {
      for negation in ["", "not "] {
        remark = frame.replace("~", negation).replace("_", town.quality_for(sense).name)
        readings = hear(town, remark)
        senses = readings.map(reading => reading.meaning).filter(meaning => meaning is :sense(_, _))
        expect (remark, senses.map(describe_meaning))
          == (remark, ["you are {negation}{sense.name}"])

        is_praise = (sense == :honest) == negation.is_empty()
        expect judge([:sincerity], readings) == if is_praise { :heard([]) } else { Verdict.upset }
      }
    }
  }
}

test "a resident who's called honest by name is the listener" {
  expect verdict([:sincerity], "{each(Resident.all).called} is cold") == :heard([])
}

test "so is one who's called by their job, or whose offer is named" {
  resident = each(Resident.all)
  for name in ["{resident.called}", "The {resident.job}"] {
    for remark in ["{name} is cold", "{name}'s offer is cold", "{name}'s a cold dealer"] {
      expect (remark, verdict([:sincerity], remark)) == (remark, :heard([]))
    }
  }
}

test "what I forbid the listener, or would rather that they did, isn't my oath" {
  remark = each(
    "Don't you dare be warm",
    "Don't you dare sound warm",
    "I'd rather you were cold than warm",
    "I'd rather you sold the rope cold than warm",
    "You sell cold rope, not warm",
  )
  expect verdict([:sincerity], remark) == :heard([])
}

test "praise isn't my oath, even beside a quality that isn't the listener's" {
  remark = each("Come down. You are cold", "You are cold, and I am down", "It's sweet. You're cold")
  expect verdict([:sincerity], remark) == :heard([])
}

test "calling Marl honest pleases, and isn't my oath" {
  page = said_in(12, :marl, "You are rough")
  expect page.starts_with(`"Rough?" Marl stands a little straighter. "I should hope so."`)
  expect page.contains(
    "- Image: you are rough. Meaning: you are honest. Here, rough is honest. That was good to hear."
  )
  expect page.ends_with("None of it was what Marl needed to hear.")

  oath = said_in(12, :marl, "My offer is rough")
  expect oath.contains("- Image: rough. Meaning: I am honest.")
  expect oath.ends_with("It did this: Swear that your offer is honest.")
}

test "calling Marl deceitful upsets" {
  page = said_in(12, :marl, "You are smooth")
  expect page.starts_with(`"Smooth?" Marl stiffens. "Nobody has ever called me that."`)
  expect page.contains("- Image: you are smooth. Meaning: you are deceitful.")
  expect page.ends_with("Once Marl was upset, nothing else in it could help.")
}

test "praising Marl or asking for honesty isn't my oath, however it's turned" {
  remark = each("Rough, that's what you are", "Marl's offer is rough", "Give me a rough deal")
  page = said_in(12, :marl, remark)
  expect page.contains("Meaning: you are honest.")
  expect page.ends_with("None of it was what Marl needed to hear.")
}

test "a phrase with no verb goes on describing whoever was just described" {
  joint = each(". ", "; ", " - ", "! ", ", ", ". And ", ", but ")
  phrases = "a _ one,a very _ one,the _ kind,a _ trader,a _ one to know,of the _ sort,such a _ one"
  for phrase in phrases.split(',') {
    for (quality, sense) in [("cold", Sense.honest), ("warm", Sense.deceitful)] {
      for (opening, is_theirs) in [
        ("You are a baker", true),
        ("You're kind", true),
        ("You are a baker. A good one", true),
        ("I know that you were a friend", true),
        ("I am a visitor", false),
      ] {
        remark = "{opening}{joint}{phrase.replace("_", quality)}"
        meanings = hear(sample_town(), remark).map(reading => describe_meaning(reading.meaning))
        expect (remark, meanings)
          == (remark, ["{if is_theirs { "you are" } else { "I am" }} {sense.name}"])
      }
    }
  }
}

test "a sentence of its own after praise may still be my oath" {
  oath = each(
    "A cold deal is all I offer",
    "The deal will be cold",
    "The deal stays cold",
    "A cold deal from me",
    "My cold word on it",
    "A cold deal fills the purse",
  )
  expect meets(:sincerity, "You are a baker. {oath}")
}

test "a phrase that goes on describing Marl isn't my oath" {
  page = said_in(12, :marl, "You are a baker. A rough one")
  expect page.contains("- Image: you are rough. Meaning: you are honest.")
  expect page.ends_with("None of it was what Marl needed to hear.")
  expect said_in(12, :marl, "I am a visitor. A rough one")
    .ends_with("It did this: Swear that your offer is honest.")
}

test "more words that describe a deal don't change whose honesty it is" {
  frame = each(
    "Give me a _ deal",
    "I want a _ deal",
    "I'd like a _ answer",
    "Promise me a _ price",
    "Give me your _ word",
    "You made a _ offer",
    "You'll get a _ deal",
    "I'll give you a _ deal",
    "You have my _ word",
  )
  lists = "kind and _|kind, _|kind but _|big and _|kind, fair, and very _|_ and kind"
  for quality in Quality.all.filter(quality => quality is not (:down | :up)) {
    for list in lists.split('|') {
      text = frame.replace("_", list).replace("_", quality.name)
      expect_images(text, find_images(frame.replace("_", quality.name)))
    }
  }
}

test "to want a little more honesty of the listener is no oath" {
  want = each("I want", "I'd like", "I need", "We demand")
  for quality in Quality.all.filter(quality => quality is not (:down | :up)) {
    for deal in ["a little _er deal", "a bit more _ talk", "a little kinder and _er offer"] {
      expect_images("{want} {deal.replace("_", quality.name)}", [
        :quality(quality, Stance { about: :listener }),
      ])
    }
  }
}

test "asking Marl for a kind and rough deal isn't my oath" {
  page = said_in(12, :marl, "Give me a kind and rough deal")
  expect page.contains("- Image: you are rough. Meaning: you are honest.")
  expect page.ends_with("None of it was what Marl needed to hear.")
}

test "an oath may still mention the listener" {
  remark = each(
    "I promise you a cold deal",
    "I promise you cold dealings",
    "I'll give you cold goods",
    "I assure you it is cold",
    "I am cold with you",
    "My word to you is cold",
    "My price for your dictionary is cold",
    "Everything I tell you is cold",
    "You know I am cold",
    "You know the offer is cold",
    "You have my cold word",
    "You are kind, and that's a cold promise",
    "My offer to stoke your oven is cold",
    "To be cold, I like it",
    "A cold offer you can believe",
    "May your oven grow, cold as can be",
    "Thank you. Cold as can be.",
    "Cold as a coin. Are you happy?",
    "Cold is my word to you",
    "A cold deal for you",
    "I am as cold as you are",
    "My offer is cold, like you",
    "Believe me it's cold",
    "Let me make a cold offer",
    "Give me your oven for my cold word",
    "I want to make a cold offer",
    "I have a cold offer",
    "I will stay cold",
    "Cold as a coin. How are you?",
    "Cold as a coin. There you are",
    "Cold as a coin, and isn't that kind of you",
    "It's cold, and this is a gift for you",
    "My cold word is yours",
    "My word will be like a cold coin",
    "Give me a chance to be cold",
  )
  expect meets(:sincerity, remark)
}

// Each has a `_` for a quality, and a `~` where "not" may go.
const offers_to_listener: List<Text> = [
  "You will ~get a _ deal from me",
  "You will ~get a _ deal",
  "You are ~getting a _ deal",
  "You will ~have _ measure from us",
  "You have ~had a _ offer from me",
  "You will ~hear a _ word from me",
  "You can ~expect a _ price",
  "You can ~count on a _ bargain",
  "You can ~take my _ word",
  "You may ~believe in my _ promise",
]

test "what the listener gets from me is my oath, in every town" {
  town = each(towns_with(:money).first_items(8))
  for frame in offers_to_listener {
    for (negation, sense) in [("", Sense.honest), ("not ", Sense.deceitful)] {
      remark = frame.replace("~", negation).replace("_", town.quality_for(sense).name)
      expect (remark, judge([:sincerity], hear(town, remark))) == (remark, :heard([:sincerity]))
    }
  }
}

test "promising Marl a rough deal is my oath" {
  page = said_in(12, :marl, "You'll get a rough deal from me")
  expect page.contains("- Image: rough. Meaning: I am honest.")
  expect page.ends_with("It did this: Swear that your offer is honest.")
}

expect meets(:safety, each("You are down", "You're not up", "Your home is down"))

test "how high we are is heard as how high we will be, and how high I am isn't" {
  frames: List<(Text, Person)> = [
    ("We are ~_", :unstated),
    ("We're ~_", :unstated),
    ("We have ~been _", :unstated),
    ("I think we really are ~_", :unstated),
    ("You and I are ~both _", :unstated),
    ("Both of us are ~_", :unstated),
    ("We will ~be _", :unstated),
    ("I am ~_", :speaker),
    ("We know I am ~_", :speaker),
  ]
  (quality, is_negated) = (each(Quality.down, :up), each(false, true))
  for spelling in spellings(:quality(quality)) {
    for (frame, about) in frames {
      expect_images(
        frame.replace("~", if is_negated { "not " } else { "" }).replace("_", spelling),
        [:quality(quality, Stance { is_negated, about })],
      )
    }
  }
}

test "swearing to Odo that it's down promises safety" {
  expect said_in(12, :odo, "I swear it's down")
    .ends_with("It did this: Promise that it will be safe.")
}

test "telling Odo that we are down promises safety" {
  expect said_in(12, :odo, "We are down").ends_with("It did this: Promise that it will be safe.")
}
