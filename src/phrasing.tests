import ./fixtures { sample_town }
import ./images { Foreign, Person, Quality }
import ./reader { find_images }

test "every idiom that could be made is read back as the same image" {
  for thing in Thing.all {
    for action in Action.all {
      for owner in Owner.all {
        phrase = idiom(thing, action, owner)
        event = Event { action, owner }
        expect find_images("I'll {phrase}.") == [:figure(thing, event)]
        expect find_images("Never {phrase}!")
          == [:figure(thing, Event { ..event, is_negated: true })]
      }
    }
  }
}

fn every_event() -> List<Event> {
  var events = List<Event>()
  for owner in Owner.all {
    events.push(Event { owner })
    for action in Action.all {
      for is_negated in [false, true] { events.push(Event { action, owner, is_negated }) }
    }
  }

  events
}

fn every_stance() -> List<Stance> {
  Person.all.flat_map(about => [Stance { about }, Stance { about, is_negated: true }])
}

test "no two images are described alike" {
  images = Thing.all.flat_map(thing => every_event().map(event => Image.figure(thing, event)))
    + Quality.all.flat_map(quality => every_stance().map(stance => Image.quality(quality, stance)))
    + Foreign.all.map(foreign => Image.foreign(foreign))
  expect Set.of(images.map(describe_image)).size == images.size
}

test "no two things that can happen to an idea are described alike" {
  observed = every_event()
    .filter(event => event.action is not none)
    .map(event => Event { ..event, is_observation: true })
  events = every_event() + observed
  meanings = Idea.all.flat_map(idea => events.map(event => Meaning.idea(idea, event)))
  expect Set.of(meanings.map(describe_meaning)).size == meanings.size
}

test describe_sense {
  :safe, Stance {}                                    => "you are safe"
  :safe, Stance { about: :speaker, is_negated: true } => "I am not safe"
  :dangerous, Stance { about: :listener }             => "you are in danger"
  :dangerous, Stance { about: :speaker }              => "I am in danger"
  :honest, Stance { is_negated: true }                => "I am not honest"
  :deceitful, Stance { about: :speaker }              => "I am deceitful"
  :deceitful, Stance { about: :listener }             => "you are deceitful"
}

fn explained(line: Str) -> Text {
  image = find_images(line)[0]
  meaning = sample_town().follow(image)
  "Image: {describe_image(image)}. Meaning: {describe_meaning(meaning)}. "
    + describe_mapping(image, meaning)
}

test "an explanation gives the image, its meaning and the mapping" {
  expect explained("I'll cut your coil")
    == "Image: your coil, done away with. Meaning: to put an end to your memories. "
      + "Here, time is rope, and the coil, the part that's kept from before, is memories."
  expect explained("I won't narrow our pipe")
    == "Image: our pipe, not made smaller. Meaning: not to weaken our friendship. "
      + "Here, friendship is plumbing."
  expect explained("Your crust is thick")
    == "Image: your crust, made bigger. Meaning: something has happened to add to your debt. "
      + "Here, money is bread, and the crust, the part that's a nuisance, is debt."
  expect explained("I'm feeling down")
    == "Image: I am down. Meaning: I am safe. Here, down is safe."
  expect explained("Cheer up") == "Image: up. Meaning: you are in danger. Here, up is dangerous."
  expect explained("Warmest wishes")
    == "Image: warm. Meaning: I am deceitful. Here, warm is deceitful."
}

test "an image outside the town's metaphors is explained too" {
  expect explained("your queen")
    == "Image: your queen. Meaning: nothing but itself. "
      + "Nobody here makes figures of speech out of beekeeping."
  expect explained("sweet")
    == "Image: sweet. Meaning: nothing but itself. Here, sweet is only sweet."
  expect explained("take heart")
    == "Image: the heart. Meaning: nothing but itself. That's a figure of speech from home."
}
