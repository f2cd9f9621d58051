// Builds sentences from the images that they mean, so that the reading of English is tried on the
// whole vocabulary, and on combinations that nobody picked.
import ./fixtures { expect_images, spellings }
import ./frames { Promise, Remark, Sentence }
import ./images { Event, Image, Owner, Quality }
import ./phrasing { possessive }
import ./trades { Action, Thing }

test "every verb does its action, in every kind of promise" {
  action = each(Action.all)
  for at, verb in spellings(:verb(action)) {
    thing = Thing.all[at % Thing.all.size]
    for promise in Promise.all {
      for owner in Owner.all {
        said = promise.worded(verb, thing.name, thing, action, owner)
        expect_images(said.text, said.images)
      }
    }
  }
}

test "every name of a thing is that thing, in every kind of promise" {
  thing = each(Thing.all)
  for name in spellings(:noun(:thing(thing))) {
    for action in Action.all {
      for promise in Promise.all {
        for described in [name, "poor old {name}", "big broken {name}"] {
          said = promise.worded(thing.verb(action), described, thing, action, :yours)
          expect_images(said.text, said.images)
        }
      }
    }
  }
}

test "to grow or stay small or gone is to be so" {
  thing = each(Thing.all)
  lessenings = spellings(:adjective(:shrink)) + ["smaller", "lighter", "thinner"]
  for (action, adjectives) in [
    (Action.shrink, lessenings),
    (Action.end, spellings(:adjective(:end))),
  ] {
    for adjective in adjectives {
      for verb in ["be", "grow", "grow ever", "grow much", "stay", "remain"] {
        for negation in ["", "never "] {
          expect_images("May your {thing.name} {negation}{verb} {adjective}", [
            :figure(thing, Event { action, owner: :yours, is_negated: negation != "" }),
          ])
        }
      }
    }
  }
}

test "what's said of a list of things is said of each" (
  first: Thing,
  second: Thing,
  action: Action,
) {
  things = Set.of([first, second, Thing.coil]).keys()
  for promise in [Promise.wish, :forecast, :charm] {
    for joint in [" and your ", " and ", ", your ", " and your poor old "] {
      names = things.map(thing => thing.name).join(joint)
      event = Event { action, owner: :yours, is_negated: promise.is_negated }
      expect_images(
        promise.worded(first.verb(action), names, first, action, :yours).text,
        things.map(thing => Image.figure(thing, event)),
      )
    }
  }
}

test "a thing's owner may come after it" {
  thing = each(Thing.all)
  for owner in [Owner.mine, :yours, :ours] {
    for action in Action.all {
      expect_images("I'll {thing.verb(action)} that {thing.name} of {owner.name}", [
        :figure(thing, Event { action, owner }),
      ])
    }
  }
}

type Plan =
  | promise(Promise, Thing, Action, Owner, verb: u8)
  | remark(Remark, Quality, is_negated: Bool)
  | put_in(Thing, Owner)
  | take_out(Thing, Owner)
  | repair(Thing, Owner)
  | chase_gulls(Thing, Owner)
  | small_talk
  | reassurance

fn Plan.worded(self) -> Sentence {
  match self {
    :promise(promise, thing, action, owner, verb) => {
      verbs = spellings(:verb(action))
      promise.worded(verbs[Int(verb) % verbs.size], thing.name, thing, action, owner)
    }
    :remark(remark, quality, is_negated) => remark.worded(quality.name, quality, is_negated)
    :put_in(thing, owner) => at_place("add some {thing.name} to", thing, :grow, owner)
    :take_out(thing, owner) => at_place("take a little out of", thing, :shrink, owner)
    :repair(thing, owner) => at_place("plug the leak in", thing, :mend, owner)
    :chase_gulls(thing, owner) => at_place("chase the gulls from", thing, none, owner)
    :small_talk => Sentence { text: "Good morning to you", images: [] }
    :reassurance => Sentence { text: "No tricks", images: [] }
  }
}

fn at_place(phrase: Str, thing: Thing, action: Action?, owner: Owner) -> Sentence {
  Sentence {
    text: "I'll {phrase} {possessive(owner)} {thing.name}",
    images: [:figure(thing, Event { action, owner })],
  }
}

table Joint | text: Str {
  full_stop | ". "
  semicolon | "; "
  hyphen    | " - "
  hyphens   | "--"
  en_dash   | " – "
  ellipsis  | "… "
  and_also  | ", and "
  but       | " but "
  because   | " because "
}

test "a line of several sentences has the images of each, in order" (plans: List<(Plan, Joint)>) {
  var text = "", images = Set<Image>()
  for (plan, joint) in plans {
    sentence = plan.worded()
    text.add("{sentence.text}{joint.text}")
    images.extend(sentence.images)
  }

  expect_images(text, images.keys())
  expect_images(text.upper_ascii(), images.keys())
}

test "to do away with a thing by half is to halve it, in every kind of promise" {
  measure = each("in half", "by half", "right in half")
  for at, verb in spellings(:verb(:end)) {
    thing = Thing.all[at % Thing.all.size]
    for promise in Promise.all {
      said = if promise.frame.contains("VERB THING") {
        promise.worded(verb, "{thing.name} {measure}", thing, :shrink, :yours)
      } else {
        promise.worded("be {verb} {measure}", thing.name, thing, :shrink, :yours)
      }

      expect_images(said.text, said.images)
    }
  }
}

test "a comparison says what happens to a thing, however much of it I say there is" {
  degree = each("a little", "a bit", "a little bit", "a tiny bit", "a whole lot")
  (action, comparisons) = each(
    (Action.grow, "bigger larger longer wider thicker fuller brighter stronger deeper taller"),
    (:shrink, "smaller shorter weaker fainter looser tinier lighter less thinner narrower"),
    (:keep, "tighter firmer steadier"),
    (:mend, "better fresher straighter cleaner"),
  )
  frames: List<(Text, Bool, Bool)> = [
    ("I'll make THING _", false, false),
    ("I won't make THING _", true, false),
    ("May THING be _", false, false),
    ("THING is _", false, true),
  ]
  for thing in Thing.all {
    for comparison in comparisons.words() {
      for (frame, is_negated, is_observation) in frames {
        expect_images(
          frame.replace("THING", "your {thing.name}").replace("_", "{degree} {comparison}"),
          [:figure(thing, Event { action, owner: :yours, is_negated, is_observation })],
        )
      }
    }
  }
}
