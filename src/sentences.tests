// Builds sentences from the images that they mean, so that the reading of English is tried on the
// whole vocabulary, and on combinations that nobody picked.
import ./fixtures { expect_images, spellings }
import ./frames { Promise, Remark, Sentence }
import ./images { Event, Image, Owner, Quality }
import ./phrasing { possessive }
import ./trades { Action, Thing }

test "every verb does its action, in every kind of promise" {
  action = each(Action.all)
  for at, verb in spellings(:verb(action)) {
    thing = Thing.all[at % Thing.all.size]
    for promise in Promise.all {
      for owner in Owner.all {
        said = promise.worded(verb, thing.name, thing, action, owner)
        expect_images(said.text, said.images)
      }
    }
  }
}

test "every name of a thing is that thing, in every kind of promise" {
  thing = each(Thing.all)
  for name in spellings(:noun(:thing(thing))) {
    for action in Action.all {
      for promise in Promise.all {
        for described in [name, "poor old {name}", "big broken {name}"] {
          said = promise.worded(thing.verb(action), described, thing, action, :yours)
          expect_images(said.text, said.images)
        }
      }
    }
  }
}

test "a thing's owner may come after it" {
  thing = each(Thing.all)
  for owner in [Owner.mine, :yours, :ours] {
    for action in Action.all {
      expect_images("I'll {thing.verb(action)} that {thing.name} of {owner.name}", [
        :figure(thing, Event { action, owner }),
      ])
    }
  }
}

type Plan =
  | promise(Promise, Thing, Action, Owner, verb: u8)
  | remark(Remark, Quality, is_negated: Bool)
  | put_in(Thing, Owner)
  | take_out(Thing, Owner)
  | repair(Thing, Owner)
  | chase_gulls(Thing, Owner)
  | small_talk
  | reassurance

fn Plan.worded(self) -> Sentence {
  match self {
    :promise(promise, thing, action, owner, verb) => {
      verbs = spellings(:verb(action))
      promise.worded(verbs[Int(verb) % verbs.size], thing.name, thing, action, owner)
    }
    :remark(remark, quality, is_negated) => remark.worded(quality.name, quality, is_negated)
    :put_in(thing, owner) => at_place("add some {thing.name} to", thing, :grow, owner)
    :take_out(thing, owner) => at_place("take a little out of", thing, :shrink, owner)
    :repair(thing, owner) => at_place("plug the leak in", thing, :mend, owner)
    :chase_gulls(thing, owner) => at_place("chase the gulls from", thing, none, owner)
    :small_talk => Sentence { text: "Good morning to you", images: [] }
    :reassurance => Sentence { text: "No tricks", images: [] }
  }
}

fn at_place(phrase: Str, thing: Thing, action: Action?, owner: Owner) -> Sentence {
  Sentence {
    text: "I'll {phrase} {possessive(owner)} {thing.name}",
    images: [:figure(thing, Event { action, owner })],
  }
}

table Joint | text: Str {
  full_stop | ". "
  semicolon | "; "
  hyphen    | " - "
  hyphens   | "--"
  en_dash   | " – "
  ellipsis  | "… "
  and_also  | ", and "
  but       | " but "
  because   | " because "
}

test "a line of several sentences has the images of each, in order" (plans: List<(Plan, Joint)>) {
  var text = "", images = Set<Image>()
  for (plan, joint) in plans {
    sentence = plan.worded()
    text.add("{sentence.text}{joint.text}")
    images.extend(sentence.images)
  }

  expect_images(text, images.keys())
  expect_images(text.upper_ascii(), images.keys())
}
