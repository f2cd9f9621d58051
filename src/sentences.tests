// Builds sentences from the images that they mean, so that the reading of English is tried on the
// whole vocabulary, and on combinations that nobody picked.
import ./fixtures { expect_images, spellings }
import ./frames { Promise, Remark, Sentence }
import ./images { Event, Image, Owner, Quality }
import ./phrasing { possessive }
import ./reader { find_images }
import ./trades { Action, Thing }

test "every verb does its action, in every kind of promise" {
  action = each(Action.all)
  for at, verb in spellings(:verb(action)) {
    thing = Thing.all[at % Thing.all.size]
    for promise in Promise.all {
      for owner in Owner.all {
        said = promise.worded(verb, thing.name, thing, action, owner)
        expect_images(said.text, said.images)
      }
    }
  }
}

test "every name of a thing is that thing, in every kind of promise" {
  thing = each(Thing.all)
  for name in spellings(:noun(:thing(thing))) {
    for action in Action.all {
      for promise in Promise.all {
        for described in [name, "poor old {name}", "big broken {name}"] {
          said = promise.worded(thing.verb(action), described, thing, action, :yours)
          expect_images(said.text, said.images)
        }
      }
    }
  }
}

test "to deny a promise or a remark negates it" {
  denial = each(
    "I don't think",
    "I never said",
    "I can't say",
    "I don't believe",
    "I doubt",
    "Don't suppose",
  )
  for action in Action.all {
    for promise in [Promise.future, :forecast, :plan] {
      said = promise.worded(Thing.coil.verb(action), "coil", :coil, action, :yours)
      denied = Image.figure(:coil, Event { action, owner: :yours, is_negated: true })
      expect_images("{denial} {said.text}", [denied])
    }
  }

  for quality in Quality.all {
    for remark in [Remark.self_is, :my_offer, :that_is, :you_are, :your_offer] {
      text = "{denial} {remark.worded(quality.name, quality, false).text}"
      expect_images(text, remark.worded(quality.name, quality, true).images)
    }
  }
}

test "what I won't tell you is negated, like what I won't say" {
  refusal = each(
    "I won't tell you",
    "I can't tell you",
    "I will never tell you",
    "I won't ever tell you",
    "I never told you",
    "I refuse to tell you",
    "I won't assure you",
  )
  statements = "my offer is _,your offer is _,I am _,you are _,it's _,that it's _,the deal is _"
  for quality in Quality.all {
    for statement in statements.split(',') {
      text = "{refusal} {statement.replace("_", quality.name)}"
      negations = find_images(text)
        .map(image => image is :quality(seen, stance) and seen == quality and stance.is_negated)
      expect (text, negations) == (text, [true])
    }
  }

  for action in Action.all {
    for promise in [Promise.future, :forecast, :plan] {
      said = promise.worded(Thing.coil.verb(action), "coil", :coil, action, :yours)
      denied = Image.figure(:coil, Event { action, owner: :yours, is_negated: true })
      expect_images("{refusal} {said.text}", [denied])
    }
  }
}

test "not to tell you is read just as not to say" {
  is_negated = each(false, true)
  for remark in Remark.all {
    text = remark.worded("rough", :rough, is_negated).text
    expect_images("I won't tell you {text}", find_images("I won't say {text}"))
  }
}

test "what's done instead of something denies it" {
  link = each("instead of", "rather than", "without")
  for action in Action.all {
    expect_images("I'll fill your barrel {link} {Thing.coil.verb(action)} your coil", [
      :figure(:barrel, Event { action: :grow, owner: :yours }),
      :figure(:coil, Event { action, owner: :yours, is_negated: true }),
    ])
  }
}

test "what I'd rather do is promised, and what I'd rather do it than is negated" {
  opening = each("I'd rather", "I would much rather", "I'd sooner", "We would rather")
  for chosen in Action.all {
    for declined in Action.all {
      for (object, thing) in [("it", Thing.barrel), ("your coil", Thing.coil)] {
        expect_images(
          "{opening} {Thing.barrel.verb(chosen)} your barrel than {thing.verb(declined)} {object}",
          [
            :figure(:barrel, Event { action: chosen, owner: :yours }),
            :figure(thing, Event { action: declined, owner: :yours, is_negated: true }),
          ],
        )
      }
    }
  }
}

test "an aside in the middle of a sentence changes none of its images" {
  aside = each("I promise", "I know", "my friend", "you see", "Marl", "of course", "never fear")
  frames: List<Text> = [
    "I won't~ cut your coil",
    "I will~ cut your coil",
    "Your coil~ will never shrink",
    "Your coil will not~ shrink",
    "Your knot~ is big",
    "You~ are rough",
    "You are~ rough",
    "Your word~ is not smooth",
    "My word~ is rough",
    "I am not~ smooth",
  ]
  for frame in frames {
    for marks in [", _,", " - _ -"] {
      text = frame.replace("~", marks.replace("_", aside))
      expect_images(text, find_images(frame.replace("~", "")))
    }
  }
}

test "what somebody else has done is observed, and what I do or wish for isn't" {
  frames: List<(Text, Bool)> = [
    ("Somebody has VERB THING", true),
    ("The gulls VERB THING", true),
    ("I'm sorry to hear that the gulls have VERB THING", true),
    ("You have VERB THING", true),
    ("Who VERB THING", true),
    ("Time VERBs THING", true),
    ("Time is VERBing THING", true),
    ("I have VERB THING", false),
    ("I am VERBing THING", false),
    ("My knife VERBs THING", false),
    ("With a knife VERB THING", false),
    ("Kindly VERB THING", false),
    ("I hope time VERBs THING", false),
    ("May the gulls VERB THING", false),
    ("I want the gulls to VERB THING", false),
  ]
  action = each(Action.all)
  for thing in Thing.all {
    for (frame, is_observation) in frames {
      text = frame.replace("VERB", thing.verb(action)).replace("passs", "passes")
      expect_images(text.replace("THING", "your {thing.name}"), [
        :figure(thing, Event { action, owner: :yours, is_observation }),
      ])
    }
  }
}

test "what I'm sorry to see is observed, and what I'd like to see or am sorry to do isn't" {
  openings: List<(Text, Bool)> = [
    ("I'm sorry to see", true),
    ("I am so sorry to hear", true),
    ("Sorry to find", true),
    ("It's sad to see", true),
    ("I was sad to learn", true),
    ("I'd like to see", false),
    ("I hope to find", false),
    ("I'm going to see", false),
  ]
  states: List<(Text, Action)> = [
    ("THING drained", :shrink),
    ("THING is draining", :shrink),
    ("that THING has been cut", :end),
    ("THING gone", :end),
    ("THING grow", :grow),
    ("THING is big", :grow),
  ]
  thing = each(Thing.all)
  for (opening, is_observation) in openings {
    for (state, action) in states {
      expect_images("{opening} {state.replace("THING", "your {thing.name}")}", [
        :figure(thing, Event { action, owner: :yours, is_observation }),
      ])
    }
  }

  expect_images("I'm sorry to cut your {thing.name}", [
    :figure(thing, Event { action: :end, owner: :yours }),
  ])
}

test "to grow or stay small or gone is to be so" {
  thing = each(Thing.all)
  lessenings = spellings(:adjective(:shrink)) + ["smaller", "lighter", "thinner"]
  for (action, adjectives) in [
    (Action.shrink, lessenings),
    (Action.end, spellings(:adjective(:end))),
  ] {
    for adjective in adjectives {
      for verb in ["be", "grow", "grow ever", "grow much", "stay", "remain"] {
        for negation in ["", "never "] {
          expect_images("May your {thing.name} {negation}{verb} {adjective}", [
            :figure(thing, Event { action, owner: :yours, is_negated: negation != "" }),
          ])
        }
      }
    }
  }
}

test "what's said of a list of things is said of each" (
  first: Thing,
  second: Thing,
  action: Action,
) {
  things = Set.of([first, second, Thing.coil]).keys()
  for promise in [Promise.wish, :forecast, :charm] {
    for joint in [" and your ", " and ", ", your ", " and your poor old "] {
      names = things.map(thing => thing.name).join(joint)
      event = Event { action, owner: :yours, is_negated: promise.is_negated }
      expect_images(
        promise.worded(first.verb(action), names, first, action, :yours).text,
        things.map(thing => Image.figure(thing, event)),
      )
    }
  }
}

test "a thing's owner may come after it" {
  thing = each(Thing.all)
  for owner in [Owner.mine, :yours, :ours] {
    for action in Action.all {
      expect_images("I'll {thing.verb(action)} that {thing.name} of {owner.name}", [
        :figure(thing, Event { action, owner }),
      ])
    }
  }
}

const reassurances: List<Text> = [
  "_ without delay",
  "_ in no time",
  "_ at no cost",
  "_ with no tricks",
  "_ no matter what",
  "_ like never before",
  "_ - don't worry",
  "Don't worry - _",
  "No tricks -- _",
  "Never fear… _",
]

test "a no that belongs to other words changes no promise and no remark" {
  reassurance = each(reassurances)
  promises = Promise.all.flat_map(
    promise => Action.all.map(
      action => promise.worded(Thing.coil.verb(action), "coil", :coil, action, :yours)
    )
  )
  remarks = Remark.all.flat_map(remark => [
    remark.worded("rough", :rough, false),
    remark.worded("up", :up, true),
  ])
  for sentence in promises + remarks {
    expect_images(reassurance.replace("_", sentence.text), sentence.images)
  }
}

type Plan =
  | promise(Promise, Thing, Action, Owner, verb: u8)
  | remark(Remark, Quality, is_negated: Bool)
  | put_in(Thing, Owner)
  | take_out(Thing, Owner)
  | repair(Thing, Owner)
  | chase_gulls(Thing, Owner)
  | small_talk
  | reassurance

fn Plan.worded(self) -> Sentence {
  match self {
    :promise(promise, thing, action, owner, verb) => {
      verbs = spellings(:verb(action))
      promise.worded(verbs[Int(verb) % verbs.size], thing.name, thing, action, owner)
    }
    :remark(remark, quality, is_negated) => remark.worded(quality.name, quality, is_negated)
    :put_in(thing, owner) => at_place("add some {thing.name} to", thing, :grow, owner)
    :take_out(thing, owner) => at_place("take a little out of", thing, :shrink, owner)
    :repair(thing, owner) => at_place("plug the leak in", thing, :mend, owner)
    :chase_gulls(thing, owner) => at_place("chase the gulls from", thing, none, owner)
    :small_talk => Sentence { text: "Good morning to you", images: [] }
    :reassurance => Sentence { text: "No tricks", images: [] }
  }
}

fn at_place(phrase: Str, thing: Thing, action: Action?, owner: Owner) -> Sentence {
  Sentence {
    text: "I'll {phrase} {possessive(owner)} {thing.name}",
    images: [:figure(thing, Event { action, owner })],
  }
}

table Joint | text: Str {
  full_stop | ". "
  semicolon | "; "
  hyphen    | " - "
  hyphens   | "--"
  en_dash   | " – "
  ellipsis  | "… "
  and_also  | ", and "
  but       | " but "
  because   | " because "
}

test "a line of several sentences has the images of each, in order" (plans: List<(Plan, Joint)>) {
  var text = "", images = Set<Image>()
  for (plan, joint) in plans {
    sentence = plan.worded()
    text.add("{sentence.text}{joint.text}")
    images.extend(sentence.images)
  }

  expect_images(text, images.keys())
  expect_images(text.upper_ascii(), images.keys())
}

test "to do away with a thing by half is to halve it, in every kind of promise" {
  measure = each("in half", "by half", "right in half")
  for at, verb in spellings(:verb(:end)) {
    thing = Thing.all[at % Thing.all.size]
    for promise in Promise.all {
      said = if promise.frame.contains("VERB THING") {
        promise.worded(verb, "{thing.name} {measure}", thing, :shrink, :yours)
      } else {
        promise.worded("be {verb} {measure}", thing.name, thing, :shrink, :yours)
      }

      expect_images(said.text, said.images)
    }
  }
}

test "a comparison says what happens to a thing, however much of it I say there is" {
  degree = each("a little", "a bit", "a little bit", "a tiny bit", "a whole lot")
  (action, comparisons) = each(
    (Action.grow, "bigger larger longer wider thicker fuller brighter stronger deeper taller"),
    (:shrink, "smaller shorter weaker fainter looser tinier lighter less thinner narrower"),
    (:keep, "tighter firmer steadier"),
    (:mend, "better fresher straighter cleaner"),
  )
  frames: List<(Text, Bool, Bool)> = [
    ("I'll make THING _", false, false),
    ("I won't make THING _", true, false),
    ("May THING be _", false, false),
    ("THING is _", false, true),
  ]
  for thing in Thing.all {
    for comparison in comparisons.words() {
      for (frame, is_negated, is_observation) in frames {
        expect_images(
          frame.replace("THING", "your {thing.name}").replace("_", "{degree} {comparison}"),
          [:figure(thing, Event { action, owner: :yours, is_negated, is_observation })],
        )
      }
    }
  }
}
