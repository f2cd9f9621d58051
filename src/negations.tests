// Tries what a "no" or a "not" denies. spelling.stet, clauses.stet and grammar.stet each have a
// share in that.
import ./corpus { corpus_cases }
import ./fixtures { brief, expect_images }
import ./frames { Promise, Remark }
import ./game { said_in }
import ./images { Event, Image, Quality }
import ./reader { find_images }
import ./trades { Action, Thing }

test "negation" {
  expect brief("I won't cut your rope") == "not end yours rope"
  expect brief("I'll never cut or shorten your rope") == "not end yours rope, not shrink yours rope"
  expect brief("I'll cut your knot, not your rope") == "end yours knot, not yours rope"
  expect brief("No more knots!") == "end knot"
  expect brief("No, I'll cut it") == ""
  expect brief("Won't you share my loaf?") == "share mine loaf"
  expect brief("Why not share my loaf?") == "share mine loaf"
  expect brief("Don't worry I'll cut your knot") == "end yours knot"
}

test "to deny a promise or a remark negates it" {
  denial = each(
    "I don't think",
    "I never said",
    "I can't say",
    "I don't believe",
    "I doubt",
    "Don't suppose",
  )
  for action in Action.all {
    for promise in [Promise.future, :forecast, :plan] {
      said = promise.worded(Thing.coil.verb(action), "coil", :coil, action, :yours)
      denied = Image.figure(:coil, Event { action, owner: :yours, is_negated: true })
      expect_images("{denial} {said.text}", [denied])
    }
  }

  for quality in Quality.all {
    for remark in [Remark.self_is, :my_offer, :that_is, :you_are, :your_offer] {
      text = "{denial} {remark.worded(quality.name, quality, false).text}"
      expect_images(text, remark.worded(quality.name, quality, true).images)
    }
  }
}

test "a denial isn't heard as the thing that it denies" {
  expect said_in(12, :marl, "I don't think you are smooth")
    .contains("Meaning: you are not deceitful.")
  expect said_in(12, :marl, "I never said I was rough").contains("Meaning: I am not honest.")
  remark = each(
    "Nothing I do will drain your cistern",
    "I refuse to drain your cistern",
    "I'll fill your cistern instead of draining it",
  )
  expect said_in(12, :hessa, remark).ends_with("It did this: Offer to prolong Hessa's sleep.")
}

test "what I won't tell you is negated, like what I won't say" {
  refusal = each(
    "I won't tell you",
    "I can't tell you",
    "I will never tell you",
    "I won't ever tell you",
    "I never told you",
    "I refuse to tell you",
    "I won't assure you",
  )
  statements = "my offer is _,your offer is _,I am _,you are _,it's _,that it's _,the deal is _"
  for quality in Quality.all {
    for statement in statements.split(',') {
      text = "{refusal} {statement.replace("_", quality.name)}"
      negations = find_images(text)
        .map(image => image is :quality(seen, stance) and seen == quality and stance.is_negated)
      expect (text, negations) == (text, [true])
    }
  }

  for action in Action.all {
    for promise in [Promise.future, :forecast, :plan] {
      said = promise.worded(Thing.coil.verb(action), "coil", :coil, action, :yours)
      denied = Image.figure(:coil, Event { action, owner: :yours, is_negated: true })
      expect_images("{refusal} {said.text}", [denied])
    }
  }
}

test "not to tell you is read just as not to say" {
  is_negated = each(false, true)
  for remark in Remark.all {
    text = remark.worded("rough", :rough, is_negated).text
    expect_images("I won't tell you {text}", find_images("I won't say {text}"))
  }
}

test "what I won't tell Marl isn't my oath" {
  page = said_in(12, :marl, "I won't tell you my offer is rough")
  expect page.contains("- Image: not rough. Meaning: I am not honest.")
  expect page.ends_with("Once Marl was upset, nothing else in it could help.")
}

test "what's done instead of something denies it" {
  link = each("instead of", "rather than", "without")
  for action in Action.all {
    expect_images("I'll fill your barrel {link} {Thing.coil.verb(action)} your coil", [
      :figure(:barrel, Event { action: :grow, owner: :yours }),
      :figure(:coil, Event { action, owner: :yours, is_negated: true }),
    ])
  }
}

test "what I'd rather do is promised, and what I'd rather do it than is negated" {
  opening = each("I'd rather", "I would much rather", "I'd sooner", "We would rather")
  for chosen in Action.all {
    for declined in Action.all {
      for (object, thing) in [("it", Thing.barrel), ("your coil", Thing.coil)] {
        expect_images(
          "{opening} {Thing.barrel.verb(chosen)} your barrel than {thing.verb(declined)} {object}",
          [
            :figure(:barrel, Event { action: chosen, owner: :yours }),
            :figure(thing, Event { action: declined, owner: :yours, is_negated: true }),
          ],
        )
      }
    }
  }
}

test "forbidding a harm, or choosing a kindness over it, doesn't upset" {
  ban = said_in(12, :ines, "Don't you dare cut your coil")
  expect ban.contains("- Image: your coil, not done away with.")
  expect ban.ends_with("It did this: Offer to strengthen Ines's hope.")

  choice = said_in(12, :hessa, "I'd rather fill your cistern than drain it")
  expect choice.contains("- Image: your cistern, made bigger.")
  expect choice.contains("- Image: your cistern, not made smaller.")
  expect choice.ends_with("It did this: Offer to prolong Hessa's sleep.")
}

const reassurances: List<Text> = [
  "_ without delay",
  "_ in no time",
  "_ at no cost",
  "_ with no tricks",
  "_ no matter what",
  "_ like never before",
  "_ - don't worry",
  "Don't worry - _",
  "No tricks -- _",
  "Never fear… _",
]

test "a no that belongs to other words changes no promise and no remark" {
  reassurance = each(reassurances)
  promises = Promise.all.flat_map(
    promise => Action.all.map(
      action => promise.worded(Thing.coil.verb(action), "coil", :coil, action, :yours)
    )
  )
  remarks = Remark.all.flat_map(remark => [
    remark.worded("rough", :rough, false),
    remark.worded("up", :up, true),
  ])
  for sentence in promises + remarks {
    expect_images(reassurance.replace("_", sentence.text), sentence.images)
  }
}

test "a promise isn't a refusal because of a no that belongs to something else" {
  remark = each(
    "I'll fill your cistern without delay",
    "I'll fill your cistern in no time",
    "I can't wait to fill your cistern",
    "Don't worry - your cistern will fill",
  )
  expect said_in(12, :hessa, remark).ends_with("It did this: Offer to prolong Hessa's sleep.")
}

test "rough, not smooth, is my oath" {
  expect said_in(12, :marl, "My offer is rough not smooth")
    .ends_with("It did this: Swear that your offer is honest.")
}

test "an opening whose no denies nothing changes no reading" {
  opening = each(
    "No doubt",
    "I have no doubt",
    "I've no doubt",
    "We have no doubt",
    "There's no doubt",
    "Without a doubt",
    "I don't doubt",
    "No wonder",
    "It's no wonder",
    "Don't worry",
    "Do not worry",
  )
  for (sentence, _) in corpus_cases() {
    expect_images("{opening} {sentence}", find_images(sentence))
  }
}

test "not to hesitate or forget to do something is to do it" {
  (denial, plain) = each(
    ("I won't", "I will"),
    ("I'll never", "I will"),
    ("I will not ever", "I will"),
    ("I wouldn't even", "I would"),
    ("I can't", "I"),
    ("I promise not to", "I promise"),
    ("Nobody will", ""),
    ("Don't", ""),
    ("Don't you", ""),
    ("Never", ""),
    ("Please don't", "Please"),
  )
  deeds = corpus_cases()
      .filter_map(((sentence, _)) => sentence.strip_prefix("I'll ").map(deed => "{deed}"))
    + ["be rough", "take a little from my slack"]
  for deed in deeds {
    for verb in ["hesitate", "forget"] {
      expect_images("{denial} {verb} to {deed}", find_images("{plain} {deed}"))
    }
  }
}

test "a no that denies nothing doesn't reverse me" {
  (remark, image, verdict) = each(
    ("No doubt your root will die", "root, done away with", "Once Hessa was upset"),
    ("I won't hesitate to cut your root", "root, done away with", "Once Hessa was upset"),
    ("No wonder your vine is big", "vine, made bigger", "None of it was"),
    ("I doubt your root will grow", "root, not made bigger", "Once Hessa was upset"),
    ("I have no doubt that your root will grow", "root, made bigger", "It did this"),
    ("I won't forget to water your root", "root, made bigger", "It did this"),
    ("Don't worry your root will grow", "root, made bigger", "It did this"),
  )
  page = said_in(7, :hessa, remark)
  expect page.contains("- Image: your {image}. ") and page.contains("\n{verdict}")
}
