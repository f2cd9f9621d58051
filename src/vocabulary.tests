import ./corpus { corpus_cases }
import ./fixtures { expect_images, spellings }
import ./frames { Promise }
import ./game { said_in }
import ./reader { find_images }

test "no spelling has two meanings" {
  clashes = entries().filter(((spelling, word)) => dictionary.get(spelling)?.word != word)
  expect clashes == []
}

test "no spelling has two cues" {
  cue = each(Cue.all)
  expect cue_words(cue).words().filter(spelling => look_up(spelling).cue != cue) == []
}

test "endings are taken off" {
  expect read_words("knots splicing cutting dried bigger warmly") == [
    :noun(:thing(:knot)),
    :verb(:mend),
    :verb(:end),
    :quality(:dry),
    :adjective(:grow),
    :quality(:warm),
  ]
}

test "a word that only looks like another with an ending is unknown" {
  expect read_words(each("beer", "bed", "heed", "thing", "only", "café")) == [:unknown]
}

test "contractions, capitals and punctuation" {
  expect read_words("I’ll CUT 'it', won't I?") == [
    :speaker,
    :intention,
    :verb(:end),
    :pronoun,
    :link(:also),
    :intention,
    :negation,
    :speaker,
    :link(:pause),
  ]
}

expect read_words("grief") == [:plain(:grief)]
expect read_words(" 12 ** ") == []
expect read_words(" 12 -- ") == [:link(:pause)]

test "every form of every verb can be given each ending" {
  (ending, form) = each((Ending.s, Form.with_s), (:es, :with_s), (:ed, :past), (:ing, :with_ing))
  for (root, _) in entries() {
    stems: List<Text> = [
      root,
      root.trim_suffix("e"),
      root + root.last_bytes(1),
      root.trim_suffix("y") + "i",
    ]
    verbs = [root] + stems.flat_map(stem => Ending.all.map(other => stem + other.name))
    for verb in verbs.filter(verb => look_up(verb).word is :verb(_)) {
      expect (verb, read_tokens(inflect(verb, ending))) == (verb, [Token { ..look_up(verb), form }])
    }
  }
}

expect inflect("keep", :ed) == "kept"
expect read_words("{inflect("keep", :s)} {inflect("keep", :ing)}") == read_words("keeps keeping")

test "every verb does its action, in every kind of promise" {
  action = each(Action.all)
  for at, verb in spellings(:verb(action)) {
    thing = Thing.all[at % Thing.all.size]
    for promise in Promise.all {
      for owner in Owner.all {
        said = promise.worded(verb, thing.name, thing, action, owner)
        expect_images(said.text, said.images)
      }
    }
  }
}

test "every name of a thing is that thing, in every kind of promise" {
  thing = each(Thing.all)
  for name in spellings(:noun(:thing(thing))) {
    for action in Action.all {
      for promise in Promise.all {
        for described in [name, "poor old {name}", "big broken {name}"] {
          said = promise.worded(thing.verb(action), described, thing, action, :yours)
          expect_images(said.text, said.images)
        }
      }
    }
  }
}

test "to spread is heard as to enlarge is, in place of any verb and in any form" {
  (spread, enlarge) =
    each(("spread", "enlarge"), ("spreads", "enlarges"), ("spreading", "enlarging"))
  for (sentence, _) in corpus_cases() {
    words = sentence.words().map(word => "{word}")
    for at, word in words {
      if effect_of(word) is none { continue }

      line = "{words[..at].join(" ")} _ {words[at + 1..].join(" ")}"
      expect_images(line.replace("_", spread), find_images(line.replace("_", enlarge)))
    }
  }
}

test "a nuisance that spreads is no kindness, and roots that spread are" {
  (town, remark, image, verdict) = each(
    (12, "May your puddle spread", "puddle, made bigger", "Once Hessa was upset"),
    (12, "Your puddle is spreading", "puddle, made bigger", "None of it was"),
    (12, "I'll stop your puddle spreading", "puddle, not made bigger", "It did this"),
    (7, "Your vine is spreading", "vine, made bigger", "None of it was"),
    (7, "I'll spread your vine", "vine, made bigger", "Once Hessa was upset"),
    (7, "May your roots spread", "root, made bigger", "It did this"),
    (7, "May your vine never spread", "vine, not made bigger", "It did this"),
  )
  page = said_in(town, :hessa, remark)
  expect page.contains("- Image: your {image}. ") and page.contains("\n{verdict}")
}
