test "no spelling has two meanings" {
  clashes = entries().filter(((spelling, word)) => dictionary.get(spelling)?.word != word)
  expect clashes == []
}

test "no spelling has two cues" {
  cue = each(Cue.all)
  expect cue_words(cue).words().filter(spelling => look_up(spelling).cue != cue) == []
}

test "endings are taken off" {
  expect read_words("knots splicing cutting dried bigger warmly") == [
    :noun(:thing(:knot)),
    :verb(:mend),
    :verb(:end),
    :quality(:dry),
    :adjective(:grow),
    :quality(:warm),
  ]
}

test "a word that only looks like another with an ending is unknown" {
  expect read_words(each("beer", "bed", "heed", "thing", "only", "café")) == [:unknown]
}

test "contractions, capitals and punctuation" {
  expect read_words("I’ll CUT 'it', won't I?") == [
    :speaker,
    :intention,
    :verb(:end),
    :pronoun,
    :link(:also),
    :intention,
    :negation,
    :speaker,
    :link(:pause),
  ]
}

expect read_words("grief") == [:plain(:grief)]
expect read_words(" 12 ** ") == []
expect read_words(" 12 -- ") == [:link(:pause)]

test "every form of every verb can be given each ending" {
  (ending, form) = each((Ending.s, Form.with_s), (:es, :with_s), (:ed, :past), (:ing, :with_ing))
  for (root, _) in entries() {
    stems: List<Text> = [
      root,
      root.trim_suffix("e"),
      root + root.last_bytes(1),
      root.trim_suffix("y") + "i",
    ]
    verbs = [root] + stems.flat_map(stem => Ending.all.map(other => stem + other.name))
    for verb in verbs.filter(verb => look_up(verb).word is :verb(_)) {
      expect (verb, read_tokens(inflect(verb, ending))) == (verb, [Token { ..look_up(verb), form }])
    }
  }
}

expect inflect("keep", :ed) == "kept"
expect read_words("{inflect("keep", :s)} {inflect("keep", :ing)}") == read_words("keeps keeping")
