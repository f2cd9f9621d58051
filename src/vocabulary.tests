test "no spelling has two meanings" {
  clashes = entries().filter(((spelling, word)) => dictionary.get(spelling)?.word != word)
  expect clashes == []
}

test "no spelling has two cues" {
  cue = each(Cue.all)
  expect cue_words(cue).words().filter(spelling => look_up(spelling).cue != cue) == []
}

test "endings are taken off" {
  expect read_words("knots splicing cutting dried bigger warmly") == [
    :noun(:thing(:knot)),
    :verb(:mend),
    :verb(:end),
    :quality(:dry),
    :adjective(:grow),
    :quality(:warm),
  ]
}

test "a word that only looks like another with an ending is unknown" {
  expect read_words(each("beer", "bed", "heed", "thing", "only", "café")) == [:unknown]
}

test "contractions, capitals and punctuation" {
  expect read_words("I’ll CUT 'it', won't I?") == [
    :speaker,
    :intention,
    :verb(:end),
    :pronoun,
    :link(:also),
    :intention,
    :negation,
    :speaker,
    :link(:pause),
  ]
}

expect read_words("grief") == [:plain(:grief)]
expect read_words(" 12 ** ") == []
expect read_words(" 12 -- ") == [:link(:pause)]
