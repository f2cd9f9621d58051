// Guesses a word's grammatical form, whether or not the vocabulary has it. A few common words are
// listed here, and the rest go by their endings.

pub type Form =
  | base
  | with_s  // a plural, or a verb as in "it cuts"
  | past
  | with_ing
  | with_ly
  | adverb       // This includes a time, as in "all night".
  | preposition  // one that says nothing of where anything goes

// These can't be verbs, though they may stand where one would.
const non_verbs: Map<Text, Form> = Map.of_pairs(
  words_in(:adverb, """
    almost anyway course day ever evening likewise maybe morning night often overnight perhaps
    time today truly week year
    """)
    + words_in(:preposition, """
      about after against along among around as before behind beside besides during except once plus
      since than
      """)
)

fn words_in(form: Form, words: Str) -> List<(Text, Form)> {
  words.words().map(word => ("{word}", form))
}

// These are pasts with no -ed to show it.
const irregular_pasts: Set<Text> = Set.of(
  """
    ate broke burnt drank gave grew hid lost shrank spent spilt stole swept threw took tore undid wore
    """.words()
    .map(word => "{word}")
)

pub fn is_non_verb(spelling: Str) -> Bool { non_verbs.has(spelling) }

pub fn form_of(spelling: Str) -> Form {
  if irregular_pasts.has(spelling) { return :past }
  if non_verbs.get(spelling) is some(form) { return form }
  if spelling.size > 5 and spelling.ends_with("ly") { return :with_ly }  // unlike "sully"
  if spelling.size > 4 and spelling.ends_with("ing") { return :with_ing }
  if spelling.size <= 3 or spelling.ends_with("ss") or spelling.ends_with("eed") { return :base }
  if spelling.ends_with("s") { :with_s } else if spelling.ends_with("ed") { :past } else { :base }
}
