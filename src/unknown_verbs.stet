// Finds the unknown words that stand where a verb would, so that no other verb speaks for them.
import ./tokens {
  is_adverb, is_clause_edge, is_determiner, is_known_verb, is_modal, may_be_unknown_verb,
}
import ./vocabulary { Token, Word }

// Where a word stands in its clause.
type Position = opening | in_phrase | after_thing | beyond

// Returns the words, with :unknown_verb after each that may be the verb of its clause's thing.
pub fn mark_unknown_verbs(tokens: [Token]) -> List<Word> {
  var words = List<Word>(), position = Position.opening

  // An object has no verb after it, so there's none in "keep your seed safe and your root healthy".
  var is_object = false
  for at, token in tokens {
    words.push(token.word)
    is_in_place = match position {
      :opening => true
      :in_phrase => is_determiner(tokens.get(at + 1))
      :after_thing => not is_object or token.form is :with_s | :past
      :beyond => false
    }

    // "Be" is a verb of its own in "let your root be".
    is_bare_be = token.cue == :bare_be and is_clause_edge(tokens.get(at + 1))
    if is_in_place and (may_be_unknown_verb(token) or is_bare_be) { words.push(:unknown_verb) }

    if token.word is :link(:pause) | :helper(:make) or is_modal(token) {
      is_object = false
    } else if is_known_verb(token) and position != :in_phrase {
      is_object = position == :opening
    }

    position = next_position(position, token)
  }

  words
}

fn next_position(position: Position, token: Token) -> Position {
  match (position, token.word) {
    (_, :link(_)) => :opening
    (:opening | :in_phrase | :after_thing, :noun(_) | :pronoun) => :after_thing
    (:after_thing, :intention | :negation) => :after_thing
    (:after_thing, _) if is_adverb(token) => :after_thing
    (:after_thing | :beyond, _) => :beyond
    (_, :article | :possessive(_) | :adjective(_)) => :in_phrase
    (_, :speaker | :listener | :intention) => :opening
    else => position
  }
}
