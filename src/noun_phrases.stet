// Finds how far a phrase that names things goes, such as "the top of your old coil".
import ./tokens { is_determiner, is_preposition, may_precede_noun }
import ./trades { Thing }
import ./vocabulary { Token }

// If the tokens begin with a thing, as in "the top of your old coil", returns it and their count.
pub fn find_thing(tokens: [Token]) -> (Thing?, Size)? {
  var has_begun = false, has_determiner = false
  for at, token in tokens {
    if is_preposition(token) { return none }
    if token.cue == :filler { continue }

    match token.word {
      :noun(:thing(thing)) => return (some(thing), at + 1)
      :pronoun if not has_begun => return (none, at + 1)
      :article | :possessive(_) if not has_begun => has_determiner = true
      :verb(_) if has_determiner => {}
      :of | :adjective(_) | :quality(_) | :unknown => {}
      else => return none
    }

    has_begun = token.word != :of
  }

  none
}

// Says whether the tokens begin as "your old coil" does, with a determiner.
pub fn begins_with_thing(tokens: [Token]) -> Bool {
  is_determiner(tokens.first()) and things_size(tokens) is not none
}

// If the tokens begin with things, as in "all your roots and that seed of yours", returns their
// size.
pub fn things_size(tokens: [Token]) -> Size? {
  var size: Size? = none, has_determiner = false
  for at, token in tokens {
    is_first = size is none and (token.word == :pronoun or token.cue == :water)
    is_owner = token.word is :possessive(_) and size == at - 1 and tokens[at - 1].word == :of
    if token.word is :noun(_) or is_first or is_owner {
      size = at + 1
      has_determiner = token.word is :possessive(_)
    } else if size == at and not has_determiner {
      if token.word is not (:link(:also | :either) | :of) and token.cue != :within { break }
    } else if is_determiner(token) and not has_determiner {
      has_determiner = true
    } else if not may_precede_noun(token, has_determiner) {
      break
    }
  }

  size
}
