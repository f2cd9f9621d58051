// Keeps each verb with the thing that it's said of, where "as" parts two of them.
import ./noun_phrases { begins_with_thing }
import ./tokens { is_known_verb, is_noun_or_pronoun, is_preposition, may_be_unknown_verb }
import ./vocabulary { Token }

// Makes "as" end a clause, as "while" does, in "may your root grow as your vine withers".
pub fn mark_whiles(tokens: [Token]) -> List<Token> {
  var marked = List<Token>(), has_thing = false, has_verb = false
  for at, token in tokens {
    rest = tokens[at + 1..]
    if not is_conjunction(token) {
      marked.push(token)
    } else if has_verb
        and if has_thing { names_thing(token, rest) } else { begins_with_thing(rest) } {
      marked.push(Token { word: :link(:pause) })
    } else {
      marked.push(Token { ..token, cue: none })  // It's passed over, like any unknown word.
    }

    if marked[at].word is :link(_) {
      has_thing = false
      has_verb = false
    } else {
      has_verb = has_verb
        or is_known_verb(token)
        or token.word == :copula
        or token.cue == :bare_be
        or (has_thing and may_be_unknown_verb(token))
      has_thing = has_thing or is_noun_or_pronoun(token)
    }
  }

  marked
}

pub fn is_conjunction(token: Token) -> Bool { token.cue is some(:meanwhile | :sequence) }

// Says whether a thing follows that no preposition holds, unlike in "as a gift for your garden".
fn names_thing(conjunction: Token, rest: [Token]) -> Bool {
  first = rest.first_where(
    token => is_noun_or_pronoun(token)
      or is_conjunction(token)
      or is_preposition(token)
      or token.word is :link(_) | :exchange
  ) else return false

  // "Before it dies" doesn't say that it does.
  first.word is :noun(_) or (first.word == :pronoun and conjunction.cue == :meanwhile)
}
