// Finds the verbs that report what somebody else does, as in "the storm broke your pipe".
import ./tokens { is_action_verb, is_clause_edge, is_modal, is_so }
import ./vocabulary { Token }

// Returns the tokens, with :report after each such verb.
pub fn mark_reports(tokens: [Token]) -> List<Token> {
  var marked = List<Token>(), is_wish = false
  for at, token in tokens {
    marked.push(token)
    if token.word == :link(:pause) or token.cue == :comma {
      is_wish = false
    } else if token.word == :why or is_modal(token) {
      is_wish = true  // "To" wishes nothing in "I'm sorry to hear".
    } else if is_action_verb(token.word) and not is_wish and is_reported(tokens, at) {
      marked.push(Token { word: :report })
    }
  }

  marked
}

fn is_reported(tokens: [Token], at: Size) -> Bool {
  if is_clause_edge(tokens.get(at + 1)) { return false }

  subject_at =
    tokens[..at].find_last_where(token => not may_precede_reported_verb(token)) else return false
  subject = tokens[subject_at]
  if subject.word is not (:unknown | :plain(_) | :noun(_) | :pronoun | :listener) { return false }

  // These are my doing: "I once broke it", and "my knife cuts it".
  before = tokens.get(subject_at - 1)?.word
  if before is some(:speaker | :possessive(:mine | :ours)) { return false }

  // "Kindly cut it" has no subject, so an unknown word needs some sign that it's one.
  tokens[at].form is :with_s | :past
    or tokens[subject_at..at].any(token => token.word == :copula or token.cue == :having)
    or subject.cue == :somebody
    or (before == :article and tokens.get(subject_at - 2)?.word != :preposition)
}

fn may_precede_reported_verb(token: Token) -> Bool {
  token.word is :copula | :negation
    or token.cue == :having
    or (token.cue == :filler and not is_so(token))
}
