// Tells the wordings that offer or ask for a share of a thing from those that only look like them.
import ./places { is_particle }
import ./vocabulary { Token }

pub fn mark_shares(tokens: [Token]) -> List<Token> {
  List.filled_by(tokens.size, at => {
    token = tokens[at]
    if is_serving(tokens[at..]) { return Token { word: :verb(:share), form: token.form } }
    if token.word == :liking and ends_with_would(tokens[..at]) {
      return Token { ..token, word: :desire }
    }

    token
  })
}

// Says whether the tokens end as "I would very much" or "would you" does.
fn ends_with_would(tokens: [Token]) -> Bool {
  last = tokens.last_where(
    token => token.word is not (:speaker | :listener | :negation | :unknown)
      and token.cue != :filler
  )
  last?.cue == :would
}

// Says whether the tokens begin as "cut you a slice of" does.
fn is_serving(tokens: [Token]) -> Bool {
  if tokens[0].word is not :verb(:shrink | :end) { return false }
  if tokens.get(1)?.word != :listener and tokens.get(1)?.cue != :object_form { return false }

  size = tokens[2..].find_where(token => not may_be_in_amount(token)) else return false
  tokens[2 + size].word == :of and tokens[1 + size].cue == :amount
}

fn may_be_in_amount(token: Token) -> Bool {
  token.word is :article | :adjective(_) | :quality(_) | :unknown
    or token.cue == :amount
    or is_particle(token)
}
