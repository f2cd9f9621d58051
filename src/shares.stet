// Tells the wordings that offer or ask for a share of a thing from those that only look like them.
import ./images { Owner }
import ./tokens { is_determiner, is_particle }
import ./vocabulary { Token }

// The words before a clause's verb that say who acts, and in what mood, such as "won't you please".
type Opening {
  tokens: List<Token> = [],
  is_over: Bool = false,
  is_condition: Bool = false,
  host: Owner? = :mine,  // With no such words, it's a command, and so an invitation.
}

pub fn mark_shares(tokens: [Token]) -> List<Token> {
  var marked = List<Token>(), opening = Opening {}
  for at, token in tokens {
    was_open = not opening.is_over
    opening.follow(token, tokens.get(at + 1))
    if is_serving(tokens[at..]) {
      marked.push(Token { word: :verb(:share), form: token.form })
    } else if token.word == :liking and ends_with_would(tokens[..at]) {
      marked.push(Token { ..token, word: :desire })
    } else if token.word == :grab and token.form is :base | :with_ing and was_open {
      marked.push(Token { ..token, host: opening.host })
    } else {
      marked.push(token)
    }
  }

  marked
}

fn Opening.follow(edit self, token: Token, next: Token?) {
  if token.word is :link(link) {
    @end()

    // An opening serves the next verb too, in "may I come in and take".
    is_joined = link != :pause and (token.cue != :comma or next?.word is some(:link(_)))
    self = if is_joined { Opening { host: @host } } else { Opening {} }
    @is_condition = token.cue == :condition
    return
  }

  is_auxiliary = token.cue == :bare_do or (token.word == :unknown and next?.word == :negation)
  if @is_over or is_auxiliary or token.cue == :filler { return }

  if token.word is :speaker | :listener | :intention | :negation | :why | :portion
      or token.cue == :wanting {
    @tokens.push(token)
  } else {
    @end()
    if is_determiner(token) { @host = none }  // "The gulls come and take".
  }
}

fn Opening.end(edit self) {
  if not @is_over and @tokens.any(token => token.word != :portion) { @host = @find_host() }
  @is_over = true
}

// Returns whose thing may be taken from, if the opening invites the listener or asks leave of them.
fn Opening.find_host(self) -> Owner? {
  words = @tokens.map(token => token.word)

  // "Won't you" and "why not" refuse nothing.
  if words.find_last_where(word => word == :negation) is some(at)
      and words.get(at + 1) is not some(:speaker | :listener)
      and words.get(at - 1) != :why {
    return none
  }

  taker_at = words.find_last_where(word => word is :speaker | :listener) else return Owner.mine
  if words[taker_at] == :listener {
    return if words.size > 1 { :mine } else { none }
  }

  // It's "may I", "I want to" or "if I can", but not "I will" or "I hope I".
  is_question =
    words.get(taker_at - 1) is some(:intention | :negation) and not words[..taker_at].has(:speaker)
  is_plea = @tokens[taker_at..].any(token => token.cue == :wanting)
    or (@is_condition and words.get(taker_at + 1) == :intention)
  if is_question or is_plea { :yours } else { none }
}

// Says whether the tokens end as "I would very much" or "would you" does.
fn ends_with_would(tokens: [Token]) -> Bool {
  last = tokens.last_where(
    token => token.word is not (:speaker | :listener | :negation | :unknown)
      and token.cue != :filler
  )
  last?.cue == :would
}

// Says whether the tokens begin as "cut you a slice of" does.
fn is_serving(tokens: [Token]) -> Bool {
  if tokens[0].word is not :verb(:shrink | :end) { return false }
  if tokens.get(1)?.word != :listener and tokens.get(1)?.cue != :object_form { return false }

  size = tokens[2..].find_where(token => not may_be_in_amount(token)) else return false
  tokens[2 + size].word == :of and tokens[1 + size].cue == :amount
}

fn may_be_in_amount(token: Token) -> Bool {
  token.word is :article | :adjective(_) | :quality(_) | :unknown
    or token.cue == :amount
    or is_particle(token)
}
