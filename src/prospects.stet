// Keeps what may happen to "it", or what "it" may do, out of a promise such as "I'll prune your
// vine before it kills your root". subjects.stet deals with a "before" that leads to a named thing.
import ./subjects { is_conjunction }
import ./tokens { is_known_verb, is_noun_or_pronoun, is_preposition }
import ./vocabulary { Token }

// It ends a clause as "until" does, so that "before it dries your root" is still no oath.
const boundary = Token { word: :link(:pause), cue: :until }

pub fn mark_prospects(tokens: [Token]) -> List<Token> {
  var marked = List<Token>(), at = 0, has_begun = false, is_stopping = false
  while at < tokens.size {
    token = tokens[at]
    at += 1
    if token.cue == :sequence and has_begun {
      prospect = tokens[at..at + prospect_size(tokens[at..])]
      if reword(token, prospect, is_stopping) is some(reworded) {
        marked.append(reworded)
        at += prospect.size
        continue
      }
    }

    marked.push(token)
    if token.word is :link(_) {
      has_begun = false
      is_stopping = false
    } else {
      has_begun =
        has_begun or is_noun_or_pronoun(token) or is_known_verb(token) or token.word == :speaker
      if is_known_verb(token) { is_stopping = token.word == :helper(:stop) }
    }
  }

  marked
}

// Returns the size of the first clause, with any more of its verbs, as in "it withers and dies".
fn prospect_size(tokens: [Token]) -> Size {
  for at, token in tokens {
    goes_on = token.word is :link(:also | :either)
      and tokens.get(at + 1) is some(next)
      and next.word is :verb(_)
      and next.form == :with_s
    may_end = token.word is :link(_) | :exchange | :speaker or is_conjunction(token)
    if may_end and not goes_on { return at }
  }

  tokens.size
}

// Returns what's read in place of the conjunction and the prospect, if that's about "it".
fn reword(conjunction: Token, prospect: [Token], is_stopping: Bool) -> List<Token>? {
  it_at = try prospect.find_where(is_noun_or_pronoun)
  if prospect[it_at].word != :pronoun { return none }

  // "Before gulls eat it".
  if it_at > 0 {
    return if is_known_verb(prospect[it_at - 1]) { [boundary] + prospect } else { none }
  }

  // "It" is no subject in "look after it by".
  rest = prospect[1..]
  if is_preposition(try rest.first()) { return none }

  if rest.find_where(is_noun_or_pronoun) is some(other_at) {
    // The root doesn't grow in "before it spreads to your root".
    is_place = rest[..other_at].any(is_preposition)
    var reworded = List<Token>()
    for token in [boundary] + prospect {
      reworded.push(
        if is_place and token.word == :verb(:grow) { passed_over(token) } else { token }
      )
      if token.word is :link(_) { reworded.push(Token { word: :report }) }
    }

    return reworded
  }

  // "Before it dies" doesn't say that it does, though it says what "stop your root" prevents.
  if is_stopping { return none }

  [conjunction]
    + prospect.map(token => if says_what_happens(token) { passed_over(token) } else { token })
}

fn says_what_happens(token: Token) -> Bool {
  is_known_verb(token) or token.word is :adjective(_) | :particle
}

fn passed_over(token: Token) -> Token { Token { word: :unknown, form: token.form } }
