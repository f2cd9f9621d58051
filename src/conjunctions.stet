// Decides what each "as", "whilst", "before" and "after" does, so that a verb stays with its own
// thing. The first of these that fits is used.
//
// 1. "Before" or "after" leads to a prospect, which is what may happen to "it" or what "it" may do.
//    That's no part of my promise, in "I'll prune your vine before it kills your root".
// 2. It ends a clause, as "while" does, in "may your root grow as your vine withers".
// 3. It's passed over, like any unknown word.
import ./noun_phrases { begins_with_thing }
import ./tokens { is_known_verb, is_noun_or_pronoun, is_preposition, may_be_unknown_verb }
import ./vocabulary { Token }

// What I've said of my own since the last link, leaving out any prospect.
type Undertaking { has_begun: Bool = false, is_stopping: Bool = false }

// What the clause that's being read has had, even if that's a prospect.
type ClauseSoFar { has_thing: Bool = false, has_verb: Bool = false }

// What's read in place of a conjunction and the `size` tokens after it.
data Prospect { reworded: List<Token>, size: Size }

// It ends a clause as "until" does, so that "before it dries your root" is still no oath.
const boundary = Token { word: :link(:pause), cue: :until }

pub fn settle_conjunctions(tokens: [Token]) -> List<Token> {
  var settled = List<Token>(), at = 0, undertaking = Undertaking {}, so_far = ClauseSoFar {}
  while at < tokens.size {
    token = tokens[at]
    at += 1
    if not is_conjunction(token) {
      settled.push(token)
      undertaking.add(token)
      so_far.add(token)
    } else if undertaking.read_prospect(token, tokens[at..]) is some(prospect) {
      settled.extend(prospect.reworded)
      for reworded in prospect.reworded { so_far.add(reworded) }
      at += prospect.size
    } else if so_far.is_ended_by(token, tokens[at..]) {
      settled.push(Token { word: :link(:pause) })
      so_far = ClauseSoFar {}
    } else {
      settled.push(passed_over(token))
    }
  }

  settled
}

fn is_conjunction(token: Token) -> Bool { token.cue is some(:meanwhile | :sequence) }

fn passed_over(token: Token) -> Token { Token { word: :unknown, form: token.form } }

fn Undertaking.add(edit self, token: Token) {
  if token.word is :link(_) {
    self = Undertaking {}
  } else if is_known_verb(token) {
    self = Undertaking { has_begun: true, is_stopping: token.word == :helper(:stop) }
  } else if is_noun_or_pronoun(token) or token.word == :speaker {
    @has_begun = true
  }
}

fn Undertaking.read_prospect(self, conjunction: Token, rest: [Token]) -> Prospect? {
  if conjunction.cue != :sequence or not @has_begun { return none }

  size = prospect_size(rest)
  Prospect { reworded: try reword_prospect(conjunction, rest[..size], @is_stopping), size }
}

// Returns the size of the first clause, with any more of its verbs, as in "it withers and dies".
fn prospect_size(tokens: [Token]) -> Size {
  for at, token in tokens {
    goes_on = token.word is :link(:also | :either)
      and tokens.get(at + 1) is some(next)
      and next.word is :verb(_)
      and next.form == :with_s
    may_end = token.word is :link(_) | :exchange | :speaker or is_conjunction(token)
    if may_end and not goes_on { return at }
  }

  tokens.size
}

// Returns what's read in place of the conjunction and the prospect, if that's about "it".
fn reword_prospect(conjunction: Token, prospect: [Token], is_stopping: Bool) -> List<Token>? {
  it_at = try prospect.find_where(is_noun_or_pronoun)
  if prospect[it_at].word != :pronoun { return none }

  // "Before gulls eat it".
  if it_at > 0 {
    return if is_known_verb(prospect[it_at - 1]) { [boundary] + prospect } else { none }
  }

  // "It" is no subject in "look after it by".
  rest = prospect[1..]
  if is_preposition(try rest.first()) { return none }

  if rest.find_where(is_noun_or_pronoun) is some(other_at) {
    // The root doesn't grow in "before it spreads to your root".
    is_place = rest[..other_at].any(is_preposition)
    var reworded = List<Token>()
    for token in [boundary] + prospect {
      reworded.push(
        if is_place and token.word == :verb(:grow) { passed_over(token) } else { token }
      )
      if token.word is :link(_) { reworded.push(Token { word: :report }) }
    }

    return reworded
  }

  // "Before it dies" doesn't say that it does, though it says what "stop your root" prevents.
  if is_stopping { return none }

  [passed_over(conjunction)]
    + prospect.map(token => if says_what_happens(token) { passed_over(token) } else { token })
}

fn says_what_happens(token: Token) -> Bool {
  is_known_verb(token) or token.word is :adjective(_) | :particle
}

fn ClauseSoFar.add(edit self, token: Token) {
  if token.word is :link(_) {
    self = ClauseSoFar {}
    return
  }

  @has_verb = @has_verb
    or is_known_verb(token)
    or token.word == :copula
    or token.cue == :bare_be
    or (@has_thing and may_be_unknown_verb(token))
  @has_thing = @has_thing or is_noun_or_pronoun(token)
}

fn ClauseSoFar.is_ended_by(self, conjunction: Token, rest: [Token]) -> Bool {
  @has_verb and if @has_thing { names_thing(conjunction, rest) } else { begins_with_thing(rest) }
}

// Says whether a thing follows that no preposition holds, unlike in "as a gift for your garden".
fn names_thing(conjunction: Token, rest: [Token]) -> Bool {
  first = rest.first_where(
    token => is_noun_or_pronoun(token)
      or is_conjunction(token)
      or is_preposition(token)
      or token.word is :link(_) | :exchange
  ) else return false

  // After "before" or "after", "it" begins a prospect or nothing.
  first.word is :noun(_) or (first.word == :pronoun and conjunction.cue == :meanwhile)
}
