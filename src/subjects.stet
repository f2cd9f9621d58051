// Keeps each verb with the thing that it's said of, where "as" parts two of them or "and" joins
// them.
import ./tokens {
  is_adverb, is_known_verb, is_noun_or_pronoun, is_particle, is_preposition, may_be_unknown_verb,
}
import ./verbs { begins_with_thing }
import ./vocabulary { Token }

// Makes "as" end a clause, as "while" does, in "may your root grow as your vine withers".
pub fn mark_whiles(tokens: [Token]) -> List<Token> {
  var marked = List<Token>(), has_thing = false, has_verb = false
  for at, token in tokens {
    rest = tokens[at + 1..]
    if not is_conjunction(token) {
      marked.push(token)
    } else if has_verb
        and if has_thing { names_thing(token, rest) } else { begins_with_thing(rest) } {
      marked.push(Token { word: :link(:pause) })
    } else {
      marked.push(Token { ..token, cue: none })  // It's passed over, like any unknown word.
    }

    if marked[at].word is :link(_) {
      has_thing = false
      has_verb = false
    } else {
      has_verb = has_verb
        or is_known_verb(token)
        or token.word == :copula
        or token.cue == :bare_be
        or (has_thing and may_be_unknown_verb(token))
      has_thing = has_thing or is_noun_or_pronoun(token)
    }
  }

  marked
}

pub fn is_conjunction(token: Token) -> Bool { token.cue is some(:meanwhile | :sequence) }

// Says whether a thing follows that no preposition holds, unlike in "as a gift for your garden".
fn names_thing(conjunction: Token, rest: [Token]) -> Bool {
  first = rest.first_where(
    token => is_noun_or_pronoun(token)
      or is_conjunction(token)
      or is_preposition(token)
      or token.word is :link(_) | :exchange
  ) else return false

  // "Before it dies" doesn't say that it does.
  first.word is :noun(_) or (first.word == :pronoun and conjunction.cue == :meanwhile)
}

// Puts :sequel before each verb that may go on about the last thing, as "wither" and "die" do in
// "may your root grow and then wither and die".
pub fn mark_sequels(tokens: [Token]) -> List<Token> {
  var marked = List<Token>(), is_open = false, has_thing = false, word_count = 0
  for at, token in tokens {
    :link(link) = token.word else {
      has_thing = has_thing or is_noun_or_pronoun(token)
      if not may_precede_sequel(token) { word_count += 1 }
      marked.push(token)
      continue
    }

    // Any more than "and strong" or "and shrivel" may be about something else.
    is_open = (has_thing or (is_open and word_count <= 1))
      and (link != :pause or token.cue is some(:but | :then))
    has_thing = false
    word_count = 0
    if is_open and is_lone_verb(tokens[at + 1..]) {
      is_and = token.cue == :then and tokens.get(at - 1)?.cue != :but
      marked.extend([
        if is_and { Token { word: :link(:also) } } else { token },
        Token { word: :sequel },
      ])
    } else {
      marked.push(token)
    }
  }

  marked
}

fn may_precede_sequel(token: Token) -> Bool {
  is_adverb(token) or token.word == :negation or (token.word == :intention and token.cue != :into)
}

// Says whether the tokens begin with a verb that has no subject or object. One that keeps or shares
// is likelier to be meant for the listener, as in "stay strong" and "enjoy".
fn is_lone_verb(tokens: [Token]) -> Bool {
  at = tokens.find_where(token => not may_precede_sequel(token)) else return false
  if tokens[at].word is not :verb(:grow | :shrink | :mend | :end) { return false }

  next = tokens[at + 1..].first_where(
    token => not (is_adverb(token) or is_particle(token) or token.word is :adjective(_) | :absence)
  ) else return true
  next.word is :link(_) | :exchange | :intention
    or is_preposition(next)
    or next.form == :preposition
    or next.cue == :resident
}
