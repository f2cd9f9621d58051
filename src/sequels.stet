// Finds the verbs that may go on about the last thing, as "wither" and "die" do in "may your root
// grow and then wither and die".
import ./tokens { is_adverb, is_modal, is_noun_or_pronoun, is_particle, is_preposition }
import ./vocabulary { Token }

// Returns the tokens, with :sequel before each such verb.
pub fn mark_sequels(tokens: [Token]) -> List<Token> {
  var marked = List<Token>(), is_open = false, has_thing = false, word_count = 0
  for at, token in tokens {
    :link(link) = token.word else {
      has_thing = has_thing or is_noun_or_pronoun(token)
      if not may_precede_sequel(token) { word_count += 1 }
      marked.push(token)
      continue
    }

    // Any more than "and strong" or "and shrivel" may be about something else.
    is_open = (has_thing or (is_open and word_count <= 1))
      and (link != :pause or token.cue is some(:but | :then))
    has_thing = false
    word_count = 0
    if is_open and is_lone_verb(tokens[at + 1..]) {
      is_and = token.cue == :then and tokens.get(at - 1)?.cue != :but
      marked.extend([
        if is_and { Token { word: :link(:also) } } else { token },
        Token { word: :sequel },
      ])
    } else {
      marked.push(token)
    }
  }

  marked
}

fn may_precede_sequel(token: Token) -> Bool {
  is_adverb(token) or token.word == :negation or is_modal(token)
}

// Says whether the tokens begin with a verb that has no subject or object. One that keeps or shares
// is likelier to be meant for the listener, as in "stay strong" and "enjoy".
fn is_lone_verb(tokens: [Token]) -> Bool {
  at = tokens.find_where(token => not may_precede_sequel(token)) else return false
  if tokens[at].word is not :verb(:grow | :shrink | :mend | :end) { return false }

  next = tokens[at + 1..].first_where(
    token => not (is_adverb(token) or is_particle(token) or token.word is :adjective(_) | :absence)
  ) else return true
  next.word is :link(_) | :exchange | :intention
    or is_preposition(next)
    or next.form == :preposition
    or next.cue == :resident
}
