// Rewords "water leaving your cistern" as "your cistern shrinking".
import ./noun_phrases { find_thing }
import ./stuff { Stuff, is_own_stuff, stuff_in }
import ./tokens { is_adverb }
import ./trades { Thing }
import ./vocabulary { Token }

pub fn settle_leavings(tokens: [Token]) -> List<Token> {
  var settled = List<Token>(), at = 0
  while at < tokens.size {
    token = tokens[at]
    at += 1
    if token.cue != :leaving {
      settled.push(token)
      continue
    }

    start = if tokens.get(at)?.word == :source { at + 1 } else { at }
    if find_stuff(settled) is some((stuff, stuff_at))
        and find_thing(tokens[start..]) is some((holder, size))
        and can_leave(stuff, holder) {
      between = settled.split_off(stuff_at)
      settled.extend(tokens[start..start + size])
      settled.extend(between[1..])
      settled.push(Token { word: :verb(:shrink), form: token.form })
      at = start + size
    } else {
      settled.push(Token { ..token, cue: none })  // It's like any other unknown verb.
    }
  }

  settled
}

// If the tokens end as "the water will never" does, returns the water or the thing, and its
// position.
fn find_stuff(tokens: [Token]) -> (Stuff, Size)? {
  at = try tokens.find_last_where(
    token => token.word is not (:intention | :negation | :copula | :source) and not is_adverb(token)
  )
  stuff = try stuff_in(tokens[at])

  // It isn't the subject in "water the garden leaving your root alone".
  before = tokens[..at].last_where(
    token => token.word is not (:article | :adjective(_) | :quality(_) | :of)
      and token.cue != :amount
  )
  if before?.word is some(:possessive(_) | :verb(_) | :give | :grab) { none } else { (stuff, at) }
}

// There's no holder for "it", which is taken to hold water.
fn can_leave(stuff: Stuff, holder: Thing?) -> Bool {
  if holder is some(thing) { is_own_stuff(stuff, thing) } else { stuff == :water }
}
