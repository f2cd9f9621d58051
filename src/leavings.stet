// Rewords "water leaving your cistern" as "your cistern shrinking".
import ./acts { holds_water }
import ./noun_phrases { find_thing }
import ./tokens { is_adverb, thing_in }
import ./trades { Thing }
import ./vocabulary { Token }

pub fn settle_leavings(tokens: [Token]) -> List<Token> {
  var settled = List<Token>(), at = 0
  while at < tokens.size {
    token = tokens[at]
    at += 1
    if token.cue != :leaving {
      settled.push(token)
      continue
    }

    start = if tokens.get(at)?.word == :source { at + 1 } else { at }
    if find_stuff(settled) is some(stuff_at)
        and find_thing(tokens[start..]) is some((holder, size))
        and is_own_stuff(settled[stuff_at], holder) {
      between = settled.split_off(stuff_at)
      settled.extend(tokens[start..start + size])
      settled.extend(between[1..])
      settled.push(Token { word: :verb(:shrink), form: token.form })
      at = start + size
    } else {
      settled.push(Token { ..token, cue: none })  // It's like any other unknown verb.
    }
  }

  settled
}

// If the tokens end as "the water will never" does, returns where the water or the thing is named.
fn find_stuff(tokens: [Token]) -> Size? {
  at = try tokens.find_last_where(
    token => token.word is not (:intention | :negation | :copula | :source) and not is_adverb(token)
  )
  if thing_in(tokens[at]) is none and tokens[at].cue != :water { return none }

  // It isn't the subject in "water the garden leaving your root alone".
  before = tokens[..at].last_where(
    token => token.word is not (:article | :adjective(_) | :quality(_) | :of)
      and token.cue != :amount
  )
  if before?.word is some(:possessive(_) | :verb(_) | :give | :grab) { none } else { at }
}

// There's no holder for "it".
fn is_own_stuff(stuff: Token, holder: Thing?) -> Bool {
  thing = holder else return stuff.cue == :water
  name = thing_in(stuff) else return holds_water(thing)
  name == thing or name == thing.trade.usual_thing(:whole)
}
