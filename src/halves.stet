// Finds the verbs that only halve a thing, as "cut" does in "cut your wax in half".
import ./tokens { is_determiner, may_be_unknown_verb }
import ./vocabulary { Token }

pub fn mark_halves(tokens: [Token]) -> List<Token> {
  var marked = copy tokens
  var harms = List<Size>()  // where the clause's verbs are that would do away with a thing
  for at, token in tokens {
    next = tokens.get(at + 1)

    // One verb serves "your wax and your comb in half".
    is_list =
      token.word is :link(:also | :either) and (is_determiner(next) or next?.word is some(:noun(_)))
    if token.word is :link(_) | :intention | :copula and not is_list {
      harms.clear()
    } else if token.word == :verb(:end) {
      harms.push(at)
    } else if is_by_half(tokens[at..]) {
      for harm in harms { marked[harm].word = :verb(:shrink) }
      harms.clear()
    }
  }

  marked
}

// Says whether the tokens begin with "in half" or "by half", and not with "by half past two" or "in
// half of your garden".
fn is_by_half(tokens: [Token]) -> Bool {
  [preposition, half, ..] = tokens else return false
  is_of_something = tokens.get(2) is some(next)
    and (next.word is :of | :possessive(_) | :noun(_) or may_be_unknown_verb(next))
  preposition.word == :preposition
    and half.word == :portion
    and half.cue == :amount
    and not is_of_something
}
