// Takes out what interrupts a sentence, as in "I won't, I promise, cut your coil".
import ./tokens { is_clause_edge }
import ./vocabulary { Token }

pub fn drop_asides(tokens: [Token]) -> List<Token> {
  var kept = List<Token>(), at = 0
  while at < tokens.size {
    if aside_size(kept, tokens[at..]) is some(size) {
      at += size
    } else {
      kept.push(tokens[at])
      at += 1
    }
  }

  kept
}

// If `rest` begins with an aside, returns its size, with the marks on both sides.
fn aside_size(before: [Token], rest: [Token]) -> Size? {
  if not is_mark(rest[0]) { return none }

  // An image is never an aside.
  last = 1 + (try rest[1..].find_where(token => token.word is :link(_) | :noun(_) | :quality(_)))
  if not is_mark(rest[last]) { return none }

  next = try rest.get(last + 1)
  is_interrupted = match next.word {
    :copula | :desire | :liking | :intention if next.cue != :bare_be => ends_with_subject(before)
    :verb(_) | :give | :grab | :helper(_) | :adjective(_) | :quality(_) =>
      ends_with_auxiliary(before)
    else => false
  }

  if is_interrupted { last + 1 } else { none }
}

fn is_mark(token: Token) -> Bool { token.cue is some(:comma | :dash) }

// Says whether the last clause is only a subject so far, such as "you" or "your word".
fn ends_with_subject(tokens: [Token]) -> Bool {
  head_at = tokens.find_last_where(
    token => token.word is not (:noun(_) | :adjective(_) | :quality(_) | :unknown)
  ) else return false
  tokens[head_at].word is :speaker | :listener | :article | :possessive(_)
    and is_clause_edge(tokens.get(head_at - 1))
}

// "I will" and "I am not" are unfinished, unlike "please" and "fear not".
fn ends_with_auxiliary(tokens: [Token]) -> Bool {
  at = tokens.size - if tokens.last()?.word == :negation { 2 } else { 1 }
  tokens.get(at)?.word is some(:copula | :intention) and not is_clause_edge(tokens.get(at - 1))
}
