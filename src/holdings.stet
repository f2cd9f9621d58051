// Finds what's in a thing when it's named after the thing, or is only called "it" or "them".
import ./tokens { is_trouble }
import ./vocabulary { Contents, Token }

// "Has mud in it" or "is full of gulls", after a thing.
data Holding { contents: Contents, head: Token, size: Size }

// Rewords "your cistern has a big hole" to say nothing of the cistern but that it holds a trouble.
pub fn mark_holdings(tokens: [Token]) -> List<Token> {
  var marked = List<Token>(), at = 0
  while at < tokens.size {
    token = tokens[at]
    rest = tokens[at + 1..]
    if token.word is :noun(:thing(_)) and read_holding(rest) is some(holding) {
      marked.append(holding.reworded(token, rest[..holding.size]))
      at += holding.size
    } else {
      marked.push(token)
    }

    at += 1
  }

  marked
}

fn Holding.reworded(self, thing: Token, phrase: [Token]) -> List<Token> {
  statement = [thing, Token { word: :copula }] + phrase.filter(token => token.word is :quality(_))
  absence = phrase.filter(token => token.word == :absence)
  holder: List<Token> = [Token { word: :holder(@contents) }]
  if @contents == :trouble { return holder + statement + absence }

  // A cistern that's full of rain is full, though one that's full of mud is no better for it.
  fullness: List<Token> = if phrase[0].cue == :having { [] } else { [phrase[1]] }

  // A later "it" can only be the thing, after "has thorns" or "has no future".
  may_be_it = @head.form != :with_s and absence.is_empty()
  if may_be_it { holder + statement + fullness } else { statement + fullness + [@head] }
}

fn read_holding(tokens: [Token]) -> Holding? {
  start = try find_object(tokens)
  size =
    tokens[start..].find_where(token => not may_be_in_holding(token)) else (tokens.size - start)
  head = try tokens[start..start + size].last()
  if tokens[start].form == :past { return none }  // "Your knot has bothered you."

  contents: Contents = if is_trouble(head) {
    :trouble
  } else if head.word == :unknown and head.cue is none {
    :unknown
  } else {
    return none
  }

  end = start + size
  has_place = tokens.get(end)?.cue == :within and tokens.get(end + 1)?.word == :pronoun
  Holding { contents, head, size: if has_place { end + 2 } else { end } }
}

// Returns the position after "has", "has got" or "is full of".
fn find_object(tokens: [Token]) -> Size? {
  match tokens {
    [has, got, ..] if has.cue == :having => if may_be_got(got) { 2 } else { 1 }
    [be, full, of, ..]
      if (be.word == :copula or be.cue == :bare_be)
        and full.word == :adjective(:grow)
        and of.word == :of => 3
    else => none
  }
}

// "Got" has no cue of its own. It's among the verbs that move things, for "I got water from", so
// any of those is passed over after "has".
fn may_be_got(token: Token) -> Bool { token.cue == :moving }

fn may_be_in_holding(token: Token) -> Bool {
  is_trouble(token)
    or token.word is :article | :adjective(_) | :quality(_) | :absence | :of
    or (token.word == :unknown and token.cue is none | some(:amount))
}

// "Rid your garden of weeds" names the thing first, and its trouble afterward.
pub fn mark_riddances(tokens: [Token]) -> List<Token> {
  var marked = List<Token>()
  for at, token in tokens {
    if token.word is :noun(:thing(_)) and tokens.get(at + 1)?.word == :of {
      named = tokens[at + 2..].first_where(
        other => other.word is not (:article | :adjective(_)) and other.cue != :filler
      )
      if named is some(other) and is_trouble(other) {
        marked.push(Token { word: :holder(:trouble) })
      }
    }

    marked.push(token)
  }

  marked
}

// "Them" isn't the cistern in "I love your cistern. If gulls come I'll chase them".
pub fn settle_them(tokens: [Token]) -> List<Token> {
  var settled = List<Token>(), is_one_thing = false, others: Contents? = none
  for at, token in tokens {
    // It's a verb in "the swarm bothers us".
    is_plural = token.form == :with_s and tokens.get(at - 1)?.word is not some(:noun(_))
    if token.word is :noun(_) {
      is_one_thing = token.form != :with_s
    } else if is_plural and is_trouble(token) {
      others = :trouble
    } else if is_plural and token.word == :unknown and token.cue is none {
      others = :unknown
    }

    match (token.cue == :them and is_one_thing, others) {
      (true, some(:trouble)) => settled.extend([Token { word: :holder(:trouble) }, token])
      (true, some(_)) => settled.push(Token { word: :unknown })
      else => settled.push(token)
    }
  }

  settled
}

// Makes "stop it" and "plug it" mend the thing, after "your cistern is leaking".
pub fn settle_leaks(tokens: [Token]) -> List<Token> {
  var settled = List<Token>(), is_leaking = false, is_leak_in_clause = false
  for at, token in tokens {
    if token.cue == :breach and tokens.get(at - 1)?.word is not some(:negation | :absence) {
      is_leaking = true
      is_leak_in_clause = true
    } else if token.word is :noun(_) {
      is_leaking = is_leak_in_clause
    } else if token.word is :link(_) {
      is_leak_in_clause = false
    }

    if is_leaking and stops_it(tokens[at..]) {
      // After the article of "a stop", a verb would only describe.
      if settled.last()?.word == :article { _ = settled.pop() }
      settled.push(Token { ..token, word: :verb(:mend) })
    } else {
      settled.push(token)
    }
  }

  settled
}

// Says whether the tokens begin with "plug it" or "stop to it", and not with "stop it growing".
fn stops_it(tokens: [Token]) -> Bool {
  verb = tokens[0]
  it_at = if tokens.get(1)?.cue == :into { 2 } else { 1 }
  next_at = it_at + if tokens.get(it_at + 1)?.word == :source { 2 } else { 1 }
  (verb.word == :helper(:stop) or (verb.word == :verb(:end) and verb.cue == :stopping))
    and tokens.get(it_at)?.word == :pronoun
    and tokens.get(next_at)?.word is not some(:verb(_))
}
