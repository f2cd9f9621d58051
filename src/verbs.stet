// Finds the unknown words that stand where a verb would, so that no other verb speaks for them.
import ./tokens {
  is_adverb, is_clause_edge, is_determiner, is_known_verb, may_be_unknown_verb, may_precede_noun,
}
import ./vocabulary { Token, Word }

pub fn begins_with_thing(tokens: [Token]) -> Bool {
  is_determiner(tokens.first()) and things_size(tokens) is not none
}

// If the tokens begin with things, as in "all your roots and that seed of yours", returns their
// size.
fn things_size(tokens: [Token]) -> Size? {
  var size: Size? = none, has_determiner = false
  for at, token in tokens {
    is_first = size is none and (token.word == :pronoun or token.cue == :water)
    is_owner = token.word is :possessive(_) and size == at - 1 and tokens[at - 1].word == :of
    if token.word is :noun(_) or is_first or is_owner {
      size = at + 1
      has_determiner = token.word is :possessive(_)
    } else if size == at and not has_determiner {
      if token.word is not (:link(:also | :either) | :of) and token.cue != :within { break }
    } else if is_determiner(token) and not has_determiner {
      has_determiner = true
    } else if not may_precede_noun(token, has_determiner) {
      break
    }
  }

  size
}

// A helping verb has no action of its own if another verb says what happens. So "make your root
// shrivel", "watch your root die" and "help poison your root" are read as if they had "let".
pub fn settle_helpers(tokens: [Token]) -> List<Token> {
  List.filled_by(tokens.size, at => {
    token = tokens[at]
    may_defer = token.word is :helper(_) or token.cue == :watching
    if not (may_defer and defers(token, tokens[at + 1..])) { return token }

    // "I watch" and "I watched" only observe.
    is_seen =
      token.cue == :watching and (token.form != :base or tokens.get(at - 1)?.word == :speaker)
    Token { word: if is_seen { :unknown } else { :intention } }
  })
}

fn defers(helper: Token, rest: [Token]) -> Bool {
  if things_size(rest) is some(size) { return gives_way(helper, rest[size..]) }

  // The verb is a known one in "watch the gulls eat your root".
  if is_determiner(rest.first()) and helper.word is not :helper(:keep | :stop) {
    end = 1 + (rest[1..].find_where(token => not may_precede_noun(token, true)) else return false)
    return end > 2 and rest[end - 1].word is :verb(_) and begins_with_thing(rest[end..])
  }

  start = if rest.first()?.word is some(:listener | :speaker) { 1 } else { 0 }
  at = start + (find_next_verb(helper, rest[start..]) else return false)
  may_follow(helper, rest[at]) and begins_with_thing(rest[at + 1..])
}

// Says whether what follows the helper's things is what happens to them.
fn gives_way(helper: Token, rest: [Token]) -> Bool {
  verb = rest[(find_next_verb(helper, rest) else 0)..].first() else return false
  match helper.word {
    :helper(:keep) => false                     // "Keep your root going" still keeps it.
    :helper(:stop) => may_follow(helper, verb)  // It negates a known verb.
    // What's made "sickly" isn't made bigger.
    :helper(:make) if rest[0].form == :with_ly and rest[0].cue is none => true
    else => verb.form != :with_s and (verb.word is :verb(_) or may_be_unknown_verb(verb))
  }
}

// Says whether this may be an unknown verb, in the form that the helper takes.
fn may_follow(helper: Token, verb: Token) -> Bool {
  may_be_unknown_verb(verb)
    and (verb.form == :with_ing or helper.word is not :helper(:keep | :stop))
}

fn find_next_verb(helper: Token, tokens: [Token]) -> Size? {
  tokens.find_where(token => match token.word {
    :source => helper.word != :helper(:stop)
    :intention if token.cue == :into => helper.word != :helper(:help)
    :negation => false
    :copula => token.form != :with_ing
    else => not is_adverb(token) and token.cue != :bare_be
  })
}

// Where a word stands in its clause.
type Position = opening | in_phrase | after_thing | beyond

// Returns the words, with :unknown_verb after each that may be the verb of its clause's thing.
pub fn mark_unknown_verbs(tokens: [Token]) -> List<Word> {
  var words = List<Word>(), position = Position.opening

  // An object has no verb after it, so there's none in "keep your seed safe and your root healthy".
  var is_object = false
  for at, token in tokens {
    words.push(token.word)
    is_in_place = match position {
      :opening => true
      :in_phrase => is_determiner(tokens.get(at + 1))
      :after_thing => not is_object or token.form is :with_s | :past
      :beyond => false
    }

    // "Be" is a verb of its own in "let your root be".
    is_bare_be = token.cue == :bare_be and is_clause_edge(tokens.get(at + 1))
    if is_in_place and (may_be_unknown_verb(token) or is_bare_be) { words.push(:unknown_verb) }

    if token.word is :link(:pause) | :helper(:make)
        or (token.word == :intention and token.cue != :into) {
      is_object = false
    } else if is_known_verb(token) and position != :in_phrase {
      is_object = position == :opening
    }

    position = next_position(position, token)
  }

  words
}

fn next_position(position: Position, token: Token) -> Position {
  match (position, token.word) {
    (_, :link(_)) => :opening
    (:opening | :in_phrase | :after_thing, :noun(_) | :pronoun) => :after_thing
    (:after_thing, :intention | :negation) => :after_thing
    (:after_thing, _) if is_adverb(token) => :after_thing
    (:after_thing | :beyond, _) => :beyond
    (_, :article | :possessive(_) | :adjective(_)) => :in_phrase
    (_, :speaker | :listener | :intention) => :opening
    else => position
  }
}
