// A helping verb has no action of its own if another verb says what happens. So "make your root
// shrivel", "watch your root die" and "help poison your root" are read as if they had "let".
import ./noun_phrases { begins_with_thing, things_size }
import ./tokens { is_adverb, is_determiner, is_to, may_be_unknown_verb, may_precede_noun }
import ./vocabulary { Token }

pub fn settle_helpers(tokens: [Token]) -> List<Token> {
  List.filled_by(tokens.size, at => {
    token = tokens[at]
    may_defer = token.word is :helper(_) or token.cue == :watching
    if not (may_defer and defers(token, tokens[at + 1..])) { return token }

    // "I watch" and "I watched" only observe.
    is_seen =
      token.cue == :watching and (token.form != :base or tokens.get(at - 1)?.word == :speaker)
    Token { word: if is_seen { :unknown } else { :intention } }
  })
}

fn defers(helper: Token, rest: [Token]) -> Bool {
  if things_size(rest) is some(size) { return gives_way(helper, rest[size..]) }

  // The verb is a known one in "watch the gulls eat your root".
  if is_determiner(rest.first()) and helper.word is not :helper(:keep | :stop) {
    end = 1 + (rest[1..].find_where(token => not may_precede_noun(token, true)) else return false)
    return end > 2 and rest[end - 1].word is :verb(_) and begins_with_thing(rest[end..])
  }

  start = if rest.first()?.word is some(:listener | :speaker) { 1 } else { 0 }
  at = start + (find_next_verb(helper, rest[start..]) else return false)
  may_follow(helper, rest[at]) and begins_with_thing(rest[at + 1..])
}

// Says whether what follows the helper's things is what happens to them.
fn gives_way(helper: Token, rest: [Token]) -> Bool {
  verb = rest[(find_next_verb(helper, rest) else 0)..].first() else return false
  match helper.word {
    :helper(:keep) => false                     // "Keep your root going" still keeps it.
    :helper(:stop) => may_follow(helper, verb)  // It negates a known verb.
    // What's made "sickly" isn't made bigger.
    :helper(:make) if rest[0].form == :with_ly and rest[0].cue is none => true
    else => verb.form != :with_s and (verb.word is :verb(_) or may_be_unknown_verb(verb))
  }
}

// Says whether this may be an unknown verb, in the form that the helper takes.
fn may_follow(helper: Token, verb: Token) -> Bool {
  may_be_unknown_verb(verb)
    and (verb.form == :with_ing or helper.word is not :helper(:keep | :stop))
}

fn find_next_verb(helper: Token, tokens: [Token]) -> Size? {
  tokens.find_where(token => match token.word {
    :source => helper.word != :helper(:stop)
    :intention if is_to(token) => helper.word != :helper(:help)
    :negation => false
    :copula => token.form != :with_ing
    else => not is_adverb(token) and token.cue != :bare_be
  })
}
