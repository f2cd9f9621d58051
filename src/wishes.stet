// Finds the qualities that are wished on a thing or promised for it, as in "may your cistern never
// run dry" and "I'll warm your oven". They say nothing of anybody's honesty.
import ./tokens {
  is_clause_edge, is_determiner, is_known_verb, is_modal, is_noun_or_water, is_particle,
  is_preposition, is_so, is_speaker_or_listener, may_be_unknown_noun,
}
import ./vocabulary { Link, Token }

// Whether a clause states something. After "I hope" or "until", not even "is" does.
type Mood = statement | plan | hope

// How the thing came up that a coming quality would be said of.
type Bearer =
  | subject   // "May your cistern run"
  | pronoun   // "May it run"
  | object    // "I'll keep your cistern"
  | trailing  // "I'll keep your cistern full and". Only a bare quality is still about it.

// What a clause has had so far.
type Scope {
  mood: Mood = :statement,
  has_subject: Bool = false,        // A verb after "you" or a thing is no command.
  has_other_subject: Bool = false,  // as in "my price for the rope"
  bearer: Bearer? = none,
  phrase_start: Size? = none,     // where the noun phrase that's being read began
  waiting: List<Size> = [],       // where the qualities are whose thing may be still to come
  is_far_reaching: Bool = false,  // They may wait past a phrase: "add a rough loop to your coil".
}

pub fn mark_wishes(tokens: [Token]) -> List<Token> {
  var marked = copy tokens, scope = Scope {}, has_named_thing = false
  for at, token in tokens {
    if token.word is :link(link) {
      scope.cross(link, tokens, at)
    } else if is_noun_or_water(token) or (has_named_thing and refers_back(tokens, at)) {
      has_named_thing = true

      // The plan comes later in "your dry cistern will fill".
      if scope.mood != :statement or tokens.get(at + 1)?.word == :intention {
        for earlier in scope.waiting { marked[earlier].is_wished = true }
      }

      scope.take_up_thing(tokens, at)
    } else if token.word is :quality(quality) and quality is not (:down | :up) {
      is_command = is_clause_edge(tokens.get(at - 1))
        and tokens.get(at + 1)?.word is some(:article | :possessive(_) | :pronoun)
      if is_command { scope.plan() }

      marked[at].is_wished = scope.mood != :statement and scope.bears_quality(tokens, at)
      scope.waiting.push(at)
    } else if not scope.only_describes(token) {
      scope.follow_mood(tokens, at)
      scope.follow_bearer(tokens, at)
      scope.follow_waiting(token, tokens.get(at - 1))
      scope.phrase_start = if is_determiner(token) or token.word == :exchange { at } else { none }
    }
  }

  marked
}

fn is_description(token: Token?) -> Bool { token?.word is some(:quality(_) | :adjective(_)) }

// "It" is a thing that was named, but not in an oath such as "I promise you it will be".
fn refers_back(tokens: [Token], at: Size) -> Bool {
  is_vouched_for = tokens.get(at - 1) is some(before)
    and (is_speaker_or_listener(before) or (before.cue == :supplying and not is_known_verb(before)))
  tokens[at].word == :pronoun and not is_vouched_for
}

fn Scope.only_describes(self, token: Token) -> Bool {
  is_description(token)
    or token.word == :negation
    or token.cue == :filler
    or (@phrase_start is not none and may_be_unknown_noun(token))
}

fn Scope.plan(edit self) {
  if @mood == :statement { @mood = :plan }
}

fn Scope.take_up_thing(edit self, tokens: [Token], at: Size) {
  has_verb = tokens.get(at + 1) is some(next)
    and (may_be_unknown_noun(next) or next.word is :intention | :negation | :copula)
  if has_verb {
    @bearer = if tokens[at].word == :pronoun { :pronoun } else { :subject }
  } else if @bearer != :subject {
    @bearer = :object
  }

  if @phrase_start is some(start) and is_clause_edge(tokens.get(start - 1)) {
    @has_other_subject = false
  }

  @has_subject = true
  @phrase_start = none
  @waiting.clear()
}

// Says whether the quality here is an earlier thing's. It isn't in "I'll mend your rope at a rough
// price", "it will be a rough deal" or "your rope will grow on my rough word".
fn Scope.bears_quality(self, tokens: [Token], at: Size) -> Bool {
  bearer = @bearer else return false
  start = @phrase_start else return true
  has_own_noun = tokens.get(at + 1) is some(next)
    and (may_be_unknown_noun(next) or next.cue == :supplying)
    and next.cue is not some(:amount | :filler)
  not has_own_noun or (bearer == :subject and tokens[start].word is not :possessive(_))
}

fn Scope.follow_mood(edit self, tokens: [Token], at: Size) {
  token = tokens[at]
  if token.cue is some(:hoping | :wishing) {
    @mood = :hope
  } else if token.cue is some(:singular_be | :plural_be) {
    if @mood == :plan { @mood = :statement }
  } else if token.word == :intention
      or (token.word == :desire and token.cue == :wanting)
      or (is_known_verb(token) and not @has_subject) {
    @plan()
  } else if is_speaker_or_listener(token) and is_clause_edge(tokens.get(at - 1)) {
    @mood = :statement
  }

  @has_subject = @has_subject or token.word is :listener | :possessive(:yours)
}

fn Scope.follow_bearer(edit self, tokens: [Token], at: Size) {
  token = tokens[at]
  if is_determiner(token) and is_clause_edge(tokens.get(at - 1)) {
    @bearer = none
    @has_other_subject = token.word != :article
  } else if @has_other_subject and (token.word == :copula or is_modal(token)) {
    @bearer = none
    @has_other_subject = false
  } else if is_speaker_or_listener(token) or @bearer == :trailing {
    @bearer = none
  }
}

fn Scope.follow_waiting(edit self, token: Token, before: Token?) {
  // The quality may be a verb, as in "warm your oven" and "dry out the puddle".
  leads_to_object = (is_determiner(token) or is_particle(token))
    and before is some(verb)
    and (verb.word is :quality(_) or is_particle(verb))
  turns_away = is_speaker_or_listener(token)
    or token.word == :exchange
    or (is_known_verb(token) and before?.cue == :into)
  if not (leads_to_object or (@is_far_reaching and not turns_away)) { @waiting.clear() }
  if not @waiting.is_empty() { return }

  // What follows "be", "you", "give" or a verb such as "strike" may be somebody's dealings.
  if token.word is :article | :speaker | :exchange or is_preposition(token) { return }
  @is_far_reaching = (token.word == :intention or is_known_verb(token))
    and token.cue is not some(:bare_be | :staying | :supplying | :getting)
}

// The thing is still meant in "may it be full and never dry", but not in "may it grow, cold as can
// be". The mood goes on in "I'll fill it so it stays wet".
fn Scope.cross(edit self, link: Link, tokens: [Token], at: Size) {
  (before, cue, next) = (tokens.get(at - 1), tokens[at].cue, tokens.get(at + 1))
  if is_so(tokens[at]) and is_description(next) { return }  // "so wet"

  if link == :pause and (cue != :but or is_determiner(next)) {
    is_aim = @mood != :statement and (is_so(tokens[at]) or cue == :until)
    self = Scope { mood: if is_aim { :hope } else { :statement } }
    return
  }

  // One noun serves "a warm, sweet loaf", and one object "warm and fill your oven".
  if before?.word is some(:quality(_))
      and next is some(word)
      and (is_description(word) or may_be_unknown_noun(word)) {
    if @bearer == :object and @phrase_start is none { @bearer = :trailing }
    return
  }

  is_dropped = cue == :comma
    and not is_description(before)
    and next?.word is not some(:negation | :link(_) | :verb(_))
  bearer: Bearer? = if @bearer == :object { :trailing } else { @bearer }
  self = Scope { mood: @mood, bearer: if is_dropped { none } else { bearer } }
}
