// Finds the qualities that are said of the listener, as in "you are rough" or "your word is rough".
import ./images { Owner }
import ./tokens {
  is_clause_edge, is_known_verb, is_modal, is_person_or_possessive, is_preposition, is_quality,
  is_so, may_be_noun,
}
import ./vocabulary { Link, Token, Word }

// Who or what a coming "is" would be about.
type Subject = listener | listeners_thing | speaker | other

// How far the words so far are about the listener.
type Focus =
  | elsewhere
  | named      // "You will be", or "I find you". This is enough for any quality but down and up.
  | described  // "You are", or "your offer is".

type Thread {
  subject: Subject = :other,
  focus: Focus = :elsewhere,
  has_thing: Bool = false,
  is_speaker_described: Bool = false,  // "I am", or "my offer is".
  is_speaker_we: Bool = false,
  phrase_owner: Owner = :unstated,  // This is yours in "thank you for your rough offer".
  is_receiving: Bool = false,       // as in "you'll get" and "you can count on"
  is_added_phrase: Bool = false,    // It's "a good one", after "you are a baker".
  is_asked_for: Bool = false,       // as in "give me" and "I want a"
}

pub fn attribute_qualities(tokens: [Token]) -> List<Token> {
  var marked = List<Token>(), thread = Thread {}
  var unclaimed = List<Size>()  // where the qualities are whose person may be still to come
  for at, token in tokens {
    if token.word is :noun(_) or is_person_or_possessive(token) {
      if claims_earlier_quality(tokens, at) {
        for earlier in unclaimed {
          if marked[earlier].word is :quality(quality) {
            marked[earlier].word = :listeners_quality(quality)
          }
        }
      }

      unclaimed.clear()
    }

    match token.word {
      :quality(_) if token.is_wished => marked.push(Token { ..token, word: :things_quality })
      :quality(quality) => {
        is_theirs = if quality is :down | :up {
          thread.focus == :described
        } else {
          thread.is_listeners(tokens, at)
        }

        if quality is not (:down | :up) and not thread.is_speaker_described {
          unclaimed.push(marked.size)
        }

        marked.push(
          if is_theirs { Token { ..token, word: :listeners_quality(quality) } } else { token }
        )
        if quality is :down | :up and thread.is_speaker_we {
          marked.push(Token { word: :for_both })
        }
      }
      // "You sound so rough" and "I'm not so smooth" are each one clause.
      :link(_)
        if is_so(token)
          and (thread.focus != :elsewhere
            or tokens.get(at - 1)?.word is some(:negation | :copula | :intention))
          and is_quality(tokens.get(at + 1)) => {}
      :link(link) => {
        thread.pass_link(link, tokens, at)
        marked.push(token)
      }
      else => {
        thread.follow(tokens, at)
        marked.push(token)
      }
    }
  }

  marked
}

// Says whether the person here is the listener, and is who an earlier quality was said of.
fn claims_earlier_quality(tokens: [Token], at: Size) -> Bool {
  if tokens[at].word is not (:listener | :possessive(:yours)) { return false }

  names_their_thing =
    tokens[at].word != :listener and tokens.get(at + 1) is some(name) and may_be_noun(name)
  next = at + if names_their_thing { 2 } else { 1 }
  before = tokens.get(at - 1)

  // It's "what you are" or "how rough your offer is", but not "you are in luck" or "there you are".
  if is_copula(tokens.get(next)) {
    return is_clause_edge(tokens.get(next + 1)) and before?.cue is not some(:there | :filler)
  }

  is_clause_edge(tokens.get(next)) and match before?.word {
    some(:copula) => names_their_thing                  // "rough is your word"
    some(:of) => tokens[at].word != :listener           // "that rough offer of yours"
    some(:negation) => is_copula(tokens.get(at - 2))    // "rough, aren't you"
    some(:desire | :liking) => before?.cue == :wanting  // "a rough man like you"
    // "Rough is the word for you".
    some(:exchange) => is_copula(tokens.get(at - 4)) and is_quality(tokens.get(at - 5))
    else => false
  }
}

fn receives(token: Token) -> Bool { token.cue is some(:getting | :expecting) }

fn is_copula(token: Token?) -> Bool { token?.word == :copula }

// Says whether the quality here, which may stand for honesty, is said of the listener.
fn Thread.is_listeners(self, tokens: [Token], at: Size) -> Bool {
  // What comes from me is mine, even in "you've had a rough deal from me".
  giver = giver_of(tokens[at + 1..])
  is_from_me = giver == :speaker
  if @focus == :described {
    return not (is_from_me and tokens.get(at - 1)?.word == :article)
  }

  if is_from_me or @phrase_owner == :mine { return false }

  giver == :listener
    or @is_asked_for
    or @focus == :named
    or @phrase_owner == :yours
    or is_fronted(tokens, at)
}

// Returns the "me" of "deal from me", if the tokens begin with such a phrase.
fn giver_of(tokens: [Token]) -> Word? {
  end = try tokens.find_where(token => not may_be_noun(token))
  if tokens[end].word == :source { tokens.get(end + 1)?.word } else { none }
}

// Says whether the listener follows the quality, as in "how rough you are", "rough of you" and
// "a rough thing you said".
fn is_fronted(tokens: [Token], at: Size) -> Bool {
  has_noun = tokens.get(at - 1)?.word is some(:article | :negation)
    and tokens.get(at + 1)?.word is some(:unknown | :verb(_) | :plain(_))
  next = if has_noun { at + 2 } else { at + 1 }
  match tokens.get(next)?.word {
    some(:listener) if tokens.get(next + 1) is some(verb) => is_copula(verb)
      or (has_noun and verb.word is :unknown | :give | :helper(_) and not receives(verb))
    some(:of) => tokens.get(next + 1)?.word is some(:listener | :possessive(:yours))
    else => false
  }
}

// A link inside "give me a kind and rough deal" or "your kind but rough offer" doesn't change whose
// that is. The comma isn't inside "give me some moss, rough as a coin".
fn Thread.pass_link(edit self, link: Link, tokens: [Token], at: Size) {
  (cue, rest) = (tokens[at].cue, tokens[at + 1..])
  may_list = if cue == :comma { not @has_thing } else { link != :pause or cue == :but }
  has_object = rest.first()?.word == :unknown and rest.get(1)?.word == :article  // "and expect a"
  is_list = may_list and not has_object and is_verbless(rest)
  is_asked_for = is_list and @is_asked_for
  is_yours = is_list and @phrase_owner == :yours and cue != :comma
  is_and = is_list and cue == :but and tokens.get(at - 2)?.word == :article

  @cross(if is_and { :also } else { link }, rest)
  @is_asked_for = is_asked_for
  if is_yours { @phrase_owner = :yours }
}

// The listener is still being described in "you are kind and rough", until a clause has a subject
// or a verb of its own.
fn Thread.cross(edit self, link: Link, rest: [Token]) {
  (next, after_next) = (rest.get(0), rest.get(1))
  is_described = @focus == :described or (@focus == :named and @is_added_phrase)
  if is_described and next?.word is some(:link(_)) { return }  // The last of them decides.

  adds_phrase = is_described and is_verbless(rest)
  continues = next?.word
      is some(:quality(_) | :adjective(_) | :negation | :copula | :link(_) | :unknown)
    or (next?.word == :article
      and link != :pause
      and after_next?.word is some(:quality(_) | :negation))
    or (next?.word == :pronoun and @subject == :listeners_thing)
    or adds_phrase

  // A thing lets go of the listener, except before the "not" of "you sell rough rope, not smooth".
  is_let_go = @has_thing and next?.word != :negation
  is_held = is_described or (@focus == :named and link != :pause and not is_let_go)
  self = if continues and is_held {
    Thread {
      subject: @subject,
      focus: :named,
      is_added_phrase: adds_phrase and next?.word == :article,
    }
  } else {
    Thread {}
  }
}

// Says whether the first clause is only a phrase, such as "a rough one". With no object after it, a
// word such as "trader" or "offer" isn't taken for a verb.
fn is_verbless(tokens: [Token]) -> Bool {
  for at, token in tokens {
    if token.word is :link(_) { break }

    has_object =
      tokens.get(at + 1) is some(next) and (is_person_or_possessive(next) or next.word == :article)
    if token.word == :copula or is_modal(token) { return false }
    if (is_known_verb(token) or token.word == :desire) and has_object { return false }

    // "The deal sounds rough".
    if token.form == :with_s and token.cue != :filler and is_quality(tokens.get(at + 1)) {
      return false
    }
  }

  true
}

fn Thread.follow(edit self, tokens: [Token], at: Size) {
  token = tokens[at]
  @has_thing = @has_thing or token.word is :noun(_)
  if token.word == :speaker { @is_speaker_we = token.cue == :we }
  @phrase_owner = match token.word {
    // "You'll be my rough friend" is still about the listener.
    :possessive(owner) if owner == :yours or tokens.get(at - 1)?.cue != :bare_be => owner
    :adjective(_) | :negation | :unknown => @phrase_owner
    else => :unstated
  }

  // What's asked for ends at a person, or at "to" as in "give me a chance to be rough".
  @is_asked_for = asks_listener(tokens, at)
    or (@is_asked_for and not is_person_or_possessive(token) and token.cue != :into)

  // What the listener gets isn't their doing, so "you'll get a rough deal" is my oath.
  if @is_receiving and token.word == :article {
    self = Thread { has_thing: @has_thing }
    return
  }

  @is_receiving =
    (@subject == :listener and receives(token)) or (@is_receiving and is_preposition(token))

  if is_copula(token) {
    if @subject is :listener | :listeners_thing {
      @focus = :described
    } else if @subject == :speaker or @focus == :named {
      @focus = :elsewhere
    }

    @is_speaker_described = @subject == :speaker
  } else if subject_at(tokens, at) is some(subject) {
    @take_up(subject, token.word)
  }
}

// Says whether this is the last word of "give me", "I want a" or "I'd like a", or the "want" of "I
// want rougher terms".
fn asks_listener(tokens: [Token], at: Size) -> Bool {
  match tokens[at].word {
    :speaker => tokens.get(at - 1)?.cue == :supplying and tokens[at].cue == :object_form
    :article => is_my_want(tokens, at - 1)
    else => is_my_want(tokens, at)
      and is_quality(
        tokens[at + 1..].first_where(
          token => token.word is not (:adjective(_) | :unknown | :link(:also))
        )
      )
  }
}

fn is_my_want(tokens: [Token], at: Int) -> Bool {
  tokens.get(at)?.cue == :wanting
    and (tokens.get(at - 1)?.word == :speaker
      or (tokens.get(at - 2)?.word, tokens.get(at - 1)?.word) is (some(:speaker), some(:intention)))
}

fn Thread.take_up(edit self, subject: Subject, word: Word) {
  match subject {
    :listener | :listeners_thing => if @focus == :elsewhere { @focus = :named }
    // "You are my rough friend" is still about the listener.
    :speaker => if @focus == :named or word == :speaker { @focus = :elsewhere }
    // So is "your offer this morning is rough".
    :other => if @subject == :listeners_thing { return }
  }

  @subject = subject
}

// Returns the subject that begins here. There's none in "to you", "give you" or "tell you is".
fn subject_at(tokens: [Token], at: Size) -> Subject? {
  before = tokens.get(at - 1)
  after = tokens.get(at + 1)
  is_second_word = is_clause_edge(tokens.get(at - 2))
  is_object = before is some(token)
    // Not "the offer you made".
    and not (token.word is :give | :verb(_) and tokens.get(at - 2)?.word == :article)
    and (is_preposition(token)
      or token.word is :together | :give | :grab
      // Not "it's clear you are".
      or (token.word is :verb(_) and not is_copula(tokens.get(at - 2)))
      or (token.word == :exchange and not is_second_word))
  is_recipient = after?.cue == :singular_be
    or after?.word is some(:article | :possessive(_) | :pronoun | :of)
    or (before?.word == :intention and is_quality(after))

  match tokens[at].word {
    :listener if not is_object and not is_recipient => :listener
    :speaker if after?.cue != :singular_be and (not is_object or is_copula(after)) => :speaker
    :unknown if tokens[at].cue == :resident and not is_object and is_copula(after) => :listener
    :intention | :verb(_) if is_imperative_be(tokens, at) => :listener
    :possessive(:yours) if not is_object => :listeners_thing
    :possessive(:mine | :ours) if not is_object and before?.cue != :bare_be => :speaker
    :article | :pronoun if not is_object and before?.word != :of => :other
    else => none
  }
}

// "Be rough" and "don't be smooth" have the listener for their subject, and "to be rough" hasn't.
fn is_imperative_be(tokens: [Token], at: Size) -> Bool {
  before = tokens.get(at - 1)
  has_opener = before is some(opener) and (opener.word == :negation or is_modal(opener))
  start = if not has_opener {
    at
  } else if tokens.get(at - 2)?.cue == :bare_do {
    at - 2
  } else {
    at - 1
  }

  opening = tokens.get(start - 1)
  tokens[at].cue is some(:bare_be | :staying)
    and (opening?.word is none | some(:link(:pause)) or opening?.cue == :comma)
}
