// Reads phrases such as "add rope to your coil", where the image isn't of the verb's object.
//
// Such a phrase is reworded to act on the thing that holds the object, as if it were "thicken your
// coil". So the rest of the grammar treats it like any other.
import ./trades { Action, Thing }
import ./vocabulary { Cue, Token, Word }

// "Onto your big coil", as positions in a list of tokens.
type Place {
  start: Size,
  name_start: Size,  // The prepositions come before this, and the thing's name from here on.
  end: Size,
  direction: Cue?,
  has_particle: Bool,  // It has "off", "out" or "away".
  thing: Thing,
}

// What the last word of an object names.
type Head = thing | water | amount | unknown

// "Pour a little water": a verb and its object, which come before a place.
type Act {
  start: Size,
  verb: Token,
  head: Head,
  things: Set<Thing>,  // all that the object names, as in "a loaf of bread"
  is_owned: Bool,
  is_away: Bool,  // as in "throw out the bread"
}

pub fn settle_objects(tokens: [Token]) -> List<Word> {
  var words = List<Word>(), done = 0
  var act: Act? = none
  while find_place(tokens, done) is some(place) {
    lead = tokens[done..place.start]
    is_further_place = done > 0 and leads_on(lead, place)
    if not is_further_place { act = read_act(lead) }

    phrase = tokens[done..place.name_start]
    if act is some(current) and current.change_to(place) is some(action) {
      start = if is_further_place { 0 } else { current.start }
      words.append(words_of(phrase[..start]))
      if is_further_place { words.push(:link(:either)) }  // This link carries a negation on.
      words.push(:verb(action))
      words.append(words_of(phrase[start..]).filter(outlives_object))
      words.push(:holder(:own_stuff))
    } else {
      words.append(words_of(phrase))
    }

    words.append(words_of(tokens[place.name_start..place.end]))
    done = place.end
  }

  words + words_of(tokens[done..])
}

// One act serves both places in "from my barrel into your pipe", or "off my coil and off my spool".
fn leads_on(lead: [Token], place: Place) -> Bool {
  if lead.is_empty() { return place.direction is some(:into | :out_of) }

  lead.all(token => token.word is :link(:also | :either))
}

fn words_of(tokens: [Token]) -> List<Word> { tokens.map(token => token.word) }

// "Pour cold water" still has its quality, and "add no rope" its negation.
fn outlives_object(word: Word) -> Bool {
  word is :quality(_) | :negation | :absence | :together | :speaker | :listener
}

// Returns what the act does to the thing, if it moves the thing's own stuff.
fn Act.change_to(self, place: Place) -> Action? {
  if not @is_stuff_of(place.thing) { return none }

  match place.direction {
    some(:into | :within) if @verb.cue == :moving and not @is_away => :grow
    some(:out_of) if @takes_from(place) => :shrink
    else => none
  }
}

// "I love the bread from your oven" takes nothing, so an unknown verb needs a particle.
fn Act.takes_from(self, place: Place) -> Bool {
  @verb.word is :verb(:shrink | :end) | :grab
    or @verb.cue is some(:moving | :taking | :amount)
    or (not is_verb(@verb) and (place.has_particle or @is_away))
}

fn Act.is_stuff_of(self, holder: Thing) -> Bool {
  whole = holder.trade.usual_thing(:whole)
  if @is_owned or @things.any(thing => thing != holder and thing != whole) { return false }

  match @head {
    :thing | :amount => true
    :water => holder.trade is :plumbing | :gardening
    :unknown => false
  }
}

// Returns the first place that begins at `from` or later.
fn find_place(tokens: [Token], from: Size) -> Place? {
  var start = from
  for at in from..tokens.size {
    if not is_preposition(tokens[at]) {
      start = at + 1
    } else if find_thing(tokens[at + 1..]) is some((thing, size)) {
      prepositions = tokens[start..at + 1]
      return Place {
        start,
        name_start: at + 1,
        end: at + 1 + size,
        direction: direction_of(prepositions),
        has_particle: prepositions.any(is_particle),
        thing,
      }
    }
  }

  none
}

fn is_preposition(token: Token) -> Bool { token.cue is some(:into | :within | :out_of) }

fn is_particle(token: Token) -> Bool { token.cue == :out_of and token.word != :source }

// "Out onto" leads in, and "from inside" leads out.
fn direction_of(prepositions: [Token]) -> Cue? {
  order: List<Cue> = [:into, :out_of, :within]
  order.first_where(cue => prepositions.any(token => token.cue == cue))
}

// If the tokens begin with a thing, as in "the top of your old coil", returns it and their count.
fn find_thing(tokens: [Token]) -> (Thing, Size)? {
  var has_begun = false, has_determiner = false
  for at, token in tokens {
    if is_preposition(token) { return none }
    if token.cue == :filler { continue }

    match token.word {
      :noun(:thing(thing)) => return (thing, at + 1)
      :article | :possessive(_) if not has_begun => has_determiner = true
      :verb(_) if has_determiner => {}
      :of | :adjective(_) | :quality(_) | :unknown => {}
      else => return none
    }

    has_begun = token.word != :of
  }

  none
}

// Reads the last verb before a place, if it has an object.
fn read_act(lead: [Token]) -> Act? {
  start = try find_verb(lead)
  object = lead[start + 1..]
  if object.any(token => token.word is :noun(:foreign(_))) { return none }

  Act {
    start,
    verb: lead[start],
    head: try head_of(first_phrase(object)),
    things: Set.of(object.filter_map(token => thing_in(token))),
    is_owned: object.any(token => token.word is :possessive(_)),
    is_away: object.any(is_particle),
  }
}

fn thing_in(token: Token) -> Thing? {
  if token.word is :noun(:thing(thing)) { thing } else { none }
}

// Returns the position of the verb that the last words belong to. What comes after one verb is its
// object, even if it looks like another, as in "pour water".
fn find_verb(lead: [Token]) -> Size? {
  var found: Size? = none, has_noun = false, is_in_noun_phrase = false
  for at, token in lead {
    is_known = found is some(earlier) and is_verb(lead[earlier])
    if token.word is :link(_) or (token.word == :intention and (has_noun or not is_known)) {
      found = none
      has_noun = false
    } else if not is_in_noun_phrase and begins_act(lead, at, found) {
      found = at
      has_noun = false
    }

    has_noun = has_noun or token.word is :noun(_)
    is_in_noun_phrase =
      token.word is :article | :possessive(_) | :of or (is_in_noun_phrase and can_describe(token))
  }

  found
}

fn begins_act(lead: [Token], at: Size, earlier: Size?) -> Bool {
  token = lead[at]
  verb_at = earlier
    else return is_verb(token) or (token.word is :unknown | :quality(_) and token.cue is none)

  if not is_verb(token) or token.cue is some(:water | :amount) { return false }

  not is_verb(lead[verb_at])
    or lead[verb_at].word is :helper(_)
    or lead[at - 1].word is :intention | :speaker | :noun(_)
    or lead.get(at + 1)?.word == :of  // "Get rid of", or "take care of".
}

// Says whether the game knows this as a verb.
fn is_verb(token: Token) -> Bool {
  token.word is :verb(_) | :give | :grab | :helper(_) or token.cue is some(:moving | :taking)
}

fn can_describe(token: Token) -> Bool {
  not is_preposition(token)
    and token.word is :verb(_) | :give | :grab | :adjective(_) | :quality(_) | :unknown
}

// Returns "some rope" out of "back some rope that I found".
fn first_phrase(object: [Token]) -> List<Token> {
  var phrase = List<Token>()
  for token in object {
    if token.cue == :filler { continue }

    is_determiner = token.word is :article | :possessive(_)
    may_begin = phrase.is_empty() or phrase.last()?.word == :of
    is_part = can_describe(token) or token.word is :noun(_) | :plain(_) | :pronoun | :portion | :of
    if is_part or (is_determiner and may_begin) {
      phrase.push(token)
    } else if not phrase.is_empty() {
      break
    }
  }

  phrase
}

fn head_of(phrase: [Token]) -> Head? {
  last = try phrase.last()
  if last.word is :noun(_) { return :thing }
  if last.cue == :water { return :water }

  is_amount = last.cue == :amount
    and phrase.all(token => token.cue == :amount or token.word is :article | :adjective(_))
  if is_amount { :amount } else { :unknown }
}
