// Reads the verb and object that come before a place, and says what they do to the thing there.
import ./images { Owner }
import ./places { Place }
import ./stuff { is_own_stuff, stuff_in }
import ./tokens {
  is_clause_edge, is_determiner, is_known_verb, is_material, is_particle, is_trouble,
  may_continue_object, moves, thing_in,
}
import ./trades { Action, Thing }
import ./vocabulary { Contents, Cue, Token }

// What the last word of an object names.
pub type Head = thing | water | amount | breach | mess | unknown

// "Pour a little water": a verb and its object, which come before a place.
pub data Act {
  start: Size,
  verb: Token?,  // This is none for the gulls in "may the gulls on your cistern vanish".
  head: Head,
  things: Set<Thing>,  // all that the object names, as in "a loaf of bread"
  is_owned: Bool,
  is_away: Bool,               // as in "throw out the bread"
  is_absent: Bool,             // as in "no water"
  may_be_part: Bool,           // It's not a trouble or an idea, nor an "it" that could be one.
  is_passed_on: Bool = false,  // as in "and add it to"
  is_routed: Bool = false,     // It goes from one thing to another.
}

// What an act comes to, for the thing in its place. With no action, the grammar has to decide.
pub data Effect { contents: Contents, action: Action? = none }

// Returns what the act does to the thing, or none if the verb's object is an image of its own.
pub fn Act.effect_on(self, holder: Thing, place: Place) -> Effect? {
  if @things.any(thing => @is_owned or not is_own_stuff(:thing(thing), holder)) { return none }

  // The rope only describes in "clear the rope mites from", unlike in "may the rope slip from".
  if @head == :unknown and not @things.is_empty() and not @has_known_verb() { return none }

  // What comes later decides, in "make the leak in your pipe smaller".
  is_undecided = not @has_known_verb() or @verb?.word == :helper(:make)
  has_water = not @is_owned and is_own_stuff(:water, holder)
  match @head {
    :water if not has_water => Effect { contents: :unknown }
    :water if @opposes_flow(place) => Effect { contents: :unknown }
    :amount if @host_at(place) is some(host) => Effect { contents: :helping(host), action: :shrink }
    :thing | :water | :amount => Effect { contents: :own_stuff, action: try @change_to(place) }
    :breach | :mess if @cures(place) => Effect { contents: :trouble, action: :mend }
    :breach | :mess if is_undecided => Effect { contents: :trouble }
    :unknown if @kindness_to(place) is some(action) => Effect { contents: :part, action }
    :breach | :mess | :unknown => Effect { contents: :unknown }
  }
}

// Returns whose thing would be shared, if the act invites or asks somebody to take from it.
fn Act.host_at(self, place: Place) -> Owner? {
  is_from = place.direction == :out_of and not place.has_particle and not @is_away
  if is_from and not (@is_absent or @is_routed or @is_passed_on) { (try @verb).host } else { none }
}

// Returns what the verb does, if it adds, mends or shares an unknown object to, on or in the thing.
fn Act.kindness_to(self, place: Place) -> Action? {
  verb = try @verb
  if not @may_be_part or @is_away or place.direction is not some(:into | :within) { return none }

  match verb.word {
    :verb(:grow) if verb.cue == :putting => :grow
    :verb(:mend) => :mend
    :verb(:share) if not moves(verb) => :share  // To pour oil on an ember shares nothing.
    else => none
  }
}

fn Act.has_known_verb(self) -> Bool { @verb is some(verb) and is_known_verb(verb) }

// Says whether the verb works against the way that water goes, so that it mustn't land on the
// thing: "cut the water to your cistern", "make water from your puddle", or "no water from it".
fn Act.opposes_flow(self, place: Place) -> Bool {
  verb = @verb else return @is_absent and place.direction == :out_of and not place.has_particle
  if moves(verb) or verb.cue == :taking { return false }

  match place.direction {
    some(:into) => verb.word is :verb(:end | :keep) | :helper(:stop | :keep)
    some(:out_of) => verb.word is :verb(:grow) | :helper(:make | :stop)
    else => false
  }
}

// Returns what moving a thing's own stuff does to it, or none if the verb doesn't move it.
fn Act.change_to(self, place: Place) -> Action? {
  // "Let the water out" has no verb of its own.
  verb = @verb else Token { word: :unknown }

  // "I love the bread from your oven" takes nothing, so an unknown verb needs a particle.
  takes = verb.word is :verb(:shrink | :end) | :grab
    or moves(verb)
    or verb.cue is some(:taking | :amount)
    or (not is_known_verb(verb) and (place.has_particle or @is_away))

  // "Bring rope from your knot to your coil" moves it, but "lay a pipe from" and "cut the pipe
  // from" one thing to another don't.
  carries = @is_routed
    and (@head != :thing or verb.word is :give | :grab | :verb(:shrink) or verb.cue == :taking)
  match place.direction {
    some(:into | :within) if moves(verb) and not @is_away => :grow
    some(:into) if carries or @head == :water => :grow
    some(:out_of) if carries or takes => :shrink
    some(:out_of) if @head == :water and verb.word == :give => :share
    else => none
  }
}

// Says whether the verb stops, lessens or removes a trouble. To throw mud in a cistern or cut a
// hole in it does none of those.
fn Act.cures(self, place: Place) -> Bool {
  verb = @verb else return false
  removes = verb.word is :verb(:shrink | :end | :mend) | :grab | :helper(:stop | :help)
    or verb.cue == :taking
  match place.direction {
    some(:out_of) => removes or moves(verb) or verb.word is :verb(:keep) | :helper(:keep)
    some(:within) if @is_away => true
    some(:within) if moves(verb) => false
    some(:within) if @head == :breach =>
      verb.cue == :stopping or (removes and verb.cue is not some(:piercing | :taking))
    some(:within) => removes
    else => false
  }
}

// Reads what comes before a place: the last verb and its object, or else a subject.
pub fn read_act(lead: [Token], place: Place) -> Act? {
  if read_stuff_first(lead, place) is some(act) { return act }

  verb_at = find_verb(lead, place.direction)
  if verb_at is some(at) and read_object(lead[at + 1..], at, lead[at]) is some(act) {
    return if place.introducer == :other_word and not act.has_known_verb() { none } else { act }
  }

  // "The gulls will nibble at your loaf" acts on the loaf, and "will vanish from it" doesn't.
  last = try lead.last()
  is_acted_on = is_known_verb(last) and not is_material(last)
  is_leaving = last.word is :verb(:end) | :unknown and place.direction == :out_of
  if place.introducer == :other_word or (is_acted_on and not is_leaving) { return none }

  // A particle belongs to the verb in "may the breeze blow out", but not in "let the gulls off".
  start = try find_subject(lead)
  size = lead[start..].count(
    token => token.word is not (:article | :possessive(_) | :adjective(_) | :quality(_))
  )
  if place.introducer == :particle and size > 1 { return none }

  read_object(lead[start..], start, none)
}

// Says whether the object is one that may be a thing's own stuff.
pub fn Act.is_of_stuff(self) -> Bool { @head is :thing | :water | :amount }

// Reads what follows an earlier place, if it leaves that act's verb understood, as "and water" does
// in "take rope from your knot and water from your puddle".
pub fn Act.with_next_object(self, lead: [Token]) -> Act? {
  if lead.first()?.word is not some(:link(:also | :either)) { return none }

  object = lead[1..]
  if not object.all(
    token => is_material(token) or token.word is :noun(_) | :article | :adjective(_)
  ) {
    return none
  }

  act = try read_object(object, 0, @verb)
  if act.is_of_stuff() { act } else { none }
}

// "It" is the rope in "take rope from your knot and add it to your coil".
pub fn Act.with_next_verb(self, next: Act, lead: [Token]) -> Act {
  // Any other word might name something that "it" or "them" stands for.
  others = lead.filter(
    token => token.cue != :filler
      and token.word is not (:link(_) | :speaker | :intention | :negation)
  )
  if @is_of_stuff() and others is [verb, object] and verb == next.verb and object.word == :pronoun {
    Act { ..next, head: @head, things: copy @things, is_owned: @is_owned }
  } else {
    next
  }
}

// Reads "may the water drain" and "may rope be added", where what's moved comes before the verb.
fn read_stuff_first(lead: [Token], place: Place) -> Act? {
  verb = try lead.last()
  end = lead.size - if lead.get(lead.size - 2)?.cue == :bare_be { 2 } else { 1 }
  stuff = try lead.get(end - 1)
  start = if lead.get(end - 2)?.word == :article { end - 2 } else { end - 1 }
  if lead.get(start - 1)?.word != :intention or stuff_in(stuff) is none { return none }

  if is_material(verb) or verb.word is not (:verb(_) | :grab | :unknown) { return none }

  // It's the verb in "I'll water beans".
  if lead[start].cue == :water and not is_clause_edge(lead.get(start - 2)) { return none }

  act = try read_object(lead[start..end], start, verb)
  if act.change_to(place) is none { none } else { act }
}

// Returns where a phrase such as "the gulls" or "there are gulls" begins in the last clause.
fn find_subject(lead: [Token]) -> Size? {
  boundary = lead.find_last_where(token => token.word is :link(_) | :speaker | :listener)
  clause_start = if boundary is some(at) { at + 1 } else { 0 }
  if lead[clause_start..].find_where(token => token.cue == :letting) is some(at) {
    return clause_start + at + 1
  }

  offset = try lead[clause_start..].find_where(
    token => token.word is :article | :possessive(_) | :absence or token.cue == :there
  )
  clause_start + offset
}

// Returns none if there's no object, or if it has more things in it than "a loaf of bread" has.
fn read_object(object: [Token], start: Size, verb: Token?) -> Act? {
  phrase = first_phrase(object)
  things = phrase.filter_map(token => thing_in(token))
  if object.count(token => token.word is :noun(_)) != things.size { return none }

  Act {
    start,
    verb,
    head: try head_of(phrase),
    things: Set.of(things),
    is_owned: phrase.any(token => token.word is :possessive(_)),
    is_away: object.any(is_particle),
    is_absent: object.any(token => token.word == :absence),
    may_be_part: not object.any(token => is_trouble(token) or token.word is :plain(_) | :pronoun),
  }
}

// Returns the position of the verb that the last words belong to. What comes after one verb is its
// object, even if it looks like another, as in "pour water".
fn find_verb(lead: [Token], direction: Cue?) -> Size? {
  var found: Size? = none, has_noun = false, is_in_noun_phrase = false
  for at, token in lead {
    is_known = found is some(earlier) and is_known_verb(lead[earlier])
    is_over = match token.word {
      :link(:also | :either) =>
        has_noun or found == at - 1 or not continues_list(lead, at, direction)
      :link(:pause) => true
      :intention => has_noun or not is_known
      else => false
    }

    toward = if lead.get(at + 1) is some(after) { after.cue } else { direction }
    if is_over {
      found = none
      has_noun = false
    } else if (token.cue == :ending and toward == :into)
        or (not is_in_noun_phrase and begins_act(lead, at, found)) {
      found = at
      has_noun = false
    }

    has_noun = has_noun or token.word is :noun(_)
    is_in_noun_phrase = is_determiner(token)
      or token.word == :of
      or (is_in_noun_phrase and may_continue_object(token))
  }

  found
}

// Says whether a link joins two objects, as in "the holes and cracks in" or "gulls and mud from".
fn continues_list(lead: [Token], at: Size, direction: Cue?) -> Bool {
  (some(before), some(after)) = (lead.get(at - 1), lead.get(at + 1)) else return false
  (is_trouble(before) or direction == :out_of)
    and (is_material(after)
      or (after.word is :article | :adjective(_) | :unknown and not is_known_verb(after)))
}

fn begins_act(lead: [Token], at: Size, earlier: Size?) -> Bool {
  token = lead[at]
  verb_at = earlier
    else return is_known_verb(token)
      or (token.word is :unknown | :quality(_) and token.cue is none | some(:expecting))

  if not is_known_verb(token) or is_material(token) { return false }

  not is_known_verb(lead[verb_at])
    or lead[verb_at].word is :helper(_)
    or lead[at - 1].word is :intention | :speaker | :noun(_)
    or lead.get(at + 1)?.word == :of  // "Get rid of", or "take care of".
}

// Returns "some rope" out of "back some rope that I found". Of a list, it returns the last item,
// and of a bargain, what's asked for.
fn first_phrase(object: [Token]) -> List<Token> {
  var phrase = List<Token>(), is_new_item = false
  for token in object {
    if token.cue is some(:filler | :there) { continue }

    is_part =
      may_continue_object(token) or token.word is :noun(_) | :plain(_) | :pronoun | :portion | :of
    if is_new_item and (is_part or is_determiner(token)) { phrase.clear() }

    is_new_item = token.word is :link(_) | :exchange
    may_begin = phrase.is_empty() or phrase.last()?.word is some(:of | :portion)
    if is_part or (is_determiner(token) and may_begin) {
      phrase.push(token)
    } else if token.word is :desire | :liking or not (phrase.is_empty() or is_new_item) {
      break
    }
  }

  phrase
}

// Returns none if the phrase is no object, as in "cut straight through" and "take a peek in".
fn head_of(phrase: [Token]) -> Head? {
  // It's the bread in "keep the bread warm", and the weeds in "stop the weeds growing".
  nouns =
    phrase.filter(token => is_material(token) or token.word is not (:adjective(_) | :quality(_)))
  before_verbs = nouns.last_where(token => is_material(token) or token.word is not :verb(_))
  if before_verbs?.cue == :breach { return :breach }
  if before_verbs?.cue == :mess { return :mess }

  last = nouns.last() else try phrase.last_where(token => token.word is :quality(_))
  if last.word is :noun(_) { return :thing }
  if last.cue == :water { return :water }
  if phrase.last()?.cue == :amount
      and nouns.all(token => token.cue == :amount or token.word == :article) {
    return :amount
  }

  if last.word == :portion { none } else { :unknown }
}
