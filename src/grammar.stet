// Reads the images in each clause. A clause pictures one thing, with what happens to it, and any
// number of qualities. Other things in the clause are only mentioned.
import ./clauses { Clause, find_main_verb }
import ./images { Event, Image, Owner, Person, Stance }
import ./trades { Action }
import ./vocabulary { Contents, Helper, Noun, Word }

// A noun in a clause.
type Mention {
  noun: Noun,
  owner: Owner,
  at: Size,
  is_aside: Bool = false,      // It follows a preposition, as in "with my coil".
  contents: Contents? = none,  // as in "the mud in your cistern"
}

// What holds for a whole clause, whatever it's about.
type Outline {
  words: [Word],
  verb_at: Size?,
  is_linked: Bool,  // It follows "and", "or" or a comma.
  is_negated: Bool,
  is_wish: Bool,
}

// What a clause may borrow from those before it.
type Context {
  subject: Mention? = none,       // what "it" refers to
  event: Event? = none,           // for the slack, in "cut your knot and your slack"
  dangling_verb: Action? = none,  // the first verb of "cut and splice your rope"
  is_negated: Bool = false,       // for the second verb of "I won't cut or shorten it"
  is_wish: Bool = false,          // for the root, in "may your vine grow and your root wither"
  doings: List<Image> = [],       // for the second verb of "may your root grow and die"
  are_doings_wished: Bool = false,
}

// Returns each different image in the clauses, in order.
pub fn read_clauses(clauses: [Clause]) -> List<Image> {
  var found = Set<Image>(), context = Context {}
  for clause in clauses { found.extend(read_clause(clause, edit context)) }

  found.keys()
}

fn read_clause(clause: Clause, edit context: Context) -> List<Image> {
  outline = Outline.new(clause, context)
  mentions = find_mentions(clause.words)
  subject = choose_subject(mentions, outline.verb_at)
    else resolve_pronoun(clause.words, outline.verb_at, context)

  var found = List<Image>()
  if subject is some(main) {
    found = context.read_subject(outline, main)
    found.append(picture_others(mentions, main))
  } else if context.find_sequel(outline) is some(verb_at) {
    found = context.read_sequel(clause, verb_at)
  } else {
    context.event = none
    context.dangling_verb = find_dangling_verb(outline)
  }

  context.is_negated = outline.is_negated
  context.is_wish = outline.is_wish
  found.append(picture_qualities(outline, subject is not none))
  found
}

fn Outline.new(clause: Clause, context: Context) -> Outline {
  from clause

  words = clause.words[..]
  verb_at = find_main_verb(words)
  is_linked = clause.link != :pause
  Outline {
    words,
    verb_at,
    is_linked,
    is_negated: has_negation(words) or (clause.link == :either and context.is_negated),
    is_wish: words.has(:intention)
      or (is_linked and context.is_wish and not is_statement(words, verb_at)),
  }
}

fn is_statement(words: [Word], verb_at: Size?) -> Bool {
  words.has(:copula) or (verb_at is none and words.has(:liking))
}

// Returns what happens to the subject and to any things listed with it, and keeps that for the next
// clause.
fn Context.read_subject(edit self, outline: Outline, subject: Mention) -> List<Image> {
  event = @event_for(outline, subject)
  var found: List<Image> = [picture(subject.noun, event)]
  found.append(picture_listed(outline.words, subject, event))

  var next = Context { subject, event }
  if is_doer(outline.words, subject, outline.verb_at) {
    next.doings = Set.of(found).keys()
    next.are_doings_wished = outline.is_wish
  }

  shares_object = outline.is_linked and outline.verb_at == 0 and subject.contents is none
  if shares_object and @dangling_verb is some(action) {
    found.insert(0, picture(subject.noun, Event { ..event, action, is_negated: @is_negated }))
  }

  self = next
  found
}

// Returns what the clause says happens to its subject, or else what the clause before said.
fn Context.event_for(self, outline: Outline, subject: Mention) -> Event {
  words = outline.words
  var event = read_event(words, subject, outline.verb_at, outline.is_negated)
  event.is_observation = words.has(:report) or (event.is_observation and not outline.is_wish)
  is_bare = event.action is none
    and not (event.is_observation or subject.is_aside or words.has(:unknown_verb))
  if outline.is_linked and is_bare and not has_negation(words) and @event is some(earlier) {
    event = Event {
      ..earlier,
      owner: if subject.owner == :unstated { earlier.owner } else { subject.owner },
    }
  }

  if event.action is some(action) {
    event.action = effect_through(words, subject, outline.verb_at, action)
  }

  event
}

// Mentions each other thing in the clause, except the whole that the subject is a part of.
fn picture_others(mentions: [Mention], subject: Mention) -> List<Image> {
  mentions.filter_map(other => {
    if other.at == subject.at or is_whole_of(other.noun, subject.noun) { return none }
    picture(other.noun, Event { owner: other.owner })
  })
}

// If a clause with no subject goes on with a wish for earlier things, returns where its verb is.
fn Context.find_sequel(self, outline: Outline) -> Size? {
  goes_on = outline.words.has(:sequel)
    and not @doings.is_empty()
    and (@are_doings_wished or outline.is_wish)
  if goes_on { outline.verb_at } else { none }
}

fn Context.read_sequel(edit self, clause: Clause, verb_at: Size) -> List<Image> {
  found = @doings.filter_map(earlier => picture_sequel(clause, verb_at, earlier))
  self = Context { subject: @subject, doings: copy found, are_doings_wished: true }
  found
}

// Returns the verb that ends a clause with no subject, since its object may be the next clause's.
fn find_dangling_verb(outline: Outline) -> Action? {
  words = outline.words
  some(:verb(action)) = words.last() else return none
  if outline.verb_at == words.size - 1 and not words.has(:preposition) { action } else { none }
}

fn picture_qualities(outline: Outline, has_subject: Bool) -> List<Image> {
  is_negated = outline.is_negated
  about: Person = if not has_subject and describes_speaker(outline.words) {
    :speaker
  } else {
    :unstated
  }

  outline.words.filter_map(word => match word {
    :quality(quality) => Image.quality(quality, Stance { is_negated, about })
    :listeners_quality(quality) => Image.quality(quality, Stance { is_negated, about: :listener })
    else => none
  })
}

// Says whether the thing comes before its verb, as in "may your root grow" or "may it shrivel".
fn is_doer(words: [Word], subject: Mention, verb_at: Size?) -> Bool {
  if subject.is_aside or subject.contents is not none { return false }
  if verb_at is some(at) { return subject.at < at }

  after = words[subject.at..]
  after.any(word => word is :intention | :copula)
    or (after.has(:unknown_verb) and not words[..subject.at].has(:unknown_verb))
}

// Returns what a lone verb does to the thing of an earlier image.
fn picture_sequel(clause: Clause, verb_at: Size, earlier: Image) -> Image? {
  (:figure(thing, before), :verb(verb)) = (earlier, clause.words[verb_at]) else return none
  described = described_action(clause.words[verb_at + 1..])
  action = if verb == :grow and described is some(:shrink | :end) { try described } else { verb }

  // One "never" serves "wither and die", but not "wither and always grow".
  may_carry = before.is_negated and not has_negation(clause.words) and clause.link != :pause
  is_negated = if may_carry and clause.link == :also {
    ((try before.action) is :shrink | :end) == (action is :shrink | :end)
  } else {
    may_carry or has_negation(clause.words)
  }

  :figure(thing, Event { action, owner: before.owner, is_negated })
}

// What happens to a thing's contents isn't what happens to the thing.
fn effect_through(words: [Word], subject: Mention, verb_at: Size?, action: Action) -> Action? {
  contents = subject.contents else return action
  if contents == :helping(subject.owner) and words.has(:holder(contents)) { return :share }
  if contents is :own_stuff | :helping(_) {
    return if action == :end { :shrink } else { action }
  }

  if action is :shrink | :end {
    return if contents == :trouble { :mend } else { none }
  }

  if contents == :part { return action }

  // "It" may be the thing, in "clear the mud from your cistern and fill it".
  if find_contents(words) is none or (action == :share and words.has(:together)) { return action }
  if contents == :trouble {
    return if action == :mend { action } else { none }
  }

  is_object = (verb_at is some(at) and at < subject.at) or find_helper(words) is not none
  if is_object { none } else { action }
}

// The rest of a list shares the event of its first thing, if that's what the clause is about.
fn picture_listed(words: [Word], subject: Mention, event: Event) -> List<Image> {
  is_shared = words.get(subject.at + 1) is some(:listed(_, _))
  words.filter_map(word => {
    :listed(noun, owner) = word else return none
    if not is_shared { return picture(noun, Event { owner }) }
    picture(noun, if owner == :unstated { event } else { Event { ..event, owner } })
  })
}

fn picture(noun: Noun, event: Event) -> Image {
  match noun {
    :thing(thing) => :figure(thing, event)
    :foreign(foreign) => :foreign(foreign)
  }
}

// "Why not share it?", "Won't you share it?" and "Isn't it down?" expect a yes, so they aren't
// negated.
fn has_negation(words: [Word]) -> Bool {
  known = List
    .filled_by(words.size, at => at)
    .filter(at => words[at] is not (:unknown | :unknown_verb | :plain(_)))
  var is_negated = false
  for order, at in known {
    if words[at] == :denial { is_negated = not is_negated }
    if words[at] is not (:negation | :absence) { continue }

    is_question =
      at == 1 and words[0] == :copula and words.get(2) is some(:pronoun | :article | :possessive(_))
    is_request = is_question
      or (known.get(order - 1) is some(before) and words[before] == :why)
      or (known.get(order + 1) is some(next) and is_subject(words[next..], next == at + 1))
    if not is_request { is_negated = not is_negated }
  }

  is_negated
}

// Says whether the words begin with a person who's a subject, as in "won't you" and "don't worry
// I'll". After an unknown verb it may be an object, as in "won't find me smooth" and "never told
// you it's rough".
fn is_subject(words: [Word], follows_negation: Bool) -> Bool {
  is_object = match words.get(1) {
    some(:quality(_) | :listeners_quality(_) | :things_quality | :article) => true
    some(:possessive(_) | :pronoun | :speaker | :listener | :noun(_)) => words[0] == :listener
    else => false
  }

  words[0] is :speaker | :listener and (follows_negation or not is_object)
}

// The speaker has to be the last one who "is" something, unlike in "I swear the deck is down".
fn describes_speaker(words: [Word]) -> Bool {
  speaker_at = words.find_last_where(word => word == :speaker) else return false
  copula_at = words.find_last_where(word => word == :copula) else return false
  between = words[min(speaker_at, copula_at)..copula_at]

  // One unknown word is likely to be an adverb, as in "I really am", and two a verb and a subject.
  has_other_subject = between.any(word => word is :pronoun | :article | :possessive(_))
    or between.count(word => word is :unknown | :plain(_)) > 1
  not has_other_subject and not words.any(word => word is :listener | :for_both | :intention)
}

fn find_mentions(words: [Word]) -> List<Mention> {
  var mentions = List<Mention>(), owner = Owner.unstated, is_aside = false
  var contents: Contents? = none
  for at, word in words {
    match word {
      :holder(held) => {
        contents = held
        is_aside = held == :unknown
      }
      :possessive(whose) => owner = whose
      :article => owner = :unstated
      :preposition | :source => is_aside = true
      :speaker | :listener | :intention => {
        owner = :unstated
        is_aside = false
      }
      :noun(noun) => {
        // It's "that knot of mine".
        if owner == :unstated and words[at + 1..] is [:of, :possessive(whose), ..] { owner = whose }
        mentions.push(Mention { noun, owner, at, is_aside, contents })
        owner = :unstated

        // The gulls are in both things, in "the gulls in the roots of your garden".
        if words.get(at + 1) is not some(:noun(_) | :of) { contents = none }
        is_aside = contents == :unknown
      }
      else => {}
    }
  }

  mentions
}

// Returns the noun that the clause is about. That's the verb's object, if it has one.
fn choose_subject(mentions: [Mention], verb_at: Size?) -> Mention? {
  first =
    try mentions.min_by(mention => (mention.is_aside, verb_at is some(at) and mention.at < at))

  // "Your rope's knot" and "a knot in your rope" are both about your knot.
  part = mentions.first_where(other => is_whole_of(first.noun, other.noun) and not other.is_aside)
    else first
  if part.owner == :unstated
      and mentions.first_where(other => is_whole_of(other.noun, part.noun)) is some(whole) {
    return Mention { ..part, owner: whole.owner }
  }

  part
}

fn is_whole_of(whole: Noun, part: Noun) -> Bool {
  (:thing(outer), :thing(inner)) = (whole, part) else return false
  outer.trade == inner.trade and outer.usual_role == :whole and inner.usual_role != :whole
}

// "It" is the last subject in "I'll cut it" and "it will shrink", but not in "it will save you".
fn resolve_pronoun(words: [Word], verb_at: Size?, context: Context) -> Mention? {
  at = try words.find(:pronoun)
  earlier = try context.subject
  is_acted_on = if verb_at is some(verb) {
    verb < at
      or not words[verb..].any(
        word => word is not (:verb(_)
          | :quality(_)
          | :listeners_quality(_)
          | :things_quality
          | :adjective(_))
      )
  } else {
    words.any(word => word is :adjective(_) | :helper(_) | :particle)
  }

  contents = find_contents(words) else earlier.contents
  if is_acted_on { Mention { ..earlier, at, is_aside: false, contents } } else { none }
}

fn find_contents(words: [Word]) -> Contents? {
  words.filter_map(word => if word is :holder(contents) { contents } else { none }).first()
}

fn read_event(words: [Word], subject: Mention, verb_at: Size?, is_negated: Bool) -> Event {
  var event = Event { owner: subject.owner, is_negated }
  helper = find_helper(words)
  if verb_at is some(at) {
    apply_verb(edit event, words[at..])
    is_prevented = words[..at].has(:helper(:stop)) or (helper == :keep and words[..at].has(:source))
    if is_prevented { event.is_negated = not is_negated }

    // To eat a loaf or hold a rope with somebody is to share it.
    if event.action is some(:shrink | :keep) and words.has(:together) { event.action = :share }
  } else if words.has(:absence) and described_action(words[subject.at..]) is none {
    event = Event { action: :end, owner: subject.owner }  // "No more knots."
  } else {
    event.action = implied_action(words, subject)
  }

  is_acted_on =
    helper is not none or (verb_at is some(at) and at < subject.at) or event.action == :share
  is_stated = words.any(word => word is :copula | :desire | :liking) or verb_at is not none
  event.is_observation = is_stated and not is_acted_on
  event
}

fn find_helper(words: [Word]) -> Helper? {
  words.filter_map(word => if word is :helper(helper) { helper } else { none }).last()
}

// Returns what happens in a clause that has no main verb, going by the surest sign first.
fn implied_action(words: [Word], subject: Mention) -> Action? {
  before = words[..subject.at]
  after = words[subject.at..]
  if words.has(:together) { return :share }
  if described_action(after) is some(action) { return action }
  if after.has(:particle) { return :end }
  if find_helper(words) is some(helper) { return helper.action }
  if before.has(:portion) or (before.has(:desire) and subject.owner != :unstated) { return :share }

  // "Big" only says which root, in "poison your big root".
  owner_at = before.find_last_where(word => word is :possessive(_))
  lead = if words.has(:unknown_verb) and owner_at is some(at) { before[..at] } else { before }
  if described_action(lead) is some(action) { return action }
  if before.has(:particle) { :end } else { none }
}

// Returns the action of the first word that describes one, as in "smaller" or "your broken rope".
fn described_action(words: [Word]) -> Action? {
  words
    .filter_map(word => if word is :verb(action) | :adjective(action) { action } else { none })
    .first()
}

// `words` begins with the verb.
fn apply_verb(edit event: Event, words: [Word]) {
  match words[0] {
    :verb(action) => event.action = action
    :grab if words.find(:verb(:share)) is some(at) and words.get(at + 1) == :of =>
      event.action = :share
    :grab => event.action = if event.owner == :mine { :share } else { :shrink }
    // To give a knot is to add to somebody's knots, but to give my knot is to share it.
    :give if event.owner == :unstated => {
      event.action = :grow
      event.owner = if words.has(:speaker) and not words.has(:listener) { :mine } else { :yours }
    }
    else => event.action = :share
  }
}
