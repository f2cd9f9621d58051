// Reads phrases such as "add rope to your coil", where the image isn't of the verb's object.
//
// Where the game can tell what happens to the thing that holds the object, the phrase is reworded
// to say so, as if it were "thicken your coil". The rest of the grammar then treats it like any
// other. Either way the thing is marked with its contents, so that no verb lands on it by mistake.
import ./acts { Act, Effect, read_act }
import ./holdings { mark_holdings, mark_riddances, settle_leaks, settle_them }
import ./leavings { settle_leavings }
import ./places { Place, find_place }
import ./tokens {
  is_clause_edge, is_determiner, is_known_verb, is_material, is_particle, may_be_unknown_verb,
  thing_in,
}
import ./trades { Thing }
import ./vocabulary { Token }

pub fn settle_objects(line: [Token]) -> List<Token> {
  // These come first, since they use up words that would pass for an act or a place, such as the
  // "leaving" of "water leaving your cistern" and the "in it" of "has mud in it".
  var tokens = settle_leavings(line)
  tokens = mark_water(tokens)
  tokens = mark_holdings(tokens)
  tokens = mark_riddances(tokens)

  tokens = settle_places(tokens)

  // These only concern an "it" or a "them" that no act has used up.
  tokens = settle_them(tokens)
  settle_leaks(tokens)
}

// Rewords each act that comes before a place, to say what it does to the thing there.
fn settle_places(tokens: [Token]) -> List<Token> {
  var settled = List<Token>(), done = 0, searched = 0
  var act: Act? = none, last_named: Thing? = none
  var previous: Place? = none, upcoming = find_place(tokens, 0)
  while upcoming is some(place) {
    next = find_place(tokens, place.end)
    lead = tokens[done..place.start]
    continued = if act is some(earlier) {
      carry_on(earlier, previous, lead, place, tokens.get(place.end))
    } else {
      none
    }

    is_further_place = continued is not none
    act = continued else begin_act(act, lead, place, next, tokens)

    if act is some(current) {
      phrase = tokens[done..place.name_start]
      start = if is_further_place { 0 } else { current.start }
      holder = place.thing else last_thing(phrase[..start]) else last_named
      if holder is some(thing) and current.effect_on(thing, place) is some(effect) {
        settled.extend(phrase[..start])

        // This link carries a negation on from the place before.
        if is_further_place and effect.action is not none {
          settled.push(Token { word: :link(:either) })
        }

        settled.append(reword(phrase[start..], effect))
      } else {
        settled.extend(phrase)
      }

      settled.extend(tokens[place.name_start..place.end])
      done = place.end
    } else {
      // This may be the next place's object, as in "cut off some rope from your coil".
      settled.extend(tokens[done..searched])
      done = searched
    }

    last_named = last_thing(tokens[searched..place.end]) else last_named
    searched = place.end
    previous = place
    upcoming = next
  }

  settled.extend(tokens[done..])
  settled
}

fn last_thing(tokens: [Token]) -> Thing? { tokens.filter_map(thing_in).last() }

// "Water" is a verb that makes a thing bigger, but not in "water from", "drain water in" or "water
// escaping your".
fn mark_water(tokens: [Token]) -> List<Token> {
  List.filled_by(tokens.size, at => {
    token = tokens[at]
    if token.cue != :water { return token }

    direction = tokens[at + 1..].first_where(next => next.cue != :filler)?.cue
    is_drained = direction == :within and tokens.get(at - 1)?.word is some(:verb(:shrink | :end))
    has_verb = tokens.get(at + 1) is some(verb)
      and (verb.word == :unknown or verb.form == :with_ing)
      and may_be_unknown_verb(verb)
      and is_determiner(tokens.get(at + 2))
    if direction == :out_of or is_drained or has_verb {
      Token { ..token, word: :unknown }
    } else {
      token
    }
  })
}

// Returns the earlier act, if its verb serves this place too. `after` follows the place.
fn carry_on(earlier: Act, previous: Place?, lead: [Token], place: Place, after: Token?) -> Act? {
  if leads_on(earlier, previous, lead, place) { return earlier }

  // The bread has a verb of its own in "put rope on your coil and the bread in your oven will
  // burn".
  is_parallel = (place.direction == :out_of) == (previous?.direction == :out_of)
    and place.direction is not none
    and is_clause_edge(after)
  if is_parallel and earlier.is_of_stuff() { earlier.with_next_object(lead) } else { none }
}

fn begin_act(earlier: Act?, lead: [Token], place: Place, next: Place?, tokens: [Token]) -> Act? {
  act = Act {
    ..try read_act(lead, place),
    is_routed: is_route(place, next),
    is_passed_on: next is some(other)
      and other.direction is some(:into | :within)
      and tokens[other.start - 1].word == :pronoun,
  }

  if earlier is some(last) { last.with_next_verb(act, lead) } else { act }
}

// One act serves both places in "from my barrel into your pipe", or "off my coil and off my spool".
fn leads_on(act: Act, previous: Place?, lead: [Token], place: Place) -> Bool {
  if not lead.is_empty() {
    return lead.all(token => token.word is :link(:also | :either))
  }

  // The garden gets the water in "pour water from my barrel on", but not "scoop water from the
  // barrel in".
  place.direction is some(:into | :out_of)
    or (place.direction == :within and previous?.direction == :out_of and act.verb?.cue == :putting)
}

// Says whether these are the ends of "from your puddle to your cistern", in either order.
fn is_route(place: Place, next: Place?) -> Bool {
  next is some(other)
    and other.start == place.end
    and (place.direction, other.direction) is (some(:out_of), some(:into))
      | (some(:into), some(:out_of))
}

// `phrase` runs from the start of an act to the name of the thing.
fn reword(phrase: [Token], effect: Effect) -> List<Token> {
  holder: List<Token> = [Token { word: :holder(effect.contents) }]
  action = effect.action else {
    // "A little water" and "the rope mites that are here" mustn't say what happens, or be an image.
    others = phrase.filter(
      token => not is_part_of_object(token)
        and not (is_known_verb(phrase[0]) and token.word == :copula)
    )
    return others + holder
  }

  // "Pour cold water" still has its quality, and "add no rope" its negation.
  kept = phrase.filter(
    token => token.word is :quality(_) | :negation | :absence | :together | :speaker | :listener
  )
  [Token { word: :verb(action), form: phrase[0].form }] + kept + holder
}

fn is_part_of_object(token: Token) -> Bool {
  if token.word is :quality(_) { return false }  // "A drop" is an amount, but it's still down.

  is_material(token) or (token.word is :adjective(_) | :noun(_) and not is_particle(token))
}
