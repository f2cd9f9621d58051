// Finds the phrases that say where something is or goes, such as "onto your coil".
import ./noun_phrases { find_thing }
import ./tokens { is_determiner, is_particle, is_preposition }
import ./trades { Thing }
import ./vocabulary { Cue, Token }

// "Onto your big coil", as positions in a list of tokens.
pub data Place {
  start: Size,
  name_start: Size,  // The prepositions come before this, and the thing's name from here on.
  end: Size,
  introducer: Introducer,
  direction: Cue?,
  has_particle: Bool,  // It has "off", "out" or "away".
  thing: Thing?,       // This is none for "it".
}

// What introduces a place. Only a preposition is sure to: there's none in "blow out your candle".
pub type Introducer =
  | preposition
  | particle
  | other_word  // as in "the gulls infesting your cistern"

// Returns the first place that begins at `from` or later.
pub fn find_place(tokens: [Token], from: Size) -> Place? {
  var start = from
  for at in from..tokens.size {
    if introducer_at(tokens, at) is some(introducer)
        and find_thing(tokens[at + 1..]) is some((thing, size)) {
      prepositions = tokens[start..at + 1]
      return Place {
        start,
        name_start: at + 1,
        end: at + 1 + size,
        introducer,
        direction: direction_of(prepositions),
        has_particle: prepositions.any(is_particle),
        thing,
      }
    }

    if not is_preposition(tokens[at]) { start = at + 1 }
  }

  none
}

// Returns how the token may introduce a place.
fn introducer_at(tokens: [Token], at: Size) -> Introducer? {
  token = tokens[at]
  after = tokens.get(at + 1)
  if is_particle(token) and after?.word != :of { return :particle }
  if is_preposition(token) { return :preposition }

  may_be_one = (token.word is :quality(_)
      or (token.word == :unknown and token.cue is none | some(:expecting)))
    and is_determiner(after)
    and tokens.get(at - 1)?.word is not some(:article | :possessive(_) | :adjective(_))
  if may_be_one { :other_word } else { none }
}

// "Out onto" leads in, and "from inside" leads out.
fn direction_of(prepositions: [Token]) -> Cue? {
  order: List<Cue> = [:into, :out_of, :within]
  order.first_where(cue => prepositions.any(token => token.cue == cue))
}
