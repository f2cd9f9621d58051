// What a phrase literally pictures, and the shape of what it may mean.
import ./topics { Idea }
import ./trades { Action, Thing }

// Whose it is, from the speaker's side.
pub type Owner = mine | yours | ours | unstated

// What happens to a thing or an idea. It crosses a metaphor unchanged.
pub data Event {
  action: Action? = none,  // This is none if the thing is only mentioned.
  owner: Owner = :unstated,
  is_negated: Bool = false,
  is_observation: Bool = false,  // "Your knot is big" reports something, and wishes it on nobody.
}

// Qualities come in opposite pairs.
pub type Quality = down | up | warm | cold | wet | dry | smooth | rough | sweet | sour

pub table opposite(quality: Quality) -> Quality {
  :down   => :up
  :up     => :down
  :warm   => :cold
  :cold   => :warm
  :wet    => :dry
  :dry    => :wet
  :smooth => :rough
  :rough  => :smooth
  :sweet  => :sour
  :sour   => :sweet
}

// What a quality may stand for.
pub type Sense = safe | dangerous | honest | deceitful

// Who a quality is said of. If that's unstated, honesty is the speaker's and safety the listener's.
pub type Person = speaker | listener | unstated

// How a quality is applied.
pub data Stance { is_negated: Bool = false, about: Person = :unstated }

// Things that are figurative where the visitor comes from, and never in Underside.
pub type Foreign =
  | heart
  | ice
  | bridge
  | road
  | door
  | storm
  | cloud
  | sun
  | star
  | shoulder
  | chin
  | burden
  | hatchet
  | river
  | wall
  | boat

pub type Image = figure(Thing, Event) | quality(Quality, Stance) | foreign(Foreign)

pub type Meaning = idea(Idea, Event) | sense(Sense, Stance) | only_literal
