// What a listener makes of a remark: each image, its local meaning, and how that feels.
import ./harms { is_affliction, is_hurtful }
import ./images { Event, Image, Meaning, Sense, Stance }
import ./reader { find_images }
import ./topics { Idea }
import ./town { Town }
import ./trades { Action }

pub data Reading { image: Image, meaning: Meaning }

// Says whether an idea was only mentioned, as it is when the verb isn't a known one.
pub fn Reading.lacks_action(self) -> Bool { @meaning is :idea(_, event) and event.action is none }

pub fn hear(town: Town, remark: Str) -> List<Reading> {
  claim result.map(reading => reading.image) == find_images(remark)
  claim every reading in result { reading.meaning == town.follow(reading.image) }

  find_images(remark).map(image => Reading { image, meaning: town.follow(image) })
}

pub type Feeling =
  | pleased
  | hurt
  | worried    // The speaker seems to be the one who's harmed.
  | attentive  // It's understood, and neither good nor bad.
  | baffled    // It's only literal, and there's no such thing in sight.

pub fn feeling_about(meaning: Meaning) -> Feeling {
  // Every threat, refusal, insult and warning hurts, and nothing else does.
  claim (result == :hurt) == is_hurtful(meaning)

  // It always pleases to be promised less of an affliction, or more of anything else.
  claim if meaning is :idea(idea, Event { action: some(action), is_negated: false, .. }) {
    if action == (if is_affliction(idea) { Action.shrink } else { Action.grow }) {
      result == :pleased
    }
  }

  // To hear of safety or honesty pleases, and whatever has a local meaning is understood.
  claim if meaning is :sense(:safe | :honest, stance) and not stance.is_negated {
    result == :pleased
  }

  claim (result == :baffled) == (meaning == :only_literal)

  match meaning {
    :idea(idea, event) => feeling_about_idea(idea, event)
    :sense(sense, stance) => feeling_about_sense(sense, stance)
    :only_literal => :baffled
  }
}

fn feeling_about_idea(idea: Idea, event: Event) -> Feeling {
  action = event.action else return :attentive
  is_nuisance = idea.role == :nuisance
  is_confiding = is_nuisance and action == :share and event.owner == :mine
  is_haggling = idea == :prices and action == :shrink
  if is_confiding or is_haggling { return :attentive }

  if is_kind(action, is_nuisance) != event.is_negated { return :pleased }
  if event.is_observation { return :attentive }
  if event.owner == :mine and action != :share { :worried } else { :hurt }
}

table is_kind(action: Action, is_nuisance: Bool) -> Bool {
  :share or :mend | _     => true
  :grow or :keep  | false => true
  :shrink or :end | true  => true
  _               | _     => false
}

fn feeling_about_sense(sense: Sense, stance: Stance) -> Feeling {
  if (sense is :safe | :honest) != stance.is_negated { return :pleased }
  if stance.about == :speaker and sense is :safe | :dangerous { :worried } else { :hurt }
}
