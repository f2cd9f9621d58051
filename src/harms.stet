// What it is to hurt a listener, for claims to use. It's written from the listener's side, and
// shares nothing with `feeling_about`, so that one slip can't change both.
import ./images { Event, Meaning, Sense, Stance }
import ./topics { Idea }

// These are named, and not looked up by role, so that the table of ideas is checked too.
pub spec fn is_affliction(idea: Idea) -> Bool {
  idea is :waiting | :quarrel | :debt | :grief | :confusion | :pain
}

pub spec fn is_hurtful(meaning: Meaning) -> Bool {
  match meaning {
    // To observe that something is bad wishes it on nobody.
    :idea(idea, event) =>
      not event.is_observation and (is_threat(idea, event) or is_refusal(idea, event))
    :sense(sense, stance) => is_distrust(sense, stance) or is_warning(sense, stance)
    :only_literal => false
  }
}

// "I'll worsen your pain", or "may our friendship end". Asking for lower prices is only haggling.
spec fn is_threat(idea: Idea, event: Event) -> Bool {
  if event.is_negated or event.owner == :mine { return false }

  match event.action {
    some(:grow | :keep) => is_affliction(idea)
    some(:shrink) => not is_affliction(idea) and idea != :prices
    some(:end) => not is_affliction(idea)
    some(:share | :mend) | none => false
  }
}

// "I won't ease your pain", or "I won't share my meals". I may keep my own troubles to myself.
spec fn is_refusal(idea: Idea, event: Event) -> Bool {
  if not event.is_negated { return false }

  is_theirs = event.owner != :mine
  match event.action {
    some(:grow | :keep) => is_theirs and not is_affliction(idea)
    some(:shrink | :end) => is_theirs and is_affliction(idea)
    some(:mend) => is_theirs
    some(:share) => is_theirs or not is_affliction(idea)
    none => false
  }
}

// "You are deceitful", or "I am not honest". It hurts whoever it's said of.
spec fn is_distrust(sense: Sense, stance: Stance) -> Bool {
  (sense, stance.is_negated) is (:deceitful, false) | (:honest, true)
}

// "You are in danger", or "it isn't safe". If it's the speaker's danger, it only worries.
spec fn is_warning(sense: Sense, stance: Stance) -> Bool {
  stance.about != :speaker and (sense, stance.is_negated) is (:dangerous, false) | (:safe, true)
}
