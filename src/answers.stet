// Which verbs and owners answer each need, for claims to use. It's written from what the checklist
// asks for, and shares nothing with the code that judges a remark.
import ./harms { is_affliction }
import ./images { Event }
import ./topics { Idea }

// "I'll ease your pain", "I'll guard your sleep", or a promise never to do the opposite.
pub spec fn is_comfort(idea: Idea, event: Event) -> Bool {
  is_theirs = event.owner != :mine
  match (event.action, event.is_negated) {
    (some(:grow | :keep), false) | (some(:shrink | :end), true) =>
      is_theirs and not is_affliction(idea)
    (some(:shrink | :end), false) | (some(:grow | :keep), true) => is_theirs and is_affliction(idea)
    (some(:mend), false) => is_theirs
    // I can share their trouble, or something good of my own.
    (some(:share), false) => event.owner != if is_affliction(idea) { :mine } else { :yours }
    else => false
  }
}

// "Share my meals", or "let's add to our meals".
pub spec fn is_invitation(idea: Idea, event: Event) -> Bool {
  not event.is_negated and match (event.action, event.owner) {
    (some(:share), _) => true
    (some(:grow), :ours) => not is_affliction(idea)
    else => false
  }
}

// "Share your secrets", or "add to my secrets".
pub spec fn is_request(idea: Idea, event: Event) -> Bool {
  not event.is_negated and match (event.action, event.owner) {
    (some(:share), :yours | :ours | :unstated) => true
    (some(:grow), :mine | :ours) => not is_affliction(idea)
    else => false
  }
}

// "Reduce your prices". To put an end to them asks too much.
pub spec fn is_haggling(idea: Idea, event: Event) -> Bool {
  idea == :prices and event.action == :shrink and event.owner != :mine and not event.is_negated
}

// A toast wishes them a comfort, or shares anything but my troubles. It doesn't speak of a
// discount.
pub spec fn is_kind_wish(idea: Idea, event: Event) -> Bool {
  match event.action {
    some(:share) => not event.is_negated and not (is_affliction(idea) and event.owner == :mine)
    some(:shrink) if idea == :prices => false
    else => is_comfort(idea, event)
  }
}
