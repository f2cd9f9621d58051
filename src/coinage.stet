// Tells new expressions from the town's stock ones. That decides what's admired, and never what's
// understood.
import ./gossip { Scene }
import ./images { Meaning }
import ./sayings { Saying }
import ./topics { Idea }
import ./trades { Action }

// What an expression comes to, whatever its wording, so a synonym doesn't make it new.
pub data Gist { idea: Idea, action: Action }

pub fn gist_of(meaning: Meaning) -> Gist? {
  :idea(idea, event) = meaning else return none
  Gist { idea, action: try event.action }
}

pub type Phrasebook {
  pub readonly in_use: Set<Gist>,
  pub readonly coined: Set<Text> = Set(),  // the player's remarks that had something new in them
}

pub fn Phrasebook.new(stock: [Saying]) -> Phrasebook {
  claim every gist in result.in_use { stock.any(saying => gist_of(saying.meaning()) == gist) }

  Phrasebook { in_use: Set.of(stock.filter_map(saying => gist_of(saying.meaning()))) }
}

// If the meaning is new, adds it, and returns a scene in which the town has taken it up.
pub fn Phrasebook.adopt(edit self, remark: Str, meaning: Meaning) -> Scene? {
  :idea(idea, event) = meaning else return none
  gist = try gist_of(meaning)
  if @in_use.has(gist) { return none }

  setting = imitators[@in_use.size % imitators.size]
  _ = @in_use.add(gist)
  _ = @coined.add(remark)
  frame = if event.is_negated { "As the visitor says, never _." } else { "As the visitor says, _." }
  Scene { setting, saying: Saying { frame, point: :idea(gist.action, event.owner, idea) } }
}

const imitators: List<Text> = [
  "Two children are skipping to a new rhyme.",
  "A porter tries out a new expression, and looks round to see who noticed.",
  "An old woman is stitching a new motto on a cushion.",
  "The mayor is rehearsing a speech.",
]
