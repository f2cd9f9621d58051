// One metaphor: a trade laid over a topic, so that parts which play the same role stand for each
// other.
import ./topics { Idea, Topic }
import ./trades { Role, Thing, Trade }

// How one town practices a trade. In some, knots jam the pulleys and slack is what you work with.
// In others it's the other way round, so a visitor has to ask.
pub data Customs { swaps_everyday_and_nuisance: Bool = false, swaps_origin_and_store: Bool = false }

// Turns a usual role into the local one, and a local role into the usual one.
pub fn Customs.swap(self, role: Role) -> Role {
  match role {
    :everyday if @swaps_everyday_and_nuisance => :nuisance
    :nuisance if @swaps_everyday_and_nuisance => :everyday
    :origin if @swaps_origin_and_store => :store
    :store if @swaps_origin_and_store => :origin
    else => role
  }
}

pub data Metaphor { trade: Trade, topic: Topic, customs: Customs = Customs {} }

pub fn Metaphor.idea_of(self, thing: Thing) -> Idea {
  require thing.trade == @trade

  @topic.idea(@customs.swap(thing.usual_role))
}

pub fn Metaphor.thing_for(self, idea: Idea) -> Thing {
  require idea.topic == @topic

  @trade.usual_thing(@customs.swap(idea.role))
}

pub proof fn every_idea_has_its_own_thing(metaphor: Metaphor, idea: Idea) {
  require idea.topic == metaphor.topic

  claim metaphor.idea_of(metaphor.thing_for(idea)) == idea
}

test "time may be a rope" {
  usual = Metaphor { trade: :rope, topic: :time }
  expect usual.idea_of(:rope) == :time
  expect usual.idea_of(:knot) == :waiting
  expect usual.idea_of(:coil) == :memories

  unusual = Metaphor { ..usual, customs: Customs { swaps_everyday_and_nuisance: true } }
  expect unusual.idea_of(:knot) == :today
  expect unusual.thing_for(:waiting) == :slack
  expect unusual.idea_of(:coil) == :memories
}
