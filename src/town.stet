// One game's metaphors. All that's heard goes through `follow`, and all idioms come from `express`.
// Neither is told who is speaking or what has been said before.
import random
import ./images { Image, Meaning, Quality, Sense, opposite }
import ./metaphors { Customs, Metaphor }
import ./topics { Idea, Topic }
import ./trades { Role, Thing, Trade }

pub data Town { metaphors: [Metaphor; 3], honest_quality: Quality }
  where are_separate(metaphors[0], metaphors[1])
    and are_separate(metaphors[0], metaphors[2])
    and are_separate(metaphors[1], metaphors[2])
    and honest_quality is not (:down | :up)

fn are_separate(a: Metaphor, b: Metaphor) -> Bool { a.trade != b.trade and a.topic != b.topic }

pub fn Town.generate(edit rng: random.Rng) -> Town {
  trades = rng.sample(Trade.all, 3)
  topics = rng.sample(Topic.all, 3)
  qualities = Quality.all.filter(quality => quality is not (:down | :up))

  Town {
    metaphors: [
      Metaphor { trade: trades[0], topic: topics[0], customs: draw_customs(edit rng) },
      Metaphor { trade: trades[1], topic: topics[1], customs: draw_customs(edit rng) },
      Metaphor { trade: trades[2], topic: topics[2], customs: draw_customs(edit rng) },
    ],
    honest_quality: qualities[rng.below(qualities.size)],
  }
}

fn draw_customs(edit rng: random.Rng) -> Customs {
  Customs { swaps_everyday_and_nuisance: rng.chance(0.5), swaps_origin_and_store: rng.chance(0.5) }
}

pub fn Town.metaphor_from(self, trade: Trade) -> Metaphor? {
  @metaphors.first_where(metaphor => metaphor.trade == trade)
}

pub fn Town.metaphor_for(self, topic: Topic) -> Metaphor? {
  @metaphors.first_where(metaphor => metaphor.topic == topic)
}

// Returns the part that a thing literally plays here.
pub fn Town.role_of(self, thing: Thing) -> Role {
  // What you learn by asking about a thing is true of the idea that it stands for.
  claim if @idea_of(thing) is some(idea) { idea.role == result }

  metaphor = @metaphor_from(thing.trade) else return thing.usual_role
  metaphor.customs.swap(thing.usual_role)
}

pub fn Town.idea_of(self, thing: Thing) -> Idea? {
  @metaphor_from(thing.trade).map(metaphor => metaphor.idea_of(thing))
}

pub fn Town.thing_for(self, idea: Idea) -> Thing? {
  @metaphor_for(idea.topic).map(metaphor => metaphor.thing_for(idea))
}

pub fn Town.quality_for(self, sense: Sense) -> Quality {
  match sense {
    :safe => :down
    :dangerous => :up
    :honest => @honest_quality
    :deceitful => opposite(@honest_quality)
  }
}

pub fn Town.sense_of(self, quality: Quality) -> Sense? {
  // Down, and nothing else, is safe. Up, and nothing else, is dangerous.
  claim (result == :safe) == (quality == :down)
  claim (result == :dangerous) == (quality == :up)

  Sense.all.first_where(sense => @quality_for(sense) == quality)
}

// Returns what an image means here.
pub fn Town.follow(self, image: Image) -> Meaning {
  claim never panics

  // Down is safe and up is dangerous, in every town.
  claim if image is :quality(:down, stance) { result == :sense(:safe, stance) }
  claim if image is :quality(:up, stance) { result == :sense(:dangerous, stance) }

  // A quality that's said of somebody means something about that person.
  claim if image is :quality(_, said) and result is :sense(_, meant) { meant == said }

  match image {
    :figure(thing, event) => if @idea_of(thing) is some(idea) {
      :idea(idea, event)
    } else {
      :only_literal
    }
    :quality(quality, stance) => if @sense_of(quality) is some(sense) {
      :sense(sense, stance)
    } else {
      :only_literal
    }
    :foreign(_) => :only_literal
  }
}

// Returns the image that a resident would use, or none if the town has no metaphor for it.
pub fn Town.express(self, meaning: Meaning) -> Image? {
  claim never panics

  // Anything at all about one of the town's topics can be said, and is understood as it was meant.
  claim if meaning is :idea(idea, _) {
    (result is not none) == @metaphors.any(metaphor => metaphor.topic == idea.topic)
  }

  claim if meaning is :sense(_, _) { result is not none }
  claim if result is some(image) { @follow(image) == meaning }

  match meaning {
    :idea(idea, event) => :figure(try @thing_for(idea), event)
    :sense(sense, stance) => :quality(@quality_for(sense), stance)
    :only_literal => none
  }
}

pub proof fn no_two_things_share_a_meaning(town: Town, a: Thing, b: Thing) {
  require town.idea_of(a) is not none and town.idea_of(a) == town.idea_of(b)

  claim a == b
}
