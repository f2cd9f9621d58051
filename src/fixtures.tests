// Towns for the tests.
import random
import ./metaphors { Customs, Metaphor }
import ./town { Town }

// Time is a rope, friendship is plumbing and money is bread, in which crumbs are the everyday
// thing. Cold is honest.
pub fn sample_town() -> Town {
  Town {
    metaphors: [
      Metaphor { trade: :rope, topic: :time },
      Metaphor { trade: :plumbing, topic: :friendship },
      Metaphor {
        trade: :baking,
        topic: :money,
        customs: Customs { swaps_everyday_and_nuisance: true },
      },
    ],
    honest_quality: :cold,
  }
}

pub fn town_from_seed(seed: Int) -> Town {
  var rng = random.new(seed)
  Town.generate(edit rng)
}
