import ./fixtures { sample_town, town_from_seed }
import ./images { Event, Stance }

test "an image is followed through the town's own metaphors" {
  town = sample_town()
  event = Event { action: :end, owner: :yours }
  expect town.follow(:figure(:knot, event)) == :idea(:waiting, event)
  expect town.follow(:figure(:crust, event)) == :idea(:debt, event)
  expect town.follow(:quality(:warm, Stance {})) == :sense(:deceitful, Stance {})
}

test "whatever no metaphor covers is only literal" {
  town = sample_town()
  expect town.follow(:figure(:swarm, Event {})) == :only_literal
  expect town.follow(:quality(:sweet, Stance {})) == :only_literal
  expect town.follow(:foreign(:heart)) == :only_literal
}

test "every seed gives one town, with three whole metaphors" (seed: Int) {
  town = town_from_seed(seed)
  expect town == town_from_seed(seed)
  expect Set.of(Thing.all.filter_map(thing => town.idea_of(thing))).size == 15
}

test "any trade may stand for any topic" {
  var pairs = Set<(Trade, Topic)>()
  for seed in 0..200 {
    for metaphor in town_from_seed(seed).metaphors { pairs.add((metaphor.trade, metaphor.topic)) }
  }

  expect pairs.size == 36
}
