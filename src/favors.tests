import ./fixtures { misheard, sample_town, town_from_seed }
import ./hearing { hear }

test "a town has six different favors, two of each kind" (seed: Int) {
  var rng = random.new(seed)
  favors = choose_favors(town_from_seed(seed), edit rng)
  expect Set.of(favors.map(favor => favor.errand.story)).size == 6
  expect favors.count(favor => favor.errand.needs.has(:safety)) == 2
  expect favors.count(favor => favor.errand.needs.has(:sincerity)) == 2
  expect favors[0].errand.needs.all(need => need is :comfort(_))
}

test "needs are met over several remarks, and a blunder between them costs nothing" {
  town = sample_town()
  var favor = Favor { errand: errand(:time, :console), thanks: thanks(:time) }
  _ = favor.hear(hear(town, "I'll fill your spool"))
  expect favor.checklist("Odo")[1..]
    == ["- [ ] Offer to shorten Odo's waiting", "- [x] Offer to add to Odo's future"]
  expect favor.hear(hear(town, "I'll undo your knot and cut your rope")) == :upset
  expect favor.unmet() == [:comfort(:waiting)]
  _ = favor.hear(hear(town, "I'll undo your knot"))
  expect favor.is_done()
  expect favor.conclusion(town, "Odo").ends_with(`"Thank you. May you always lash your rope."`)
}

test "what's said at the toast is heard as it's meant" {
  toast = farewell_toast(sample_town(), [])
  expect misheard(toast.errand.plea) == [] and misheard(toast.thanks) == []
}
