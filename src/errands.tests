import ./fixtures { misheard }

test "in any town, a plea and its thanks are heard as they're meant" {
  topic = each(Topic.all)
  expect misheard(errand(topic, each(Purpose.all)).plea) == []
  expect misheard(thanks(topic)) == []
}

test "an errand keeps to its topic, and repeating its plea doesn't help" {
  topic = each(Topic.all)
  chosen = errand(topic, each(Purpose.all))
  expect chosen.plea.topic() == topic
  for need in chosen.needs {
    if need.idea() is some(idea) { expect idea.topic == topic }
    expect not need.is_met_by(chosen.plea.meaning())
  }
}
