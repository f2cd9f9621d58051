import ./fixtures { sample_town }

fn feelings(remark: Str) -> List<Feeling> {
  hear(sample_town(), remark).map(reading => feeling_about(reading.meaning))
}

test "one literal act is kind or cruel, by what the thing stands for" {
  expect feelings("I'll cut your knot") == [:pleased]
  expect feelings("I'll cut your coil") == [:hurt]
  expect feelings("I'll thicken your crust") == [:hurt]
  expect feelings("I'll fill your crock") == [:pleased]
}

test "negation, owners and observations" {
  expect feelings("I'll never cut your coil") == [:pleased]
  expect feelings("I won't share my rope") == [:hurt]
  expect feelings("I'll cut my coil") == [:worried]
  expect feelings("Your knot is huge") == [:attentive]
  expect feelings("I'll share my puddle") == [:attentive]
  expect feelings("Shrink your crumbs") == [:attentive]
}

test "idioms from home go astray" {
  expect feelings("I'm feeling down") == [:pleased]
  expect feelings("I'm feeling up") == [:worried]
  expect feelings("Things are looking up") == [:hurt]
  expect feelings("I won't let you down") == [:hurt]
  expect feelings("Warm wishes") == [:hurt]
  expect feelings("Let's bury the hatchet") == [:baffled]
}

test "a contraction feels the same as the words that it stands for" {
  expect feelings("Your coil isn't long") == [:attentive]
  expect feelings("Your knot's big") == [:attentive]
  expect feelings("Your coil won't grow") == [:hurt]
  expect feelings("I wouldnt cut your coil") == [:pleased]
}
