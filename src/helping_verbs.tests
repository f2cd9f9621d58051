import ./fixtures { brief, expect_brief, spellings }
import ./trades { Action, Thing }

test "helping verbs" {
  expect brief("Stop your drip") == "end yours drip"
  expect brief("I'll stop your puddle growing") == "not grow yours puddle"
  expect brief("I'll keep your puddle from growing") == "not grow yours puddle"
  expect brief("Keep filling your barrel") == "grow yours barrel"
  expect brief("I'll make your knot smaller") == "shrink yours knot"
  expect brief("Let me help with your knot") == "mend yours knot"
}

test "what I'll watch or make things do is what happens to them, whatever the verb" {
  action = each(Action.all)
  seen = if action == :share { "" } else { "sees " }  // To share is never only observed.
  for at, verb in spellings(:verb(action)) {
    name = Thing.all[at % Thing.all.size].name
    expect_brief("I'll watch your {name} {verb}", "{action} yours {name}")
    expect_brief("Watch your poor {name} slowly {verb}", "{action} yours {name}")
    expect_brief("I won't watch your {name} be {verb}", "not {action} yours {name}")
    expect_brief("I watched your {name} {verb}", "{seen}{action} yours {name}")
    for helper in ["watch", "make", "help"] {
      expect_brief(
        "I'll {helper} your root and your coil {verb}",
        "{action} yours root, {action} yours coil",
      )
    }
  }
}

test "a helping verb acts by itself, beside words that can't be verbs" {
  (helper, action) = each(("make", "grow"), ("help", "mend"), ("watch", "keep"), ("stop", "end"))
  for rest in ",tonight,all night,during the night,for you,myself,like a friend,carefully".split(
    ','
  ) {
    expect brief("I'll {helper} your root {rest}") == "{action} yours root"
  }

  expect brief("I'll watch your root {each("closely", "overnight")}") == "keep yours root"
  expect brief("I'll keep your seed safe and your root healthy")
    == "keep yours seed, keep yours root"
}

expect brief("I'll make your root {each("sickly", "ill", "cold")}") == "yours root"
