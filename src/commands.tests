import ./images { Quality }
import ./trades { Thing }

test "a remark that ends with the listener's name is speech" {
  line = each("See your puddle shrink, Hessa", "Visit my garden, Tobit")
  expect read_command(line) == :say(line)
}

test "a tab may follow say or ask" {
  expect read_command("say\tNever cut your coil") == :say("Never cut your coil")
  expect read_command("ask\tknot") == :ask("knot")
}

test "a line that pictures something is speech, whoever it's addressed to" {
  resident = each(Resident.all)
  pictures =
    Thing.all.map(thing => "my {thing.name}") + Quality.all.map(quality => "it's {quality.name}")
  for verb in "Go Visit See Talk".words() {
    for picture in pictures {
      line = "{verb} {picture}, {resident.called}!"
      expect read_command(line) == :say(line)
    }
  }
}

test "a line that only says where to go is a visit" {
  resident = each(Resident.all)
  for way in "go,go to,go down to,go back up to,go and see,talk to,visit".split(',') {
    expect read_command("{way} {resident.called}") == :visit(resident)
    expect read_command("{way} {resident.called} the {resident.job}") == :visit(resident)
  }
}

test "all that follows say or ask is passed on" (rest: Text) {
  gap = each(" ", "\t", " \t ", ", ")
  expect read_command("say{gap}a {rest} z") == :say("a {rest} z")
  expect read_command("ask{gap}a {rest} z") == :ask("a {rest} z")
}

test "a lesson ignores capitals and closing punctuation" {
  line = " Teach SWAB\tAs Mop{each("", ".", "?!", " !", ";", "…")}"
  expect read_command(line) == :teach("swab", "mop")
}

test "a taught word has 2 to 30 letters, a to z" {
  for word in ["ox", "z".repeat(30)] {
    expect read_command("teach {word} as mop") == :teach(word, "mop")
  }

  for word in ["x", "z".repeat(31), "sw4b", "café", "swab's", "mop-up", ".swab", "?"] {
    expect read_command("teach {word} as mop") == :teach_usage
  }
}

test "teach needs more than one more word" {
  expect read_command(each("teach", "Teach!", "teach swab", "Teach me .")) == :teach_usage
}

test "any other line that begins with teach is speech" {
  line = each(
    "Teach me to fill your cistern",
    "teach swab mop",
    "teach swab as",
    "teach swab as .",
    "teach swab like mop",
    "teach swab as mop up",
    "teach me swab as mop",
    "teacher",
  )
  expect read_command(line) == :say(line)
}

test "what does is only a question if it ends with mean" {
  expect read_command("What does a big knot mean?") == :ask("a big knot")
  expect read_command("What does mean?") == read_command("ask")
  line = each("What do you say to a sour deal?", "What does it mean to be down?", "What do")
  expect read_command(line) == :say(line)
}
