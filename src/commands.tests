test "a remark that ends with the listener's name is speech" {
  line = each("See your puddle shrink, Hessa", "Visit my garden, Tobit")
  expect read_command(line) == :say(line)
}

test "a tab may follow say or ask" {
  expect read_command("say\tNever cut your coil") == :say("Never cut your coil")
  expect read_command("ask\tknot") == :ask("knot")
}
