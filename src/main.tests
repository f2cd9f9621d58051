// These tests run the real main on a simulated machine.
import server/scenarios { becomes_true, run_command, start_command }

pub fn with_machine(scene: fn()) { scenarios.run(main, autostart: false, scene) }

test "each line is answered before the next is typed" with scenarios {
  with_machine(() => {
    process = start_command("--town 1")
    expect becomes_true(1s, () => process.stdout().contains("You could ask about"))
    process.type_text("go odo\nask pipe\n")
    expect becomes_true(1s, () => process.stdout().contains("Odo says, \"The pipe is the whole"))
    process.type_text("leave\n")
    expect process.wait_for_exit(1s) == 0
  })
}

test "a town that was chosen at random can be visited again" with scenarios {
  with_machine(() => {
    input = "ask knot\nask drip\nask seed\nask warm\nask dry\n"
    first = run_command("", input: input)
    number = first.stdout.words().get(5) else panic("the title has the town's number")
    expect first.exit_code == 0
    expect run_command("--town {number.trim_suffix(")")}", input: input) == first
  })
}

test "any bytes get whole lines in reply" (input: List<u8>) with scenarios {
  with_machine(() => {
    result = run_command("--town 1", input: input)
    expect result.exit_code == 0 and result.stderr == ""
    expect result.stdout.ends_with("\n")
    expect result.stdout.chars.all(char => char == '\n' or not char.is_unsafe_to_print())
  })
}

test "every word of every reply is printed, in order" with scenarios {
  with_machine(() => {
    lines: List<Text> = [
      "Cheer up, I'll cut your coil",
      "why",
      "go marl",
      "You are rough, and so is this long remark of mine, which has to be wrapped to fit the page",
      "why all",
      "leave",
    ]
    var game = Game.new(12), replies = game.opening()
    for line in lines { replies.append(game.respond(line)) }

    printed = run_command("--town 12", input: lines.join("\n")).stdout
    expected = "FEELING DOWN IN UNDERSIDE (town 12) {replies.join(" ")}"
    expect printed.words().list() == expected.words().list()
  })
}

test "a bad option is refused" with scenarios {
  with_machine(() => {
    refusal = run_command("--town {each("many", "x")}")
    expect refusal.exit_code == 2 and refusal.stdout == "" and refusal.stderr.contains("integer")
    expect run_command("--help").stdout.contains("--town N")
  })
}
