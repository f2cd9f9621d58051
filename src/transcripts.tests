// Plays whole games through the real main, and compares all that it prints with transcripts/.
import server/scenarios { CommandResult, run_command }
import ./main { with_machine }

const whole_visit: [u8] = embed "transcripts/whole_visit.txt"
const hints_and_words: [u8] = embed "transcripts/hints_and_words.txt"
const listening: [u8] = embed "transcripts/listening.txt"
const why_all: [u8] = embed "transcripts/why_all.txt"
const several_steps: [u8] = embed "transcripts/several_steps.txt"

fn expect_transcript(town: Int, input: Str, transcript: [u8]) {
  with_machine(() => {
    expect run_command("--town {town}", input: "{input}\n")
      == CommandResult { stdout: transcript.utf8_lossy() }
  })
}

test "a whole visit goes through the toast to the key" with scenarios {
  input = """
    I'll mop your puddle and fill your cistern
    go odo
    Come and share my slack. You will be down
    go marl
    I'll enlarge your queen
    Halve your wax. My offer is rough
    go ines
    I'll loosen your knot and thicken your coil
    go tobit
    Share my queen. You will be down
    go wren
    I'll fill your barrel
    May I share your drip? My word is rough
    May your cistern grow
    I'll mend your drip
    I'll mend your wax
    I'll mend your spool
    leave
    """
  expect_transcript(12, input, whole_visit)
}

test "hint, look and words follow my progress" with scenarios {
  input = """
    hint
    May your vine wither
    hint
    May your root grow
    hint
    look
    go marl
    go nowhere
    words
    """
  expect_transcript(7, input, hints_and_words)
}

test "what I overhear and ask goes in my notes" with scenarios {
  input = """
    listen
    listen
    May your vine wither
    listen
    ask root
    notes
    """
  expect_transcript(7, input, listening)
}

test "why all explains each remark, even one that had no image" with scenarios {
  input = """
    I'll ease your pain
    I'll mend your rope
    I'll prune your vine and mend your hive and mend your loaf
    say look
    go odo
    Cheer up
    why all
    """
  expect_transcript(7, input, why_all)
}

test "a line may need several of the reader's steps at once" with scenarios {
  input = """
    I won't, I promise, cut your root in half
    why
    No doubt your root and seed will grow a little longer
    why
    I'll watch your vine wither as your root spreads
    why
    teach snick as prune
    I'll snick your vine before it kills your root
    why
    """
  expect_transcript(7, input, several_steps)
}
