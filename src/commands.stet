// Tells the player's commands from what they say aloud.
import unicode
import ./residents { Resident, find_resident }
import ./vocabulary { read_words }

const punctuation = ascii_set(".,!?")
const closing = ascii_set(".,;:!? \t")

// These are all the words that `read_command` looks for, so none of them can be taught.
const command_words: Set<Text> = Set.of(
  """
    again all are around as ask do does exit explain go help hint is l leave listen look map mean
    notebook notes people quit say see talk teach to town visit what why words
    """.words()
    .map(word => "{word}")
)

pub fn is_command_word(word: Str) -> Bool { command_words.has(word) }

pub type Command =
  | nothing
  | help
  | look
  | town
  | listen
  | notes
  | hint
  | words
  | why
  | why_all
  | again
  | leave
  | visit(Resident?)  // This is none if nobody has that name.
  | ask(Text)
  | teach(word: Text, verb: Text)
  | teach_usage
  | say(Text)

// A command of one word has to be alone on its line, so "help me fill your barrel" is speech.
pub fn read_command(line: Str) -> Command {
  text = unicode.trim(line)
  lowered = text.lower_ascii()
  words = lowered.words().map(word => word.trim_chars(punctuation))
  argument = text[(text.words().first() else "").size..].trim()

  match words {
    [] => :nothing
    ["help"] | [""] => :help
    ["look"] | ["l"] | ["look", "around"] => :look
    ["town"] | ["map"] | ["people"] | ["go"] => :town
    ["listen"] => :listen
    ["notes"] | ["notebook"] => :notes
    ["hint"] => :hint
    ["words"] => :words
    ["why"] | ["explain"] => :why
    ["why" | "explain", "all"] => :why_all
    ["again"] => :again
    ["leave"] | ["quit"] | ["exit"] => :leave
    ["teach", ..] => read_lesson(lowered) else :say(text)
    ["say", ..] => :say(argument)
    ["ask", ..] | ["what", "is" | "are", ..] | ["what's" | "what’s", ..] => :ask(argument)
    ["what", "does" | "do", ..] => read_query(lowered) else :say(text)
    ["go" | "visit" | "see" | "talk", .., last]
      if find_resident(last) is some(resident) and not pictures_something(argument) =>
        :visit(resident)
    ["go" | "visit", _] | ["go", "to", _] => :visit(none)
    [name] if find_resident(name) is some(resident) => :visit(resident)
    else => :say(text)
  }
}

// Reads a line that begins with "teach", or returns none if it's speech.
fn read_lesson(line: Str) -> Command? {
  match unpunctuated(line).words().map(word => word.trim_end_chars(punctuation)) {
    [_, word, "as", verb] if is_well_formed(word) => :teach(word, verb)
    [_] | [_, _] | [_, _, "as", _] => :teach_usage
    else => none
  }
}

// Reads a line that begins with "what does" or "what do", or returns none if it's speech.
fn read_query(line: Str) -> Command? {
  words = unpunctuated(line).words().map(word => "{word}")
  if words is [_, _, .., "mean"] { :ask(words[2..words.size - 1].join(" ")) } else { none }
}

fn unpunctuated(line: Str) -> Text { line.replace("…", ".").trim_end_chars(closing) }

fn is_well_formed(word: Str) -> Bool {
  2 <= word.size <= 30 and word.bytes.all(letter => letter is 'a'..='z')
}

// "Visit my garden, Tobit" is an invitation, and "go down to Tobit" only says which way to go.
fn pictures_something(destination: Str) -> Bool {
  words = read_words(destination)
  is_statement = words.has(:copula)
  words.any(word => match word {
    :quality(:down | :up) => is_statement
    :quality(_) | :noun(_) => true
    else => false
  })
}

expect read_command("  ") == :nothing
expect read_command("Look around!") == :look
expect read_command("go to the Baker") == :visit(:marl)
expect read_command("odo") == :visit(:odo)
expect read_command("go nowhere") == :visit(none)
expect read_command("ask about knots") == :ask("about knots")
expect read_command("What is a coil?") == :ask("is a coil?")
expect read_command("say Look") == :say("Look")
expect read_command("Help me fill your barrel") == :say("Help me fill your barrel")
expect read_command("Again!") == :again
expect read_command("Again, my friend") == :say("Again, my friend")
expect read_command("Why?") == :why
expect read_command("Why not share my loaf?") == :say("Why not share my loaf?")
