// One visit to Underside. It takes the player's lines and returns paragraphs, and uses no ports.
import random
import ./commands { read_command }
import ./hearing { hear }
import ./questions
import ./reactions { react, react_to_no_image }
import ./residents { Resident, scenery }
import ./town { Town }
import ./trades { Thing }

const arrival = """
  The basket stops, and you climb out into Underside, a town that hangs beneath an island. You have
  come a long way to hear people talk. They speak plain English here, and you can't follow a word.
  """

const greeting = """
  "You look really down," says the woman who works the winch, with a broad smile. "I hope you stay
  that way."
  """

const help: List<Text> = [
  "Type what you'd like to say, or one of these:",
  "- ask THING: ask about something literal, as in `ask knot` or `ask down`",
  "- go NAME: visit a resident",
  "- look, town: see where you are, or who else there is",
  "- leave: take the basket home",
]

pub type Game { pub readonly town: Town, listener: Resident, pub readonly is_over: Bool = false }
  // The metaphors never change during a game.
  claim every method { @town == old @town }

pub fn Game.new(seed: Int) -> Game {
  var rng = random.new(seed)
  Game { town: Town.generate(edit rng), listener: :hessa }
}

pub fn Game.opening(self) -> List<Text> { [arrival, greeting] + help + @look() }

pub fn Game.respond(edit self, line: Str) -> List<Text> {
  match read_command(line) {
    :nothing => []
    :help => help
    :look => @look()
    :town => @directory()
    :leave => @leave()
    :visit(none) => ["Nobody here has that name."] + @directory()
    :visit(some(resident)) => {
      @listener = resident
      @look()
    }
    :ask(question) => @ask(question)
    :say(remark) => @say(remark)
  }
}

pub fn Game.leave(edit self) -> List<Text> {
  @is_over = true
  ["\"Stay down,\" says the woman at the winch, and the basket takes you home."]
}

fn Game.look(self) -> List<Text> {
  things = Thing.all.filter(thing => thing.trade == @listener.trade).map(thing => thing.name)
  [scenery(@listener), "Things to ask about here: {things.sorted().join(", ")}."]
}

fn Game.directory(self) -> List<Text> {
  Resident.all.map(resident => {
    note = if resident == @listener { " (you are here)" } else { "" }
    "- {resident.called} the {resident.job}, at {resident.place}{note}"
  })
}

fn Game.ask(self, question: Str) -> List<Text> {
  subjects = questions.find_subjects(question)
  if subjects.is_empty() { return questions.answer(@town, @listener, none) }

  subjects.flat_map(subject => questions.answer(@town, @listener, subject))
}

fn Game.say(self, remark: Str) -> List<Text> {
  readings = hear(@town, remark)
  if readings.is_empty() { return react_to_no_image(@listener, remark) }

  readings.map(reading => react(@listener, reading))
}
