// One visit to Underside. It takes the player's lines and returns paragraphs, and uses no ports.
part asking, teaching

import random
import ./coinage { Gist, Phrasebook, gist_of }
import ./commands { read_command }
import ./exchanges { Exchange }
import ./farewell
import ./favors { Favor, choose_favors, farewell_toast, has_heard, nothing_to_hear }
import ./gossip { Scene, choose_scenes }
import ./hearing { Reading, hear }
import ./hints { hint }
import ./lessons { Lesson, Lessons }
import ./needs { Need, Verdict, judge }
import ./notebook { Notebook }
import ./phrasing { literal_effect }
import ./questions
import ./reactions { react, react_to_no_image }
import ./residents { Resident, scenery }
import ./town { Town }
import ./trades { Action, Thing }
import ./winning { has_answer, is_spare, makes_spare_wish, refuses_spare_wishes }

const arrival = """
  The basket stops, and you climb out into Underside, a town that hangs beneath an island. You have
  come a long way to hear people talk. They speak plain English here, and you can't follow a word.
  Six of them need consoling, bargaining with or inviting out, and only a figure of speech will do.
  """

const greeting = """
  "You look really down," says the woman who works the winch, with a broad smile. "I hope you stay
  that way."
  """

const help: List<Text> = [
  "Type what you'd like to say, or one of these:",
  "- listen: overhear how people put things",
  "- ask THING: ask about something literal, as in `ask knot` or `ask down`",
  "- go NAME: visit a resident",
  "- why, why all: find out what your last remark meant here, or all of them",
  "- notes: read what you've found out",
  "- words, hint: see how to build a figure of speech, or get a nudge",
  "- teach WORD as VERB: teach the town a verb, as in `teach swab as mop`",
  "- again: repeat your last remark",
  "- look, town: see where you are, or who else there is",
  "- leave: take the basket home",
]

const nothing_said = "You haven't said anything yet."

// Each resident has a favor, in the order of Resident.all, and the toast follows those.
const toast_at = Resident.all.size

pub type Game {
  pub readonly town: Town,
  listener: Resident,
  favors: List<Favor>,
  scenes: List<Scene>,  // The one that has gone unheard the longest is first.
  phrasebook: Phrasebook,
  notebook: Notebook = Notebook.new(),
  lessons: Lessons = Lessons.new(),
  exchanges: List<Exchange> = [],
  pub readonly is_over: Bool = false,
}
  // The metaphors never change during a game.
  claim every method { @town == old @town }

  // No word that I could swear to my honesty with is ever taught as a verb.
  claim @lessons.spares_honesty(@town)

  // Each resident has a favor, and there's at most one toast.
  claim @favors.size == Resident.all.size or has_toast(@favors)

  // Whatever has been said, every need has an image that meets it. That includes the toast's.
  claim every favor in @favors {
    every need in favor.errand.needs { has_answer(@town, need) }
  }

  // Until the feast, nothing wears out the wishes that are spare for the toast.
  claim if not has_toast(@favors) {
    (every gist in @phrasebook.in_use { not is_spare(gist) }) and every favor in @favors {
      every need in favor.errand.needs { refuses_spare_wishes(need) }
    }
  }

  // The feast never takes the player away from a resident who still needs something.
  claim if has_toast(@favors) {
    every at in 0..Resident.all.size { @favors[at].is_done() }
  }

  // The remark that wins over the last resident starts the feast.
  claim every method {
    if (old self).has_goal() { @has_goal() }
  }

  // Whoever heard an image, and whenever, they took it to mean what the town's metaphors say.
  claim every exchange in @exchanges {
    every reading in exchange.readings { reading.meaning == @town.follow(reading.image) }
  }

  // The town takes up every expression that has met a resident's need.
  claim every exchange in @exchanges {
    every gist: Gist {
      if has_won(exchange, gist) { @phrasebook.in_use.has(gist) }
    }
  }

  // No such expression is ever a new toast.
  claim if has_toast(@favors) {
    every need in @favors[toast_at].errand.needs {
      need is :blessing(_, worn_out) and every exchange in @exchanges {
        every gist: Gist {
          if has_won(exchange, gist) { worn_out.has(gist) }
        }
      }
    }
  }

  // Nothing that was said is forgotten or rewritten, so it can always be explained.
  claim every method {
    @exchanges.size >= (old @exchanges).size
      and @exchanges[..(old @exchanges).size] == old @exchanges
  }

// Says whether the feast has begun. It's for claims, and is kept apart from `is_at_feast`.
spec fn has_toast(favors: [Favor]) -> Bool { favors.size == Resident.all.size + 1 }

// Says whether one of the remark's images met a resident's need, and came to this.
spec fn has_won(exchange: Exchange, gist: Gist) -> Bool {
  exchange.verdict is some(:heard(met))
    and met.any(need => need is not :blessing(_, _))
    and is_apt(met, exchange.readings, gist)
}

spec fn is_apt(met: [Need], readings: [Reading], gist: Gist) -> Bool {
  any reading in readings {
    gist_of(reading.meaning) == gist and met.any(need => need.is_met_by(reading.meaning))
  }
}

pub fn Game.new(seed: Int) -> Game {
  claim result.has_goal() and every favor in result.favors { not favor.is_done() }

  var rng = random.new(seed)
  town = Town.generate(edit rng)
  favors = choose_favors(town, edit rng)
  scenes = choose_scenes(town, edit rng)
  stock =
    scenes.map(scene => scene.saying) + favors.flat_map(favor => [favor.errand.plea, favor.thanks])
  prove every saying in stock { not makes_spare_wish(saying.meaning()) }
  Game { town, listener: :hessa, favors, scenes, phrasebook: Phrasebook.new(stock) }
}

pub fn Game.opening(self) -> List<Text> { [arrival, greeting] + help + @look() }

// Says whether there's a resident left to win over, or else a toast to give or already given.
spec fn Game.has_goal(self) -> Bool {
  has_toast(@favors) or @favors.any(favor => not favor.is_done())
}

// Says whether the feast has begun, and no part of the toast can be made this way.
spec fn Game.has_worn_out(self, gist: Gist) -> Bool {
  has_toast(@favors) and every need in @favors[toast_at].errand.needs {
    need is :blessing(_, worn_out) and worn_out.has(gist)
  }
}

// Says whether one favor has gained just the needs that the remark is judged to meet, and the
// others are as they were. That's the listener's favor, or at the feast, the toast.
spec fn is_credited(
  before: [Favor],
  after: [Favor],
  listener: Resident,
  readings: [Reading],
) -> Bool {
  addressed = if has_toast(before) { toast_at } else { Int(listener) }
  after.size >= before.size and every at, favor in before {
    if at == addressed {
      after[at].errand == favor.errand and has_heard(favor, after[at], readings)
    } else {
      identical(after[at], favor)
    }
  }
}

// Returns what the line says aloud, if it's a remark or repeats one.
spec fn Game.remark_in(self, line: Str) -> Text? {
  match read_command(line) {
    :say(remark) => remark
    :again => @exchanges.last().map(exchange => exchange.remark)
    else => none
  }
}

// Says whether the record has the remark as it was said, who heard it, the lessons that it used and
// all of its images.
spec fn Game.is_record_of(self, remark: Str, record: Exchange) -> Bool {
  record.remark == remark
    and record.listener == @listener
    and record.lessons == @lessons.translate(remark).lessons
    and record.readings == hear(@town, @lessons.translate(remark).text)
}

pub fn Game.respond(edit self, line: Str) -> List<Text> {
  // A remark is recorded as it was said, with who heard it. No other command adds a record.
  claim if (old self).remark_in(line) is some(remark) {
    @exchanges.size == (old @exchanges).size + 1
      and @exchanges.last() is some(record)
      and (old self).is_record_of(remark, record)
  } else {
    @exchanges == old @exchanges
  }

  // `why` explains the last record, and `why all` each of them in order, with nothing else.
  claim if read_command(line) == :why and @exchanges.last() is some(exchange) {
    result == exchange.explain()
  }

  claim if read_command(line) == :why_all and not @exchanges.is_empty() {
    result == @exchanges.flat_map(exchange => exchange.explain())
  }

  // A remark counts toward the favor of whoever hears it, and nothing else changes a favor.
  claim if (old self).remark_in(line) is some(remark) {
    is_credited(old @favors, @favors, old @listener, hear(@town, @lessons.translate(remark).text))
  } else {
    identical(@favors, old @favors)
  }

  // Only `teach` changes the lessons, and it changes nothing else.
  claim if read_command(line) is :teach(_, _) {
    identical(self, Game { ..old self, lessons: @lessons })
  } else {
    identical(@lessons, old @lessons)
  }

  // The listener is whoever was last visited.
  claim @listener
    == if read_command(line) is :visit(some(resident)) { resident } else { old @listener }

  match read_command(line) {
    :nothing => []
    :help => help
    :look => @look()
    :town => @directory()
    :listen => @overhear()
    :notes => @notebook.pages(@town, @lessons)
    :hint => @nudge()
    :words => phrase_guide()
    :why => @explain_last(1)
    :why_all => @explain_last(@exchanges.size)
    :again => if @exchanges.last() is some(last) { @say(last.remark) } else { [nothing_said] }
    :leave => @leave()
    :visit(none) => ["Nobody here has that name."] + @directory()
    :visit(some(resident)) => {
      @listener = resident
      @look()
    }
    :ask(question) => @ask(question)
    :teach(word, verb) => [@teach(Lesson { word, verb })]
    :teach_usage => ["Type `teach WORD as VERB`, as in `teach swab as mop`."]
    :say(remark) => @say(remark)
  }
}

pub fn Game.leave(edit self) -> List<Text> {
  @is_over = true
  helped = @favors.first_items(Resident.all.size).count(favor => favor.is_done())
  toast = if @is_at_feast() and @favors[@current()].is_done() { ", and gave the toast" } else { "" }
  departure = "\"Stay down,\" says the woman at the winch, and the basket takes you away. "
    + "You won over {helped} of the {Resident.all.size} residents{toast}."

  [departure] + farewell.account(@town, @phrasebook.coined.keys(), @exchanges, @lessons)
}

fn Game.is_at_feast(self) -> Bool { @favors.size > toast_at }

// Returns the position of the favor that the player's remarks count toward.
fn Game.current(self) -> Size {
  if @is_at_feast() { toast_at } else { Int(@listener) }
}

fn Game.look(self) -> List<Text> {
  things = Thing.all.filter(thing => thing.trade == @listener.trade).map(thing => thing.name)
  place = if @is_at_feast() {
    "You're at the feast, next to {@listener.called}."
  } else {
    "{scenery(@listener)} (You could ask about: {things.sorted().join(", ")}.)"
  }

  favor = @favors[@current()]
  name = @listener.called
  if favor.is_done() {
    return [place, "{name} is glad to see you, and will listen to anything that you'd like to try."]
  }

  [place, favor.introduction(@town, name)] + favor.checklist(name)
}

fn Game.directory(self) -> List<Text> {
  Resident.all.map(resident => {
    mark = if @favors[Int(resident)].is_done() { "x" } else { " " }
    note = if resident == @listener { " (you are here)" } else { "" }
    "- [{mark}] {resident.called} the {resident.job}, at {resident.place}{note}"
  })
}

fn Game.nudge(self) -> List<Text> {
  need =
    @favors[@current()].unmet().first() else return ["Nothing more is needed here. Try `town`."]
  [hint(@town, need)]
}

// New scenes come first if they bear on the favor at hand.
fn Game.overhear(edit self) -> List<Text> {
  needs = @favors[@current()].errand.needs
  apt = @scenes.find_where(
    scene => not @notebook.has_scene(scene) and needs.any(need => is_relevant(scene, need))
  )
  scene = @scenes.remove(apt else 0)
  @scenes.push(scene)
  @notebook.note_scene(scene)
  [scene.text(@town)]
}

fn is_relevant(scene: Scene, need: Need) -> Bool {
  match scene.saying.point {
    :idea(_, _, idea) => need.topic() == idea.topic
    :sense(:safe | :dangerous) => need == :safety
    :sense(:honest | :deceitful) => need == :sincerity
  }
}

fn Game.say(edit self, remark: Str) -> List<Text> {
  spec heard = hear(old @town, (old @lessons).translate(remark).text)
  spec addressed = (old @favors)[(old self).current()]

  claim @exchanges.size == (old @exchanges).size + 1
  claim is_credited(old @favors, @favors, old @listener, heard)

  // Every remark is recorded. The listener answers the very meanings that are in the record, and it
  // has the verdict that counted toward the favor.
  claim @exchanges.last() is some(record)
    and (old self).is_record_of(remark, record)
    and (every at, reading in record.readings { result.get(at) == react(old @listener, reading) })
    and if not addressed.is_done() and not heard.is_empty() {
      record.verdict == judge(addressed.errand.needs, heard)
    }

  translation = @lessons.translate(remark)
  readings = hear(@town, translation.text)
  edit favor = @favors[@current()]
  proof nothing_to_hear(favor, readings)
  verdict: Verdict? = if readings.is_empty() or favor.is_done() {
    none
  } else {
    favor.hear(readings)
  }

  // The town takes up what's new before the remark is recorded as a success.
  outcome: List<Text> = if verdict is some(judged) {
    @follow_verdict(remark, judged, readings)
  } else {
    []
  }

  @exchanges.push(Exchange {
    listener: @listener,
    remark,
    readings,
    lessons: translation.lessons,
    verdict,
  })

  if readings.is_empty() { return react_to_no_image(@listener, translation.text) }

  readings.map(reading => react(@listener, reading)) + outcome
}

fn Game.follow_verdict(
  edit self,
  remark: Str,
  verdict: Verdict,
  readings: [Reading],
) -> List<Text> {
  proved require if verdict is :heard(met) and not @is_at_feast() {
    every need in met { refuses_spare_wishes(need) }
  }

  claim if verdict is :heard(met) and not met.is_empty() {
    @has_goal()
  } else {
    identical(@favors, old @favors)
  }

  // Every image that met a need is taken up, and is worn out by the time of any feast that follows.
  claim if verdict is :heard(met) {
    every gist: Gist {
      if is_apt(met, readings, gist) {
        @phrasebook.in_use.has(gist) and (@favors.size == (old @favors).size or @has_worn_out(gist))
      }
    }
  }

  name = @listener.called
  is_worn_out = @is_worn_out(readings)
  match verdict {
    :upset => ["That went badly. (Type `why` to see what it meant here.)"]
    :scattered => ["{name} followed all of that, but has lost track of what you're getting at."]
    :heard([]) if is_worn_out => ["It's kindly meant, but everybody has heard that one."]
    :heard([]) if readings.any(reading => reading.lacks_action()) => [
      "{name} can picture the thing, but not what happens to it. (Type `words` for some verbs, or `teach` one of your own.)",
    ]
    :heard([]) => ["That isn't what {name} needs to hear. (Type `why` to see what it meant here.)"]
    :heard(met) => {
      apt = readings.filter(reading => met.any(need => need.is_met_by(reading.meaning)))
      murmur: List<Text> = if is_worn_out {
        ["Everybody had heard part of that before."]
      } else {
        []
      }

      murmur + @credit(remark, apt) + @move_on()
    }
  }
}

fn Game.is_worn_out(self, readings: [Reading]) -> Bool {
  @favors[@current()].unmet()
    .any(need => readings.any(reading => need.is_tired_of(reading.meaning)))
}

// Notes what the apt images mean, and has the town take up any that are new.
fn Game.credit(edit self, remark: Str, apt: [Reading]) -> List<Text> {
  proved require @is_at_feast() or every reading in apt { not makes_spare_wish(reading.meaning) }

  claim every reading in apt {
    if gist_of(reading.meaning) is some(gist) { @phrasebook.in_use.has(gist) }
  }

  var is_new = false
  for reading in apt {
    @notebook.note_meaning(reading.image)
    if @phrasebook.adopt(remark, reading.meaning) is some(scene) {
      @scenes.insert(0, scene)
      is_new = true
    }
  }

  if is_new {
    ["* Nobody in Underside has ever said that before. It will be all over town by supper."]
  } else {
    []
  }
}

fn Game.move_on(edit self) -> List<Text> {
  claim @has_goal()
  claim if @favors.size > (old @favors).size {
    every gist in @phrasebook.in_use { @has_worn_out(gist) }
  }

  favor = @favors[@current()]
  if not favor.is_done() { return favor.checklist(@listener.called) }

  conclusion = favor.conclusion(@town, @listener.called)
  if @is_at_feast() {
    return [conclusion, "You've done all that you came for. Stay and talk, or type `leave`."]
  }

  if not @favors.all(other => other.is_done()) {
    return [conclusion, "Type `go` and a name to see somebody else:"] + @directory()
  }

  @favors.push(farewell_toast(@town, @phrasebook.in_use.keys()))
  [conclusion] + @look()
}

fn Game.explain_last(edit self, count: Size) -> List<Text> {
  exchanges = @exchanges.last_items(count)
  if exchanges.is_empty() { return [nothing_said] }

  for exchange in exchanges {
    for reading in exchange.readings { @notebook.note_meaning(reading.image) }
  }

  exchanges.flat_map(exchange => exchange.explain())
}

fn phrase_guide() -> List<Text> {
  introduction = """
    Name a thing, say whose it is, and say what happens to it, as in "Let me splice your rope" or
    "May our garden grow". You can join several with "and" or "if", and add a quality such as down
    or cold. Any verb goes with any thing, and many more are understood than these. It can be:
    """

  var lines: List<Text> = [introduction]
  for action in Action.all {
    verbs = Set.of(Thing.all.map(thing => thing.verb(action))).keys()
    lines.push("- {literal_effect(action)}: {verbs.first_items(7).join(", ")}")
  }

  lines
}
