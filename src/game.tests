import ./images { Owner, Quality }
import ./phrasing { describe_image, describe_meaning, idiom }
import ./reader { find_images }
import ./topics { Idea }

fn Game.page(edit self, line: Str) -> Text { @respond(line).join("\n") }

// Returns a game after these lines, which are parted by `|`.
fn played(town: Int, lines: Str) -> Game {
  var game = Game.new(town)
  for line in lines.split('|') { _ = game.page(line) }
  game
}

// Returns the reply to a remark, and then its explanation.
pub fn said_in(town: Int, resident: Resident, remark: Str) -> Text {
  var game = Game.new(town)
  _ = game.page("go {resident.name}")
  "{game.page(remark)}\n{game.page("why")}"
}

fn thing_name(town: Town, idea: Idea) -> Str {
  (town.thing_for(idea) else panic("the town has no such topic")).name
}

// Returns a way to meet the need, with a verb that no resident uses.
fn solution(town: Town, need: Need) -> Text {
  match need {
    :comfort(idea) if idea.role == :nuisance => "May your {thing_name(town, idea)} dwindle"
    :comfort(idea) => "I'll enlarge your {thing_name(town, idea)}"
    :invitation(idea) => "Won't you split my {thing_name(town, idea)} with me?"
    :request(idea) => "Let me borrow your {thing_name(town, idea)}"
    :discount => "Please halve the {thing_name(town, :prices)}"
    :safety => "We'll be down all the way"
    :sincerity => "My word is {town.honest_quality.name}"
    :blessing(_, _) => first_that_meets(town, need) else panic("there's nothing new left to say")
  }
}

// Lists everything that can be promised about the town's topics.
fn promises(town: Town) -> List<Text> {
  things = Thing.all.filter(thing => town.idea_of(thing) is not none)
  phrases = things.flat_map(
    thing => Action.all.flat_map(action => Owner.all.map(owner => idiom(thing, action, owner)))
  )
  phrases.map(phrase => "I'll {phrase}") + phrases.map(phrase => "I'll never {phrase}")
}

fn first_that_meets(town: Town, need: Need) -> Text? {
  promises(town).first_where(promise => need.is_met_by(hear(town, promise)[0].meaning))
}

fn Game.help_everyone(edit self) {
  for resident in Resident.all {
    _ = @page("go {resident.name}")
    for need in @favors[Int(resident)].unmet() { _ = @page(solution(@town, need)) }
  }
}

fn Game.give_toast(edit self) {
  for need in @favors[@current()].unmet() { _ = @page(solution(@town, need)) }
}

// Winning the residents over

test "a remark only counts with the resident who hears it" {
  var game = Game.new(1)
  _ = game.page("go odo")
  for need in game.favors[Int(Resident.hessa)].unmet() { _ = game.page(solution(game.town, need)) }
  expect game.favors[Int(Resident.hessa)].met.is_empty()
}

test "a favor is ticked off, concluded once and explained" {
  var game = Game.new(1)
  [first, second] = game.favors[0].unmet() else panic("a consolation has two needs")
  expect game.page("Cheer up").contains("That went badly.")
  expect game.page("why").ends_with("Once Hessa was upset, nothing else in it could help.")
  expect game.page("Stay down").contains("That isn't what Hessa needs to hear.")
  expect game.page(solution(game.town, first)).contains("[x] {first.goal("Hessa")}")
  expect game.page("why").ends_with("It did this: {first.goal("Hessa")}.")
  expect game.page(solution(game.town, second)).contains("[x] Hessa the ropemaker")
  expect not game.page(solution(game.town, second)).contains("Thank you.")
  expect game.page("look").contains("Hessa is glad to see you")
}

test "the player is told at once if their verb wasn't known" {
  var game = Game.new(1)
  thing = thing_name(game.town, game.town.metaphors[0].topic.idea(:whole))
  expect game.page("I'll defenestrate your {thing}").contains("but not what happens to it")
}

test "a new expression that works is admired, and then overheard" {
  var game = Game.new(1)
  :comfort(idea) = game.favors[0].unmet()[0] else panic("the first favor is a consolation")
  thing = thing_name(game.town, idea)
  expect not game.page("I'll hoard your {thing}").contains("ever said that before")
  expect game.page("I'll mend your {thing}").contains("ever said that before")
  expect not game.page("I'll repair your {thing}").contains("ever said that before")
  expect game.page("listen").contains("As the visitor says")
}

type Move =
  | speak(Thing, Action, Owner)
  | describe(Quality)
  | go(Resident)
  | ask(Thing)
  | type_in(Text)

fn line_for(move: Move) -> Text {
  match move {
    :speak(thing, action, owner) => "I'll {idiom(thing, action, owner)}"
    :describe(quality) => "It will be {quality.name}"
    :go(resident) => "go {resident.name}"
    :ask(thing) => "ask {thing.name}"
    :type_in(text) => text
  }
}

test "whatever has been said, new expressions still win everyone over" (
  seed: Int,
  moves: List<Move>,
) {
  var game = Game.new(seed)
  for move in moves { _ = game.page(line_for(move)) }
  game.help_everyone()
  expect game.is_at_feast()
  game.give_toast()
  expect game.favors.all(favor => favor.is_done())
}

test "leaving says how far the player got" {
  var game = Game.new(1)
  expect game.page("leave").contains("You won over 0 of the 6 residents.") and game.is_over

  game = Game.new(1)
  game.help_everyone()
  expect game.page("leave").contains("You won over 6 of the 6 residents.")

  game = Game.new(1)
  game.help_everyone()
  game.give_toast()
  expect not game.is_over
  expect game.page("quit").contains("You won over 6 of the 6 residents, and gave the toast.")
}

// The toast

test "the toast can't be one that the town has heard" {
  var game = Game.new(1)
  game.help_everyone()
  expect game.page("look").contains("Is everybody down?")
  expect game.page(game.favors[0].thanks.spoken(game.town)).contains("everybody has heard that one")
  expect game.favors[game.current()].met.is_empty()
  fresh = solution(game.town, game.favors[game.current()].unmet()[1])
  expect game.page("{fresh}. {game.favors[0].thanks.spoken(game.town)}")
    .contains("heard part of that")
  expect game.favors[game.current()].met.size == 1
  expect game.page("go ines").starts_with("You're at the feast, next to Ines.")
}

test "an image that won Hessa over is no new toast, even if it wasn't the first in its remark" {
  var game = Game.new(12)
  lines: List<Text> = [
    "I'll mend your puddle and guard your cistern",
    "go odo",
    "Share my slack. It's down",
    "go marl",
    "I'll feed your queen if you melt your wax. My offer is rough",
    "go ines",
    "I'll cut your knot and stretch your coil",
    "go tobit",
    "Share my queen. It's down",
    "go wren",
    "I'll fill your barrel if you share your drip. My offer is rough",
  ]
  for line in lines { _ = game.page(line) }
  expect game.is_at_feast()
  expect game.page("I'll guard your cistern").contains("everybody has heard that one")
  expect game.favors[game.current()].met.is_empty()
}

test "a toast is possible, even after every expression that the favors allow has been used up" {
  var game = Game.new(each(0..60))
  needs = game.favors.flat_map(favor => favor.errand.needs)
  for promise in promises(game.town) {
    meaning = hear(game.town, promise)[0].meaning
    if needs.any(need => need.is_met_by(meaning)) { _ = game.phrasebook.adopt(promise, meaning) }
  }

  game.help_everyone()
  game.give_toast()
  expect game.is_at_feast() and game.favors.all(favor => favor.is_done())
}

// Words, listen, notes and hint

test "words lists verbs for every action" {
  var game = Game.new(1)
  expect game.respond("words").count(line => line.starts_with("- ")) == Action.all.size
  expect game.page("words").contains("done away with: cut, ")
}

test "listening goes through every scene before it repeats one" {
  var game = Game.new(1)
  heard = List.filled_by(20, _ => game.page("listen"))
  expect Set.of(heard[..19]).size == 19
  expect heard[19] == heard[0]
}

test "the first scenes bear on the favor at hand" (seed: Int) {
  var game = Game.new(seed)
  for _ in 0..5 {
    _ = game.page("listen")
    expect game.scenes.last()?.saying.topic() == game.favors[0].errand.plea.topic()
  }
}

test "the notebook has what was shown, and no more" {
  var game = Game.new(1)
  expect game.page("notes").starts_with("Your notebook is empty.")
  scene = game.page("listen")
  _ = game.page("ask knot")
  _ = game.page("Cheer up")
  shown = "Overheard:\n- {scene}\nLiteral things:\n- knot: the part that's a nuisance"
  expect game.page("notes") == shown
  _ = game.page("why")
  expect game.page("notes") == "{shown}\nMeanings you're sure of:\n- up = dangerous"
}

test "there's a hint for every need, until none is left" (seed: Int) {
  var game = Game.new(seed)
  for resident in Resident.all[..] + [Resident.wren] {
    _ = game.page("go {resident.name}")
    for need in game.favors[game.current()].unmet() {
      expect game.page("hint") == hint(game.town, need)
      _ = game.page(solution(game.town, need))
    }
  }

  expect game.page("hint").starts_with("Nothing more is needed")
}

// Why and again

test "why explains the last remark, and why all every one" {
  var game = Game.new(1)
  expect game.page("why") == "You haven't said anything yet."
  _ = game.page("Cheer up")
  _ = game.page("go wren")
  _ = game.page("I feel down")
  _ = game.page("ask queen")
  expect game.page("why").starts_with(`You said to Wren, "I feel down"`)
  expect not game.page("why").contains("Cheer up")
  expect game.page("why all").contains("Image: up. Meaning: you are in danger.")
  expect game.page("why all").contains("Image: I am down. Meaning: I am safe.")
}

test "whatever was said can be explained at the end, as it was at the time" (
  seed: Int,
  moves: List<Move>,
) {
  var game = Game.new(seed), explanations = List<Text>(), last_remark: Text? = none
  for move in moves {
    line = line_for(move)
    _ = game.page(line)
    command = read_command(line)
    if command is :say(remark) { last_remark = remark }
    if command is :say(_) | :again and last_remark is some(remark) {
      explanation = game.page("why")
      for image in find_images(game.lessons.translate(remark).text) {
        meaning = Game.new(seed).town.follow(image)
        expect explanation.contains(
          "Image: {describe_image(image)}. Meaning: {describe_meaning(meaning)}."
        )
      }

      explanations.push(explanation)
    }
  }

  if not explanations.is_empty() { expect game.page("why all") == explanations.join("\n") }
}

test "again has nothing to repeat until there's been a remark" {
  var game = Game.new(7)
  _ = game.page("ask knot")
  expect game.page("again") == "You haven't said anything yet."
  expect game.exchanges.is_empty()
}

test "again is the same as retyping the last remark, whoever hears it" (
  seed: Int,
  moves: List<Move>,
  listener: Resident,
) {
  var game = Game.new(seed), last = "Cheer up"
  _ = game.page(last)
  for move in moves {
    line = line_for(move)
    _ = game.page(line)
    if read_command(line) is :say(_) { last = line }
  }

  _ = game.page("go {listener.name}")
  var retyped = copy game
  expect game.page("again") == retyped.page(last)
  for line in "why all,notes,town,leave".split(',') { expect game.page(line) == retyped.page(line) }
}

test "a remark that's repeated is explained twice" {
  var game = played(0, "I'll lengthen my rope|again")
  expect game.respond("why all") == game.respond("why") + game.respond("why")
}

test "again repeats a remark that looks like a command as a remark" {
  var game = Game.new(7)
  remark = each("leave", "again", "go odo")
  reply = game.page("say {remark}")
  expect game.page("again") == reply
  expect game.exchanges.map(exchange => exchange.remark) == [remark, remark]
}
