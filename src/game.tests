import ./grammar { find_images }
import ./phrasing { describe_image, describe_meaning, idiom }
import ./images { Owner, Quality }

fn Game.page(edit self, line: Str) -> Text { @respond(line).join("\n") }

test "why explains the last remark, and why all every one" {
  var game = Game.new(1)
  expect game.page("why") == "You haven't said anything yet."
  _ = game.page("Cheer up")
  _ = game.page("go wren")
  _ = game.page("I feel down")
  _ = game.page("ask queen")
  expect game.page("why").starts_with(`You said to Wren, "I feel down"`)
  expect not game.page("why").contains("Cheer up")
  expect game.page("why all").contains("Image: up. Meaning: you are in danger.")
  expect game.page("why all").contains("Image: I am down. Meaning: I am safe.")
}

type Move =
  | speak(Thing, Action, Owner)
  | describe(Quality)
  | go(Resident)
  | ask(Thing)
  | type_in(Text)

fn line_for(move: Move) -> Text {
  match move {
    :speak(thing, action, owner) => "I'll {idiom(thing, action, owner)}"
    :describe(quality) => "It will be {quality.name}"
    :go(resident) => "go {resident.name}"
    :ask(thing) => "ask {thing.name}"
    :type_in(text) => text
  }
}

test "whatever was said can be explained at the end, as it was at the time" (
  seed: Int,
  moves: List<Move>,
) {
  var game = Game.new(seed), explanations = List<Text>()
  for move in moves {
    line = line_for(move)
    _ = game.page(line)
    if read_command(line) is :say(remark) {
      explanation = game.page("why")
      for image in find_images(remark) {
        meaning = Game.new(seed).town.follow(image)
        expect explanation.contains(
          "Image: {describe_image(image)}. Meaning: {describe_meaning(meaning)}."
        )
      }

      explanations.push(explanation)
    }
  }

  if not explanations.is_empty() { expect game.page("why all") == explanations.join("\n") }
}

test "words lists verbs for every action" {
  var game = Game.new(1)
  expect game.respond("words").count(line => line.starts_with("- ")) == Action.all.size
  expect game.page("words").contains("done away with: cut, ")
}

test "listening goes through every scene before it repeats one" {
  var game = Game.new(1)
  heard = List.filled_by(20, _ => game.page("listen"))
  expect Set.of(heard[..19]).size == 19
  expect heard[19] == heard[0]
}

test "the notebook has what was shown, and no more" {
  var game = Game.new(1)
  expect game.page("notes").starts_with("Your notebook is empty.")
  scene = game.page("listen")
  _ = game.page("ask knot")
  _ = game.page("Cheer up")
  shown = "Overheard:\n- {scene}\nLiteral things:\n- knot: the part that's a nuisance"
  expect game.page("notes") == shown
  _ = game.page("why")
  expect game.page("notes") == "{shown}\nMeanings you're sure of:\n- up = dangerous"
}
