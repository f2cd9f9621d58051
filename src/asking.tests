import ./images { Quality }

test "asking about the puddle describes the part that the notes give it" {
  (town, clue, part) = each(
    (12, "You slip in a puddle, and then it rots the floor.", "the part that's a nuisance"),
    (4, "Every doorstep has its puddle. We wash in it", "the part that's used every day"),
  )
  var game = Game.new(town)
  expect game.page("ask puddle").contains(clue)
  expect game.page("notes") == "Literal things:\n- puddle: {part}"
}

test "asking what a word means is answered as ask is, and does no favor" {
  (name, question, subject) = each(
    ("marl", "What does sour mean?", "sour"),
    ("marl", "What’s sour?", "sour"),
    ("marl", "What do roots mean?", "roots"),
    ("odo", "What does down mean?", "down"),
  )
  var game = played(7, "go {name}"), asker = played(7, "go {name}")
  expect game.page(question) == asker.page("ask {subject}")
  expect game.page("why") == "You haven't said anything yet."
}

const question_frames = """
  What does _ mean?|what do _ mean|WHAT DOES "_" MEAN ?!|What does\t‘_’ mean…|What does _ mean;|
  What's _?|What’s _?|WHAT’S _|What is _?|What are _?
  """

test "however a question is put, it's answered as ask is, and changes only what ask does" (
  seed: Int,
  listener: Resident,
) {
  var game = Game.new(seed)
  _ = game.page("go {listener.name}")
  subjects = Quality.all.map(quality => "{quality.name}")
    + game.favors[Int(listener)].unmet().map(need => solution(game.town, need))
  for subject in subjects {
    var asker = copy game
    answer = asker.page("ask {subject}")
    for frame in question_frames.split('|') {
      var questioner = copy game
      line = frame.replace("_", subject)
      expect (line, questioner.page(line)) == (line, answer)
      expect questioner.favors == game.favors and questioner.exchanges.is_empty()
      expect questioner.page("notes") == asker.page("notes")
    }
  }
}
