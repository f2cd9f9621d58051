// Teaches verbs in a whole game. lessons.tests tries the lessons by themselves.
import ./images { Owner }
import ./phrasing { possessive }
import ./spelling { spell_out }

test "a lesson names the listener and the effect, and is no remark" {
  var game = Game.new(12)
  expect game.page("Teach GOUGE as Smash.")
    == `You mime it, and Hessa passes it on: "gouge" is "smash" (done away with).`
  _ = game.page("go wren")
  expect game.page("teach tar as keep")
    == `You mime it, and Wren passes it on: "tar" is "keep" (kept as it is).`
  expect game.page(each("why", "again")) == "You haven't said anything yet."
}

test "a refusal is the first that fits, and teaches nothing" {
  var game = Game.new(12)
  for line in "teach,teach swab,teach sw4b as mop,teach a as rope".split(',') {
    expect game.page(line) == "Type `teach WORD as VERB`, as in `teach swab as mop`."
  }

  for word in "rough puddles not down".words() {
    expect game.page("teach {word} as {each("mop", "rope")}")
      == "Hessa already has a use for \"{word}\"."
  }

  expect game.page("teach swab as rope")
    == "Hessa doesn't know \"rope\" as a verb. (Type `words` for some verbs.)"
  expect game.page("notes").starts_with("Your notebook is empty.")
  _ = game.page("teach swab as mop")
  expect game.page("teach blot as swab").starts_with(`Hessa doesn't know "swab" as a verb.`)
  expect game.page("notes") == "Words you've taught:\n- swab = mop"
}

test "my lessons end the notes, and come just before the key" {
  var game = Game.new(12)
  for line in "teach slosh as pour,teach blot as mop,Cheer up,why".split(',') {
    _ = game.page(line)
  }

  glossary = "Words you've taught:\n- blot = mop\n- slosh = pour"
  expect game.page("notes").ends_with("- up = dangerous\n{glossary}")
  expect game.page("leave").contains("in danger\n{glossary}\nOn the way home")
}

test "I can teach a verb that failed, and try again" {
  var game = Game.new(12)
  expect game.page("I'll swab your puddle")
    .ends_with("happens to it. (Type `words` for some verbs, or `teach` one of your own.)")
  failure = game.page("why")
  _ = game.page("teach swab as mop")
  expect game.page("again").starts_with(`"Mop my puddle?" Hessa very nearly smiles.`)
  success = game.page("why")
  expect success.starts_with(`You said to Hessa, "I'll swab your puddle":`)
  expect success.ends_with(
    "hear.\n- You had taught \"swab\" as \"mop\".\nIt did this: Offer to ease Hessa's pain."
  )
  expect game.page("why all") == "{failure}\n{success}"
  expect game.page("leave").contains("you made up:\n- \"I'll swab your puddle\"")
}

test "why gives a lesson as it stood then" {
  var game = played(12, "teach swab as fill|I'll swab your puddle")
  first = game.page("why")
  expect first.contains("your puddle, made bigger.") and first.contains(`"swab" as "fill".`)
  _ = game.page("teach swab as mop")
  expect game.page("why") == first
  _ = game.page("again")
  second = game.page("why")
  expect second.contains("your puddle, made smaller.") and second.contains(`"swab" as "mop".`)
  expect game.page("why all") == "{first}\n{second}"
}

test "why gives each lesson once, in order of first use, even with no image" {
  var game =
    played(12, "teach blot as mop|teach tar as keep|teach slosh as pour|Slosh, blot, slosh")
  expect game.respond("why")[1..] == [
    "- There was no image in it, so nothing to follow.",
    `- You had taught "slosh" as "pour".`,
    `- You had taught "blot" as "mop".`,
  ]
}

test "the whole town learns a lesson" {
  var game = played(7, "teach droop as wither|go odo")
  expect game.page("May your vine droop").starts_with(`"Prune my vine?" Odo`)
  _ = game.page("go hessa")
  expect game.page("again").contains("[x] Offer to ease Hessa's pain")
}

test "ask takes a taught word as its verb" {
  var game = played(12, "teach gouge as smash|teach tar as keep")
  expect game.page("ask gouge") == "Hessa mimes it for you. The thing is done away with."
  expect game.page("ask tar") == game.page("ask keep")
}

test "a word that's taught as visit isn't a command" {
  var game = played(12, "teach stroll as visit|stroll odo")
  expect game.listener == :hessa and game.exchanges.size == 1
}

test "a taught synonym is no new toast" {
  var game = played(12, "I'll mend your puddle and guard your cistern|teach insulate as guard")
  game.help_everyone()
  expect game.page("I'll insulate your cistern").contains("everybody has heard that one")
  expect game.page("I'll insulate your barrel").contains("[x] Make a kind wish about health")
}

test "a taught word takes endings, negation and objects" {
  var game = played(12, "teach gouge as smash|teach slosh as pour|teach tar as keep")
  expect game.page("ask gouging") == "Hessa mimes it for you. The thing is done away with."
  for (remark, image) in [
    ("The storm gouged your pipe", "Meaning: something has happened to put an end to your health."),
    ("I'll never gouge your barrel", "Image: your barrel, not done away with."),
    ("I'll slosh water into your cistern", "Image: your cistern, made bigger."),
    ("I am tarring your coil, and I'll tar your spool", "Image: your coil, kept as it is."),
  ] {
    _ = game.page(remark)
    expect game.page("why").contains(image) and game.page("why").count("You had taught") == 1
  }
}

type NewWord = swab | blot | slosh

type Step =
  | teach(NewWord, Thing, Action)
  | use(NewWord, Thing, Owner, is_negated: Bool)
  | go(Resident)

test "a game with taught words goes as one with their verbs does, and can still be won" (
  seed: Int,
  steps: List<Step>,
) {
  var game = Game.new(seed), untaught = Game.new(seed), verbs = Map<NewWord, Text>()
  for step in steps {
    match step {
      :teach(word, thing, action) => {
        explanations = game.page("why all")
        expect game.page("teach {word} as {thing.verb(action)}")
          .ends_with("({literal_effect(action)}).")
        expect game.page("why all") == explanations
        verbs[word] = thing.verb(action)
      }
      :use(word, thing, owner, is_negated) => {
        frame = "I'll {if is_negated { "never " } else { "" }}_ {possessive(owner)} {thing.name}"
        expect game.page(frame.replace("_", word.name))
          == untaught.page(frame.replace("_", verbs.get(word) else word.name))
      }
      :go(resident) => expect game.page(resident.name) == untaught.page(resident.name)
    }
  }

  game.help_everyone()
  game.give_toast()
  expect game.is_at_feast() and game.favors.all(favor => favor.is_done())
}

test "the game is won after trying to teach every word of its solutions as a harm" {
  var game = Game.new(each(0..10))
  needs = game.favors.flat_map(favor => favor.errand.needs)
  lines = needs.map(need => solution(game.town, need)) + promises(game.town)
  for word in Set.of(lines.flat_map(line => spell_out(line))) {
    _ = game.page("teach {word} as smash")
  }

  game.help_everyone()
  game.give_toast()
  expect game.is_at_feast() and game.favors.all(favor => favor.is_done())
}

test "I can teach dry when the game asks for a verb, and try again" {
  var game = Game.new(12)
  expect game.page("Let me dry your puddle").ends_with("or `teach` one of your own.)")
  failure = game.page("why")
  expect game.page("teach dry as mop")
    == `You mime it, and Hessa passes it on: "dry" is "mop" (made smaller).`
  expect game.page("again").contains("[x] Offer to ease Hessa's pain")
  success = game.page("why")
  expect success.contains(`- You had taught "dry" as "mop".`)
  expect game.page("why all") == "{failure}\n{success}"
  for line in ["notes", "leave"] {
    expect game.page(line).contains("Words you've taught:\n- dry = mop")
  }
}

test "freeze is cold until I teach it, and then follows its latest lesson" {
  var game = Game.new(12)
  expect game.page("ask freeze").starts_with(`"Cold?" says Hessa.`)
  _ = game.page("Teach FREEZE as shrink.")
  expect game.page("ask freezing") == "Hessa mimes it for you. The thing is made smaller."
  expect game.page("May your puddle freeze").starts_with(`"Mop my puddle?"`)
  _ = game.page("teach freeze as keep")
  expect game.page("I'll freeze your cistern").starts_with(`"Seal my cistern?"`)
  expect game.favors[Int(Resident.hessa)].is_done()
  expect game.respond("why all").filter(line => line.starts_with("- You had"))
    == [`- You had taught "freeze" as "shrink".`, `- You had taught "freeze" as "keep".`]
}

test "a quality that's been taught takes endings and negation, but its other names stay" {
  var game = played(12, "teach dry as drain|teach wet as fill")
  expect game.page("ask parched").starts_with(`"Dry?" says Hessa.`)
  expect game.page("ask damp").starts_with(`"Wet?" says Hessa.`)
  for (remark, image, lesson_count) in [
    ("The storm dried your cistern", "something has happened to disturb your sleep.", 1),
    ("I am drying your cistern", "Meaning: to disturb your sleep.", 1),
    ("I'll never dry your cistern", "Image: your cistern, not made smaller.", 1),
    ("It dries your puddle", "something has happened to ease your pain.", 1),
    ("I am wetting your cistern", "Image: your cistern, made bigger.", 1),
    ("It is drier", "Image: dry. Meaning: nothing but itself.", 0),
  ] {
    _ = game.page(remark)
    expect game.page("why").contains(image)
    expect game.page("why").count("You had taught") == lesson_count
  }
}

test "only the ten spellings are new as words, and none is a verb to teach with" {
  var game = Game.new(12)
  expect game.page("teach dry as rope").starts_with(`Hessa doesn't know "rope" as a verb.`)
  for word in "cold dries frozen free leave map".words() {
    expect game.page("teach {word} as mop") == "Hessa already has a use for \"{word}\"."
  }

  expect game.page("teach swab as dry").starts_with(`Hessa doesn't know "dry" as a verb.`)
  expect game.page("ask dry").starts_with(`"Dry?" says Hessa.`)
  _ = game.page("teach chill as shrink")
  expect game.page("teach swab as chill").starts_with(`Hessa doesn't know "chill" as a verb.`)
  expect game.page("notes") == "Words you've taught:\n- chill = shrink"
}

test "smooth, warm, cool and heat are verbs in town 7, and sweeten and sour in town 12" {
  var game = played(7, "teach smooth as mend|teach warm as fill|teach cool as shrink")
  _ = game.page("teach heat as enlarge")
  _ = game.page("I'll cool your vine and warm your root")
  expect game.favors[Int(Resident.hessa)].is_done()
  _ = game.page("go odo")
  replies = game.respond("Let me smooth your hive and heat your comb")
  expect replies[0].starts_with(`"Mend my hive?"`) and replies[1].starts_with(`"Fill my comb?"`)

  game = played(12, "teach sweeten as enlarge|teach sour as destroy|go ines")
  expect game.page("I'll sour your coil").starts_with(`"Cut my coil?"`)
  expect game.page("I'll sweeten your coil").contains("[x] Offer to strengthen Ines's hope")
}

test "a town where sour is honest keeps the word" {
  var game = Game.new(7)
  expect game.page("teach sour as destroy") == `Hessa already has a use for "sour".`
  expect game.page("ask sour").contains("Real medicine is sour.")
  _ = game.page("go marl")
  expect game.page("My offer is sour").contains("[x] Swear that your offer is honest")
}

fn figurative(readings: [Reading]) -> List<Reading> {
  readings.filter(reading => reading.meaning != :only_literal)
}

test "after trying to teach all ten, every oath and idiom is heard as before, and I can win" {
  // Between them, these have all eight honest qualities.
  var game = Game.new(each(0, 2, 4, 5, 6, 7, 8, 15))
  words = "chill cool dry freeze heat smooth sour sweeten warm wet".words().list()
  for word in words { _ = game.page("teach {word} as smash") }

  oaths = words.flat_map(word => ["My offer is {word}", "My offer is not {word}ing"])
  idioms = game.scenes.map(scene => scene.saying.spoken(game.town))
  for line in oaths + idioms {
    _ = game.page(line)
    heard = game.exchanges[game.exchanges.size - 1].readings
    expect (line, figurative(heard)) == (line, figurative(hear(game.town, line)))
  }

  game.help_everyone()
  game.give_toast()
  expect game.is_at_feast() and game.favors.all(favor => favor.is_done())
}

test "spread is mimed and taught as making a thing bigger" {
  var game = Game.new(12)
  expect game.page("ask spread") == "Hessa mimes it for you. The thing is made bigger."
  expect game.page("teach ooze as spread").ends_with(`"ooze" is "spread" (made bigger).`)
  expect game.page("I'll stop your puddle oozing").contains("[x] Offer to ease Hessa's pain")
}

test "a known verb still serves a second thing, and a taught one says what I make a thing do" {
  expect said_in(7, :hessa, "I'll water your seed and also your root")
    .ends_with("It did this: Offer to prolong Hessa's sleep.")
  var game = played(7, "teach shrivel as wither")
  expect game.page("I'll make your vine shrivel").contains("[x] Offer to ease Hessa's pain")
}
