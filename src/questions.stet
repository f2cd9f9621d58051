// Answers `ask`.
import ./lore
import ./phrasing { capitalized, literal_effect }
import ./residents { Resident, expert_in }
import ./town { Town }
import ./trades { Action, Thing }
import ./vocabulary { Word, read_words }

// Returns the things, qualities and ideas that a question names, or else its verbs.
pub fn find_subjects(question: Str) -> List<Word> {
  words = Set.of(read_words(question)).keys()
  subjects = words.filter(word => word is :noun(_) | :quality(_) | :plain(_))
  if subjects.is_empty() { words.filter(word => word is :verb(_)) } else { subjects }
}

pub fn answer(town: Town, asked: Resident, subject: Word?) -> List<Text> {
  name = asked.called
  match subject {
    some(:noun(:thing(thing))) => answer_about_thing(town, asked, thing)
    some(:quality(quality)) => [
      "\"{capitalized(quality.name)}?\" says {name}. \"{lore.about_quality(town, quality)}\"",
    ]
    some(:noun(:foreign(foreign))) => [
      "\"It's just the {foreign.name},\" says {name}. \"Is it something else, where you come from?\"",
    ]
    some(:plain(idea)) => [
      "{name} frowns. \"You can't point at {idea.noun}. Ask me about something I could drop.\"",
    ]
    some(:verb(action)) => ["{name} mimes it for you. The thing is {literal_effect(action)}."]
    else => [
      "{name} can't tell what you're asking about. Try a thing, as in `ask {asked.trade.usual_thing(:whole).name}`, or a quality, as in `ask down`.",
    ]
  }
}

fn answer_about_thing(town: Town, asked: Resident, thing: Thing) -> List<Text> {
  expert = expert_in(thing.trade)
  opening = if expert == asked {
    "{asked.called} says,"
  } else {
    "{asked.called} shouts the question across to {expert.called} the {expert.job}, who shouts back,"
  }

  verbs = Action.all.map(action => thing.verb(action))
  [
    "{opening} \"{lore.about_thing(town, thing)}\"",
    "You can {verbs[..verbs.size - 1].join(", ")} or {thing.verb(:end)} it, among other things.",
  ]
}

expect find_subjects("about knots, knots and cold") == [:noun(:thing(:knot)), :quality(:cold)]
expect find_subjects("how do you splice a rope") == [:noun(:thing(:rope))]
expect find_subjects("about splicing") == [:verb(:mend)]
