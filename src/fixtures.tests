// Towns and checks that several tests share.
import random
import ./hearing { hear }
import ./images { Event, Image, Owner, Quality }
import ./metaphors { Customs, Metaphor }
import ./phrasing { possessive }
import ./reader { find_images }
import ./sayings { Saying }
import ./topics { Topic }
import ./town { Town }
import ./trades { Action, Thing, Trade }
import ./vocabulary { Word, entries }

// Time is a rope, friendship is plumbing and money is bread, in which crumbs are the everyday
// thing. Cold is honest.
pub fn sample_town() -> Town {
  Town {
    metaphors: [
      Metaphor { trade: :rope, topic: :time },
      Metaphor { trade: :plumbing, topic: :friendship },
      Metaphor {
        trade: :baking,
        topic: :money,
        customs: Customs { swaps_everyday_and_nuisance: true },
      },
    ],
    honest_quality: :cold,
  }
}

pub fn town_from_seed(seed: Int) -> Town {
  var rng = random.new(seed)
  Town.generate(edit rng)
}

// Returns a town for each trade and custom that could stand for the topic. Between them they have
// every honest quality.
pub fn towns_with(topic: Topic) -> List<Town> {
  var towns = List<Town>()
  topics = Topic.all.filter(other => other != topic)
  for trade in Trade.all {
    trades = Trade.all.filter(other => other != trade)
    for swaps in 0..4 {
      customs = Customs {
        swaps_everyday_and_nuisance: swaps % 2 == 1,
        swaps_origin_and_store: swaps >= 2,
      }

      towns.push(Town {
        metaphors: [
          Metaphor { trade, topic, customs },
          Metaphor { trade: trades[0], topic: topics[0] },
          Metaphor { trade: trades[1], topic: topics[1] },
        ],
        honest_quality: Quality.all[2 + towns.size % 8],
      })
    }
  }

  towns
}

// Says whether a resident's words, if the player repeated them, would be heard as they were meant.
// The frame may negate the idiom, as in "Nothing will ever cut our rope".
fn means_its_point(town: Town, saying: Saying) -> Bool {
  [reading] = hear(town, saying.spoken(town)) else return false
  match (reading.meaning, saying.point) {
    (:idea(heard, event), :idea(action, owner, idea)) =>
      heard == idea and event.action == action and event.owner == owner
    (:sense(heard, _), :sense(sense)) => heard == sense
    else => false
  }
}

// Returns each wording of the saying, in any town, that wouldn't be heard as it was meant.
pub fn misheard(saying: Saying) -> List<Text> {
  towns = towns_with(saying.topic() else :time)
  towns.filter(town => not means_its_point(town, saying)).map(town => saying.spoken(town))
}

// Writes the images briefly, as in "not end yours knot, down".
pub fn brief(line: Str) -> Text {
  find_images(line).map(image => brief_image(image)).join(", ")
}

fn brief_image(image: Image) -> Text {
  var parts = List<Text>()
  match image {
    :figure(thing, event) => {
      if event.is_observation { parts.push("sees") }
      if event.is_negated { parts.push("not") }
      if event.action is some(action) { parts.push(action.name) }
      if event.owner != :unstated { parts.push(event.owner.name) }
      parts.push(thing.name)
    }
    :quality(quality, stance) => {
      if stance.about == :speaker { parts.push("self") }
      if stance.about == :listener { parts.push("you") }
      if stance.is_negated { parts.push("not") }
      parts.push(quality.name)
    }
    :foreign(foreign) => parts.push(foreign.name)
  }

  parts.join(" ")
}

// These two put the line in what's compared, so that a failure shows which line it was.
pub fn expect_images(line: Str, images: [Image]) {
  expect (line, find_images(line)[..]) == (line, images)
}

pub fn expect_brief(line: Str, reading: Str) { expect (line, brief(line)[..]) == (line, reading) }

// Returns all that the line says happens to any of these things.
pub fn actions_in(line: Str, things: [Thing] = Thing.all) -> List<Action> {
  find_images(line).filter_map(image => match image {
    :figure(thing, event) if things.has(thing) => event.action
    else => none
  })
}

const all_spellings: List<(Text, Word)> = entries()

pub fn spellings(word: Word) -> List<Text> {
  all_spellings.filter(entry => entry.1 == word).map(entry => entry.0)
}

// Expects the phrase to do just this to the thing that follows it, for any owner, and negated too.
pub fn expect_effect(phrase: Str, thing: Thing, action: Action?) {
  for owner in Owner.all {
    for is_negated in [false, true] {
      line =
        "{if is_negated { "I won't" } else { "I'll" }} {phrase} {possessive(owner)} {thing.name}"
      image = Image.figure(thing, Event { action, owner, is_negated })
      expect_images(line, [image])
    }
  }
}

// Every verb that the game knows, apart from "water" itself, and some that it doesn't.
pub fn every_verb() -> List<Text> {
  known = entries().filter(entry => entry.1 is :verb(_) | :give | :grab | :helper(_) | :desire)
  others: List<Text> = ["put", "get", "pull", "move", "count", "expect", "let", "slosh", "love"]
  known.map(entry => entry.0).filter(verb => verb != "water") + others
}
