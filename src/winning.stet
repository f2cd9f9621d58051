// What it takes for a game to stay winnable, for claims to use.
//
// The toast has to be new, and every success wears an expression out. So each topic has a spare
// wish, which no stock saying makes and no errand accepts. That one is still new at the feast.
import ./coinage { Gist, gist_of }
import ./images { Event, Meaning, Owner, Quality, Stance }
import ./needs { Need }
import ./topics { Idea, Topic }
import ./town { Town }
import ./trades { Action, Thing }

// Says whether a plain promise, such as "I'll undo your knot", or a bare quality meets the need.
pub spec fn has_answer(town: Town, need: Need) -> Bool {
  by_promise = any thing: Thing {
    any action: Action {
      any owner: Owner {
        need.is_met_by(town.follow(:figure(thing, Event { action, owner })))
      }
    }
  }

  by_promise or any quality: Quality { need.is_met_by(town.follow(:quality(quality, Stance {}))) }
}

// The spare wish is to restore this idea.
table spare_idea(topic: Topic) -> Idea {
  :time       => :memories
  :friendship => :welcome
  :money      => :prices
  :happiness  => :courage
  :knowledge  => :secrets
  :health     => :meals
}

pub fn is_spare(gist: Gist) -> Bool {
  gist.action == :mend and gist.idea == spare_idea(gist.idea.topic)
}

pub fn makes_spare_wish(meaning: Meaning) -> Bool {
  gist_of(meaning) is some(gist) and is_spare(gist)
}

// Says whether the need can be met in a town that has the topic, and only without a spare wish.
pub spec fn suits_errand(need: Need, topic: Topic) -> Bool {
  match need {
    :comfort(idea) => idea.topic == topic and idea != spare_idea(topic)
    :invitation(idea) | :request(idea) => idea.topic == topic
    :discount => topic == :money
    :safety | :sincerity => true
    :blessing(_, _) => false
  }
}

pub spec fn refuses_spare_wishes(need: Need) -> Bool {
  every meaning: Meaning { not (makes_spare_wish(meaning) and need.is_met_by(meaning)) }
}

pub proof fn errands_can_be_done(town: Town, need: Need, topic: Topic) {
  require town.metaphor_for(topic) is not none, suits_errand(need, topic)

  claim has_answer(town, need)
  claim refuses_spare_wishes(need)

  match need {
    :comfort(idea) =>
      answers_by(town, need, idea, if idea.role == :nuisance { :shrink } else { :grow })
    :invitation(idea) | :request(idea) => answers_by(town, need, idea, :share)
    :discount => answers_by(town, need, :prices, :shrink)
    :safety => prove need.is_met_by(town.follow(:quality(:down, Stance {})))
    :sincerity => prove need.is_met_by(town.follow(:quality(town.honest_quality, Stance {})))
    :blessing(_, _) => {}
  }
}

pub proof fn toasts_can_be_made(town: Town, topic: Topic, worn_out: List<Gist>) {
  require town.metaphor_for(topic) is not none, not worn_out.any(gist => is_spare(gist))

  claim has_answer(town, :blessing(topic, worn_out))

  answers_by(town, :blessing(topic, worn_out), spare_idea(topic), :mend)
}

proof fn answers_by(town: Town, need: Need, idea: Idea, action: Action) {
  require town.metaphor_for(idea.topic) is not none
  require need.is_met_by(:idea(idea, Event { action, owner: :yours }))

  claim has_answer(town, need)

  event = Event { action, owner: :yours }
  if town.express(:idea(idea, event)) is some(:figure(thing, _)) {
    prove need.is_met_by(town.follow(:figure(thing, event)))
  }
}
