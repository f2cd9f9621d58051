// Points a stuck player at the right trade or pair of qualities, and leaves the last step to them.
import ./images { opposite }
import ./needs { Need }
import ./phrasing { describe_role, literal_effect }
import ./topics { Idea, Topic }
import ./town { Town }
import ./trades { Action, Thing, Trade }

pub fn hint(town: Town, need: Need) -> Text {
  match need {
    :comfort(idea) => about_idea(town, idea, if idea.role == :nuisance { :shrink } else { :grow })
    :invitation(idea) | :request(idea) => about_idea(town, idea, :share)
    :discount => about_idea(town, :prices, :shrink)
    :safety => "Think of how the woman at the winch greeted you, or `ask down`."
    :sincerity => {
      // They're in alphabetical order, which doesn't give the answer away.
      names = [town.honest_quality.name, opposite(town.honest_quality).name].sorted()
      "One of {names[0]} and {names[1]} is honest, and the other isn't. Try `ask {names[0]}`."
    }
    :blessing(topic, _) => "{about_topic(town, topic)} Find a part of it that nobody mentions, or a new kindness to do to one."
  }
}

fn trade_for(town: Town, topic: Topic) -> Trade {
  (town.metaphor_for(topic) else panic("favors keep to the town's topics")).trade
}

fn about_topic(town: Town, topic: Topic) -> Text {
  "People here speak of {topic.name} as {trade_for(town, topic).title}."
}

fn about_idea(town: Town, idea: Idea, action: Action) -> Text {
  trade = trade_for(town, idea.topic)
  names = Thing.all.filter(thing => thing.trade == trade).map(thing => thing.name).sorted()
  "{about_topic(town, idea.topic)} For {idea.noun}, you want {describe_role(idea.role)}, and you want it "
    + "{literal_effect(action)}. To find it, `ask {names.join(" ")}`."
}
