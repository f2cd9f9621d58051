// What a resident needs to hear, and whether a remark says it. Needs are meanings and not phrases,
// so there's no list of right answers.
import ./answers { is_comfort, is_haggling, is_invitation, is_kind_wish, is_request }
import ./coinage { Gist }
import ./harms { is_affliction, is_hurtful }
import ./hearing { Reading, feeling_about }
import ./images { Event, Meaning, Sense, Stance }
import ./topics { Idea, Topic }
import ./trades { Action }

pub type Need =
  | comfort(Idea)  // less of a nuisance, or more of anything else
  | invitation(Idea)
  | request(Idea)
  | discount
  | safety
  | sincerity
  | blessing(Topic, worn_out: List<Gist>)  // any kind wish on the topic that isn't worn out

pub fn Need.idea(self) -> Idea? {
  match self {
    :comfort(idea) | :invitation(idea) | :request(idea) => idea
    :discount => Idea.prices
    :safety | :sincerity | :blessing(_, _) => none
  }
}

pub fn Need.topic(self) -> Topic? {
  if self is :blessing(topic, _) { topic } else { @idea().map(idea => idea.topic) }
}

fn Need.is_about(self, idea: Idea) -> Bool {
  if self is :blessing(topic, _) { idea.topic == topic } else { @idea() == idea }
}

// Says whether this need would be met by the meaning, if only it were new.
pub fn Need.is_tired_of(self, meaning: Meaning) -> Bool {
  self is :blessing(topic, _)
    and Need.blessing(topic, []).is_met_by(meaning)
    and not @is_met_by(meaning)
}

// "I am honest", or "it isn't deceitful", of anyone but the listener.
pub spec fn is_my_oath(meaning: Meaning) -> Bool {
  :sense(sense, stance) = meaning else return false
  stance.about is :speaker | :unstated
    and (sense, stance.is_negated) is (:honest, false) | (:deceitful, true)
}

// "You are safe", or "it isn't dangerous", of anyone but the speaker.
spec fn promises_safety(meaning: Meaning) -> Bool {
  :sense(sense, stance) = meaning else return false
  stance.about is :listener | :unstated
    and (sense, stance.is_negated) is (:safe, false) | (:dangerous, true)
}

// Says whether this is what `goal` asks for, word for word.
spec fn is_as_listed(need: Need, idea: Idea, event: Event) -> Bool {
  relief: Action = if is_affliction(idea) { :shrink } else { :grow }
  (need == :comfort(idea) and event == Event { action: relief, owner: :yours })
    or (need == :invitation(idea) and event == Event { action: :share, owner: :mine })
    or (need == :request(idea) and event == Event { action: :share, owner: :yours })
    or (need == :discount and idea == :prices and event == Event { action: :shrink })
}

pub fn Need.is_met_by(self, meaning: Meaning) -> Bool {
  // Nothing that a resident needs to hear is hurtful.
  claim if result { not is_hurtful(meaning) }

  // Nor is it bad news, such as "your pain is worse", which would hurt if it were a promise.
  claim if result and meaning is :idea(idea, event) {
    not is_hurtful(:idea(idea, Event { ..event, is_observation: false }))
  }

  // What only happens to me is no comfort, discount or toast for them, unless I share it.
  claim if result and self is not (:invitation(_) | :request(_)) and meaning is :idea(_, event) {
    event.owner != :mine or event.action == :share
  }

  // An oath and a promise of safety are each met by just that, however it's put.
  claim if self == :sincerity { result == is_my_oath(meaning) }
  claim if self == :safety { result == promises_safety(meaning) }

  // Any other need takes a verb, and the very idea that's needed, or for a toast, the topic.
  claim if result and self is not (:sincerity | :safety) {
    meaning is :idea(idea, event) and event.action is not none and match self {
      :comfort(needed) | :invitation(needed) | :request(needed) => idea == needed
      :blessing(topic, _) => idea.topic == topic
      else => idea == :prices
    }
  }

  // With that idea, it's met by just the verbs and owners that say what the checklist asks for. So
  // a toast is never one that's worn out.
  claim if meaning is :idea(idea, event) {
    result == match self {
      :comfort(needed) => idea == needed and is_comfort(idea, event)
      :invitation(needed) => idea == needed and is_invitation(idea, event)
      :request(needed) => idea == needed and is_request(idea, event)
      :discount => is_haggling(idea, event)
      :blessing(topic, worn_out) => idea.topic == topic
        and is_kind_wish(idea, event)
        and not worn_out.any(gist => gist.idea == idea and gist.action == event.action)
      :safety | :sincerity => false
    }
  }

  // Nobody is invited, asked or haggled with by doing away with anything.
  claim if result
      and self is :invitation(_) | :request(_) | :discount
      and meaning is :idea(_, event) {
    event.action != :end
  }

  // To do as the checklist says is always enough.
  claim if meaning is :idea(idea, event) and is_as_listed(self, idea, event) { result }

  match meaning {
    :idea(idea, event) => @is_about(idea) and is_wanted(self, idea, event)
    :sense(sense, stance) => is_reassuring(self, sense, stance)
    :only_literal => false
  }
}

fn is_wanted(need: Need, idea: Idea, event: Event) -> Bool {
  action = event.action else return false
  is_nuisance = idea.role == :nuisance
  may_be_theirs = event.owner != :mine

  if need is :blessing(_, worn_out) {
    is_for_them = may_be_theirs or action == :share
    return is_for_them
      and feeling_about(:idea(idea, event)) == :pleased
      and not worn_out.has(Gist { idea, action })
  }

  // "I'll never cut your rope" is a promise to keep it, and "your knot won't last" one to end it.
  if event.is_negated {
    is_harmful = if is_nuisance { action is :grow | :keep } else { action is :shrink | :end }
    return need is :comfort(_) and may_be_theirs and is_harmful
  }

  match need {
    :comfort(_) if is_nuisance => may_be_theirs and action is :shrink | :end | :mend | :share
    :comfort(_) if action == :share => event.owner != :yours
    :comfort(_) => may_be_theirs and action is :grow | :mend | :keep
    :invitation(_) =>
      action == :share or (not is_nuisance and action == :grow and event.owner == :ours)
    :request(_) if action == :share => may_be_theirs
    :request(_) => not is_nuisance and action == :grow and event.owner is :mine | :ours
    :discount => may_be_theirs and action == :shrink
    :safety | :sincerity | :blessing(_, _) => false
  }
}

fn is_reassuring(need: Need, sense: Sense, stance: Stance) -> Bool {
  match need {
    :safety => stance.about != :speaker
      and sense == if stance.is_negated { Sense.dangerous } else { Sense.safe }
    :sincerity => stance.about != :listener
      and sense == if stance.is_negated { Sense.deceitful } else { Sense.honest }
    else => false
  }
}

pub type Verdict =
  | upset
  | scattered  // It wandered over too many subjects, as it would if the player listed every thing.
  | heard(List<Need>)  // These are the needs that it meets, which may be none.

// Says whether something happens to an idea that none of the needs is about.
spec fn strays_from(needs: [Need], meaning: Meaning) -> Bool {
  :idea(idea, Event { action: some(_), .. }) = meaning else return false
  every need in needs {
    match need {
      :comfort(needed) | :invitation(needed) | :request(needed) => idea != needed
      :discount => idea != :prices
      :blessing(topic, _) => idea.topic != topic
      :safety | :sincerity => true
    }
  }
}

// One image beside the point is a flourish. More than one buries it.
const max_flourishes = 1

pub fn judge(needs: [Need], readings: [Reading]) -> Verdict {
  // Nobody is won over by a remark that hurts them, whatever else is in it.
  claim (result == :upset) == readings.any(reading => is_hurtful(reading.meaning))

  // Otherwise it meets just the needs that its meanings meet, however it was worded.
  claim if result is :heard(met) {
    every need: Need {
      met.has(need)
        == (needs.has(need) and readings.any(reading => need.is_met_by(reading.meaning)))
    }
  }

  // It's lost on the listener just if two of its images stray. To mention a thing isn't to stray.
  claim (result == :scattered)
    == (result != :upset and readings.count(reading => strays_from(needs, reading.meaning)) >= 2)

  // A remark is never refused if each of its images says something that's needed.
  claim if readings.all(reading => needs.any(need => need.is_met_by(reading.meaning))) {
    result is :heard(_)
  }

  if readings.any(reading => feeling_about(reading.meaning) == :hurt) { return :upset }
  if readings.count(reading => is_beside_the_point(needs, reading.meaning)) > max_flourishes {
    return :scattered
  }

  :heard(needs.filter(need => readings.any(reading => need.is_met_by(reading.meaning))))
}

fn is_beside_the_point(needs: [Need], meaning: Meaning) -> Bool {
  claim result == strays_from(needs, meaning)

  :idea(idea, event) = meaning else return false
  event.action is not none and not needs.any(need => need.is_about(idea))
}

// Says in plain words what the player should try to say to the resident with this name.
pub fn Need.goal(self, name: Str) -> Text {
  match self {
    :comfort(idea) =>
      "Offer to {if idea.role == :nuisance { idea.less } else { idea.more }} {name}'s {idea.noun}"
    :invitation(idea) => "Invite {name} to share your {idea.noun}"
    :request(idea) => "Ask for a share of {name}'s {idea.noun}"
    :discount => "Ask {name} to reduce the prices"
    :safety => "Promise that it will be safe"
    :sincerity => "Swear that your offer is honest"
    :blessing(topic, _) => "Make a kind wish about {topic.name} that nobody has made before"
  }
}
