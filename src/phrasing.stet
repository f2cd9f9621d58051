// Puts images and meanings into English: as a resident's idiom, literally, and in plain words.
import ./images { Event, Image, Meaning, Owner, Sense, Stance }
import ./topics { Idea }
import ./trades { Action, Role, Thing }

pub table possessive(owner: Owner) -> Str {
  :mine     => "my"
  :yours    => "your"
  :ours     => "our"
  :unstated => "the"
}

// Returns the phrase that a resident would use, such as "undo your knot".
pub fn idiom(thing: Thing, action: Action, owner: Owner) -> Text {
  "{thing.verb(action)} {possessive(owner)} {thing.name}"
}

pub table literal_effect(action: Action) -> Str {
  :grow   => "made bigger"
  :shrink => "made smaller"
  :share  => "shared"
  :keep   => "kept as it is"
  :mend   => "put right"
  :end    => "done away with"
}

pub table describe_role(role: Role) -> Str {
  :whole    => "the whole of it"
  :everyday => "the part that's used every day"
  :nuisance => "the part that's a nuisance"
  :origin   => "the part that more comes from"
  :store    => "the part that's kept from before"
}

pub fn describe_image(image: Image) -> Text {
  match image {
    :figure(thing, event) => {
      subject = "{possessive(event.owner)} {thing.name}"
      action = event.action else return subject
      "{subject}, {negation(event.is_negated)}{literal_effect(action)}"
    }
    :quality(quality, stance) => {
      subject = match stance.about {
        :speaker => "I am "
        :listener => "you are "
        :unstated => ""
      }

      "{subject}{negation(stance.is_negated)}{quality.name}"
    }
    :foreign(foreign) => "the {foreign.name}"
  }
}

pub fn describe_meaning(meaning: Meaning) -> Text {
  match meaning {
    :idea(idea, event) => describe_idea(idea, event)
    :sense(sense, stance) => describe_sense(sense, stance)
    :only_literal => "nothing but itself"
  }
}

fn describe_idea(idea: Idea, event: Event) -> Text {
  subject = "{possessive(event.owner)} {idea.noun}"
  action = event.action else return subject
  verb = match action {
    :grow => idea.more
    :shrink => idea.less
    :share => "share"
    :keep => "preserve"
    :mend => if idea.role == :nuisance { "relieve" } else { "restore" }
    :end => "put an end to"
  }

  if event.is_observation {
    "something has {if event.is_negated { "failed" } else { "happened" }} to {verb} {subject}"
  } else {
    "{negation(event.is_negated)}to {verb} {subject}"
  }
}

fn describe_sense(sense: Sense, stance: Stance) -> Text {
  not_word = negation(stance.is_negated)
  match sense {
    :honest | :deceitful if stance.about == :listener => "you are {not_word}{sense.name}"
    :honest | :deceitful => "I am {not_word}{sense.name}"
    :safe if stance.about == :speaker => "I am {not_word}safe"
    :dangerous if stance.about == :speaker => "I am {not_word}in danger"
    :safe => "you are {not_word}safe"
    :dangerous => "you are {not_word}in danger"
  }
}

pub fn capitalized(phrase: Str) -> Text { phrase[..1].upper_ascii() + phrase[1..] }

fn negation(is_negated: Bool) -> Str {
  if is_negated { "not " } else { "" }
}

// Returns the piece of the town's mapping that an image rests on.
pub fn describe_mapping(image: Image, meaning: Meaning) -> Text {
  match (image, meaning) {
    (:figure(thing, _), :idea(idea, _)) => {
      metaphor = "Here, {idea.topic.name} is {thing.trade.title}"
      if idea.role == :whole { return "{metaphor}." }
      "{metaphor}, and the {thing.name}, {describe_role(idea.role)}, is {idea.noun}."
    }
    (:quality(quality, _), :sense(sense, _)) => "Here, {quality.name} is {sense.name}."
    (:figure(thing, _), _) => "Nobody here makes figures of speech out of {thing.trade.title}."
    (:quality(quality, _), _) => "Here, {quality.name} is only {quality.name}."
    (:foreign(_), _) => "That's a figure of speech from home."
  }
}
