// Frames that build a sentence from the images that it means. With them, a test can try the whole
// vocabulary, and combinations that nobody picked.
import ./images { Event, Image, Owner, Person, Quality, Stance }
import ./phrasing { possessive }
import ./trades { Action, Thing }

pub data Sentence { text: Text, images: List<Image> }

pub table Promise | frame: Str                                 | is_negated: Bool {
  bare            | "VERB THING"                               | false
  future          | "I'll VERB THING"                          | false
  offer           | "Let me VERB THING for you"                | false
  hope            | "I hope to VERB THING soon"                | false
  desire          | "I'd like to VERB THING"                   | false
  plan            | "I am going to VERB THING tomorrow"        | false
  question        | "Shall I VERB THING"                       | false
  suggestion      | "Why not VERB THING"                       | false
  plea            | "Won't you VERB THING"                     | false
  help            | "I'll help you VERB THING"                 | false
  eagerness       | "I can't wait to VERB THING"               | false
  longing         | "I'd like nothing more than to VERB THING" | false
  extra           | "I will not only VERB THING"               | false
  musing          | "Wouldn't it be nice to VERB THING"        | false
  wish            | "May THING VERB"                           | false
  forecast        | "THING will VERB"                          | false
  refusal         | "I won't VERB THING"                       | true
  vow             | "I promise never to VERB THING"            | true
  ban             | "Please don't VERB THING"                  | true
  dare            | "Don't you dare VERB THING"                | true
  warning         | "Don't you ever dare to VERB THING"        | true
  assurance       | "Nobody will ever VERB THING"              | true
  charm           | "May THING never VERB"                     | true
  farewell        | "I will VERB THING no more"                | true
  oath            | "I will VERB THING on no account"          | true
  relief          | "At last THING will VERB"                  | false
  defiance        | "I refuse to VERB THING"                   | true
  horror          | "I would hate to VERB THING"               | true
  conduct         | "Nothing I do will VERB THING"             | true
  company         | "Nobody you know would VERB THING"         | true
  guard           | "I won't let anyone VERB THING"            | true
}

pub fn Promise.worded(
  self,
  verb: Str,
  name: Str,
  thing: Thing,
  action: Action,
  owner: Owner,
) -> Sentence {
  Sentence {
    text: @frame.replace("VERB", verb).replace("THING", "{possessive(owner)} {name}"),
    images: [:figure(thing, Event { action, owner, is_negated: @is_negated })],
  }
}

pub table Remark | frame: Str                    | about: Person {
  self_is        | "I am ~_"                     | :speaker
  we_are         | "We are ~_"                   | :speaker
  my_offer       | "My offer is ~_"              | :unstated
  my_word        | "My word to you will ~be _"   | :unstated
  that_is        | "That's ~_"                   | :unstated
  promise        | "I promise you it will ~be _" | :unstated
  find_me        | "You will ~find me _"         | :unstated
  sell_you       | "I will ~sell you a _ coin"   | :unstated
  so             | "I am ~so _"                  | :speaker
  you_are        | "You are ~_"                  | :listener
  your_offer     | "Your offer is ~_"            | :listener
  you_seem       | "You do ~seem _"              | :listener
}

pub fn Remark.worded(self, spelling: Str, quality: Quality, is_negated: Bool) -> Sentence {
  // Our safety is the listener's too.
  about: Person = if self == :we_are and quality is :down | :up { :unstated } else { @about }
  Sentence {
    text: @frame.replace("~", if is_negated { "not " } else { "" }).replace("_", spelling),
    images: [:quality(quality, Stance { is_negated, about })],
  }
}
