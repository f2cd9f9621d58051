// What residents say figuratively. A saying is written as a meaning, and each town supplies its
// image.
import ./images { Event, Image, Meaning, Owner, Sense, Stance }
import ./phrasing { idiom }
import ./topics { Idea, Topic }
import ./town { Town }
import ./trades { Action }

// `frame` is a sentence with no image of its own, and a `_` where the idiom goes.
pub data Saying { frame: Text, point: Point }

pub type Point = idea(Action, Owner, Idea) | sense(Sense)

pub fn Saying.meaning(self) -> Meaning {
  match @point {
    :idea(action, owner, idea) => :idea(idea, Event { action, owner })
    :sense(sense) => :sense(sense, Stance {})
  }
}

pub fn Saying.topic(self) -> Topic? {
  if @point is :idea(_, _, idea) { idea.topic } else { none }
}

// The town has to have a metaphor for the saying's topic.
pub fn Saying.image(self, town: Town) -> Image {
  claim town.follow(result) == @meaning()

  town.express(@meaning()) else panic("residents only speak of their town's topics")
}

pub fn Saying.spoken(self, town: Town) -> Text {
  phrase = match @image(town) {
    :figure(thing, Event { action: some(action), owner, .. }) => idiom(thing, action, owner)
    :quality(quality, _) => "{quality.name}"
    else => panic("a saying's image is an action or a quality")
  }

  @frame.replace("_", phrase)
}
