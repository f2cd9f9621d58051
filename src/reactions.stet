// How a listener answers each image. They repeat the picture, and respond to what it means.
import ./hearing { Feeling, Reading, feeling_about }
import ./images { Event, Image, Owner, Sense, Stance }
import ./phrasing { capitalized, idiom, possessive }
import ./residents { Resident }
import ./topics { Idea }
import ./vocabulary { read_words }

pub fn react(listener: Resident, reading: Reading) -> Text {
  feeling = feeling_about(reading.meaning)
  response = match reading.meaning {
    :idea(idea, event) => respond_to_idea(listener, idea, event, feeling)
    :sense(sense, stance) => respond_to_sense(listener, sense, stance, feeling)
    :only_literal => respond_literally(listener, reading.image)
  }

  "\"{echo(reading.image)}?\" {listener.called} {response}"
}

pub fn react_to_no_image(listener: Resident, remark: Str) -> List<Text> {
  plain = read_words(remark).filter_map(word => if word is :plain(idea) { idea } else { none })
  response = if plain.first() is some(idea) {
    "\"'{capitalized(idea.noun)}' is a word for tax forms,\" says {listener.called}. \"Say it so that I can see it.\""
  } else {
    "{listener.called} listens politely, but can't picture anything."
  }

  [response, "(Name a thing and say what happens to it, or type `help`.)"]
}

// Says the image back, from the listener's side.
fn echo(image: Image) -> Text {
  phrase = match image {
    :figure(thing, event) => {
      owner = turned(event.owner)
      if event.action is some(action) and not event.is_observation {
        "{if event.is_negated { "not " } else { "" }}{idiom(thing, action, owner)}"
      } else {
        "{possessive(owner)} {thing.name}"
      }
    }
    :quality(quality, stance) => "{if stance.is_negated { "not " } else { "" }}{quality.name}"
    :foreign(foreign) => "the {foreign.name}"
  }

  capitalized(phrase)
}

table turned(owner: Owner) -> Owner {
  :mine     => :yours
  :yours    => :mine
  :ours     => :ours
  :unstated => :unstated
}

fn respond_to_idea(listener: Resident, idea: Idea, event: Event, feeling: Feeling) -> Text {
  if feeling == :attentive { return "{gesture(idea)}, and waits for you to go on." }
  if feeling == :worried {
    return "{gesture(idea)}. \"But why would you do that to yourself?\""
  }

  if event.action == :share {
    welcome = if event.owner == :yours {
      "With you? I don't see why not."
    } else {
      "The two of us? That's good of you."
    }

    line = if feeling == :pleased { welcome } else { "Suit yourself." }
    return "{gesture(idea)}. \"{line}\""
  }

  if event.owner == :mine {
    return "{gesture(idea)}. \"I'd be glad to see that, for your sake.\""
  }

  is_pleased = feeling == :pleased
  "{manner(listener, is_pleased)}. \"{reply(idea, is_pleased)}\""
}

fn respond_to_sense(listener: Resident, sense: Sense, stance: Stance, feeling: Feeling) -> Text {
  is_pleased = feeling == :pleased
  if sense is :honest | :deceitful and stance.about == :listener {
    if is_pleased { return "stands a little straighter. \"I should hope so.\"" }

    return "stiffens. \"Nobody has ever called me that.\""
  }

  if sense is :honest | :deceitful {
    if is_pleased {
      return "puts the coin scales away. \"Then I needn't count it twice.\""
    }

    return "starts counting the spoons. \"At least you admit it.\""
  }

  match (stance.about == :speaker, is_pleased) {
    (true, true) => "{manner(listener, true)}. \"I'm so glad. Visitors are usually terrified.\""
    (true, false) => "takes a firm hold of your belt. \"Don't move. I'll send for the net.\""
    (false, true) => "lets go of the handrail. \"Then I shan't need my helmet.\""
    (false, false) =>
      "grabs the handrail, and stares at the rock overhead. \"Where? How long have I got?\""
  }
}

fn respond_literally(listener: Resident, image: Image) -> Text {
  match image {
    :quality(_, _) => "touches a few things nearby. \"Not especially.\""
    :figure(thing, _) if thing.trade == listener.trade =>
      "looks at the actual {thing.name}. \"That's my job. What has it to do with anything?\""
    else => "looks all around, and then under a bucket. \"{puzzlement(listener)}\""
  }
}

table manner(resident: Resident, is_pleased: Bool) -> Str {
  :hessa | true  => "very nearly smiles"
  :hessa | false => "stops walking"
  :odo   | true  => "raps a happy little tune with a spanner"
  :odo   | false => "nearly tips out of the hammock"
  :marl  | true  => "claps, and vanishes briefly in flour"
  :marl  | false => "punches the dough"
  :ines  | true  => "swings her feet"
  :ines  | false => "climbs one rung further from you"
  :tobit | true  => "sways with pleasure"
  :tobit | false => "turns a darker purple"
  :wren  | true  => "bounces inside her veil"
  :wren  | false => "folds her arms"
}

table puzzlement(resident: Resident) -> Str {
  :hessa => "Don't see one."
  :odo   => "Did you bring it with you? I didn't hear it arrive."
  :marl  => "My dear, I've been here since four, and I'd have noticed."
  :ines  => "It's dark here, but it isn't that dark."
  :tobit => "There was one here in the spring. Is it that one you mean?"
  :wren  => "Is this a game? Am I meant to find it?"
}

// What a listener does when the idea comes to mind.
table gesture(idea: Idea) -> Str {
  :time       => "glances at the town clock"
  :today      => "checks how long it is until dusk"
  :waiting    => "eyes the queue for the basket"
  :future     => "leafs ahead through next year's almanac"
  :memories   => "touches an old locket"
  :friendship => "looks at two old men who are sharing a bench"
  :company    => "looks at the empty second chair"
  :quarrel    => "glances at a neighbor's closed shutters"
  :welcome    => "straightens the doormat"
  :trust      => "fingers a neighbor's spare key"
  :money      => "pats a purse"
  :prices     => "glances at the figures chalked on the slate"
  :debt       => "peers out for the bailiff"
  :work       => "looks through the order book"
  :savings    => "glances at a lump in the mattress"
  :happiness  => "hums a bar of something merry"
  :laughter   => "starts to remember a joke"
  :grief      => "touches a black ribbon"
  :hope       => "crosses two fingers"
  :courage    => "considers the widest gap in the planks"
  :knowledge  => "nods toward the schoolhouse"
  :news       => "listens for the town crier"
  :confusion  => "turns a diagram the other way round"
  :curiosity  => "peers at your luggage"
  :secrets    => "checks that nobody is listening"
  :health     => "nods toward the doctor's brass plate"
  :meals      => "looks for a fork"
  :pain       => "rubs a bad knee"
  :sleep      => "yawns"
  :strength   => "flexes an arm"
}

table reply(idea: Idea, is_pleased: Bool) -> Str {
  :time       | true  => "Then I needn't run everywhere."
  :time       | false => "I'm late for everything as it is!"
  :today      | true  => "And it isn't even noon yet!"
  :today      | false => "But I've only just had breakfast!"
  :waiting    | true  => "Oh, at last. I've been checking the clock since Tuesday."
  :waiting    | false => "Later still? I've been checking the clock since Tuesday!"
  :future     | true  => "Then I'll order next year's almanac."
  :future     | false => "But I had plans for next year!"
  :memories   | true  => "I can almost hear my mother's voice again."
  :memories   | false => "Would you have me forget my own mother?"
  :friendship | true  => "I knew I'd like you."
  :friendship | false => "And then who would come to my birthday?"
  :company    | true  => "It does get quiet here in the evenings."
  :company    | false => "I talk to the gulls enough already!"
  :quarrel    | true  => "I suppose we could be on speaking terms again."
  :quarrel    | false => "Hasn't there been enough shouting?"
  :welcome    | true  => "I do like meeting somebody new."
  :welcome    | false => "Nobody new would ever call again!"
  :trust      | true  => "I might even stop locking things."
  :trust      | false => "Then how could anyone believe anyone?"
  :money      | true  => "I could have boots that match!"
  :money      | false => "And how would I pay the rent?"
  :prices     | true  => "It's about what the work is worth."
  :prices     | false => "I can't do it all for nothing!"
  :debt       | true  => "I could walk past the bailiff without a false beard."
  :debt       | false => "I owe half the town already!"
  :work       | true  => "I could do with the customers."
  :work       | false => "I'd have nothing to do, and nobody paying me to do it!"
  :savings    | true  => "I might retire after all."
  :savings    | false => "That was for my old age!"
  :happiness  | true  => "I could sing. I shan't, but I could."
  :happiness  | false => "Do you want me miserable?"
  :laughter   | true  => "Have you heard the one about the limpet?"
  :laughter   | false => "Not even a giggle?"
  :grief      | true  => "Perhaps I won't cry tonight."
  :grief      | false => "Haven't I cried enough?"
  :hope       | true  => "Yes. It might all turn out well."
  :hope       | false => "So nothing will ever get better?"
  :courage    | true  => "I believe I could look over the edge."
  :courage    | false => "I'm frightened enough as it is!"
  :knowledge  | true  => "I always meant to learn a bit more."
  :knowledge  | false => "I didn't go to school for nothing!"
  :news       | true  => "Oh, good. Who's done what?"
  :news       | false => "Then how would I find out what's happened?"
  :confusion  | true  => "It would be nice to know what's going on."
  :confusion  | false => "I barely understand it now!"
  :curiosity  | true  => "I do wonder about things. Why is the sea?"
  :curiosity  | false => "Am I not allowed to ask questions?"
  :secrets    | true  => "And not a word to anybody."
  :secrets    | false => "That was private!"
  :health     | true  => "The doctor will be so disappointed."
  :health     | false => "Do you want me in bed with a fever?"
  :meals      | true  => "I am a bit hungry."
  :meals      | false => "Not even supper?"
  :pain       | true  => "It aches less just to hear it."
  :pain       | false => "It hurts enough already!"
  :sleep      | true  => "Eight hours! I'd hardly know myself."
  :sleep      | false => "I'm awake half the night as it is!"
  :strength   | true  => "I could carry the anvil in by myself."
  :strength   | false => "I'd never manage the ladders!"
}
