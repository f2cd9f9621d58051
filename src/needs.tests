import ./fixtures { sample_town, towns_with }
import ./hearing { hear }
import ./phrasing { describe_meaning }
import ./residents { Resident }

fn verdict(needs: [Need], remark: Str) -> Verdict { judge(needs, hear(sample_town(), remark)) }

fn meets(need: Need, remark: Str) -> Bool { verdict([need], remark) == :heard([need]) }

test "there are many ways to ease a wait" {
  remark = each(
    "I'll untie your knot",
    "May that snarl wither",
    "Let me bear the tangle with you",
    "No more knots",
    "Your knot won't last forever",
    "Your knot is huge, but we'll nibble it away",
  )
  expect meets(:comfort(:waiting), remark)
}

test "and many ways not to" {
  remark = each(
    "your knot",
    "I'll cut my knot",
    "I won't cut your knot",
    "I'll give you a knot",
    "I'll mend your coil",
  )
  expect not meets(:comfort(:waiting), remark)
}

test "restoring" {
  expect meets(
    :comfort(:future),
    each("Fill your spool", "Take my spool", "I'll never smash your spool"),
  )
  expect not meets(
    :comfort(:future),
    each("Fill my spool", "Share your spool", "Unwind your spool"),
  )
}

test "invitations and requests" {
  expect meets(
    :invitation(:today),
    each("Share my slack", "Lend me your slack", "Let's stretch our slack"),
  )
  expect not meets(:invitation(:today), each("Stretch your slack", "I won't share my slack"))
  expect meets(:request(:trust), each("Open your barrel", "Fill my barrel", "Give me a barrel"))
  expect not meets(
    :request(:trust),
    each("Open my barrel", "Fill your barrel", "I'll take your barrel"),
  )
  expect meets(:discount, "Nibble your crumbs")
  expect not meets(:discount, each("Sweep your crumbs", "Nibble my crumbs"))
}

test "reassurance" {
  expect meets(:safety, each("You'll be down", "It's not up", "Come down with me"))
  expect not meets(:safety, each("I'm feeling down", "It's not down", "cold"))
  expect meets(:sincerity, each("I am cold", "My word is icy", "I'm never warm"))
  expect not meets(:sincerity, each("warm", "dry", "down"))
}

test "a whole bargain in one breath" {
  needs: List<Need> = [:comfort(:work), :discount, :sincerity]
  expect verdict(needs, "I'll stoke your oven if you trim your crumbs, cold as can be")
    == :heard(needs)
}

test "one hurtful image spoils the rest, and so does listing everything" {
  needs: List<Need> = [:comfort(:waiting)]
  expect verdict(needs, "Cheer up, I'll cut your knot") == :upset
  expect verdict(needs, "I'll share your knot and your coil") == :heard(needs)
  expect verdict(needs, "I'll share your knot, your coil and your spool") == :scattered
}

expect Need.comfort(:grief).goal("Odo") == "Offer to ease Odo's grief"

test "a blessing has to be kind, new and for the listeners" {
  need = Need.blessing(:time, [Gist { idea: :time, action: :grow }])
  expect meets(need, each("May your coil grow", "May your knots vanish", "Let's share my spool"))
  expect not meets(
    need,
    each("Stretch your rope", "Fill my spool", "Cut your coil", "Fill your barrel", "rope"),
  )
  expect need.is_tired_of(hear(sample_town(), "Stretch your rope")[0].meaning)
  expect not need.is_tired_of(
    hear(sample_town(), each("Cut your rope", "Mend your rope"))[0].meaning
  )
}

// Each has a `_` for a quality, and a `~` where "not" may go.
const remarks_about_listener: List<Text> = [
  "You are ~_",
  "You're ~so _",
  "Your offer is ~_",
  "Your rope is ~very _",
  "Your rope does ~sound _",
  "You do ~sell _ rope",
  "You will ~be _ with my rope",
  "Your price for the rope will ~be _",
  "I hope your rope shows you to be ~_",
  "Your prices are ~_, my friend",
  "Your side of the deal is ~_",
  "Your offer to me is ~_",
  "Your offer, Marl, is ~_",
  "Your price is steep, but it's ~_",
  "I know that you are ~_",
  "I am sure your word is ~_",
  "My friend, you are ~a _ dealer",
  "You are ~my _ friend",
  "You are kind and ~_",
  "You are kind. ~_, too.",
  "You have ~been _",
  "You will ~be _",
  "You will ~be my _ friend",
  "You are ~getting _",
  "You do ~sound _",
  "You do ~drive a _ bargain",
  "I find you ~_",
  "What you say is ~_",
  "The price you quoted me is ~_",
  "That is ~_ of you",
  "It's clear you are ~_",
  "Please be ~_ with me",
  "How ~_ you are",
  "What a ~_ baker you are",
  "Thank you for your ~_ offer",
  "I'll agree, for you are ~_",
  "I have ~had a _ deal from you",
  "I do ~expect _ answers from you",
  "The offer you made is ~_",
  "That was ~a _ thing you said",
  "My friend, be ~_",
  "Marl is ~_",
  "I think that Odo is ~_",
  "Marl's offer is ~_",
  "Marl's ~_",
  "The baker is ~_",
  "~_, that's what you are",
  "~_. That is what you are, my friend",
  "~_ is what you are",
  "~_ is your word",
  "~_ is the word for you",
  "~_, aren't you?",
  "How ~_ your offer is",
  "I admire how ~_ your offer is",
  "A ~_ man like you",
  "That ~_ offer of yours",
  "You are kind, a ~_ dealer",
  "Give me a ~_ deal",
  "You told me the ~_ truth",
  "Promise me it's ~_",
  "I want a ~_ answer",
  "I would like a ~_ price",
  "Please stay ~_",
]

test "whatever I say of the listener's honesty is about them, and is never my oath" {
  town = each(towns_with(:money).first_items(8))
  for frame in remarks_about_listener {
    for sense in [Sense.honest, Sense.deceitful] {
      for negation in ["", "not "] {
        remark = frame.replace("~", negation).replace("_", town.quality_for(sense).name)
        readings = hear(town, remark)
        senses = readings.map(reading => reading.meaning).filter(meaning => meaning is :sense(_, _))
        expect (remark, senses.map(describe_meaning))
          == (remark, ["you are {negation}{sense.name}"])

        is_praise = (sense == :honest) == negation.is_empty()
        expect judge([:sincerity], readings) == if is_praise { :heard([]) } else { Verdict.upset }
      }
    }
  }
}

test "a phrase with no verb goes on describing whoever was just described" {
  joint = each(". ", "; ", " - ", "! ", ", ", ". And ", ", but ")
  phrases = "a _ one,a very _ one,the _ kind,a _ trader,a _ one to know,of the _ sort,such a _ one"
  for phrase in phrases.split(',') {
    for (quality, sense) in [("cold", Sense.honest), ("warm", Sense.deceitful)] {
      for (opening, is_theirs) in [
        ("You are a baker", true),
        ("You're kind", true),
        ("You are a baker. A good one", true),
        ("I know that you were a friend", true),
        ("I am a visitor", false),
      ] {
        remark = "{opening}{joint}{phrase.replace("_", quality)}"
        meanings = hear(sample_town(), remark).map(reading => describe_meaning(reading.meaning))
        expect (remark, meanings)
          == (remark, ["{if is_theirs { "you are" } else { "I am" }} {sense.name}"])
      }
    }
  }
}

test "a sentence of its own after praise may still be my oath" {
  oath = each(
    "A cold deal is all I offer",
    "The deal will be cold",
    "The deal stays cold",
    "A cold deal from me",
    "My cold word on it",
    "A cold deal fills the purse",
  )
  expect meets(:sincerity, "You are a baker. {oath}")
}

test "a resident who's called honest by name is the listener" {
  expect verdict([:sincerity], "{each(Resident.all).called} is cold") == :heard([])
}

test "so is one who's called by their job, or whose offer is named" {
  resident = each(Resident.all)
  for name in ["{resident.called}", "The {resident.job}"] {
    for remark in ["{name} is cold", "{name}'s offer is cold", "{name}'s a cold dealer"] {
      expect (remark, verdict([:sincerity], remark)) == (remark, :heard([]))
    }
  }
}

test "what I forbid the listener, or would rather that they did, isn't my oath" {
  remark = each(
    "Don't you dare be warm",
    "Don't you dare sound warm",
    "I'd rather you were cold than warm",
    "I'd rather you sold the rope cold than warm",
    "You sell cold rope, not warm",
  )
  expect verdict([:sincerity], remark) == :heard([])
}

test "praise isn't my oath, even beside a quality that isn't the listener's" {
  remark = each("Come down. You are cold", "You are cold, and I am down", "It's sweet. You're cold")
  expect verdict([:sincerity], remark) == :heard([])
}

test "an oath may still mention the listener" {
  remark = each(
    "I promise you a cold deal",
    "I promise you cold dealings",
    "I'll give you cold goods",
    "I assure you it is cold",
    "I am cold with you",
    "My word to you is cold",
    "My price for your dictionary is cold",
    "Everything I tell you is cold",
    "You know I am cold",
    "You know the offer is cold",
    "You have my cold word",
    "You are kind, and that's a cold promise",
    "My offer to stoke your oven is cold",
    "To be cold, I like it",
    "A cold offer you can believe",
    "May your oven grow, cold as can be",
    "Thank you. Cold as can be.",
    "Cold as a coin. Are you happy?",
    "Cold is my word to you",
    "A cold deal for you",
    "I am as cold as you are",
    "My offer is cold, like you",
    "Believe me it's cold",
    "Let me make a cold offer",
    "Give me your oven for my cold word",
    "I want to make a cold offer",
    "I have a cold offer",
    "I will stay cold",
    "Cold as a coin. How are you?",
    "Cold as a coin. There you are",
    "Cold as a coin, and isn't that kind of you",
    "It's cold, and this is a gift for you",
    "My cold word is yours",
    "My word will be like a cold coin",
    "Give me a chance to be cold",
  )
  expect meets(:sincerity, remark)
}

// Each has a `_` for a quality, and a `~` where "not" may go.
const offers_to_listener: List<Text> = [
  "You will ~get a _ deal from me",
  "You will ~get a _ deal",
  "You are ~getting a _ deal",
  "You will ~have _ measure from us",
  "You have ~had a _ offer from me",
  "You will ~hear a _ word from me",
  "You can ~expect a _ price",
  "You can ~count on a _ bargain",
  "You can ~take my _ word",
  "You may ~believe in my _ promise",
]

test "what the listener gets from me is my oath, in every town" {
  town = each(towns_with(:money).first_items(8))
  for frame in offers_to_listener {
    for (negation, sense) in [("", Sense.honest), ("not ", Sense.deceitful)] {
      remark = frame.replace("~", negation).replace("_", town.quality_for(sense).name)
      expect (remark, judge([:sincerity], hear(town, remark))) == (remark, :heard([:sincerity]))
    }
  }
}

expect meets(:safety, each("You are down", "You're not up", "Your home is down"))
