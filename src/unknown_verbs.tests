import ./fixtures { brief }
import ./game { said_in }
import ./trades { Action, Thing }

// Some of these are qualities, or mean something before a place.
const unknown_verbs = "poison shrivel ignore sully fry pull get freeze sour"

// Each is a place for a verb that says what happens to the thing.
const verb_frames: List<Text> = [
  "I'll VERB THING",
  "I'll VERB your big NAME",
  "May your small NAME VERB",
  "I'll make THING VERB",
  "Make THING slowly VERB",
  "I won't make THING VERB",
  "I'll make sure THING VERBs",
  "I'll help THING VERB",
  "I'll help THING to VERB",
  "I'll help VERB THING",
  "I'll help you to VERB THING",
  "I'll watch THING VERB",
  "I'll watch THING gradually VERBing",
  "I'll watch you VERB THING",
  "I'll stop THING VERBing",
  "I'll stop THING from VERBing",
  "I'll stop you VERBing THING",
  "I'll keep VERBing THING",
  "I'll stop water VERBing THING",
  "I'll DEED and VERB THING",
  "I'll DEED, VERB THING",
  "I won't DEED or VERB THING",
  "I'll DEED and also VERB THING tonight",
  "I'll DEED and I'll VERB THING",
  "I'll DEED and the gulls VERB THING",
  "I'll DEED and THING will VERB",
  "I'll DEED and THING VERBs",
  "I'll DEED and make THING VERB",
  "I'll DEED and let THING VERB",
  "I'll DEED and VERB my rope and THING",
  "May my barrel ACT and THING VERB",
  "I want my barrel to ACT and THING to VERB",
  "I'll make my barrel ACT and THING VERB",
]

fn worded(frame: Str, action: Action, thing: Thing) -> Text {
  frame
    .replace("DEED", "ACT my barrel")
    .replace("ACT", Thing.barrel.verb(action))
    .replace("THING", "your NAME")
    .replace("NAME", thing.name)
}

// Lists all that the line says happens to the listener's things.
fn said_of_yours(line: Str) -> (Text, List<Text>) {
  images = brief(line).split_text(", ").map(image => image.trim_prefix("sees ").trim_prefix("not "))
  (line, images.filter(image => image.contains("yours")).map(image => "{image}"))
}

test "wherever an unknown verb stands, its thing is only mentioned" {
  frame = each(verb_frames)
  for at, thing in Thing.all.filter(thing => thing.trade != :rope and thing != :pipe) {
    for verb in unknown_verbs.words() {
      line = worded(frame, Action.all[at % Action.all.size], thing).replace("VERB", verb)
      expect said_of_yours(line) == (line, ["yours {thing.name}"])
    }
  }
}

test "a verb serves a second thing, beside words that can't be verbs" {
  frame = each(
    "I'll DEED and THING",
    "I'll DEED and also THING",
    "I'll DEED and especially THING",
    "I'll DEED and maybe THING too",
    "I'll DEED and of course THING",
    "I'll DEED and today THING",
    "I'll DEED and the rest of THING",
    "I'll DEED and THING as well",
    "I'll DEED and THING somehow",
    "I'll DEED and THING every spring",
    "I'll DEED and THING to cheer you",
    "May my barrel ACT and THING likewise",
  )
  for action in Action.all {
    line = worded(frame, action, :root)
    expect said_of_yours(line) == (line, ["{action} yours root"])
  }
}

test "a particle shows what an unknown verb does" {
  expect brief("Let me pull that vine off you") == "end vine"
  expect brief("I'll smoke out the swarm") == "end swarm"
  expect brief("May your rope never run out") == "not end yours rope"
  expect brief("Your knot is big. I'll prise it out") == "sees grow yours knot, end yours knot"
  expect brief("I'll blow out your candle") == "end yours candle"
  expect brief("Come out to my garden") == "share mine garden"
}

test "Hessa's root is only mentioned if I don't say in a known word what happens to it" {
  remark = each(
    "I'll make your root shrivel",
    "I'll water your seed and poison your root",
    "I'll prune your vine and leave your root alone",
  )
  page = said_in(7, :hessa, remark)
  expect page.contains("- Image: your root. Meaning: your sleep.")
  expect page.contains("- [x] Offer to ease Hessa's pain") == remark.contains("vine")
  expect not page.contains("[x] Offer to prolong Hessa's sleep")
}
