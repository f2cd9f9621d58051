// The account of a visit: what the player coined, what went astray, what they taught, and the key
// to the town.
import ./exchanges { Exchange }
import ./hearing { Reading, feeling_about }
import ./images { opposite }
import ./layout { section }
import ./lessons { Lessons }
import ./phrasing { describe_image, describe_meaning }
import ./town { Town }
import ./trades { Role }

pub fn account(town: Town, coined: [Text], exchanges: [Exchange], lessons: Lessons) -> List<Text> {
  section("They're still saying these, which you made up:", coined.map(remark => "- \"{remark}\""))
    + section(
      "And they still tell how you said these:",
      mishaps(exchanges).map(mishap => describe(mishap)),
    )
    + lessons.glossary()
    + section("On the way home, you write out the key:", key(town))
}

// Returns each different image that hurt, worried or baffled somebody.
fn mishaps(exchanges: [Exchange]) -> List<Reading> {
  readings = exchanges.flat_map(exchange => exchange.readings)
  Set.of(readings.filter(reading => feeling_about(reading.meaning) is :hurt | :worried | :baffled))
    .keys()
}

fn describe(reading: Reading) -> Text {
  "- \"{describe_image(reading.image)}\" meant {if reading.meaning is :sense(_, _) { "that " } else { "" }}{describe_meaning(reading.meaning)}"
}

fn key(town: Town) -> List<Text> {
  var lines = List<Text>()
  for metaphor in town.metaphors {
    ideas = Role.all.map(role => metaphor.topic.idea(role))
    pairs = ideas.map(idea => "{metaphor.thing_for(idea).name} = {idea.noun}")
    lines.push("- {pairs.join(", ")}")
  }

  honest = town.honest_quality
  lines.push(
    "- down = safe, up = dangerous, {honest.name} = honest, {opposite(honest).name} = deceitful"
  )
  lines
}
