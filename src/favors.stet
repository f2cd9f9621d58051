// An errand in one game, and how far the player has got with it.
import random
import ./coinage { Gist }
import ./errands { Errand, Purpose, errand, thanks }
import ./harms { is_hurtful }
import ./hearing { Reading }
import ./needs { Need, Verdict, is_my_oath, judge }
import ./sayings { Saying }
import ./town { Town }
import ./winning {
  errands_can_be_done, has_answer, is_spare, makes_spare_wish, refuses_spare_wishes,
  toasts_can_be_made,
}

pub type Favor {
  pub readonly errand: Errand,
  pub readonly thanks: Saying,
  pub readonly met: Set<Need> = Set(),
}

// Says whether the favor is still to do, can be done, and leaves the spare wishes for the toast.
spec fn is_fair_start(town: Town, favor: Favor) -> Bool {
  not favor.is_done()
    and not makes_spare_wish(favor.errand.plea.meaning())
    and not makes_spare_wish(favor.thanks.meaning())
    and every need in favor.errand.needs { has_answer(town, need) and refuses_spare_wishes(need) }
}

// Returns six favors: two for each purpose, and two for each of the town's topics. The first is a
// consolation, which is the easiest, since its plea names the thing to ease.
pub fn choose_favors(town: Town, edit rng: random.Rng) -> List<Favor> {
  claim result.size == 6
  claim every favor in result { is_fair_start(town, favor) }

  var favors = List<Favor>()
  for at, metaphor in town.metaphors {
    invariant every favor in favors { is_fair_start(town, favor) }

    for purpose in [Purpose.all[at], Purpose.all[(at + 1) % 3]] {
      chosen = errand(metaphor.topic, purpose)
      prove every need in chosen.needs {
        has_answer(town, need) and refuses_spare_wishes(need)
      } by {
        errands_can_be_done(town, need, metaphor.topic)
      }

      favor = Favor { errand: chosen, thanks: thanks(metaphor.topic) }
      prove not favor.is_done()
      favors.push(favor)
    }
  }

  rng.shuffle(edit favors[1..])
  favors
}

// The last favor is a toast, with something new from each of the town's metaphors.
pub fn farewell_toast(town: Town, worn_out: [Gist]) -> Favor {
  claim not result.is_done()
  claim every need in result.errand.needs { need is :blessing(_, stale) and stale == worn_out }
  claim if not worn_out.any(gist => is_spare(gist)) {
    every need in result.errand.needs { has_answer(town, need) }
  } by {
    prove every metaphor in town.metaphors {
      has_answer(town, :blessing(metaphor.topic, worn_out))
    } by {
      toasts_can_be_made(town, metaphor.topic, worn_out)
    }
  }

  toast = Errand {
    story: """
      Word has got round, and the whole town has hung a table from the very lowest deck in your
      honor. You're expected to give the toast, and they've heard all the old ones. NAME taps a glass.
      """,
    plea: Saying { frame: "Is everybody _? Then let's hear it.", point: :sense(:safe) },
    needs: town.metaphors.map(metaphor => Need.blessing(metaphor.topic, copy worn_out)),
    ending: """
      There's a silence, while four hundred people follow your images to the end. Then they stamp
      until the table swings. NAME leans over, wiping one eye.
      """,
  }

  Favor {
    errand: toast,
    thanks: Saying { frame: "You've hardly any accent. Stay _, always.", point: :sense(:safe) },
  }
}

pub fn Favor.unmet(self) -> List<Need> { @errand.needs.filter(need => not @met.has(need)) }

pub fn Favor.is_done(self) -> Bool { @unmet().is_empty() }

// Says whether the favor has gained the needs that the remark is judged to meet, and no others.
pub spec fn has_heard(before: Favor, after: Favor, readings: [Reading]) -> Bool {
  every need: Need {
    after.met.has(need)
      == (before.met.has(need)
        or (judge(before.errand.needs, readings) is :heard(met) and met.has(need)))
  }
}

pub proof fn nothing_to_hear(favor: Favor, readings: [Reading]) {
  claim if readings.is_empty() or favor.is_done() { has_heard(favor, favor, readings) }
}

// The needs can be met over several remarks, in any order.
pub fn Favor.hear(edit self, readings: [Reading]) -> Verdict {
  claim result == judge(old @errand.needs, readings)
  claim has_heard(old self, self, readings)
  claim if result is :heard(met) {
    every need in met { @errand.needs.has(need) }
  }

  claim if result is :upset | :scattered | :heard([]) { @is_done() == (old self).is_done() }

  // No remark undoes progress, and a hurtful one makes none.
  claim every need: Need {
    if (old @met).has(need) { @met.has(need) }
  }

  claim if readings.any(reading => is_hurtful(reading.meaning)) { identical(@met, old @met) }

  // A need is only met by a meaning that meets it, and an image with such a meaning is enough.
  claim every need: Need {
    if @met.has(need) and not (old @met).has(need) {
      readings.any(reading => need.is_met_by(reading.meaning))
    }
  }

  claim every need in @errand.needs {
    if readings.size == 1 and need.is_met_by(readings[0].meaning) { @met.has(need) }
  }

  // My oath takes an image that means that I'm honest. Nothing about the listener will do, whatever
  // else is said beside it.
  claim if @met.has(:sincerity) and not (old @met).has(:sincerity) {
    readings.any(reading => is_my_oath(reading.meaning))
  }

  verdict = judge(@errand.needs, readings)
  if verdict is :heard(met) { @met.extend(met) }
  verdict
}

pub fn Favor.introduction(self, town: Town, name: Str) -> Text {
  "{@errand.story.replace("NAME", name)} \"{@errand.plea.spoken(town)}\""
}

pub fn Favor.checklist(self, name: Str) -> List<Text> {
  var lines: List<Text> = ["In a way that {name} will understand:"]
  for need in @errand.needs {
    lines.push("- [{if @met.has(need) { "x" } else { " " }}] {need.goal(name)}")
  }

  lines
}

pub fn Favor.conclusion(self, town: Town, name: Str) -> Text {
  "{@errand.ending.replace("NAME", name)} \"{@thanks.spoken(town)}\""
}
