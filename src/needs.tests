import ./fixtures { sample_town }
import ./game { said_in }
import ./hearing { hear }

pub fn verdict(needs: [Need], remark: Str) -> Verdict { judge(needs, hear(sample_town(), remark)) }

pub fn meets(need: Need, remark: Str) -> Bool { verdict([need], remark) == :heard([need]) }

test "there are many ways to ease a wait" {
  remark = each(
    "I'll untie your knot",
    "May that snarl wither",
    "Let me bear the tangle with you",
    "No more knots",
    "Your knot won't last forever",
    "Your knot is huge, but we'll nibble it away",
  )
  expect meets(:comfort(:waiting), remark)
}

test "and many ways not to" {
  remark = each(
    "your knot",
    "I'll cut my knot",
    "I won't cut your knot",
    "I'll give you a knot",
    "I'll mend your coil",
  )
  expect not meets(:comfort(:waiting), remark)
}

test "restoring" {
  expect meets(
    :comfort(:future),
    each("Fill your spool", "Take my spool", "I'll never smash your spool"),
  )
  expect not meets(
    :comfort(:future),
    each("Fill my spool", "Share your spool", "Unwind your spool"),
  )
}

test "invitations and requests" {
  expect meets(
    :invitation(:today),
    each("Share my slack", "Lend me your slack", "Let's stretch our slack"),
  )
  expect not meets(:invitation(:today), each("Stretch your slack", "I won't share my slack"))
  expect meets(:request(:trust), each("Open your barrel", "Fill my barrel", "Give me a barrel"))
  expect not meets(
    :request(:trust),
    each("Open my barrel", "Fill your barrel", "I'll take your barrel"),
  )
  expect meets(:discount, "Nibble your crumbs")
  expect not meets(:discount, each("Sweep your crumbs", "Nibble my crumbs"))
}

test "reassurance" {
  expect meets(:safety, each("You'll be down", "It's not up", "Come down with me"))
  expect not meets(:safety, each("I'm feeling down", "It's not down", "cold"))
  expect meets(:sincerity, each("I am cold", "My word is icy", "I'm never warm"))
  expect not meets(:sincerity, each("warm", "dry", "down"))
}

test "a whole bargain in one breath" {
  needs: List<Need> = [:comfort(:work), :discount, :sincerity]
  expect verdict(needs, "I'll stoke your oven if you trim your crumbs, cold as can be")
    == :heard(needs)
}

test "one hurtful image spoils the rest, and so does listing everything" {
  needs: List<Need> = [:comfort(:waiting)]
  expect verdict(needs, "Cheer up, I'll cut your knot") == :upset
  expect verdict(needs, "I'll share your knot and your coil") == :heard(needs)
  expect verdict(needs, "I'll share your knot, your coil and your spool") == :scattered
}

expect Need.comfort(:grief).goal("Odo") == "Offer to ease Odo's grief"

test "a blessing has to be kind, new and for the listeners" {
  need = Need.blessing(:time, [Gist { idea: :time, action: :grow }])
  expect meets(need, each("May your coil grow", "May your knots vanish", "Let's share my spool"))
  expect not meets(
    need,
    each("Stretch your rope", "Fill my spool", "Cut your coil", "Fill your barrel", "rope"),
  )
  expect need.is_tired_of(hear(sample_town(), "Stretch your rope")[0].meaning)
  expect not need.is_tired_of(
    hear(sample_town(), each("Cut your rope", "Mend your rope"))[0].meaning
  )
}

test "raising Marl's prices is no discount, and ending my laughter doesn't invite Odo" {
  expect said_in(12, :marl, "Thicken your wax")
    .ends_with("None of it was what Marl needed to hear.")
  expect said_in(12, :odo, "I'll destroy my slack")
    .ends_with("None of it was what Odo needed to hear.")
}

test "things that are only mentioned aren't beside the point" {
  expect said_in(12, :hessa, "I love your pipe and your barrel. I'll mop your puddle")
    .ends_with("It did this: Offer to ease Hessa's pain.")
}
