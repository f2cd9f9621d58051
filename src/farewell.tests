import ./fixtures { sample_town }
import ./hearing { hear }

test "the account has the coinages, each mishap once, and the key" {
  town = sample_town()
  remarks: List<Text> = ["Chin up", "Cheer up", "I'll mend your coil", "I'll cut your coil"]
  exchanges =
    remarks.map(remark => Exchange { listener: :odo, remark, readings: hear(town, remark) })
  expect account(town, [remarks[2]], exchanges, Lessons.new()) == [
    "They're still saying these, which you made up:",
    `- "I'll mend your coil"`,
    "And they still tell how you said these:",
    `- "the chin" meant nothing but itself`,
    `- "up" meant that you are in danger`,
    `- "your coil, done away with" meant to put an end to your memories`,
    "On the way home, you write out the key:",
    "- rope = time, slack = day, knot = waiting, spool = future, coil = memories",
    "- pipe = friendship, drip = company, puddle = quarrel, cistern = welcome, barrel = trust",
    "- loaf = money, crumb = prices, crust = debt, oven = work, crock = savings",
    "- down = safe, up = dangerous, cold = honest, warm = deceitful",
  ]
}

test "a silent visit only gets the key" {
  expect account(sample_town(), [], [], Lessons.new()).size == 5
}
