import ./fixtures { misheard, sample_town }
import ./hearing { hear }
import ./images { Event, Owner }

fn Phrasebook.try_out(edit self, remark: Str) -> Text? {
  @adopt(remark, hear(sample_town(), remark)[0].meaning)
    .map(scene => scene.saying.spoken(sample_town()))
}

test "an expression is new once, and a synonym doesn't make it new again" {
  var book = Phrasebook.new([Saying { frame: "_", point: :idea(:end, :mine, :waiting) }])
  expect book.try_out("I'll snip your tangle") is none
  expect book.try_out("your knot") is none
  expect book.try_out("May your knot wither") == "As the visitor says, loosen your knot."
  expect book.try_out("I'll shrink the knot") is none
  expect book.try_out("I won't cut your coil") == "As the visitor says, never cut your coil."
  expect book.coined.keys() == ["May your knot wither", "I won't cut your coil"]
}

test "the town repeats a coinage faithfully" (
  idea: Idea,
  action: Action,
  owner: Owner,
  is_negated: Bool,
) {
  var book = Phrasebook.new([])
  scene = book.adopt("", :idea(idea, Event { action, owner, is_negated })) else panic("it's new")
  expect misheard(scene.saying) == []
}
