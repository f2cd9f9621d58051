import ./fixtures { expect_images, spellings }
import ./frames { Promise }
import ./game { said_in }
import ./trades { Thing }

test "to do away with a thing by half is to halve it, in every kind of promise" {
  measure = each("in half", "by half", "right in half")
  for at, verb in spellings(:verb(:end)) {
    thing = Thing.all[at % Thing.all.size]
    for promise in Promise.all {
      said = if promise.frame.contains("VERB THING") {
        promise.worded(verb, "{thing.name} {measure}", thing, :shrink, :yours)
      } else {
        promise.worded("be {verb} {measure}", thing.name, thing, :shrink, :yours)
      }

      expect_images(said.text, said.images)
    }
  }
}

test "cutting Marl's wax in half asks for lower prices" {
  page = said_in(12, :marl, "Cut your wax {each("in", "by")} half")
  expect page.contains("- Image: your wax, made smaller. Meaning: to reduce your prices.")
  expect page.ends_with("It did this: Ask Marl to reduce the prices.")
}
