import ./fixtures { expect_images }
import ./game { said_in }
import ./reader { find_images }

test "an aside in the middle of a sentence changes none of its images" {
  aside = each("I promise", "I know", "my friend", "you see", "Marl", "of course", "never fear")
  frames: List<Text> = [
    "I won't~ cut your coil",
    "I will~ cut your coil",
    "Your coil~ will never shrink",
    "Your coil will not~ shrink",
    "Your knot~ is big",
    "You~ are rough",
    "You are~ rough",
    "Your word~ is not smooth",
    "My word~ is rough",
    "I am not~ smooth",
  ]
  for frame in frames {
    for marks in [", _,", " - _ -"] {
      text = frame.replace("~", marks.replace("_", aside))
      expect_images(text, find_images(frame.replace("~", "")))
    }
  }
}

test "an aside doesn't break up the sentence that it's in" {
  expect said_in(12, :marl, "Your word, I know, is rough").contains("Meaning: you are honest.")
  remark = each("I won't, I promise, drain your cistern", "Your cistern, my friend, will fill")
  expect said_in(12, :hessa, remark).ends_with("It did this: Offer to prolong Hessa's sleep.")
}
