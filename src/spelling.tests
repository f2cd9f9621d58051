import ./corpus { corpus_cases }
import ./fixtures { expect_images }
import ./reader { find_images }
import ./trades { Thing }

const long_forms: List<(Text, Text)> = [
  ("won't", "will not"),
  ("can't", "can not"),
  ("cannot", "can not"),
  ("shan't", "shall not"),
  ("wouldn't", "would not"),
  ("couldn't", "could not"),
  ("shouldn't", "should not"),
  ("mustn't", "must not"),
  ("don't", "do not"),
  ("doesn't", "does not"),
  ("didn't", "did not"),
  ("isn't", "is not"),
  ("aren't", "are not"),
  ("wasn't", "was not"),
  ("hasn't", "has not"),
  ("i'm", "i am"),
  ("you're", "you are"),
  ("you'll", "you will"),
  ("that's", "that is"),
  ("let's", "let us"),
]

test "a contraction is read as its long form, with or without its apostrophe" {
  (short, long) = each(long_forms)
  frames = "_ cut your coil,I _ cut your coil,your coil _ grow,your coil _ long,_ rough,_ be down"
  lines = frames.split(',').map(frame => frame.replace("_", short))
    + corpus_cases()
      .map(((sentence, _)) => sentence.lower_ascii())
      .filter(line => line.words().has(short))
  for line in lines {
    expect_images(line, find_images(line.replace(short, long)))
    expect_images(line.replace(short, short.replace("'", "")), find_images(line))
  }
}

test "a thing's 's is \"is\", unless something of the thing's follows" {
  name = each(Thing.all).name
  for rest in "big,too small,not long,gone,growing,been cut,rough,down".split(',') {
    expect_images("Your {name}'s {rest}", find_images("Your {name} is {rest}"))
  }

  expect_images("May your {name}'s big knot shrink", find_images("May your {name} big knot shrink"))
}
