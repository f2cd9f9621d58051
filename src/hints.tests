import ./fixtures { sample_town }

test "a hint names the trade, the role and the action" {
  expect hint(sample_town(), :comfort(:debt))
    == "People here speak of money as bread. For debt, you want the part that's a nuisance, and you "
      + "want it made smaller. To find it, `ask crock crumb crust loaf oven`."
}

test "the hint about honesty is the same whichever way round it is" {
  reversed = Town { ..sample_town(), honest_quality: :warm }
  expect hint(sample_town(), :sincerity) == hint(reversed, :sincerity)
}
