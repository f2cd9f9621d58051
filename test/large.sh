#!/bin/sh
# A line has no limit, and nor has a visit. Neither should make the game slow.
set -eu

# Prints the phrase $2 as many times as $1 says, on one line that it doesn't end.
repeat() { yes "$2" | head -n "$1" | tr '\n' ' '; }

# Plays town 7 with standard input, and keeps the replies for the two checks below.
play() { timeout 50 "$PROGRAM" --town 7 > out; }

expect_text() { grep -qF -- "$1" out || { echo "expected '$1'"; exit 1; }; }

expect_count() {
  found=$(grep -cF -- "$2" out || true)
  test "$found" = "$1" || { echo "expected '$2' on $1 lines, but found it on $found"; exit 1; }
}

# One clause of 4 MB, and then one line of 200,000 clauses.
{
  repeat 200000 'your knot rope the'
  echo
  repeat 200000 "I'll cut your coil and"
  printf 'up\nwhy\n'
} | play
expect_text 'Image: up.'

# An object of 200,000 words with 100,000 places, and then phrases that never come to a thing.
{
  printf "I'll chase "
  repeat 70000 'the gulls and'
  repeat 100000 'off your coil'
  echo
  repeat 100000 'cut off some rope of the big x in all down the y of'
  printf '. You are so down\nwhy\n'
} | play
expect_text 'Image: you are down.'

# Phrases that look ahead or back: to a giver, past fillers, and to another place.
{
  repeat 100000 "you'll get a rough deal x y z"
  repeat 100000 'water just just'
  printf ". I'll move water from your puddle to your cistern "
  repeat 100000 'and water to your barrel'
  printf '\nwhy\n'
} | play
expect_text 'Image: your barrel, made bigger.'

# A subject of 100,000 things, and as many asides, things' contents and qualities with no owner.
{
  printf 'May your coil '
  repeat 100000 'and your spool'
  printf 'grow. '
  repeat 100000 "I won't, I promise, cut it. Your pipe has gulls, it's cold,"
  printf '\nwhy\n'
} | play
expect_text 'Image: your spool, made bigger.'

# One opening for 100,000 verbs, and as many qualities that wait for a thing, servings and likings.
{
  repeat 100000 'please'
  printf 'may I '
  repeat 100000 'take a little from your drip and'
  printf ". I'll add "
  repeat 100000 'warm x'
  printf 'to your coil. '
  repeat 100000 "cut you some x like x like. Your pipe leaks, I'd rather stop it than"
  printf '\nwhy\n'
} | play
expect_text 'Image: your drip, shared.'

# Lists and runs of words that a verb or a conjunction looks past, and one question about them all.
{
  printf "I'll watch your root "
  repeat 100000 'and your seed'
  printf 'grow '
  repeat 100000 'and then wither'
  for phrase in 'the x watched root and' 'as' 'make the x' 'watch slowly' 'cut' 'in half' \
    'water leaving' 'to' 'not forget to' 'give me a kind and' 'the little leave' 'root as big'
  do
    repeat 50000 "$phrase"
  done
  printf '\nwhy\nWhat does '
  repeat 200000 'your sour root'
  printf 'mean?\n'
} | play
expect_text 'Image: your seed, made smaller.'
expect_text '"Sour?" says Hessa.'

# Runs of the words for how much, and of what may follow "before it".
{
  printf "I'll make your root "
  repeat 100000 'a little a tiny bit'
  printf "longer. I'll prune your vine before it "
  repeat 100000 'spreads and'
  printf 'kills your seed. I want '
  for phrase in 'a bit more x and' 'I want more' 'before it' 'before x' 'after it eats your moss'
  do
    repeat 50000 "$phrase"
  done
  printf '\nwhy\n'
} | play
expect_text 'Image: your root, made bigger.'
expect_text 'Image: your seed, done away with. Meaning: something has happened'

# 50,000 remarks, which are all explained at once.
{
  yes 'Cheer up' | head -n 50000
  echo 'why all'
} | play
expect_count 50000 'Image: up.'

# 50,000 lessons, a line that uses them all, and one of 200,000 clauses that's said twice.
seq 50000 | tr '0-9' 'a-j' | sed 's/.*/zq&x/' > words
{
  sed 's/.*/teach & as mop/' words
  echo 'teach swab as mop'
  sed 's/.*/&ing your puddle,/' words | tr '\n' ' '
  echo
  repeat 200000 "I'll swab your vine and"
  printf '\nagain\nwhy all\n'
} | play
expect_count 50002 'You had taught'
expect_count 2 'Image: your vine, made smaller.'
expect_count 50001 ' = mop'

# A line of 200,000 clauses whose verbs are qualities that have been taught.
{
  printf 'teach dry as mop\nteach freeze as keep\n'
  repeat 100000 "I'll dry your vine and I'm freezing your root,"
  printf '\nwhy\n'
} | play
expect_count 2 'You had taught'
expect_text 'Image: your root, kept as it is.'
