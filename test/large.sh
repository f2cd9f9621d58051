#!/bin/sh
# A line has no limit, and nor has a visit. Neither should make the game slow.
set -eu

# One clause of 4 MB, and then one line of 200,000 clauses.
{
  yes 'your knot rope the' | head -n 200000 | tr '\n' ' '
  echo
  yes "I'll cut your coil and" | head -n 200000 | tr '\n' ' '
  printf 'up\nwhy\n'
} | timeout 50 "$PROGRAM" --town 7 > out
grep -qF 'Image: up.' out

# An object of 200,000 words with 100,000 places, and then phrases that never come to a thing.
{
  printf "I'll chase "
  yes 'the gulls and' | head -n 70000 | tr '\n' ' '
  yes 'off your coil' | head -n 100000 | tr '\n' ' '
  echo
  yes 'cut off some rope of the big x in all down the y of' | head -n 100000 | tr '\n' ' '
  printf '. You are so down\nwhy\n'
} | timeout 50 "$PROGRAM" --town 7 > out
grep -qF 'Image: you are down.' out

# Phrases that look ahead or back: to a giver, past fillers, and to another place.
{
  yes "you'll get a rough deal x y z" | head -n 100000 | tr '\n' ' '
  yes 'water just just' | head -n 100000 | tr '\n' ' '
  printf ". I'll move water from your puddle to your cistern "
  yes 'and water to your barrel' | head -n 100000 | tr '\n' ' '
  printf '\nwhy\n'
} | timeout 50 "$PROGRAM" --town 7 > out
grep -qF 'Image: your barrel, made bigger.' out

# A subject of 100,000 things, and as many asides, things' contents and qualities with no owner.
{
  printf 'May your coil '
  yes 'and your spool' | head -n 100000 | tr '\n' ' '
  printf 'grow. '
  yes "I won't, I promise, cut it. Your pipe has gulls, it's cold," | head -n 100000 | tr '\n' ' '
  printf '\nwhy\n'
} | timeout 50 "$PROGRAM" --town 7 > out
grep -qF 'Image: your spool, made bigger.' out

# One opening for 100,000 verbs, and as many qualities that wait for a thing, servings and likings.
{
  yes 'please' | head -n 100000 | tr '\n' ' '
  printf 'may I '
  yes 'take a little from your drip and' | head -n 100000 | tr '\n' ' '
  printf ". I'll add "
  yes 'warm x' | head -n 100000 | tr '\n' ' '
  printf 'to your coil. '
  yes "cut you some x like x like. Your pipe leaks, I'd rather stop it than" | head -n 100000 | tr '\n' ' '
  printf '\nwhy\n'
} | timeout 50 "$PROGRAM" --town 7 > out
grep -qF 'Image: your drip, shared.' out

# Lists and runs of words that a verb or a conjunction looks past, and one question about them all.
{
  printf "I'll watch your root "
  yes 'and your seed' | head -n 100000 | tr '\n' ' '
  printf 'grow '
  yes 'and then wither' | head -n 100000 | tr '\n' ' '
  for phrase in 'the x watched root and' 'as' 'make the x' 'watch slowly' 'cut' 'in half' \
    'water leaving' 'to' 'not forget to' 'give me a kind and' 'the little leave' 'root as big'
  do
    yes "$phrase" | head -n 50000 | tr '\n' ' '
  done
  printf '\nwhy\nWhat does '
  yes 'your sour root' | head -n 200000 | tr '\n' ' '
  printf 'mean?\n'
} | timeout 50 "$PROGRAM" --town 7 > out
grep -qF 'Image: your seed, made smaller.' out
grep -qF '"Sour?" says Hessa.' out

# Runs of the words for how much, and of what may follow "before it".
{
  printf "I'll make your root "
  yes 'a little a tiny bit' | head -n 100000 | tr '\n' ' '
  printf "longer. I'll prune your vine before it "
  yes 'spreads and' | head -n 100000 | tr '\n' ' '
  printf 'kills your seed. I want '
  for phrase in 'a bit more x and' 'I want more' 'before it' 'before x' 'after it eats your moss'
  do
    yes "$phrase" | head -n 50000 | tr '\n' ' '
  done
  printf '\nwhy\n'
} | timeout 50 "$PROGRAM" --town 7 > out
grep -qF 'Image: your root, made bigger.' out
grep -qF 'Image: your seed, done away with. Meaning: something has happened' out

{
  yes 'Cheer up' | head -n 50000
  echo 'why all'
} | timeout 50 "$PROGRAM" --town 7 > out
test "$(grep -cF 'Image: up.' out)" = 50000

# 50,000 lessons, a line that uses them all, and one of 200,000 clauses that's said twice.
seq 50000 | tr '0-9' 'a-j' | sed 's/.*/zq&x/' > words
{
  sed 's/.*/teach & as mop/' words
  echo 'teach swab as mop'
  sed 's/.*/&ing your puddle,/' words | tr '\n' ' '
  echo
  yes "I'll swab your vine and" | head -n 200000 | tr '\n' ' '
  printf '\nagain\nwhy all\n'
} | timeout 50 "$PROGRAM" --town 7 > out
test "$(grep -cF 'You had taught' out)" = 50002
test "$(grep -cF 'Image: your vine, made smaller.' out)" = 2
test "$(grep -cF ' = mop' out)" = 50001

# A line of 200,000 clauses whose verbs are qualities that have been taught.
{
  printf 'teach dry as mop\nteach freeze as keep\n'
  yes "I'll dry your vine and I'm freezing your root," | head -n 100000 | tr '\n' ' '
  printf '\nwhy\n'
} | timeout 50 "$PROGRAM" --town 7 > out
test "$(grep -cF 'You had taught' out)" = 2
grep -qF 'Image: your root, kept as it is.' out
