#!/bin/sh
# Plays town 7 from arrival to the toast, in sentences that a person made up, and checks the layout.
set -eu

"$PROGRAM" --town 7 > out <<'LINES'
Cheer up!
why
May your vine wither and your roots run deep
go odo
Come down and have a crumb with me
go marl
I'll plant your seeds for a taste of your moss, and that's a sour promise
go ines
Step into my hive, we'll be well down
go tobit
I'll bake you a fresh loaf for a peek in your oven. Sour as a lemon.
go wren
I'll smoke out the swarm and fill the comb
May your garden be shared, your crock never crack, and your queen grow fat
leave
LINES

for expected in \
  'Image: up. Meaning: you are in danger.' \
  'You won over 6 of the 6 residents, and gave the toast.' \
  'garden = health, moss = meals, vine = pain, root = sleep, seed = strength'
do
  tr '\n' ' ' < out | grep -qF -- "$expected" || { echo "expected '$expected' in:"; cat out; exit 1; }
done

awk 'length > 78 { print "too wide: " $0; exit 1 }' out
