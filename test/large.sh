#!/bin/sh
# A line has no limit, and nor has a visit. Neither should make the game slow.
set -eu

# One clause of 4 MB, and then one line of 200,000 clauses.
{
  yes 'your knot rope the' | head -n 200000 | tr '\n' ' '
  echo
  yes "I'll cut your coil and" | head -n 200000 | tr '\n' ' '
  printf 'up\nwhy\n'
} | timeout 50 "$PROGRAM" --town 7 > out
grep -qF 'Image: up.' out

{
  yes 'Cheer up' | head -n 50000
  echo 'why all'
} | timeout 50 "$PROGRAM" --town 7 > out
test "$(grep -cF 'Image: up.' out)" = 50000
