#!/bin/sh
# The example in README.md runs as it's shown.
set -eu

sed -n '/^```text$/,/^```$/p' "$(dirname "$0")/../README.md" | grep -v '^```' > example
sed -n 's/^> //p' example | "$PROGRAM" --town 7 > out

shown=$(grep -v '^> ' example | tr '\n' '~')
test -n "$shown"
tr '\n' '~' < out | grep -qF -- "$shown" || { echo "README.md's example isn't in:"; cat out; exit 1; }
