#!/bin/sh
# The built game reads CR LF lines from a pipe, and leaves when its input ends.
set -eu

expect_text() {
  grep -qF -- "$1" out || { echo "expected '$1', but got: $(head -c 4000 out)"; exit 1; }
}

printf 'go baker\r\nask loaf\n' | "$PROGRAM" --town 1 > out
expect_text 'The loaf is the whole business'
expect_text 'Stay down'
