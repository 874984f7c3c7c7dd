#!/bin/sh
# Short scripts with too many states have to be stopped by default. None takes more than 1 GB.
set -eu

expect_stopped() {
  code=0
  "$PROGRAM" -e "$1" > out 2> err || code=$?
  if [ "$code" != 4 ] || [ -s out ] || ! grep -q '^-e:1:.* 2000000 .*--max-states' err; then
    echo "$1: expected to be stopped with no odds, but got exit code $code: $(cat err)"
    exit 1
  fi
}

score='4d6 drop lowest'
expect_stopped "a = $score; b = $score; c = $score; e = $score; f = $score; g = $score
show a + b + c + e + f + g"
expect_stopped 'p = 5d10 explode; show p count >= 8'
expect_stopped 'show 4d6 explode reroll lowest'
expect_stopped 'show d1000000000000'
