#!/bin/sh
# Short scripts with too many states have to be stopped by default. None takes more than 1 GB.
set -eu
. "$(dirname "$0")/helpers.sh"

expect_stopped() {
  expect_exit 4 -e "$1"
  [ ! -s out ] || fail 'no odds' out
  grep -q '^-e:1:.* 2000000 .*--max-states' err || fail 'to be told of --max-states' err
}

score='4d6 drop lowest'
expect_stopped "a = $score; b = $score; c = $score; e = $score; f = $score; g = $score
show a + b + c + e + f + g"
expect_stopped 'p = 5d10 explode; show p count >= 8'
expect_stopped 'show 4d6 explode reroll lowest'
expect_stopped 'show d1000000000000'
