#!/bin/sh
# Short scripts that mustn't look as if they've hung. Each takes a few seconds at most, so the time
# allowed has room for a slow machine.
set -eu
. "$(dirname "$0")/helpers.sh"

most_seconds=30
expect_soon() { expect_printed "$1" -e "$2" --no-fractions --fold 5; }

expect_soon 'Average: 17.85' 'define attack(roll, hp) { if roll >= 12 { return hp - d8 }; return hp }
show attack(d20, attack(d20, attack(d20, attack(d20, attack(d20, attack(d20, 30))))))'

expect_soon '2  34.62%    73.08%' 'p = 7d10; while highest(p) < 8 { p = 7d10 }; show p count >= 8'
expect_soon '10  52.17%    52.17%' 'repeat 2 { p = 7d10 }; show highest(p)'

expect_soon 'yes  55.43%' 'hero = 40; troll = 40
while hero > 0 and troll > 0 {
  if 3d10 explode >= 3d10 explode { troll -= 2d6 } else { hero -= 2d6 }
}
show hero > 0'

# No two states have the same modifiers.
expect_soon 'yes  52.67%' 'hero = 40; troll = 40
while hero > 0 and troll > 0 {
  if 4d12 explode + hero >= 4d12 explode + troll { troll -= 2d6 } else { hero -= 2d6 }
}
show hero > 0'

expect_soon 'yes  42.73%' 'p = 7d10
show p explode keep highest 3
show (p explode keep highest 3) >= 30 given (p count 1) == 0'
expect_text out 'finished: 28.21'
expect_text out 'assumed: 47.83%'
expect_soon 'finished: 35.71' 'p = 8d10; show p explode keep highest 4'
expect_soon 'finished: 44.89' 'p = 10d10; show p explode keep highest 5; show p count 1'
