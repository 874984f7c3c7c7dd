#!/bin/sh
# Runs the scripts in examples/, and some large ones, through the built program.
set -eu
. "$(dirname "$0")/helpers.sh"
examples=$(dirname "$0")/../examples

# README.md's first example, and its two ways round an exploding pool that's stopped.
expect_printed 'yes  23.15%  33.08%  +9.93%' \
  -e 'compare 4d6 drop lowest >= 15 as "book", 4d6 reroll 1 drop lowest >= 15 as "house"'
expect_printed 'finished: 7.65' -e 'p = 4d6; show highest(p explode)'
expect_printed 'finished: 18.54' -e 'show 4d6 explode reroll lowest' --limit 5

expect_printed 'Average: 12.24 (exactly 15869/1296)' "$examples/stats.dice"
expect_printed '763/3888' "$examples/pool.dice"

# These two were also worked out by a separate program, which knew only this duel.
expect_printed 'falls: 1915961143389006362137285812637/5033164800000000000000000000000' \
  "$examples/duel.dice"
expect_printed '(cut off): 73230188218631829/335544320000000000000000000000' "$examples/duel.dice"

expect_printed 'Average: 3500.00 (exactly 3500)' -e 'show 1000d6'
expect_printed 'Average: 60.00 (exactly 60)' -e 'show 200d10 count >= 8'
expect_printed 'Average: 504.00 (exactly 504)' -e 'show 50d20 drop lowest drop highest'
expect_printed 'finished: 5.00' -e 'n = 0; while d6 < 6 { n += 1 }; show n' --limit 1000
expect_printed 'Average: 80.00 (exactly 80)' -e 'show [10d6, 10d8]'
expect_printed 'finished: 17.61' -e 'show [3d8 explode, d6 explode] keep highest 3'
expect_printed 'finished: 2.00' -e 'p = 6d6; show p explode count >= 5'

# These are near the default of --max-states, except for the last, which is README.md's way round it.
score='4d6 drop lowest'
expect_printed 'Average: 61.22' \
  -e "a = $score; b = $score; c = $score; e = $score; f = $score; show a + b + c + e + f"
expect_printed 'Average: 3.00 (exactly 3)' -e 'p = 15d10; show (p count >= 8) - (p count 1)'
expect_printed 'Average: 73.47' -e "sum = 0; repeat 6 { sum += $score }; show sum" --max-states 91

expect_printed 'yes  50.00%  75.00%  +25.00%' "$examples/flanking.dice"
expect_printed 'Average: 1050.00 vs 1053.50 (+3.50)' -e 'compare 300d6, 301d6'

# The longest range. The first shares its rolls among the values, and the second has new ones at each.
expect_printed '1999   0.00%   0.00%    0.00%' \
  -e 'compare 300d6 >= n as "a", 301d6 >= n as "b" for n from 1000 to 1999'
expect_printed '10000  5000.50' -e 'compare d(n) for n from 10 to 10000 by 10'

# Long tails, and the most outcomes that the default of --max-states allows.
expect_printed '29 or more        0.27%        0.85%    +0.58%' \
  -e 'compare 2d6 explode, 2d8 explode' --fold 1
expect_printed '1500002 or more  25.00%' -e 'show d2000000' --fold 25
