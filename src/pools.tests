// What a pool and its steps mean.
import ./running { odds }

test "dice are kept, dropped and counted" {
  expect odds("show 4d6 keep highest 3 == 18") == "no:425/432 yes:7/432"
  expect odds("show 2d4 keep lowest - 1") == "0:7/16 1:5/16 2:3/16 3:1/16"
  expect odds("show 3d3 drop highest drop lowest") == "1:7/27 2:13/27 3:7/27"
  expect odds("show 2d2 keep highest 5") == odds("show 2d2")
  expect odds("show 2d2 drop lowest 5") == "0:1"
  expect odds("show 2d6 count >= 5") == "0:4/9 1:4/9 2:1/9"
  expect odds("show 2d[-1, 0, 0] count -1") == "0:4/9 1:4/9 2:1/9"
  expect odds("show [1, 2] count d2") == "1:1"
}

test "a saved pool has the same dice everywhere" {
  expect odds("p = 2d6; show p - highest(p) - lowest(p)") == "0:1"
  expect odds("p = 3d4; q = p drop lowest; show p - q == lowest(p) and size(q) == 2") == "yes:1"
}

test "brackets put dice and numbers in one pool" {
  expect odds("show [d2, d3] keep highest") == "1:1/6 2:1/2 3:1/3"
  expect odds("show size([2d6, total(2d6), 5, []])") == "4:1"
  expect odds("show highest([d4, 9, 0])") == "9:1" and odds("show lowest([d4, 9, 0])") == "0:1"
}

test "a pool's mistakes are reported" {
  expect odds("show (2d6 + 1) keep highest")
    == "15: this needs a pool of dice, but can get a number"
  expect odds("show 2d6 count 1 keep lowest")
    == "17: this needs a pool of dice, but can get a number"
  expect odds("show 2d6 keep highest (d2 - 2)") == "9: this has to be at least 0, but can be -1"
  expect odds("show highest((d2 - 1)d6)") == "5: this pool can be empty"
  expect odds("p = 2d[9223372036854775807]; show size(p); show p")
    == "48: this can give a number that's too large"
}

test "a pool in round brackets isn't taken for a number of dice" {
  start = "these brackets say how many dice to take, but can hold a pool of two or more."
  expect odds("p = 4d6; q = 3d6; show q reroll lowest(p)")
    == "39: {start} Write `total(…)` if you mean its total."
      + " To reroll the dice that match its lowest face, write `reroll == lowest(…)`"
  expect odds("show 3d6 reroll highest (2d2)").ends_with("write `reroll == highest(…)`")
  expect odds("show 3d6 drop lowest(2d2)") == "21: {start} Write `total(…)` if you mean its total"
  expect odds("n = d2; show 3d2 keep highest(n)") == "1:1/16 2:1/2 3:3/16 4:1/4"
  expect odds("p = 2d2; q = d2; show q reroll == lowest(p)") == "1:3/8 2:5/8"
}

// These take different ways through the shortcuts, and 30d10 has too many pools to list.
table SampleAmount | text: Str                        | can_be_several: Bool {
  number           | "2"                              | false
  no_dice          | "0d6"                            | false
  one_die          | "d2"                             | false
  two_dice         | "2d2"                            | true
  in_some_runs     | "(d2)d1"                         | true
  plain_numbers    | "[1, 1]"                         | true
  many_dice        | "30d10"                          | true
  one_of_many      | "30d10 keep lowest"              | false
  two_of_many      | "30d10 keep lowest 2"            | true
  one_rerolled     | "2d2 reroll lowest drop highest" | false
  two_rerolled     | "2d2 reroll lowest"              | true
  kept_at_last     | "2d2 keep lowest 2 reroll 1"     | true
  counted          | "30d10 count 1"                  | false
  added_up         | "total(30d10)"                   | false
  plus_nothing     | "2d2 + 0"                        | false
}

// The ways for a VALUE to reach a STEP's brackets.
fn any_route() -> Text {
  each(
    `show 3d2 STEP(VALUE)`,
    `show 3d2 STEP ((VALUE))`,
    `n = VALUE; m = n; show n; show [d2, 2d2 STEP(m)]`,
    `n = 1; repeat 2 { x = 3d2 STEP(n); n = VALUE }; show x`,
    `define f(n) { return 3d2 STEP(n) }; show f(VALUE)`,
    `define f(n) { return n }; x = f(VALUE); show 3d2 STEP(f(VALUE))`,
  )
}

test "a number of dice in brackets is refused just if it can be a pool of two or more" {
  amount = each(SampleAmount.all)
  script = any_route().replace("STEP", each("keep highest", "drop lowest", "reroll lowest"))
  found = odds(script.replace("VALUE", amount.text))
  if amount.can_be_several {
    expect found.contains("how many dice to take")
  } else {
    expect found == odds(script.replace("VALUE", "total({amount.text})"))
  }
}

test "a pool is still its total if it isn't alone in the brackets of a number of dice" {
  expect odds("p = 2d2; show 5d2 keep highest {each("2d2", "p", "(2)d(2)", "(p + 0)")}")
    == odds("show 5d2 keep highest total(2d2)")
  expect odds("show d4 reroll (2d2) count (2d2)") == odds("show d4 reroll 2d2 count 2d2")
}

test "a die is rerolled once, and the new face stands" {
  expect odds("show d4 reroll <= 2") == "1:1/8 2:1/8 3:3/8 4:3/8"
  expect odds("show d2 reroll 1 reroll 1") == "1:1/8 2:7/8"
  expect odds("show 2d2 reroll lowest") == "2:1/8 3:1/2 4:3/8"
  expect odds("show 2d3 reroll highest 9") == odds("show 2d3")
  expect odds("show [d2, 5] reroll 1") == "6:1/4 7:3/4"
  expect odds("show [d2, 1] reroll 1")
    == "13: this can reach a plain number, which has no die to roll"
}

test "rerolling a saved pool leaves it as it was, and each reroll is a new one" {
  expect odds("p = d2; q = p reroll 1; show q - p") == "0:3/4 1:1/4"
  expect odds("p = d2; show p reroll 1 == p reroll 1") == "no:1/4 yes:3/4"
}

test "of two equal faces, the die with fewer sides is the lower" {
  expect odds("p = [d3, d2]; show p reroll lowest given p == 2") == "2:1/2 3:1/2"
}

test "of two equal faces, a plain number is the lower, and a die with its own faces the higher" {
  expect odds("show [1, d1] drop lowest reroll 1") == "1:1"
  expect odds("show [d[1, 9], d1] keep highest reroll 1") == "1:1/4 9:3/4"
}

test "of two equal faces on dice with their own faces, the die that's first written is the lower" {
  expect odds("show [d[1,1,2], d[1,1,9]] keep highest reroll 1") == "1:8/27 2:2/9 9:13/27"
  expect odds("show [d[1,1,9], d[1,1,2]] keep highest reroll 1") == "1:8/27 2:10/27 9:1/3"
  expect odds("x = d[9,1,1]; show [d[1,1,2], d[1,1,9]] keep highest reroll 1")
    == "1:8/27 2:10/27 9:1/3"
}

test "a die that's written in a question counts as written for that question alone" {
  (two_first, nine_first) =
    ("show [d[1,2], d[1,9]] reroll lowest >= 10", "show [d[1,9], d[1,2]] reroll lowest >= 10")
  expect odds("show 1 given d[1,9] > 0; {two_first}") == "no:3/8 yes:5/8"
  expect odds(nine_first) == "no:1/4 yes:3/4"
  expect odds("{nine_first}; {two_first}") == "no:3/8 yes:5/8"

  saved = "show d[1,9]; p = [d[1,2], d[1,9]]"
  expect odds("{saved}; show p reroll lowest >= 10") == "no:3/8 yes:5/8"
  expect odds("{saved}; {nine_first}") == "no:3/8 yes:5/8"

  expect odds("{nine_first}; {two_first}; x = d[1,9]; {two_first}") == "no:1/4 yes:3/4"
  expect odds("show d[1,2]; define f() \{ return d[1,9] }; {two_first}") == "no:1/4 yes:3/4"
}

test "an exploding die gets as many extra rolls as the limit" {
  expect odds("show d2 explode", limit: 0) == "1:1/2 cut:1/2"
  expect odds("show d2 explode", limit: 2) == "1:1/2 3:1/4 5:1/8 cut:1/8"
  expect odds("show d3 explode on >= 2", limit: 1) == "1:1/3 3:1/9 4:1/9 cut:4/9"
  expect odds("show d2 explode >= 2", limit: 1) == "no:1/2 yes:1/4 cut:1/4"
  expect odds("show 2d2 explode keep lowest", limit: 1) == "1:1/2 3:1/16 cut:7/16"
  expect odds("show size([d[1, 0] explode, 7] explode on 9)", limit: 1) == "2:3/4 cut:1/4"
  expect odds("show [5] explode") == "5:1"
  expect odds("show d1 explode") == "cut:1" and odds("show 0d1 explode") == "0:1"
}
