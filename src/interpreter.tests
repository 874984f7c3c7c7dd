import ./parser
import ./running

// Lists the last answer's chances, or else says what the mistake was.
fn odds(source: Str, limit: Size = 20) -> Text {
  script = parser.parse(source) catch mistake { return "can't parse: {mistake.message}" }
  answers = running.answers(script, limit) catch Mistake(mistake) {
    return "{mistake.at}: {mistake.message}"
  }

  chances = answers[answers.size - 1].odds else return "impossible"
  var rows = chances.weights
    .map((value, weight) => {
      (place, label) = match value {
        :number(number) => (number, "{number}")
        :truth(truth) => (0, if truth { "yes" } else { "no" })
        :word(word) => (0, copy script.words[word])
      }

      (place, "{label}:{chances.share(weight).text()}")
    })
    .sorted()
    .map(row => copy row.1)
  if not chances.cut_off.is_zero() { rows.push("cut:{chances.share(chances.cut_off).text()}") }
  rows.join(" ")
}

test "a saved roll is one roll, and a roll that's written twice is two" {
  expect odds("x = d3; show x + x") == "2:1/3 4:1/3 6:1/3"
  expect odds("show d3 + d3") == "2:1/9 3:2/9 4:1/3 5:2/9 6:1/9"
  expect odds("x = 3d6; y = x; show x - y") == "0:1"
  expect odds("x = d6; y = d6; show x == y") == "no:5/6 yes:1/6"
  expect odds("x = d2; y = x; x = d2; show x == y") == "no:1/2 yes:1/2"
  expect odds("x = d2; show x; show x * x") == "1:1/2 4:1/2"
}

test "the number of dice and of sides can be rolled too" {
  expect odds("show (d2)d2") == "1:1/4 2:3/8 3:1/4 4:1/8"
  expect odds("n = 2; show n d(d2)") == "2:5/8 3:1/4 4:1/8"
  expect odds("show 0d6") == "0:1"
}

test "chances stay exact when they outgrow 64 bits" {
  expect odds("show 30d6 == 30")
    == "no:221073919720733357899775/221073919720733357899776 yes:1/221073919720733357899776"
}

test odds {
  "show 2 + 3 * 4 - 10 - 1"                => "3:1"
  "show -7 / 2"                            => "-4:1"
  "show -7 % 2"                            => "1:1"
  "show -d2 + 1"                           => "-1:1/2 0:1/2"
  "x = 5; x -= 1 + 1; x += 10; show x"     => "13:1"
  "show max(d2, d2, 0)"                    => "1:1/4 2:3/4"
  "show min(d2, d2)"                       => "1:3/4 2:1/4"
  "show abs(d3 - 2)"                       => "0:1/3 1:2/3"
  "show (d2 == 1) != yes"                  => "no:1/2 yes:1/2"
  "show yes or no and no"                  => "yes:1"
  "show not 1 > 2 and 2 <= 2"              => "yes:1"
  "x = d2 - 1; show x != 0 and 4 / x == 4" => "no:1/2 yes:1/2"
  "x = d2 - 1; show x == 0 or 4 / x < 4"   => "no:1/2 yes:1/2"
  `x = "hit"; show x == "hit" and x != "miss" and x != 0` => "yes:1"
  "show (-9223372036854775807 - 1) % -1"   => "0:1"
}

test "operators bind from `or`, the loosest, to steps, the tightest" {
  expect odds("show no and no or yes") == "yes:1"
  expect odds("show not no and no") == "no:1" and odds("show not yes or yes") == "yes:1"
  expect odds("show not not 1 == 1") == "yes:1"
  expect odds("show 1 + 1 == 4 - 2") == "yes:1"
  expect odds("show 1 + 7 % 4 - 6 / 2") == "1:1"
  expect odds("show 2 * 7 / 4 % 2") == "1:1"
  expect odds("show -[1, 2] keep highest") == "-2:1"
  expect odds("show 3d1 keep highest 2 * 2") == "4:1"
}

test "a mistake is reported however few runs reach it" {
  expect odds("show 1 / (20d6 - 120)") == "7: this can divide by zero"
  expect odds("show (d6 - 2)d6") == "6: this has to be at least 0, but can be -1"
  expect odds("show d0") == "6: this has to be at least 1, but can be 0"
  expect odds("show 1 + (d6 > 3)") == "7: this needs a number, but can get a yes or no"
  expect odds("show d6 and yes")
    == "8: this needs a yes or no, such as `x > 0`, but can get a number"
  expect odds(`show "hit" + 1`) == "11: this needs a number, but can get a word"
  expect odds("show d999999999999999999") == "6: this can give a number that's too large"
  expect odds("show 1 == yes") == "7: this needs a number, but can get a yes or no"
  expect odds("show 9223372036854775806 + d2") == "25: this can give a number that's too large"
  expect odds("show (-9223372036854775807 - 1) / -1")
    == "32: this can give a number that's too large"
  expect odds("show abs(-9223372036854775807 - 1)") == "5: this can give a number that's too large"
}

test "each run takes its own branch" {
  expect odds(`r = d6; if r == 6 { x = d2 } else if r > 3 { x = 1 } else { x = 0 }; show x`)
    == "0:1/2 1:5/12 2:1/12"
  expect odds("if d2 == 1 \{\n  x = 1\n}\nelse \{\n  x = 2\n}\nshow x") == "1:1/2 2:1/2"
  expect odds(`x = d2 - 1; if x > 0 { x = 4 / x }; show x`) == "0:1/2 4:1/2"
  expect odds(`if d6 > 1 { x = 1 }; show x`) == "26: some runs get here before `x` has a value"
}

test "a while loop gets exactly as many passes as the limit, and then the run is cut off" {
  flips = `n = 0; while d2 == 1 { n += 1 }; show n`
  expect odds(flips, limit: 0) == "0:1/2 cut:1/2"
  expect odds(flips, limit: 2) == "0:1/2 1:1/4 2:1/8 cut:1/8"
  expect odds(`n = 0; while n < 20 { n += 1 }; show n`) == "20:1"
  expect odds(`n = 0; while n < 21 { n += 1 }; show n`) == "cut:1"
}

test "a run that's cut off stays cut off, but earlier questions still see it" {
  script = parser.parse(`x = d2; show x; while x == 1 {}; x = 7; show x`)
  expect running.answers(script, 3)
      .filter_map(answer => answer.odds.map(each => each.share(each.cut_off).text()))
    == ["0", "1/2"]
}

test "each loop has the whole limit, even inside another" {
  expect odds(`n = 0; while n < 4 { k = 0; while k < 2 { k += 1; n += 1 } }; show n`, limit: 2)
    == "4:1"
}

test "repeat rolls its count once, and isn't limited" {
  expect odds(`n = 0; repeat d3 { n += 1 }; show n`, limit: 0) == "1:1/3 2:1/3 3:1/3"
  expect odds(`n = 3; repeat n { n += 1 }; show n`) == "6:1"
  expect odds(`n = 0; repeat 30 { n += d6 }; show n`) == odds("show 30d6")
}

test "a question can assume that an event happened" {
  expect odds("a = d6; b = d6; show a given a + b >= 11") == "5:1/3 6:2/3"
  expect odds("show d2 given d2 == 1") == "1:1/2 2:1/2"
  expect odds("x = d3 - 1; show 2 / x given x > 0") == "1:1/2 2:1/2"
  expect odds("x = d6; show x given x > 6") == "impossible"
  expect odds("x = d2; show x given x == 1; show x") == "1:1/2 2:1/2"
}

test "an assumption doesn't rule out the runs that were cut off" {
  flips = `n = 0; while d2 == 1 { n += 1 }; show n`
  expect odds(flips + " given n > 0", limit: 2) == "1:1/2 2:1/4 cut:1/4"
  expect odds(flips + " given n > 5", limit: 2) == "cut:1"
}

// Without forgetting, there would be 20^12 states.
test "rolls that have been used up don't multiply the states" {
  attacks = List.filled_by(12, n => "roll{n} = d20; if roll{n} > 10 \{ hits += 1 }\n").join("")
  expect odds("hits = 0\n{attacks}show hits == 12") == "no:4095/4096 yes:1/4096"
}

test "a value is remembered for a later pass, and a mistake in an unused one is still found" {
  expect odds(`a = 0; b = 0; c = d2; repeat 2 { a = b; b = c }; show a`) == "1:1/2 2:1/2"
  expect odds(`x = d2; unused = 1 / (x - 1); show 1`) == "19: this can divide by zero"
}

test "dice are kept, dropped and counted" {
  expect odds("show 4d6 keep highest 3 == 18") == "no:425/432 yes:7/432"
  expect odds("show 2d4 keep lowest - 1") == "0:7/16 1:5/16 2:3/16 3:1/16"
  expect odds("show 3d3 drop highest drop lowest") == "1:7/27 2:13/27 3:7/27"
  expect odds("show 2d2 keep highest 5") == odds("show 2d2")
  expect odds("show 2d2 drop lowest 5") == "0:1"
  expect odds("show 2d6 count >= 5") == "0:4/9 1:4/9 2:1/9"
  expect odds("show 2d[-1, 0, 0] count -1") == "0:4/9 1:4/9 2:1/9"
  expect odds("show [1, 2] count d2") == "1:1"
}

test "a saved pool has the same dice everywhere" {
  expect odds("p = 2d6; show p - highest(p) - lowest(p)") == "0:1"
  expect odds("p = 3d4; q = p drop lowest; show p - q == lowest(p) and size(q) == 2") == "yes:1"
}

test "brackets put dice and numbers in one pool" {
  expect odds("show [d2, d3] keep highest") == "1:1/6 2:1/2 3:1/3"
  expect odds("show size([2d6, total(2d6), 5, []])") == "4:1"
  expect odds("show highest([d4, 9, 0])") == "9:1" and odds("show lowest([d4, 9, 0])") == "0:1"
}

test "a pool's mistakes are reported" {
  expect odds("show (2d6 + 1) keep highest")
    == "15: this needs a pool of dice, but can get a number"
  expect odds("show 2d6 count 1 keep lowest")
    == "17: this needs a pool of dice, but can get a number"
  expect odds("show 2d6 keep highest (d2 - 2)") == "9: this has to be at least 0, but can be -1"
  expect odds("show highest((d2 - 1)d6)") == "5: this pool can be empty"
  expect odds("p = 2d[9223372036854775807]; show size(p); show p")
    == "48: this can give a number that's too large"
}

test "a pool in round brackets isn't taken for a number of dice" {
  start = "these brackets say how many dice to take, but can hold a pool of two or more."
  expect odds("p = 4d6; q = 3d6; show q reroll lowest(p)")
    == "39: {start} Write `total(…)` if you mean its total."
      + " To reroll the dice that match its lowest face, write `reroll == lowest(…)`"
  expect odds("show 3d6 reroll highest (2d2)").ends_with("write `reroll == highest(…)`")
  expect odds("show 3d6 drop lowest(2d2)") == "21: {start} Write `total(…)` if you mean its total"
  expect odds("n = d2; show 3d2 keep highest(n)") == "1:1/16 2:1/2 3:3/16 4:1/4"
  expect odds("p = 2d2; q = d2; show q reroll == lowest(p)") == "1:3/8 2:5/8"
}

// These take different ways through the shortcuts, and 30d10 has too many pools to list.
table SampleAmount | text: Str                        | can_be_several: Bool {
  number           | "2"                              | false
  no_dice          | "0d6"                            | false
  one_die          | "d2"                             | false
  two_dice         | "2d2"                            | true
  in_some_runs     | "(d2)d1"                         | true
  plain_numbers    | "[1, 1]"                         | true
  many_dice        | "30d10"                          | true
  one_of_many      | "30d10 keep lowest"              | false
  two_of_many      | "30d10 keep lowest 2"            | true
  one_rerolled     | "2d2 reroll lowest drop highest" | false
  two_rerolled     | "2d2 reroll lowest"              | true
  kept_at_last     | "2d2 keep lowest 2 reroll 1"     | true
  counted          | "30d10 count 1"                  | false
  added_up         | "total(30d10)"                   | false
  plus_nothing     | "2d2 + 0"                        | false
}

// The ways for a VALUE to reach a STEP's brackets.
fn any_route() -> Text {
  each(
    `show 3d2 STEP(VALUE)`,
    `show 3d2 STEP ((VALUE))`,
    `n = VALUE; m = n; show n; show [d2, 2d2 STEP(m)]`,
    `n = 1; repeat 2 { x = 3d2 STEP(n); n = VALUE }; show x`,
    `define f(n) { return 3d2 STEP(n) }; show f(VALUE)`,
    `define f(n) { return n }; x = f(VALUE); show 3d2 STEP(f(VALUE))`,
  )
}

test "a number of dice in brackets is refused just if it can be a pool of two or more" {
  amount = each(SampleAmount.all)
  script = any_route().replace("STEP", each("keep highest", "drop lowest", "reroll lowest"))
  found = odds(script.replace("VALUE", amount.text))
  if amount.can_be_several {
    expect found.contains("how many dice to take")
  } else {
    expect found == odds(script.replace("VALUE", "total({amount.text})"))
  }
}

test "a pool is still its total if it isn't alone in the brackets of a number of dice" {
  expect odds("p = 2d2; show 5d2 keep highest {each("2d2", "p", "(2)d(2)", "(p + 0)")}")
    == odds("show 5d2 keep highest total(2d2)")
  expect odds("show d4 reroll (2d2) count (2d2)") == odds("show d4 reroll 2d2 count 2d2")
}

test "a large pool isn't listed because its variable may later be a number of dice" {
  expect odds("n = 30d10; if n > 2 \{ n = 2 }; show 3d2 keep highest(n)")
    == odds("show 3d2 keep highest 2")
}

test "a shortcut doesn't make up a mistake that no run reaches" {
  most = Int.max_value()
  expect odds("p = 2d[{most}]; show 1") == "1:1"
  expect odds("p = 3d[{most}] keep highest 2; show p == \"hit\"") == "no:1"
  expect odds("p = 2d[{most}]; show 1 + p") == "36: this can give a number that's too large"
  expect odds("m = {most}; show [m, m, -m, -m]") == "0:1"
  expect odds("m = {most}; show [m, m, -m, -m] reroll 0") == "0:1"
  expect odds("show 0d[{most}, 1] explode") == "0:1"
  expect odds("p = d[-5, 1, {most}]; show p explode on != 1 > 0 given p < 0", limit: 2)
    == "no:4/9 yes:1/9 cut:4/9"
  expect odds("show d1 explode keep highest (-1)") == "cut:1"
}

test "a roll in brackets has its mistakes, and is cut off, before the next one is reached" {
  expect odds("show [d1 explode, 1 / 0]") == "cut:1"
  expect odds("show [d2 explode, 1 / 0]") == "20: this can divide by zero"
  expect odds("show [d[1, {Int.max_value()}] explode, d1 explode]").ends_with("too large")
  expect odds("show [d2 explode, 0d1 explode, 9] keep highest", limit: 1) == "9:3/4 cut:1/4"
}

test "a die is rerolled once, and the new face stands" {
  expect odds("show d4 reroll <= 2") == "1:1/8 2:1/8 3:3/8 4:3/8"
  expect odds("show d2 reroll 1 reroll 1") == "1:1/8 2:7/8"
  expect odds("show 2d2 reroll lowest") == "2:1/8 3:1/2 4:3/8"
  expect odds("show 2d3 reroll highest 9") == odds("show 2d3")
  expect odds("show [d2, 5] reroll 1") == "6:1/4 7:3/4"
  expect odds("show [d2, 1] reroll 1")
    == "13: this can reach a plain number, which has no die to roll"
}

test "rerolling a saved pool leaves it as it was, and each reroll is a new one" {
  expect odds("p = d2; q = p reroll 1; show q - p") == "0:3/4 1:1/4"
  expect odds("p = d2; show p reroll 1 == p reroll 1") == "no:1/4 yes:3/4"
}

test "of two equal faces, the die with fewer sides is the lower" {
  expect odds("p = [d3, d2]; show p reroll lowest given p == 2") == "2:1/2 3:1/2"
}

test "of two equal faces, a plain number is the lower, and a die with its own faces the higher" {
  expect odds("show [1, d1] drop lowest reroll 1") == "1:1"
  expect odds("show [d[1, 9], d1] keep highest reroll 1") == "1:1/4 9:3/4"
}

test "of two equal faces on dice with their own faces, the die that's first written is the lower" {
  expect odds("show [d[1,1,2], d[1,1,9]] keep highest reroll 1") == "1:8/27 2:2/9 9:13/27"
  expect odds("show [d[1,1,9], d[1,1,2]] keep highest reroll 1") == "1:8/27 2:10/27 9:1/3"
  expect odds("x = d[9,1,1]; show [d[1,1,2], d[1,1,9]] keep highest reroll 1")
    == "1:8/27 2:10/27 9:1/3"
}

test "a die that's written in a question counts as written for that question alone" {
  (two_first, nine_first) =
    ("show [d[1,2], d[1,9]] reroll lowest >= 10", "show [d[1,9], d[1,2]] reroll lowest >= 10")
  expect odds("show 1 given d[1,9] > 0; {two_first}") == "no:3/8 yes:5/8"
  expect odds(nine_first) == "no:1/4 yes:3/4"
  expect odds("{nine_first}; {two_first}") == "no:3/8 yes:5/8"

  saved = "show d[1,9]; p = [d[1,2], d[1,9]]"
  expect odds("{saved}; show p reroll lowest >= 10") == "no:3/8 yes:5/8"
  expect odds("{saved}; {nine_first}") == "no:3/8 yes:5/8"

  expect odds("{nine_first}; {two_first}; x = d[1,9]; {two_first}") == "no:1/4 yes:3/4"
  expect odds("show d[1,2]; define f() \{ return d[1,9] }; {two_first}") == "no:1/4 yes:3/4"
}

test "an exploding die gets as many extra rolls as the limit" {
  expect odds("show d2 explode", limit: 0) == "1:1/2 cut:1/2"
  expect odds("show d2 explode", limit: 2) == "1:1/2 3:1/4 5:1/8 cut:1/8"
  expect odds("show d3 explode on >= 2", limit: 1) == "1:1/3 3:1/9 4:1/9 cut:4/9"
  expect odds("show d2 explode >= 2", limit: 1) == "no:1/2 yes:1/4 cut:1/4"
  expect odds("show 2d2 explode keep lowest", limit: 1) == "1:1/2 3:1/16 cut:7/16"
  expect odds("show size([d[1, 0] explode, 7] explode on 9)", limit: 1) == "2:3/4 cut:1/4"
  expect odds("show [5] explode") == "5:1"
  expect odds("show d1 explode") == "cut:1" and odds("show 0d1 explode") == "0:1"
}

test "a roll that's cut off in one question doesn't affect the next" {
  expect odds("show d2 explode; show d2", limit: 1) == "1:1/2 2:1/2"
}

test "each call is a new roll, and an argument is one roll" {
  expect odds(`define coin() { return d2 }; show coin() + coin()`) == "2:1/4 3:1/2 4:1/4"
  expect odds(`define twice(x) { return x + x }; show twice(d2)`) == "2:1/2 4:1/2"
  expect odds(`define bump(x) { x += 1; return x }; x = d2; show bump(x) - x`) == "1:1"
}

test "a run that returns skips the rest of its procedure" {
  first_two = `define f() { n = 0; while yes { n += 1; if d2 == 2 { return n } }; return 1 / 0 }`
  expect odds(first_two + "; show f()", limit: 2) == "1:1/2 2:1/4 cut:1/4"
  expect odds(`define f(x) { if x == 1 { return 0 }; repeat x - 2 {}; return x }; show f(d2)`)
    == "0:1/2 2:1/2"
  expect odds(`define f() { if d2 == 1 { return 0 } }; show f()`)
    == "7: `f` can end without a `return`"
}

test "procedures take and return pools, and call earlier procedures" {
  procedures = `define best(p) { return p keep highest }; define edge() { return best(2d2) }; `
  expect odds(procedures + "show edge() + edge() reroll 1") == "2:1/32 3:5/16 4:21/32"
}

table SampleStep | text: Str {
  keep_highest   | "keep highest 2"
  keep_lowest    | "keep lowest 3"
  keep_none      | "keep lowest 0"
  drop_highest   | "drop highest"
  drop_lowest    | "drop lowest"
  reroll         | "reroll 1"
  reroll_lowest  | "reroll lowest 2"
  explode        | "explode"
}

type SampleSteps = List<SampleStep> where it.size <= 4
type SampleCount = Int where 0 <= it <= 5

test "a roll's shortcuts agree with changing its dice one step at a time" (
  count: SampleCount,
  steps: SampleSteps,
  is_counted: Bool,
) {
  ending = if is_counted { " count >= 3" } else { "" }
  var by_steps = "p = []; repeat {count} \{ p = [p, d3] }\n"
  for step in steps { by_steps.add("p = p {step.text}\n") }
  at_once = "show {count}d3 " + steps.map(step => step.text).join(" ") + ending
  expect odds(at_once, limit: 1) == odds("{by_steps}show p{ending} given size(p) >= 0", limit: 1)
}

test "large pools are worked out without listing them" {
  expect odds("show 40d10 count >= 6 == 40") == "no:1099511627775/1099511627776 yes:1/1099511627776"
  expect odds("show highest(20d20) <= 10") == "no:1048575/1048576 yes:1/1048576"
  expect odds("show 21d10 drop lowest 10 keep lowest > 5") == "no:1/2 yes:1/2"
}

test "a saved pool explodes and is counted without listing what it becomes" {
  expect odds("p = 5d6; show p explode count >= 5") == odds("show 5d6 explode count >= 5")
}

// Ten d2s can make millions of pools after any of these, so listing those would run out of time.
fn any_changes() -> Text { each("explode", "reroll 1 explode", "explode reroll 3") }

// A question that may keep some of POOL, and then adds them up, counts them or takes the highest.
fn any_usual_question() -> Text {
  kept = "POOL " + each("", "keep highest 2", "keep lowest 2", "drop highest 4 drop lowest 4")
  each("show {kept}", "show {kept} count >= 5", "show highest({kept})")
}

test "the usual steps cost little on a saved pool, and give what they give on a fresh roll" {
  (changes, question) = (any_changes(), any_usual_question())
  expect odds("p = 10d2; " + question.replace("POOL", "p {changes}"))
    == odds(question.replace("POOL", "10d2 {changes}"))
}

// Steps that roll some of a pool again, where most of its dice can't affect how that goes.
fn any_rolling_steps() -> Text {
  each(
    "explode",
    "explode keep highest 3",
    "explode keep lowest 3",
    "explode drop lowest drop highest",
    "explode on >= 9 keep highest 2",
    "explode keep highest 3 count > 12",
    "drop lowest explode keep highest 3",
    "reroll 1 explode keep highest 2",
  )
}

test "steps cost little on a saved pool with many states, and give what they do on a fresh roll" {
  steps = any_rolling_steps()
  expect odds("p = 7d10; show p {steps}", limit: 10) == odds("show 7d10 {steps}", limit: 10)
}

test "a saved pool's steps cost little wherever they're written" {
  script = each(
    `x = POOL explode keep highest 3; show x`,
    `n = 3; show POOL explode keep highest n + 1`,
    `if POOL explode keep highest 3 > 30 { x = 1 } else { x = 0 }; show x`,
    `show d2 given POOL explode keep highest 3 > 30`,
    `show [POOL, d2] explode keep highest 3`,
  )

  expect odds("p = 7d10; " + script.replace("POOL", "p"), limit: 10)
    == odds(script.replace("POOL", "7d10"), limit: 10)
}

test "pools that are merged before a roll keep all else that's needed of them" {
  expect odds("p = 2d2; x = highest(p) + d2; show x - highest(p)") == "1:1/2 2:1/2"
  expect odds("p = 2d2; x = p reroll 1 keep highest; show x given p == 2") == "1:1/4 2:3/4"
  expect odds("p = 2d2; show p reroll 1 keep highest given p count 1 == 2") == "1:1/4 2:3/4"

  // These runs have returned, so they have no pool.
  early = `define f() { p = 2d2; if p < 4 { return p }; return highest(p) + d1 * 9 }`
  expect odds(early + "; show f()") == "2:1/4 3:1/2 11:1/4"
}

test "pools that are too unlike to merge give the same odds" {
  expect odds("p = 2d50; show highest(p) * 100 + lowest(p) + d2 > 5051")
    == "no:4999/5000 yes:1/5000"
}

test "pools that are merged before a roll have a mistake just if some run reaches it" {
  expect odds("p = [d2, 1]; show p reroll 1")
    == "20: this can reach a plain number, which has no die to roll"
  expect odds("p = [d2, 1]; show d1 == 2 and p reroll 1 > 0") == "no:1"
  expect odds("p = 2d2; show p reroll 1 keep highest (3 - highest(p) * 2)")
    == "25: this has to be at least 0, but can be -1"
}

test "rolling like dice together doesn't change which mistake is met first" {
  script =
    "p = 4d3; x = p reroll lowest 3 explode on 1; show ((highest(x) * 3 + x + 12) % 13 - 3)d1"
  expect odds(script, limit: 2).ends_with("this has to be at least 0, but can be -2")
}

test "the usual steps cost little on rolls in brackets, and give what they give on one roll" {
  (changes, question) = (any_changes(), any_usual_question())
  pool = each(
    "[4d2, 6d2] {changes}",
    "[p, 8d2] {changes}",
    "[4d2 {changes}, 6d2 {changes}]",
    "[d2 {changes}, [3d2 {changes}, 0d2, 6d2 {changes}]]",
  )

  expect odds("p = 2d2; " + question.replace("POOL", pool))
    == odds(question.replace("POOL", "10d2 {changes}"))
}

test "rolls in brackets are added, or the best is taken, without listing their pools" {
  expect odds("show [10d6, 10d8]") == odds("show 10d6 + 10d8")
  expect odds("show highest([3d8 explode, d6 explode])")
    == odds("show max(highest(3d8 explode), d6 explode)")
}

test "a very long chain of calls is a mistake, and not a crash" {
  chain = List.filled_by(20_000, n => "define f{n + 1}(x) \{ return f{n}(x) + 1 }\n").join("")
  source = `define f0(x) { return x };` + chain
  expect odds(source + "show f500(d2)") == "501:1/2 502:1/2"
  expect odds(source + "show f20000(d2)").ends_with("are nested too deeply")
}

test "nesting that's near the parser's limits can be run" {
  deepest = "0 + 1 * highest((".repeat(99) + "1" + ")d1)".repeat(99)
  expect odds("repeat 1 \{".repeat(998) + "x = {deepest}" + "}".repeat(998) + "; show x") == "1:1"
}

const attack = `define attack(roll, hp) { if roll >= 12 { return hp - d8 }; return hp }; `

test "one call's result is passed to the next without working it out for each roll" {
  expect odds(attack + "show " + "attack(d20, ".repeat(6) + "30))))))")
    == odds(attack + `hp = 30; repeat 6 { hp = attack(d20, hp) }; show hp`)
}

// Each place where an X is worked out after another roll. If that were done again for each outcome
// of the roll, twenty levels would never end.
fn any_later_operand() -> Text {
  each(
    "d4 + (X)",
    "max(d4, X)",
    "last(d2, d3, X)",
    "total([d4, 0 + (X)])",
    "total([(d3)d1, [(d2)d1, (X)d1]])",
    "(d3)d((X) + 1)",
    "3d4 keep highest d3 count (X)",
    "total([2d3 reroll d3 reroll (X), 1])",
  )
}

test "a roll that's nested in others costs little, and gives what it does when it's saved" {
  level = "({any_later_operand()}) % 3"
  var nested = "1"
  for _ in 0..20 { nested = level.replace("X", nested) }
  last = `define last(a, b, c) { return a * b + c }; `
  expect odds(last + "show {nested}")
    == odds(last + "x = 1; repeat 20 \{ x = {level.replace("X", "x")} }; show x")
}

// Each way to come back to a line that replaces the pool p. OLD is just before that line.
fn any_replacing() -> Text {
  each(
    `p = 6d10; while highest(p) < 8 { OLD p = 6d10 }`,
    `p = 6d10; if highest(p) < 8 { OLD p = 6d10 }`,
    `repeat 3 { OLD p = 6d10 }`,
    `p = 6d10; repeat d3 - 1 { OLD p = 6d10 }`,
    `p = 6d10; while lowest(p) < 3 { repeat 2 { OLD p = 6d10 } }`,
    `p = 6d10; repeat 2 { while p < 30 { OLD p = 6d10 } }`,
    `define f() { p = 6d10; while p count 10 < 2 { OLD p = 6d10 }; return p }; p = f()`,
  )
}

test "a pool that's about to be replaced costs no more than if it had been cleared" {
  script = any_replacing() + "; show p count >= 6"
  expect odds(script.replace("OLD", ""), limit: 4)
    == odds(script.replace("OLD", "p = 0;"), limit: 4)
}

test "a pool that's replaced costs little if the new one needs only something about it" {
  again = each("size(p) d10", "p reroll < 8", "[p keep highest 0, 6d10]")
  until_high = `p = 6d10; while highest(p) < 8 { p = AGAIN }; show p count >= 6`
  expect odds(until_high.replace("AGAIN", again)) == odds(until_high.replace("AGAIN", "6d10"))
}

// Each place where a fight can work out a costly TEST, in every state of every pass.
fn any_fight() -> Text {
  each(
    `while a > 0 and b > 0 { if TEST { b -= d6 } else { a -= d6 } }`,
    `while a > 0 and b > 0 { won = TEST; if won { b -= d6 } else { a -= d6 } }`,
    `while a > 0 and b > 0 and TEST { a -= d6; b -= d6 }`,
    `repeat 9 { if a < b or not (TEST) { b -= d6 } else { a -= d6 } }`,
    `define f(a, b) { if TEST { a -= d6 }; return a }; repeat 4 { a = f(a, b); b = f(b, a) }`,
  )
}

// EDGE is a modifier, which differs from state to state.
fn any_costly_test() -> Text {
  each(
    "2d100 >= 2d100",
    "2d100 + EDGE >= 2d100",
    "max(2d100 - 2d100, EDGE) > 1",
    "beats(d60, d60 + EDGE)",
    "[d60 + 0, d60 + EDGE] count > 30 == 1",
  )
}

test "a costly roll in a fight is about as quick as in a procedure of its own, and gives the same" {
  (fight, costly, edge) = (any_fight(), any_costly_test(), "(a + b) / 30")
  start = `define beats(x, y) { return x > y }; a = 24; b = 24`
    + "; define wins(edge) \{ return {costly.replace("EDGE", "edge")} }"
  expect odds("{start}; {fight.replace("TEST", costly.replace("EDGE", edge))}; show a > b")
    == odds("{start}; {fight.replace("TEST", "wins({edge})")}; show a > b")
}

test "what's remembered of a costly roll is its chances, so each pass is still a new roll" {
  expect odds(`n = 0; repeat 2 { if d40 > 20 { n += 1 } }; show n`) == "0:1/4 1:1/2 2:1/4"
  expect odds(`x = d2; show (d40 > 20 * x) == (d40 > 20 * x)`) == "no:1/4 yes:3/4"
}

test "a costly roll has a mistake just if some run reaches it, whatever came before" {
  expect odds("x = 2 - d2; show d40 > 40 * (1 - x) and 1 / x > 0") == "no:1/2 yes:1/2"
  expect odds("x = 2 - d2; show d40 > 20 and 1 / x > 0") == "32: this can divide by zero"
  expect odds(`define f(a, b) { return a }; x = 2 - d2; show f(d40, 1 / x)`)
    == "55: this can divide by zero"
}

// These inputs come to more outcomes than are remembered, and then each comes up again.
test "a costly roll is right when there's too much of it to remember" {
  expect odds(`x = d110; repeat 2 { y = (d1000 + x) % 1000 < 250 }; show y`) == "no:3/4 yes:1/4"
}
