// What a script means. pools.tests has the same for pools, and costs.tests has what a script costs.
import ./parser
import ./running { odds }

test "a saved roll is one roll, and a roll that's written twice is two" {
  expect odds("x = d3; show x + x") == "2:1/3 4:1/3 6:1/3"
  expect odds("show d3 + d3") == "2:1/9 3:2/9 4:1/3 5:2/9 6:1/9"
  expect odds("x = 3d6; y = x; show x - y") == "0:1"
  expect odds("x = d6; y = d6; show x == y") == "no:5/6 yes:1/6"
  expect odds("x = d2; y = x; x = d2; show x == y") == "no:1/2 yes:1/2"
  expect odds("x = d2; show x; show x * x") == "1:1/2 4:1/2"
}

test "the number of dice and of sides can be rolled too" {
  expect odds("show (d2)d2") == "1:1/4 2:3/8 3:1/4 4:1/8"
  expect odds("n = 2; show n d(d2)") == "2:5/8 3:1/4 4:1/8"
  expect odds("show 0d6") == "0:1"
}

test "chances stay exact when they outgrow 64 bits" {
  expect odds("show 30d6 == 30")
    == "no:221073919720733357899775/221073919720733357899776 yes:1/221073919720733357899776"
}

test odds {
  "show 2 + 3 * 4 - 10 - 1"                => "3:1"
  "show -7 / 2"                            => "-4:1"
  "show -7 % 2"                            => "1:1"
  "show -d2 + 1"                           => "-1:1/2 0:1/2"
  "x = 5; x -= 1 + 1; x += 10; show x"     => "13:1"
  "show max(d2, d2, 0)"                    => "1:1/4 2:3/4"
  "show min(d2, d2)"                       => "1:3/4 2:1/4"
  "show abs(d3 - 2)"                       => "0:1/3 1:2/3"
  "show (d2 == 1) != yes"                  => "no:1/2 yes:1/2"
  "show yes or no and no"                  => "yes:1"
  "show not 1 > 2 and 2 <= 2"              => "yes:1"
  "x = d2 - 1; show x != 0 and 4 / x == 4" => "no:1/2 yes:1/2"
  "x = d2 - 1; show x == 0 or 4 / x < 4"   => "no:1/2 yes:1/2"
  `x = "hit"; show x == "hit" and x != "miss" and x != 0` => "yes:1"
  "show (-9223372036854775807 - 1) % -1"   => "0:1"
}

test "operators bind from `or`, the loosest, to steps, the tightest" {
  expect odds("show no and no or yes") == "yes:1"
  expect odds("show not no and no") == "no:1" and odds("show not yes or yes") == "yes:1"
  expect odds("show not not 1 == 1") == "yes:1"
  expect odds("show 1 + 1 == 4 - 2") == "yes:1"
  expect odds("show 1 + 7 % 4 - 6 / 2") == "1:1"
  expect odds("show 2 * 7 / 4 % 2") == "1:1"
  expect odds("show -[1, 2] keep highest") == "-2:1"
  expect odds("show 3d1 keep highest 2 * 2") == "4:1"
}

test "a mistake is reported however few runs reach it" {
  expect odds("show 1 / (20d6 - 120)") == "7: this can divide by zero"
  expect odds("show (d6 - 2)d6") == "6: this has to be at least 0, but can be -1"
  expect odds("show d0") == "6: this has to be at least 1, but can be 0"
  expect odds("show 1 + (d6 > 3)") == "7: this needs a number, but can get a yes or no"
  expect odds("show d6 and yes")
    == "8: this needs a yes or no, such as `x > 0`, but can get a number"
  expect odds(`show "hit" + 1`) == "11: this needs a number, but can get a word"
  expect odds("show d999999999999999999") == "6: this can give a number that's too large"
  expect odds("show 1 == yes") == "7: this needs a number, but can get a yes or no"
  expect odds("show 9223372036854775806 + d2") == "25: this can give a number that's too large"
  expect odds("show (-9223372036854775807 - 1) / -1")
    == "32: this can give a number that's too large"
  expect odds("show abs(-9223372036854775807 - 1)") == "5: this can give a number that's too large"
}

test "each run takes its own branch" {
  expect odds(`r = d6; if r == 6 { x = d2 } else if r > 3 { x = 1 } else { x = 0 }; show x`)
    == "0:1/2 1:5/12 2:1/12"
  expect odds("if d2 == 1 \{\n  x = 1\n}\nelse \{\n  x = 2\n}\nshow x") == "1:1/2 2:1/2"
  expect odds(`x = d2 - 1; if x > 0 { x = 4 / x }; show x`) == "0:1/2 4:1/2"
  expect odds(`if d6 > 1 { x = 1 }; show x`) == "26: some runs get here before `x` has a value"
}

test "a while loop gets exactly as many passes as the limit, and then the run is cut off" {
  flips = `n = 0; while d2 == 1 { n += 1 }; show n`
  expect odds(flips, limit: 0) == "0:1/2 cut:1/2"
  expect odds(flips, limit: 2) == "0:1/2 1:1/4 2:1/8 cut:1/8"
  expect odds(`n = 0; while n < 20 { n += 1 }; show n`) == "20:1"
  expect odds(`n = 0; while n < 21 { n += 1 }; show n`) == "cut:1"
}

test "a run that's cut off stays cut off, but earlier questions still see it" {
  script = parser.parse(`x = d2; show x; while x == 1 {}; x = 7; show x`)
  expect running.answers(script, 3)
      .filter_map(answer => answer.odds.map(each => each.share(each.cut_off).text()))
    == ["0", "1/2"]
}

test "each loop has the whole limit, even inside another" {
  expect odds(`n = 0; while n < 4 { k = 0; while k < 2 { k += 1; n += 1 } }; show n`, limit: 2)
    == "4:1"
}

test "repeat rolls its count once, and isn't limited" {
  expect odds(`n = 0; repeat d3 { n += 1 }; show n`, limit: 0) == "1:1/3 2:1/3 3:1/3"
  expect odds(`n = 3; repeat n { n += 1 }; show n`) == "6:1"
  expect odds(`n = 0; repeat 30 { n += d6 }; show n`) == odds("show 30d6")
}

test "a question can assume that an event happened" {
  expect odds("a = d6; b = d6; show a given a + b >= 11") == "5:1/3 6:2/3"
  expect odds("show d2 given d2 == 1") == "1:1/2 2:1/2"
  expect odds("x = d3 - 1; show 2 / x given x > 0") == "1:1/2 2:1/2"
  expect odds("x = d6; show x given x > 6") == "impossible"
  expect odds("x = d2; show x given x == 1; show x") == "1:1/2 2:1/2"
}

test "an assumption doesn't rule out the runs that were cut off" {
  flips = `n = 0; while d2 == 1 { n += 1 }; show n`
  expect odds(flips + " given n > 0", limit: 2) == "1:1/2 2:1/4 cut:1/4"
  expect odds(flips + " given n > 5", limit: 2) == "cut:1"
}

test "a roll that's cut off in one question doesn't affect the next" {
  expect odds("show d2 explode; show d2", limit: 1) == "1:1/2 2:1/2"
}

test "each call is a new roll, and an argument is one roll" {
  expect odds(`define coin() { return d2 }; show coin() + coin()`) == "2:1/4 3:1/2 4:1/4"
  expect odds(`define twice(x) { return x + x }; show twice(d2)`) == "2:1/2 4:1/2"
  expect odds(`define bump(x) { x += 1; return x }; x = d2; show bump(x) - x`) == "1:1"
}

test "a run that returns skips the rest of its procedure" {
  first_two = `define f() { n = 0; while yes { n += 1; if d2 == 2 { return n } }; return 1 / 0 }`
  expect odds(first_two + "; show f()", limit: 2) == "1:1/2 2:1/4 cut:1/4"
  expect odds(`define f(x) { if x == 1 { return 0 }; repeat x - 2 {}; return x }; show f(d2)`)
    == "0:1/2 2:1/2"
  expect odds(`define f() { if d2 == 1 { return 0 } }; show f()`)
    == "7: `f` can end without a `return`"
}

test "procedures take and return pools, and call earlier procedures" {
  procedures = `define best(p) { return p keep highest }; define edge() { return best(2d2) }; `
  expect odds(procedures + "show edge() + edge() reroll 1") == "2:1/32 3:5/16 4:21/32"
}

test "a very long chain of calls is a mistake, and not a crash" {
  chain = List.filled_by(20_000, n => "define f{n + 1}(x) \{ return f{n}(x) + 1 }\n").join("")
  source = `define f0(x) { return x };` + chain
  expect odds(source + "show f500(d2)") == "501:1/2 502:1/2"
  expect odds(source + "show f20000(d2)").ends_with("are nested too deeply")
}

test "nesting that's near the parser's limits can be run" {
  deepest = "0 + 1 * highest((".repeat(99) + "1" + ")d1)".repeat(99)
  expect odds("repeat 1 \{".repeat(998) + "x = {deepest}" + "}".repeat(998) + "; show x") == "1:1"
}
