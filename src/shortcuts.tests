// Forgetting variables, putting rolls off, merging runs and remembering work only save time. These
// tests look for an answer or a mistake that one of them has changed.
import ./running { odds }

test "a value is remembered for a later pass, and a mistake in an unused one is still found" {
  expect odds(`a = 0; b = 0; c = d2; repeat 2 { a = b; b = c }; show a`) == "1:1/2 2:1/2"
  expect odds(`x = d2; unused = 1 / (x - 1); show 1`) == "19: this can divide by zero"
}

table SampleStep | text: Str {
  keep_highest   | "keep highest 2"
  keep_lowest    | "keep lowest 3"
  keep_none      | "keep lowest 0"
  drop_highest   | "drop highest"
  drop_lowest    | "drop lowest"
  reroll         | "reroll 1"
  reroll_lowest  | "reroll lowest 2"
  explode        | "explode"
}

type SampleSteps = List<SampleStep> where it.size <= 4
type SampleCount = Int where 0 <= it <= 5

test "a roll's shortcuts agree with changing its dice one step at a time" (
  count: SampleCount,
  steps: SampleSteps,
  is_counted: Bool,
) {
  ending = if is_counted { " count >= 3" } else { "" }
  var by_steps = "p = []; repeat {count} \{ p = [p, d3] }\n"
  for step in steps { by_steps.add("p = p {step.text}\n") }
  at_once = "show {count}d3 " + steps.map(step => step.text).join(" ") + ending
  expect odds(at_once, limit: 1) == odds("{by_steps}show p{ending} given size(p) >= 0", limit: 1)
}

test "a shortcut doesn't make up a mistake that no run reaches" {
  most = Int.max_value()
  expect odds("p = 2d[{most}]; show 1") == "1:1"
  expect odds("p = 3d[{most}] keep highest 2; show p == \"hit\"") == "no:1"
  expect odds("p = 2d[{most}]; show 1 + p") == "36: this can give a number that's too large"
  expect odds("m = {most}; show [m, m, -m, -m]") == "0:1"
  expect odds("m = {most}; show [m, m, -m, -m] reroll 0") == "0:1"
  expect odds("show 0d[{most}, 1] explode") == "0:1"
  expect odds("p = d[-5, 1, {most}]; show p explode on != 1 > 0 given p < 0", limit: 2)
    == "no:4/9 yes:1/9 cut:4/9"
  expect odds("show d1 explode keep highest (-1)") == "cut:1"
}

test "a roll in brackets has its mistakes, and is cut off, before the next one is reached" {
  expect odds("show [d1 explode, 1 / 0]") == "cut:1"
  expect odds("show [d2 explode, 1 / 0]") == "20: this can divide by zero"
  expect odds("show [d[1, {Int.max_value()}] explode, d1 explode]").ends_with("too large")
  expect odds("show [d2 explode, 0d1 explode, 9] keep highest", limit: 1) == "9:3/4 cut:1/4"
}

test "pools that are merged before a roll keep all else that's needed of them" {
  expect odds("p = 2d2; x = highest(p) + d2; show x - highest(p)") == "1:1/2 2:1/2"
  expect odds("p = 2d2; x = p reroll 1 keep highest; show x given p == 2") == "1:1/4 2:3/4"
  expect odds("p = 2d2; show p reroll 1 keep highest given p count 1 == 2") == "1:1/4 2:3/4"

  // These runs have returned, so they have no pool.
  early = `define f() { p = 2d2; if p < 4 { return p }; return highest(p) + d1 * 9 }`
  expect odds(early + "; show f()") == "2:1/4 3:1/2 11:1/4"
}

test "pools that are too unlike to merge give the same odds" {
  expect odds("p = 2d50; show highest(p) * 100 + lowest(p) + d2 > 5051")
    == "no:4999/5000 yes:1/5000"
}

test "pools that are merged before a roll have a mistake just if some run reaches it" {
  expect odds("p = [d2, 1]; show p reroll 1")
    == "20: this can reach a plain number, which has no die to roll"
  expect odds("p = [d2, 1]; show d1 == 2 and p reroll 1 > 0") == "no:1"
  expect odds("p = 2d2; show p reroll 1 keep highest (3 - highest(p) * 2)")
    == "25: this has to be at least 0, but can be -1"
}

test "rolling like dice together doesn't change which mistake is met first" {
  script =
    "p = 4d3; x = p reroll lowest 3 explode on 1; show ((highest(x) * 3 + x + 12) % 13 - 3)d1"
  expect odds(script, limit: 2).ends_with("this has to be at least 0, but can be -2")
}

test "what's remembered of a costly roll is its chances, so each pass is still a new roll" {
  expect odds(`n = 0; repeat 2 { if d40 > 20 { n += 1 } }; show n`) == "0:1/4 1:1/2 2:1/4"
  expect odds(`x = d2; show (d40 > 20 * x) == (d40 > 20 * x)`) == "no:1/4 yes:3/4"
}

test "a costly roll has a mistake just if some run reaches it, whatever came before" {
  expect odds("x = 2 - d2; show d40 > 40 * (1 - x) and 1 / x > 0") == "no:1/2 yes:1/2"
  expect odds("x = 2 - d2; show d40 > 20 and 1 / x > 0") == "32: this can divide by zero"
  expect odds(`define f(a, b) { return a }; x = 2 - d2; show f(d40, 1 / x)`)
    == "55: this can divide by zero"
}

// These inputs come to more outcomes than are remembered, and then each comes up again.
test "a costly roll is right when there's too much of it to remember" {
  expect odds(`x = d110; repeat 2 { y = (d1000 + x) % 1000 < 250 }; show y`) == "no:3/4 yes:1/4"
}
