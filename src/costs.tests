// Scripts that would run out of time or of states if they were worked out in the plain way. Most
// are compared with another way to write the same thing.
import ./running { odds }

// Without forgetting, there would be 20^12 states.
test "rolls that have been used up don't multiply the states" {
  attacks = List.filled_by(12, n => "roll{n} = d20; if roll{n} > 10 \{ hits += 1 }\n").join("")
  expect odds("hits = 0\n{attacks}show hits == 12") == "no:4095/4096 yes:1/4096"
}

// Each way to come back to a line that replaces the pool p. OLD is just before that line.
fn any_replacing() -> Text {
  each(
    `p = 6d10; while highest(p) < 8 { OLD p = 6d10 }`,
    `p = 6d10; if highest(p) < 8 { OLD p = 6d10 }`,
    `repeat 3 { OLD p = 6d10 }`,
    `p = 6d10; repeat d3 - 1 { OLD p = 6d10 }`,
    `p = 6d10; while lowest(p) < 3 { repeat 2 { OLD p = 6d10 } }`,
    `p = 6d10; repeat 2 { while p < 30 { OLD p = 6d10 } }`,
    `define f() { p = 6d10; while p count 10 < 2 { OLD p = 6d10 }; return p }; p = f()`,
  )
}

test "a pool that's about to be replaced costs no more than if it had been cleared" {
  script = any_replacing() + "; show p count >= 6"
  expect odds(script.replace("OLD", ""), limit: 4)
    == odds(script.replace("OLD", "p = 0;"), limit: 4)
}

test "a pool that's replaced costs little if the new one needs only something about it" {
  again = each("size(p) d10", "p reroll < 8", "[p keep highest 0, 6d10]")
  until_high = `p = 6d10; while highest(p) < 8 { p = AGAIN }; show p count >= 6`
  expect odds(until_high.replace("AGAIN", again)) == odds(until_high.replace("AGAIN", "6d10"))
}

test "a large pool isn't listed because its variable may later be a number of dice" {
  expect odds("n = 30d10; if n > 2 \{ n = 2 }; show 3d2 keep highest(n)")
    == odds("show 3d2 keep highest 2")
}

test "large pools are worked out without listing them" {
  expect odds("show 40d10 count >= 6 == 40") == "no:1099511627775/1099511627776 yes:1/1099511627776"
  expect odds("show highest(20d20) <= 10") == "no:1048575/1048576 yes:1/1048576"
  expect odds("show 21d10 drop lowest 10 keep lowest > 5") == "no:1/2 yes:1/2"
}

test "a saved pool explodes and is counted without listing what it becomes" {
  expect odds("p = 5d6; show p explode count >= 5") == odds("show 5d6 explode count >= 5")
}

// Ten d2s can make millions of pools after any of these, so listing those would run out of time.
fn any_changes() -> Text { each("explode", "reroll 1 explode", "explode reroll 3") }

// A question that may keep some of POOL, and then adds them up, counts them or takes the highest.
fn any_usual_question() -> Text {
  kept = "POOL " + each("", "keep highest 2", "keep lowest 2", "drop highest 4 drop lowest 4")
  each("show {kept}", "show {kept} count >= 5", "show highest({kept})")
}

test "the usual steps cost little on a saved pool, and give what they give on a fresh roll" {
  (changes, question) = (any_changes(), any_usual_question())
  expect odds("p = 10d2; " + question.replace("POOL", "p {changes}"))
    == odds(question.replace("POOL", "10d2 {changes}"))
}

// Steps that roll some of a pool again, where most of its dice can't affect how that goes.
fn any_rolling_steps() -> Text {
  each(
    "explode",
    "explode keep highest 3",
    "explode keep lowest 3",
    "explode drop lowest drop highest",
    "explode on >= 9 keep highest 2",
    "explode keep highest 3 count > 12",
    "drop lowest explode keep highest 3",
    "reroll 1 explode keep highest 2",
  )
}

test "steps cost little on a saved pool with many states, and give what they do on a fresh roll" {
  steps = any_rolling_steps()
  expect odds("p = 7d10; show p {steps}", limit: 10) == odds("show 7d10 {steps}", limit: 10)
}

test "a saved pool's steps cost little wherever they're written" {
  script = each(
    `x = POOL explode keep highest 3; show x`,
    `n = 3; show POOL explode keep highest n + 1`,
    `if POOL explode keep highest 3 > 30 { x = 1 } else { x = 0 }; show x`,
    `show d2 given POOL explode keep highest 3 > 30`,
    `show [POOL, d2] explode keep highest 3`,
  )

  expect odds("p = 7d10; " + script.replace("POOL", "p"), limit: 10)
    == odds(script.replace("POOL", "7d10"), limit: 10)
}

test "the usual steps cost little on rolls in brackets, and give what they give on one roll" {
  (changes, question) = (any_changes(), any_usual_question())
  pool = each(
    "[4d2, 6d2] {changes}",
    "[p, 8d2] {changes}",
    "[4d2 {changes}, 6d2 {changes}]",
    "[d2 {changes}, [3d2 {changes}, 0d2, 6d2 {changes}]]",
  )

  expect odds("p = 2d2; " + question.replace("POOL", pool))
    == odds(question.replace("POOL", "10d2 {changes}"))
}

test "rolls in brackets are added, or the best is taken, without listing their pools" {
  expect odds("show [10d6, 10d8]") == odds("show 10d6 + 10d8")
  expect odds("show highest([3d8 explode, d6 explode])")
    == odds("show max(highest(3d8 explode), d6 explode)")
}

const attack = `define attack(roll, hp) { if roll >= 12 { return hp - d8 }; return hp }; `

test "one call's result is passed to the next without working it out for each roll" {
  expect odds(attack + "show " + "attack(d20, ".repeat(6) + "30))))))")
    == odds(attack + `hp = 30; repeat 6 { hp = attack(d20, hp) }; show hp`)
}

// Each place where an X is worked out after another roll. If that were done again for each outcome
// of the roll, twenty levels would never end.
fn any_later_operand() -> Text {
  each(
    "d4 + (X)",
    "max(d4, X)",
    "last(d2, d3, X)",
    "total([d4, 0 + (X)])",
    "total([(d3)d1, [(d2)d1, (X)d1]])",
    "(d3)d((X) + 1)",
    "3d4 keep highest d3 count (X)",
    "total([2d3 reroll d3 reroll (X), 1])",
  )
}

test "a roll that's nested in others costs little, and gives what it does when it's saved" {
  level = "({any_later_operand()}) % 3"
  var nested = "1"
  for _ in 0..20 { nested = level.replace("X", nested) }
  last = `define last(a, b, c) { return a * b + c }; `
  expect odds(last + "show {nested}")
    == odds(last + "x = 1; repeat 20 \{ x = {level.replace("X", "x")} }; show x")
}

// Each place where a fight can work out a costly TEST, in every state of every pass.
fn any_fight() -> Text {
  each(
    `while a > 0 and b > 0 { if TEST { b -= d6 } else { a -= d6 } }`,
    `while a > 0 and b > 0 { won = TEST; if won { b -= d6 } else { a -= d6 } }`,
    `while a > 0 and b > 0 and TEST { a -= d6; b -= d6 }`,
    `repeat 9 { if a < b or not (TEST) { b -= d6 } else { a -= d6 } }`,
    `define f(a, b) { if TEST { a -= d6 }; return a }; repeat 4 { a = f(a, b); b = f(b, a) }`,
  )
}

// EDGE is a modifier, which differs from state to state.
fn any_costly_test() -> Text {
  each(
    "2d100 >= 2d100",
    "2d100 + EDGE >= 2d100",
    "max(2d100 - 2d100, EDGE) > 1",
    "beats(d60, d60 + EDGE)",
    "[d60 + 0, d60 + EDGE] count > 30 == 1",
  )
}

test "a costly roll in a fight is about as quick as in a procedure of its own, and gives the same" {
  (fight, costly, edge) = (any_fight(), any_costly_test(), "(a + b) / 30")
  start = `define beats(x, y) { return x > y }; a = 24; b = 24`
    + "; define wins(edge) \{ return {costly.replace("EDGE", "edge")} }"
  expect odds("{start}; {fight.replace("TEST", costly.replace("EDGE", edge))}; show a > b")
    == odds("{start}; {fight.replace("TEST", "wins({edge})")}; show a > b")
}
