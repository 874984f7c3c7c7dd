import ./parser
import ./running

// Each `show` line is a side.
fn odds_of(source: Str) -> List<Distribution<Outcome>> {
  running.answers(parser.parse(source), 2).filter_map(answer => answer.odds)
}

fn tails_of(source: Str, percent: Str) -> (Int?, Int?) {
  sides = odds_of(source)
  tails = Tails(sides.map(odds => odds), Threshold.read(percent) else panic("it's a percentage"))
  (tails.low, tails.high)
}

test "a threshold is from 0.01 to 25, with at most two decimal places" {
  for (text, hundredths) in [
    ("0.01", 1),
    ("0.5", 50),
    ("1", 100),
    ("07.05", 705),
    ("25.00", 2500),
  ] {
    expect Threshold.read(text)?.hundredths == hundredths
  }

  wrong = each(
    "",
    "0",
    "0.00",
    "0.005",
    "0.500",
    "25.01",
    "26",
    "1%",
    "-1",
    "+1",
    "1.-5",
    ".5",
    "1.",
    "1.2.3",
    "1e1",
    "1,5",
    " 1",
    "1. ",
    "1.é",
    "nan",
    "18446744073709551617",
  )
  expect Threshold.read(wrong) is none
}

test "a threshold reads back from its text" (threshold: Threshold) {
  expect Threshold.read("{threshold}") == threshold
}

test "a tail stays below the threshold, exactly and before rounding" {
  expect tails_of("show d100", "3") == (2, 99)
  expect tails_of("show d100", "3.01") == (3, 98)

  // Two faces of a d30 are 6.666…%, which is printed as 6.67%.
  expect tails_of("show d30", "6.67") == (2, 29)
  expect tails_of("show d30", "6.66") == (none, none)
}

test "a tail of one number isn't folded" {
  expect tails_of("show d100", "2") == (none, none)
  expect tails_of("show 2d10 keep highest", "20") == (4, none)
  expect tails_of("show 2d10 keep lowest", "20") == (none, 7)
}

test "a tail takes the numbers that stay below the threshold on every side" {
  expect tails_of("show d20; show d20 + 2", "25") == (4, 19)
  expect tails_of("show d20; show 100", "25") == (4, none)
  expect tails_of("show d20; show yes; show d1 explode", "25") == (4, 17)
  expect tails_of("show 1 given no", "25") == (none, none)
}

test "cut-off runs are in neither tail, but count toward the whole" {
  expect tails_of(`while d2 == 1 {}; show d8`, "22") == (2, 7)
  expect tails_of(`while d2 == 1 {}; show d8`, "21.87") == (none, none)
}

test "where the tails overlap, the high one has the numbers that are in both" {
  source = `x = d100; if x > 6 { x = "miss" }; show x`
  expect tails_of(source, "4") == (3, 4)
  expect tails_of(source, "5") == (2, 3)
  expect tails_of(source, "6") == (none, 2)
  expect tails_of(source, "7") == (none, 1)
}

test "folding adds up each tail, and leaves the other outcomes alone" {
  source = `x = d10; if x == 10 { x = yes }; show x`
  folded = Tails { low: 2, high: 7 }.fold(odds_of(source)[0])
  rows = folded.weights.map((outcome, weight) => "{outcome} {folded.share(weight).text()}")
  expect rows.sorted().join(", ")
    == "number(2) 1/5, number(3) 1/10, number(4) 1/10, number(5) 1/10, number(6) 1/10,"
      + " number(7) 3/10, truth(true) 1/10"
}
