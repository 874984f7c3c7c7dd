import big { Integer, Nat }
import ./running

fn drawn(source: Str, limit: Size = 1, fold: Threshold? = none) -> Text {
  running.drawn(source, limit, fold: fold)[0].text.trim_end()
}

test "one side has its chances, running totals and average" {
  expect drawn("compare d2") == """
    d2
        chance       d2
             1   50.00%
             2   50.00%
      at least       d2
             1  100.00%
             2   50.00%
      Average: 1.50
    """
}

test "there is a row for each outcome of any side, and only numbers have running totals" {
  expect drawn(`compare "b", d2 == 1 as "coin", "yes"`) == """
    "b" vs coin vs "yes"
      chance      "b"    coin    change    "yes"    change
         yes    0.00%  50.00%   +50.00%    0.00%     0.00%
          no    0.00%  50.00%   +50.00%    0.00%     0.00%
           b  100.00%   0.00%  -100.00%    0.00%  -100.00%
       "yes"    0.00%   0.00%     0.00%  100.00%  +100.00%
    """
}

test "a side with no figure has a dash, and so has a change that needs it" {
  expect drawn(`compare d1 explode as "stuck", 1 given no as "never", 2`) == """
    stuck vs never vs 2
         chance    stuck  never  change        2     change
              2    0.00%      -       -  100.00%  +100.00%?
      (cut off)  100.00%      -            0.00%
       at least    stuck  never  change        2     change
              2    0.00%      -       -  100.00%  +100.00%?
      Average of the runs that finished: - vs - (-) vs 2.00 (-)
    """
  expect drawn(`compare 1 given no as "never"`) == "never\n  chance  never\n  Average: -"
}

test "a side that's cut off at any value has a column for that, even the first" {
  expect drawn(`compare d(n) explode > 1 given n < 3 as "wild", n > 1 for n from 1 to 3`) == """
    wild vs n > 1: chance of yes
      n    wild  (cut off)    n > 1   change
      1   0.00%    100.00%    0.00%   0.00%?
      2  25.00%     25.00%  100.00%  +75.00%
      3       -          -  100.00%        -
    """
}

test "a range with no finished run has no average" {
  expect drawn(`compare d1 explode as "stuck" for n from -1 to -1`) == """
    stuck: average of the runs that finished
       n  stuck  (cut off)
      -1      -    100.00%
    """
}

test "a folded row's change can be doubtful, and the averages are those of the unfolded sides" {
  source = `compare d2 explode as "wild", d[1, 1, 3, 3, 9] as "odd"`
  expect drawn(source, limit: 3, fold: Threshold.read("25")) == """
    wild vs odd
         chance    wild      odd   change
              1  50.00%   40.00%  -10.00%
              3  25.00%   40.00%  +15.00%
      5 or more  18.75%   20.00%  +1.25%?
      (cut off)   6.25%    0.00%
       at least    wild      odd   change
              1  93.75%  100.00%  +6.25%?
              3  43.75%   60.00%  +16.25%
      Average of the runs that finished: 2.47 vs 3.40 (+0.93?)
    """
}

test "if every number is folded, there are no running totals" {
  source = `x = d20; if x > 2 { x = "1 or more" }; compare x, "1 or more" as "word"`
  expect drawn(source, fold: Threshold.read("25")) == """
    x vs word
           chance       x     word   change
        1 or more  10.00%    0.00%  -10.00%
      "1 or more"  90.00%  100.00%  +10.00%
    """
}

fn figure(amount: Int, cut_off: Int) -> Figure {
  Figure { amount: millionths(amount), cut_off: millionths(cut_off) }
}

fn millionths(count: Int) -> Fraction { Fraction(Integer.from_int(count), Nat.from_u64(1_000_000)) }

// Each side is its figure and its cut-off share, in millionths.
fn changed(measure: Measure, first: (Int, Int), other: (Int, Int)) -> Text {
  change = figures.change(figure(first.0, first.1), figure(other.0, other.1), measure)
  change_text(change, measure)
}

test "a change is rounded after it's worked out, and keeps its sign" {
  expect changed(:chance, (149, 0), (150, 0)) == "+<0.01%"
  expect changed(:chance, (150, 0), (149, 0)) == "-<0.01%"
  expect changed(:chance, (999_999, 0), (0, 0)) == "->99.99%"
  expect changed(:chance, (7, 0), (7, 0)) == "0.00%"
  expect changed(:average, (5000, 0), (4999, 0)) == "-0.00"
  expect changed(:average, (-1, 0), (0, 0)) == "+0.00"
  expect changed(:average, (125_000, 0), (0, 0)) == "-0.13"
  expect changed(:average, (-7, 0), (-7, 0)) == "0.00"
}

test "a change of chance is doubtful if the lower side's cut-off share is at least the gap" {
  expect changed(:chance, (0, 100), (100, 0)) == "+0.01%?"
  expect changed(:chance, (0, 99), (100, 500_000)) == "+0.01%"
  expect changed(:chance, (100, 0), (0, 100)) == "-0.01%?"
  expect changed(:chance, (100, 500_000), (0, 99)) == "-0.01%"
  expect changed(:chance, (7, 1), (7, 0)) == "0.00%?"
    and changed(:chance, (7, 0), (7, 1)) == "0.00%?"
}

test "a change of averages is doubtful if either side's cut-off share is 1% or more" {
  expect changed(:average, (0, 9999), (0, 9999)) == "0.00"
  expect changed(:average, (0, 10_000), (9_000_000, 0)) == "+9.00?"
  expect changed(:average, (0, 0), (9_000_000, 10_000)) == "+9.00?"
}
