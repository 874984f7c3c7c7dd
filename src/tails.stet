// Finds the rare numbers at each end of an answer, and folds each such tail into one outcome.
import big { Nat }
import ./distribution { Distribution }
import ./value { Outcome }

// The chance that a tail has to stay below, in hundredths of a percent.
pub type Threshold { hundredths: Hundredths }
type Hundredths = Int where 1 <= it <= 2500

pub Threshold is Shown {
  fn text(self) -> Text { "{@hundredths / 100}.{(@hundredths % 100).zero_pad(2)}" }
}

// A Decimal would also accept `1e1` and `0.500`.
pub Threshold is FromText {
  misfit = "must be from 0.01 to 25, with at most two decimal places and no %"

  fn read(text: Str) -> Threshold? {
    (whole, after_point) = text.cut('.')
    places = after_point else "0"
    if whole.is_empty() or places.size is not 1..=2 { return none }
    digits = whole + places.pad_end(2, '0')
    Threshold { hundredths: try Hundredths.of(try digits.parse_digits(10)) }
  }
}

// The numbers up to `low` are folded, and so are those from `high` on. Each is none if nothing is
// folded at that end.
pub type Tails { pub readonly low: Int? = none, pub readonly high: Int? = none }

// Returns the tails that all the sides share. A `show` has one side.
pub fn Tails.new(sides: [read Distribution<Outcome>], fold: Threshold?) -> Tails {
  threshold = fold else return Tails {}
  numbers = numbers_of(sides)
  high_size = tail_size(sides, numbers.reversed(), threshold)

  // If numbers are rare enough, the tails overlap. No run may count twice, so the high one wins.
  rest = numbers[..numbers.size - high_size]
  low_size = tail_size(sides, rest, threshold)
  Tails {
    low: if low_size >= 2 { numbers[low_size - 1] } else { none },
    high: if high_size >= 2 { numbers[rest.size] } else { none },
  }
}

// The numbers that any side can give, in order.
fn numbers_of(sides: [read Distribution<Outcome>]) -> List<Int> {
  var numbers = Set<Int>()
  for odds in sides {
    for outcome, _ in odds.weights {
      if outcome is :number(number) { numbers.add(number) }
    }
  }

  numbers.keys().sorted()
}

// Returns how many of the first numbers stay below the threshold together, on every side.
fn tail_size(sides: [read Distribution<Outcome>], numbers: [Int], threshold: Threshold) -> Size {
  var size: Size = numbers.size
  for odds in sides { size = rare_count(odds, numbers[..size], threshold) }
  size
}

fn rare_count(odds: Distribution<Outcome>, numbers: [Int], threshold: Threshold) -> Size {
  ceiling = odds.total.mul(Nat.from_u64(u64(threshold.hundredths)))
  var together = Nat.zero()
  for at, number in numbers {
    together = together.add(odds.weights.get(:number(number)) else Nat.zero())
    if together.mul(Nat.from_u64(10_000)).compare(ceiling) >= 0 { return at }
  }

  numbers.size
}

pub fn Tails.is_empty(self) -> Bool { @low is none and @high is none }

pub fn Tails.has(self, number: Int) -> Bool {
  (@low is some(low) and number <= low) or (@high is some(high) and number >= high)
}

// Merges each tail into the number that it's named for.
pub fn Tails.fold(self, odds: Distribution<Outcome>) -> Distribution<Outcome> {
  odds.map(outcome => @row_of(outcome))
}

fn Tails.row_of(self, outcome: Outcome) -> Outcome {
  :number(number) = outcome else return outcome
  if @low is some(low) and number <= low { return :number(low) }
  if @high is some(high) and number >= high { :number(high) } else { outcome }
}

// Returns the label of a number's row, once the tails have been folded.
pub fn Tails.label(self, number: Int) -> Text {
  if @low == number { return "{number} or less" }
  if @high == number { "{number} or more" } else { "{number}" }
}
