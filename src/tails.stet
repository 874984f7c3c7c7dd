// Finds the rare numbers at each end of an answer, and folds each such tail into one outcome.
part tails/proofs

import big { Nat }
import ./distribution { Distribution, weight_becoming, weight_of }
import ./figures { weight_from }
import ./value { Outcome }

// The chance that a tail has to stay below, in hundredths of a percent.
pub type Threshold { hundredths: Hundredths }
type Hundredths = Int where 1 <= it <= 2500

pub Threshold is Shown {
  fn text(self) -> Text { "{@hundredths / 100}.{(@hundredths % 100).zero_pad(2)}" }
}

// A Decimal would also accept `1e1` and `0.500`.
pub Threshold is FromText {
  misfit = "must be from 0.01 to 25, with at most two decimal places and no %"

  fn read(text: Str) -> Threshold? {
    (whole, after_point) = text.cut('.')
    places = after_point else "0"
    if whole.is_empty() or places.size is not 1..=2 { return none }
    digits = whole + places.pad_end(2, '0')
    Threshold { hundredths: try Hundredths.of(try digits.parse_digits(10)) }
  }
}

// The numbers up to `low` are folded, and so are those from `high` on. Each is none if nothing is
// folded at that end.
pub type Tails { pub readonly low: Int? = none, pub readonly high: Int? = none }
  // No number is in both.
  claim if @low is some(low) and @high is some(high) { low < high }

// Returns the tails that all the sides share. A `show` has one side.
pub fn Tails.new(sides: [read Distribution<Outcome>], fold: Threshold?) -> Tails {
  spec all = numbers_of(sides)
  claim if fold is none { result.is_empty() }
  claim every name in [result.low, result.high] {
    if name is some(number) { all.has(number) }
  }

  // A tail is named for its innermost number, and is folded only if it has another.
  claim if fold is some(p) {
    every at, number in all {
      (result.high == number)
        == (at + 1 < all.size
          and is_in_high_tail(number, sides, p)
          and (at == 0 or not is_in_high_tail(all[at - 1], sides, p)))
    }
  }

  claim if fold is some(p) {
    every at, number in all {
      (result.low == number)
        == (at > 0
          and is_in_low_tail(number, sides, p)
          and (at + 1 == all.size or not is_in_low_tail(all[at + 1], sides, p)))
    }
  }

  threshold = fold else return Tails {}
  numbers = numbers_of(sides)
  high_size = tail_size(sides, numbers.reversed(), threshold)

  // If numbers are rare enough, the tails overlap. No run may count twice, so the high one wins.
  rest = numbers[..numbers.size - high_size]
  low_size = tail_size(sides, rest, threshold)
  prove every at, number in numbers {
    is_in_high_tail(number, sides, threshold) == (at >= rest.size)
  } by {
    weights_add_up(sides, numbers, at)
  }

  prove every at, number in numbers {
    is_in_low_tail(number, sides, threshold) == (at < low_size)
  } by {
    weights_add_up(sides, numbers, at)
  }

  Tails {
    low: if low_size >= 2 { numbers[low_size - 1] } else { none },
    high: if high_size >= 2 { numbers[rest.size] } else { none },
  }
}

spec fn is_in_high_tail(number: Int, sides: [read Distribution<Outcome>], p: Threshold) -> Bool {
  every odds in sides {
    is_below(weight_from(odds.weights.entry_list(), number), odds, p)
  }
}

spec fn is_in_low_tail(number: Int, sides: [read Distribution<Outcome>], p: Threshold) -> Bool {
  not is_in_high_tail(number, sides, p) and every odds in sides {
    is_below(weight_up_to(odds.weights.entry_list(), number), odds, p)
  }
}

spec fn is_below(weight: Int, odds: Distribution<Outcome>, p: Threshold) -> Bool {
  weight * 10_000 < p.hundredths * odds.total.value()
}

// The numbers that any side can give, in order.
fn numbers_of(sides: [read Distribution<Outcome>]) -> List<Int> {
  claim rise(result)
  claim every number: Int {
    result.has(number) == any odds in sides { odds.weights.has(:number(number)) }
  }

  var numbers = Set<Int>()
  for at, odds in sides {
    invariant every number: Int {
      numbers.has(number) == any done in 0..at { sides[done].weights.has(:number(number)) }
    }

    add_numbers(edit numbers, odds)
  }

  numbers.keys().sorted()
}

fn add_numbers(edit numbers: Set<Int>, odds: Distribution<Outcome>) {
  claim every number: Int {
    numbers.has(number) == ((old numbers).has(number) or odds.weights.has(:number(number)))
  }

  for at in 0..odds.weights.size {
    invariant every number: Int {
      numbers.has(number)
        == ((old numbers).has(number)
          or (odds.weights.position(:number(number)) is some(place) and place < at))
    }

    if odds.weights.key_at(at) is :number(number) { numbers.add(number) }
  }
}

// Returns how many of the first numbers stay below the threshold together, on every side.
fn tail_size(sides: [read Distribution<Outcome>], numbers: [Int], threshold: Threshold) -> Size {
  claim result <= numbers.size
  claim every count in 0..=numbers.size {
    (count <= result) == every odds in sides {
      is_below(weight_of_all(odds, numbers[..count]), odds, threshold)
    }
  }

  var size: Size = numbers.size
  for odds in sides { size = rare_count(odds, numbers[..size], threshold) }
  size
}

fn rare_count(odds: Distribution<Outcome>, numbers: [Int], threshold: Threshold) -> Size {
  claim result <= numbers.size
  claim every count in 0..=numbers.size {
    (count <= result) == is_below(weight_of_all(odds, numbers[..count]), odds, threshold)
  }

  ceiling = odds.total.mul(Nat.from_u64(u64(threshold.hundredths)))
  var together = Nat.zero()
  for at, number in numbers {
    invariant together.value() == weight_of_all(odds, numbers[..at])
      and is_below(together.value(), odds, threshold)

    together = together.add(odds.weights.get(:number(number)) else Nat.zero())
    if together.mul(Nat.from_u64(10_000)).compare(ceiling) >= 0 { return at }
  }

  numbers.size
}

pub fn Tails.is_empty(self) -> Bool { @low is none and @high is none }

pub fn Tails.has(self, number: Int) -> Bool {
  (@low is some(low) and number <= low) or (@high is some(high) and number >= high)
}

// Merges each tail into the number that it's named for.
pub fn Tails.fold(self, odds: Distribution<Outcome>) -> Distribution<Outcome> {
  spec entries = odds.weights.entry_list()
  claim result.cut_off == odds.cut_off and result.total == odds.total

  // A tail's chances are added up in one place, and every other outcome keeps its own.
  claim every outcome: Outcome {
    weight_of(result.weights, outcome) == match outcome {
      :number(number) if @low == number => weight_up_to(entries, number)
      :number(number) if @high == number => weight_from(entries, number)
      :number(number) if @has(number) => 0
      else => weight_of(odds.weights, outcome)
    }
  }

  // A number that isn't folded keeps its "at least".
  claim every number: Int {
    @has(number) or weight_from(result.weights.entry_list(), number) == weight_from(entries, number)
  }

  folded = odds.map(outcome => @row_of(outcome))
  prove every changed: List<Outcome> {
    every row: Outcome {
      if is_rows_of(self, odds, changed) {
        weight_becoming(odds.weights, changed, row)
          == weight_in_row(self, entries[..changed.size], row)
      }
    }
  } by {
    becoming_is_a_sum(self, odds, changed, row)
  }

  prove every row: Outcome {
    weight_of(folded.weights, row) == weight_in_row(self, entries, row)
  }

  prove every least: Int {
    weight_from(folded.weights.entry_list(), least) == weight_in_rows_from(self, entries, least)
  } by {
    rows_add_up(self, odds, folded, least)
  }

  folded
}

spec fn weight_up_to(entries: [MapEntry<Outcome, Nat>], most: Int) -> Int {
  entries.sum(entry => if entry.key is :number(number) and number <= most {
    entry.value.value()
  } else {
    0
  })
}

fn Tails.row_of(self, outcome: Outcome) -> Outcome {
  :number(number) = outcome else return outcome
  if @low is some(low) and number <= low { return :number(low) }
  if @high is some(high) and number >= high { :number(high) } else { outcome }
}

// Returns the label of a number's row, once the tails have been folded.
pub fn Tails.label(self, number: Int) -> Text {
  if @low == number { return "{number} or less" }
  if @high == number { "{number} or more" } else { "{number}" }
}
