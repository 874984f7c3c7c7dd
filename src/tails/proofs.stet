// Why adding up a list of numbers finds a tail, and why folding one keeps the other chances.
part of tails

spec fn rise(numbers: [Int]) -> Bool {
  every later in 0..numbers.size {
    every earlier in 0..later { numbers[earlier] < numbers[later] }
  }
}

spec fn weight_of_all(odds: Distribution<Outcome>, numbers: [Int]) -> Int {
  numbers.sum(number => weight_of(odds.weights, :number(number)))
}

// Adding up the numbers from either end, as far as one of them, gives all that's beyond it too.
proof fn weights_add_up(sides: [read Distribution<Outcome>], numbers: [Int], at: Int) {
  require 0 <= at < numbers.size, rise(numbers)
  require every odds in sides { lists_all(numbers, odds) }

  claim every odds in sides {
    weight_of_all(odds, numbers[..at + 1]) == weight_up_to(odds.weights.entry_list(), numbers[at])
  }

  claim every odds in sides {
    weight_of_all(odds, numbers.reversed()[..numbers.size - at])
      == weight_from(odds.weights.entry_list(), numbers[at])
  }

  prove every odds in sides {
    weight_of_all(odds, numbers[..at + 1]) == weight_up_to(odds.weights.entry_list(), numbers[at])
  } by {
    low_adds_up(odds, numbers, at)
  }

  prove every odds in sides {
    weight_of_all(odds, numbers.reversed()[..numbers.size - at])
      == weight_from(odds.weights.entry_list(), numbers[at])
  } by {
    high_adds_up(odds, numbers, at)
  }
}

spec fn lists_all(numbers: [Int], odds: Distribution<Outcome>) -> Bool {
  every outcome, _ in odds.weights {
    if outcome is :number(number) { numbers.has(number) }
  }
}

proof fn low_adds_up(odds: Distribution<Outcome>, numbers: [Int], at: Int) {
  require 0 <= at < numbers.size, rise(numbers), lists_all(numbers, odds)

  spec entries = odds.weights.entry_list()
  claim weight_of_all(odds, numbers[..at + 1]) == weight_up_to(entries, numbers[at])

  prove weight_up_to(entries, numbers[at])
    == weight_of(odds.weights, :number(numbers[at]))
      + if at > 0 { weight_up_to(entries, numbers[at - 1]) } else { 0 }
  if at > 0 { low_adds_up(odds, numbers, at - 1) }
}

proof fn high_adds_up(odds: Distribution<Outcome>, numbers: [Int], at: Int) {
  require 0 <= at < numbers.size, rise(numbers), lists_all(numbers, odds)

  spec entries = odds.weights.entry_list()
  claim weight_of_all(odds, numbers.reversed()[..numbers.size - at])
    == weight_from(entries, numbers[at])

  decreases numbers.size - at

  prove weight_from(entries, numbers[at])
    == weight_of(odds.weights, :number(numbers[at]))
      + if at + 1 < numbers.size { weight_from(entries, numbers[at + 1]) } else { 0 }
  if at + 1 < numbers.size { high_adds_up(odds, numbers, at + 1) }
}

spec fn is_rows_of(tails: Tails, odds: Distribution<Outcome>, changed: [Outcome]) -> Bool {
  changed.size <= odds.weights.size
    and every at in 0..changed.size { changed[at] == tails.row_of(odds.weights.key_at(at)) }
}

spec fn weight_in_row(tails: Tails, entries: [MapEntry<Outcome, Nat>], row: Outcome) -> Int {
  entries.sum(entry => if tails.row_of(entry.key) == row { entry.value.value() } else { 0 })
}

spec fn weight_in_rows_from(tails: Tails, entries: [MapEntry<Outcome, Nat>], least: Int) -> Int {
  entries.sum(entry => if tails.row_of(entry.key) is :number(number) and number >= least {
    entry.value.value()
  } else {
    0
  })
}

proof fn becoming_is_a_sum(
  tails: Tails,
  odds: Distribution<Outcome>,
  changed: [Outcome],
  row: Outcome,
) {
  claim if is_rows_of(tails, odds, changed) {
    weight_becoming(odds.weights, changed, row)
      == weight_in_row(tails, odds.weights.entry_list()[..changed.size], row)
  }

  if changed.size > 0 {
    becoming_is_a_sum(tails, odds, changed[..changed.size - 1], row)
  }
}

// Each outcome is in just one row, so adding up rows is the same as adding up their outcomes.
proof fn rows_add_up(
  tails: Tails,
  odds: Distribution<Outcome>,
  folded: Distribution<Outcome>,
  least: Int,
) {
  spec entries = odds.weights.entry_list()

  require every row: Outcome {
    weight_of(folded.weights, row) == weight_in_row(tails, entries, row)
  }

  claim weight_from(folded.weights.entry_list(), least)
    == weight_in_rows_from(tails, entries, least)

  first_rows_add_up(tails, odds, folded, least, folded.weights.size)
  prove every entry in entries { folded.weights.has(tails.row_of(entry.key)) }
}

proof fn first_rows_add_up(
  tails: Tails,
  odds: Distribution<Outcome>,
  folded: Distribution<Outcome>,
  least: Int,
  count: Int,
) {
  spec entries = odds.weights.entry_list()

  require 0 <= count <= folded.weights.size
  require every row: Outcome {
    weight_of(folded.weights, row) == weight_in_row(tails, entries, row)
  }

  claim weight_from(folded.weights.entry_list()[..count], least)
    == entries.sum(
      entry => if tails.row_of(entry.key) is :number(number)
          and number >= least
          and folded.weights.position(tails.row_of(entry.key)) is some(place)
          and place < count {
        entry.value.value()
      } else {
        0
      }
    )

  if count > 0 {
    first_rows_add_up(tails, odds, folded, least, count - 1)
    prove folded.weights.value_at(count - 1).value()
      == weight_in_row(tails, entries, folded.weights.key_at(count - 1))
  }
}
