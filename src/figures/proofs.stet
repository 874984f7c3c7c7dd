// Why a change with no `?` can be trusted, and other steps for the claims about figures.
part of figures

// What README.md promises of a chance at any higher limit.
spec fn Figure.could_become(self, later: Fraction) -> Bool {
  order(later.parts(), @amount.parts()) >= 0 and order(@ceiling(), later.parts()) >= 0
}

// The limit can't fool anyone about which side is ahead.
pub proof fn unmarked_change_keeps_its_sign(
  first: Figure,
  other: Figure,
  later_first: Fraction,
  later_other: Fraction,
) {
  require first.could_become(later_first), other.could_become(later_other)
  claim if change(first, other, :chance) returns shown {
    shown.is_doubtful
      or order(later_other.parts(), later_first.parts()).sign() == shown.amount.parts().0.sign()
  }

  stays_behind(later_first.parts(), first.ceiling(), other.amount.parts(), later_other.parts())
  stays_behind(later_other.parts(), other.ceiling(), first.amount.parts(), later_first.parts())
  if first.cut_off.numerator.value() == 0 and other.cut_off.numerator.value() == 0 {
    // With nothing cut off, neither side can pull ahead of a tie.
    nothing_added(first.amount.parts(), first.cut_off.parts(), other.amount.parts())
    nothing_added(other.amount.parts(), other.cut_off.parts(), first.amount.parts())
  }
}

proof fn nothing_added(a: (Int, Int), nothing: (Int, Int), b: (Int, Int)) {
  require nothing.0 == 0
  claim order(b, added(a, nothing)) == order(b, a) * nothing.1
}

// Lowering b to a, and raising c to d, can't undo a lead that c has over b.
proof fn stays_behind(a: (Int, Int), b: (Int, Int), c: (Int, Int), d: (Int, Int)) {
  require a.1 > 0, b.1 > 0, c.1 > 0, d.1 > 0, order(b, a) >= 0, order(d, c) >= 0
  claim if order(c, b) >= 0 { order(d, a) >= 0 }
  claim if order(c, b) > 0 { order(d, a) > 0 }

  in_order(a, b, c)
  in_order(a, c, d)
}

proof fn in_order(a: (Int, Int), b: (Int, Int), c: (Int, Int)) {
  require a.1 > 0, b.1 > 0, c.1 > 0
  claim if order(b, a) >= 0 and order(c, b) >= 0 {
    order(c, a) >= 0 and (order(c, a) == 0) == (order(b, a) == 0 and order(c, b) == 0)
  }

  prove order(c, a) * b.1 == order(c, b) * a.1 + order(b, a) * c.1
}

// A share is at least the gap just when adding it to the lower figure would reach the higher.
proof fn closes_the_gap(gap: (Int, Int), high: (Int, Int), low: (Int, Int), share: (Int, Int)) {
  require gap.1 > 0, high.1 > 0, low.1 > 0, is_difference(gap, high, low)
  claim (order(share, gap) >= 0) == (order(added(low, share), high) >= 0)

  prove order(share, gap) * (high.1 * low.1) == order(added(low, share), high) * gap.1
}

proof fn one_number_lower(odds: Distribution<Outcome>, numbers: [Int], at: Int) {
  require 0 <= at < numbers.size

  spec entries = odds.weights.entry_list()
  claim if lists_all_in_order(numbers, odds) {
    weight_from(entries, numbers[at])
      == weight_of(odds.weights, :number(numbers[at]))
        + (if at + 1 < numbers.size { weight_from(entries, numbers[at + 1]) } else { 0 })
  }
}

spec fn numbers_rise(entries: [MapEntry<Outcome, Nat>]) -> Bool {
  every later in 0..entries.size {
    every earlier in 0..later {
      if entries[earlier].key is :number(a) and entries[later].key is :number(b) { a < b }
    }
  }
}

proof fn higher_numbers_come_later(entries: [MapEntry<Outcome, Nat>], at: Int) {
  require numbers_rise(entries), 0 <= at < entries.size
  claim if entries[at].key is :number(least) {
    weight_from(entries, least) == weight_from(entries[at..], Int.min_value())
  }

  // No number before this one is high enough, and every one from here on is.
  if entries[at].key is :number(least) {
    prove weight_from(entries[..at], least) == 0
    prove weight_from(entries[at..], least) == weight_from(entries[at..], Int.min_value())
  }
}
