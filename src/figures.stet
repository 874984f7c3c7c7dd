// Exact figures that are worked out from an answer's odds.
part figures/proofs, figures/rows

import big { Integer, Nat }
import ./distribution { Distribution, weight_of, weight_sum }
import ./fraction { Fraction, is_difference, order }
import ./value { Outcome }

// A chance or an average, and the share of that side's runs that were cut off.
pub data Figure { amount: Fraction, cut_off: Fraction }

pub type Measure = chance | average

// A change `is_doubtful` if the runs that were cut off could undo it.
pub data Change { amount: Fraction, is_doubtful: Bool }

pub fn change(first: Figure, other: Figure, measure: Measure) -> Change {
  spec before = first.amount.parts()
  spec after = other.amount.parts()
  claim is_difference(result.amount.parts(), after, before)
  claim result.amount.parts().0.sign() == order(after, before).sign()
  claim result.is_doubtful == match measure {
    :average => [first, other].any(side => order(side.cut_off.parts(), (1, 100)) >= 0)
    :chance if order(after, before) > 0 => order(first.ceiling(), after) >= 0
    :chance if order(after, before) < 0 => order(other.ceiling(), before) >= 0
    :chance => first.cut_off.numerator.value() != 0 or other.cut_off.numerator.value() != 0
  }

  amount = other.amount.minus(first.amount)
  prove amount.parts().0.sign() == order(after, before).sign()
  is_doubtful = match measure {
    :average => is_one_percent_or_more(first.cut_off) or is_one_percent_or_more(other.cut_off)
    :chance if amount.numerator.is_zero() =>
      not first.cut_off.numerator.is_zero() or not other.cut_off.numerator.is_zero()
    :chance if amount.numerator.negative => could_catch_up(other, first)
    :chance => could_catch_up(first, other)
  }

  Change { amount, is_doubtful }
}

// A higher limit can add a side's cut-off share to its chance, and can take nothing away.
fn could_catch_up(lower: Figure, higher: Figure) -> Bool {
  claim result == (order(lower.ceiling(), higher.amount.parts()) >= 0)

  gap = higher.amount.minus(lower.amount)
  proof closes_the_gap(
    gap.parts(),
    higher.amount.parts(),
    lower.amount.parts(),
    lower.cut_off.parts(),
  )
  not lower.cut_off.is_below(gap)
}

// The figure plus its cut-off share.
spec fn Figure.ceiling(self) -> (Int, Int) { added(@amount.parts(), @cut_off.parts()) }

spec fn added(a: (Int, Int), b: (Int, Int)) -> (Int, Int) { (a.0 * b.1 + b.0 * a.1, a.1 * b.1) }

fn is_one_percent_or_more(share: Fraction) -> Bool {
  not share.is_below(Fraction(Integer.from_int(1), Nat.from_u64(100)))
}

pub fn chance(odds: Distribution<Outcome>, outcome: Outcome) -> Figure {
  claim result.has_weight(weight_of(odds.weights, outcome), odds)

  with_cut_off(odds.share(odds.weights.get(outcome) else Nat.zero()), odds)
}

spec fn Figure.has_weight(self, weight: Int, odds: Distribution<Outcome>) -> Bool {
  @amount.numerator.value() * odds.total.value() == weight * @amount.denominator.value()
    and is_share(@cut_off, odds.cut_off, odds.total)
}

pub spec fn is_share(chance: Fraction, weight: Nat, total: Nat) -> Bool {
  chance.numerator.value() * total.value() == weight.value() * chance.denominator.value()
}

pub fn mean(odds: Distribution<Outcome>) -> Figure? {
  claim result?.amount == average(odds)
  claim if result is some(figure) { is_share(figure.cut_off, odds.cut_off, odds.total) }

  with_cut_off(try average(odds), odds)
}

// All that a range needs of one answer, which may have millions of outcomes.
pub data Summary { mean: Figure?, yes: Figure, cut_off: Fraction }

pub fn summary(odds: Distribution<Outcome>) -> Summary {
  Summary { mean: mean(odds), yes: chance(odds, :truth(true)), cut_off: odds.share(odds.cut_off) }
}

pub fn Summary.figure(self, measure: Measure) -> Figure? {
  match measure {
    :chance => @yes
    :average => @mean
  }
}

fn with_cut_off(take amount: Fraction, odds: Distribution<Outcome>) -> Figure {
  Figure { amount, cut_off: odds.share(odds.cut_off) }
}

// Returns the chance of each number or more. They rise, and include all of those in `odds`.
pub fn at_least(odds: Distribution<Outcome>, numbers: [Int]) -> List<Figure> {
  spec entries = odds.weights.entry_list()
  claim result.size == numbers.size
  claim if lists_all_in_order(numbers, odds) {
    every at, least in numbers { result[at].has_weight(weight_from(entries, least), odds) }
  }

  var chances = List<Figure>(), this_or_more = Nat.zero()
  for at, number in reverse numbers {
    invariant chances.size == numbers.size - at
    invariant if lists_all_in_order(numbers, odds) {
      this_or_more.value()
        == (if at < numbers.size { weight_from(entries, numbers[at]) } else { 0 })
    }

    invariant if lists_all_in_order(numbers, odds) {
      every place, figure in chances {
        figure.has_weight(weight_from(entries, numbers[numbers.size - 1 - place]), odds)
      }
    }

    proof one_number_lower(odds, numbers, at)
    this_or_more = this_or_more.add(odds.weights.get(:number(number)) else Nat.zero())
    chances.push(with_cut_off(odds.share(this_or_more), odds))
  }

  chances.reverse()
  chances
}

spec fn lists_all_in_order(numbers: [Int], odds: Distribution<Outcome>) -> Bool {
  (every later in 0..numbers.size {
    every earlier in 0..later { numbers[earlier] < numbers[later] }
  })
    and every outcome, _ in odds.weights {
      if outcome is :number(number) { numbers.has(number) }
    }
}

pub spec fn weight_from(entries: [MapEntry<Outcome, Nat>], least: Int) -> Int {
  entries.sum(entry => if entry.key is :number(number) and number >= least {
    entry.value.value()
  } else {
    0
  })
}

// Returns the average of the runs that finished, if they all gave numbers.
pub fn average(odds: Distribution<Outcome>) -> Fraction? {
  claim (result is not none)
    == (odds.weights.size > 0 and every outcome, _ in odds.weights { outcome is :number(_) })
  claim if result is some(mean) {
    mean.numerator.value() * weight_sum(odds.weights)
      == weighted_sum(odds.weights.entry_list()) * mean.denominator.value()
  }

  var sum = Integer.from_int(0), finished = Nat.zero()
  for at in 0..odds.weights.size {
    invariant sum.value() == weighted_sum(odds.weights.entry_list()[..at])
    invariant finished.value() == odds.weights.entry_list()[..at].sum(entry => entry.value.value())

    :number(number) = odds.weights.key_at(at) else return none
    weight = odds.weights.value_at(at)
    sum = sum.add(weight.to_integer().mul_int(number))
    finished = finished.add(weight)
  }

  if finished.is_zero() { none } else { Fraction(sum, finished) }
}

spec fn weighted_sum(entries: [MapEntry<Outcome, Nat>]) -> Int {
  entries.sum(entry => if entry.key is :number(number) { entry.value.value() * number } else { 0 })
}
