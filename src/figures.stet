// Exact figures that are worked out from an answer's odds.
import big { Integer, Nat }
import ./distribution { Distribution, weight_sum }
import ./fraction { Fraction }
import ./value { Outcome }

// A chance or an average, and the share of that side's runs that were cut off.
pub data Figure { amount: Fraction, cut_off: Fraction }

pub type Measure = chance | average

// A change `is_doubtful` if the runs that were cut off could undo it.
pub data Change { amount: Fraction, is_doubtful: Bool }

pub fn change(first: Figure, other: Figure, measure: Measure) -> Change {
  amount = other.amount.minus(first.amount)
  is_doubtful = match measure {
    :average => is_one_percent_or_more(first.cut_off) or is_one_percent_or_more(other.cut_off)
    :chance => {
      // A higher limit can add a side's cut-off share to its chance, and can take nothing away.
      sign = amount.numerator.sign()
      (sign >= 0 and could_close(amount.abs(), first))
        or (sign <= 0 and could_close(amount.abs(), other))
    }
  }

  Change { amount, is_doubtful }
}

fn could_close(gap: Fraction, lower: Figure) -> Bool {
  not lower.cut_off.numerator.is_zero() and not lower.cut_off.is_below(gap)
}

fn is_one_percent_or_more(share: Fraction) -> Bool {
  not share.is_below(Fraction(Integer.from_int(1), Nat.from_u64(100)))
}

pub fn chance(odds: Distribution<Outcome>, outcome: Outcome) -> Figure {
  with_cut_off(odds.share(odds.weights.get(outcome) else Nat.zero()), odds)
}

pub fn mean(odds: Distribution<Outcome>) -> Figure? { with_cut_off(try average(odds), odds) }

// All that a range needs of one answer, which may have millions of outcomes.
pub data Summary { mean: Figure?, yes: Figure, cut_off: Fraction }

pub fn summary(odds: Distribution<Outcome>) -> Summary {
  Summary { mean: mean(odds), yes: chance(odds, :truth(true)), cut_off: odds.share(odds.cut_off) }
}

pub fn Summary.figure(self, measure: Measure) -> Figure? {
  match measure {
    :chance => @yes
    :average => @mean
  }
}

fn with_cut_off(take amount: Fraction, odds: Distribution<Outcome>) -> Figure {
  Figure { amount, cut_off: odds.share(odds.cut_off) }
}

// Returns the chance of each number or more. They rise, and include all of those in `odds`.
pub fn at_least(odds: Distribution<Outcome>, numbers: [Int]) -> List<Figure> {
  var chances = List<Figure>(), this_or_more = Nat.zero()
  for number in reverse numbers {
    this_or_more = this_or_more.add(odds.weights.get(:number(number)) else Nat.zero())
    chances.push(with_cut_off(odds.share(this_or_more), odds))
  }

  chances.reverse()
  chances
}

pub spec fn weight_from(entries: [MapEntry<Outcome, Nat>], least: Int) -> Int {
  entries.sum(entry => if entry.key is :number(number) and number >= least {
    entry.value.value()
  } else {
    0
  })
}

// Returns the average of the runs that finished, if they all gave numbers.
pub fn average(odds: Distribution<Outcome>) -> Fraction? {
  claim (result is not none)
    == (odds.weights.size > 0 and every outcome, _ in odds.weights { outcome is :number(_) })
  claim if result is some(mean) {
    mean.numerator.value() * weight_sum(odds.weights)
      == weighted_sum(odds.weights.entry_list()) * mean.denominator.value()
  }

  var sum = Integer.from_int(0), finished = Nat.zero()
  for at in 0..odds.weights.size {
    invariant sum.value() == weighted_sum(odds.weights.entry_list()[..at])
    invariant finished.value() == odds.weights.entry_list()[..at].sum(entry => entry.value.value())

    :number(number) = odds.weights.key_at(at) else return none
    weight = odds.weights.value_at(at)
    sum = sum.add(weight.to_integer().mul_int(number))
    finished = finished.add(weight)
  }

  if finished.is_zero() { none } else { Fraction(sum, finished) }
}

spec fn weighted_sum(entries: [MapEntry<Outcome, Nat>]) -> Int {
  entries.sum(entry => if entry.key is :number(number) { entry.value.value() * number } else { 0 })
}
