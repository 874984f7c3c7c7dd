// Exact figures that are worked out from an answer's odds.
import big { Integer, Nat }
import ./distribution { Distribution, weight_sum }
import ./fraction { Fraction }
import ./value { Outcome }

pub fn chance(odds: Distribution<Outcome>, outcome: Outcome) -> Fraction {
  odds.share(odds.weights.get(outcome) else Nat.zero())
}

// Returns the chance of each number or more. They rise, and include all of those in `odds`.
pub fn at_least(odds: Distribution<Outcome>, numbers: [Int]) -> List<Fraction> {
  var chances = List<Fraction>(), this_or_more = Nat.zero()
  for number in reverse numbers {
    this_or_more = this_or_more.add(odds.weights.get(:number(number)) else Nat.zero())
    chances.push(odds.share(this_or_more))
  }

  chances.reverse()
  chances
}

pub spec fn weight_from(entries: [MapEntry<Outcome, Nat>], least: Int) -> Int {
  entries.sum(entry => if entry.key is :number(number) and number >= least {
    entry.value.value()
  } else {
    0
  })
}

// Returns the average of the runs that finished, if they all gave numbers.
pub fn average(odds: Distribution<Outcome>) -> Fraction? {
  claim (result is not none)
    == (odds.weights.size > 0 and every outcome, _ in odds.weights { outcome is :number(_) })
  claim if result is some(mean) {
    mean.numerator.value() * weight_sum(odds.weights)
      == weighted_sum(odds.weights.entry_list()) * mean.denominator.value()
  }

  var sum = Integer.from_int(0), finished = Nat.zero()
  for at in 0..odds.weights.size {
    invariant sum.value() == weighted_sum(odds.weights.entry_list()[..at])
    invariant finished.value() == odds.weights.entry_list()[..at].sum(entry => entry.value.value())

    :number(number) = odds.weights.key_at(at) else return none
    weight = odds.weights.value_at(at)
    sum = sum.add(weight.to_integer().mul_int(number))
    finished = finished.add(weight)
  }

  if finished.is_zero() { none } else { Fraction(sum, finished) }
}

spec fn weighted_sum(entries: [MapEntry<Outcome, Nat>]) -> Int {
  entries.sum(entry => if entry.key is :number(number) { entry.value.value() * number } else { 0 })
}
