// Exact chances over any kind of outcome. Only this module can make or change a Distribution, so
// its claims hold for every one in the program.
part distribution/proofs

import big { Nat }
import ./fraction { Fraction, cancel }

// An outcome's chance is its weight divided by `total`. `cut_off` is the weight of the runs that
// hit the limit before they had an outcome. With one denominator for all, merging is just adding.
pub type Distribution<T: Key + Copy + Owned> {
  pub readonly weights: Map<T, Nat>,
  pub readonly cut_off: Nat,
  pub readonly total: Nat,
}
  // The chances add up to exactly one, counting the share that was cut off.
  claim weight_sum(@weights) + @cut_off.value() == @total.value()
  claim @total.value() > 0

  // Only what can happen is listed, so no row or mistake comes from an outcome with no chance.
  claim are_positive(@weights)

// The most outcomes that one Distribution may hold. Only `uniform` and `then` can make a large one,
// and both have to be given this.
pub type MaxStates = Int where it >= 1

pub type TooManyStates {}

pub fn check_size(size: i128, max_states: MaxStates) {
  claim succeeds == (size <= max_states)

  if size > max_states { fail TooManyStates {} }
}

pub spec fn are_positive<T: Key + Copy + Owned>(weights: Map<T, Nat>) -> Bool {
  every _, weight in weights { weight.value() > 0 }
}

pub spec fn weight_sum<T: Key + Copy + Owned>(weights: Map<T, Nat>) -> Int {
  weights.entry_list().sum(entry => entry.value.value())
}

pub spec fn weight_of<T: Key + Copy + Owned>(weights: Map<T, Nat>, outcome: T) -> Int {
  if weights.get(outcome) is some(weight) { weight.value() } else { 0 }
}

pub fn certain<T: Key + Copy + Owned>(take outcome: T) -> Distribution<T> {
  claim weight_of(result.weights, old outcome) == result.total.value()

  var weights = Map<T, Nat>()
  weights.put(outcome, Nat.from_u64(1))
  Distribution { weights, cut_off: Nat.zero(), total: Nat.from_u64(1) }
}

// Every run has hit the limit.
pub fn all_cut_off<T: Key + Copy + Owned>() -> Distribution<T> {
  claim result.cut_off == result.total

  Distribution { weights: Map(), cut_off: Nat.from_u64(1), total: Nat.from_u64(1) }
}

// Picks one of the outcomes fairly. One that's listed twice is twice as likely.
pub fn uniform<T: Key + Copy + Owned>(outcomes: [T], max_states: MaxStates) -> Distribution<T> {
  require not outcomes.is_empty()
  claim if succeeds {
    every outcome: T {
      weight_of(result.weights, outcome) == outcomes.count_of(outcome)
    }
  }

  claim if succeeds {
    result.total.value() == outcomes.size and result.weights.size <= max_states
  }

  var weights = Map<T, Nat>()
  for outcome in outcomes { add_weight(edit weights, outcome, Nat.from_u64(1)) }
  check_size(weights.size, max_states)

  Distribution { weights, cut_off: Nat.zero(), total: Nat.from_u64(u64(outcomes.size)) }
}

// An event whose odds are `yes` to `no`.
pub fn yes_or_no(yes: Nat, no: Nat) -> Distribution<Bool> {
  require not yes.is_zero()
  claim weight_of(result.weights, true) == yes.value()
  claim weight_of(result.weights, false) == no.value()
  claim result.cut_off.value() == 0

  var weights = Map<Bool, Nat>()
  add_weight(edit weights, true, yes)
  if not no.is_zero() { add_weight(edit weights, false, no) }

  Distribution { weights, cut_off: Nat.zero(), total: yes.add(no) }
}

// Returns the chance that a weight stands for.
pub fn Distribution.share(self, weight: Nat) -> Fraction {
  claim result.numerator.value() * @total.value() == weight.value() * result.denominator.value()

  Fraction(weight.to_integer(), @total)
}

// Changes each outcome, and merges those that become equal.
pub fn Distribution.map<T: Key + Copy + Owned, U: Key + Copy + Owned, E>(
  self,
  change: fn(T) -> U fails E,
) -> Distribution<U> {
  claim if succeeds { result.cut_off == @cut_off and result.total == @total }

  // A new outcome is as likely as all those that it came from.
  claim if succeeds {
    any changed: List<U> {
      changed.size == @weights.size
        and every at in 0..changed.size {
          change(@weights.key_at(at)) returns outcome and outcome == changed[at]
        }
        and every outcome: U {
          weight_of(result.weights, outcome) == weight_becoming(@weights, changed, outcome)
        }
    }
  }

  // A mistake in any outcome is passed on.
  claim if succeeds {
    every outcome, _ in @weights { change(outcome) succeeds }
  }

  var weights = Map<U, Nat>()
  spec var results = List<U>()
  for at in 0..@weights.size {
    invariant weight_sum(weights) == @weights.entry_list()[..at].sum(entry => entry.value.value())
    invariant results.size == at and every done in 0..at {
      change(@weights.key_at(done)) returns outcome and outcome == results[done]
    }

    invariant every outcome: U {
      weight_of(weights, outcome) == weight_becoming(@weights, results, outcome)
    }

    next = change(@weights.key_at(at))
    add_weight(edit weights, next, @weights.value_at(at))
    spec results = results + [next]
  }

  Distribution { weights, cut_off: copy @cut_off, total: copy @total }
}

// The weight that goes to `outcome`, if each key of `weights` becomes the same item of `changed`.
pub spec fn weight_becoming<T: Key + Copy + Owned, U: Key + Copy + Owned>(
  weights: Map<T, Nat>,
  changed: [U],
  outcome: U,
) -> Int {
  require changed.size <= weights.size

  last = changed.last() else return 0
  at = changed.size - 1
  weight_becoming(weights, changed[..at], outcome)
    + if last == outcome { weights.value_at(at).value() } else { 0 }
}

// Follows each outcome with a further chance event, and merges the results that are equal.
pub fn Distribution.then<T: Key + Copy + Owned, U: Key + Copy + Owned, E>(
  self,
  max_states: MaxStates,
  next: fn(T) -> Distribution<U> fails E,
) -> Distribution<U> {
  claim if succeeds { result.weights.size <= max_states }

  // Nothing that happens later brings back a run that was cut off.
  claim if succeeds {
    result.cut_off.value() * @total.value() >= @cut_off.value() * result.total.value()
  }

  // A result's chance is the sum, over the outcomes, of an outcome's chance times that of the
  // result following it. A claim can only call a `next` that edits nothing.
  claim if succeeds {
    any parts: List<Distribution<U>> {
      is_mixture(result, self, parts)
        and parts.size == @weights.size
        and every at in 0..parts.size {
          next(@weights.key_at(at)) returns part and identical(part, parts[at])
        }
    }
  }

  if @weights.size == 1 and @cut_off.is_zero() {
    Sequel { outcome, odds: only } = sequel_of(@weights.key_at(0), next)
    check_size(only.weights.size, max_states)
    proof one_part_is_the_mixture(self, only)
    return proved_mixture(only, self, proof_only([outcome]), proof_only([only]))
  }

  var mixture = Mixture { weights: Map<U, Nat>(), cut_off: copy @cut_off, scale: Nat.from_u64(1) }
  spec var poured = @cut_off.value()
  spec var followed = List<T>()
  spec var results = List<Distribution<U>>()
  for at in 0..@weights.size {
    invariant poured
      == @cut_off.value() + @weights.entry_list()[..at].sum(entry => entry.value.value())
    invariant mixture.scale.value() > 0 and mixture.sum() == poured * mixture.scale.value()

    invariant are_positive(mixture.weights) and mixture.weights.size <= max_states
    invariant mixture.cut_off.value() >= @cut_off.value() * mixture.scale.value()
    invariant results.size == at and mixture.is_made_of(self, results)
    invariant followed.size == at
      and every done in 0..at { followed[done] == @weights.key_at(done) }
    invariant every done in 0..at {
      next(@weights.key_at(done)) returns part and identical(part, results[done])
    }

    Sequel { outcome, odds: part } = sequel_of(@weights.key_at(at), next)
    spec before = mixture
    mixture.pour(@weights.value_at(at), part)
    check_size(mixture.weights.size, max_states)
    proof pouring_adds_a_part(before, mixture, self, results, part)
    spec poured += @weights.value_at(at).value()
    spec followed = followed + [outcome]
    spec results = results + [part]
  }

  Mixture { weights, cut_off, scale } = take mixture
  odds = Distribution { weights, cut_off, total: @total.mul(scale) }
  proved_mixture(odds, self, proof_only(followed), proof_only(results))
}

// What a call of `next` returned, and the outcome that it was given.
type Sequel<T: Key + Copy + Owned, U: Key + Copy + Owned> {
  outcome: ProofOnly<T>,
  odds: Distribution<U>,
}

// `then` calls `next` only through this, so that its proof can tell which outcome led to which
// roll.
fn sequel_of<T: Key + Copy + Owned, U: Key + Copy + Owned, E>(
  outcome: T,
  next: fn(T) -> Distribution<U> fails E,
) -> Sequel<T, U> {
  Sequel { outcome: proof_only(outcome), odds: next(outcome) }
}

// `then` returns through this, with what its calls of `next` were given and what they returned. So
// its whole rule is also proved for a `next` that edits something, as one that remembers a roll
// does.
fn proved_mixture<T: Key + Copy + Owned, U: Key + Copy + Owned>(
  take odds: Distribution<U>,
  _first: Distribution<T>,
  _followed: ProofOnly<List<T>>,
  _parts: ProofOnly<List<Distribution<U>>>,
) -> Distribution<U> {
  proved require is_mixture(odds, _first, _parts)

  // Each further roll is matched with the outcome that led to it.
  proved require _followed.size == _first.weights.size
    and every at, outcome in _followed { outcome == _first.weights.key_at(at) }

  claim identical(result, old odds)

  odds
}

// Whether `odds` is what comes of following each outcome of `first` with the same item of `parts`.
pub spec fn is_mixture<T: Key + Copy + Owned, U: Key + Copy + Owned>(
  odds: Distribution<U>,
  first: Distribution<T>,
  parts: [Distribution<U>],
) -> Bool {
  opaque
  parts.size == first.weights.size and every ending: U? {
    weight = mixed_weight(first, parts, ending)
    weight_of_ending(odds.weights, odds.cut_off, ending) * weight.1 * first.total.value()
      == weight.0 * odds.total.value()
  }
}

// A run's ending is its outcome, or none if it was cut off.
pub spec fn weight_of_ending<T: Key + Copy + Owned>(
  weights: Map<T, Nat>,
  cut_off: Nat,
  ending: T?,
) -> Int {
  if ending is some(outcome) { weight_of(weights, outcome) } else { cut_off.value() }
}

// How much of the weight of `first` goes to an ending, as a numerator and a denominator.
pub spec fn mixed_weight<T: Key + Copy + Owned, U: Key + Copy + Owned>(
  first: Distribution<T>,
  parts: [Distribution<U>],
  ending: U?,
) -> (Int, Int) {
  require parts.size <= first.weights.size
  claim result.1 > 0

  last = parts.last() else return (if ending is none { first.cut_off.value() } else { 0 }, 1)
  at = parts.size - 1
  earlier = mixed_weight(first, parts[..at], ending)
  gain = first.weights.value_at(at).value() * weight_of_ending(last.weights, last.cut_off, ending)
  (earlier.0 * last.total.value() + gain * earlier.1, earlier.1 * last.total.value())
}

// Assumes that an event happened. Runs that were cut off can't be ruled out, so they stay. Returns
// none if no run is left.
pub fn Distribution.given<T: Key + Copy + Owned>(
  self,
  has_happened: fn(T) -> Bool,
) -> Distribution<T>? {
  claim if result is some(odds) {
    odds.cut_off == @cut_off and every outcome: T {
      weight_of(odds.weights, outcome)
        == if has_happened(outcome) { weight_of(@weights, outcome) } else { 0 }
    }
  }

  claim (result is none)
    == (@cut_off.value() == 0
      and every outcome, weight in @weights { weight.value() == 0 or not has_happened(outcome) })

  rescaled(@weights.filter((outcome, _) => has_happened(outcome)), @cut_off)
}

// Returns the chances within a group of the runs that finished, or none if it has no runs.
pub fn Distribution.among<T: Key + Copy + Owned>(
  self,
  is_in_group: fn(T) -> Bool,
) -> Distribution<T>? {
  claim if result is some(group) {
    group.cut_off.value() == 0 and every outcome: T {
      weight_of(group.weights, outcome)
        == if is_in_group(outcome) { weight_of(@weights, outcome) } else { 0 }
    }
  }

  claim if result is some(group) {
    group.total.value() == @weights.entry_list()
      .sum(entry => if is_in_group(entry.key) { entry.value.value() } else { 0 })
  }

  claim (result is none) == every outcome, _ in @weights { not is_in_group(outcome) }

  rescaled(@weights.filter((outcome, _) => is_in_group(outcome)), Nat.zero())
}

// Divides the runs by their case, carries each group forward as a whole, and merges the results.
// `next` gets a group's chances as they are within that group.
pub fn Distribution.by_cases<T: Key + Copy + Owned, K: Key + Copy + Owned, U: Key + Copy + Owned, E>(
  self,
  max_states: MaxStates,
  case_of: fn(T) -> K,
  next: fn(K, Distribution<T>) -> Distribution<U> fails E,
) -> Distribution<U> {
  claim if succeeds {
    cases = @map(case_of)
    any parts: List<Distribution<U>> {
      is_mixture(result, cases, parts)
        and parts.size == cases.weights.size
        and every at in 0..parts.size {
          case = cases.weights.key_at(at)
          next(case, @group(case_of, case)) returns part and identical(part, parts[at])
        }
    }
  }

  @map(case_of).then(max_states, case => next(case, @group(case_of, case)))
}

fn Distribution.group<T: Key + Copy + Owned, K: Key + Copy + Owned>(
  self,
  case_of: fn(T) -> K,
  case: K,
) -> Distribution<T> {
  claim result.cut_off.value() == 0 and every outcome: T {
    weight_of(result.weights, outcome)
      == if case_of(outcome) == case { weight_of(@weights, outcome) } else { 0 }
  }

  // So a run's chance within its group, times the chance of its case, is the chance that it had.
  claim if @map(case_of) returns cases { result.total.value() == weight_of(cases.weights, case) }

  @among(outcome => case_of(outcome) == case) else panic("each case has some chance")
}

// Makes some weights the whole of a Distribution. Returns none if they come to nothing.
fn rescaled<T: Key + Copy + Owned>(take weights: Map<T, Nat>, cut_off: Nat) -> Distribution<T>? {
  proved require are_positive(weights)
  claim (result is none) == (weight_sum(old weights) + cut_off.value() == 0)
  claim if result is some(odds) {
    identical(odds.weights, old weights) and odds.cut_off == cut_off
  }

  var total = copy cut_off
  for at in 0..weights.size { total = total.add(weights.value_at(at)) }

  if total.is_zero() { none } else { Distribution { weights, cut_off, total } }
}

// A Distribution that's being put together from parts. Its weights have been multiplied by `scale`
// to keep them whole.
type Mixture<T: Key + Copy + Owned> { weights: Map<T, Nat>, cut_off: Nat, scale: Nat }

spec fn Mixture.sum(self) -> Int { weight_sum(@weights) + @cut_off.value() }

// Whether `sum` is `a` plus `b`, where each is a numerator and a denominator.
spec fn is_sum(sum: (Int, Int), a: (Int, Int), b: (Int, Int)) -> Bool {
  sum.0 * a.1 * b.1 == (a.0 * b.1 + b.0 * a.1) * sum.1
}

// Shares out `weight` among the outcomes of `part`, in proportion to their chances.
fn Mixture.pour<T: Key + Copy + Owned>(edit self, weight: Nat, part: Distribution<T>) {
  proved require @scale.value() > 0
  claim @scale.value() > 0
  claim if are_positive(old @weights) and weight.value() > 0 { are_positive(@weights) }
  claim @sum() * old @scale.value()
    == (old @sum() + weight.value() * old @scale.value()) * @scale.value()
  claim @cut_off.value() * old @scale.value() >= old @cut_off.value() * @scale.value()

  // Each outcome gains `weight` times its chance in `part`, and so does the cut-off share.
  claim every outcome: T {
    is_sum(
      (weight_of(@weights, outcome), @scale.value()),
      (weight_of(old @weights, outcome), old @scale.value()),
      (weight.value() * weight_of(part.weights, outcome), part.total.value()),
    )
  }

  claim is_sum(
    (@cut_off.value(), @scale.value()),
    (old @cut_off.value(), old @scale.value()),
    (weight.value() * part.cut_off.value(), part.total.value()),
  )

  (factor, growth) = cancel(weight.mul(@scale), part.total)
  if growth.to_u64() != 1 {
    multiply_weights(edit @weights, growth)
    @cut_off = @cut_off.mul(growth)
    @scale = @scale.mul(growth)
  }

  add_weights(edit @weights, part.weights, factor)
  @cut_off = @cut_off.add(part.cut_off.mul(factor))
}

fn multiply_weights<T: Key + Copy + Owned>(edit weights: Map<T, Nat>, factor: Nat) {
  claim weight_sum(weights) == weight_sum(old weights) * factor.value()
  claim if are_positive(old weights) and factor.value() > 0 { are_positive(weights) }
  claim every outcome: T {
    weight_of(weights, outcome) == weight_of(old weights, outcome) * factor.value()
  }

  var multiplied = Map<T, Nat>()
  add_weights(edit multiplied, weights, factor)
  weights = multiplied
}

fn add_weights<T: Key + Copy + Owned>(edit weights: Map<T, Nat>, more: Map<T, Nat>, factor: Nat) {
  claim weight_sum(weights) == weight_sum(old weights) + weight_sum(more) * factor.value()
  claim if are_positive(old weights) and are_positive(more) and factor.value() > 0 {
    are_positive(weights)
  }

  claim every outcome: T {
    weight_of(weights, outcome)
      == weight_of(old weights, outcome) + weight_of(more, outcome) * factor.value()
  }

  for at in 0..more.size {
    invariant weight_sum(weights)
      == weight_sum(old weights)
        + more.entry_list()[..at].sum(entry => entry.value.value()) * factor.value()
    invariant every outcome: T {
      weight_of(weights, outcome)
        == weight_of(old weights, outcome)
          + if more.position(outcome) is some(place) and place < at {
            weight_of(more, outcome) * factor.value()
          } else {
            0
          }
    }

    add_weight(edit weights, more.key_at(at), more.value_at(at).mul(factor))
  }
}

// This is where equal states merge.
fn add_weight<T: Key + Copy + Owned>(edit weights: Map<T, Nat>, outcome: T, weight: Nat) {
  claim weight_sum(weights) == weight_sum(old weights) + weight.value()
  claim if are_positive(old weights) and weight.value() > 0 { are_positive(weights) }
  claim every other: T {
    weight_of(weights, other)
      == weight_of(old weights, other) + if other == outcome { weight.value() } else { 0 }
  }

  edit sum = weights.get_or_insert(outcome, Nat.zero())
  sum = sum.add(weight)
}
