// Why pouring in one part after another gives the mixture of them all.
part of distribution

spec fn Mixture.is_made_of<T: Key + Copy + Owned, S: Key + Copy + Owned>(
  self,
  first: Distribution<S>,
  parts: [Distribution<T>],
) -> Bool {
  opaque
  parts.size <= first.weights.size and every ending: T? {
    weight = mixed_weight(first, parts, ending)
    weight_of_ending(@weights, @cut_off, ending) * weight.1 == weight.0 * @scale.value()
  }
}

spec fn Mixture.has_gained<T: Key + Copy + Owned>(
  self,
  before: Mixture<T>,
  weight: Nat,
  part: Distribution<T>,
) -> Bool {
  every ending: T? {
    is_sum(
      (weight_of_ending(@weights, @cut_off, ending), @scale.value()),
      (weight_of_ending(before.weights, before.cut_off, ending), before.scale.value()),
      (weight.value() * weight_of_ending(part.weights, part.cut_off, ending), part.total.value()),
    )
  }
}

proof fn pouring_adds_a_part<T: Key + Copy + Owned, U: Key + Copy + Owned>(
  before: Mixture<U>,
  after: Mixture<U>,
  first: Distribution<T>,
  parts: [Distribution<U>],
  part: Distribution<U>,
) {
  require parts.size < first.weights.size, before.scale.value() > 0
  require before.is_made_of(first, parts)
  require after.has_gained(before, first.weights.value_at(parts.size), part)
  claim after.is_made_of(first, parts + [part])

  prove every ending: U? {
    weight = mixed_weight(first, parts + [part], ending)
    weight_of_ending(after.weights, after.cut_off, ending) * weight.1
      == weight.0 * after.scale.value()
  } by {
    equal_fractions_add_alike(
      (weight_of_ending(after.weights, after.cut_off, ending), after.scale.value()),
      (weight_of_ending(before.weights, before.cut_off, ending), before.scale.value()),
      mixed_weight(first, parts, ending),
      (
        first.weights.value_at(parts.size).value()
          * weight_of_ending(part.weights, part.cut_off, ending),
        part.total.value(),
      ),
    )
  }
}

proof fn one_part_is_the_mixture<T: Key + Copy + Owned, U: Key + Copy + Owned>(
  first: Distribution<T>,
  only: Distribution<U>,
) {
  require first.weights.size == 1, first.cut_off.value() == 0
  claim is_mixture(only, first, [only])
}

proof fn equal_fractions_add_alike(
  sum: (Int, Int),
  a: (Int, Int),
  same: (Int, Int),
  b: (Int, Int),
) {
  require is_sum(sum, a, b), a.0 * same.1 == same.0 * a.1, a.1 > 0
  claim sum.0 * (same.1 * b.1) == (same.0 * b.1 + b.0 * same.1) * sum.1
}
