// Applies an operator to two independent values.
import ./distribution { Distribution, MaxStates, certain }
import ./operators
import ./sums
import ./syntax { Operator }
import ./value { Value }

// `pair_by_pair` is the rule. Where a quicker way applies, it gives the same outcomes in the same
// order.
pub fn apply(
  lefts: Distribution<Value>,
  operator: Operator,
  rights: Distribution<Value>,
  at: Size,
  max_states: MaxStates,
) -> Distribution<Value> {
  with_one_right(lefts, operator, rights, at)
    else by_sorting(lefts, operator, rights, max_states)
    else pair_by_pair(lefts, operator, rights, at, max_states)
}

fn pair_by_pair(
  lefts: Distribution<Value>,
  operator: Operator,
  rights: Distribution<Value>,
  at: Size,
  max_states: MaxStates,
) -> Distribution<Value> {
  lefts.then(max_states, left => {
    if operators.is_settled(operator, left, at) { return certain(left) }
    rights.map(right => operators.apply(operator, left, right, at))
  })
}

// If the right side is certain, no chances have to be multiplied.
fn with_one_right(
  lefts: Distribution<Value>,
  operator: Operator,
  rights: Distribution<Value>,
  at: Size,
) -> Distribution<Value>? {
  if rights.weights.size != 1 or not rights.cut_off.is_zero() { return none }
  lefts.map(left => operators.apply(operator, left, rights.weights.key_at(0), at))
}

// Two numbers can be compared without listing their pairs.
fn by_sorting(
  lefts: Distribution<Value>,
  operator: Operator,
  rights: Distribution<Value>,
  max_states: MaxStates,
) -> Distribution<Value>? {
  :compare(comparison) = operator else return none
  (seconds, firsts) = (try several_numbers(rights), try several_numbers(lefts))
  sums.compared(firsts, comparison, seconds, max_states).map(is_so => Value.truth(is_so))
}

// Returns none unless all the values are numbers, and there are enough to be worth sorting.
fn several_numbers(values: Distribution<Value>) -> Distribution<Int>? {
  if values.weights.size < 3 { return none }
  values.map(value => {
    :number(number) = value else fail NotNumber {}
    number
  }) catch NotNumber {} {
    return none
  }
}

type NotNumber {}
