// Works out the chances of an expression's values in one state.
part of interpreter

fn Machine.evaluate(edit self, expression: Expression, state: State) -> Distribution<Value> {
  at = expression.at
  match expression.form {
    :constant(value) => certain(value)
    :variable(slot, name) => certain(state[slot]
      else fail Mistake { at, message: "some runs get here before `{name}` has a value" })
    :roll(roll) => @roll(roll, state, at)
    :unary(operator, operand) =>
      @evaluate(operand, state).map(value => operators.apply_unary(operator, value, at))
    :chain(first, links) => {
      var values = @evaluate(first, state)
      for link in links { values = @follow(values, link, state) }
      values
    }
  }
}

fn Machine.follow(
  edit self,
  lefts: Distribution<Value>,
  link: Link,
  state: State,
) -> Distribution<Value> {
  // The right side doesn't depend on the left, so it's worked out just once, if any run needs it.
  var rights: Distribution<Value>? = none
  lefts.then(left => {
    if operators.is_settled(link.operator, left, link.at) { return certain(left) }
    if rights is none { rights = @evaluate(link.operand, state) }
    some(known) = rights else panic("it has just been worked out")
    known.map(right => operators.apply(link.operator, left, right, link.at))
  })
}

fn Machine.number(edit self, expression: Expression, state: State) -> Distribution<Int> {
  @evaluate(expression, state).map(value => value.to_number(expression.at))
}

// Evaluates a number of dice, of sides or of times.
fn Machine.amount(
  edit self,
  expression: Expression,
  state: State,
  least: Size,
) -> Distribution<Size> {
  at = expression.at
  @number(expression, state).map(number => {
    if number < least {
      fail Mistake { at, message: "this has to be at least {least}, but can be {number}" }
    }

    Size.of(number) else fail value.too_large(at)
  })
}

fn Machine.roll(edit self, roll: Roll, state: State, at: Size) -> Distribution<Value> {
  @amount(roll.count, state, 0).then(count => @amount(roll.sides, state, 1).then(sides => {
    die = uniform(List.filled_by(sides, index => index + 1))
    var totals = certain(0)
    for _ in 0..count {
      totals = totals.then(total => die.map(face => operators.calculate(:add, total, face, at)))
    }

    totals.map(total => Value.number(total))
  }))
}
