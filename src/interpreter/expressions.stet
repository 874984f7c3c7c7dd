// Works out the chances of an expression's values in one state.
part of interpreter

// Unless `need` is `:dice`, a pool may be given as its total.
fn Machine.evaluate(
  edit self,
  expression: Expression,
  state: State,
  need: Need = :value,
) -> Distribution<Value> {
  max_depth 2000  // The parser keeps to this, except through calls.

  at = expression.at
  match expression.form {
    :constant(value) => certain(value)
    :variable(slot, name) => certain(state[slot]
      else fail Mistake { at, message: "some runs get here before `{name}` has a value" })
    :call(procedure, arguments) => @starts(procedure, arguments, state, need)
      .then(start => @call(Call { procedure, start, need }))
    :roll(_) => @pool(expression, [], state, need)
    :steps(pool, steps) => @arguments(steps, state).then(known => @pool(pool, known, state, need))
    :gather(items) => @gather(items, state).map(pool => Value.pool(pool))
    :unary(operator, operand) => @evaluate(operand, state, needs.of_operand(operator))
      .map(value => operators.apply_unary(operator, value, at))
    :chain(first, links) => {
      var values = @evaluate(first, state)
      for link in links { values = @follow(values, link, state) }
      values
    }
  }
}

fn Machine.follow(
  edit self,
  lefts: Distribution<Value>,
  link: Link,
  state: State,
) -> Distribution<Value> {
  // The right side doesn't depend on the left, so it's worked out just once, if any run needs it.
  var rights: Distribution<Value>? = none
  lefts.then(left => {
    if operators.is_settled(link.operator, left, link.at) { return certain(left) }
    if rights is none { rights = @evaluate(link.operand, state) }
    some(known) = rights else panic("it has just been worked out")
    known.map(right => operators.apply(link.operator, left, right, link.at))
  })
}

fn Machine.number(edit self, expression: Expression, state: State) -> Distribution<Int> {
  @evaluate(expression, state).map(value => value.to_number(expression.at))
}

fn Machine.outcome(edit self, expression: Expression, state: State) -> Distribution<Outcome> {
  @evaluate(expression, state).map(value => value.to_outcome(expression.at))
}

fn Machine.amount(
  edit self,
  expression: Expression,
  state: State,
  least: Size,
) -> Distribution<Size> {
  @number(expression, state).map(number => value.to_amount(number, least, expression.at))
}

// Returns the states that a procedure may start in. Each argument is worked out once.
fn Machine.starts(
  edit self,
  procedure: Size,
  arguments: [Expression],
  state: State,
  need: Need,
) -> Distribution<State> {
  var starts = certain(State.filled(@procedures[procedure].variable_count, none))
  for at, argument in arguments {
    needed = @planner.of_parameter(procedure, at, need)
    starts = starts.then(start => @evaluate(argument, state, needed).map(value => {
      var next = copy start
      next[parameter_slot(at)] = needed.keep(value)
      next
    }))
  }

  starts
}

// A step's argument is worked out once for the whole pool, and not for each die.
fn Machine.arguments(edit self, steps: [Step], state: State) -> Distribution<List<pools.Step>> {
  var known = certain(List<pools.Step>())
  for step in steps {
    known = known.then(earlier => @number(step.argument, state).map(argument => {
      earlier + [pools.Step { at: step.at, action: step.action, argument }]
    }))
  }

  known
}

fn Machine.pool(
  edit self,
  pool: Expression,
  steps: [pools.Step],
  state: State,
  need: Need,
) -> Distribution<Value> {
  :roll(roll) =
    pool.form else return @roller.apply(@evaluate(pool, state, :dice), steps, need is :dice)
  @amount(roll.count, state, 0).then(count => @kind(roll, state).then(kind => {
    @roller.roll(pools.Request { count, kind, steps, needs_dice: need is :dice })
  }))
}

fn Machine.kind(edit self, roll: Roll, state: State) -> Distribution<Kind> {
  match roll.faces {
    :numbered(sides) => @amount(sides, state, 1).map(amount => Kind.sided(amount))
    :custom(index) => certain(Kind.custom(index))
  }
}

fn Machine.gather(edit self, items: [Expression], state: State) -> Distribution<Pool> {
  var gathered = certain(Pool([]))
  for item in items {
    gathered = gathered.then(pool => {
      @evaluate(item, state, :dice).map(more => operators.gather(pool, more, item.at))
    })
  }

  gathered
}
