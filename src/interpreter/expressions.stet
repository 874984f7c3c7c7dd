// Works out the chances of an expression's values in one state.
part of interpreter

// One expression while it's worked out. `effort` counts the outcomes of its own operands so far, so
// the body of a procedure that it calls adds nothing.
type Work { state: read State, effort: Size = 0 }

// Unless `need` is `:dice`, a pool may be given as its total.
fn Machine.evaluate(
  edit self,
  expression: Expression,
  state: State,
  need: Need = :value,
) -> Distribution<Value> {
  max_depth 2000  // The parser keeps to this, except through calls.

  @recall(expression, state, need) catch TooManyStates {} { fail Stopped { at: expression.at } }
}

fn Machine.operand(
  edit self,
  operand: Expression,
  edit work: Work,
  need: Need = :value,
) -> Distribution<Value> {
  values = @evaluate(operand, work.state, need)

  // One outcome counts for nothing, so a fixed expression is never costly.
  work.effort += max(values.weights.size - 1, 0)
  values
}

fn Machine.evaluate_form(
  edit self,
  expression: Expression,
  edit work: Work,
  need: Need,
) -> Distribution<Value> {
  at = expression.at
  match expression.form {
    :constant(value) => certain(value)
    :variable(slot, name) => certain(work.state[slot]
      else fail Mistake { at, message: "some runs get here before `{name}` has a value" })
    :call(procedure, arguments) => @starts(procedure, arguments, edit work, need)
      .then(@max_states, start => @call(Call { procedure, start, need }))
    :roll(_) | :gather(_) => @pool(expression, [], edit work, need)
    :steps(pool, steps) =>
      @arguments(steps, edit work).then(@max_states, known => @pool(pool, known, edit work, need))
    :unary(operator, operand) => @operand(operand, edit work, needs.of_operand(operator))
      .map(value => operators.apply_unary(operator, value, at))
    :chain(first, links) => {
      var values = @operand(first, edit work)
      for link in links { values = @follow(values, link, edit work) }
      values
    }
  }
}

fn Machine.follow(
  edit self,
  take lefts: Distribution<Value>,
  link: Link,
  edit work: Work,
) -> Distribution<Value> {
  // The right side doesn't depend on the left, so it's worked out just once, if any run needs it.
  if lefts.weights.all((left, _) => operators.is_settled(link.operator, left, link.at)) {
    return lefts
  }

  rights = @operand(link.operand, edit work)
  pairs.apply(lefts, link.operator, rights, link.at, @max_states)
}

// Joins each outcome with each of an independent event's. That's worked out just once, and not at
// all if every run has been cut off, since then none reaches a mistake in it.
fn paired<T: Key + Copy + Owned, U: Key + Copy + Owned, E>(
  firsts: Distribution<T>,
  max_states: MaxStates,
  event: fn() -> Distribution<U> fails E,
  join: fn(T, U) -> T,
) -> Distribution<T> {
  if firsts.weights.is_empty() { return all_cut_off() }
  seconds = event()
  firsts.then(max_states, first => seconds.map(second => join(first, second)))
}

// A number of dice, of sides or of times.
fn amounts(values: Distribution<Value>, least: Size, at: Size) -> Distribution<Size> {
  values.map(each => each.to_number(at)).map(number => value.to_amount(number, least, at))
}

// Returns the states that a procedure may start in. Each argument is worked out once.
fn Machine.starts(
  edit self,
  procedure: Size,
  arguments: [Expression],
  edit work: Work,
  need: Need,
) -> Distribution<State> {
  var starts = certain(State.filled(@procedures[procedure].variable_count, none))
  for at, argument in arguments {
    needed = @planner.of_parameter(procedure, at, need)
    starts = paired(
      starts,
      @max_states,
      () => @operand(argument, edit work, needed),
      (start, value) => {
        var next = copy start
        next[parameter_slot(at)] = needed.keep(value)
        next
      },
    )
  }

  starts
}

// A step's argument is worked out once for the whole pool, and not for each die.
fn Machine.arguments(edit self, steps: [Step], edit work: Work) -> Distribution<List<pools.Step>> {
  var known = certain(List<pools.Step>())
  for step in steps {
    known = paired(
      known,
      @max_states,
      () => @argument(step, edit work),
      (earlier, argument) => {
        earlier + [pools.Step { at: step.at, action: step.action, argument }]
      },
    )
  }

  known
}

fn Machine.argument(edit self, step: Step, edit work: Work) -> Distribution<Int> {
  at = step.argument.at
  @operand(step.argument, edit work, needs.of_argument(step)).map(value => {
    if step.looks_like_call and value.is_several() {
      message = "these brackets say how many dice to take, but can hold a pool of two or more."
        + " Write `total(…)` if you mean its total"
      fail Mistake { at, message: message + step.action.advice("…") }
    }

    value.to_number(at)
  })
}

fn Machine.pool(
  edit self,
  pool: Expression,
  steps: [pools.Step],
  edit work: Work,
  need: Need,
) -> Distribution<Value> {
  hands = match pool.form {
    :roll(roll) => @pick_up(roll, [], edit work)
    :gather(items) => @gather(items, edit work)
    else => return @roller.apply(@operand(pool, edit work, :dice), steps, need)
  }

  hands.then(@max_states, hand => @roller.roll(pools.Request {
    hand,
    steps,
    need: needs.greater(need, :value),
  }))
}

fn Machine.pick_up(
  edit self,
  roll: Roll,
  changes: [pools.Step],
  edit work: Work,
) -> Distribution<Hand> {
  counts = amounts(@operand(roll.count, edit work), 0, roll.count.at)
  if counts.weights.is_empty() { return all_cut_off() }
  kinds = @kind(roll, edit work)
  counts.then(@max_states, count => {
    kinds.then(@max_states, kind => @roller.pick_up(count, kind, changes))
  })
}

fn Machine.kind(edit self, roll: Roll, edit work: Work) -> Distribution<Kind> {
  match roll.faces {
    :numbered(sides) =>
      amounts(@operand(sides, edit work), 1, sides.at).map(amount => Kind.sided(amount))
    :custom(rank) => certain(Kind.custom(rank))
  }
}

fn Machine.gather(edit self, items: [Expression], edit work: Work) -> Distribution<Hand> {
  first = items.first() else return certain(Hand(Pool([])))
  var gathered = @item(first, edit work)
  for item in items[1..] {
    gathered =
      paired(gathered, @max_states, () => @item(item, edit work), (hand, more) => hand.plus(more))
  }

  gathered
}

// In brackets, a roll can wait if its dice are still independent of each other.
fn Machine.item(edit self, item: Expression, edit work: Work) -> Distribution<Hand> {
  max_depth 2000  // The parser keeps to this, except through calls.

  match item.form {
    :roll(roll) => @pick_up(roll, [], edit work)
    :gather(items) => @gather(items, edit work)
    :steps(pool, steps)
      if pool.form is :roll(roll) and steps.all(step => step.action is :each_die(_)) => @arguments(
        steps,
        edit work,
      ).then(@max_states, changes => @pick_up(roll, changes, edit work))
    else => @operand(item, edit work, :dice).map(value => Hand(operators.as_pool(value, item.at)))
  }
}
