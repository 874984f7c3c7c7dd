// An expression's chances depend on a state only through its inputs, which are the values of its
// largest fixed parts. `3d10 + hp / 10` has the one input `hp / 10`. So states with the same
// inputs can share the work, and still roll separately.
part of interpreter

// Steps that roll a fixed pool again count as one part, since many pools have the same plan.
// A part that has a mistake is `unknown`. If one state's runs don't reach it, then nor do those of
// another state with the same inputs.
type Input = known(Value) | planned(pools.Plan, later: List<pools.Step>) | unknown

// The parts that give an expression its inputs, and what's needed of each.
type Parts = List<(Expression, Need)>

fn Machine.input_parts(self, expression: Expression, need: Need) -> Parts {
  if expression.form is :constant(_) { return [] }  // It's the same in every state.
  if expression.is_fixed() or rolls_a_fixed_pool(expression) { return [(expression, need)] }
  var found = Parts()
  @planner.each_operand(
    expression,
    need,
    (operand, needed) => found.append(@input_parts(operand, needed)),
  )
  found
}

fn rolls_a_fixed_pool(expression: Expression) -> Bool {
  :steps(pool, steps) = expression.form else return false
  steps.any(step => step.action.rolls())
    and pool.is_fixed()
    and steps.all(step => step.argument.is_fixed())
}

fn Machine.inputs(edit self, parts: Parts, state: State) -> List<Input> {
  parts.map(((part, need)) => @input(part, state, need) catch _ { Input.unknown })
}

fn Machine.input(edit self, part: Expression, state: State, need: Need) -> Input {
  if part.form is :steps(pool, steps) and rolls_a_fixed_pool(part) {
    var work = Work { state }
    known = @arguments(steps, edit work)
    values = @evaluate(pool, state, :dice)
    (plan, later) = @roller.first_plan(values.weights.key_at(0), known.weights.key_at(0), need)
    return :planned(plan, later)
  }

  values = @evaluate(part, state, need)
  :known(needs.greater(need, :value).keep(values.weights.key_at(0)) else panic("it's needed"))
}

// If over half of the first this many runs have inputs of their own, merging them is given up.
// It isn't where a pool is rolled again, since that costs far more than finding its plan.
const trial_runs = 1000

type FewAlike {}

// Before an expression is worked out, merges the runs that have the same inputs for it, and differ
// in nothing that's needed after it. The first of them stands for them all. Returns none where that
// wouldn't pay, as when the expression doesn't use up a pool.
fn Machine.merge_alike_runs<T: Key + Copy + Owned>(
  edit self,
  runs: Distribution<T>,
  state_of: fn(T) -> read State,
  expression: Expression,
  need: Need,
  after: Needs,
) -> Distribution<T>? {
  if runs.weights.size < 2 or expression.is_fixed() { return none }
  if not needs.has_more_dice(@planner.with_reads(after, expression, need), after) { return none }

  parts = @input_parts(expression, need)
  is_on_trial = not parts.any(((part, _)) => rolls_a_fixed_pool(part))
  var firsts = Map<(State, List<Input>), T>(), seen = 0
  runs.map(run => {
    if is_on_trial and seen == trial_runs and firsts.size > trial_runs / 2 { fail FewAlike {} }
    seen += 1
    state = state_of(run)
    firsts.get_or_insert((trimmed(state, after), @inputs(parts, state)), run)
  }) catch FewAlike {} {
    return none
  }
}
