// An expression's chances depend on a state only through its inputs, which are the values of its
// largest fixed parts. `3d10 + hp / 10` has the one input `hp / 10`. So states with the same
// inputs can share the work, and still roll separately.
part of interpreter

// Steps that roll a fixed pool again count as one part, since many pools have the same plan.
// A part that has a mistake is `unknown`. If one state's runs don't reach it, then nor do those of
// another state with the same inputs.
type Input = known(Value) | planned(pools.Plan, later: List<pools.Step>) | unknown

type Parts = List<(read Expression, Need)>

// Returns the parts that give an expression its inputs, and what's needed of each.
fn Machine.input_parts(self, expression: Expression, need: Need) -> Parts {
  from expression

  if expression.form is :constant(_) { return [] }  // It's the same in every state.
  operands = @planner.operands(expression, need)
  is_part = expression.is_fixed()
    or expression.form is :steps(_, _) and operands.all(operand => operand.0.is_fixed())
  if is_part { return [(expression, need)] }

  var found = Parts()
  for (operand, needed) in operands { found.append(@input_parts(operand, needed)) }
  found
}

fn Machine.inputs(edit self, parts: Parts, state: State) -> List<Input> {
  parts.map(((part, need)) => @input(part, state, need) catch _ { Input.unknown })
}

fn Machine.input(edit self, part: Expression, state: State, need: Need) -> Input {
  if part.form is :steps(pool, steps) and not part.is_fixed() {
    known = @arguments(steps, state)
    (plan, later) = @roller.first_plan(@evaluate(pool, state, :dice), known.weights.key_at(0), need)
    return :planned(plan, later)
  }

  values = @evaluate(part, state, need)
  :known(needs.greater(need, :value).keep(values.weights.key_at(0)) else panic("it's needed"))
}

// Before an expression is worked out, merges the runs that have the same inputs for it, and differ
// in nothing that's needed after it. The first of them stands for them all. Returns none unless the
// expression uses up a pool, and only needs something about it, since it wouldn't pay.
fn Machine.merged<T: Key + Copy + Owned>(
  edit self,
  runs: Distribution<T>,
  state_of: fn(T) -> read State,
  expression: Expression,
  need: Need,
  after: Needs,
) -> Distribution<T>? {
  if runs.weights.size < 2 or expression.is_fixed() { return none }
  parts = @input_parts(expression, need)
  if parts.any(((part, needed)) => part.form is :variable(_, _) and needed is :dice) { return none }
  if not needs.has_more_dice(@planner.with_reads(after, expression, need), after) { return none }

  var firsts = Map<(State, List<Input>), T>()
  runs.map(run => {
    state = state_of(run)
    firsts.get_or_insert((trimmed(state, after), @inputs(parts, state)), run)
  })
}

// With fewer outcomes than this in its operands, an expression isn't worth remembering.
const costly_effort = 32

// The most outcomes that are remembered for one expression. Its inputs may never come up again, so
// without this, memory could grow for as long as the script runs.
const most_remembered = 100_000

type Remembered { by_inputs: Map<(Need, List<Input>), Distribution<Value>> = Map(), size: Size = 0 }

// Works out an expression, unless it has been found costly and has had these inputs before.
fn Machine.recall(
  edit self,
  expression: Expression,
  state: State,
  need: Need,
) -> Distribution<Value> {
  outer = replace(edit @effort, 0)
  values = if @costly.has(expression.id) {
    key = (need, @inputs(@input_parts(expression, need), state))
    @costly[expression.id].by_inputs.get(key)
      else @remember(expression, key, @evaluate_form(expression, state, need))
  } else {
    fresh = @evaluate_form(expression, state, need)
    if @effort < costly_effort {
      fresh
    } else {
      @remember(expression, (need, @inputs(@input_parts(expression, need), state)), fresh)
    }
  }

  // One outcome counts for nothing, so a fixed expression is never costly.
  @effort = outer + max(values.weights.size - 1, 0)
  values
}

fn Machine.remember(
  edit self,
  expression: Expression,
  key: (Need, List<Input>),
  take values: Distribution<Value>,
) -> Distribution<Value> {
  size = values.weights.size + 1
  if size > most_remembered { return values }
  edit remembered = @costly.get_or_insert(expression.id, Remembered {})
  if remembered.size + size > most_remembered { remembered = Remembered {} }
  remembered.by_inputs[key] = values
  remembered.size += size
  values
}
