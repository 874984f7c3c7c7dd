// An expression's chances depend on a state only through its inputs, which are the values of its
// largest fixed parts. `3d10 + hp / 10` has the one input `hp / 10`. So states with the same
// inputs can share the work, and still roll separately.
part of interpreter

// A part that has a mistake is `unknown`. If one state's runs don't reach it, then nor do those of
// another state with the same inputs.
type Input = known(Value) | unknown

fn Machine.inputs(edit self, expression: Expression, state: State, need: Need) -> List<Input> {
  var found = List<Input>()
  @add_inputs(edit found, expression, state, need)
  found
}

fn Machine.add_inputs(
  edit self,
  edit found: List<Input>,
  expression: Expression,
  state: State,
  need: Need,
) {
  if expression.form is :constant(_) { return }  // It's the same in every state.
  if expression.is_fixed() { return found.push(@input(expression, state, need)) }
  for (operand, needed) in @planner.operands(expression, need) {
    @add_inputs(edit found, operand, state, needed)
  }
}

fn Machine.input(edit self, fixed: Expression, state: State, need: Need) -> Input {
  values = @evaluate(fixed, state, need) catch _ { return :unknown }
  :known(needs.greater(need, :value).keep(values.weights.key_at(0)) else panic("it's needed"))
}

// With fewer outcomes than this in its operands, an expression isn't worth remembering.
const costly_effort = 32

// The most outcomes that are remembered for one expression. Its inputs may never come up again, so
// without this, memory could grow for as long as the script runs.
const most_remembered = 100_000

type Remembered { by_inputs: Map<(Need, List<Input>), Distribution<Value>> = Map(), size: Size = 0 }

// Works out an expression, unless it has been found costly and has had these inputs before.
fn Machine.recall(
  edit self,
  expression: Expression,
  state: State,
  need: Need,
) -> Distribution<Value> {
  outer = replace(edit @effort, 0)
  values = if @costly.has(expression.id) {
    key = (need, @inputs(expression, state, need))
    @costly[expression.id].by_inputs.get(key)
      else @remember(expression, key, @evaluate_form(expression, state, need))
  } else {
    fresh = @evaluate_form(expression, state, need)
    if @effort < costly_effort {
      fresh
    } else {
      @remember(expression, (need, @inputs(expression, state, need)), fresh)
    }
  }

  // One outcome counts for nothing, so a fixed expression is never costly.
  @effort = outer + max(values.weights.size - 1, 0)
  values
}

fn Machine.remember(
  edit self,
  expression: Expression,
  key: (Need, List<Input>),
  take values: Distribution<Value>,
) -> Distribution<Value> {
  size = values.weights.size + 1
  if size > most_remembered { return values }
  edit remembered = @costly.get_or_insert(expression.id, Remembered {})
  if remembered.size + size > most_remembered { remembered = Remembered {} }
  remembered.by_inputs[key] = values
  remembered.size += size
  values
}
