// What's remembered, and for how long. It's always chances and never an outcome, so a roll or a
// call that's recalled is still a new one.
//
// These last until the script ends, except for what a range adds after its first value:
// - `Machine.calls`: each call of a procedure, by its arguments;
// - `Roller.throws`: each die, with its rerolls and explosions;
// - `Roller.rolls`: each pool that has dice to roll, with its steps;
// - `Roller.rest_pools` and `Roller.rest_sums`: what's left to roll once the dice on the table have
//   been settled, which many pools share.
//
// `Machine.costly` has the expressions that were found to be costly, by their inputs. It lasts
// until the next line outside any braces, and each expression starts again when it has too much.
//
// Nothing is forgotten except by this file.
part of interpreter

// An earlier line isn't run again, so its expressions won't come up.
fn Machine.begin_line(edit self) { @costly.clear() }

// The calls and rolls that all of a range's values share are known after the first. Keeping each
// later value's own as well could take a thousand times the memory.
fn Machine.end_range_value(edit self, is_first: Bool) {
  fate: Fate = if is_first { :keep } else { :forget }
  @calls.checkpoint(fate)
  @roller.checkpoint(fate)
}

// With fewer outcomes than this in its operands, an expression isn't worth remembering.
const costly_effort = 32

// The most outcomes that are remembered for one expression. Its inputs may never come up again, so
// without this, memory could grow for as long as the script runs.
const most_remembered = 100_000

type Costly {
  parts: Frozen<Parts>,
  by_inputs: Map<List<Input>, Distribution<Value>> = Map(),
  size: Size = 0,
}

// Works out an expression, unless it has been found costly and has had these inputs before.
fn Machine.recall(
  edit self,
  expression: Expression,
  state: State,
  need: Need,
) -> Distribution<Value> {
  var work = Work { state }
  key = (expression.id, need)
  if @costly.has(key) {
    inputs = @inputs(copy @costly[key].parts, state)
    if @costly[key].by_inputs.get(inputs) is some(known) { return known }
    values = @evaluate_form(expression, edit work, need)
    @costly[key].add(inputs, values)
    return values
  }

  values = @evaluate_form(expression, edit work, need)
  if work.effort >= costly_effort {
    var costly = Costly { parts: Frozen.of(@input_parts(expression, need)) }
    costly.add(@inputs(costly.parts, state), values)
    @costly[key] = costly
  }

  values
}

fn Costly.add(edit self, take inputs: List<Input>, values: Distribution<Value>) {
  size = values.weights.size + 1
  if size > most_remembered { return }
  if @size + size > most_remembered { self = Costly { parts: @parts } }
  @by_inputs[inputs] = copy values
  @size += size
}
