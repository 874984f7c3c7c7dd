// Runs a script on all of its possible states at once.
part interpreter/compare, interpreter/expressions, interpreter/inputs, interpreter/memory

import ./dice { Kind, Pool }
import ./distribution { Distribution, MaxStates, TooManyStates, all_cut_off, certain }
import ./figures { Measure, Summary }
import ./memo { Fate, Memo }
import ./mistake { Mistake }
import ./needs { Loop, Need, Needs, Planner }
import ./operators
import ./pairs
import ./pools { Hand, Roller }
import ./syntax {
  Block, Expression, Link, Procedure, Question, Range, Roll, Script, Slot, Statement, Step,
  parameter_slot, result_slot,
}
import ./value { Outcome, Value }

// The variables of one run, by slot. A roll's result is stored here, and never the roll itself,
// which is why a name means the same value everywhere that it's used.
type State = List<Value?>

// What one question gives. Each side of a `compare` has the answer that `show` would give.
pub type Reply = single(Answer) | side_by_side(List<Answer>) | across(Sweep)

pub fn Reply.is_any_cut_off(self) -> Bool {
  match self {
    :single(answer) => answer.is_any_cut_off()
    :side_by_side(sides) => sides.any(side => side.is_any_cut_off())
    :across(sweep) => sweep.sides.any(side => side.is_any_cut_off())
  }
}

pub data Answer {
  title: Text,
  odds: Distribution<Outcome>?,  // This is none if what the question assumes can't happen.
  assumption: Distribution<Bool>? = none,  // The chances that it does happen.
}

pub fn Answer.is_any_cut_off(self) -> Bool { @odds is some(odds) and not odds.cut_off.is_zero() }

pub const default_max_states = 2_000_000

// The script was stopped, since it had too many states at this byte offset. `suffix` ends the
// message, and names the value of a range that it was stopped at.
pub data Stopped { at: Size, suffix: Text = "" }

// A condition, and what's needed afterward if it comes out each way.
type Fork { condition: read Expression, if_yes: Needs, if_no: Needs }

// A state, with whether a condition came out true in it.
type Tested { state: State, passed: Bool }

type Machine {
  limit: Size,
  max_states: MaxStates,
  variable_count: Size,
  procedures: List<Frozen<Procedure>>,  // A call shares its procedure, and doesn't copy it.
  planner: Planner,
  roller: Roller,

  // interpreter/memory.stet says how long these are kept.
  calls: Memo<Call, Distribution<Value>> = Memo(),
  costly: Map<(Size, Need), Costly> = Map(),  // By an expression's id, and what's needed of it.
}

type Call { procedure: Size, start: State, need: Need }

// A run is cut off if a `while` loop would need more than `limit` passes, or an exploding die more
// than `limit` extra rolls. Fails with `Stopped` if a set of chances would exceed `max_states`.
pub fn run(script: Script, limit: Size, max_states: MaxStates = default_max_states) -> List<Reply> {
  answer_all(script, limit, max_states) catch TooDeep {} {
    panic("only calls can nest this deeply")
  }
}

fn answer_all(script: Script, limit: Size, max_states: MaxStates) -> List<Reply> {
  var machine = Machine {
    limit,
    max_states,
    variable_count: script.variable_count,
    procedures: script.procedures.map(procedure => Frozen.of(procedure)),
    planner: Planner(script.procedures),
    roller: Roller(script.custom_dice, limit, max_states),
  }

  var replies = List<Reply>()
  var states = certain(List<Value?>.filled(script.variable_count, none))
  for at, after in machine.planner.after_each_part(script.parts, script.variable_count) {
    machine.begin_line()
    replies.push(match script.parts[at] {
      :statement(statement) => {
        states = machine.execute(statement, states, after)
        continue
      }
      :question(question) => :single(machine.answer(question, states))
      :compare(sides, range) => machine.compare(sides, range, states)
    })

    states = all_trimmed(states, after)
  }

  replies
}

fn Machine.answer(edit self, question: Question, states: Distribution<State>) -> Answer {
  @odds_for(question, states) catch TooManyStates {} { fail Stopped { at: question.subject.at } }
}

fn Machine.odds_for(edit self, question: Question, states: Distribution<State>) -> Answer {
  Question { title, subject, .. } = question
  assumption = question.assumption
    else return Answer { title, odds: @outcomes(subject, states, state => state) }

  // The subject is only evaluated where the assumption holds, as in `show 6 / x given x > 0`.
  tested = @test(assumption, states, (state, _) => copy state)
  Answer {
    title,
    odds: tested
      .given(each => each.passed)
      .map(kept => @outcomes(subject, kept, each => each.state)),
    assumption: tested.map(each => each.passed),
  }
}

fn Machine.outcomes<T: Key + Copy + Owned>(
  edit self,
  subject: Expression,
  runs: Distribution<T>,
  state_of: fn(T) -> read State,
) -> Distribution<Outcome> {
  fewer =
    @merge_alike_runs(runs, state_of, subject, :value, List.filled(@variable_count, Need.nothing))
  (fewer else runs).then(@max_states, run => {
    @evaluate(subject, state_of(run)).map(value => value.to_outcome(subject.at))
  })
}

// `after` is what the rest of the script needs. The states that are returned hold no more than
// that.
fn Machine.execute(
  edit self,
  statement: Statement,
  states: Distribution<State>,
  after: Needs,
) -> Distribution<State> {
  max_depth 2000  // The parser keeps to this, except through calls.

  @execute_form(statement, states, after) catch TooManyStates {} {
    fail Stopped { at: statement.at() }
  }
}

fn Machine.execute_form(
  edit self,
  statement: Statement,
  states: Distribution<State>,
  after: Needs,
) -> Distribution<State> {
  match statement {
    :assign(slot, expression) => @assign(slot, expression, states, after)
    :branch(condition, when_yes, when_no) => {
      fork = Fork {
        condition,
        if_yes: @planner.before_block(when_yes, after),
        if_no: @planner.before_block(when_no, after),
      }

      tested = @divide(fork, states)
      tested.by_cases(
        @max_states,
        each => each.passed,
        (passed, group) => {
          @execute_block(if passed { when_yes } else { when_no }, states_of(group), after)
        },
      )
    }
    :loop_while(condition, body) => @loop_while(condition, body, states, after)
    :repeat(times, body) => @repeat(times, body, states, after)
    :give_back(value) =>
      @assign(result_slot, value, states, needs.only_result(after.size, after[result_slot]))
  }
}

fn Machine.execute_block(
  edit self,
  block: Block,
  take states: Distribution<State>,
  after: Needs,
) -> Distribution<State> {
  for at, after_statement in @planner.after_each(block, after) {
    states = @execute(block[at], states, after_statement)
  }

  states
}

fn Machine.assign(
  edit self,
  slot: Slot,
  expression: Expression,
  states: Distribution<State>,
  after: Needs,
) -> Distribution<State> {
  // The old value isn't needed, unless it's the result of a run that has already returned.
  var others = copy after
  if slot != result_slot { others[slot] = :nothing }
  fewer = @merge_alike_runs(states, state => state, expression, after[slot], others)
  (fewer else states).then(@max_states, state => {
    if has_returned(state) { return certain(state) }
    @evaluate(expression, state, after[slot]).map(value => {
      var next = trimmed(state, after)
      next[slot] = after[slot].keep(value)
      next
    })
  })
}

// Sends each state one way or the other, and forgets what that way doesn't need.
fn Machine.divide(edit self, fork: Fork, states: Distribution<State>) -> Distribution<Tested> {
  Fork { condition, if_yes, if_no } = fork
  @test(condition, states, (state, passed) => trimmed(state, if passed { if_yes } else { if_no }))
}

// Evaluates a condition in each state. `trim` gets the state and the result.
fn Machine.test(
  edit self,
  condition: Expression,
  states: Distribution<State>,
  trim: fn(State, Bool) -> State,
) -> Distribution<Tested> {
  states.then(@max_states, state => {
    if has_returned(state) { return certain(Tested { state, passed: false }) }
    @evaluate(condition, state).map(value => {
      passed = value.to_truth(condition.at)
      Tested { state: trim(state, passed), passed }
    })
  })
}

fn states_of(tested: Distribution<Tested>) -> Distribution<State> { tested.map(each => each.state) }

fn Machine.loop_while(
  edit self,
  condition: Expression,
  body: Block,
  states: Distribution<State>,
  after: Needs,
) -> Distribution<State> {
  Loop { between, before_pass } = @planner.of_loop(body, @planner.with_reads(after, condition))
  fork = Fork { condition, if_yes: before_pass, if_no: after }
  var tested = @divide(fork, states)
  for _ in 0..@limit {
    if not tested.weights.any((each, _) => each.passed) { break }
    tested = tested.by_cases(
      @max_states,
      each => each.passed,
      (is_looping, group) => {
        if not is_looping { return group }
        @divide(fork, @execute_block(body, states_of(group), between))
      },
    )
  }

  tested.then(@max_states, each => if each.passed { all_cut_off() } else { certain(each.state) })
}

fn Machine.repeat(
  edit self,
  times: Expression,
  body: Block,
  states: Distribution<State>,
  after: Needs,
) -> Distribution<State> {
  needed = @planner.of_loop(body, after)
  counted = states.then(@max_states, state => {
    counts = if has_returned(state) {
      certain<Size>(0)
    } else {
      amounts(@evaluate(times, state), 0, times.at)
    }

    counts.map(count => (trimmed(state, needed.between), count))
  })

  counted.by_cases(
    @max_states,
    each => each.1,
    (count, group) => {
      var repeated = group.map(each => copy each.0)
      for _ in 0..count {
        repeated = @execute_block(body, ready_for_pass(repeated, needed), needed.between)
      }

      all_trimmed(repeated, after)
    },
  )
}

// Forgets what the next pass will replace, so that fewer states go through it. A `while` does that
// as it tests its condition. Here it takes a copy of the states, which would slow a loop of many
// small passes, so it's skipped if there's nothing to forget or no other state to merge with.
fn ready_for_pass(take states: Distribution<State>, needed: Loop) -> Distribution<State> {
  could_merge = states.weights.size > 1 and needed.before_pass != needed.between
  if could_merge { all_trimmed(states, needed.before_pass) } else { states }
}

fn Machine.call(edit self, call: Call) -> Distribution<Value> {
  if @calls.get(call) is some(known) { return known }
  procedure = copy @procedures[call.procedure]
  Procedure { at, name, variable_count, body, .. } = procedure
  ends = @execute_block(
    body,
    certain(call.start),
    needs.only_result(variable_count, call.need),
  ) catch TooDeep {} {
    fail Mistake { at, message: "the calls that lead to `{name}` are nested too deeply" }
  }

  results = ends.map(state => {
    state[result_slot] else fail Mistake { at, message: "`{name}` can end without a `return`" }
  })

  @calls.add(call, results)
  results
}

// A run that has returned passes through the rest of its procedure untouched.
fn has_returned(state: State) -> Bool { state[result_slot] is not none }

// Forgets what isn't needed, so that states which differ only in that are equal.
fn trimmed(state: State, needed: Needs) -> State {
  List.filled_by(state.size, slot => needed[slot].keep(try state[slot]))
}

fn all_trimmed(states: Distribution<State>, needed: Needs) -> Distribution<State> {
  states.map(state => trimmed(state, needed))
}
