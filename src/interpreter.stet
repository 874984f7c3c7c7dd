// Runs a script on all of its possible states at once.
part interpreter/expressions

import ./distribution { Distribution, all_cut_off, certain, uniform }
import ./mistake { Mistake }
import ./operators
import ./syntax { Block, Expression, Link, Question, Roll, Script, Statement }
import ./value { Value }

// The variables of one run, by slot. A roll's result is stored here, and never the roll itself,
// which is why a name means the same value everywhere that it's used.
type State = List<Value?>

pub data Answer {
  title: Text,
  odds: Distribution<Value>?,  // This is none if what the question assumes can't happen.
  assumption: Distribution<Bool>? = none,  // The chances that it does happen.
}

// A state, with whether a condition came out true in it.
type Tested { state: State, passed: Bool }

type Machine { limit: Size }

// A run is cut off if a `while` loop would need more than `limit` passes.
pub fn run(script: Script, limit: Size) -> List<Answer> {
  var machine = Machine { limit }, answers = List<Answer>()
  var states = certain(List<Value?>.filled(script.variable_count, none))
  for part in script.parts {
    match part {
      :statement(statement) => states = machine.execute(statement, states)
      :question(question) => answers.push(machine.answer(question, states))
    }
  }

  answers
}

fn Machine.answer(edit self, question: Question, states: Distribution<State>) -> Answer {
  Question { title, subject, .. } = question
  assumption = question.assumption
    else return Answer { title, odds: states.then(state => @evaluate(subject, state)) }

  // The subject is only evaluated where the assumption holds, as in `show 6 / x given x > 0`.
  tested = @test(assumption, states)
  Answer {
    title,
    odds: tested
      .given(each => each.passed)
      .map(kept => kept.then(each => @evaluate(subject, each.state))),
    assumption: tested.map(each => each.passed),
  }
}

fn Machine.execute(
  edit self,
  statement: Statement,
  states: Distribution<State>,
) -> Distribution<State> {
  match statement {
    :assign(slot, expression) => states.then(state => {
      @evaluate(expression, state).map(value => with_value(state, slot, value))
    })
    :branch(condition, when_yes, when_no) => @test(condition, states).by_cases(
      each => each.passed,
      (passed, group) => {
        @execute_block(if passed { when_yes } else { when_no }, states_of(group))
      },
    )
    :loop_while(condition, body) => @loop_while(condition, body, states)
    :repeat(times, body) => @repeat(times, body, states)
  }
}

fn Machine.execute_block(
  edit self,
  block: Block,
  take states: Distribution<State>,
) -> Distribution<State> {
  for statement in block { states = @execute(statement, states) }
  states
}

fn Machine.test(
  edit self,
  condition: Expression,
  states: Distribution<State>,
) -> Distribution<Tested> {
  states.then(state => {
    @evaluate(condition, state).map(value => Tested { state, passed: value.to_truth(condition.at) })
  })
}

fn states_of(tested: Distribution<Tested>) -> Distribution<State> { tested.map(each => each.state) }

fn Machine.loop_while(
  edit self,
  condition: Expression,
  body: Block,
  states: Distribution<State>,
) -> Distribution<State> {
  var tested = @test(condition, states)
  for _ in 0..@limit {
    if not tested.weights.any((each, _) => each.passed) { break }
    tested = tested.by_cases(
      each => each.passed,
      (passed, group) => {
        if passed { @test(condition, @execute_block(body, states_of(group))) } else { group }
      },
    )
  }

  tested.then(each => if each.passed { all_cut_off() } else { certain(each.state) })
}

fn Machine.repeat(
  edit self,
  times: Expression,
  body: Block,
  states: Distribution<State>,
) -> Distribution<State> {
  counted = states.then(state => @amount(times, state, 0).map(count => (copy state, count)))
  counted.by_cases(
    each => each.1,
    (count, group) => {
      var repeated = group.map(each => copy each.0)
      for _ in 0..count { repeated = @execute_block(body, repeated) }
      repeated
    },
  )
}

fn with_value(take state: State, slot: Size, value: Value) -> State {
  state[slot] = value
  state
}
