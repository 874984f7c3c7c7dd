// Runs a script on all of its possible states at once.
part interpreter/expressions

import ./distribution { Distribution, certain, uniform }
import ./mistake { Mistake }
import ./operators
import ./syntax { Expression, Link, Question, Roll, Script, Statement }
import ./value { Value }

// The variables of one run, by slot. A roll's result is stored here, and never the roll itself,
// which is why a name means the same value everywhere that it's used.
type State = List<Value?>

pub data Answer { title: Text, odds: Distribution<Value> }

type Machine {}

pub fn run(script: Script) -> List<Answer> {
  var machine = Machine {}, answers = List<Answer>()
  var states = certain(List<Value?>.filled(script.variable_count, none))
  for part in script.parts {
    match part {
      :statement(statement) => states = machine.execute(statement, states)
      :question(question) => answers.push(machine.answer(question, states))
    }
  }

  answers
}

fn Machine.answer(edit self, question: Question, states: Distribution<State>) -> Answer {
  Answer { title: question.title, odds: states.then(state => @evaluate(question.subject, state)) }
}

fn Machine.execute(
  edit self,
  statement: Statement,
  states: Distribution<State>,
) -> Distribution<State> {
  match statement {
    :assign(slot, expression) => states.then(state => {
      @evaluate(expression, state).map(value => with_value(state, slot, value))
    })
  }
}

fn with_value(take state: State, slot: Size, value: Value) -> State {
  state[slot] = value
  state
}
