// Answers a `compare`.
part of interpreter

// Forgets what only other sides or later lines need, so that a side's states count by themselves.
fn Machine.states_for(self, side: Question, states: Distribution<State>) -> Distribution<State> {
  needed = @planner.before_question(side, List.filled(@variable_count, Need.nothing))
  states.map(state => trimmed(state, needed))
}
