// Answers a `compare`.
part of interpreter

// The answer to a `compare` with a range.
pub data Sweep { name: Text, values: List<Int>, measure: Measure, sides: List<Column> }

// One side's figures at each value. They're none where what it assumes can't happen.
pub data Column { title: Text, by_value: List<Summary?> = [] }

pub fn Column.is_any_cut_off(self) -> Bool {
  @by_value.any(each => each is some(summary) and not summary.cut_off.numerator.is_zero())
}

fn Machine.compare(
  edit self,
  sides: [Question],
  range: Range?,
  states: Distribution<State>,
) -> Reply {
  if range is some(across) { return :across(@sweep(sides, across, states)) }
  :side_by_side(sides.map(side => @answer(side, @states_for(side, states))))
}

fn Machine.sweep(edit self, sides: [Question], range: Range, states: Distribution<State>) -> Sweep {
  Range { name, slot, values } = range
  starts = sides.map(side => @states_for(side, states))
  var columns = sides.map(side => Column { title: side.title }), measure: Measure? = none
  for row, number in values {
    suffix = " (when {name} = {number})"
    for at, side in sides {
      answer = @answer(side, with_number(starts[at], slot, number)) catch failure {
        match failure {
          Mistake(mistake) => fail Mistake { ..mistake, message: mistake.message + suffix }
          Stopped(stopped) => fail Stopped { ..stopped, suffix }
          TooDeep(too_deep) => fail too_deep
        }
      }

      if answer.odds is some(odds) {
        measure = measure_for(odds, measure) catch unfit {
          fail Mistake { at: side.subject.at, message: unfit.message + suffix }
        }
      }

      columns[at].by_value.push(answer.odds.map(figures.summary))
    }

    @end_range_value(is_first: row == 0)
  }

  Sweep { name, values, measure: measure else :average, sides: columns }
}

fn with_number(states: Distribution<State>, slot: Slot, number: Int) -> Distribution<State> {
  states.map(state => {
    var next = copy state
    next[slot] = :number(number)
    next
  })
}

table Unfit | message: Str {
  word      | "this can give a word, but a range can only compare numbers, or else yes or no"
  mixed     | "this table would have both numbers and yes or no"
}

// Returns the measure that suits these outcomes and all the earlier ones, or none if there are
// none.
fn measure_for(odds: Distribution<Outcome>, earlier: Measure?) -> Measure? {
  var measure = earlier
  for outcome, _ in odds.weights {
    own: Measure = match outcome {
      :number(_) => :average
      :truth(_) => :chance
      :word(_) => fail Unfit.word
    }

    if measure is some(other) and other != own { fail Unfit.mixed }
    measure = own
  }

  measure
}

// Forgets what only other sides or later lines need, so that a side's states count by themselves.
fn Machine.states_for(self, side: Question, states: Distribution<State>) -> Distribution<State> {
  needed = @planner.before_question(side, List.filled(@variable_count, Need.nothing))
  all_trimmed(states, needed)
}
