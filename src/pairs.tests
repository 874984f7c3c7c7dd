import ./distribution { all_cut_off, uniform }
import ./mistake { Mistake }

const room = 1000  // No test here needs this many states.

// 0 stands for a run that's cut off, and the others for numbers, truths and a word.
type Sample = Int where 0 <= it <= 8
type Samples = List<Sample> where 1 <= it.size <= 5

fn values(samples: Samples) -> Distribution<Value> {
  uniform(samples, room).then(room, sample => match sample {
    0 => all_cut_off<Value>()
    6 | 7 => certain(Value.truth(sample == 6))
    8 => certain(Value.word(0))
    else => certain(Value.number(sample - 2))
  })
}

// The outcomes in order with their chances, or else the mistake.
fn described(
  work_out: fn() -> Distribution<Value> fails Mistake | distribution.TooManyStates,
) -> (List<Value>, List<Text>) {
  odds = work_out() catch Mistake(mistake) { return ([], [mistake.message]) }
  (odds.weights.keys(), odds.weights.values().map(weight => odds.share(weight).text()))
}

test "every way gives the rule's outcomes in the rule's order, or its mistake" (
  firsts: Samples,
  operator: Operator,
  seconds: Samples,
) {
  (lefts, rights) = (values(firsts), values(seconds))
  expect described(() => apply(lefts, operator, rights, 0, room))
    == described(() => pair_by_pair(lefts, operator, rights, 0, room))
}
