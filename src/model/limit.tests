// README.md promises that a row's true chance is at least what's shown, and at most that plus the
// cut-off share. So each higher limit has to narrow that range, and never leave it.
import big { Nat }
import random
import ../distribution { Distribution }
import ../interpreter { Answer }
import ../parser
import ../value { Outcome }
import ./agreement
import ./histograms

fn is_at_most(a: Nat, a_total: Nat, b: Nat, b_total: Nat) -> Bool {
  a.mul(b_total).compare(b.mul(a_total)) <= 0
}

fn narrows<T: Key + Copy + Owned>(low: Distribution<T>, high: Distribution<T>) -> Bool {
  (low.weights.keys() + high.weights.keys()).all(outcome => {
    shown = low.weights.get(outcome) else Nat.zero()
    later = high.weights.get(outcome) else Nat.zero()
    is_at_most(shown, low.total, later, high.total)
      and is_at_most(later.add(high.cut_off), high.total, shown.add(low.cut_off), low.total)
  })
}

fn answer_narrows(low: Answer, high: Answer) -> Bool {
  if low.assumption is some(before)
      and high.assumption is some(after)
      and not narrows(before, after) {
    return false
  }

  // An assumption is only called impossible if no limit would let it happen.
  shown = low.odds else return high.odds is none
  if high.odds is some(later) { narrows(shown, later) } else { shown.weights.is_empty() }
}

// Says where a higher limit, up to `highest`, first breaks the promise, or else returns "".
fn broken_promise(source: Str, highest: Size) -> Text {
  script = parser.parse(source)
  by_limit = List.filled_by(highest + 1, limit => histograms.answers(script, Size(limit)))
  for limit in 0..highest {
    for at, low in by_limit[limit] {
      if not answer_narrows(low, by_limit[limit + 1][at]) {
        return "answer {at} with --limit {limit}, and then one more: {source}"
      }
    }
  }

  ""
}

test "a higher limit keeps each row of a made-up script within its range" (seed: u64) {
  set_time_limit(120s)
  var rng = random.new(seed)
  for _ in 0..5 {
    trial = agreement.next_trial(edit rng, :careful)
    if trial.played.slips.is_empty() { expect broken_promise(trial.source, trial.limit) == "" }
  }
}

// The runs that finish first aren't like the others, so leaving out those cut off would show here.
test "a higher limit keeps each row of a fight within its range" {
  fight = """
    hero = 6; ogre = 8; rounds = 0
    while hero > 0 and ogre > 0 \{
      rounds += 1
      if d4 > 1 \{ ogre -= d3 explode }
      if ogre > 0 and d2 == 1 \{ hero -= d4 }
    }
    show hero > 0
    show rounds given hero > 0
    show hero given rounds > 4
    show hero + d2 explode given d3 explode > rounds
    show hero given hero > 6
    """
  expect broken_promise(fight, 12) == ""
}
