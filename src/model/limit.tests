// README.md promises that a row's true chance is at least what's shown, and at most that plus the
// cut-off share. So each higher limit has to narrow that range, and never leave it.
import big { Nat }
import random
import ../distribution { Distribution }
import ../figures { Change }
import ../interpreter { Answer }
import ../parser
import ../running
import ../value { Outcome }
import ./agreement
import ./compared

fn is_at_most(a: Nat, a_total: Nat, b: Nat, b_total: Nat) -> Bool {
  a.mul(b_total).compare(b.mul(a_total)) <= 0
}

fn narrows<T: Key + Copy + Owned>(low: Distribution<T>, high: Distribution<T>) -> Bool {
  (low.weights.keys() + high.weights.keys()).all(outcome => {
    shown = low.weights.get(outcome) else Nat.zero()
    later = high.weights.get(outcome) else Nat.zero()
    is_at_most(shown, low.total, later, high.total)
      and is_at_most(later.add(high.cut_off), high.total, shown.add(low.cut_off), low.total)
  })
}

fn answer_narrows(low: Answer, high: Answer) -> Bool {
  if low.assumption is some(before)
      and high.assumption is some(after)
      and not narrows(before, after) {
    return false
  }

  // An assumption is only called impossible if no limit would let it happen.
  shown = low.odds else return high.odds is none
  if high.odds is some(later) { narrows(shown, later) } else { shown.weights.is_empty() }
}

// Says where a higher limit, up to `highest`, first breaks the promise, or else returns "".
fn broken_promise(source: Str, highest: Size) -> Text {
  script = parser.parse(source)
  by_limit = List.filled_by(highest + 1, limit => running.answers(script, Size(limit)))
  for limit in 0..highest {
    for at, low in by_limit[limit] {
      if not answer_narrows(low, by_limit[limit + 1][at]) {
        return "answer {at} with --limit {limit}, and then one more: {source}"
      }
    }
  }

  ""
}

test "a higher limit keeps each row of a made-up script within its range" (seed: u64) {
  set_time_limit(120s)
  var rng = random.new(seed)
  for _ in 0..5 {
    trial = agreement.next_trial(edit rng, :careful)
    if trial.played.slips.is_empty() { expect broken_promise(trial.source, trial.limit) == "" }
  }
}

// The runs that finish first aren't like the others, so leaving out those cut off would show here.
test "a higher limit keeps each row of a fight within its range" {
  fight = """
    hero = 6; ogre = 8; rounds = 0
    while hero > 0 and ogre > 0 \{
      rounds += 1
      if d4 > 1 \{ ogre -= d3 explode }
      if ogre > 0 and d2 == 1 \{ hero -= d4 }
    }
    show hero > 0
    show rounds given hero > 0
    show hero given rounds > 4
    show hero + d2 explode given d3 explode > rounds
    show hero given hero > 6
    """
  expect broken_promise(fight, 12) == ""
}

// A change is in the table of chances, or else in that of "at least".
type Place { side: Size, outcome: Outcome, is_at_least: Bool }

// Returns the changes of chance, and of "at least", in a script whose question is a `compare`.
fn changes(source: Str, limit: Size) -> Map<Place, Change> {
  :side_by_side(sides) = interpreter.run(parser.parse(source), limit)[0] else panic("it has sides")
  outcomes =
    Set.of(sides.flat_map(side => side.odds.map(odds => odds.weights.keys()) else [])).keys()
  numbers =
    outcomes.filter_map(each => if each is :number(number) { number } else { none }).sorted()
  var found = Map<Place, Change>()
  first = sides[0].odds else return found
  for side in 1..sides.size {
    other = sides[side].odds else continue
    for outcome in outcomes {
      found[Place { side, outcome, is_at_least: false }] =
        figures.change(figures.chance(first, outcome), figures.chance(other, outcome), :chance)
    }

    (before, after) = (figures.at_least(first, numbers), figures.at_least(other, numbers))
    for at, number in numbers {
      found[Place { side, outcome: :number(number), is_at_least: true }] =
        figures.change(before[at], after[at], :chance)
    }
  }

  found
}

// Says where a change with no `?` has another sign at a higher limit, or else returns "".
fn changed_sign(source: Str, highest: Size) -> Text {
  by_limit = List.filled_by(highest + 1, limit => changes(source, Size(limit)))
  for limit, low in by_limit {
    for place, change in low {
      is_kept = by_limit[limit..].all(high => {
        high.get(place) is some(later)
          and later.amount.numerator.sign() == change.amount.numerator.sign()
      })

      if not change.is_doubtful and not is_kept {
        return "side {place.side} at {place.outcome} with --limit {limit}: {source}"
      }
    }
  }

  ""
}

test "a made-up change with no ? keeps its sign at each higher limit" (seed: u64) {
  set_time_limit(120s)
  var rng = random.new(seed)
  for _ in 0..5 {
    trial = compared.next_trial(edit rng, :careful, has_range: false)
    if trial.slips.is_empty() { expect changed_sign(trial.source, trial.limit) == "" }
  }
}

// These finish at different rates, so the one that's ahead at a low limit often falls behind.
test "a change between two loops with no ? keeps its sign at each higher limit" {
  sides = [
    "tries(2)",
    "tries(4)",
    "tries(3) given tries(4) > 2",
    "d2 explode given d3 explode > 3",
    "d3",
    "3 given tries(2) > 99",
    "tries(2) > 2",
    "tries(5) > 1",
  ]

  tries = `define tries(n) { t = 1; while d(n) > 1 { t += 1 }; return t }`
  expect changed_sign("{tries}; compare {each(sides)}, {sides.join(", ")}", 10) == ""
}
