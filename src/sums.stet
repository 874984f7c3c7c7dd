// Works out a roll of many dice without listing every way that they can fall.
import big { Nat }
import ./dice { Die, Pool, Span }
import ./distribution { Distribution, MaxStates, certain, check_size, yes_or_no }
import ./operators
import ./syntax { Comparison }

// Some independent dice, which all have the same chances.
pub data Batch { die: Distribution<Die>, count: Size }

pub fn dice_in(batches: [Batch]) -> Size { Size(batches.sum(batch => batch.count)) }

// The way to go through a pool: a die at a time if all are kept, and otherwise a face at a time. It
// sets the order of the outcomes. mistake.stet says why that matters.
pub type Route = by_dice | upward | downward

// Starting at the end that's nearer the kept dice lets the rest be skipped sooner.
pub fn route(kept: Span, count: Size) -> Route {
  if kept.end - kept.start == count { return :by_dice }
  if kept.start > count - kept.end { :downward } else { :upward }
}

// Whether two batches of like dice list their outcomes in the same order if they're made one. A die
// at a time, that takes faces that come in order, as those of a changed die may not.
pub fn Route.can_join(self, is_changed: Bool) -> Bool { not is_changed or self is not :by_dice }

// Returns the chances of the sum of two independent numbers. An i128 holds any pool's total, so the
// order of adding can't make one look too large.
fn plus(a: Distribution<i128>, b: Distribution<Int>, max_states: MaxStates) -> Distribution<i128> {
  a.then(max_states, first => b.map(second => first + second))
}

// Returns the chances that a comparison of two independent numbers holds, without listing the
// pairs.
pub fn compared(
  a: Distribution<Int>,
  comparison: Comparison,
  b: Distribution<Int>,
  max_states: MaxStates,
) -> Distribution<Bool> {
  require not a.weights.is_empty(), not b.weights.is_empty()

  // `below` has the weight of b's numbers before each place in `rising`.
  rising = b.weights.keys().sorted()
  var below: List<Nat> = [Nat.zero()]
  for at, second in rising { below.push(below[at].add(b.weights[second])) }

  // The first pair's result has to be listed first. mistake.stet says why.
  first_result = operators.holds(comparison, a.weights.key_at(0), b.weights.key_at(0))
  var alike = Nat.zero(), unlike = Nat.zero()
  for first, weight in a.weights {
    (start, end) = (rising.partition_point(n => n < first), rising.partition_point(n => n <= first))
    for (from, to) in [(0, start), (start, end), (end, rising.size)] {
      if from == to { continue }
      pairs = weight.mul(below[to].checked_sub(below[from]) else panic("the sums only rise"))
      if operators.holds(comparison, first, rising[from]) == first_result {
        alike = alike.add(pairs)
      } else {
        unlike = unlike.add(pairs)
      }
    }
  }

  if_finished = yes_or_no(alike, unlike).map(is_alike => is_alike == first_result)
  a.map(_ => true).then(max_states, _ => b.map(_ => true)).then(max_states, _ => if_finished)
}

// Rolls all the dice, and adds up the scores of those whose places, in order, are within `kept`.
pub fn of_kept(
  batches: [Batch],
  kept: Span,
  way: Route,
  max_states: MaxStates,
  score: fn(Die) -> Int,
) -> Distribution<i128> {
  require way is not :by_dice or kept.end - kept.start == dice_in(batches)

  if way is not :by_dice {
    return fold_kept(
      batches,
      kept,
      way,
      max_states,
      i128(0),
      (sum, each, copies) => sum + i128(score(each)) * copies,
    )
  }

  var sums = certain<i128>(0)
  for batch in batches {
    scores = batch.die.map(score)

    // There will be at least this many sums, and it could take days to get there.
    check_size(i128(batch.count) * (scores.weights.size - 1) + 1, max_states)
    for _ in 0..batch.count { sums = plus(sums, scores, max_states) }
  }

  sums
}

// The same, but returns the dice themselves.
pub fn kept_dice(
  batches: [Batch],
  kept: Span,
  way: Route,
  max_states: MaxStates,
) -> Distribution<Pool> {
  require way is not :by_dice or kept.end - kept.start == dice_in(batches)

  if way is not :by_dice { return by_faces(batches, kept, way, max_states) }
  var pools = certain(Pool([]))
  for batch in batches {
    // With a few dice of many faces, as when they explode, it's quicker to add one at a time.
    pools = if batch.die.weights.size > batch.count * batch.count {
      one_at_a_time(pools, batch, max_states)
    } else {
      more = by_faces([batch], Span { start: 0, end: batch.count }, :upward, max_states)
      pools.then(max_states, pool => more.map(others => pool.plus(others.dice)))
    }
  }

  pools
}

fn by_faces(batches: [Batch], kept: Span, way: Route, max_states: MaxStates) -> Distribution<Pool> {
  fold_kept(
    batches,
    kept,
    way,
    max_states,
    Pool([]),
    (pool, each, copies) => pool.plus(List.filled(copies, each)),
  )
}

fn one_at_a_time(
  take pools: Distribution<Pool>,
  batch: Batch,
  max_states: MaxStates,
) -> Distribution<Pool> {
  for _ in 0..batch.count {
    pools = pools.then(max_states, pool => batch.die.map(die => pool.plus([die])))
  }

  pools
}

// `left` is how many dice of each batch aren't known yet, and `tally` sums up the kept ones among
// the others.
type Progress<T> { left: List<Size>, tally: T }

// Goes through the faces in order, and for each, decides how many of the remaining dice show it.
// That fixes those dice's places in the sorted pool, so it's known at once whether they're kept.
fn fold_kept<T: Key + Copy + Owned>(
  all_batches: [Batch],
  kept: Span,
  way: Route,
  max_states: MaxStates,
  start: T,
  add_copies: fn(T, Die, Size) -> T,
) -> Distribution<T> {
  // If just one die is in doubt, there are only as many pools as it has faces.
  if dice_in(all_batches.filter(batch => batch.die.weights.size > 1)) == 1 {
    var pools = certain(Pool([]))
    for batch in all_batches { pools = one_at_a_time(pools, batch, max_states) }
    return pools.map(pool => {
      var tally = copy start
      for die in pool.dice[kept.start..kept.end] { tally = add_copies(tally, die, 1) }
      tally
    })
  }

  batches = joined_batches(all_batches)
  count = dice_in(batches)

  var faces = copy Pool(batches.flat_map(batch => batch.die.weights.keys())).dice, span = kept
  faces.dedup()
  if way is :downward {
    faces.reverse()
    span = Span { start: count - kept.end, end: count - kept.start }
  }

  var progress = certain(Progress { left: batches.map(batch => batch.count), tally: start })
  for turn in turns(batches, faces) {
    showing = how_many(turn.shows_it, batches[turn.batch].count, max_states)
    progress = progress.then(max_states, so_far => showing[so_far.left[turn.batch]].map(copies => {
      first = count - so_far.left.sum()
      kept_copies = max(min(first + copies, span.end) - max(first, span.start), 0)
      var left = copy so_far.left
      left[turn.batch] -= copies
      if first + copies >= span.end { left.fill(0) }
      Progress { left, tally: add_copies(so_far.tally, turn.face, kept_copies) }
    }))
  }

  // A die that's cut off cuts off the whole roll, even if it would have been skipped.
  all_finish(batches, max_states).then(max_states, _ => progress.map(finished => finished.tally))
}

// The only outcome is that no die was cut off.
fn all_finish(batches: [Batch], max_states: MaxStates) -> Distribution<Bool> {
  var finished = certain(true)
  for batch in batches {
    one_finished = batch.die.map(_ => true)
    for _ in 0..batch.count { finished = finished.then(max_states, _ => one_finished) }
  }

  finished
}

// Joins batches of like dice, so that `Progress` needn't tell them apart.
fn joined_batches(batches: [Batch]) -> List<Batch> {
  var unlike = List<Batch>()
  for batch in batches {
    if unlike.find_where(other => other.die == batch.die) is some(at) {
      unlike[at].count += batch.count
    } else {
      unlike.push(batch)
    }
  }

  unlike
}

// `shows_it` is whether a die of the batch shows the face, if it wasn't cut off and shows no
// earlier one.
type Turn { face: Die, batch: Size, shows_it: Distribution<Bool> }

// Each face in order, with each batch that can show it.
fn turns(batches: [Batch], faces: [Die]) -> List<Turn> {
  var found = List<Turn>(), of_later_faces = batches.map(_ => Nat.zero())
  for face in reverse faces {
    for at, batch in batches {
      weight = batch.die.weights.get(face) else continue
      found.push(Turn { face, batch: at, shows_it: yes_or_no(weight, of_later_faces[at]) })
      of_later_faces[at] = of_later_faces[at].add(weight)
    }
  }

  found.reverse()
  found
}

// For each number of tries from 0 to `most`, returns the chances of how many succeed.
fn how_many(
  attempt: Distribution<Bool>,
  most: Size,
  max_states: MaxStates,
) -> List<Distribution<Size>> {
  // The table would fill the memory long before it came to a row that's too large.
  if attempt.weights.size > 1 { check_size(most + 1, max_states) }

  var table: List<Distribution<Size>> = [certain<Size>(0)]
  for tries in 0..most {
    table.push(
      table[tries].then(
        max_states,
        so_far => attempt.map(is_success => Size(so_far + Int(is_success))),
      )
    )
  }

  table
}
