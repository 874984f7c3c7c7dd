// Works out a roll of many like dice without listing every way that they can fall.
import ./dice { Die, Pool, Span }
import ./distribution { Distribution, all_cut_off, certain }

// Returns the chances of the sum of two independent numbers. An i128 holds any pool's total, so the
// order of adding can't make one look too large.
pub fn plus(a: Distribution<i128>, b: Distribution<Int>) -> Distribution<i128> {
  a.then(first => b.map(second => first + second))
}

// Rolls `count` dice, and adds up the scores of those whose places, in order, are within `kept`.
pub fn of_kept(
  die: Distribution<Die>,
  count: Size,
  kept: Span,
  score: fn(Die) -> Int,
) -> Distribution<i128> {
  if kept.end - kept.start < count {
    return fold_kept(
      die,
      count,
      kept,
      i128(0),
      (sum, each, copies) => sum + i128(score(each)) * copies,
    )
  }

  scores = die.map(score)
  var sums = certain<i128>(0)
  for _ in 0..count { sums = plus(sums, scores) }
  sums
}

// The same, but returns the dice themselves.
pub fn kept_dice(die: Distribution<Die>, count: Size, kept: Span) -> Distribution<Pool> {
  fold_kept(
    die,
    count,
    kept,
    Pool([]),
    (pool, each, copies) => pool.plus(List.filled(copies, each)),
  )
}

// `placed` is how many of the dice are known so far, and `tally` sums up the kept ones among them.
type Progress<T> { placed: Size, tally: T }

// Goes through the faces in order, and for each, decides how many of the remaining dice show it.
// That fixes those dice's places in the sorted pool, so it's known at once whether they're kept.
fn fold_kept<T: Key + Copy + Owned>(
  die: Distribution<Die>,
  count: Size,
  kept: Span,
  start: T,
  add_copies: fn(T, Die, Size) -> T,
) -> Distribution<T> {
  if count == 0 { return certain(start) }

  // Starting at the end that's nearer the kept dice lets the rest be skipped sooner.
  var faces = copy Pool(die.weights.keys()).dice, span = kept
  if kept.start > count - kept.end {
    faces.reverse()
    span = Span { start: count - kept.end, end: count - kept.start }
  }

  // A die that's cut off cuts off the whole roll. The first face accounts for that, for every die.
  var progress = certain(Progress { placed: 0, tally: start }), remaining = copy die
  if faces.is_empty() { return all_cut_off() }
  for face in faces {
    showing = how_many(remaining.map(each => each == face), count)
    progress = progress.then(so_far => showing[count - so_far.placed].map(copies => {
      placed = so_far.placed + copies
      kept_copies = max(min(placed, span.end) - max(so_far.placed, span.start), 0)
      Progress {
        placed: if placed >= span.end { count } else { placed },
        tally: add_copies(so_far.tally, face, kept_copies),
      }
    }))

    remaining = remaining.among(each => each != face) else break
  }

  progress.map(finished => finished.tally)
}

// For each number of tries from 0 to `most`, returns the chances of how many succeed.
fn how_many(attempt: Distribution<Bool>, most: Size) -> List<Distribution<Size>> {
  var table: List<Distribution<Size>> = [certain<Size>(0)]
  for tries in 0..most {
    table.push(
      table[tries].then(so_far => attempt.map(is_success => Size(so_far + Int(is_success))))
    )
  }

  table
}
