import ./distribution { all_cut_off, uniform }

const room = 1_000_000  // No test here needs this many states.

// A face of 0 stands for a throw that's cut off. Unlike dice can be of one kind, as they are once
// some have been rerolled.
type SampleFace = Int where 0 <= it <= 4
type SampleFaces = List<SampleFace> where 1 <= it.size <= 3
type SampleCount = Size where it <= 2
type SampleBatch { faces: SampleFaces, count: SampleCount, is_custom: Bool }
type SampleBatches = List<SampleBatch> where it.size <= 4
type SamplePlace = Size where it <= 8

fn SampleBatch.batch(self) -> Batch {
  kind: dice.Kind = if @is_custom { :custom(0) } else { :sided(4) }
  die = uniform(@faces, room)
    .then(room, face => if face == 0 { all_cut_off() } else { certain(Die { face, kind }) })
  Batch { die, count: @count }
}

fn every_pool(batches: [Batch]) -> Distribution<Pool> {
  var pools = certain(Pool([]))
  for batch in batches {
    for _ in 0..batch.count {
      pools = pools.then(room, pool => batch.die.map(die => pool.plus([die])))
    }
  }

  pools
}

fn chances<T: Key + Copy + Owned>(odds: Distribution<T>) -> Map<T, Text> {
  Map.of(odds.weights.entry_list(), entry => (entry.key, odds.share(entry.value).text()))
}

test "keeping some of several batches is the same as listing every pool" (
  samples: SampleBatches,
  a: SamplePlace,
  b: SamplePlace,
) {
  batches = samples.map(sample => sample.batch())
  count = dice_in(batches)
  kept = Span { start: min(min(a, b), count), end: min(max(a, b), count) }
  way = each(route(kept, count), :upward, :downward)
  listed = every_pool(batches).map(pool => Pool(pool.dice[kept.start..kept.end]))
  expect chances(kept_dice(batches, kept, way, room)) == chances(listed)
  expect chances(of_kept(batches, kept, way, room, die => die.face))
    == chances(listed.map(pool => i128(pool.dice.sum(die => die.face))))
}

// A number that's 0 stands for a run that's cut off.
type SampleNumbers = List<SampleFace> where it.size <= 6 and it.any(number => number > 0)

fn numbers(samples: SampleNumbers) -> Distribution<Int> {
  uniform(samples, room)
    .then(room, number => if number == 0 { all_cut_off() } else { certain<Int>(number) })
}

test "comparing two numbers is the same as listing every pair" (
  firsts: SampleNumbers,
  comparison: Comparison,
  seconds: SampleNumbers,
) {
  (a, b) = (numbers(firsts), numbers(seconds))
  listed = a.then(room, first => b.map(second => operators.holds(comparison, first, second)))
  expect chances(compared(a, comparison, b, room)).entry_list() == chances(listed).entry_list()
}
