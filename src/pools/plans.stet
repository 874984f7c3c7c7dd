// Takes steps that are in the usual order, without listing the pools between them. Most dice on the
// table are kept, or dropped, however the others fall. Once those are set aside, many pools have
// the same roll left to make.
part of pools

// Some steps, worked out as far as they can be without rolling. Equal plans give equal chances.
pub type Plan =
  | known(Value)
  | cut_off
  | dice(settled: Pool, Rest)
  | sum(settled: i128, Score, Rest, size: Size)  // The sum stands for a pool of this size.

// The dice that aren't settled, and the places among them that are kept. The route is the whole
// pool's.
type Rest { lots: List<Lot>, kept: Span, route: Route }

// What a kept die adds to a sum.
type Score = face | one_if(Comparison, Int)

fn Score.for_die(self, die: Die) -> Int {
  if self is :one_if(test, face) { Int(operators.holds(test, die.face, face)) } else { die.face }
}

// Plans a stage for dice that have already been rolled.
fn Roller.plan_stage(edit self, value: Value, stage: Stage) -> Plan {
  Stage { steps, need } = stage
  step = steps[0]
  pool = value.to_pool(step.at)
  match step.action {
    :keep(end) => :known(:pool(pool.divide(end, step.amount()).0))
    :drop(end) => :known(:pool(pool.divide(end, step.amount()).1))
    :count(test) => :known(:number(pool.dice.count(die => step.matches(test, die.face))))
    :each_die(_) => @plan([:on_table(pool)], steps, need)
    :reroll_from(end) => {
      (chosen, rest) = pool.divide(end, step.amount())
      var lots = chosen.dice.map(die => Lot.waiting(@throw_again(die, step), 1))
      lots.push(:on_table(rest))
      @plan(lots, steps[1..], need)
    }
  }
}

fn Roller.plan(edit self, take lots: List<Lot>, steps: [Step], need: Need) -> Plan {
  require usual_count(steps) == steps.size

  count = Size(lots.sum(lot => lot.size()))
  var kept = Span { start: 0, end: count }, counted: Score? = none
  for step in steps {
    match step.action {
      :each_die(:reroll(_)) => lots = @change_each(lots, step)
      :each_die(:explode(_) | :explode_on_top) => {
        lots = @change_each(lots, step)

        // If every run has been cut off, none reaches a mistake in a later step.
        if lots.any(lot => lot is :waiting(throw, _) and @is_always_cut_off(throw)) {
          return :cut_off
        }
      }
      :keep(end) => kept = kept.divide(end, step.amount()).0
      :drop(end) => kept = kept.divide(end, step.amount()).1
      :count(test) => counted = :one_if(test, step.argument)
      :reroll_from(_) => panic("this isn't one of the usual steps")
    }
  }

  (settled, rest) = @settle(lots, kept, sums.route(kept, count))
  if counted is none and need is :dice { return :dice(Pool(settled), rest) }
  score = counted else Score.face
  size: Size = if counted is none { kept.end - kept.start } else { 1 }
  var sum: i128 = 0
  for die in settled { sum += score.for_die(die) }
  :sum(sum, score, rest, size)
}

// Returns the dice on the table that are sure to be kept, and then the rest, which leaves out those
// that are sure not to be.
fn Roller.settle(self, take lots: List<Lot>, kept: Span, route: Route) -> (List<Die>, Rest) {
  var table = List<Die>(), waiting = List<Lot>()
  for lot in take lots {
    match take lot {
      :on_table(pool) => table.extend(pool.dice)
      :waiting(throw, count) => add_waiting(edit waiting, throw, count, route)
    }
  }

  reaches = waiting.filter_map(lot => {
    :waiting(throw, count) = lot else return none
    reach(throw.chances(@throws), count)
  })

  var settled = List<Die>(), unsettled = List<Die>(), below = 0
  for at, die in Pool(table).dice {
    // The first and last places that it could have, once the others are rolled.
    first = at + reaches.sum(each => if each.highest < die.face { each.count } else { 0 })
    last = at + reaches.sum(each => if each.lowest <= die.face { each.count } else { 0 })
    if last < kept.start {
      below += 1
    } else if kept.start <= first and last < kept.end {
      settled.push(die)
    } else if first < kept.end {
      unsettled.push(die)
    }
  }

  span = Span { start: kept.start - below, end: kept.end - below - settled.size }
  if not unsettled.is_empty() { waiting.push(:on_table(Pool(unsettled))) }
  (settled, Rest { lots: waiting, kept: span, route })
}

// Joins like throws where it can, since rerolled dice are alike whatever they showed.
fn add_waiting(edit lots: List<Lot>, take throw: Throw, count: Size, route: Route) {
  can_join = route.can_join(is_changed: not throw.changes.is_empty())
  if can_join and edit lots.last() is some(:waiting(last, so_far)) and last == throw {
    so_far += count
  } else {
    lots.push(:waiting(throw, count))
  }
}

// The faces that some like dice can show.
type Reach { lowest: Int, highest: Int, count: Size }

fn reach(die: Distribution<Die>, count: Size) -> Reach {
  var lowest = Int.max_value(), highest = Int.min_value()
  for each, _ in die.weights {
    lowest = min(lowest, each.face)
    highest = max(highest, each.face)
  }

  Reach { lowest, highest, count }
}

// `fate` says whether the chances of the plan's rest are worth remembering.
fn Roller.carry_out(edit self, take plan: Plan, need: Need, fate: Fate) -> Distribution<Value> {
  match take plan {
    :known(value) => certain(value)
    :cut_off => all_cut_off()
    :dice(settled, rest) => @rest_pools.with_answer(
      rest,
      fate,
      key => key.pools(@throws, @max_states),
      pools => pools.map(pool => Value.pool(pool.plus(settled.dice))),
    )
    :sum(settled, score, rest, size) => @rest_sums.with_answer(
      (score, rest),
      fate,
      key => key.1.sums(key.0, @throws, @max_states),
      totals => totals.map(sum => need.of_total(settled + sum, size)),
    )
  }
}

fn Rest.pools(self, throws: Throws, max_states: MaxStates) -> Distribution<Pool> {
  sums.kept_dice(@batches(throws), @kept, @route, max_states)
}

fn Rest.sums(self, score: Score, throws: Throws, max_states: MaxStates) -> Distribution<i128> {
  sums.of_kept(@batches(throws), @kept, @route, max_states, die => score.for_die(die))
}

fn Rest.batches(self, throws: Throws) -> List<Batch> {
  var batches = List<Batch>()
  for lot in @lots {
    match lot {
      :waiting(throw, count) => batches.push(Batch { die: throw.chances(throws), count })
      :on_table(pool) => for alike in pool.dice.chunks_by(die => die) {
        batches.push(Batch { die: certain(alike[0]), count: alike.size })
      }
    }
  }

  batches
}
