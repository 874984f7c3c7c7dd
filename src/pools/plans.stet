// Takes steps that are in the usual order, without listing the pools between them. Most dice on the
// table are kept, or dropped, however the others fall. Once those are set aside, many pools have
// the same roll left to make.
part of pools

// Some steps, worked out as far as they can be without rolling. Equal plans give equal chances.
pub type Plan =
  | known(Value)
  | cut_off
  | dice(settled: Pool, Rest)
  | sum(settled: i128, Score, Rest, size: Size)  // The sum stands for a pool of this size.

// The dice that aren't settled, and the places among them that are kept.
type Rest { throws: Throws, kept: Span, route: Route }

// What a kept die adds to a sum.
type Score = face | one_if(Comparison, Int)

fn Score.for_die(self, die: Die) -> Int {
  if self is :one_if(test, face) { Int(operators.holds(test, die.face, face)) } else { die.face }
}

// Plans a stage for dice that have already been rolled.
fn Roller.plan_stage(edit self, value: Value, stage: Stage) -> Plan {
  Stage { steps, need } = stage
  step = steps[0]
  pool = value.to_pool(step.at)
  match step.action {
    :keep(end) => :known(:pool(pool.divide(end, step.amount()).0))
    :drop(end) => :known(:pool(pool.divide(end, step.amount()).1))
    :count(test) => :known(:number(pool.dice.count(die => step.matches(test, die.face))))
    :each_die(_) => @plan(as_throws(pool.dice), steps, need)
    :reroll_from(end) => {
      (chosen, rest) = pool.divide(end, step.amount())
      rerolled: Throws = chosen.dice.map(die => (@throw_again(die, step), 1))
      @plan(rerolled + as_throws(rest.dice), steps[1..], need)
    }
  }
}

fn Roller.plan(edit self, take throws: Throws, steps: [Step], need: Need) -> Plan {
  require usual_count(steps) == steps.size

  count = Size(throws.sum(each => each.1))
  var kept = Span { start: 0, end: count }, counted: Score? = none
  for step in steps {
    match step.action {
      :each_die(change) => {
        for edit each in throws { @add_change(edit each.0, change, step) }

        // If every run has been cut off, none reaches a mistake in a later step.
        if throws.any(each => each.0.shown() is none and @throws[each.0].weights.is_empty()) {
          return :cut_off
        }
      }
      :keep(end) => kept = kept.divide(end, step.amount()).0
      :drop(end) => kept = kept.divide(end, step.amount()).1
      :count(test) => counted = :one_if(test, step.argument)
      :reroll_from(_) => panic("this isn't one of the usual steps")
    }
  }

  (settled, rest) = @settle(throws, kept, sums.route(kept, count))
  if counted is none and need is :dice { return :dice(Pool(settled), rest) }
  score = counted else Score.face
  size: Size = if counted is none { kept.end - kept.start } else { 1 }
  var sum: i128 = 0
  for die in settled { sum += score.for_die(die) }
  :sum(sum, score, rest, size)
}

// Returns the dice on the table that are sure to be kept, and then the rest, which leaves out those
// that are sure not to be.
fn Roller.settle(self, take throws: Throws, kept: Span, route: Route) -> (List<Die>, Rest) {
  var table = List<Die>(), waiting = Throws()
  for (throw, copies) in take throws {
    if throw.shown() is some(die) {
      table.grow_by(copies, die)
    } else if waiting.last() is some(last) and last.0 == throw and can_join(throw, route) {
      waiting[waiting.size - 1].1 += copies  // Rerolled dice are alike, whatever they showed.
    } else {
      waiting.push((throw, copies))
    }
  }

  reaches = waiting.map(((throw, copies)) => reach(@throws[throw], copies))
  var settled = List<Die>(), unsettled = List<Die>(), below = 0
  for at, die in Pool(table).dice {
    // The first and last places that it could have, once the others are rolled.
    first = at + reaches.sum(each => if each.highest < die.face { each.count } else { 0 })
    last = at + reaches.sum(each => if each.lowest <= die.face { each.count } else { 0 })
    if last < kept.start {
      below += 1
    } else if kept.start <= first and last < kept.end {
      settled.push(die)
    } else if first < kept.end {
      unsettled.push(die)
    }
  }

  span = Span { start: kept.start - below, end: kept.end - below - settled.size }
  (settled, Rest { throws: waiting + as_throws(unsettled), kept: span, route })
}

// A changed die's faces may not come in order. If all are kept, one batch of them could then list
// its pools in another order than two would, and lead to a different mistake first.
fn can_join(throw: Throw, route: Route) -> Bool {
  throw.changes.is_empty() or route is not :by_dice
}

// The faces that some like dice can show.
type Reach { lowest: Int, highest: Int, count: Size }

fn reach(die: Distribution<Die>, count: Size) -> Reach {
  var lowest = Int.max_value(), highest = Int.min_value()
  for each, _ in die.weights {
    lowest = min(lowest, each.face)
    highest = max(highest, each.face)
  }

  Reach { lowest, highest, count }
}

fn Roller.carry_out(edit self, take plan: Plan, need: Need) -> Distribution<Value> {
  match take plan {
    :known(value) => certain(value)
    :cut_off => all_cut_off()
    :dice(settled, rest) => {
      if not @kept_dice.has(rest) {
        @kept_dice[rest] = sums.kept_dice(@batches(rest), rest.kept, rest.route, @max_states)
      }

      @kept_dice[rest].map(pool => Value.pool(pool.plus(settled.dice)))
    }
    :sum(settled, score, rest, size) => {
      key = (score, copy rest)
      if not @kept_sums.has(key) {
        @kept_sums[key] = sums.of_kept(
          @batches(rest),
          rest.kept,
          rest.route,
          @max_states,
          die => score.for_die(die),
        )
      }

      @kept_sums[key].map(sum => need.of_total(settled + sum, size))
    }
  }
}

fn Roller.batches(self, rest: Rest) -> List<Batch> {
  rest.throws.map(((throw, count)) => Batch {
    die: if throw.shown() is some(die) { certain(die) } else { @throws[throw] },
    count,
  })
}
