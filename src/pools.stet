// Rolls pools of dice, and applies steps such as `keep highest 3` to them.
import ./dice { Die, Kind, Pool, Span }
import ./distribution { Distribution, MaxStates, all_cut_off, certain, check_size, uniform }
import ./mistake { Mistake }
import ./needs { Need }
import ./operators
import ./sums { Batch }
import ./syntax { Action, Change, Comparison }
import ./value { Value }

// A step whose argument is known.
pub data Step { at: Size, action: Action, argument: Int }

// How to roll one die, and the steps that then change it because of its own face.
pub data Throw { kind: Kind, changes: List<Step> }

// A pool with some dice on the table, and a number of each throw still to be made. Those wait until
// it's known what's asked of the pool, since there may be far too many ways for them to fall.
pub type Hand { rolled: Pool, waiting: List<(Throw, Size)> }

pub fn Hand.new(take rolled: Pool) -> Hand { Hand { rolled, waiting: [] } }

pub fn Hand.plus(self, more: Hand) -> Hand {
  Hand { rolled: @rolled.plus(more.rolled.dice), waiting: @waiting + more.waiting }
}

// A pool, and the steps that follow it.
pub data Request { hand: Hand, steps: List<Step>, need: Need }

pub type Roller {
  custom_dice: List<List<Int>>,
  limit: Size,
  max_states: MaxStates,

  // What's remembered of a roll is its chances, so rolling it again is still a new roll.
  throws: Map<Throw, Distribution<Die>> = Map(),
  rolls: Map<Request, Distribution<Value>> = Map(),
}

// A run is cut off if one die would explode more than `limit` times.
pub fn Roller.new(custom_dice: [List<Int>], limit: Size, max_states: MaxStates) -> Roller {
  Roller { custom_dice, limit, max_states }
}

// How much a Roller had remembered at some time.
pub type Mark { throws: Size, rolls: Size }

pub fn Roller.mark(self) -> Mark { Mark { throws: @throws.size, rolls: @rolls.size } }

// This mustn't be called while a Hand is waiting, since its throws have to be remembered.
pub fn Roller.forget_since(edit self, mark: Mark) {
  keep_oldest(edit @throws, mark.throws)
  keep_oldest(edit @rolls, mark.rolls)
}

pub fn keep_oldest<K: Key + Copy + Owned, V>(edit remembered: Map<K, V>, count: Size) {
  while remembered.size > count {
    newest = copy remembered.key_at(remembered.size - 1)
    _ = remembered.swap_remove(newest)
  }
}

// Though the dice wait, a mistake in a throw is found now. So is a throw that's always cut off,
// since then no run reaches a mistake after it.
pub fn Roller.pick_up(edit self, count: Size, throw: Throw) -> Distribution<Hand> {
  if count == 0 { return certain(Hand(Pool([]))) }
  if not @throws.has(throw) { @throws[throw] = @thrown(throw) }
  if @throws[throw].weights.is_empty() { return all_cut_off() }
  certain(Hand { rolled: Pool([]), waiting: [(throw, count)] })
}

fn Roller.thrown(self, throw: Throw) -> Distribution<Die> {
  var die = @fresh_die(throw.kind)
  for step in throw.changes {
    :each_die(change) = step.action else panic("a throw's steps only change each die")
    die = die.then(@max_states, each => @changed(each, change, step))
  }

  die
}

// Unless the request needs the dice, the result may be their total.
pub fn Roller.roll(edit self, request: Request) -> Distribution<Value> {
  Request { hand, steps, need } = request
  if hand.waiting.is_empty() { return @apply(certain(Value.pool(hand.rolled)), steps, need) }

  if @rolls.get(request) is some(known) { return known }
  values = @work_out(request)
  @rolls[request] = values
  values
}

fn Roller.work_out(self, request: Request) -> Distribution<Value> {
  Request { hand, steps, need } = request
  batches = as_batches(hand.rolled)
    + hand.waiting.map(((throw, count)) => Batch { die: @throws[throw], count })
  taken = usual_count(steps)
  values = @roll_batches(batches, steps[..taken], need_before(steps[taken..], need))
  @apply(values, steps[taken..], need)
}

// The usual order of steps is to change each die, then to keep some, and then to count them.
// Returns how many of the steps follow it.
fn usual_count(steps: [Step]) -> Size {
  var at = 0
  while at < steps.size and steps[at].action is :each_die(_) { at += 1 }
  while at < steps.size and steps[at].action is :keep(_) | :drop(_) { at += 1 }
  if at < steps.size and steps[at].action is :count(_) { at + 1 } else { at }
}

// Takes steps that are in the usual order, without listing the pools between them.
fn Roller.roll_batches(
  self,
  take batches: List<Batch>,
  steps: [Step],
  need: Need,
) -> Distribution<Value> {
  require usual_count(steps) == steps.size

  var kept = Span { start: 0, end: sums.dice_in(batches) }
  for step in steps {
    match step.action {
      :each_die(change) => {
        for edit batch in batches {
          batch.die = batch.die.then(@max_states, die => @changed(die, change, step))
        }

        // If every run has been cut off, none reaches a mistake in a later step.
        if batches.any(batch => batch.die.weights.is_empty()) { return all_cut_off() }
      }
      :keep(end) => kept = kept.divide(end, step.amount()).0
      :drop(end) => kept = kept.divide(end, step.amount()).1
      :count(test) => return sums
        .of_kept(batches, kept, @max_states, die => Int(step.matches(test, die.face)))
        .map(count => value.of_total(count))
      :reroll_from(_) => panic("this isn't one of the usual steps")
    }
  }

  if need is :dice {
    return sums.kept_dice(batches, kept, @max_states).map(pool => Value.pool(pool))
  }

  sums
    .of_kept(batches, kept, @max_states, die => die.face)
    .map(total => need.of_total(total, kept.end - kept.start))
}

// Applies steps to dice that have already been rolled.
pub fn Roller.apply(
  self,
  take values: Distribution<Value>,
  steps: [Step],
  need: Need,
) -> Distribution<Value> {
  var rest = steps
  while rest.first() is some(step) {
    // A step that rolls dice again takes the usual steps after it along.
    taken = if step.action.rolls() { 1 + usual_count(rest[1..]) } else { 1 }

    values = values.then(@max_states, value => {
      @apply_together(value.to_pool(step.at), rest[..taken], need_before(rest[taken..], need))
    })

    rest = rest[taken..]
  }

  values
}

fn Roller.apply_together(self, pool: Pool, steps: [Step], need: Need) -> Distribution<Value> {
  step = steps[0]
  match step.action {
    :keep(end) => certain(Value.pool(pool.divide(end, step.amount()).0))
    :drop(end) => certain(Value.pool(pool.divide(end, step.amount()).1))
    :count(test) => certain(Value.number(pool.dice.count(die => step.matches(test, die.face))))
    :reroll_from(end) => {
      (chosen, rest) = pool.divide(end, step.amount())
      rerolled = chosen.dice.map(die => Batch { die: @rolled_again(die, step), count: 1 })
      @roll_batches(rerolled + as_batches(rest), steps[1..], need)
    }
    :each_die(_) => @roll_batches(as_batches(pool), steps, need)
  }
}

// A die that has been rolled is certain to show its face.
fn as_batches(pool: Pool) -> List<Batch> {
  pool.dice.chunks_by(die => die).map(alike => Batch { die: certain(alike[0]), count: alike.size })
}

// What's needed of a pool, if `need` is needed once it has been through some more steps.
fn need_before(steps: [Step], need: Need) -> Need {
  if steps.is_empty() { need } else { :dice }
}

fn Step.amount(self) -> Size { value.to_amount(@argument, 0, @at) }

fn Step.matches(self, test: Comparison, face: Int) -> Bool {
  operators.holds(test, face, @argument)
}

fn Roller.changed(self, die: Die, change: Change, step: Step) -> Distribution<Die> {
  match change {
    :reroll(test) => if step.matches(test, die.face) {
      @rolled_again(die, step)
    } else {
      certain(die)
    }
    :explode(test) => @exploded(die, test, step)
    :explode_on_top => {
      top = @faces(die.kind).last() else return certain(die)
      @exploded(die, :equal, Step { ..step, argument: top })
    }
  }
}

// An exploding die is rolled again for as long as it matches, and its rolls add up to one face.
fn Roller.exploded(self, die: Die, test: Comparison, step: Step) -> Distribution<Die> {
  if not step.matches(test, die.face) { return certain(die) }
  again = @rolled_again(die, step)

  // What the further rolls add, when there may be no more of them, then one, and so on.
  var further = all_cut_off<i128>()
  for _ in 0..@limit {
    further = again.then(@max_states, next => {
      if not step.matches(test, next.face) { return certain<i128>(next.face) }
      further.map(more => more + next.face)
    })
  }

  further.map(more => Die { ..die, face: value.of_total(more + die.face).to_number(step.at) })
}

fn Roller.rolled_again(self, die: Die, step: Step) -> Distribution<Die> {
  if die.kind is :plain {
    fail Mistake { at: step.at, message: "this can reach a plain number, which has no die to roll" }
  }

  @fresh_die(die.kind)
}

fn Roller.fresh_die(self, kind: Kind) -> Distribution<Die> {
  uniform(@faces(kind).map(face => Die { face, kind }), @max_states)
}

// From the lowest to the highest.
fn Roller.faces(self, kind: Kind) -> List<Int> {
  match kind {
    :sided(sides) => {
      check_size(sides, @max_states)  // The list alone could fill the memory.
      List.filled_by(sides, index => index + 1)
    }
    :custom(index) => @custom_dice[index]
    :plain => []
  }
}
