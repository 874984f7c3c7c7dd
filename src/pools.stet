// Rolls pools of dice, and applies steps such as `keep highest 3` to them.
part pools/plans, pools/stages

import ./dice { Die, Kind, Pool, Span }
import ./distribution { Distribution, MaxStates, all_cut_off, certain, check_size, uniform }
import ./mistake { Mistake }
import ./needs { Need }
import ./operators
import ./sums { Batch, Route }
import ./syntax { Action, Change, Comparison }
import ./value { Value }

// A step whose argument is known.
pub data Step { at: Size, action: Action, argument: Int }

// How to roll one die, and the steps that then change it because of its own face. A die that's
// already on the table starts from its `face`.
pub data Throw { kind: Kind, changes: List<Step>, face: Int? = none }

// Returns the die, if there's nothing left to roll.
fn Throw.shown(self) -> Die? {
  if @changes.is_empty() { Die { face: try @face, kind: @kind } } else { none }
}

// Each throw, with how many dice take it.
type Throws = List<(Throw, Size)>

// A pool with some dice on the table, and a number of each throw still to be made. Those wait until
// it's known what's asked of the pool, since there may be far too many ways for them to fall.
pub type Hand { rolled: Pool, waiting: Throws }

pub fn Hand.new(take rolled: Pool) -> Hand { Hand { rolled, waiting: [] } }

pub fn Hand.plus(self, more: Hand) -> Hand {
  Hand { rolled: @rolled.plus(more.rolled.dice), waiting: @waiting + more.waiting }
}

// A pool, and the steps that follow it.
pub data Request { hand: Hand, steps: List<Step>, need: Need }

pub type Roller {
  custom_dice: List<List<Int>>,
  limit: Size,
  max_states: MaxStates,

  // What's remembered of a roll is its chances, so rolling it again is still a new roll.
  throws: Map<Throw, Distribution<Die>> = Map(),
  rolls: Map<Request, Distribution<Value>> = Map(),
  kept_dice: Map<Rest, Distribution<Pool>> = Map(),
  kept_sums: Map<(Score, Rest), Distribution<i128>> = Map(),
}

// A run is cut off if one die would explode more than `limit` times.
pub fn Roller.new(custom_dice: [List<Int>], limit: Size, max_states: MaxStates) -> Roller {
  Roller { custom_dice, limit, max_states }
}

// How much a Roller had remembered at some time.
pub type Mark { throws: Size, rolls: Size, kept_dice: Size, kept_sums: Size }

pub fn Roller.mark(self) -> Mark {
  Mark {
    throws: @throws.size,
    rolls: @rolls.size,
    kept_dice: @kept_dice.size,
    kept_sums: @kept_sums.size,
  }
}

// This mustn't be called while a Hand is waiting, since its throws have to be remembered.
pub fn Roller.forget_since(edit self, mark: Mark) {
  keep_oldest(edit @throws, mark.throws)
  keep_oldest(edit @rolls, mark.rolls)
  @forget_rests_since(mark)
}

fn Roller.forget_rests_since(edit self, mark: Mark) {
  keep_oldest(edit @kept_dice, mark.kept_dice)
  keep_oldest(edit @kept_sums, mark.kept_sums)
}

pub fn keep_oldest<K: Key + Copy + Owned, V>(edit remembered: Map<K, V>, count: Size) {
  while remembered.size > count {
    newest = copy remembered.key_at(remembered.size - 1)
    _ = remembered.swap_remove(newest)
  }
}

// Though the dice wait, a mistake in a throw is found now. So is a throw that's always cut off,
// since then no run reaches a mistake after it.
pub fn Roller.pick_up(edit self, count: Size, throw: Throw) -> Distribution<Hand> {
  if count == 0 { return certain(Hand(Pool([]))) }
  if not @throws.has(throw) { @throws[throw] = @thrown(throw) }
  if @throws[throw].weights.is_empty() { return all_cut_off() }
  certain(Hand { rolled: Pool([]), waiting: [(throw, count)] })
}

fn Roller.thrown(self, throw: Throw) -> Distribution<Die> {
  var die = @fresh_die(throw.kind)
  for step in throw.changes {
    :each_die(change) = step.action else panic("a throw's steps only change each die")
    die = die.then(@max_states, each => @changed(each, change, step))
  }

  die
}

// Unless the request needs the dice, the result may be their total.
pub fn Roller.roll(edit self, request: Request) -> Distribution<Value> {
  Request { hand, steps, need } = request
  if hand.waiting.is_empty() { return @apply(certain(Value.pool(hand.rolled)), steps, need) }

  if @rolls.get(request) is some(known) { return known }
  values = @roll_afresh(request)
  @rolls[request] = values
  values
}

fn Roller.roll_afresh(edit self, request: Request) -> Distribution<Value> {
  Request { hand, steps, need } = request
  var stages = Stages { left: steps, need }
  (stage, mark) = (stages.with_roll(), @mark())
  plan = @plan(as_throws(hand.rolled.dice) + hand.waiting, stage.steps, stage.need)
  values = @carry_out(plan, stage.need)

  // With no dice on the table, the rest is the whole roll, which is remembered anyway.
  if hand.rolled.dice.is_empty() { @forget_rests_since(mark) }
  @apply(values, stages.left, need)
}

// Applies steps to dice that have already been rolled.
pub fn Roller.apply(
  edit self,
  take values: Distribution<Value>,
  steps: [Step],
  need: Need,
) -> Distribution<Value> {
  var stages = Stages { left: steps, need }
  while stages.next() is some(stage) {
    values = values.then(@max_states, value => @carry_out(@plan_stage(value, stage), stage.need))
  }

  values
}

// Takes one value through the stages until there's something to roll. Returns the plan for that,
// and the steps that come after it. Values that agree in both have the same chances.
pub fn Roller.first_plan(
  edit self,
  take value: Value,
  steps: [Step],
  need: Need,
) -> (Plan, List<Step>) {
  var stages = Stages { left: steps, need }, plan = Plan.known(value)
  while plan is :known(so_far) and stages.next() is some(stage) {
    plan = @plan_stage(so_far, stage)
  }

  (plan, stages.left)
}

fn as_throws(dice: [Die]) -> Throws {
  dice
    .chunks_by(die => die)
    .map(alike => (Throw { kind: alike[0].kind, changes: [], face: alike[0].face }, alike.size))
}

// Gives a throw one more change. Its chances are then remembered, unless it has nothing to roll.
fn Roller.add_change(edit self, edit throw: Throw, change: Change, step: Step) {
  shown = throw.shown()
  if shown is some(die) {
    if not @is_changed(die, change, step) { return }
    if change is :reroll(_) {
      throw = @throw_again(die, step)
      return
    }
  }

  before = copy throw
  throw.changes.push(step)
  if @throws.has(throw) { return }
  @throws[throw] = if shown is some(die) {
    @changed(die, change, step)
  } else {
    @throws[before].then(@max_states, die => @changed(die, change, step))
  }
}

fn Roller.throw_again(edit self, die: Die, step: Step) -> Throw {
  throw = Throw { kind: die.kind, changes: [] }
  if not @throws.has(throw) { @throws[throw] = @rolled_again(die, step) }
  throw
}

fn Step.amount(self) -> Size { value.to_amount(@argument, 0, @at) }

fn Step.matches(self, test: Comparison, face: Int) -> Bool {
  operators.holds(test, face, @argument)
}

fn Roller.is_changed(self, die: Die, change: Change, step: Step) -> Bool {
  match change {
    :reroll(test) | :explode(test) => step.matches(test, die.face)
    :explode_on_top => @faces(die.kind).last() == die.face
  }
}

fn Roller.changed(self, die: Die, change: Change, step: Step) -> Distribution<Die> {
  if not @is_changed(die, change, step) { return certain(die) }
  match change {
    :reroll(_) => @rolled_again(die, step)
    :explode(test) => @exploded(die, test, step)
    :explode_on_top => @exploded(die, :equal, Step { ..step, argument: die.face })
  }
}

// An exploding die is rolled again for as long as it matches, and its rolls add up to one face.
fn Roller.exploded(self, die: Die, test: Comparison, step: Step) -> Distribution<Die> {
  again = @rolled_again(die, step)

  // What the further rolls add, when there may be no more of them, then one, and so on.
  var further = all_cut_off<i128>()
  for _ in 0..@limit {
    further = again.then(@max_states, next => {
      if not step.matches(test, next.face) { return certain<i128>(next.face) }
      further.map(more => more + next.face)
    })
  }

  further.map(more => Die { ..die, face: value.of_total(more + die.face).to_number(step.at) })
}

fn Roller.rolled_again(self, die: Die, step: Step) -> Distribution<Die> {
  if die.kind is :plain {
    fail Mistake { at: step.at, message: "this can reach a plain number, which has no die to roll" }
  }

  @fresh_die(die.kind)
}

fn Roller.fresh_die(self, kind: Kind) -> Distribution<Die> {
  uniform(@faces(kind).map(face => Die { face, kind }), @max_states)
}

// From the lowest to the highest.
fn Roller.faces(self, kind: Kind) -> List<Int> {
  match kind {
    :sided(sides) => {
      check_size(sides, @max_states)  // The list alone could fill the memory.
      List.filled_by(sides, index => index + 1)
    }
    :custom(index) => @custom_dice[index]
    :plain => []
  }
}
