// Rolls pools of dice, and applies steps such as `keep highest 3` to them.
part pools/hands, pools/plans, pools/stages, pools/throws

import ./dice { Die, Kind, Pool, Span }
import ./distribution { Distribution, MaxStates, all_cut_off, certain, check_size, uniform }
import ./memo { Fate, Memo }
import ./mistake { Mistake }
import ./needs { Need }
import ./operators
import ./sums { Batch, Route }
import ./syntax { Action, Change, Comparison }
import ./value { Value }

// A step whose argument is known.
pub data Step { at: Size, action: Action, argument: Int }

// A pool, and the steps that follow it.
pub data Request { hand: Hand, steps: List<Step>, need: Need }

pub type Roller {
  custom_dice: List<List<Int>>,
  limit: Size,
  max_states: MaxStates,

  // interpreter/memory.stet says how long these are kept.
  throws: Throws = Memo(),
  rolls: Memo<Request, Distribution<Value>> = Memo(),
  rest_pools: Memo<Rest, Distribution<Pool>> = Memo(),
  rest_sums: Memo<(Score, Rest), Distribution<i128>> = Memo(),
}

// A run is cut off if one die would explode more than `limit` times.
pub fn Roller.new(custom_dice: [List<Int>], limit: Size, max_states: MaxStates) -> Roller {
  Roller { custom_dice, limit, max_states }
}

// Nothing may be forgotten while a Hand is waiting, since its throws have to be remembered.
pub fn Roller.checkpoint(edit self, fate: Fate) {
  @throws.checkpoint(fate)
  @rolls.checkpoint(fate)
  @rest_pools.checkpoint(fate)
  @rest_sums.checkpoint(fate)
}

// Though the dice wait, a mistake in a throw is found now. So is a throw that's always cut off,
// since then no run reaches a mistake after it.
pub fn Roller.pick_up(edit self, count: Size, kind: Kind, changes: [Step]) -> Distribution<Hand> {
  if count == 0 { return certain(Hand(Pool([]))) }
  var throw = @fresh_throw(kind)
  for step in changes { throw = @with_change(throw, step) }
  if @is_always_cut_off(throw) { return all_cut_off() }
  certain(Hand { lots: [:on_table(Pool([])), :waiting(throw, count)] })
}

// Unless the request needs the dice, the result may be their total.
pub fn Roller.roll(edit self, request: Request) -> Distribution<Value> {
  Request { hand, steps, need } = request
  if hand.lots is [:on_table(pool)] { return @apply(certain(Value.pool(pool)), steps, need) }

  if @rolls.get(request) is some(known) { return known }
  values = @roll_afresh(request)
  @rolls.add(request, values)
  values
}

fn Roller.roll_afresh(edit self, request: Request) -> Distribution<Value> {
  Request { hand, steps, need } = request
  var stages = Stages { left: steps, need }
  stage = stages.with_roll()

  // With no dice on the table, the rest is the whole roll, which is remembered anyway.
  fate: Fate = if hand.table().dice.is_empty() { :forget } else { :keep }
  values = @carry_out(@plan(hand.lots, stage.steps, stage.need), stage.need, fate)
  @apply(values, stages.left, need)
}

// Applies steps to dice that have already been rolled.
pub fn Roller.apply(
  edit self,
  take values: Distribution<Value>,
  steps: [Step],
  need: Need,
) -> Distribution<Value> {
  var stages = Stages { left: steps, need }
  while stages.next() is some(stage) {
    values =
      values.then(@max_states, value => @carry_out(@plan_stage(value, stage), stage.need, :keep))
  }

  values
}

// Takes one value through the stages until there's something to roll. Returns the plan for that,
// and the steps that come after it. Values that agree in both have the same chances.
pub fn Roller.first_plan(
  edit self,
  take value: Value,
  steps: [Step],
  need: Need,
) -> (Plan, List<Step>) {
  var stages = Stages { left: steps, need }, plan = Plan.known(value)
  while plan is :known(so_far) and stages.next() is some(stage) {
    plan = @plan_stage(so_far, stage)
  }

  (plan, stages.left)
}

fn Step.amount(self) -> Size { value.to_amount(@argument, 0, @at) }

fn Step.matches(self, test: Comparison, face: Int) -> Bool {
  operators.holds(test, face, @argument)
}
