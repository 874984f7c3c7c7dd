// Rolls pools of dice, and applies steps such as `keep highest 3` to them.
import ./dice { Die, Kind, Pool, Span }
import ./distribution { Distribution, all_cut_off, certain, uniform }
import ./mistake { Mistake }
import ./operators
import ./sums
import ./syntax { Action, Change, Comparison }
import ./value { Value }

// A step whose argument is known.
pub data Step { at: Size, action: Action, argument: Int }

// A roll of fresh dice, and the steps that follow it.
pub data Request { count: Size, kind: Kind, steps: List<Step>, needs_dice: Bool }

pub type Roller {
  custom_dice: List<List<Int>>,
  limit: Size,

  // What's remembered of a roll is its chances, so rolling it again is still a new roll.
  rolls: Map<Request, Distribution<Value>> = Map(),
}

// A run is cut off if one die would explode more than `limit` times.
pub fn Roller.new(custom_dice: [List<Int>], limit: Size) -> Roller { Roller { custom_dice, limit } }

// Unless the request needs the dice, the result may be their total.
pub fn Roller.roll(edit self, request: Request) -> Distribution<Value> {
  if @rolls.get(request) is some(known) { return known }
  values = @work_out(request)
  @rolls[request] = values
  values
}

// The usual order of steps is to change each die, then to keep some, and then to count them. As
// far as the steps follow it, they're done without listing the pools.
fn Roller.work_out(self, request: Request) -> Distribution<Value> {
  Request { count, needs_dice, .. } = request
  var die = @fresh_die(request.kind)
  var kept = Span { start: 0, end: count }
  var steps = request.steps[..]
  while steps.first() is some(step) and step.action is :each_die(change) {
    if count > 0 { die = die.then(each => @changed(each, change, step)) }
    steps = steps[1..]
  }

  // If every run has been cut off, none reaches a mistake in a later step.
  if die.weights.is_empty() { return all_cut_off() }

  while steps.first() is some(step) and step.action is :keep(end) | :drop(end) {
    (chosen, rest) = kept.divide(end, step.amount())
    kept = if step.action is :keep(_) { chosen } else { rest }
    steps = steps[1..]
  }

  batches = [sums.Batch { die, count }]
  match steps {
    [] if not needs_dice => numbers(sums.of_kept(batches, kept, each => each.face))
    [step] if step.action is :count(test) =>
      numbers(sums.of_kept(batches, kept, each => Int(step.matches(test, each.face))))
    else => @apply(sums.kept_dice(batches, kept).map(pool => Value.pool(pool)), steps, needs_dice)
  }
}

// Applies steps to dice that have already been rolled.
pub fn Roller.apply(
  self,
  take values: Distribution<Value>,
  steps: [Step],
  needs_dice: Bool,
) -> Distribution<Value> {
  for at, step in steps {
    is_last = at == steps.size - 1
    values =
      values.then(value => @apply_step(value.to_pool(step.at), step, needs_dice or not is_last))
  }

  values
}

fn Roller.apply_step(self, pool: Pool, step: Step, needs_dice: Bool) -> Distribution<Value> {
  match step.action {
    :keep(end) => certain(Value.pool(pool.divide(end, step.amount()).0))
    :drop(end) => certain(Value.pool(pool.divide(end, step.amount()).1))
    :count(test) => certain(Value.number(pool.dice.count(die => step.matches(test, die.face))))
    :reroll_from(end) => {
      (chosen, rest) = pool.divide(end, step.amount())
      together(
        chosen.dice.map(die => @rolled_again(die, step)) + rest.dice.map(die => certain(die)),
        needs_dice,
      )
    }
    :each_die(change) => together(pool.dice.map(die => @changed(die, change, step)), needs_dice)
  }
}

// Returns the pools that some independent dice can make, or just their totals.
fn together(each_die: [Distribution<Die>], needs_dice: Bool) -> Distribution<Value> {
  if not needs_dice {
    var totals = certain<i128>(0)
    for die in each_die { totals = sums.plus(totals, die.map(rolled => rolled.face)) }

    return numbers(totals)
  }

  var pools = certain(Pool([]))
  for die in each_die {
    pools = pools.then(pool => die.map(rolled => pool.plus([rolled])))
  }

  pools.map(pool => Value.pool(pool))
}

fn numbers(totals: Distribution<i128>) -> Distribution<Value> {
  totals.map(total => value.of_total(total))
}

fn Step.amount(self) -> Size { value.to_amount(@argument, 0, @at) }

fn Step.matches(self, test: Comparison, face: Int) -> Bool {
  operators.holds(test, face, @argument)
}

fn Roller.changed(self, die: Die, change: Change, step: Step) -> Distribution<Die> {
  match change {
    :reroll(test) => if step.matches(test, die.face) {
      @rolled_again(die, step)
    } else {
      certain(die)
    }
    :explode(test) => @exploded(die, test, step)
    :explode_on_top => {
      top = @faces(die.kind).last() else return certain(die)
      @exploded(die, :equal, Step { ..step, argument: top })
    }
  }
}

// An exploding die is rolled again for as long as it matches, and its rolls add up to one face.
fn Roller.exploded(self, die: Die, test: Comparison, step: Step) -> Distribution<Die> {
  if not step.matches(test, die.face) { return certain(die) }
  again = @rolled_again(die, step)

  // What the further rolls add, when there may be no more of them, then one, and so on.
  var further = all_cut_off<i128>()
  for _ in 0..@limit {
    further = again.then(next => {
      if not step.matches(test, next.face) { return certain<i128>(next.face) }
      further.map(more => more + next.face)
    })
  }

  further.map(more => Die { ..die, face: value.of_total(more + die.face).to_number(step.at) })
}

fn Roller.rolled_again(self, die: Die, step: Step) -> Distribution<Die> {
  if die.kind is :plain {
    fail Mistake { at: step.at, message: "this can reach a plain number, which has no die to roll" }
  }

  @fresh_die(die.kind)
}

fn Roller.fresh_die(self, kind: Kind) -> Distribution<Die> {
  uniform(@faces(kind).map(face => Die { face, kind }))
}

// From the lowest to the highest.
fn Roller.faces(self, kind: Kind) -> List<Int> {
  match kind {
    :sided(sides) => List.filled_by(sides, index => index + 1)
    :custom(index) => @custom_dice[index]
    :plain => []
  }
}
