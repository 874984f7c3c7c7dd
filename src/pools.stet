// Rolls pools of dice, and applies steps such as `keep highest 3` to them.
import ./dice { Die, Kind }
import ./distribution { Distribution, all_cut_off, certain, uniform }
import ./mistake { Mistake }
import ./operators
import ./syntax { Action, Change, Comparison }
import ./value { Value }

// A step whose argument is known.
pub data Step { at: Size, action: Action, argument: Int }

// A roll of fresh dice, and the steps that follow it.
pub data Request { at: Size, count: Size, kind: Kind, steps: List<Step>, needs_dice: Bool }

pub type Roller { custom_dice: List<List<Int>>, limit: Size }

// A run is cut off if one die would explode more than `limit` times.
pub fn Roller.new(custom_dice: [List<Int>], limit: Size) -> Roller { Roller { custom_dice, limit } }

// Unless the request needs the dice, the result may be their total.
pub fn Roller.roll(edit self, request: Request) -> Distribution<Value> {
  die = @fresh_die(request.kind)
  if request.steps.is_empty() and not request.needs_dice {
    return sum_of(request.count, die.map(each => each.face), request.at)
      .map(sum => Value.number(sum))
  }

  var pools = certain(List<Die>())
  for _ in 0..request.count { pools = with_another(pools, die) }
  @apply(pools.map(pool => Value.pool(pool)), request.steps)
}

pub fn Roller.apply(
  edit self,
  take values: Distribution<Value>,
  steps: [Step],
) -> Distribution<Value> {
  for step in steps {
    values = values.then(value => @apply_step(value.to_pool(step.at), step))
  }

  values
}

fn Roller.apply_step(edit self, pool: [Die], step: Step) -> Distribution<Value> {
  match step.action {
    :keep(end) => certain(Value.pool(dice.divide(pool, end, step.amount()).0))
    :drop(end) => certain(Value.pool(dice.divide(pool, end, step.amount()).1))
    :count(test) => certain(Value.number(pool.count(die => step.matches(test, die.face))))
    :reroll_from(end) => {
      (chosen, rest) = dice.divide(pool, end, step.amount())
      replacing(chosen, rest, die => @rolled_again(die, step))
    }
    :each_die(change) => replacing(pool, [], die => @changed(die, change, step))
  }
}

fn Step.amount(self) -> Size { value.to_amount(@argument, 0, @at) }

fn Step.matches(self, test: Comparison, face: Int) -> Bool {
  operators.holds(test, face, @argument)
}

// Returns the pools that hold `others`, and a replacement for each of `chosen`.
fn replacing<E>(
  chosen: [Die],
  others: [Die],
  replacement: fn(Die) -> Distribution<Die> fails E,
) -> Distribution<Value> {
  var pools = certain(copy others)
  for die in chosen { pools = with_another(pools, replacement(die)) }
  pools.map(pool => Value.pool(pool))
}

fn Roller.changed(self, die: Die, change: Change, step: Step) -> Distribution<Die> {
  match change {
    :reroll(test) => if step.matches(test, die.face) {
      @rolled_again(die, step)
    } else {
      certain(die)
    }
    :explode(test) => @exploded(die, test, step)
    :explode_on_top => {
      top = @faces(die.kind).last() else return certain(die)
      @exploded(die, :equal, Step { ..step, argument: top })
    }
  }
}

// An exploding die is rolled again for as long as it matches, and its rolls add up to one face.
fn Roller.exploded(self, die: Die, test: Comparison, step: Step) -> Distribution<Die> {
  if not step.matches(test, die.face) { return certain(die) }
  again = @rolled_again(die, step)

  // What the further rolls add, when there may be no more of them, then one, and so on.
  var further = all_cut_off<Int>()
  for _ in 0..@limit {
    further = again.then(next => {
      if not step.matches(test, next.face) { return certain(next.face) }
      further.map(more => operators.calculate(:add, next.face, more, step.at))
    })
  }

  further.map(more => Die { ..die, face: operators.calculate(:add, die.face, more, step.at) })
}

fn Roller.rolled_again(self, die: Die, step: Step) -> Distribution<Die> {
  if die.kind is :plain {
    fail Mistake { at: step.at, message: "this can reach a plain number, which has no die to roll" }
  }

  @fresh_die(die.kind)
}

fn Roller.fresh_die(self, kind: Kind) -> Distribution<Die> {
  uniform(@faces(kind).map(face => Die { face, kind }))
}

// From the lowest to the highest.
fn Roller.faces(self, kind: Kind) -> List<Int> {
  match kind {
    :sided(sides) => List.filled_by(sides, index => index + 1)
    :custom(index) => @custom_dice[index]
    :plain => []
  }
}

fn with_another(pools: Distribution<List<Die>>, die: Distribution<Die>) -> Distribution<List<Die>> {
  pools.then(pool => die.map(rolled => dice.in_order(pool + [rolled])))
}

fn sum_of(count: Size, each: Distribution<Int>, at: Size) -> Distribution<Int> {
  var sums = certain(0)
  for _ in 0..count {
    sums = sums.then(sum => each.map(number => operators.calculate(:add, sum, number, at)))
  }

  sums
}
