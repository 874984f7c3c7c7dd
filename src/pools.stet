// Rolls pools of dice, and applies steps such as `keep highest 3` to them.
import ./dice { Die, Kind }
import ./distribution { Distribution, certain, uniform }
import ./operators
import ./syntax { Action }
import ./value { Value }

// A step whose argument is known.
pub data Step { at: Size, action: Action, argument: Int }

// A roll of fresh dice, and the steps that follow it.
pub data Request { at: Size, count: Size, kind: Kind, steps: List<Step>, needs_dice: Bool }

pub type Roller { custom_dice: List<List<Int>> }

pub fn Roller.new(custom_dice: [List<Int>]) -> Roller { Roller { custom_dice } }

// Unless the request needs the dice, the result may be their total.
pub fn Roller.roll(edit self, request: Request) -> Distribution<Value> {
  die = @fresh_die(request.kind)
  if request.steps.is_empty() and not request.needs_dice {
    return sum_of(request.count, die.map(each => each.face), request.at)
      .map(sum => Value.number(sum))
  }

  var pools = certain(List<Die>())
  for _ in 0..request.count { pools = with_another(pools, die) }
  @apply(pools.map(pool => Value.pool(pool)), request.steps)
}

pub fn Roller.apply(
  edit self,
  take values: Distribution<Value>,
  steps: [Step],
) -> Distribution<Value> {
  for step in steps {
    values = values.then(value => @apply_step(value.to_pool(step.at), step))
  }

  values
}

fn Roller.apply_step(edit self, pool: [Die], step: Step) -> Distribution<Value> {
  match step.action {
    :keep(end) => certain(Value.pool(dice.divide(pool, end, step.amount()).0))
    :drop(end) => certain(Value.pool(dice.divide(pool, end, step.amount()).1))
    :count(test) =>
      certain(Value.number(pool.count(die => operators.holds(test, die.face, step.argument))))
  }
}

fn Step.amount(self) -> Size { value.to_amount(@argument, 0, @at) }

fn Roller.fresh_die(self, kind: Kind) -> Distribution<Die> {
  faces: List<Int> = match kind {
    :sided(sides) => List.filled_by(sides, index => index + 1)
    :custom(index) => @custom_dice[index]
    :plain => panic("a plain number is never rolled")
  }

  uniform(faces.map(face => Die { face, kind }))
}

fn with_another(pools: Distribution<List<Die>>, die: Distribution<Die>) -> Distribution<List<Die>> {
  pools.then(pool => die.map(rolled => dice.in_order(pool + [rolled])))
}

fn sum_of(count: Size, each: Distribution<Int>, at: Size) -> Distribution<Int> {
  var sums = certain(0)
  for _ in 0..count {
    sums = sums.then(sum => each.map(number => operators.calculate(:add, sum, number, at)))
  }

  sums
}
