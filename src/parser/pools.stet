// Rolls, and the steps that follow a pool.
part of parser

// Reads `4d6 reroll 1 keep highest 3`, or else just a roll or an atom.
fn Parser.pool(edit self) -> Expression {
  var pool = @roll()
  while @step() is some(step) {
    refuse_own_name(pool, step)
    pool = @with_step(pool, step)
  }

  pool
}

// `p keep highest(p)` looks like a call of `highest`, but would keep as many dice as p's total.
fn refuse_own_name(pool: Expression, step: Step) {
  if not step.action.takes_dice() { return }
  :variable(slot, name) = step.argument.form else return
  start = if pool.form is :steps(first, _) { first } else { pool }
  if start.form is :variable(own_slot, _) and own_slot == slot {
    fail Mistake {
      at: step.argument.at,
      message: "`{name}` would be how many dice to take, so leave it out, or write `total({name})` if you mean that"
        + step.action.advice(name),
    }
  }
}

// All of a pool's steps go in one list, so that they can be worked out together with its roll.
fn Parser.with_step(edit self, take pool: Expression, take step: Step) -> Expression {
  if edit pool.form is :steps(_, steps) {
    steps.push(step)
    return pool
  }

  @node(pool.at, :steps(pool, [step]))
}

// Reads `3d6`, `d6`, `n d6`, `2d(n + 1)` or `4d[-1, 0, 1]`, or else just an atom.
fn Parser.roll(edit self) -> Expression {
  at = @next().at
  count = if @next().text == "d" { @number_at(at, 1) } else { @atom() }
  if not @eat("d") { return count }
  faces: Faces = if @next().text == "[" { :custom(@custom_die()) } else { :numbered(@atom()) }
  @node(at, :roll(Roll { count, faces }))
}

fn Parser.custom_die(edit self) -> Size {
  @demand("[")
  var faces = List<Int>()
  while faces.is_empty() or @eat(",") { faces.push(@whole_number("a number for a face")) }

  @demand("]")
  faces.sort()
  @custom_dice.write(faces)
}

fn Parser.step(edit self) -> Step? {
  (at, start) = (@next().at, @position)
  (action, argument): (Action, Expression) = if @eat("keep") {
    (:keep(@end()), @amount_or_one())
  } else if @eat("drop") {
    (:drop(@end()), @amount_or_one())
  } else if @eat("count") {
    (:count(@comparison()), @face())
  } else if @eat("reroll") {
    @reroll()
  } else if @eat("explode") {
    @explode(at)
  } else {
    return none
  }

  // A number of dice follows the step's two words. An expression starts inside any brackets that
  // are around the whole of it, and so `(2)d6` starts at its bracket, but `(2d6)` doesn't.
  looks_like_call =
    action.takes_dice() and @tokens[start + 2].text == "(" and argument.at > @tokens[start + 2].at
  Step { at, action, argument, looks_like_call }
}

fn Parser.reroll(edit self) -> (Action, Expression) {
  if @next().text is "highest" | "lowest" { return (:reroll_from(@end()), @amount_or_one()) }
  (:each_die(:reroll(@comparison())), @face())
}

// A test needs `on`, so that `d6 explode >= 8` asks about the result.
fn Parser.explode(edit self, at: Size) -> (Action, Expression) {
  if not @eat("on") { return (:each_die(:explode_on_top), @number_at(at, 0)) }
  (:each_die(:explode(@comparison())), @face())
}

fn Parser.end(edit self) -> End {
  end = End.from_name(@next().text) else fail @expected("`highest` or `lowest`")
  @position += 1
  end
}

// In `2d20 keep highest - 1`, the minus is a subtraction, so an amount can't begin with one.
fn Parser.amount_or_one(edit self) -> Expression {
  if @is_at_roll() { @roll() } else { @number_at(@next().at, 1) }
}

fn Parser.is_at_roll(self) -> Bool {
  @next().kind is :number(_) | :name or @next().text is "(" | "[" | "d" | "highest" | "lowest"
}

// `count 6` is short for `count == 6`.
fn Parser.comparison(edit self) -> Comparison {
  comparison = comparison_named(@next().text) else return :equal
  @position += 1
  comparison
}

fn Parser.face(edit self) -> Expression {
  at = @next().at
  if @eat("-") { @node(at, :unary(:negative, @roll())) } else { @roll() }
}

fn Parser.number_at(edit self, at: Size, number: Int) -> Expression {
  @node(at, :constant(:number(number)))
}
