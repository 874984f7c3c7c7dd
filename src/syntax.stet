// A script as the parser leaves it. Each `at` is the byte offset to blame for a mistake.
import ./dice { End }
import ./value { Value }

pub data Script {
  parts: List<Part>,
  variable_count: Size,
  words: List<Text>,
  custom_dice: List<List<Int>>,  // The faces of each, by its rank.
  procedures: List<Procedure>,
}

pub type Part = statement(Statement) | question(Question) | compare(sides: List<Question>, Range?)

pub data Question { title: Text, subject: Expression, assumption: Expression? }

// The values after `for`. While a side is worked out, one of them is in `slot`.
pub data Range { name: Text, slot: Slot, values: List<Int> }

// A variable's position in a state.
pub type Slot = Size

// The first slot holds what a procedure has returned, and its parameters come next.
pub const result_slot = 0

pub fn parameter_slot(position: Size) -> Slot { position + 1 }

// A procedure sees only its own variables, and calls only the procedures before it.
pub data Procedure {
  at: Size,
  name: Text,
  parameter_count: Size,
  variable_count: Size,
  body: Block,
}

pub type Statement =
  | assign(Slot, Expression)
  | branch(condition: Expression, when_yes: Block, when_no: Block)
  | loop_while(condition: Expression, body: Block)
  | repeat(times: Expression, body: Block)
  | give_back(Expression)

// A statement's place is that of its value, its condition or its count.
pub fn Statement.at(self) -> Size {
  match self {
    :assign(_, first)
      | :branch(first, _, _)
      | :loop_while(first, _)
      | :repeat(first, _)
      | :give_back(first) => first.at
  }
}

pub type Block = List<Statement>

// No two expressions of a script have the same `id`.
pub data Expression { id: Size, at: Size, form: Form }

pub type Form =
  | constant(Value)
  | variable(Slot, Text)
  | call(procedure: Size, arguments: List<Expression>)
  | roll(Roll)
  | gather(List<Expression>)  // One pool, of all these dice and numbers.
  | steps(Expression, List<Step>)
  | unary(Unary, Expression)
  | chain(Expression, List<Link>)  // Operators of one precedence, applied from the left.

// Whether it's sure to have just one value in each state, since it rolls and calls nothing.
pub fn Expression.is_fixed(self) -> Bool {
  match @form {
    :constant(_) | :variable(_, _) => true
    :call(_, _) | :roll(_) => false
    :gather(items) => items.all(item => item.is_fixed())
    :steps(pool, steps) =>
      pool.is_fixed() and steps.all(step => not step.action.rolls() and step.argument.is_fixed())
    :unary(_, operand) => operand.is_fixed()
    :chain(first, links) => first.is_fixed() and links.all(link => link.operand.is_fixed())
  }
}

pub data Roll { count: Expression, faces: Faces }

pub type Faces = numbered(sides: Expression) | custom(Size)

// The argument is a number of dice, or the face that's compared with. A step `looks_like_call` if
// its number of dice is just a pair of round brackets, as in `reroll lowest(p)`.
pub data Step { at: Size, action: Action, argument: Expression, looks_like_call: Bool = false }

pub type Action = keep(End) | drop(End) | count(Comparison) | reroll_from(End) | each_die(Change)

pub fn Action.takes_dice(self) -> Bool { self is :keep(_) | :drop(_) | :reroll_from(_) }

pub fn Action.rolls(self) -> Bool { self is :reroll_from(_) | :each_die(_) }

// What to add to a mistake's message, if a pool is given as the number of dice to take.
pub fn Action.advice(self, pool: Str) -> Text {
  :reroll_from(end) = self else return ""
  ". To reroll the dice that match its {end.name} face, write `reroll == {end.name}({pool})`"
}

// What may happen to a die because of its own face. `explode_on_top` ignores its argument.
pub type Change = reroll(Comparison) | explode(Comparison) | explode_on_top

pub data Link { at: Size, operator: Operator, operand: Expression }

pub type Operator = both | either | compare(Comparison) | arithmetic(Arithmetic)

pub table Comparison | symbol: Str {
  equal              | "=="
  unequal            | "!="
  less               | "<"
  at_most            | "<="
  greater            | ">"
  at_least           | ">="
}

pub type Arithmetic = add | subtract | multiply | divide | remainder | min | max

pub table Unary | needs_dice: Bool {
  opposite      | false
  negative      | false
  absolute      | false
  total         | false
  size          | true
  only_face     | true
}
