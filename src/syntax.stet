// A script as the parser leaves it. Each `at` is the byte offset to blame for a mistake.
import ./dice { End }
import ./value { Value }

pub data Script {
  parts: List<Part>,
  variable_count: Size,
  words: List<Text>,
  custom_dice: List<List<Int>>,
  procedures: List<Procedure>,
}

pub type Part = statement(Statement) | question(Question)

pub data Question { title: Text, subject: Expression, assumption: Expression? }

// A variable's position in a state.
pub type Slot = Size

// The first slot holds what a procedure has returned, and its parameters come next.
pub const result_slot = 0

pub fn parameter_slot(position: Size) -> Slot { position + 1 }

// A procedure sees only its own variables, and calls only the procedures before it.
pub data Procedure {
  at: Size,
  name: Text,
  parameter_count: Size,
  variable_count: Size,
  body: Block,
}

pub type Statement =
  | assign(Slot, Expression)
  | branch(condition: Expression, when_yes: Block, when_no: Block)
  | loop_while(condition: Expression, body: Block)
  | repeat(times: Expression, body: Block)
  | give_back(Expression)

pub type Block = List<Statement>

pub data Expression { at: Size, form: Form }

pub type Form =
  | constant(Value)
  | variable(Slot, Text)
  | call(procedure: Size, arguments: List<Expression>)
  | roll(Roll)
  | gather(List<Expression>)  // One pool, of all these dice and numbers.
  | steps(Expression, List<Step>)
  | unary(Unary, Expression)
  | chain(Expression, List<Link>)  // Operators of one precedence, applied from the left.

pub data Roll { count: Expression, faces: Faces }

pub type Faces = numbered(sides: Expression) | custom(Size)

// The argument is a number of dice, or the face that's compared with.
pub data Step { at: Size, action: Action, argument: Expression }

pub type Action = keep(End) | drop(End) | count(Comparison) | reroll_from(End) | each_die(Change)

// What may happen to a die because of its own face. `explode_on_top` ignores its argument.
pub type Change = reroll(Comparison) | explode(Comparison) | explode_on_top

pub data Link { at: Size, operator: Operator, operand: Expression }

pub type Operator = both | either | compare(Comparison) | arithmetic(Arithmetic)

pub table Comparison | symbol: Str {
  equal              | "=="
  unequal            | "!="
  less               | "<"
  at_most            | "<="
  greater            | ">"
  at_least           | ">="
}

pub type Arithmetic = add | subtract | multiply | divide | remainder | min | max

pub table Unary | needs_dice: Bool {
  opposite      | false
  negative      | false
  absolute      | false
  total         | false
  size          | true
  only_face     | true
}
