// A script as the parser leaves it. Each `at` is the byte offset to blame for a mistake.
import ./value { Value }

pub data Script { parts: List<Part>, variable_count: Size, words: List<Text> }

pub type Part = statement(Statement) | question(Question)

pub data Question { title: Text, subject: Expression, assumption: Expression? }

// A variable's position in a state.
pub type Slot = Size

pub type Statement =
  | assign(Slot, Expression)
  | branch(condition: Expression, when_yes: Block, when_no: Block)
  | loop_while(condition: Expression, body: Block)
  | repeat(times: Expression, body: Block)

pub type Block = List<Statement>

pub data Expression { at: Size, form: Form }

pub type Form =
  | constant(Value)
  | variable(Slot, Text)
  | roll(Roll)
  | unary(Unary, Expression)
  | chain(Expression, List<Link>)  // Operators of one precedence, applied from the left.

pub data Roll { count: Expression, sides: Expression }

pub data Link { at: Size, operator: Operator, operand: Expression }

pub type Operator = both | either | compare(Comparison) | arithmetic(Arithmetic)

pub table Comparison | symbol: Str {
  equal              | "=="
  unequal            | "!="
  less               | "<"
  at_most            | "<="
  greater            | ">"
  at_least           | ">="
}

pub type Arithmetic = add | subtract | multiply | divide | remainder | min | max

pub type Unary = opposite | negative | absolute
