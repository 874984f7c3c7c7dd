// The scripts that tests make up. These types are separate from the parser's, so that the model
// shares nothing with the code that it checks.

// From the loosest to the tightest.
pub type Binding =
  | either
  | both
  | opposite
  | comparison
  | sum
  | product
  | negative
  | step
  | roll
  | atom

pub table Operator | text: Str | binding: Binding {
  either           | "or"      | :either
  both             | "and"     | :both
  equal            | "=="      | :comparison
  unequal          | "!="      | :comparison
  less             | "<"       | :comparison
  at_most          | "<="      | :comparison
  greater          | ">"       | :comparison
  at_least         | ">="      | :comparison
  plus             | "+"       | :sum
  minus            | "-"       | :sum
  times            | "*"       | :product
  divided          | "/"       | :product
  modulo           | "%"       | :product
}

pub type Side = highest | lowest

pub type Shape = numbered(sides: Term) | own(OwnFaces)

pub table OwnFaces | text: Str {
  lopsided         | "d[1, -1, -1]"
  coin             | "d[2, 1]"
  lucky            | "d[1, 4]"
  huge             | "d[5000000000000000000, 1, -5000000000000000000]"
}

pub type Builtin = min | max | abs | total | size | highest | lowest

// The writer fills in where a term starts, and where its operator, step or name is. It may put
// round brackets on more terms.
pub data Term { form: Form, is_bracketed: Bool = false, start: Size = 0, sign: Size = 0 }

pub type Form =
  | number(Int)  // This isn't negative.
  | truth(Bool)
  | word(Text)
  | saved(Text)
  | binary(Term, Operator, Term)
  | opposite(Term)
  | negative(Term)
  | builtin(Builtin, List<Term>)
  | call(procedure: Size, List<Term>)
  | roll(Term, Shape)
  | joined(List<Term>)
  | step(Term, Action, Term)

// Each operator here is a comparison. `explode` ignores its step's number.
pub type Action =
  | keep(Side)
  | drop(Side)
  | reroll_side(Side)
  | reroll(Operator)
  | explode
  | explode_on(Operator)
  | count(Operator)

pub type Line =
  | set(Text, Term)
  | branch(Term, List<Line>, List<Line>)
  | loop_while(Term, List<Line>)
  | repeat(Term, List<Line>)
  | give_back(Term)

// Some lines, and then a question.
pub data Section { lines: List<Line>, subject: Term, assumption: Term? }

// Each procedure takes a0 and p0.
pub data Procedure { body: List<Line>, name_at: Size = 0 }

// `rest` comes after the last question, so all that matters is whether it has a mistake.
pub data Sample {
  procedures: List<Procedure>,
  sections: List<Section>,
  rest: List<Line>,
  source: Text = "",
}
