// Writes a script out. It seldom uses a bracket that isn't needed, so the parser has to know which
// operator binds tighter.
import random
import ../parser
import ./maker
import ./scripts { Action, Binding, Form, Line, Operator, Sample, Shape, Term }

// `rng` chooses among the ways to write the same thing.
type Writer { rng: random.Rng, text: Text = "" }

// Fills in the sample's source, and where each of its terms is.
pub fn written(take sample: Sample, seed: u64) -> Sample {
  var writer = Writer { rng: random.new(seed) }
  for at, edit procedure in sample.procedures {
    writer.add("\ndefine ")
    procedure.name_at = writer.text.size
    writer.add("f{at}(a0, p0)")
    writer.block(edit procedure.body)
  }

  for edit section in sample.sections {
    writer.lines(edit section.lines)
    writer.after("\nshow ", edit section.subject)
    if edit section.assumption is some(check) { writer.after(" given ", edit check) }
  }

  writer.lines(edit sample.rest)
  sample.source = writer.text
  sample
}

fn Writer.add(edit self, text: Str) { @text.add(text) }

fn Writer.is_brief(edit self) -> Bool { @rng.below(2) == 0 }

fn Writer.lines(edit self, edit lines: [Line]) {
  for edit line in lines {
    @add("\n")
    @line(edit line)
  }
}

fn Writer.block(edit self, edit lines: [Line]) {
  @add(" \{ ")
  for at, edit line in lines {
    if at > 0 { @add("; ") }
    @line(edit line)
  }

  @add(" }")
}

fn Writer.line(edit self, edit line: Line) {
  match edit line {
    :set(name, term) => @assignment(name, edit term)
    :branch(check, yes, no) => {
      @after("if ", edit check)
      @block(edit yes)
      if no.is_empty() and @is_brief() { return }
      @add(" else ")
      if no is [:branch(_, _, _)] { @line(edit no[0]) } else { @block(edit no) }
    }
    :loop_while(check, body) => {
      @after("while ", edit check)
      @block(edit body)
    }
    :repeat(times, body) => {
      @after("repeat ", edit times)
      @block(edit body)
    }
    :give_back(term) => @after("return ", edit term)
  }
}

fn Writer.assignment(edit self, name: Str, edit term: Term) {
  if edit term.form is :binary(left, operator, right)
      and operator.binding is :sum
      and left.form == :saved(name) {
    left.sign = @text.size
    term.sign = @text.size + name.size + 1
    return @after("{name} {operator.text}= ", edit right)
  }

  @after("{name} = ", edit term)
}

fn binding(form: Form) -> Binding {
  match form {
    :binary(_, operator, _) => operator.binding
    :opposite(_) => :opposite
    :negative(_) => :negative
    :step(_, _, _) => :step
    :roll(_, _) => :roll
    :number(_) | :truth(_) | :word(_) | :saved(_) | :builtin(_, _) | :call(_, _) | :joined(_) =>
      :atom
  }
}

fn Writer.after(edit self, text: Str, edit term: Term, loosest: Binding = :either) {
  @add(text)
  @term(edit term, loosest)
}

// Brackets the term if it binds more loosely than `loosest`.
fn Writer.term(edit self, edit term: Term, loosest: Binding = :either) {
  if Int(binding(term.form)) < Int(loosest) or @rng.below(12) == 0 { term.is_bracketed = true }
  if term.is_bracketed { @add("(") }
  term.start = @text.size
  term.sign = @text.size
  match edit term.form {
    :number(number) => @add("{number}")
    :truth(truth) => @add(if truth { "yes" } else { "no" })
    :word(word) => @add("\"{word}\"")
    :saved(name) => @add(name)
    :binary(left, operator, right) => {
      tighter = Binding.all[Int(operator.binding) + 1]
      @term(edit left, if operator.binding is :comparison { tighter } else { operator.binding })
      term.sign = @text.size + 1
      @after(" {operator.text} ", edit right, tighter)
    }
    :opposite(inner) => @after("not ", edit inner, :opposite)
    :negative(inner) => @after("-", edit inner, :negative)
    :builtin(builtin, arguments) => @list("{builtin.name}(", edit arguments, ")")
    :call(procedure, arguments) => @list("f{procedure}(", edit arguments, ")")
    :joined(items) => @list("[", edit items, "]")
    :roll(count, shape) => @roll(edit count, edit shape)
    :step(pool, action, number) => {
      @term(edit pool, :step)
      term.sign = @text.size + 1
      @step(action, edit number)
    }
  }

  if term.is_bracketed { @add(")") }
}

fn Writer.roll(edit self, edit count: Term, edit shape: Shape) {
  if count.form is not :number(1) or not @is_brief() { @term(edit count, :atom) }
  if count.form is not :number(_) { @add(" ") }
  match edit shape {
    :own(faces) => @add(faces.text)
    :numbered(sides) => {
      is_plain = sides.form is :number(_)
      @after(if is_plain { "d" } else { "d(" }, edit sides)
      if not is_plain { @add(")") }
    }
  }
}

fn Writer.step(edit self, action: Action, edit number: Term) {
  match action {
    :keep(side) => @amount(" keep {side.name}", edit number)
    :drop(side) => @amount(" drop {side.name}", edit number)
    :reroll_side(side) => @amount(" reroll {side.name}", edit number)
    :reroll(test) => @face(" reroll", test, edit number)
    :explode => @add(" explode")
    :explode_on(test) => @face(" explode on", test, edit number)
    :count(test) => @face(" count", test, edit number)
  }
}

fn Writer.amount(edit self, words: Str, edit amount: Term) {
  @add(words)
  if amount.form is not :number(1) or not @is_brief() { @after(" ", edit amount, :roll) }
}

fn Writer.face(edit self, words: Str, test: Operator, edit face: Term) {
  @add(words)
  if test is not :equal or face.form is not :number(_) or not @is_brief() { @add(" {test.text}") }
  is_negative_number = face.form is :negative(inner) and inner.form is :number(_)
  @after(" ", edit face, if is_negative_number { :negative } else { :roll })
}

fn Writer.list(edit self, open: Str, edit items: [Term], close: Str) {
  @add(open)
  for at, edit item in items {
    @after(if at > 0 { ", " } else { "" }, edit item)
  }

  @add(close)
}

test "a made-up script always parses" (seed: u64, mood: maker.Mood) {
  var rng = random.new(seed)
  expect parser.parse(written(maker.made_up(edit rng, mood), seed).source) succeeds
}
