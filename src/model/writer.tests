// Writes a script out. It seldom uses a bracket that isn't needed, so the parser has to know which
// operator binds tighter.
import random
import ../parser
import ./maker
import ./scripts { Action, Binding, Form, Line, Sample, Term }

// `rng` chooses among the ways to write the same thing.
type Writer { rng: random.Rng, text: Text = "" }

pub fn written(sample: Sample, seed: u64) -> Text {
  var writer = Writer { rng: random.new(seed) }
  writer.add("define f(a0, p0)")
  writer.block(sample.procedure)
  for section in sample.sections {
    for line in section.lines {
      writer.add("\n")
      writer.line(line)
    }

    writer.add("\nshow ")
    writer.term(section.subject)
    if section.assumption is some(check) {
      writer.add(" given ")
      writer.term(check)
    }
  }

  writer.text
}

fn Writer.add(edit self, text: Str) { @text.add(text) }

fn Writer.block(edit self, lines: [Line]) {
  @add(" \{ ")
  for at, line in lines {
    if at > 0 { @add("; ") }
    @line(line)
  }

  @add(" }")
}

fn Writer.line(edit self, line: Line) {
  match line {
    :set(name, term) => @after("{name} = ", term)
    :branch(check, yes, no) => {
      @after("if ", check)
      @block(yes)
      @add(" else")
      @block(no)
    }
    :loop_while(check, body) => {
      @after("while ", check)
      @block(body)
    }
    :repeat(times, body) => {
      @after("repeat ", times)
      @block(body)
    }
    :give_back(term) => @after("return ", term)
  }
}

fn binding(form: Form) -> Binding {
  match form {
    :binary(_, operator, _) => operator.binding
    :opposite(_) => :opposite
    :negative(_) => :negative
    :step(_, _, _) => :step
    :roll(_, _) => :roll
    :number(_) | :saved(_) | :builtin(_, _) | :call(_) | :joined(_) => :atom
  }
}

fn Writer.after(edit self, text: Str, term: Term, loosest: Binding = :either) {
  @add(text)
  @term(term, loosest)
}

// Brackets the term if it binds more loosely than `loosest`.
fn Writer.term(edit self, term: Term, loosest: Binding = :either) {
  is_bracketed = Int(binding(term.form)) < Int(loosest) or @rng.below(12) == 0
  if is_bracketed { @add("(") }
  match term.form {
    :number(number) => @add("{number}")
    :saved(name) => @add(name)
    :binary(left, operator, right) => {
      tighter = Binding.all[Int(operator.binding) + 1]
      @term(left, if operator.binding is :comparison { tighter } else { operator.binding })
      @after(" {operator.text} ", right, tighter)
    }
    :opposite(inner) => @after("not ", inner, :opposite)
    :negative(inner) => @after("-", inner, :negative)
    :builtin(builtin, arguments) => @list("{builtin.name}(", arguments, ")")
    :call(arguments) => @list("f(", arguments, ")")
    :joined(items) => @list("[", items, "]")
    :roll(count, shape) => {
      @term(count, :atom)
      @add(if shape is :lopsided { " d[1, -1, -1]" } else { " {shape.name}" })
    }
    :step(pool, action, number) => {
      @term(pool, :step)
      @step(action, number)
    }
  }

  if is_bracketed { @add(")") }
}

fn Writer.step(edit self, action: Action, number: Term) {
  match action {
    :keep(side) => @after(" keep {side.name} ", number, :roll)
    :drop(side) => @after(" drop {side.name} ", number, :roll)
    :reroll_side(side) => @after(" reroll {side.name} ", number, :roll)
    :reroll(test) => @after(" reroll {test.text} ", number, :roll)
    :explode => @add(" explode")
    :explode_on(test) => @after(" explode on {test.text} ", number, :roll)
    :count(test) => @after(" count {test.text} ", number, :roll)
  }
}

fn Writer.list(edit self, open: Str, items: [Term], close: Str) {
  @add(open)
  for at, item in items {
    @after(if at > 0 { ", " } else { "" }, item)
  }

  @add(close)
}

test "a made-up script always parses" (seed: u64) {
  var rng = random.new(seed)
  expect parser.parse(written(maker.made_up(edit rng), seed)) succeeds
}
