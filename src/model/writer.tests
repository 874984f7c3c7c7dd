// Writes a script out. It seldom uses a bracket that isn't needed, so the parser has to know which
// operator binds tighter.
import random
import ../parser
import ./maker
import ./scripts { Action, Binding, Form, Line, Operator, Sample, Term }

// `rng` chooses among the ways to write the same thing.
type Writer { rng: random.Rng, text: Text = "" }

pub fn written(sample: Sample, seed: u64) -> Text {
  var writer = Writer { rng: random.new(seed) }
  for at, body in sample.procedures {
    writer.add("\ndefine f{at}(a0, p0)")
    writer.block(body)
  }

  for section in sample.sections {
    for line in section.lines {
      writer.add("\n")
      writer.line(line)
    }

    writer.add("\nshow ")
    writer.term(section.subject)
    if section.assumption is some(check) {
      writer.add(" given ")
      writer.term(check)
    }
  }

  writer.text
}

fn Writer.add(edit self, text: Str) { @text.add(text) }

fn Writer.is_brief(edit self) -> Bool { @rng.below(2) == 0 }

fn Writer.block(edit self, lines: [Line]) {
  @add(" \{ ")
  for at, line in lines {
    if at > 0 { @add("; ") }
    @line(line)
  }

  @add(" }")
}

fn Writer.line(edit self, line: Line) {
  match line {
    :set(name, term) => @after("{name} = ", term)
    :adjust(name, operator, term) => @after("{name} {operator.text}= ", term)
    :branch(check, yes, no) => {
      @after("if ", check)
      @block(yes)
      if no.is_empty() and @is_brief() { return }
      @add(" else ")
      if no is [only] and only is :branch(_, _, _) { @line(only) } else { @block(no) }
    }
    :loop_while(check, body) => {
      @after("while ", check)
      @block(body)
    }
    :repeat(times, body) => {
      @after("repeat ", times)
      @block(body)
    }
    :give_back(term) => @after("return ", term)
  }
}

fn binding(form: Form) -> Binding {
  match form {
    :binary(_, operator, _) => operator.binding
    :opposite(_) => :opposite
    :negative(_) => :negative
    :step(_, _, _) => :step
    :roll(_, _) => :roll
    :number(_) | :truth(_) | :word(_) | :saved(_) | :builtin(_, _) | :call(_, _) | :joined(_) =>
      :atom
  }
}

fn Writer.after(edit self, text: Str, term: Term, loosest: Binding = :either) {
  @add(text)
  @term(term, loosest)
}

// Brackets the term if it binds more loosely than `loosest`.
fn Writer.term(edit self, term: Term, loosest: Binding = :either) {
  is_bracketed = Int(binding(term.form)) < Int(loosest) or @rng.below(12) == 0
  if is_bracketed { @add("(") }
  match term.form {
    :number(number) => @add("{number}")
    :truth(truth) => @add(if truth { "yes" } else { "no" })
    :word(word) => @add("\"{word}\"")
    :saved(name) => @add(name)
    :binary(left, operator, right) => {
      tighter = Binding.all[Int(operator.binding) + 1]
      @term(left, if operator.binding is :comparison { tighter } else { operator.binding })
      @after(" {operator.text} ", right, tighter)
    }
    :opposite(inner) => @after("not ", inner, :opposite)
    :negative(inner) => @after("-", inner, :negative)
    :builtin(builtin, arguments) => @list("{builtin.name}(", arguments, ")")
    :call(procedure, arguments) => @list("f{procedure}(", arguments, ")")
    :joined(items) => @list("[", items, "]")
    :roll(count, shape) => {
      if count.form is not :number(1) or not @is_brief() { @term(count, :atom) }
      if count.form is not :number(_) { @add(" ") }
      match shape {
        :own(faces) => @add(faces.text)
        :numbered(sides) if sides.form is :number(_) => @after("d", sides)
        :numbered(sides) => @list("d(", [sides], ")")
      }
    }
    :step(pool, action, number) => {
      @term(pool, :step)
      @step(action, number)
    }
  }

  if is_bracketed { @add(")") }
}

fn Writer.step(edit self, action: Action, number: Term) {
  match action {
    :keep(side) => @amount(" keep {side.name}", number)
    :drop(side) => @amount(" drop {side.name}", number)
    :reroll_side(side) => @amount(" reroll {side.name}", number)
    :reroll(test) => @face(" reroll", test, number)
    :explode => @add(" explode")
    :explode_on(test) => @face(" explode on", test, number)
    :count(test) => @face(" count", test, number)
  }
}

fn Writer.amount(edit self, words: Str, amount: Term) {
  @add(words)
  if amount.form is not :number(1) or not @is_brief() { @after(" ", amount, :roll) }
}

fn Writer.face(edit self, words: Str, test: Operator, face: Term) {
  @add(words)
  if test is not :equal or face.form is not :number(_) or not @is_brief() { @add(" {test.text}") }
  is_negative_number = face.form is :negative(inner) and inner.form is :number(_)
  @after(" ", face, if is_negative_number { :negative } else { :roll })
}

fn Writer.list(edit self, open: Str, items: [Term], close: Str) {
  @add(open)
  for at, item in items {
    @after(if at > 0 { ", " } else { "" }, item)
  }

  @add(close)
}

test "a made-up script always parses" (seed: u64) {
  var rng = random.new(seed)
  expect parser.parse(written(maker.made_up(edit rng), seed)) succeeds
}
