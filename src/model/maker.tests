// Makes up small scripts that have no mistakes. Every scope has the numbers a0 and a1 and the pools
// p0 and p1.
import random
import ./scripts { Action, Form, Line, Operator, Sample, Section, Shape, Side, Term }

type Maker { rng: random.Rng, is_in_procedure: Bool }

pub fn made_up(edit rng: random.Rng) -> Sample {
  var maker = Maker { rng, is_in_procedure: true }
  var procedure: List<Line> = [:set("a1", constant(0)), :set("p1", term(:saved("p0")))]
  procedure += maker.lines(1) + [Line.give_back(maker.pool(1))]

  maker.is_in_procedure = false
  var sections = List.filled_by(2, _ => maker.section())
  sections[0].lines = [
    Line.set("a0", constant(1)),
    :set("a1", maker.roll(0)),
    :set("p0", maker.roll(0)),
    :set("p1", term(:roll(constant(1), :d2))),
  ] + sections[0].lines
  rng = maker.rng
  Sample { procedure, sections }
}

fn term(take form: Form) -> Term { Term { form } }

fn constant(number: Int) -> Term {
  term(if number < 0 { :negative(term(:number(-number))) } else { :number(number) })
}

fn Maker.below(edit self, count: Int) -> Size { Size(@rng.below(count)) }

fn Maker.one_of<T: Copy>(edit self, choices: [T]) -> T { choices[@below(choices.size)] }

fn Maker.comparison(edit self) -> Operator {
  @one_of(Operator.all.filter(operator => operator.binding is :comparison))
}

fn Maker.name(edit self, letter: Str) -> Text { "{letter}{@below(2)}" }

fn Maker.section(edit self) -> Section {
  Section {
    lines: @lines(2),
    subject: @number(3),
    assumption: if @below(2) == 0 { @check(2) } else { none },
  }
}

fn Maker.lines(edit self, depth: Int) -> List<Line> { List.filled_by(@below(4), _ => @line(depth)) }

fn Maker.line(edit self, depth: Int) -> Line {
  match @below(if depth > 0 { 8 } else { 4 }) {
    0 | 1 => :set(@name("a"), @number(2))
    2 if @is_in_procedure => :give_back(@pool(1))
    2 | 3 => :set(@name("p"), @pool(2))
    4 | 5 => :branch(@check(2), @lines(depth - 1), @lines(depth - 1))
    6 => :loop_while(@check(1), @lines(depth - 1))
    else => :repeat(@amount(1), @lines(depth - 1))
  }
}

fn Maker.check(edit self, depth: Int) -> Term {
  term(match @below(if depth > 0 { 6 } else { 3 }) {
    3 | 4 => :binary(@check(depth - 1), @one_of([Operator.both, :either]), @check(depth - 1))
    5 => :opposite(@check(depth - 1))
    else => :binary(@number(1), @comparison(), @number(0))
  })
}

// A small number that isn't negative.
fn Maker.amount(edit self, depth: Int) -> Term {
  if depth == 0 or @below(3) > 0 { return constant(@below(4)) }
  term(:binary(@number(depth), :modulo, constant(3)))
}

fn Maker.number(edit self, depth: Int) -> Term {
  term(match if depth > 0 { 1 + @below(13) } else { @below(2) } {
    0 => return constant(@below(5) - 1)
    1 => :saved(@name("a"))
    2..=5 => return @pool(depth - 1)
    6 => :builtin(:size, [@pool(depth - 1)])
    7 => :step(@pool(depth - 1), :count(@comparison()), @number(depth - 1))
    8..=10 =>
      :binary(@number(depth - 1), @one_of([Operator.plus, :minus, :times]), @number(depth - 1))
    11 => :binary(
      @number(depth - 1),
      @one_of([Operator.divided, :modulo]),
      constant(@one_of([2, 3, -2])),
    )
    12 => :negative(@number(depth - 1))
    else => :builtin(:max, [@number(depth - 1), @number(depth - 1)])
  })
}

fn Maker.roll(edit self, depth: Int) -> Term { term(:roll(@amount(depth), @one_of(Shape.all))) }

fn Maker.pool(edit self, depth: Int) -> Term {
  term(match @below(if depth > 0 { 11 } else { 2 }) {
    0 => :saved(@name("p"))
    1 => return @roll(depth)
    2 => :joined([@pool(depth - 1), @pool(depth - 1)])
    3..=5 => {
      side = @one_of(Side.all)
      :step(
        @pool(depth - 1),
        @one_of([Action.keep(side), :drop(side), :reroll_side(side)]),
        @amount(depth),
      )
    }
    6 => :step(@pool(depth - 1), :reroll(@comparison()), @number(depth - 1))
    7 => :step(@pool(depth - 1), :explode, constant(0))
    8 => :step(@pool(depth - 1), :explode_on(@comparison()), @number(depth - 1))
    _ if @is_in_procedure => :saved(@name("p"))
    else => :call([@number(depth - 1), @pool(depth - 1)])
  })
}
