// Makes up small scripts that have no mistakes, and writes them out. These types are separate from
// the parser's, so that the model shares nothing with the code that it checks.
import random
import ../parser

pub table Sign | text: Str {
  equal        | "=="
  unequal      | "!="
  less         | "<"
  at_most      | "<="
  greater      | ">"
  at_least     | ">="
}

pub type Side = highest | lowest

// Of two equal faces, the die that's listed later is the higher.
pub type Shape = d2 | d3 | lopsided

// Every scope has the numbers a0 and a1 and the pools p0 and p1.
pub type Number =
  | constant(Int)
  | saved(Size)
  | total(Pool)
  | size(Pool)
  | count(Pool, Sign, Number)
  | plus(Number, Number)
  | minus(Number, Number)
  | larger(Number, Number)
  | modulo_3(Number)

pub type Pool =
  | roll(Number, Shape)
  | saved(Size)
  | joined(Pool, Pool)
  | keep(Pool, Side, Number)
  | drop(Pool, Side, Number)
  | reroll_side(Pool, Side, Number)
  | reroll(Pool, Sign, Number)
  | explode(Pool)
  | explode_on(Pool, Sign, Number)
  | call(Number, Pool)

pub type Check =
  | compare(Number, Sign, Number)
  | both(Check, Check)
  | either(Check, Check)
  | opposite(Check)

pub type Line =
  | set_number(Size, Number)
  | set_pool(Size, Pool)
  | branch(Check, List<Line>, List<Line>)
  | loop_while(Check, List<Line>)
  | repeat(Number, List<Line>)
  | give_back(Pool)

// Some lines, and then a question.
pub data Section { lines: List<Line>, subject: Number, assumption: Check? }

// The procedure takes a0 and p0, and returns a pool.
pub data Sample { procedure: List<Line>, sections: List<Section> }

pub fn made_up(edit rng: random.Rng) -> Sample {
  var maker = Maker { rng, is_in_procedure: true }
  var procedure: List<Line> = [:set_number(1, :constant(0)), :set_pool(1, :saved(0))]
  procedure += maker.lines(1) + [Line.give_back(maker.pool(1))]

  maker.is_in_procedure = false
  var sections = List.filled_by(2, _ => maker.section())
  sections[0].lines = [
    Line.set_number(0, :constant(1)),
    :set_number(1, :total(maker.roll(0))),
    :set_pool(0, maker.roll(0)),
    :set_pool(1, :roll(:constant(1), :d2)),
  ] + sections[0].lines
  rng = maker.rng
  Sample { procedure, sections }
}

type Maker { rng: random.Rng, is_in_procedure: Bool }

fn Maker.below(edit self, count: Int) -> Size { Size(@rng.below(count)) }

fn Maker.sign(edit self) -> Sign { Sign.all[@below(6)] }

fn Maker.side(edit self) -> Side { Side.all[@below(2)] }

fn Maker.section(edit self) -> Section {
  Section {
    lines: @lines(2),
    subject: @number(3),
    assumption: if @below(2) == 0 { @check(1) } else { none },
  }
}

fn Maker.lines(edit self, depth: Int) -> List<Line> { List.filled_by(@below(4), _ => @line(depth)) }

fn Maker.line(edit self, depth: Int) -> Line {
  match @below(if depth > 0 { 8 } else { 4 }) {
    0 | 1 => :set_number(@below(2), @number(2))
    2 if @is_in_procedure => :give_back(@pool(1))
    2 | 3 => :set_pool(@below(2), @pool(2))
    4 | 5 => :branch(@check(1), @lines(depth - 1), @lines(depth - 1))
    6 => :loop_while(@check(1), @lines(depth - 1))
    else => :repeat(@amount(1), @lines(depth - 1))
  }
}

fn Maker.check(edit self, depth: Int) -> Check {
  match @below(if depth > 0 { 6 } else { 3 }) {
    3 => :both(@check(depth - 1), @check(depth - 1))
    4 => :either(@check(depth - 1), @check(depth - 1))
    5 => :opposite(@check(depth - 1))
    else => :compare(@number(1), @sign(), @number(0))
  }
}

// A number that isn't negative.
fn Maker.amount(edit self, depth: Int) -> Number {
  if depth > 0 and @below(3) == 0 { :modulo_3(@number(depth)) } else { :constant(@below(4)) }
}

fn Maker.number(edit self, depth: Int) -> Number {
  match if depth > 0 { 1 + @below(10) } else { @below(2) } {
    0 => :constant(@below(5) - 1)
    1 => :saved(@below(2))
    2..=5 => :total(@pool(depth - 1))
    6 => :size(@pool(depth - 1))
    7 => :count(@pool(depth - 1), @sign(), @number(depth - 1))
    8 => :plus(@number(depth - 1), @number(depth - 1))
    9 => :minus(@number(depth - 1), @number(depth - 1))
    else => :larger(@number(depth - 1), @number(depth - 1))
  }
}

fn Maker.roll(edit self, depth: Int) -> Pool { :roll(@amount(depth), Shape.all[@below(3)]) }

fn Maker.pool(edit self, depth: Int) -> Pool {
  match @below(if depth > 0 { 11 } else { 2 }) {
    0 => :saved(@below(2))
    1 => @roll(depth)
    2 => :joined(@pool(depth - 1), @pool(depth - 1))
    3 => :keep(@pool(depth - 1), @side(), @amount(depth))
    4 => :drop(@pool(depth - 1), @side(), @amount(depth))
    5 => :reroll_side(@pool(depth - 1), @side(), @amount(depth))
    6 => :reroll(@pool(depth - 1), @sign(), @number(depth - 1))
    7 => :explode(@pool(depth - 1))
    8 => :explode_on(@pool(depth - 1), @sign(), @number(depth - 1))
    _ if @is_in_procedure => :saved(@below(2))
    else => :call(@number(depth - 1), @pool(depth - 1))
  }
}

pub fn Sample.text(self) -> Text {
  var text = "define f(a0, p0) {block_text(@procedure)}\n"
  for section in @sections {
    for line in section.lines { text.add("{line_text(line)}\n") }
    text.add("show {number_text(section.subject)}")
    if section.assumption is some(check) { text.add(" given {check_text(check)}") }
    text.add("\n")
  }

  text
}

fn block_text(lines: [Line]) -> Text { "\{ " + lines.map(line_text).join("; ") + " }" }

fn line_text(line: Line) -> Text {
  match line {
    :set_number(index, number) => "a{index} = {number_text(number)}"
    :set_pool(index, pool) => "p{index} = {pool_text(pool)}"
    :branch(check, yes, no) => "if {check_text(check)} {block_text(yes)} else {block_text(no)}"
    :loop_while(check, body) => "while {check_text(check)} {block_text(body)}"
    :repeat(times, body) => "repeat {number_text(times)} {block_text(body)}"
    :give_back(pool) => "return {pool_text(pool)}"
  }
}

fn check_text(check: Check) -> Text {
  match check {
    :compare(a, sign, b) => "{number_text(a)} {sign.text} {number_text(b)}"
    :both(a, b) => "({check_text(a)} and {check_text(b)})"
    :either(a, b) => "({check_text(a)} or {check_text(b)})"
    :opposite(a) => "not {check_text(a)}"
  }
}

fn number_text(number: Number) -> Text {
  match number {
    :constant(constant) => "({constant})"
    :saved(index) => "a{index}"
    :total(pool) => "({pool_text(pool)})"
    :size(pool) => "size({pool_text(pool)})"
    :count(pool, sign, face) => "({pool_text(pool)} count {sign.text} {number_text(face)})"
    :plus(a, b) => "({number_text(a)} + {number_text(b)})"
    :minus(a, b) => "({number_text(a)} - {number_text(b)})"
    :larger(a, b) => "max({number_text(a)}, {number_text(b)})"
    :modulo_3(a) => "({number_text(a)} % 3)"
  }
}

fn pool_text(pool: Pool) -> Text {
  match pool {
    :roll(count, :lopsided) => "{number_text(count)}d[1, -1, -1]"
    :roll(count, shape) => "{number_text(count)}{shape.name}"
    :saved(index) => "p{index}"
    :joined(a, b) => "[{pool_text(a)}, {pool_text(b)}]"
    :keep(inner, side, amount) => "{pool_text(inner)} keep {side.name} {number_text(amount)}"
    :drop(inner, side, amount) => "{pool_text(inner)} drop {side.name} {number_text(amount)}"
    :reroll_side(inner, side, amount) =>
      "{pool_text(inner)} reroll {side.name} {number_text(amount)}"
    :reroll(inner, sign, face) => "{pool_text(inner)} reroll {sign.text} {number_text(face)}"
    :explode(inner) => "{pool_text(inner)} explode"
    :explode_on(inner, sign, face) =>
      "{pool_text(inner)} explode on {sign.text} {number_text(face)}"
    :call(number, inner) => "f({number_text(number)}, {pool_text(inner)})"
  }
}

test "a made-up script always parses" (seed: u64) {
  var rng = random.new(seed)
  expect parser.parse(made_up(edit rng).text()) succeeds
}
