// Makes up small scripts, which always parse, but may have mistakes that a run can reach. Every
// scope has the numbers a0 and a1, the pools p0 and p1, the condition c0, and w0, which is a word
// or a number. Only some runs give u0 a value.
import random
import ./scripts {
  Action, Builtin, Form, Line, Operator, OwnFaces, Procedure, Sample, Section, Shape, Side, Term,
}

// A careless script may have any mistake. A huge one has numbers that come close to 64 bits.
pub type Mood = careful | careless | huge

// A `loose` pool may hold plain numbers, and a `label` may be a word.
type Sort = number | pool | loose | check | label

type Maker {
  rng: random.Rng,
  mood: Mood = :careful,
  callable: List<Sort> = [],  // What each of the procedures above returns.
  returns: Sort? = none,      // This is none outside a procedure.
  knows_v: Bool = false,      // Whether v, which is the name of a range, can be read.
}

pub fn made_up(edit rng: random.Rng, mood: Mood) -> Sample {
  var maker = Maker { rng }
  start = maker.first_lines()
  maker.mood = mood
  procedures = List.filled_by(3, _ => maker.procedure())
  var sections = List.filled_by(2, _ => maker.section())
  sections[0].lines = start + sections[0].lines
  rest = maker.lines(1)
  rng = maker.rng
  Sample { procedures, sections, rest }
}

// Each section is one side of a `compare`, so only the first has any lines.
pub fn made_up_sides(edit rng: random.Rng, mood: Mood, has_range: Bool) -> Sample {
  var maker = Maker { rng }
  start = maker.first_lines()
  maker.mood = mood
  procedures = List.filled_by(3, _ => maker.procedure())
  lines = start + maker.lines(2)

  maker.knows_v = has_range
  usual = maker.one_of([Sort.number, :check])
  var sections = List.filled_by(1 + maker.below(3), _ => Section {
    lines: [],
    subject: maker.any_of(if maker.below(6) > 0 { usual } else { maker.one_of(Sort.all) }, 2),
    assumption: if maker.below(3) == 0 { maker.check(1) } else { none },
  })

  sections[0].lines = lines
  rng = maker.rng
  Sample { procedures, sections, rest: [] }
}

fn Maker.first_lines(edit self) -> List<Line> {
  [Line.set("a0", constant(1)), :set("a1", @roll(0)), :set("p0", @roll(0)), :set("p1", coin())]
    + other_variables()
}

fn other_variables() -> List<Line> {
  [
    :set("c0", term(:binary(term(:saved("p1")), :greater, constant(1)))),
    :set("w0", term(:word("miss"))),
    :branch(term(:saved("c0")), [:set("u0", constant(2)), :set("w0", term(:word("hit")))], []),
  ]
}

fn Maker.procedure(edit self) -> Procedure {
  sort = @one_of([Sort.pool, :pool, :number, :check, :label])
  @returns = sort
  var body: List<Line> = [:set("a1", constant(0)), :set("p1", term(:saved("p0")))]
  body += other_variables() + @lines(1)
  last = Line.give_back(@any_of(sort, 2))
  body.push(
    if @mood is :careless and @below(4) == 0 { :branch(@check(1), [last], []) } else { last }
  )
  @returns = none
  @callable.push(sort)
  Procedure { body }
}

pub fn term(take form: Form) -> Term { Term { form } }

pub fn constant(number: Int) -> Term {
  term(if number < 0 { :negative(term(:number(-number))) } else { :number(number) })
}

fn coin() -> Term { term(:roll(constant(1), :numbered(constant(2)))) }

fn Maker.below(edit self, count: Int) -> Size { Size(@rng.below(count)) }

fn Maker.one_of<T: Copy>(edit self, choices: [T]) -> T { choices[@below(choices.size)] }

fn Maker.comparison(edit self) -> Operator {
  @one_of(Operator.all.filter(operator => operator.binding is :comparison))
}

fn Maker.name(edit self, letter: Str) -> Text { "{letter}{@below(2)}" }

fn Maker.section(edit self) -> Section {
  Section {
    lines: @lines(2),
    subject: @any_of(@one_of([Sort.number, :number, :number, :check, :label]), 3),
    assumption: if @below(2) == 0 { @check(2) } else { none },
  }
}

fn Maker.lines(edit self, depth: Int) -> List<Line> { List.filled_by(@below(4), _ => @line(depth)) }

fn Maker.line(edit self, depth: Int) -> Line {
  match @below(if depth > 0 { 13 } else { 7 }) {
    0 => :set(@name("a"), @number(2))
    1 => :set(@name("a"), @loose(2))
    2 => {
      name = @name("a")
      :set(name, term(:binary(term(:saved(name)), @one_of([Operator.plus, :minus]), @number(2))))
    }
    3 | 4 if @returns is some(sort) => :give_back(@any_of(sort, 1))
    3 => :set("w0", @label(1))
    4 => :set("c0", @check(1))
    5 | 6 => :set(@name("p"), @pool(2))
    7..=9 => :branch(
      @check(2),
      @lines(depth - 1),
      if @below(4) == 0 { [@line(depth)] } else { @lines(depth - 1) },
    )
    10 => :loop_while(@check(1), @lines(depth - 1))

    // Most conditions would end a loop at once or never, but this one lets some runs out each time.
    11 => :loop_while(term(:binary(coin(), :equal, constant(1))), @lines(depth - 1))
    else => :repeat(@amount(1), @lines(depth - 1))
  }
}

fn Maker.any_of(edit self, sort: Sort, depth: Int) -> Term {
  match sort {
    :number => @number(depth)
    :pool => @pool(depth)
    :loose => @loose(depth)
    :check => @check(depth)
    :label => @label(depth)
  }
}

fn Maker.takes_a_risk(edit self) -> Bool { @mood is :careless and @below(50) == 0 }

// A term that's a mistake in some runs or in some places.
fn Maker.risky(edit self) -> Term {
  term(match @below(8) {
    0 => :saved("u0")
    1 => :binary(@number(0), @one_of([Operator.divided, :modulo]), @number(1))
    2 => :builtin(@one_of([Builtin.highest, :lowest]), [@loose(1)])
    3 => :step(
      term(:joined([@pool(0), @number(0)])),
      @one_of([Action.reroll(@comparison()), :explode_on(@comparison()), :reroll_side(@side())]),
      @amount(0),
    )
    4 => :roll(@amount(0), :numbered(@amount(1)))
    else => return @any_of(@one_of(Sort.all), 1)
  })
}

// Calls a procedure that returns this sort, if there's one above.
fn Maker.call(edit self, sort: Sort, depth: Int) -> Term {
  suitable = List.filled_by(@callable.size, at => Size(at)).filter(at => @callable[at] == sort)
  if suitable.is_empty() { return @any_of(sort, depth - 1) }
  term(:call(@one_of(suitable), [@number(depth - 1), @pool(depth - 1)]))
}

fn Maker.label(edit self, depth: Int) -> Term {
  match @below(if depth > 0 { 5 } else { 3 }) {
    0 => term(:word(@one_of(["hit", "miss", "fumble", "1", "2", "(cut off)"])))
    1 | 2 => term(:saved("w0"))
    3 => @number(depth - 1)
    else => @call(:label, depth)
  }
}

fn Maker.check(edit self, depth: Int) -> Term {
  if @takes_a_risk() { return @risky() }
  is_same = @one_of([Operator.equal, :unequal])
  term(match @below(if depth > 0 { 14 } else { 6 }) {
    0 => :truth(@below(2) == 0)
    1 => :saved("c0")
    2 => :binary(@label(0), is_same, @label(0))
    6..=8 => :binary(@check(depth - 1), @one_of([Operator.both, :either]), @check(depth - 1))
    9 | 10 => :opposite(@check(depth - 1))
    11 => :binary(@check(depth - 1), is_same, @check(depth - 1))
    12 => return @call(:check, depth)
    else => :binary(@number(1), @comparison(), @number(0))
  })
}

// A small number, which isn't negative except by mistake.
fn Maker.amount(edit self, depth: Int) -> Term {
  if @takes_a_risk() { return term(:binary(@amount(1), :minus, constant(1))) }
  if depth == 0 or @below(3) > 0 { return constant(@one_of([0, 1, 1, 1, 2, 2, 2, 3])) }
  term(:binary(@number(depth), :modulo, constant(3)))
}

fn Maker.number(edit self, depth: Int) -> Term {
  if @takes_a_risk() { return @risky() }
  if @knows_v and @below(4) == 0 { return term(:saved("v")) }
  term(match if depth > 0 { 1 + @below(17) } else { @below(2) } {
    0 if @mood is :huge and @below(3) == 0 => return constant(@one_of([-1, 1]) * Int.max_value())
    0 => return constant(@below(5) - 1)
    1 => :saved(@name("a"))
    2..=5 => return @loose(depth - 1)
    6 => :builtin(:size, [@loose(depth - 1)])
    7 => :step(@loose(depth - 1), :count(@comparison()), @number(depth - 1))
    8..=10 =>
      :binary(@number(depth - 1), @one_of([Operator.plus, :minus, :times]), @number(depth - 1))
    11 => :binary(
      @number(depth - 1),
      @one_of([Operator.divided, :modulo]),
      constant(@one_of([2, 3, -2])),
    )
    12 => :negative(@number(depth - 1))
    13 => :builtin(
      @one_of([Builtin.min, :max]),
      List.filled_by(2 + @below(2), _ => @number(depth - 1)),
    )
    14 => :builtin(@one_of([Builtin.abs, :total]), [@number(depth - 1)])
    15 | 16 => :builtin(@one_of([Builtin.highest, :lowest]), [
      term(:joined([@loose(depth - 1), constant(@below(4))])),
    ])
    else => return @call(:number, depth)
  })
}

fn Maker.roll(edit self, depth: Int) -> Term {
  shape: Shape = match @below(if depth > 0 { 7 } else { 6 }) {
    0 | 3 | 4 if @mood is :huge => :own(:huge)
    0..=2 => :numbered(constant(@one_of([1, 2, 2, 3, 3])))
    3..=5 => :own(@one_of([OwnFaces.lopsided, :coin, :lucky]))
    else => :numbered(term(:binary(@amount(depth), :plus, constant(1))))
  }

  term(:roll(@amount(depth), shape))
}

fn Maker.loose(edit self, depth: Int) -> Term {
  term(match @below(if depth > 0 { 9 } else { 5 }) {
    0 => :joined(List.filled_by(@below(4), _ => if @below(2) == 0 { @number(0) } else { @pool(0) }))
    5 => @taking(@loose(depth - 1), @one_of([Action.keep(@side()), :drop(@side())]), depth)
    6 => :step(@loose(depth - 1), :explode, constant(0))
    else => return @pool(depth)
  })
}

// A step that takes some of a pool's dice. In a careless script, another pool may say how many.
fn Maker.taking(edit self, take pool: Term, action: Action, depth: Int) -> Form {
  if @mood is not :careless or @below(4) > 0 { return :step(pool, action, @amount(depth)) }
  var amount = if @below(3) == 0 { term(:saved(@name("a"))) } else { @loose(depth - 1) }
  if amount.form is :saved(name) and starts_from(pool, name) { amount = coin() }
  amount.is_bracketed = @below(3) > 0
  :step(pool, action, amount)
}

// The parser refuses a pool's own name as a number of dice.
fn starts_from(pool: Term, name: Str) -> Bool {
  if pool.form is :step(inner, _, _) { starts_from(inner, name) } else { pool.form == :saved(name) }
}

fn Maker.side(edit self) -> Side { @one_of(Side.all) }

// A pool of dice alone, so that any of them can be rolled again.
fn Maker.pool(edit self, depth: Int) -> Term {
  if @takes_a_risk() { return @risky() }
  term(match @below(if depth > 0 { 11 } else { 2 }) {
    0 => :saved(@name("p"))
    1 => return @roll(depth)
    2 => :joined([@pool(depth - 1), @pool(depth - 1)])
    3..=5 => @taking(
      @pool(depth - 1),
      @one_of([Action.keep(@side()), :drop(@side()), :reroll_side(@side())]),
      depth,
    )
    6 => :step(@pool(depth - 1), :reroll(@comparison()), @number(depth - 1))
    7 => :step(@pool(depth - 1), :explode, constant(0))
    8 => :step(@pool(depth - 1), :explode_on(@comparison()), @number(depth - 1))
    _ => return @call(:pool, depth)
  })
}
