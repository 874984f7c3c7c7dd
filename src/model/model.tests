// A slow and obvious model of the language, from README.md's words. It plays one run at a time, as
// a person with real dice would, until it has played every possible run. Nothing is ever merged or
// forgotten.
import big { Nat }
import ./scripts { Action, Builtin, Line, Operator, OwnFaces, Sample, Section, Side, Term }

pub type Kind = plain | numbered(Int) | own(OwnFaces)
pub data Die { face: Int, kind: Kind }
pub type Value = number(Int) | truth(Bool) | word(Text) | pool(List<Die>)
type Variables = Map<Text, Value>

// Which side came up in one throw of one die.
type Throw { side: Size, sides: Size }

// A player repeats the throws that it's given, and after those, always throws the first side.
// `written` is the script without the questions that the player isn't answering.
type Player { sample: read Sample, written: Text, limit: Size, throws: List<Throw>, used: Size = 0 }

pub table Problem | message_has: Str {
  not_a_number    | "needs a number"
  not_a_truth     | "needs a yes or no"
  not_a_pool      | "needs a pool"
  too_small       | "has to be at least"
  by_zero         | "divide by zero"
  no_value        | "has a value"
  empty_pool      | "can be empty"
  plain_number    | "no die to roll"
  no_return       | "without a `return`"
  too_large       | "too large"
  pool_as_amount  | "how many dice to take"
}

// A mistake that a run has reached.
pub data Slip { at: Size, problem: Problem }

type CutOff {}

// A run is `cut_off_at_last` if it got as far as working out what's shown.
pub type Ending = shown(Value) | ruled_out | cut_off | cut_off_at_last

// The chances of a question's endings, each times 12 to the power `most_throws`.
pub type Endings = Map<Ending, Nat>

pub data Played { slips: Set<Slip>, questions: List<Endings> }

fn faces(kind: Kind) -> List<Int> {
  match kind {
    :plain => []
    :numbered(sides) => List.filled_by(Size(sides), at => at + 1)
    :own(:lopsided) => [1, -1, -1]
    :own(:coin) => [2, 1]
    :own(:lucky) => [1, 4]
    :own(:huge) => [5_000_000_000_000_000_000, 1, -5_000_000_000_000_000_000]
  }
}

fn is_so(a: Int, sign: Operator, b: Int) -> Bool {
  if a < b { return sign is :less | :at_most | :unequal }
  if a > b {
    sign is :greater | :at_least | :unequal
  } else {
    sign is :equal | :at_most | :at_least
  }
}

fn Player.lined_up(self, dice: [Die], first: Side) -> List<Die> {
  rising = dice.sorted_by(die => match die.kind {
    :plain => (die.face, 0)
    :numbered(sides) => (die.face, sides)
    :own(own) => (die.face, 100 + (@written.find_bytes(own.text) else panic("it's in the script")))
  })

  if first is :lowest { rising } else { rising.reversed() }
}

fn Player.throw(edit self, kind: Kind) -> Die {
  if @used == @throws.size { @throws.push(Throw { side: 0, sides: faces(kind).size }) }
  @used += 1
  Die { face: faces(kind)[@throws[@used - 1].side], kind }
}

fn fitted(number: i128, at: Size) -> Int {
  Int.of(number) else fail Slip { at, problem: :too_large }
}

fn as_number(value: Value, at: Size) -> Int {
  match value {
    :number(number) => number
    :pool(dice) => {
      var total: i128 = 0
      for die in dice { total += die.face }
      fitted(total, at)
    }
    :truth(_) | :word(_) => fail Slip { at, problem: :not_a_number }
  }
}

fn as_truth(value: Value, at: Size) -> Bool {
  :truth(truth) = value else fail Slip { at, problem: :not_a_truth }
  truth
}

fn as_dice(value: Value, at: Size) -> List<Die> {
  :pool(dice) = value else fail Slip { at, problem: :not_a_pool }
  dice
}

fn at_least(least: Size, number: Int, at: Size) -> Size {
  if number < least { fail Slip { at, problem: :too_small } }
  Size(number)
}

fn Player.number(edit self, term: Term, known: Variables) -> Int {
  as_number(@value(term, known), term.start)
}

fn Player.amount(edit self, term: Term, known: Variables, least: Size = 0) -> Size {
  at_least(least, @number(term, known), term.start)
}

fn Player.check(edit self, term: Term, known: Variables) -> Bool {
  as_truth(@value(term, known), term.start)
}

fn Player.value(edit self, term: Term, known: Variables) -> Value {
  at = term.sign
  match term.form {
    :number(number) => :number(number)
    :truth(truth) => :truth(truth)
    :word(word) => :word(word)
    :saved(name) => known.get(name) else fail Slip { at, problem: :no_value }
    :binary(left, :both, right) =>
      :truth(as_truth(@value(left, known), at) and as_truth(@value(right, known), at))
    :binary(left, :either, right) =>
      :truth(as_truth(@value(left, known), at) or as_truth(@value(right, known), at))
    :binary(left, operator, right) =>
      combined(@value(left, known), operator, @value(right, known), at)
    :opposite(inner) => :truth(not as_truth(@value(inner, known), at))
    :negative(inner) => combined(:number(0), :minus, @value(inner, known), at)
    :builtin(builtin, arguments) => :number(@builtin(builtin, arguments, known, at))
    :call(index, arguments) => {
      var own = Variables()
      own["a0"] = @value(arguments[0], known)
      own["p0"] = @value(arguments[1], known)
      procedure = @sample.procedures[index]
      @play(procedure.body, edit own) else fail Slip { at: procedure.name_at, problem: :no_return }
    }
    :roll(count, shape) => {
      amount = @amount(count, known)
      kind: Kind = match shape {
        :numbered(sides) => :numbered(@amount(sides, known, least: 1))
        :own(own) => :own(own)
      }

      :pool(List.filled_by(amount, _ => @throw(kind)))
    }
    :joined(items) => :pool(items.flat_map(item => match @value(item, known) {
      :pool(dice) => dice
      other => [Die { face: as_number(other, item.start), kind: :plain }]
    }))
    :step(_, _, _) => @stepped(term, known)
  }
}

fn combined(left: Value, operator: Operator, right: Value, at: Size) -> Value {
  if operator is :equal | :unequal {
    return :truth(is_same(left, right, at) == (operator is :equal))
  }

  (a, b) = (as_number(left, at), as_number(right, at))
  if b == 0 and operator is :divided | :modulo { fail Slip { at, problem: :by_zero } }
  (x, y) = (i128(a), i128(b))
  exact = match operator {
    :plus => x + y
    :minus => x - y
    :times => x * y
    :divided => rounded_down(x, y)
    :modulo => x - y * rounded_down(x, y)
    else => return :truth(is_so(a, operator, b))
  }

  :number(fitted(exact, at))
}

fn is_same(left: Value, right: Value, at: Size) -> Bool {
  if left is :word(_) or right is :word(_) { return left == right }
  if left is :truth(truth) { return truth == as_truth(right, at) }
  as_number(left, at) == as_number(right, at)
}

fn rounded_down(a: i128, b: i128) -> i128 {
  if a % b != 0 and (a < 0) != (b < 0) { a / b - 1 } else { a / b }
}

fn Player.builtin(
  edit self,
  builtin: Builtin,
  arguments: [Term],
  known: Variables,
  at: Size,
) -> Int {
  var first = @value(arguments[0], known)
  match builtin {
    :min | :max => {
      for argument in arguments[1..] {
        other = @value(argument, known)
        (a, b) = (as_number(first, at), as_number(other, at))
        first = :number(if builtin is :min { min(a, b) } else { max(a, b) })
      }

      as_number(first, at)
    }
    :abs => fitted(max(i128(as_number(first, at)), -i128(as_number(first, at))), at)
    :total => as_number(first, at)
    :size => as_dice(first, at).size
    :highest => as_dice(first, at).map(die => die.face).max()
      else fail Slip { at, problem: :empty_pool }
    :lowest => as_dice(first, at).map(die => die.face).min()
      else fail Slip { at, problem: :empty_pool }
  }
}

type Step { at: Size, action: Action, number: Term }

// Returns the pool that some steps start from, and those steps from the left.
fn steps_of(term: Term) -> (Term, List<Step>) {
  :step(pool, action, number) = term.form else return (term, [])
  (start, steps) = steps_of(pool)
  (start, steps + [Step { at: term.sign, action, number }])
}

// The steps' numbers are all worked out before the pool is.
fn Player.stepped(edit self, term: Term, known: Variables) -> Value {
  (pool, steps) = steps_of(term)
  numbers = steps.map(step => @step_number(step, known))
  var value = @value(pool, known)
  for index, step in steps {
    value = @step(as_dice(value, step.at), step.action, numbers[index], step.at)
  }

  value
}

fn Player.step_number(edit self, step: Step, known: Variables) -> Int {
  value = @value(step.number, known)
  takes_dice = step.action is :keep(_) | :drop(_) | :reroll_side(_)
  if takes_dice and step.number.is_bracketed and value is :pool(dice) and dice.size >= 2 {
    fail Slip { at: step.number.start, problem: :pool_as_amount }
  }

  as_number(value, step.number.start)
}

fn Player.step(edit self, dice: [Die], action: Action, number: Int, at: Size) -> Value {
  :pool(match action {
    :count(sign) => return :number(dice.count(die => is_so(die.face, sign, number)))
    :keep(side) => @lined_up(dice, side).first_items(at_least(0, number, at))
    :drop(side) => @lined_up(dice, side)[min(at_least(0, number, at), dice.size)..]
    :reroll_side(side) => {
      var line = @lined_up(dice, side)
      for place in 0..min(at_least(0, number, at), line.size) {
        line[place] = @throw_again(line[place], at)
      }

      line
    }
    :reroll(sign) =>
      dice.map(die => if is_so(die.face, sign, number) { @throw_again(die, at) } else { die })
    :explode => @all_explode(dice, :equal, none, at)
    :explode_on(sign) => @all_explode(dice, sign, number, at)
  })
}

// The dice explode together, so one that's cut off doesn't hide a mistake in another. With no
// `face`, each explodes on its top one.
fn Player.all_explode(edit self, dice: [Die], sign: Operator, face: Int?, at: Size) -> List<Die> {
  finished = @lined_up(dice, :lowest).filter_map(die => {
    wanted = face else faces(die.kind).max() else return die
    @explode(die, sign, wanted, at)
  })

  if finished.size < dice.size { fail CutOff {} }
  finished
}

// Returns none if the die is cut off.
fn Player.explode(edit self, die: Die, sign: Operator, face: Int, at: Size) -> Die? {
  var latest = die.face, sum = i128(die.face), extra_rolls = 0
  while is_so(latest, sign, face) {
    if die.kind is :plain { fail Slip { at, problem: :plain_number } }
    if extra_rolls == @limit { return none }
    extra_rolls += 1
    latest = @throw(die.kind).face
    sum += latest
  }

  Die { ..die, face: fitted(sum, at) }
}

fn Player.throw_again(edit self, die: Die, at: Size) -> Die {
  if die.kind is :plain { fail Slip { at, problem: :plain_number } }
  @throw(die.kind)
}

// Returns what the lines returned, if they did.
fn Player.play(edit self, lines: [Line], edit known: Variables) -> Value? {
  for line in lines {
    match line {
      :set(name, term) => known[name] = @value(term, known)
      :give_back(term) => return @value(term, known)
      :branch(check, yes, no) => {
        chosen = if @check(check, known) { yes } else { no }
        if @play(chosen, edit known) is some(returned) { return returned }
      }
      :repeat(times, body) => for _ in 0..@amount(times, known) {
        if @play(body, edit known) is some(returned) { return returned }
      }
      :loop_while(check, body) => {
        var passes = 0
        while @check(check, known) {
          if passes == @limit { fail CutOff {} }
          passes += 1
          if @play(body, edit known) is some(returned) { return returned }
        }
      }
    }
  }

  none
}

// Plays up to one question, and skips those before it. One past the last is the script's end.
fn Player.ending(edit self, question: Size) -> Ending {
  Sample { sections, rest, .. } = @sample
  var known = Variables()
  for section in sections.first_items(question + 1) { _ = @play(section.lines, edit known) }
  Section { subject, assumption, .. } = sections.get(question) else {
    _ = @play(rest, edit known)
    return :ruled_out
  }

  if assumption is some(check) and not @check(check, known) { return :ruled_out }
  shown = @value(subject, known) catch CutOff {} { return :cut_off_at_last }
  :shown(if shown is :pool(_) { :number(as_number(shown, subject.start)) } else { shown })
}

const most_runs = 2000
const most_throws = 60

// Returns none if the script is too much work to play out.
pub fn play_out(sample: Sample, limit: Size) -> Played? {
  var slips = Set<Slip>(), questions = List<Endings>()
  for question in reverse 0..=sample.sections.size {
    questions.insert(0, try play_every_run(sample, question, limit, edit slips))
  }

  Played { slips, questions: questions.first_items(sample.sections.size) }
}

fn play_every_run(sample: Sample, question: Size, limit: Size, edit slips: Set<Slip>) -> Endings? {
  written = without_other_questions(sample.source, question)
  var player = Player { sample, written, limit, throws: [] }, endings = Endings()
  for run in 0..most_runs {
    if run == 100 and is_hopeless(endings) { return none }
    player.used = 0
    ending = player.ending(question) catch failure {
      if failure is Slip(slip) { slips.add(slip) }
      Ending.cut_off
    }

    if player.throws.size > most_throws { return none }
    var weight = Nat.from_u64(12).pow(most_throws - player.throws.size)
    for throw in player.throws { weight = weight.mul(Nat.from_u64(u64(12 / throw.sides))) }
    endings[ending] = weight.add(endings.get(ending) else Nat.zero())

    // Move on to the next run, as an odometer would.
    while player.throws.last() is some(last) and last.side == last.sides - 1 {
      _ = player.throws.pop()
    }

    if player.throws.is_empty() { return endings }
    player.throws[player.throws.size - 1].side += 1
  }

  none
}

fn without_other_questions(source: Str, question: Size) -> Text {
  var kept = "", seen = 0
  for line in source.lines() {
    is_question = line.starts_with("show ")
    if not is_question or seen == question { kept.add("{line}\n") }
    if is_question { seen += 1 }
  }

  kept
}

// If a hundred runs come to less than a hundredth of the chances, there are likely to be too many.
fn is_hopeless(endings: Endings) -> Bool {
  sum(endings).mul(Nat.from_u64(100)).compare(Nat.from_u64(12).pow(most_throws)) < 0
}

// The endings that an answer has rows for.
pub fn rows(endings: Endings) -> Endings {
  var found = endings.filter((ending, _) => ending is :shown(_))
  cut_off = sum(endings.filter((ending, _) => ending is :cut_off | :cut_off_at_last))
  if not cut_off.is_zero() { found[:cut_off] = cut_off }
  found
}

pub fn sum(endings: Endings) -> Nat {
  var total = Nat.zero()
  for _, weight in endings { total = total.add(weight) }
  total
}
