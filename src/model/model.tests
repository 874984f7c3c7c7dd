// A slow and obvious model of the language, from README.md's words. It plays one run at a time, as
// a person with real dice would, until it has played every possible run. Nothing is ever merged or
// forgotten.
import big { Nat }
import random
import ../interpreter
import ../parser
import ./maker
import ./scripts { Action, Builtin, Line, Operator, Sample, Shape, Side, Term }
import ./writer

type Die { face: Int, shape: Shape }
type Value = number(Int) | truth(Bool) | pool(List<Die>)
type Variables = Map<Text, Value>

// Which side came up in one throw of one die.
type Throw { side: Size, sides: Size }

// A player repeats the throws that it's given, and after those, always throws the first side.
type Player { sample: Sample, limit: Size, throws: List<Throw>, used: Size = 0 }

type CutOff {}
type Ending = shown(Int) | ruled_out | cut_off

fn faces(shape: Shape) -> List<Int> {
  match shape {
    :d2 => [1, 2]
    :d3 => [1, 2, 3]
    :lopsided => [1, -1, -1]
  }
}

fn is_so(a: Int, sign: Operator, b: Int) -> Bool {
  if a < b { return sign is :less | :at_most | :unequal }
  if a > b {
    sign is :greater | :at_least | :unequal
  } else {
    sign is :equal | :at_most | :at_least
  }
}

fn lined_up(dice: [Die], first: Side) -> List<Die> {
  rising = dice.sorted_by(die => (die.face, Int(die.shape)))
  if first is :lowest { rising } else { rising.reversed() }
}

fn Player.throw(edit self, shape: Shape) -> Die {
  if @used == @throws.size { @throws.push(Throw { side: 0, sides: faces(shape).size }) }
  @used += 1
  Die { face: faces(shape)[@throws[@used - 1].side], shape }
}

fn Player.explode(edit self, die: Die, sign: Operator, face: Int) -> Die {
  var latest = die.face, sum = die.face, extra_rolls = 0
  while is_so(latest, sign, face) {
    if extra_rolls == @limit { fail CutOff {} }
    extra_rolls += 1
    latest = @throw(die.shape).face
    sum += latest
  }

  Die { ..die, face: sum }
}

fn as_number(value: Value) -> Int {
  match value {
    :number(number) => number
    :pool(dice) => dice.sum(die => die.face)
    :truth(_) => panic("not a number")
  }
}

fn as_truth(value: Value) -> Bool {
  :truth(truth) = value else panic("not a yes or no")
  truth
}

fn as_dice(value: Value) -> List<Die> {
  :pool(dice) = value else panic("not a pool")
  dice
}

fn Player.number(edit self, term: Term, known: Variables) -> Int { as_number(@value(term, known)) }

fn Player.check(edit self, term: Term, known: Variables) -> Bool { as_truth(@value(term, known)) }

fn Player.value(edit self, term: Term, known: Variables) -> Value {
  match term.form {
    :number(number) => :number(number)
    :saved(name) => known[name]
    :binary(left, :both, right) => :truth(@check(left, known) and @check(right, known))
    :binary(left, :either, right) => :truth(@check(left, known) or @check(right, known))
    :binary(left, operator, right) => combined(@value(left, known), operator, @value(right, known))
    :opposite(inner) => :truth(not @check(inner, known))
    :negative(inner) => :number(-@number(inner, known))
    :builtin(builtin, arguments) => :number(@builtin(builtin, arguments, known))
    :call(arguments) => {
      var own = Variables()
      own["a0"] = @value(arguments[0], known)
      own["p0"] = @value(arguments[1], known)
      @play(copy @sample.procedure, edit own) else panic("a procedure ends with a return")
    }
    :roll(count, shape) => :pool(List.filled_by(Size(@number(count, known)), _ => @throw(shape)))
    :joined(items) => :pool(items.flat_map(item => as_dice(@value(item, known))))
    :step(pool, action, number) =>
      @step(as_dice(@value(pool, known)), action, @number(number, known))
  }
}

fn combined(left: Value, operator: Operator, right: Value) -> Value {
  (a, b) = (as_number(left), as_number(right))
  match operator {
    :plus => :number(a + b)
    :minus => :number(a - b)
    :times => :number(a * b)
    :divided => :number(rounded_down(a, b))
    :modulo => :number(a - b * rounded_down(a, b))
    else => :truth(is_so(a, operator, b))
  }
}

fn rounded_down(a: Int, b: Int) -> Int {
  if a % b != 0 and (a < 0) != (b < 0) { a / b - 1 } else { a / b }
}

fn Player.builtin(edit self, builtin: Builtin, arguments: [Term], known: Variables) -> Int {
  match builtin {
    :max => max(@number(arguments[0], known), @number(arguments[1], known))
    :size => as_dice(@value(arguments[0], known)).size
  }
}

fn Player.step(edit self, dice: [Die], action: Action, number: Int) -> Value {
  :pool(match action {
    :count(sign) => return :number(dice.count(die => is_so(die.face, sign, number)))
    :keep(side) => lined_up(dice, side).first_items(Size(number))
    :drop(side) => lined_up(dice, side)[min(number, dice.size)..]
    :reroll_side(side) => {
      var line = lined_up(dice, side)
      for at in 0..min(number, line.size) { line[at] = @throw(line[at].shape) }
      line
    }
    :reroll(sign) =>
      dice.map(die => if is_so(die.face, sign, number) { @throw(die.shape) } else { die })
    :explode =>
      dice.map(die => @explode(die, :equal, faces(die.shape).max() else panic("no faces")))
    :explode_on(sign) => dice.map(die => @explode(die, sign, number))
  })
}

// Returns what the lines returned, if they did.
fn Player.play(edit self, lines: [Line], edit known: Variables) -> Value? {
  for line in lines {
    match line {
      :set(name, term) => known[name] = @value(term, known)
      :give_back(term) => return @value(term, known)
      :branch(check, yes, no) => {
        chosen = if @check(check, known) { yes } else { no }
        if @play(chosen, edit known) is some(returned) { return returned }
      }
      :repeat(times, body) => for _ in 0..@number(times, known) {
        if @play(body, edit known) is some(returned) { return returned }
      }
      :loop_while(check, body) => {
        var passes = 0
        while @check(check, known) {
          if passes == @limit { fail CutOff {} }
          passes += 1
          if @play(body, edit known) is some(returned) { return returned }
        }
      }
    }
  }

  none
}

fn Player.ending(edit self, question: Size) -> Ending {
  sections = copy @sample.sections
  var known = Variables()
  for section in sections[..question + 1] { _ = @play(section.lines, edit known) }
  if sections[question].assumption is some(check) and not @check(check, known) { return :ruled_out }
  :shown(@number(sections[question].subject, known))
}

const most_runs = 2000
const most_throws = 60

// Returns each ending's chance, times 6 to the power `most_throws`. Returns none if the script is
// too much work to play out.
fn play_every_run(sample: Sample, question: Size, limit: Size) -> Map<Ending, Nat>? {
  var player = Player { sample, limit, throws: [] }, endings = Map<Ending, Nat>()
  for _ in 0..most_runs {
    player.used = 0
    ending = player.ending(question) catch CutOff {} { Ending.cut_off }
    if player.throws.size > most_throws { return none }
    var weight = Nat.from_u64(6).pow(most_throws - player.throws.size)
    for throw in player.throws { weight = weight.mul(Nat.from_u64(u64(6 / throw.sides))) }
    endings[ending] = weight.add(endings.get(ending) else Nat.zero())

    // Move on to the next run, as an odometer would.
    while player.throws.last() is some(last) and last.side == last.sides - 1 {
      _ = player.throws.pop()
    }

    if player.throws.is_empty() { return endings }
    player.throws[player.throws.size - 1].side += 1
  }

  none
}

fn sum(endings: Map<Ending, Nat>) -> Nat {
  var total = Nat.zero()
  for _, weight in endings { total = total.add(weight) }
  total
}

fn agrees(answer: interpreter.Answer, played: Map<Ending, Nat>) -> Bool {
  kept = played.filter((ending, _) => ending is not :ruled_out)
  odds = answer.odds else return kept.is_empty()
  var found = Map<Ending, Nat>()
  if not odds.cut_off.is_zero() { found[:cut_off] = odds.cut_off }
  for outcome, weight in odds.weights {
    :number(number) = outcome else return false
    found[:shown(number)] = weight
  }

  found.size == kept.size and kept.all((ending, weight) => {
    found.get(ending) is some(other) and other.mul(sum(kept)) == weight.mul(odds.total)
  })
}

test "every answer is what playing out each run gives" (seed: u64) {
  set_time_limit(120s)
  var rng = random.new(seed), compared = 0
  while compared < 5 {
    sample = maker.made_up(edit rng)
    limit = Size(rng.below(4))
    second = play_every_run(sample, 1, limit) else continue
    first = play_every_run(sample, 0, limit) else continue
    source = writer.written(sample, seed)
    answers = interpreter.run(parser.parse(source), limit)

    // If they differ, this shows the script.
    disagreement = if agrees(answers[0], first) and agrees(answers[1], second) {
      ""
    } else {
      "--limit {limit}\n{source}"
    }

    expect disagreement == ""
    compared += 1
  }
}
