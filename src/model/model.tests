// A slow and obvious model of the language, from README.md's words. It plays one run at a time, as
// a person with real dice would, until it has played every possible run. Nothing is ever merged or
// forgotten.
import big { Nat }
import random
import ../interpreter
import ../parser
import ./maker
import ./scripts { Action, Builtin, Line, Operator, OwnFaces, Sample, Side, Term }
import ./writer

type Kind = plain | numbered(Int) | own(OwnFaces)
type Die { face: Int, kind: Kind }
type Value = number(Int) | truth(Bool) | word(Text) | pool(List<Die>)
type Variables = Map<Text, Value>

// Which side came up in one throw of one die.
type Throw { side: Size, sides: Size }

// A player repeats the throws that it's given, and after those, always throws the first side.
type Player { sample: Sample, source: Str, limit: Size, throws: List<Throw>, used: Size = 0 }

type CutOff {}
type Ending = shown(Value) | ruled_out | cut_off

fn faces(kind: Kind) -> List<Int> {
  match kind {
    :plain => []
    :numbered(sides) => List.filled_by(Size(sides), at => at + 1)
    :own(:lopsided) => [1, -1, -1]
    :own(:coin) => [2, 1]
    :own(:lucky) => [1, 4]
  }
}

fn is_so(a: Int, sign: Operator, b: Int) -> Bool {
  if a < b { return sign is :less | :at_most | :unequal }
  if a > b {
    sign is :greater | :at_least | :unequal
  } else {
    sign is :equal | :at_most | :at_least
  }
}

fn Player.lined_up(self, dice: [Die], first: Side) -> List<Die> {
  rising = dice.sorted_by(die => match die.kind {
    :plain => (die.face, 0)
    :numbered(sides) => (die.face, sides)
    :own(own) => (die.face, 100 + (@source.find_bytes(own.text) else panic("it's in the script")))
  })

  if first is :lowest { rising } else { rising.reversed() }
}

fn Player.throw(edit self, kind: Kind) -> Die {
  if @used == @throws.size { @throws.push(Throw { side: 0, sides: faces(kind).size }) }
  @used += 1
  Die { face: faces(kind)[@throws[@used - 1].side], kind }
}

fn Player.explode(edit self, die: Die, sign: Operator, face: Int) -> Die {
  var latest = die.face, sum = die.face, extra_rolls = 0
  while is_so(latest, sign, face) {
    if extra_rolls == @limit { fail CutOff {} }
    extra_rolls += 1
    latest = @throw(die.kind).face
    sum += latest
  }

  Die { ..die, face: sum }
}

fn as_number(value: Value) -> Int {
  match value {
    :number(number) => number
    :pool(dice) => dice.sum(die => die.face)
    :truth(_) | :word(_) => panic("not a number")
  }
}

fn as_truth(value: Value) -> Bool {
  :truth(truth) = value else panic("not a yes or no")
  truth
}

fn as_dice(value: Value) -> List<Die> {
  :pool(dice) = value else panic("not a pool")
  dice
}

fn Player.number(edit self, term: Term, known: Variables) -> Int { as_number(@value(term, known)) }

fn Player.check(edit self, term: Term, known: Variables) -> Bool { as_truth(@value(term, known)) }

fn Player.value(edit self, term: Term, known: Variables) -> Value {
  match term.form {
    :number(number) => :number(number)
    :truth(truth) => :truth(truth)
    :word(word) => :word(word)
    :saved(name) => known[name]
    :binary(left, :both, right) => :truth(@check(left, known) and @check(right, known))
    :binary(left, :either, right) => :truth(@check(left, known) or @check(right, known))
    :binary(left, operator, right) => combined(@value(left, known), operator, @value(right, known))
    :opposite(inner) => :truth(not @check(inner, known))
    :negative(inner) => :number(-@number(inner, known))
    :builtin(builtin, arguments) => :number(@builtin(builtin, arguments, known))
    :call(procedure, arguments) => {
      var own = Variables()
      own["a0"] = @value(arguments[0], known)
      own["p0"] = @value(arguments[1], known)
      @play(copy @sample.procedures[procedure], edit own)
        else panic("a procedure ends with a return")
    }
    :roll(count, shape) => {
      amount = @number(count, known)
      kind: Kind = match shape {
        :numbered(sides) => :numbered(@number(sides, known))
        :own(own) => :own(own)
      }

      :pool(List.filled_by(Size(amount), _ => @throw(kind)))
    }
    :joined(items) => :pool(items.flat_map(item => match @value(item, known) {
      :pool(dice) => dice
      other => [Die { face: as_number(other), kind: :plain }]
    }))
    :step(pool, action, number) =>
      @step(as_dice(@value(pool, known)), action, @number(number, known))
  }
}

fn combined(left: Value, operator: Operator, right: Value) -> Value {
  if operator is :equal | :unequal { return :truth(is_same(left, right) == (operator is :equal)) }
  (a, b) = (as_number(left), as_number(right))
  match operator {
    :plus => :number(a + b)
    :minus => :number(a - b)
    :times => :number(a * b)
    :divided => :number(rounded_down(a, b))
    :modulo => :number(a - b * rounded_down(a, b))
    else => :truth(is_so(a, operator, b))
  }
}

fn is_same(left: Value, right: Value) -> Bool {
  if left is :word(_) or right is :word(_) { return left == right }
  if left is :truth(truth) { truth == as_truth(right) } else { as_number(left) == as_number(right) }
}

fn rounded_down(a: Int, b: Int) -> Int {
  if a % b != 0 and (a < 0) != (b < 0) { a / b - 1 } else { a / b }
}

fn Player.builtin(edit self, builtin: Builtin, arguments: [Term], known: Variables) -> Int {
  match builtin {
    :min => arguments.map(each => @number(each, known)).sorted()[0]
    :max => arguments.map(each => @number(each, known)).sorted().reversed()[0]
    :abs => @number(arguments[0], known).abs()
    :total => @number(arguments[0], known)
    :size => as_dice(@value(arguments[0], known)).size
    :highest => @lined_up(as_dice(@value(arguments[0], known)), :highest)[0].face
    :lowest => @lined_up(as_dice(@value(arguments[0], known)), :lowest)[0].face
  }
}

fn Player.step(edit self, dice: [Die], action: Action, number: Int) -> Value {
  :pool(match action {
    :count(sign) => return :number(dice.count(die => is_so(die.face, sign, number)))
    :keep(side) => @lined_up(dice, side).first_items(Size(number))
    :drop(side) => @lined_up(dice, side)[min(number, dice.size)..]
    :reroll_side(side) => {
      var line = @lined_up(dice, side)
      for at in 0..min(number, line.size) { line[at] = @throw(line[at].kind) }
      line
    }
    :reroll(sign) =>
      dice.map(die => if is_so(die.face, sign, number) { @throw(die.kind) } else { die })
    :explode => dice.map(die => if faces(die.kind).max() is some(top) {
      @explode(die, :equal, top)
    } else {
      die
    })
    :explode_on(sign) => dice.map(die => @explode(die, sign, number))
  })
}

// Returns what the lines returned, if they did.
fn Player.play(edit self, lines: [Line], edit known: Variables) -> Value? {
  for line in lines {
    match line {
      :set(name, term) => known[name] = @value(term, known)
      :adjust(name, operator, term) =>
        known[name] = combined(known[name], operator, @value(term, known))
      :give_back(term) => return @value(term, known)
      :branch(check, yes, no) => {
        chosen = if @check(check, known) { yes } else { no }
        if @play(chosen, edit known) is some(returned) { return returned }
      }
      :repeat(times, body) => for _ in 0..@number(times, known) {
        if @play(body, edit known) is some(returned) { return returned }
      }
      :loop_while(check, body) => {
        var passes = 0
        while @check(check, known) {
          if passes == @limit { fail CutOff {} }
          passes += 1
          if @play(body, edit known) is some(returned) { return returned }
        }
      }
    }
  }

  none
}

fn Player.ending(edit self, question: Size) -> Ending {
  sections = copy @sample.sections
  var known = Variables()
  for section in sections[..question + 1] { _ = @play(section.lines, edit known) }
  if sections[question].assumption is some(check) and not @check(check, known) { return :ruled_out }
  shown = @value(sections[question].subject, known)
  :shown(if shown is :pool(_) { :number(as_number(shown)) } else { shown })
}

const most_runs = 2000
const most_throws = 60

// Returns each ending's chance, times 12 to the power `most_throws`. Returns none if the script is
// too much work to play out.
fn play_every_run(sample: Sample, source: Str, question: Size, limit: Size) -> Map<Ending, Nat>? {
  var player = Player { sample, source, limit, throws: [] }, endings = Map<Ending, Nat>()
  for _ in 0..most_runs {
    player.used = 0
    ending = player.ending(question) catch CutOff {} { Ending.cut_off }
    if player.throws.size > most_throws { return none }
    var weight = Nat.from_u64(12).pow(most_throws - player.throws.size)
    for throw in player.throws { weight = weight.mul(Nat.from_u64(u64(12 / throw.sides))) }
    endings[ending] = weight.add(endings.get(ending) else Nat.zero())

    // Move on to the next run, as an odometer would.
    while player.throws.last() is some(last) and last.side == last.sides - 1 {
      _ = player.throws.pop()
    }

    if player.throws.is_empty() { return endings }
    player.throws[player.throws.size - 1].side += 1
  }

  none
}

fn sum(endings: Map<Ending, Nat>) -> Nat {
  var total = Nat.zero()
  for _, weight in endings { total = total.add(weight) }
  total
}

fn agrees(answer: interpreter.Answer, words: [Text], played: Map<Ending, Nat>) -> Bool {
  kept = played.filter((ending, _) => ending is not :ruled_out)
  odds = answer.odds else return kept.is_empty()
  var found = Map<Ending, Nat>()
  if not odds.cut_off.is_zero() { found[:cut_off] = odds.cut_off }
  for outcome, weight in odds.weights {
    shown: Value = match outcome {
      :number(number) => :number(number)
      :truth(truth) => :truth(truth)
      :word(word) => :word(words[word])
    }

    found[:shown(shown)] = weight
  }

  found.size == kept.size and kept.all((ending, weight) => {
    found.get(ending) is some(other) and other.mul(sum(kept)) == weight.mul(odds.total)
  })
}

test "every answer is what playing out each run gives" (seed: u64) {
  set_time_limit(120s)
  var rng = random.new(seed), compared = 0
  while compared < 5 {
    sample = maker.made_up(edit rng)
    source = writer.written(sample, seed)
    limit = Size(rng.below(4))
    second = play_every_run(sample, source, 1, limit) else continue
    first = play_every_run(sample, source, 0, limit) else continue
    script = parser.parse(source)
    answers = interpreter.run(script, limit)

    // If they differ, this shows the script.
    disagreement = if agrees(answers[0], script.words, first)
        and agrees(answers[1], script.words, second) {
      ""
    } else {
      "--limit {limit}\n{source}"
    }

    expect disagreement == ""
    compared += 1
  }
}
