// A slow and obvious model of the language, from README.md's words. It plays one run at a time, as
// a person with real dice would, until it has played every possible run. Nothing is ever merged or
// forgotten.
import big { Nat }
import random
import ../interpreter
import ../parser
import ./scripts { Check, Line, Number, Pool, Sample, Shape, Side, Sign }

type Die { face: Int, shape: Shape }
type Variables { numbers: List<Int> = [0, 0], pools: List<List<Die>> = [[], []] }

// Which side came up in one throw of one die.
type Throw { side: Size, sides: Size }

// A player repeats the throws that it's given, and after those, always throws the first side.
type Player { sample: Sample, limit: Size, throws: List<Throw>, used: Size = 0 }

type CutOff {}
type Ending = shown(Int) | ruled_out | cut_off

fn faces(shape: Shape) -> List<Int> {
  match shape {
    :d2 => [1, 2]
    :d3 => [1, 2, 3]
    :lopsided => [1, -1, -1]
  }
}

fn is_so(a: Int, sign: Sign, b: Int) -> Bool {
  if a < b { return sign is :less | :at_most | :unequal }
  if a > b {
    sign is :greater | :at_least | :unequal
  } else {
    sign is :equal | :at_most | :at_least
  }
}

fn lined_up(dice: [Die], first: Side) -> List<Die> {
  rising = dice.sorted_by(die => (die.face, Int(die.shape)))
  if first is :lowest { rising } else { rising.reversed() }
}

fn Player.throw(edit self, shape: Shape) -> Die {
  if @used == @throws.size { @throws.push(Throw { side: 0, sides: faces(shape).size }) }
  @used += 1
  Die { face: faces(shape)[@throws[@used - 1].side], shape }
}

fn Player.explode(edit self, die: Die, sign: Sign, face: Int) -> Die {
  var latest = die.face, sum = die.face, extra_rolls = 0
  while is_so(latest, sign, face) {
    if extra_rolls == @limit { fail CutOff {} }
    extra_rolls += 1
    latest = @throw(die.shape).face
    sum += latest
  }

  Die { ..die, face: sum }
}

fn Player.pool(edit self, pool: Pool, known: Variables) -> List<Die> {
  match pool {
    :roll(count, shape) => List.filled_by(Size(@number(count, known)), _ => @throw(shape))
    :saved(index) => known.pools[index]
    :joined(a, b) => @pool(a, known) + @pool(b, known)
    :keep(inner, side, amount) =>
      lined_up(@pool(inner, known), side).first_items(Size(@number(amount, known)))
    :drop(inner, side, amount) => {
      dice = lined_up(@pool(inner, known), side)
      dice[min(@number(amount, known), dice.size)..]
    }
    :reroll_side(inner, side, amount) => {
      var dice = lined_up(@pool(inner, known), side)
      for at in 0..min(@number(amount, known), dice.size) { dice[at] = @throw(dice[at].shape) }
      dice
    }
    :reroll(inner, sign, number) => {
      face = @number(number, known)
      @pool(inner, known)
        .map(die => if is_so(die.face, sign, face) { @throw(die.shape) } else { die })
    }
    :explode(inner) => @pool(inner, known)
      .map(die => @explode(die, :equal, faces(die.shape).max() else panic("no faces")))
    :explode_on(inner, sign, number) => {
      face = @number(number, known)
      @pool(inner, known).map(die => @explode(die, sign, face))
    }
    :call(number, inner) => {
      var own = Variables { numbers: [@number(number, known), 0], pools: [@pool(inner, known), []] }
      @play(copy @sample.procedure, edit own) else panic("a procedure ends with a return")
    }
  }
}

fn Player.number(edit self, number: Number, known: Variables) -> Int {
  match number {
    :constant(constant) => constant
    :saved(index) => known.numbers[index]
    :total(pool) => @pool(pool, known).sum(die => die.face)
    :size(pool) => @pool(pool, known).size
    :count(pool, sign, other) => {
      face = @number(other, known)
      @pool(pool, known).count(die => is_so(die.face, sign, face))
    }
    :plus(a, b) => @number(a, known) + @number(b, known)
    :minus(a, b) => @number(a, known) - @number(b, known)
    :larger(a, b) => max(@number(a, known), @number(b, known))
    :modulo_3(a) => (@number(a, known) % 3 + 3) % 3
  }
}

fn Player.check(edit self, check: Check, known: Variables) -> Bool {
  match check {
    :compare(a, sign, b) => is_so(@number(a, known), sign, @number(b, known))
    :both(a, b) => @check(a, known) and @check(b, known)
    :either(a, b) => @check(a, known) or @check(b, known)
    :opposite(a) => not @check(a, known)
  }
}

// Returns what the lines returned, if they did.
fn Player.play(edit self, lines: [Line], edit known: Variables) -> List<Die>? {
  for line in lines {
    match line {
      :set_number(index, number) => known.numbers[index] = @number(number, known)
      :set_pool(index, pool) => known.pools[index] = @pool(pool, known)
      :give_back(pool) => return @pool(pool, known)
      :branch(check, yes, no) => {
        chosen = if @check(check, known) { yes } else { no }
        if @play(chosen, edit known) is some(returned) { return returned }
      }
      :repeat(times, body) => for _ in 0..@number(times, known) {
        if @play(body, edit known) is some(returned) { return returned }
      }
      :loop_while(check, body) => {
        var passes = 0
        while @check(check, known) {
          if passes == @limit { fail CutOff {} }
          passes += 1
          if @play(body, edit known) is some(returned) { return returned }
        }
      }
    }
  }

  none
}

fn Player.ending(edit self, question: Size) -> Ending {
  sections = copy @sample.sections
  var known = Variables {}
  for section in sections[..question + 1] { _ = @play(section.lines, edit known) }
  if sections[question].assumption is some(check) and not @check(check, known) { return :ruled_out }
  :shown(@number(sections[question].subject, known))
}

const most_runs = 2000
const most_throws = 60

// Returns each ending's chance, times 6 to the power `most_throws`. Returns none if the script is
// too much work to play out.
fn play_every_run(sample: Sample, question: Size, limit: Size) -> Map<Ending, Nat>? {
  var player = Player { sample, limit, throws: [] }, endings = Map<Ending, Nat>()
  for _ in 0..most_runs {
    player.used = 0
    ending = player.ending(question) catch CutOff {} { Ending.cut_off }
    if player.throws.size > most_throws { return none }
    var weight = Nat.from_u64(6).pow(most_throws - player.throws.size)
    for throw in player.throws { weight = weight.mul(Nat.from_u64(u64(6 / throw.sides))) }
    endings[ending] = weight.add(endings.get(ending) else Nat.zero())

    // Move on to the next run, as an odometer would.
    while player.throws.last() is some(last) and last.side == last.sides - 1 {
      _ = player.throws.pop()
    }

    if player.throws.is_empty() { return endings }
    player.throws[player.throws.size - 1].side += 1
  }

  none
}

fn sum(endings: Map<Ending, Nat>) -> Nat {
  var total = Nat.zero()
  for _, weight in endings { total = total.add(weight) }
  total
}

fn agrees(answer: interpreter.Answer, played: Map<Ending, Nat>) -> Bool {
  kept = played.filter((ending, _) => ending is not :ruled_out)
  odds = answer.odds else return kept.is_empty()
  var found = Map<Ending, Nat>()
  if not odds.cut_off.is_zero() { found[:cut_off] = odds.cut_off }
  for outcome, weight in odds.weights {
    :number(number) = outcome else return false
    found[:shown(number)] = weight
  }

  found.size == kept.size and kept.all((ending, weight) => {
    found.get(ending) is some(other) and other.mul(sum(kept)) == weight.mul(odds.total)
  })
}

test "every answer is what playing out each run gives" (seed: u64) {
  set_time_limit(120s)
  var rng = random.new(seed), compared = 0
  while compared < 5 {
    sample = scripts.made_up(edit rng)
    limit = Size(rng.below(4))
    second = play_every_run(sample, 1, limit) else continue
    first = play_every_run(sample, 0, limit) else continue
    source = sample.text()
    answers = interpreter.run(parser.parse(source), limit)

    // If they differ, this shows the script.
    disagreement = if agrees(answers[0], first) and agrees(answers[1], second) {
      ""
    } else {
      "--limit {limit}\n{source}"
    }

    expect disagreement == ""
    compared += 1
  }
}
