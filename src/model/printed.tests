// Compares the text that's printed with the model's runs. This does its own cancelling and
// rounding, and ignores the spacing and the bars.
import big { Integer, Nat }
import random
import ../histogram
import ../parser
import ../running
import ../tails { Threshold }
import ./agreement
import ./maker { Mood }
import ./model { Ending, Endings }

pub data Ratio { top: Integer, bottom: Nat }

pub fn share(part: Endings, whole: Endings) -> Ratio {
  Ratio { top: model.sum(part).to_integer(), bottom: model.sum(whole) }
}

fn divided(a: Nat, b: Nat) -> big.NatDivision { a.div_rem(b) else panic("a divisor is never zero") }

fn Ratio.exactly(self) -> Text {
  var divisor = copy @bottom, left_over = copy @top.magnitude
  while not left_over.is_zero() {
    (divisor, left_over) = (copy left_over, divided(divisor, left_over).remainder)
  }

  top = "{if @top.negative { "-" } else { "" }}{divided(@top.magnitude, divisor).quotient}"
  if divisor == @bottom { top } else { "{top}/{divided(@bottom, divisor).quotient}" }
}

// A half is rounded away from zero.
pub fn Ratio.rounded(self) -> Text {
  doubled = @top.magnitude.mul(Nat.from_u64(200)).add(@bottom)
  hundredths = divided(doubled, @bottom.add(@bottom)).quotient
  parts = divided(hundredths, Nat.from_u64(100))
  sign = if @top.negative and not hundredths.is_zero() { "-" } else { "" }
  "{sign}{parts.quotient}.{parts.remainder.decimal().pad_start(2, '0')}"
}

pub fn Ratio.percent(self) -> Text {
  rounded = Ratio { ..self, top: @top.mul_int(100) }.rounded()
  if rounded == "0.00" and not @top.is_zero() { return "<0.01%" }
  if rounded == "100.00" and @top.magnitude != @bottom { ">99.99%" } else { "{rounded}%" }
}

// Returns a row's place in the order, and its label.
fn placed(ending: Ending, source: Str) -> (Int, Int, Text) {
  match ending {
    :shown(:number(number)) => (0, number, "{number}")
    :shown(:truth(true)) => (1, 0, "yes")
    :shown(:truth(false)) => (1, 1, "no")
    :shown(:word(word)) =>
      (2, source.find_bytes("\"{word}\"") else panic("it's in the script"), word)
    else => (3, 0, "(cut off)")
  }
}

// The P of --fold, in hundredths of a percent.
pub type Fold = Int where 1 <= it <= 2500

pub fn threshold(fold: Fold?) -> Threshold? {
  text = Ratio { top: Integer.from_int(try fold), bottom: Nat.from_u64(100) }.rounded()
  Threshold.read(text) else panic("it's in range")
}

// Returns the longest start of `numbers` that's below P on every side, if that has two or more.
fn tail(numbers: [Ending], sides: [Endings], fold: Fold?) -> List<Ending> {
  hundredths = fold else return []
  for size in reverse 2..numbers.size + 1 {
    is_rare = sides.all(side => {
      chance = share(side.filter((ending, _) => numbers[..size].has(ending)), side)
      limit = chance.bottom.to_integer().mul_int(hundredths)
      side.is_empty() or chance.top.mul_int(10_000).compare(limit) < 0
    })

    if is_rare { return copy numbers[..size] }
  }

  []
}

// A row has several endings if it's a folded tail.
pub data Row { label: Text, endings: List<Ending> }

pub fn Row.number(self) -> Int? {
  if @endings is [:shown(:number(number))] { number } else { none }
}

pub fn rows_of(sides: [Endings], source: Str, fold: Fold?) -> List<Row> {
  in_order =
    Set.of(sides.flat_map(side => side.keys())).keys().sorted_by(each => placed(each, source))
  numbers = in_order.filter(ending => ending is :shown(:number(_)))
  high = tail(numbers.reversed(), sides, fold)
  low = tail(numbers.filter(ending => not high.has(ending)), sides, fold)
  rows = in_order.filter_map(ending => {
    label = placed(ending, source).2
    if low.last() == ending { return Row { label: "{label} or less", endings: low } }
    if high.last() == ending { return Row { label: "{label} or more", endings: high } }
    if low.has(ending) or high.has(ending) { none } else { Row { label, endings: [ending] } }
  })

  rows.map(row => {
    is_doubtful = row.label == "(cut off)" or rows.count(other => other.label == row.label) > 1
    has_quotes = row.endings is [:shown(:word(_))] and is_doubtful
    Row { ..row, label: if has_quotes { "\"{row.label}\"" } else { row.label } }
  })
}

fn expected_rows(rows: Endings, source: Str, shows_fractions: Bool, fold: Fold?) -> List<Text> {
  var lines = List<Text>(), fractions = List<Text>()
  in_order = rows_of([rows], source, fold)
  for row in in_order {
    chance = share(rows.filter((other, _) => row.endings.has(other)), rows)
    var line = "{row.label} {chance.percent()}"
    if row.number() is some(least) {
      enough = rows.filter((other, _) => other is :shown(:number(number)) and number >= least)
      line.add(" {share(enough, rows).percent()}")
    }

    lines.push(line)
    fractions.push(chance.exactly())
  }

  has_numbers = in_order.any(row => row.number() is not none)
  heading = if has_numbers { "chance at least" } else { "chance" }
  if not shows_fractions { return [copy heading] + lines }
  if fractions.all(fraction => fraction.size <= 32) {
    return ["{heading} exactly"] + List.filled_by(lines.size, at => "{lines[at]} {fractions[at]}")
  }

  below = List.filled_by(lines.size, at => "{in_order[at].label}: {fractions[at]}")
  [copy heading] + lines + ["Exactly:"] + below
}

// Returns none unless some runs finished, and all of those gave numbers.
pub fn average(finished: Endings) -> Ratio? {
  var top = Integer.from_int(0)
  for ending, weight in finished {
    :shown(:number(number)) = ending else return none
    top = top.add(weight.to_integer().mul(Integer.from_int(number)))
  }

  if finished.is_empty() { none } else { Ratio { top, bottom: model.sum(finished) } }
}

pub fn expected_lines(
  endings: Endings,
  source: Str,
  is_given: Bool,
  shows_fractions: Bool,
  fold: Fold? = none,
) -> List<Text> {
  rows = model.rows(endings)
  if rows.is_empty() {
    return ["What this assumes can't happen, so it has no odds."]
  }

  var notes = List<(Text, Ratio)>()
  if average(rows.filter((ending, _) => ending is :shown(_))) is some(mean) {
    which = if rows.has(:cut_off) { " of the runs that finished" } else { "" }
    notes.push(("Average{which}: {mean.rounded()}", mean))
  }

  if is_given {
    chance = share(endings.filter((ending, _) => ending is :shown(_) | :cut_off_at_last), endings)
    when = if endings.has(:cut_off) { ", within the limit" } else { "" }
    notes.push(("Chance of what's assumed{when}: {chance.percent()}", chance))
  }

  expected_rows(rows, source, shows_fractions, fold)
    + notes.map(((note, exact)) => if shows_fractions {
      "{note} (exactly {exact.exactly()})"
    } else {
      note
    })
}

// Leaves out the title.
pub fn printed_lines(text: Str) -> List<Text> {
  text.lines()[1..].map(line => line.words().filter(word => word.is_ascii()).join(" "))
}

test "every number that's printed is what playing out each run gives" (seed: u64, p: Fold) {
  set_time_limit(120s)
  var rng = random.new(seed)
  for mood in [Mood.careful, :careful, :careful, :careful, :huge] {
    trial = agreement.next_trial(edit rng, mood)
    if not trial.played.slips.is_empty() { continue }
    script = parser.parse(trial.source)
    for at, answer in running.answers(script, trial.limit) {
      is_given = answer.title.contains(" given ")
      ways: List<(Bool, Fold?)> = [(true, none), (false, none), (true, p)]
      for (shows_fractions, fold) in ways {
        expect printed_lines(histogram.draw(answer, script.words, shows_fractions, threshold(fold)))
          == expected_lines(
            trial.played.questions[at],
            trial.source,
            is_given,
            shows_fractions,
            fold,
          )
      }
    }
  }
}

// The model's scripts are too small to have chances that are close to 0 or to 1.
test "a long shot is printed like any other chance" (hits: u8, rolls: u8) {
  (top, count) = (Int(hits % 5) + 1, Size(rolls % 48) + 1)
  source = "show {count}d6 count <= {top} == {count}"
  var endings = Endings()
  all_hit = Nat.from_u64(u64(top)).pow(count)
  endings[:shown(:truth(true))] = all_hit
  endings[:shown(:truth(false))] =
    Nat.from_u64(6).pow(count).checked_sub(all_hit) else panic("too many")
  answer = running.answers(parser.parse(source), 0)[0]
  expect printed_lines(histogram.draw(answer, [], true))
    == expected_lines(endings, source, false, true)
}
