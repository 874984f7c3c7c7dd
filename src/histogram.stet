// Draws an answer as text.
import big { Integer, Nat }
import unicode
import ./distribution { Distribution }
import ./fraction { Fraction }
import ./interpreter { Answer }
import ./value { Outcome }

const bar_width = 30
const partial_blocks: List<Text> = ["", "▏", "▎", "▍", "▌", "▋", "▊", "▉"]

// A longer fraction would wrap its row, so then they're all listed below the histogram.
const widest_inline_fraction = 32

type Line { label: Text, chance: Fraction, at_least: Text = "", bar: Text }

pub fn draw(answer: Answer, words: [Text], shows_fractions: Bool) -> Text {
  odds =
    answer.odds else return "{answer.title}\n  What this assumes can't happen, so it has no odds.\n"
  var text = "{answer.title}\n" + chart(outcome_lines(odds, words), shows_fractions)
  if average(odds) is some(mean) {
    label = if odds.cut_off.is_zero() { "Average" } else { "Average of the runs that finished" }
    text.add(note(label, two_places(mean), mean, shows_fractions))
  }

  if answer.assumption is some(event) {
    chance = event.share(event.weights.get(true) else Nat.zero())
    label = if event.cut_off.is_zero() {
      "Chance of what's assumed"
    } else {
      "Chance of what's assumed, within the limit"
    }

    text.add(note(label, percent(chance), chance, shows_fractions))
  }

  text
}

fn chart(lines: [Line], shows_fractions: Bool) -> Text {
  if not shows_fractions { return table(lines, []) }
  fractions = lines.map(line => line.chance.text())
  if fractions.all(text => text.size <= widest_inline_fraction) { return table(lines, fractions) }

  var text = table(lines, []) + "  Exactly:\n"
  for at, line in lines { text.add("    {line.label}: {fractions[at]}\n") }
  text
}

fn note(label: Str, rounded: Str, exact: Fraction, shows_fractions: Bool) -> Text {
  suffix = if shows_fractions { " (exactly {exact.text()})" } else { "" }
  "  {label}: {rounded}{suffix}\n"
}

fn table(lines: [Line], fractions: [Text]) -> Text {
  has_at_least = lines.any(line => not line.at_least.is_empty())
  var rows: List<List<Text>> = [["", "chance", if has_at_least { "at least" } else { "" }, ""]]
  for line in lines {
    rows.push([line.label, percent(line.chance), line.at_least, line.bar])
  }

  if not fractions.is_empty() { rows[0].push("exactly") }
  for at, fraction in fractions { rows[at + 1].push(fraction) }
  if not has_at_least {
    for edit row in rows { row.remove(2) }
  }

  alignments = List.filled(if has_at_least { 3 } else { 2 }, unicode.Align.right)
  unicode.format_table(rows, alignments).lines().map(line => "  {line}".trim_end() + "\n").join("")
}

fn outcome_lines(odds: Distribution<Outcome>, words: [Text]) -> List<Line> {
  var tallest = copy odds.cut_off
  for _, weight in odds.weights {
    if weight.compare(tallest) > 0 { tallest = weight }
  }

  var lines = List<Line>(), this_or_more = Nat.zero()
  for row in reverse sorted_rows(odds) {
    var at_least = ""
    if row.key is :number(_) {
      this_or_more = this_or_more.add(row.value)
      at_least = percent(odds.share(this_or_more))
    }

    label = label_of(row.key, words)
    chance = odds.share(row.value)
    lines.push(Line { label, chance, at_least, bar: bar(row.value, tallest) })
  }

  lines.reverse()
  if not odds.cut_off.is_zero() {
    lines.push(Line {
      label: "(cut off)",
      chance: odds.share(odds.cut_off),
      bar: bar(odds.cut_off, tallest),
    })
  }

  lines
}

// Numbers come first, then yes and no, and then words in the order that the script mentions them.
fn sorted_rows(odds: Distribution<Outcome>) -> List<MapEntry<Outcome, Nat>> {
  claim result.sum(row => row.value.value()) + odds.cut_off.value() == odds.total.value()

  odds.weights.entry_list().sorted_by(row => match row.key {
    :number(number) => (0, number)
    :truth(truth) => (1, Int(not truth))
    :word(word) => (2, Int(word))
  })
}

fn label_of(value: Outcome, words: [Text]) -> Text {
  match value {
    :number(number) => "{number}"
    :truth(truth) => if truth { "yes" } else { "no" }
    :word(word) => words[word]
  }
}

// Returns the average of the runs that finished, if they all gave numbers.
fn average(odds: Distribution<Outcome>) -> Fraction? {
  var sum = Integer.from_int(0), finished = Nat.zero()
  for value, weight in odds.weights {
    :number(number) = value else return none
    sum = sum.add(weight.to_integer().mul_int(number))
    finished = finished.add(weight)
  }

  if finished.is_zero() { none } else { Fraction(sum, finished) }
}

// Rounding never makes a possible event look impossible, or a doubtful one look certain.
fn percent(chance: Fraction) -> Text {
  rounded = two_places(Fraction(chance.numerator.mul_int(100), chance.denominator))
  is_whole = chance.denominator.to_u64() == 1
  match rounded {
    "0.00" if not is_whole => "<0.01%"
    "100.00" if not is_whole => ">99.99%"
    else => "{rounded}%"
  }
}

fn two_places(number: Fraction) -> Text {
  hundredths = number.numerator.mul_int(100).div_rounded(number.denominator.to_integer(), :half_up)
    else panic("a denominator is never zero")
  digits = hundredths.magnitude.decimal().pad_start(3, '0')
  sign = if hundredths.negative { "-" } else { "" }
  "{sign}{digits[..digits.size - 2]}.{digits[digits.size - 2..]}"
}

// The bar is rounded up to an eighth of a column, so that every outcome can be seen.
fn bar(weight: Nat, tallest: Nat) -> Text {
  scaled = weight.to_integer().mul_int(8 * bar_width).div_rounded(tallest.to_integer(), :up)
  eighths = scaled?.to_int() else panic("no bar is longer than the tallest")
  "█".repeat(Size(eighths / 8)) + partial_blocks[eighths % 8]
}
