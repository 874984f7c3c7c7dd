// Draws an answer as text.
import big { Integer, Nat }
import unicode
import ./distribution { Distribution, weight_of }
import ./figures { is_share, weight_from }
import ./fraction { Fraction }
import ./interpreter { Answer }
import ./tails { Tails, Threshold }
import ./value { Outcome }

pub const cut_off_label = "(cut off)"
const bar_width = 30
const partial_blocks: List<Text> = ["", "▏", "▎", "▍", "▌", "▋", "▊", "▉"]

// A longer fraction would wrap its row, so then they're all listed below the histogram.
const widest_inline_fraction = 32

type Line { label: Text, chance: Fraction, at_least: Fraction? = none, bar: Text }

pub fn draw(answer: Answer, words: [Text], shows_fractions: Bool, fold: Threshold? = none) -> Text {
  odds =
    answer.odds else return "{answer.title}\n  What this assumes can't happen, so it has no odds.\n"
  var text = "{answer.title}\n" + chart(folded_lines(odds, words, fold), shows_fractions)
  if figures.average(odds) is some(mean) {
    label = "Average" + which_runs(not odds.cut_off.is_zero())
    text.add(note(label, two_places(mean), mean, shows_fractions))
  }

  if answer.assumption is some(event) {
    chance = event.share(event.weights.get(true) else Nat.zero())
    label = if event.cut_off.is_zero() {
      "Chance of what's assumed"
    } else {
      "Chance of what's assumed, within the limit"
    }

    text.add(note(label, percent(chance), chance, shows_fractions))
  }

  text
}

// What to add to the word "average".
pub fn which_runs(is_any_cut_off: Bool) -> Text {
  if is_any_cut_off { " of the runs that finished" } else { "" }
}

fn chart(lines: [Line], shows_fractions: Bool) -> Text {
  if not shows_fractions { return table(lines, []) }
  fractions = lines.map(line => line.chance.text())
  if fractions.all(text => text.size <= widest_inline_fraction) { return table(lines, fractions) }

  var text = table(lines, []) + "  Exactly:\n"
  for at, line in lines { text.add("    {line.label}: {fractions[at]}\n") }
  text
}

fn note(label: Str, rounded: Str, exact: Fraction, shows_fractions: Bool) -> Text {
  suffix = if shows_fractions { " (exactly {exact.text()})" } else { "" }
  "  {label}: {rounded}{suffix}\n"
}

fn table(lines: [Line], fractions: [Text]) -> Text {
  has_at_least = lines.any(line => line.at_least is not none)
  var rows: List<List<Text>> = [["", "chance", if has_at_least { "at least" } else { "" }, ""]]
  for line in lines {
    rows.push([line.label, percent(line.chance), line.at_least.map(percent) else "", line.bar])
  }

  if not fractions.is_empty() { rows[0].push("exactly") }
  for at, fraction in fractions { rows[at + 1].push(fraction) }
  if not has_at_least {
    for edit row in rows { row.remove(2) }
  }

  alignments = List.filled(if has_at_least { 3 } else { 2 }, unicode.Align.right)
  indented(unicode.format_table(rows, alignments))
}

pub fn indented(text: Str) -> Text {
  text.lines().map(line => "  {line}".trim_end() + "\n").join("")
}

fn folded_lines(odds: Distribution<Outcome>, words: [Text], fold: Threshold?) -> List<Line> {
  tails = Tails([odds], fold)

  // Folding makes a copy, and an answer may have millions of outcomes.
  if tails.is_empty() { return outcome_lines(odds, words, tails) }
  outcome_lines(tails.fold(odds), words, tails)
}

// The tails of `odds` have been folded already.
fn outcome_lines(odds: Distribution<Outcome>, words: [Text], tails: Tails) -> List<Line> {
  // Each outcome has a line with its own chance, and so do the runs that were cut off, if any were.
  claim result.size == odds.weights.size + if odds.cut_off.value() > 0 { 1 } else { 0 }
  claim every at, row in rows_of(odds) { result[at].has_chances_of(row, odds.total, tails) }
  claim if odds.cut_off.value() > 0 {
    result.last() is some(last)
      and last.label == "(cut off)"
      and is_share(last.chance, odds.cut_off, odds.total)
  }

  var tallest = copy odds.cut_off
  for _, weight in odds.weights {
    if weight.compare(tallest) > 0 { tallest = weight }
  }

  var lines = List<Line>()
  rows = rows_of(odds)
  doubtful = doubtful_labels(odds.weights.keys(), words, tails)
  for at, row in rows {
    invariant lines.size == at
      and every done in 0..at { lines[done].has_chances_of(rows[done], odds.total, tails) }

    lines.push(line_of(row, odds, tails, label_of(row.outcome, words, tails, doubtful), tallest))
  }

  if not odds.cut_off.is_zero() {
    lines.push(Line {
      label: cut_off_label,
      chance: odds.share(odds.cut_off),
      bar: bar(odds.cut_off, tallest),
    })
  }

  lines
}

fn line_of(
  row: Row,
  odds: Distribution<Outcome>,
  tails: Tails,
  take label: Text,
  tallest: Nat,
) -> Line {
  claim result.has_chances_of(row, odds.total, tails)

  has_at_least = row.outcome is :number(number) and not tails.has(number)
  Line {
    label,
    chance: odds.share(row.weight),
    at_least: if has_at_least { odds.share(row.this_or_more) } else { none },
    bar: bar(row.weight, tallest),
  }
}

spec fn Line.has_chances_of(self, row: Row, total: Nat, tails: Tails) -> Bool {
  opaque
  is_share(@chance, row.weight, total)
    and if @at_least is some(chance) {
      is_share(chance, row.this_or_more, total)
    } else {
      if row.outcome is :number(number) { tails.has(number) }
    }
}

type Row { outcome: Outcome, weight: Nat, this_or_more: Nat }

fn rows_of(odds: Distribution<Outcome>) -> List<Row> {
  claim result.map(row => row.outcome) == sorted_rows(odds).map(entry => entry.key)
  claim every row in result { row.weight.value() == weight_of(odds.weights, row.outcome) }
  claim result.sum(row => row.weight.value()) + odds.cut_off.value() == odds.total.value()

  // "At least" counts just the runs that finished with that number or a higher one.
  claim every row in result {
    if row.outcome is :number(least) {
      row.this_or_more.value() == weight_from(odds.weights.entry_list(), least)
    }
  }

  entries = sorted_rows(odds)
  var rows = List<Row>(), this_or_more = Nat.zero()
  for at, entry in reverse entries {
    invariant rows.size == entries.size - at
    invariant every place, row in rows { row.outcome == entries[entries.size - 1 - place].key }
    invariant rows.sum(row => row.weight.value()) == entries[at..].sum(each => each.value.value())
    invariant this_or_more.value() == weight_from(entries[at..], Int.min_value())
    invariant every row in rows {
      row.weight.value() == weight_of(odds.weights, row.outcome)
        and if row.outcome is :number(least) {
          row.this_or_more.value() == weight_from(entries, least)
        }
    }

    if entry.key is :number(_) { this_or_more = this_or_more.add(entry.value) }
    proof higher_numbers_come_later(entries, at)
    rows.push(Row { outcome: entry.key, weight: entry.value, this_or_more })
  }

  rows.reverse()
  rows
}

spec fn numbers_rise(entries: [MapEntry<Outcome, Nat>]) -> Bool {
  every later in 0..entries.size {
    every earlier in 0..later {
      if entries[earlier].key is :number(a) and entries[later].key is :number(b) { a < b }
    }
  }
}

proof fn higher_numbers_come_later(entries: [MapEntry<Outcome, Nat>], at: Int) {
  require numbers_rise(entries), 0 <= at < entries.size
  claim if entries[at].key is :number(least) {
    weight_from(entries, least) == weight_from(entries[at..], Int.min_value())
  }

  // No number before this one is high enough, and every one from here on is.
  if entries[at].key is :number(least) {
    prove weight_from(entries[..at], least) == 0
    prove weight_from(entries[at..], least) == weight_from(entries[at..], Int.min_value())
  }
}

fn sorted_rows(odds: Distribution<Outcome>) -> List<MapEntry<Outcome, Nat>> {
  claim result.sum(row => row.value.value()) + odds.cut_off.value() == odds.total.value()
  claim is_permutation(result, odds.weights.entry_list()) and numbers_rise(result)

  odds.weights.entry_list().sorted_by(row => row_order(row.key))
}

// Numbers come first, then yes and no, and then words in the order that the script mentions them.
pub fn row_order(outcome: Outcome) -> (Int, Int) {
  match outcome {
    :number(number) => (0, number)
    :truth(truth) => (1, Int(not truth))
    :word(word) => (2, Int(word))
  }
}

// No word holds a quote, so a label with quotes is unlike any other.
pub fn label_of(value: Outcome, words: [Text], tails: Tails, doubtful: Set<Text>) -> Text {
  label = bare_label(value, words, tails)
  if value is :word(_) and doubtful.has(label.trim()) { "\"{label}\"" } else { label }
}

// Returns the labels that could mean two things. Spaces around one look like its column's padding.
pub fn doubtful_labels(outcomes: [Outcome], words: [Text], tails: Tails) -> Set<Text> {
  var seen = Set<Text>(), doubtful = Set<Text>()
  doubtful.add(cut_off_label)
  for outcome in outcomes {
    label = bare_label(outcome, words, tails)
    if not seen.add(label.trim()) { doubtful.add(label.trim()) }
  }

  doubtful
}

fn bare_label(value: Outcome, words: [Text], tails: Tails) -> Text {
  match value {
    :number(number) => tails.label(number)
    :truth(truth) => if truth { "yes" } else { "no" }
    :word(word) => words[word]
  }
}

// Rounding never makes a possible event look impossible, or a doubtful one look certain.
pub fn percent(chance: Fraction) -> Text {
  rounded = two_places(Fraction(chance.numerator.mul_int(100), chance.denominator))
  is_whole = chance.denominator.to_u64() == 1
  match rounded {
    "0.00" if not is_whole => "<0.01%"
    "100.00" if not is_whole => ">99.99%"
    else => "{rounded}%"
  }
}

pub fn two_places(number: Fraction) -> Text {
  hundredths = in_hundredths(number)
  digits = hundredths.magnitude.decimal().pad_start(3, '0')
  sign = if hundredths.negative { "-" } else { "" }
  "{sign}{digits[..digits.size - 2]}.{digits[digits.size - 2..]}"
}

fn in_hundredths(number: Fraction) -> Integer {
  // It's never out by more than half of a hundredth.
  spec error = result.value() * number.denominator.value() - 100 * number.numerator.value()
  claim -number.denominator.value() <= 2 * error <= number.denominator.value()

  number.numerator.mul_int(100).div_rounded(number.denominator.to_integer(), :half_up)
    else panic("a denominator is never zero")
}

// The bar is rounded up to an eighth of a column, so that every outcome can be seen.
fn bar(weight: Nat, tallest: Nat) -> Text {
  scaled = weight.to_integer().mul_int(8 * bar_width).div_rounded(tallest.to_integer(), :up)
  eighths = scaled?.to_int() else panic("no bar is longer than the tallest")
  "█".repeat(Size(eighths / 8)) + partial_blocks[eighths % 8]
}
