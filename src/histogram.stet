// Draws an answer as text.
import big { Nat }
import unicode
import ./distribution { Distribution }
import ./figures { Row, is_share, rows_of }
import ./formats { indented, percent, two_places }
import ./fraction { Fraction }
import ./interpreter { Answer }
import ./labels { cut_off_label, doubtful_labels, label_of, which_runs }
import ./tails { Tails, Threshold }
import ./value { Outcome }

const bar_width = 30
const partial_blocks: List<Text> = ["", "▏", "▎", "▍", "▌", "▋", "▊", "▉"]

// A longer fraction would wrap its row, so then they're all listed below the histogram.
const widest_inline_fraction = 32

type Line { label: Text, chance: Fraction, at_least: Fraction? = none, bar: Text }

pub fn draw(answer: Answer, words: [Text], shows_fractions: Bool, fold: Threshold? = none) -> Text {
  odds =
    answer.odds else return "{answer.title}\n  What this assumes can't happen, so it has no odds.\n"
  var text = "{answer.title}\n" + chart(folded_lines(odds, words, fold), shows_fractions)
  if figures.average(odds) is some(mean) {
    label = "Average" + which_runs(not odds.cut_off.is_zero())
    text.add(note(label, two_places(mean), mean, shows_fractions))
  }

  if answer.assumption is some(event) {
    chance = event.share(event.weights.get(true) else Nat.zero())
    label = if event.cut_off.is_zero() {
      "Chance of what's assumed"
    } else {
      "Chance of what's assumed, within the limit"
    }

    text.add(note(label, percent(chance), chance, shows_fractions))
  }

  text
}

fn chart(lines: [Line], shows_fractions: Bool) -> Text {
  if not shows_fractions { return table(lines, []) }
  fractions = lines.map(line => line.chance.text())
  if fractions.all(text => text.size <= widest_inline_fraction) { return table(lines, fractions) }

  var text = table(lines, []) + "  Exactly:\n"
  for at, line in lines { text.add("    {line.label}: {fractions[at]}\n") }
  text
}

fn note(label: Str, rounded: Str, exact: Fraction, shows_fractions: Bool) -> Text {
  suffix = if shows_fractions { " (exactly {exact.text()})" } else { "" }
  "  {label}: {rounded}{suffix}\n"
}

fn table(lines: [Line], fractions: [Text]) -> Text {
  has_at_least = lines.any(line => line.at_least is not none)
  var rows: List<List<Text>> = [["", "chance", if has_at_least { "at least" } else { "" }, ""]]
  for line in lines {
    rows.push([line.label, percent(line.chance), line.at_least.map(percent) else "", line.bar])
  }

  if not fractions.is_empty() { rows[0].push("exactly") }
  for at, fraction in fractions { rows[at + 1].push(fraction) }
  if not has_at_least {
    for edit row in rows { row.remove(2) }
  }

  alignments = List.filled(if has_at_least { 3 } else { 2 }, unicode.Align.right)
  indented(unicode.format_table(rows, alignments))
}

fn folded_lines(odds: Distribution<Outcome>, words: [Text], fold: Threshold?) -> List<Line> {
  tails = Tails([odds], fold)

  // Folding makes a copy, and an answer may have millions of outcomes.
  if tails.is_empty() { return outcome_lines(odds, words, tails) }
  outcome_lines(tails.fold(odds), words, tails)
}

// The tails of `odds` have been folded already.
fn outcome_lines(odds: Distribution<Outcome>, words: [Text], tails: Tails) -> List<Line> {
  // Each outcome has a line with its own chance, and so do the runs that were cut off, if any were.
  claim result.size == odds.weights.size + if odds.cut_off.value() > 0 { 1 } else { 0 }
  claim every at, row in rows_of(odds) { result[at].has_chances_of(row, odds.total, tails) }
  claim if odds.cut_off.value() > 0 {
    result.last() is some(last)
      and last.label == "(cut off)"
      and is_share(last.chance, odds.cut_off, odds.total)
  }

  var tallest = copy odds.cut_off
  for _, weight in odds.weights {
    if weight.compare(tallest) > 0 { tallest = weight }
  }

  var lines = List<Line>()
  rows = rows_of(odds)
  doubtful = doubtful_labels(odds.weights.keys(), words, tails)
  for at, row in rows {
    invariant lines.size == at
      and every done in 0..at { lines[done].has_chances_of(rows[done], odds.total, tails) }

    lines.push(line_of(row, odds, tails, label_of(row.outcome, words, tails, doubtful), tallest))
  }

  if not odds.cut_off.is_zero() {
    lines.push(Line {
      label: cut_off_label,
      chance: odds.share(odds.cut_off),
      bar: bar(odds.cut_off, tallest),
    })
  }

  lines
}

fn line_of(
  row: Row,
  odds: Distribution<Outcome>,
  tails: Tails,
  take label: Text,
  tallest: Nat,
) -> Line {
  claim result.has_chances_of(row, odds.total, tails)

  has_at_least = row.outcome is :number(number) and not tails.has(number)
  Line {
    label,
    chance: odds.share(row.weight),
    at_least: if has_at_least { odds.share(row.this_or_more) } else { none },
    bar: bar(row.weight, tallest),
  }
}

spec fn Line.has_chances_of(self, row: Row, total: Nat, tails: Tails) -> Bool {
  opaque
  is_share(@chance, row.weight, total)
    and if @at_least is some(chance) {
      is_share(chance, row.this_or_more, total)
    } else {
      if row.outcome is :number(number) { tails.has(number) }
    }
}

// The bar is rounded up to an eighth of a column, so that every outcome can be seen.
fn bar(weight: Nat, tallest: Nat) -> Text {
  scaled = weight.to_integer().mul_int(8 * bar_width).div_rounded(tallest.to_integer(), :up)
  eighths = scaled?.to_int() else panic("no bar is longer than the tallest")
  "█".repeat(Size(eighths / 8)) + partial_blocks[eighths % 8]
}
