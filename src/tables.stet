// Draws the answer to a `compare` as text.
import ./figures
import ./histogram { cut_off_label, percent, two_places }
import ./interpreter { Answer }
import ./value { Outcome }

// Stands in for a figure that doesn't exist.
const missing = "-"

type Row = List<Text>

pub fn side_by_side(sides: [Answer], words: [Text]) -> Text {
  outcomes = outcomes_of(sides)
  numbers = outcomes.filter_map(outcome => if outcome is :number(number) { number } else { none })
  titles = sides.map(side => copy side.title)
  is_any_cut_off = sides.any(side => side.is_any_cut_off())

  var rows: List<Row> = [row("chance", titles)]
  doubtful = histogram.doubtful_labels(outcomes, words)
  for outcome in outcomes {
    chances = sides.map(side => side.odds.map(odds => percent(figures.chance(odds, outcome))))
    rows.push(row(histogram.label_of(outcome, words, doubtful), or_missing(chances)))
  }

  if is_any_cut_off {
    shares = sides.map(side => side.odds.map(odds => percent(odds.share(odds.cut_off))))
    rows.push(row(cut_off_label, or_missing(shares)))
  }

  if not numbers.is_empty() { rows.push(row("at least", titles)) }
  columns = sides.map(side => side.odds.map(odds => figures.at_least(odds, numbers)))
  for at, number in numbers {
    chances = columns.map(column => column.map(found => percent(found[at])))
    rows.push(row("{number}", or_missing(chances)))
  }

  var text = "{titles.join(" vs ")}\n" + histogram.lined_up(rows, rows[0].size)
  if numbers.size == outcomes.size {
    means = sides.map(side => figures.average(side.odds else return none).map(two_places))
    text.add("  Average{histogram.which_runs(is_any_cut_off)}: {or_missing(means).join(" vs ")}\n")
  }

  text
}

// The outcomes of any side, in the order of their rows.
fn outcomes_of(sides: [Answer]) -> List<Outcome> {
  var outcomes = Set<Outcome>()
  for side in sides {
    if side.odds is some(odds) { outcomes.extend(odds.weights.keys()) }
  }

  outcomes.keys().sorted_by(histogram.row_order)
}

fn or_missing(cells: [Text?]) -> List<Text> { cells.map(cell => cell else missing) }

fn row(label: Str, cells: [Text]) -> Row { [copy label] + cells }
