// Draws the answer to a `compare` as text.
import unicode
import ./distribution { Distribution }
import ./figures { Change, Figure, Measure }
import ./formats { indented, percent, two_places }
import ./fraction { Fraction }
import ./interpreter { Answer, Sweep }
import ./labels { cut_off_label, doubtful_labels, label_of, which_runs }
import ./tails { Tails, Threshold }
import ./value { Outcome }

// Stands in for a figure that doesn't exist, or a change that needs one.
const missing = "-"

// `has_doubt` says whether any change in the text has a `?`.
pub data Drawn { text: Text, has_doubt: Bool = false }

// What one side has in one row. The first side's change isn't printed.
type Cell { figure: Text, cut_off: Text? = none, change: Text = "" }

type Sheet { rows: List<List<Text>> = [], has_doubt: Bool = false }

pub fn side_by_side(sides: [Answer], words: [Text], fold: Threshold? = none) -> Drawn {
  var with_odds = List<read Distribution<Outcome>>()
  for side in sides {
    if side.odds is some(odds) { with_odds.push(odds) }
  }

  // Folding makes a copy, and a side may have millions of outcomes.
  tails = Tails(with_odds, fold)
  var sheet = if tails.is_empty() {
    sheet_of(sides, words, tails)
  } else {
    sheet_of(sides.map(side => folded(side, tails)), words, tails)
  }

  var text = "{sides.map(side => copy side.title).join(" vs ")}\n" + sheet.text()
  if with_odds.all(odds => odds.weights.all((outcome, _) => outcome is :number(_))) {
    means = sheet.cells(sides.map(side => figures.mean(side.odds else return none)), :average)
    others = means[1..].map(mean => " vs {mean.figure} ({mean.change})").join("")
    is_any_cut_off = sides.any(side => side.is_any_cut_off())
    text.add("  Average{which_runs(is_any_cut_off)}: {means[0].figure}{others}\n")
  }

  Drawn { text, has_doubt: sheet.has_doubt }
}

fn folded(side: Answer, tails: Tails) -> Answer {
  Answer { title: side.title, odds: side.odds.map(odds => tails.fold(odds)) }
}

// The tables of chances and of "at least". The sides' tails have been folded already.
fn sheet_of(sides: [Answer], words: [Text], tails: Tails) -> Sheet {
  outcomes = outcomes_of(sides)
  numbers = outcomes.filter_map(outcome => if outcome is :number(number) { number } else { none })
  titles = sides.map(side => copy side.title)

  var sheet = Sheet {}
  sheet.add("chance", headings(titles))
  doubtful = doubtful_labels(outcomes, words, tails)
  for outcome in outcomes {
    chances = sides.map(side => side.odds.map(odds => figures.chance(odds, outcome)))
    sheet.add(label_of(outcome, words, tails, doubtful), sheet.cells(chances, :chance))
  }

  if sides.any(side => side.is_any_cut_off()) {
    shares = sides.map(side => side.odds.map(odds => percent(odds.share(odds.cut_off))))
    sheet.add(cut_off_label, shares.map(share => Cell { figure: share else missing }))
  }

  if numbers.any(number => not tails.has(number)) { sheet.add("at least", headings(titles)) }
  columns = sides.map(side => side.odds.map(odds => figures.at_least(odds, numbers)))
  for at, number in numbers {
    if tails.has(number) { continue }
    chances = columns.map(column => column.map(found => copy found[at]))
    sheet.add("{number}", sheet.cells(chances, :chance))
  }

  sheet
}

// The outcomes of any side, in the order of their rows.
fn outcomes_of(sides: [Answer]) -> List<Outcome> {
  var outcomes = Set<Outcome>()
  for side in sides {
    if side.odds is some(odds) { outcomes.extend(odds.weights.keys()) }
  }

  outcomes.keys().sorted_by(outcome => outcome.row_order())
}

pub fn across(sweep: Sweep) -> Drawn {
  Sweep { name, values, measure, sides } = sweep
  titles = sides.map(side => copy side.title)
  is_cut_off = sides.map(side => side.is_any_cut_off())

  var sheet = Sheet {}, heads = headings(titles)
  for at, edit head in heads {
    if is_cut_off[at] { head.cut_off = cut_off_label }
  }

  sheet.add(name, heads)
  for row, number in values {
    var cells = sheet.cells(sides.map(side => side.by_value[row]?.figure(measure)), measure)
    for at, edit cell in cells {
      if is_cut_off[at] {
        cell.cut_off = sides[at].by_value[row].map(summary => percent(summary.cut_off)) else missing
      }
    }

    sheet.add("{number}", cells)
  }

  what = match measure {
    :chance => "chance of yes"
    :average => "average{which_runs(is_cut_off.has(true))}"
  }

  Drawn { text: "{titles.join(" vs ")}: {what}\n" + sheet.text(), has_doubt: sheet.has_doubt }
}

fn headings(titles: [Text]) -> List<Cell> {
  titles.map(title => Cell { figure: title, change: "change" })
}

// Writes each side's figure and change, and remembers whether any change is doubtful.
fn Sheet.cells(edit self, sides: [Figure?], measure: Measure) -> List<Cell> {
  var cells = List<Cell>()
  for at, side in sides {
    var cell = Cell { figure: missing, change: missing }
    if side is some(figure) {
      cell.figure = rounded(figure.amount, measure)
      if at > 0 and sides[0] is some(first) {
        change = figures.change(first, figure, measure)
        cell.change = change_text(change, measure)
        if change.is_doubtful { @has_doubt = true }
      }
    }

    cells.push(cell)
  }

  cells
}

fn Sheet.add(edit self, label: Str, cells: [Cell]) {
  var row: List<Text> = [label]
  for at, cell in cells {
    row.push(cell.figure)
    if cell.cut_off is some(share) { row.push(share) }
    if at > 0 { row.push(cell.change) }
  }

  @rows.push(row)
}

fn Sheet.text(self) -> Text {
  indented(unicode.format_table(@rows, List.filled(@rows[0].size, unicode.Align.right)))
}

fn rounded(amount: Fraction, measure: Measure) -> Text {
  match measure {
    :chance => percent(amount)
    :average => two_places(amount)
  }
}

// The sign is the exact amount's, so it's there even if that rounds to nothing.
fn change_text(change: Change, measure: Measure) -> Text {
  top = change.amount.numerator
  sign = if top.is_zero() { "" } else if top.negative { "-" } else { "+" }
  "{sign}{rounded(change.amount.abs(), measure)}{if change.is_doubtful { "?" } else { "" }}"
}
