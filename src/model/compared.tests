// A model of `compare`, from README.md's words. It plays out each side at each value as a script of
// its own that ends in `show`, and then works out what has to be printed, apart from the spacing.
import big { Integer, Nat }
import random
import ../mistake { Mistake }
import ../running
import ./maker { Mood }
import ./model { Ending, Endings, Slip }
import ./printed { Fold, Ratio }
import ./scripts { Line, Sample, Section }
import ./writer

// `rows` has each side's endings at each value. Without a range, the one value isn't used.
pub data Trial {
  source: Text,
  limit: Size,
  has_range: Bool,
  rows: List<(Int, List<Endings>)> = [],
  slips: Set<Slip> = Set(),
  fold: Fold? = none,
}

pub fn next_trial(edit rng: random.Rng, mood: Mood, has_range: Bool) -> Trial {
  loop {
    sample = writer.written(maker.made_up_sides(edit rng, mood, has_range), u64(rng.below(1000)))
    if played(sample, Size(rng.below(4)), has_range) is some(trial) { return trial }
  }
}

fn played(sample: Sample, limit: Size, has_range: Bool) -> Trial? {
  texts = sample.source.split_text("\nshow ").list()
  sides = List.filled_by(sample.sections.size, at => "{texts[at + 1]} as \"s{at}\"")
  range = if has_range { " for v from -1 to 4 by 2" } else { "" }
  var trial = Trial { source: "{texts[0]}\ncompare {sides.join(",\n")}{range}", limit, has_range }
  for v in [-1, 1, 3].first_items(if has_range { 3 } else { 1 }) {
    lines = sample.sections[0].lines + [Line.set("v", maker.constant(v))]
    var row = List<Endings>()
    for at, side in sample.sections {
      alone = Sample {
        ..sample,
        sections: [Section { ..side, lines }],
        source: texts[0] + sides[at],
      }

      runs = try model.play_out(alone, limit)
      trial.slips.add_all(runs.slips)
      row.push(model.rows(runs.questions[0]))
    }

    trial.rows.push((v, row))
  }

  trial
}

fn Trial.all_endings(self) -> Endings {
  var found = Endings()
  for (_, row) in @rows {
    for side in row {
      for ending, weight in side { found[ending] = weight }
    }
  }

  found
}

fn chance(side: Endings, counts: fn(Ending) -> Bool) -> Ratio? {
  if side.is_empty() { none } else { printed.share(side.filter((each, _) => counts(each)), side) }
}

fn cut_off(side: Endings) -> Ratio {
  chance(side, ending => ending is :cut_off) else panic("it has some runs")
}

fn cut_off_text(side: Endings) -> Text {
  if side.is_empty() { "-" } else { cut_off(side).percent() }
}

fn minus(a: Ratio, b: Ratio) -> Ratio {
  top = a.top.mul(b.bottom.to_integer()).sub(b.top.mul(a.bottom.to_integer()))
  Ratio { top, bottom: a.bottom.mul(b.bottom) }
}

fn is_at_least(a: Ratio, b: Ratio) -> Bool { not minus(a, b).top.negative }

// One figure of one side.
type Entry { side: Endings, figure: Ratio?, is_average: Bool = false }

fn chances(row: [Endings], counts: fn(Ending) -> Bool) -> List<Entry> {
  row.map(side => Entry { side, figure: chance(side, counts) })
}

fn averages(row: [Endings]) -> List<Entry> {
  row.map(side => Entry {
    side,
    figure: printed.average(side.filter((ending, _) => ending is :shown(_))),
    is_average: true,
  })
}

fn Entry.text(self) -> Text {
  figure = @figure else return "-"
  if @is_average { figure.rounded() } else { figure.percent() }
}

fn Entry.change_from(self, first: Entry) -> Text {
  (some(old_figure), some(new_figure)) = (first.figure, @figure) else return "-"
  (sign, gap, lower) = match minus(new_figure, old_figure).top.sign() {
    1 => ("+", minus(new_figure, old_figure), first.side)
    -1 => ("-", minus(old_figure, new_figure), @side)
    else => ("", minus(old_figure, old_figure), @side)
  }

  one_percent = Ratio { top: Integer.from_int(1), bottom: Nat.from_u64(100) }
  is_marked = if @is_average {
    is_at_least(cut_off(first.side), one_percent) or is_at_least(cut_off(@side), one_percent)
  } else if sign == "" {
    first.side.has(:cut_off) or @side.has(:cut_off)
  } else {
    is_at_least(cut_off(lower), gap)
  }

  "{sign}{Entry { ..self, figure: gap }.text()}{if is_marked { "?" } else { "" }}"
}

// `extra` is the positions of the sides that have a column for their cut-off share.
fn line(label: Str, entries: [Entry], extra: [Size] = []) -> Text {
  var text = copy label
  for at, entry in entries {
    text.add(" {entry.text()}")
    if extra.has(at) { text.add(" {cut_off_text(entry.side)}") }
    if at > 0 { text.add(" {entry.change_from(entries[0])}") }
  }

  text
}

fn Trial.heading(self, label: Str, extra: [Size] = []) -> Text {
  var text = copy label
  for at in 0..@rows[0].1.size {
    text.add(" s{at}")
    if extra.has(at) { text.add(" (cut off)") }
    if at > 0 { text.add(" change") }
  }

  text
}

fn Trial.title(self) -> Text { List.filled_by(@rows[0].1.size, at => "s{at}").join(" vs ") }

fn Trial.which_runs(self) -> Text {
  if @all_endings().has(:cut_off) { " of the runs that finished" } else { "" }
}

fn Trial.side_by_side(self) -> List<Text> {
  (row, endings) = (@rows[0].1, @all_endings())
  var lines: List<Text> = [@title(), @heading("chance")], numbers = List<Int>()
  for each in printed.rows_of(row, @source, @fold) {
    if each.number() is some(number) { numbers.push(number) }
    lines.push(
      if each.endings is [:cut_off] {
        "(cut off) " + row.map(cut_off_text).join(" ")
      } else {
        line(each.label, chances(row, ending => each.endings.has(ending)))
      }
    )
  }

  if not numbers.is_empty() { lines.push(@heading("at least")) }
  for least in numbers {
    lines.push(line("{least}", chances(row, each => each is :shown(:number(n)) and n >= least)))
  }

  if endings.all((ending, _) => ending is :shown(:number(_)) | :cut_off) {
    means = averages(row)
    others = means[1..].map(mean => " vs {mean.text()} ({mean.change_from(means[0])})")
    lines.push("Average{@which_runs()}: {means[0].text()}{others.join("")}")
  }

  lines
}

fn Trial.has_truths(self) -> Bool { @all_endings().any((each, _) => each is :shown(:truth(_))) }

fn Trial.across(self) -> List<Text> {
  extra = List
    .filled_by(@rows[0].1.size, at => Size(at))
    .filter(at => @rows.any(((_, row)) => row[at].has(:cut_off)))
  what = if @has_truths() { "chance of yes" } else { "average{@which_runs()}" }
  ["{@title()}: {what}", @heading("v", extra)] + @rows.map(
    ((v, row)) => line(
      "{v}",
      if @has_truths() {
        chances(row, each => each is :shown(:truth(true)))
      } else {
        averages(row)
      },
      extra,
    )
  )
}

// Returns words from the message for each mistake that the script has.
pub fn Trial.mistakes(self) -> List<Text> {
  var found = @slips.map(slip => copy slip.problem.message_has)
  if not @has_range { return found }
  endings = @all_endings().keys()
  if endings.any(each => each is :shown(:word(_))) { found.push("can give a word") }
  if @has_truths() and endings.any(each => each is :shown(:number(_))) {
    found.push("both numbers")
  }

  found
}

// Says how the program differs from the model, with the script, or else returns "".
pub fn Trial.disagreement(self) -> Text {
  details =
    "with --limit {@limit}, the fold {@fold else 0}, and the mistakes {@mistakes()}:{@source}"
  all_drawn = running.drawn(
    @source,
    @limit,
    fold: printed.threshold(@fold),
  ) catch Mistake(mistake) {
    is_reached = @mistakes().any(words => mistake.message.contains(words))
    return if is_reached { "" } else { "no run reaches {mistake}, {details}" }
  }

  if not @mistakes().is_empty() { return "a mistake was missed, {details}" }
  drawn = all_drawn[0]
  expected = if @has_range { @across() } else { @side_by_side() }
  is_right = drawn.text.lines().map(each => each.words().list().join(" ")) == expected
    and drawn.has_doubt == expected.any(each => each.has('?'))
  if is_right {
    ""
  } else {
    "expected\n{expected.join("\n")}\nbut got\n{drawn.text}{details}"
  }
}

test "a `compare` prints what playing out each side by itself gives" (
  seed: u64,
  has_range: Bool,
  fold: Fold,
) {
  set_time_limit(120s)
  var rng = random.new(seed)
  for mood in [Mood.careful, :careful, :careful, :careless, :huge] {
    trial = next_trial(edit rng, mood, has_range)
    expect trial.disagreement() == ""
    if not has_range { expect Trial { ..trial, fold }.disagreement() == "" }
  }
}

// Otherwise a change to the maker could leave the test above with nothing to find.
test "made-up sides reach each kind of figure, change and mistake" {
  set_time_limit(120s)
  var rng = random.new(1)
  var unseen: List<Text> = [
    "%?", "0.00%?", "?)", " - -", "(-)", "(cut off) change", "chance of yes", "can give a word",
    "both numbers",
  ]

  for _ in 0..500 {
    trial = next_trial(edit rng, :careful, rng.below(2) == 0)
    expect trial.disagreement() == ""
    var lines = trial.mistakes()
    if lines.is_empty() {
      lines = if trial.has_range { trial.across() } else { trial.side_by_side() }
    }

    unseen.retain(text => not lines.any(each => each.contains(text)))
    if unseen.is_empty() { break }
  }

  expect unseen == []
}
