import ./running

fn drawn(source: Str, shows_fractions: Bool = true, fold: Str? = none) -> Text {
  threshold = fold.map(text => Threshold.read(text) else panic("it's a percentage"))
  running.drawn(source, 2, shows_fractions, threshold)[0].text.trim_end()
}

test "numbers get bars, running totals and an average" {
  expect drawn("show 2d3 - 5") == """
    2d3 - 5
          chance  at least                                  exactly
      -3  11.11%   100.00%  ██████████                      1/9
      -2  22.22%    88.89%  ████████████████████            2/9
      -1  33.33%    66.67%  ██████████████████████████████  1/3
       0  22.22%    33.33%  ████████████████████            2/9
       1  11.11%    11.11%  ██████████                      1/9
      Average: -1.00 (exactly -1)
    """
}

test "a yes or no has no running totals and no average" {
  expect drawn(`show d20 > 13 as "Hit"`, shows_fractions: false) == """
    Hit
           chance
      yes  35.00%  ████████████████▎
       no  65.00%  ██████████████████████████████
    """
}

test "the share that was cut off has its own row, and counts toward no other" {
  expect drawn(`n = 0; while d2 == 1 { n += 1 }; show n`) == """
    n
                 chance  at least                                  exactly
              0  50.00%    87.50%  ██████████████████████████████  1/2
              1  25.00%    37.50%  ███████████████                 1/4
              2  12.50%    12.50%  ███████▌                        1/8
      (cut off)  12.50%            ███████▌                        1/8
      Average of the runs that finished: 0.57 (exactly 4/7)
    """
  expect drawn(`while yes {}; show 1`, shows_fractions: false) == """
    1
                  chance
      (cut off)  100.00%  ██████████████████████████████
    """
}

test "numbers come first, and then words in the script's order" {
  source = `r = d4; if r == 4 { r = "zap" } else if r == 1 { r = "miss" }; show r`
  expect drawn(source).lines()[2..].map(line => copy (line.words().first() else ""))
    == ["2", "3", "zap", "miss"]
}

test "a word that could pass for another row keeps its quotes" {
  source = `r = d4; if r == 1 { x = yes } else if r == 2 { x = "yes" }`
    + ` else if r == 3 { x = "no" } else { x = "(cut off)" }; show x`
  expect drawn(source) == """
    x
                   chance                                  exactly
              yes  25.00%  ██████████████████████████████  1/4
            "yes"  25.00%  ██████████████████████████████  1/4
               no  25.00%  ██████████████████████████████  1/4
      "(cut off)"  25.00%  ██████████████████████████████  1/4
    """
}

// Spaces around a word can't be told from a column's padding.
table Sample    | written: Str   | reads_as: Str {
  three         | "3"            | "3"
  word_three    | `"3"`          | "3"
  zero_three    | `"03"`         | "03"
  negative      | "-1"           | "-1"
  word_negative | `"-1"`         | "-1"
  truth         | "yes"          | "yes"
  word_yes      | `"yes"`        | "yes"
  padded_yes    | `" yes"`       | "yes"
  capital_yes   | `"Yes"`        | "Yes"
  falsehood     | "no"           | "no"
  word_no       | `"no"`         | "no"
  padded_no     | `"no "`        | "no"
  word_cut      | `"(cut off)"`  | "(cut off)"
  padded_cut    | `" (cut off)"` | "(cut off)"
}

type Samples = List<Sample> where 1 <= it.size <= 8

fn Sample.label_among(self, rows: Set<Sample>) -> Text {
  is_doubtful =
    @reads_as == "(cut off)" or rows.any(other => other != self and other.reads_as == @reads_as)
  if is_doubtful { @written } else { @reads_as }
}

test "no two rows look alike, and only a doubtful word has quotes" (
  shown: Samples,
  is_cut_off: Bool,
) {
  // A long shot makes the fractions long enough to be listed under "Exactly:".
  var source = "r = d{shown.size}; if 30d6 == 30 \{ r = 0; x = 7 }\n"
  for at, row in shown { source.add("if r == {at + 1} \{ x = {row.written} }\n") }
  if is_cut_off { source.add("while d2 == 1 \{}\n") }
  (chart, some(list)) = drawn(source + "show x").cut_text("Exactly:\n") else panic("it's listed")

  labels = chart.trim().lines()[2..].map(line => copy line.cut('%').0.cut_last(' ').0.trim())
  expect Set.of(labels).size == labels.size
  expect labels.has("(cut off)") == is_cut_off

  rows = Set.of(shown)
  expect Set.of(labels.filter(label => label is not "7" | "(cut off)"))
    == Set.of(shown.map(row => row.label_among(rows)))
  expect list.lines().map(line => copy line.cut(':').0.trim())[..labels.size] == labels
}

test "an answer says how likely its assumption is, or that it's impossible" {
  expect drawn("x = d6; show x == 6 given x > 3") == """
    x == 6 given x > 3
           chance                                  exactly
      yes  33.33%  ███████████████                 1/3
       no  66.67%  ██████████████████████████████  2/3
      Chance of what's assumed: 50.00% (exactly 1/2)
    """
  expect drawn(`n = 0; while d2 == 1 { n += 1 }; show n given n > 0`)
    .ends_with("Chance of what's assumed, within the limit: 37.50% (exactly 3/8)")
  expect drawn(`while d2 == 1 {}; show 1 given no`)
    .ends_with("Chance of what's assumed, within the limit: 0.00% (exactly 0)")
  expect drawn("show 1 given d6 > 6")
    == "1 given d6 > 6\n  What this assumes can't happen, so it has no odds."
}

test "long fractions are listed below" {
  expect drawn("show 30d6 == 30") == """
    30d6 == 30
            chance
      yes   <0.01%  ▏
       no  >99.99%  ██████████████████████████████
      Exactly:
        yes: 1/221073919720733357899776
        no: 221073919720733357899775/221073919720733357899776
    """
}

test "a folded tail leaves the cut-off share and the average as they were" {
  expect drawn("show d4 explode", fold: "7") == """
    d4 explode
                 chance  at least                                  exactly
              1  25.00%    98.44%  ██████████████████████████████  1/4
              2  25.00%    73.44%  ██████████████████████████████  1/4
              3  25.00%    48.44%  ██████████████████████████████  1/4
              5   6.25%    23.44%  ███████▌                        1/16
              6   6.25%    17.19%  ███████▌                        1/16
              7   6.25%    10.94%  ███████▌                        1/16
      9 or more   4.69%            █████▋                          3/64
      (cut off)   1.56%            █▉                              1/64
      Average of the runs that finished: 3.14 (exactly 22/7)
    """
}

test "a word keeps its quotes just if a row that's left after folding has the same label" {
  source = `x = d20; if x > 16 { x = "16" } else if x > 12 { x = "11 or more" }`
    + ` else if x > 2 and x < 11 { x = "1" }; show x`
  expect drawn(source, shows_fractions: false, fold: "11") == """
    x
                    chance
         2 or less  10.00%  ███████▌
        11 or more  10.00%  ███████▌
                16  20.00%  ███████████████
      "11 or more"  20.00%  ███████████████
                 1  40.00%  ██████████████████████████████
    """
}

test "the long fractions of a folded answer are listed below, by its rows' labels" {
  expect drawn("show 30d6 count 1", fold: "25").contains("\n    7 or more: ")
}
