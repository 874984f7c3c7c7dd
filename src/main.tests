// These tests run the real main on a simulated machine.
import random
import server/scenarios { CommandResult, run_command, start_command, write_file }
import ./model/agreement
import ./model/maker { Mood }

fn with_tool(scene: fn()) {
  scenarios.run(main, autostart: false, files: [("coin.dice", "show d2\n")], scene)
}

const coin = """
  d2
       chance  at least                                  exactly
    1  50.00%   100.00%  ██████████████████████████████  1/2
    2  50.00%    50.00%  ██████████████████████████████  1/2
    Average: 1.50 (exactly 3/2)

  """

test "the script can be a file, standard input or an argument" with scenarios {
  with_tool(() => {
    expect run_command("coin.dice") == CommandResult { stdout: coin }
    expect run_command("", input: "show d2") == CommandResult { stdout: coin }
    expect run_command("-", input: "\u{feff}show d2\r\n") == CommandResult { stdout: coin }
    expect run_command("-e 'show d2; show d2'") == CommandResult { stdout: "{coin}\n{coin}" }
    expect not run_command("coin.dice --no-fractions").stdout.contains("/")
  })
}

test "the limit can be chosen, and is mentioned only if it cut something off" with scenarios {
  with_tool(() => {
    write_file("count.dice", `n = 0; while n < 21 { n += 1 }; show n`)
    expect run_command("count.dice").stdout.ends_with(
      "\n\nSome runs were cut off by the limit of 20. Raise --limit to follow them further.\n"
    )
    expect run_command("count.dice --limit 21").stdout.ends_with("Average: 21.00 (exactly 21)\n")
    expect run_command("count.dice --limit -1").exit_code == 2
  })
}

test "a script with a mistake gives no odds" with scenarios {
  with_tool(() => {
    write_file("bad.dice", "show d6\nshow 6 / (d6 - 1)\n")
    expect run_command("bad.dice") == CommandResult {
      exit_code: 1,
      stderr: "bad.dice:2:8: this can divide by zero\n  show 6 / (d6 - 1)\n         ^\n",
    }

    expect run_command("", input: "show ?").stderr.starts_with("-:1:6: ")
    expect run_command("-e 'x = 1'") == CommandResult {
      exit_code: 1,
      stderr: "-e:1:6: the script asks nothing, so add a line such as `show 2d6`\n  x = 1\n       ^\n",
    }
  })
}

test "a script with too many states is stopped, and gives no odds" with scenarios {
  with_tool(() => {
    write_file("big.dice", "show d2\nshow d20\n")
    expect run_command("big.dice --max-states 10") == CommandResult {
      exit_code: 4,
      stderr: "big.dice:2:6: this has more than 10 states, which is all that --max-states allows."
        + " A lower --limit usually helps, or saving fewer rolls at once\n  show d20\n       ^\n",
    }

    huge = run_command("-e 'show d1000000000000'")
    expect huge.exit_code == 4 and huge.stdout == "" and huge.stderr.contains("than 2000000 states")
    expect run_command(`--max-states 100 -e 's = 0; repeat 30 { s += d2 }; show s >= 45'`)
      == CommandResult {
        stdout: """
          s >= 45
                 chance                                  exactly
            yes  57.22%  ██████████████████████████████  76803709/134217728
             no  42.78%  ██████████████████████▌         57414019/134217728

          """,
      }

    expect run_command("coin.dice --max-states 0").exit_code == 2
    expect run_command("coin.dice --max-states {Int.max_value()}").stdout == coin
  })
}

fn run_capped(script: Str, max_states: Int, limit: Size = 20) -> CommandResult {
  run_command("--max-states {max_states} --limit {limit}", input: script)
}

// Each grows in a different way, and would never end if it weren't stopped.
table Endless    | script: Str                                       | column: Int {
  faces          | "show 1 + d1000000000000"                         | 10
  sums           | "show 1000000000000d6"                            | 6
  kept           | "show 1000000000000d6 keep highest"               | 6
  pools          | "p = 90d90; show size(p)"                         | 5
  exploded_pools | "p = 9d10 explode; show p count >= 8"             | 5
  rerolled       | "show 9d6 explode reroll lowest"                  | 6
  gathered       | "show [1, 90d90] reroll highest"                  | 6
  arithmetic     | "show d99 * d99 * d99 * d99 * d99 * d99 * d99"    | 6
  saved          | `x = 0; repeat 60 { x = 2 * x + d2 }; show x`     | 24
  branches       | `x = 0; repeat 60 { x = 2 * x; if d2 == 1 { x += 1 } }; show x` | 34
  passes         | `x = 0; while d2 == 1 { x = 8 * x + d8 }; show x` | 14
  in_a_call      | `define f() { return 90d90 }; show 1; show f()`   | 21
}

test "however a script grows, it's stopped at that place" with scenarios {
  endless = each(Endless.all)
  with_tool(() => {
    result = run_capped(endless.script, 1000)
    expect result.exit_code == 4 and result.stdout == ""
    expect result.stderr.starts_with("-:1:{endless.column}: this has more than 1000 states")
  })
}

table Counted | script: Str                                       | states: Int {
  die         | "show d6"                                         | 6
  equal_faces | "show d[1, 1, 1, 2, 2, 3]"                        | 3
  sums        | "show 10d6"                                       | 51
  mixed_sums  | "show [2d6, 3d4, 1]"                              | 20
  successes   | "show 30d2 count 1"                               | 31
  exploded    | "show d2 explode"                                 | 21
  pools       | "p = 3d4; show size(p)"                           | 20
  saved       | "a = d6; b = d6; show a + b"                      | 36
  running_sum | `s = 0; repeat 30 { s += d2 }; show s >= 45`      | 31
  outcomes    | "a = d6; show 10 * a + d6"                        | 36
  assumed     | "a = d6; show a given d2 == 1"                    | 12
  arguments   | `define f(a, b) { return a + b }; show f(d6, d6)` | 36
  sides       | "compare d6, d6 + 6, d6 + 12"                     | 6
  own_needs   | "a = d6; b = d6; compare a given d2 == 1, b"      | 36
  values      | "a = d6; compare a + 6 * n, a for n from 1 to 9"  | 6
  counts      | `a = d6; repeat d3 {}; show a`                    | 18
}

test "a script may have just as many states as are allowed, counting equal ones once"
    with scenarios {
  counted = each(Counted.all)
  with_tool(() => {
    expect run_capped(counted.script, counted.states).exit_code == 0
    expect run_capped(counted.script, counted.states - 1).exit_code == 4
    expect run_capped("show 9d1 keep highest 3 + 1", 1).exit_code == 0
  })
}

test "--max-states gives the same answers as a larger number, or none" (seed: u64, mood: Mood)
    with scenarios {
  set_time_limit(120s)
  var rng = random.new(seed)
  trial = agreement.next_trial(edit rng, mood)
  with_tool(() => {
    in_full = run_capped(trial.source, Int.max_value(), trial.limit)
    expect in_full.exit_code == if trial.played.slips.is_empty() { 0 } else { 1 }

    var has_finished = false
    for max_states in [1, 2, 3, 4, 6, 9, 14, 25, 60, 500] {
      result = run_capped(trial.source, max_states, trial.limit)
      if result == in_full {
        has_finished = true
      } else {
        expect result.exit_code == 4 and result.stdout == "" and not has_finished
      }
    }
  })
}

test "a wrong command line or an unreadable script exits with 2" with scenarios {
  with_tool(() => {
    expect run_command("x")
      == CommandResult { exit_code: 2, stderr: "odds: \"x\": no such file or folder\n" }
    expect run_command("", input: [0xff])
      == CommandResult { exit_code: 2, stderr: "odds: the script isn't UTF-8 text\n" }
    expect run_command("coin.dice -e 'show 1'").exit_code == 2
    expect run_command("--help").stdout.contains("usage")
  })
}

test "a second script doesn't silently replace the first" with scenarios {
  with_tool(() => {
    result = run_command("-e 'show d4' --script 'show d2'")
    expect result.exit_code == 2 and result.stdout == ""
  })
}

table ScriptArgument | text: Str {
  file               | "coin.dice"
  dash               | "-"
  short              | "-e 'show d2'"
  joined             | "'-eshow d2'"
  long               | "--script 'show d2'"
  with_equals        | "'--script=show d2'"
}

test "one script is run and two are refused, however they're given" with scenarios {
  (first, second) = (each(ScriptArgument.all).text, each(ScriptArgument.all).text)
  with_tool(() => {
    // Any other option may still be repeated.
    expect run_command("--limit 1 {first} --limit 2", input: "show d2")
      == CommandResult { stdout: coin }
    result = run_command("{first} --limit 1 {second}", input: "show d2")
    expect result.exit_code == 2 and result.stdout == ""
  })
}

test "a comment ends at a carriage return" with scenarios {
  with_tool(() => {
    write_file("old.dice", "x = d2 # one roll\rshow x + x # twice\r\nshow x == 1\r")
    expect run_command("old.dice") == CommandResult {
      stdout: """
        x + x
             chance  at least                                  exactly
          2  50.00%   100.00%  ██████████████████████████████  1/2
          4  50.00%    50.00%  ██████████████████████████████  1/2
          Average: 3.00 (exactly 3)

        x == 1
               chance                                  exactly
          yes  50.00%  ██████████████████████████████  1/2
           no  50.00%  ██████████████████████████████  1/2

        """,
    }

    expect run_command("", input: "x = 1\r\r\n\n\ry = ? # why\rshow x").stderr
      == "-:5:5: this character has no meaning here\n  y = ? # why\n      ^\n"
  })
}

table LineEnd | text: Str {
  line_feed   | "\n"
  alone       | "\r"
  both        | "\r\n"
}

// Each | stands for a line end.
table Lines  | text: Str {
  question   | "show x|"
  comment    | "x += d2 # more|"
  blank      | " |"
  brackets   | "show (x + # more|1)|"
  block      | `if x > 1 {|x = 0|}|else { x = 5 }|`
  unfinished | "show x +|"
  open_quote | `show "a|b"|`
  by_zero    | "show 1 / (x - 2)|"
}

type SomeLines = List<(Lines, LineEnd)> where it.size <= 6

test "odds and messages are the same however each line ends" (lines: SomeLines) with scenarios {
  plain = "x = d2\n" + lines.map(((line, _)) => line.text.replace("|", "\n")).join("")
  mixed = "x = d2\n" + lines.map(((line, end)) => line.text.replace("|", end.text)).join("")
  with_tool(() => {
    expect run_command("", input: mixed) == run_command("", input: plain)
    expect run_command("-e '{mixed}'") == run_command("-e '{plain}'")
  })
}

test "a reader that goes away ends the tool with 141" with scenarios {
  with_tool(() => {
    process = start_command("coin.dice")
    process.close_output()
    expect process.wait_for_exit(1m) == 141
  })
}

test "sides are set next to each other, with each one's change from the first" with scenarios {
  with_tool(() => {
    write_file(
      "rule.dice",
      "compare d4 as \"book\",\n  2d4 keep highest as \"house\", 2d4 keep lowest\n",
    )
    expect run_command("rule.dice") == CommandResult {
      stdout: """
        book vs house vs 2d4 keep lowest
            chance     book    house   change  2d4 keep lowest   change
                 1   25.00%    6.25%  -18.75%           43.75%  +18.75%
                 2   25.00%   18.75%   -6.25%           31.25%   +6.25%
                 3   25.00%   31.25%   +6.25%           18.75%   -6.25%
                 4   25.00%   43.75%  +18.75%            6.25%  -18.75%
          at least     book    house   change  2d4 keep lowest   change
                 1  100.00%  100.00%    0.00%          100.00%    0.00%
                 2   75.00%   93.75%  +18.75%           56.25%  -18.75%
                 3   50.00%   75.00%  +25.00%           25.00%  -25.00%
                 4   25.00%   43.75%  +18.75%            6.25%  -18.75%
          Average: 2.50 vs 3.13 (+0.63) vs 1.88 (-0.63)

        """,
    }
  })
}

test "the rows of a `compare` are ordered and quoted as in one answer" with scenarios {
  script = `define f(x) { if x == 1 { return "miss" }; return "3" }`
    + "\nto = d3\ncompare f(d2), to, to given to > 3 as \"never\"\n"
  with_tool(() => {
    expect run_command("", input: script) == CommandResult {
      stdout: """
        f(d2) vs to vs never
            chance   f(d2)       to    change  never  change
                 1   0.00%   33.33%   +33.33%      -       -
                 2   0.00%   33.33%   +33.33%      -       -
                 3   0.00%   33.33%   +33.33%      -       -
              miss  50.00%    0.00%   -50.00%      -       -
               "3"  50.00%    0.00%   -50.00%      -       -
          at least   f(d2)       to    change  never  change
                 1   0.00%  100.00%  +100.00%      -       -
                 2   0.00%   66.67%   +66.67%      -       -
                 3   0.00%   33.33%   +33.33%      -       -

        """,
    }
  })
}

test "a change that the limit could undo is marked, and the closing note says so" with scenarios {
  with_tool(() => {
    expect run_command(`-e 'compare d2 explode as "wild", d4' --limit 1`) == CommandResult {
      stdout: """
        wild vs d4
             chance    wild       d4    change
                  1  50.00%   25.00%   -25.00%
                  2   0.00%   25.00%  +25.00%?
                  3  25.00%   25.00%    0.00%?
                  4   0.00%   25.00%  +25.00%?
          (cut off)  25.00%    0.00%
           at least    wild       d4    change
                  1  75.00%  100.00%  +25.00%?
                  2  25.00%   75.00%   +50.00%
                  3  25.00%   50.00%  +25.00%?
                  4   0.00%   25.00%  +25.00%?
          Average of the runs that finished: 1.67 vs 2.50 (+0.83?)

        Some runs were cut off by the limit of 1. Raise --limit to follow them further.
        A ? marks a change that they could undo.

        """,
    }

    // Only the average is doubtful here, and a later question doesn't hide that.
    expect run_command("-e 'compare d2 explode * 0, 1; show 1' --limit 1").stdout
      .ends_with("undo.\n")
    for unmarked in [`compare d2 explode as "?"`, "compare d2, d4; show d2 explode"] {
      expect run_command("-e '{unmarked}' --limit 1").stdout.ends_with("follow them further.\n")
    }
  })
}

// The tie between the two ones decides which die is kept, and so which is rolled again.
test "a side's custom dice don't decide a tie in another side, or in a later question"
    with scenarios {
  earlier = "[d[1, 2], d[1, 9]] keep highest reroll 1"
  later = "[d[1, 9], d[1, 2]] keep highest reroll 1"
  with_tool(() => {
    alone = run_command("-e 'show {later}'").stdout
    expect alone.contains("Average: 5.38 ")
    expect run_command("-e 'compare {earlier}; show {later}'").stdout.ends_with(alone)
    expect run_command("-e 'compare {earlier}, {later}'").stdout
      .ends_with("Average: 6.25 vs 5.38 (-0.88)\n")

    // Dice that are written above are in the same order for every side.
    expect run_command("-e 'x = d[1, 2]; compare {earlier}, {later}'").stdout
      .ends_with("Average: 6.25 vs 6.25 (0.00)\n")
  })
}

test "a range has a row for each value, with the chances of yes" with scenarios {
  script = `compare d20 + 5 >= ac as "book", 2d20 keep highest + 5 >= ac as "house"`
    + " for ac from 10 to 28 by 4"
  with_tool(() => {
    expect run_command("-e '{script}'") == CommandResult {
      stdout: """
        book vs house: chance of yes
          ac    book   house   change
          10  80.00%  96.00%  +16.00%
          14  60.00%  84.00%  +24.00%
          18  40.00%  64.00%  +24.00%
          22  20.00%  36.00%  +16.00%
          26   0.00%   0.00%    0.00%

        """,
    }
  })
}

test "a range's name holds its value in that question alone" with scenarios {
  script = `x = d4; compare x + x given x > n as "saved", x + d4 given x > n as "fresh"`
    + " for n from 2 to 4; n = 2; show x > n"
  with_tool(() => {
    expect run_command("-e '{script}'") == CommandResult {
      stdout: """
        saved vs fresh: average
          n  saved  fresh  change
          2   7.00   6.00   -1.00
          3   8.00   6.50   -1.50
          4      -      -       -

        x > n
               chance                                  exactly
          yes  50.00%  ██████████████████████████████  1/2
           no  50.00%  ██████████████████████████████  1/2

        """,
    }

    expect run_command(`-e 'compare n for n from 1 to 2; if no { m = 1 }; show m'`).stderr
      .contains("some runs get here before `m` has a value")
  })
}

test "a range shows how much of a side was cut off at each value" with scenarios {
  script = `define tries(n) { t = 1; while d(n) > 1 { t += 1 }; return t }`
    + "\ncompare 2 as \"flat\", tries(n) for n from 1 to 3\n"
  with_tool(() => {
    expect run_command("--limit 7", input: script) == CommandResult {
      stdout: """
        flat vs tries(n): average of the runs that finished
          n  flat  tries(n)  (cut off)  change
          1  2.00      1.00      0.00%   -1.00
          2  2.00      1.97      0.39%   -0.03
          3  2.00      2.68      3.90%  +0.68?

        Some runs were cut off by the limit of 7. Raise --limit to follow them further.
        A ? marks a change that they could undo.

        """,
    }
  })
}

// Returns the exit code and the first line of the message.
fn refusal(script: Str) -> Text {
  result = run_command("--max-states 10 -e '{script}'")
  expect result.stdout == ""
  "{result.exit_code} {result.stderr.cut('\n').0}"
}

test "a mistake or a stop at one value names it, and gives no odds" with scenarios {
  with_tool(() => {
    expect refusal("show d2; compare d6 / n for n from -1 to 1")
      == "1 -e:1:21: this can divide by zero (when n = 0)"
    expect refusal(`define f(x) { return d(x) }; compare 1 / (n + 1), f(n) for n from -2 to 1`)
      == "1 -e:1:24: this has to be at least 1, but can be -2 (when n = -2)"
    expect refusal("compare size(n) for n from 1 to 1")
      == "1 -e:1:9: this needs a pool of dice, but can get a number (when n = 1)"
    stop = refusal("compare 1, d(n) for n from 9 to 12")
    expect stop.starts_with("4 -e:1:12: this has more than 10") and stop.ends_with("(when n = 11)")
    expect refusal("ac = 15; compare d20 >= ac for ac from 10 to 12")
      .starts_with("1 -e:1:32: `ac` was given a value above")
  })
}

test "a range refuses words, and numbers together with yes or no" with scenarios {
  pick = `define f(n, other) { if n > 1 { return other }; return 0 }; compare`
  mixed = "this table would have both numbers and yes or no"
  with_tool(() => {
    expect refusal(`compare 1, "miss" for n from 1 to 2`)
      .starts_with("1 -e:1:12: this can give a word")
    expect refusal("{pick} f(n, \"miss\") for n from 1 to 3").ends_with("(when n = 2)")
    expect refusal("compare 1, yes for n from 1 to 2") == "1 -e:1:12: {mixed} (when n = 1)"
    expect refusal("{pick} f(n, no) for n from 1 to 3").ends_with("{mixed} (when n = 2)")
    expect refusal("{pick} f(d2, no) for n from 1 to 3").ends_with("{mixed} (when n = 1)")
    expect run_command(`-e 'compare 1, "miss" given no for n from 1 to 2'`).exit_code == 0
  })
}

test "--fold makes one row of each tail of two or more numbers" with scenarios {
  script = `show 6d10 count >= 8; show 4d[-1, 0, 1]`
  with_tool(() => {
    expect run_command("--fold 7.5", input: script) == CommandResult {
      stdout: """
        6d10 count >= 8
                     chance  at least                                  exactly
                  0  11.76%   100.00%  ███████████                     117649/1000000
                  1  30.25%    88.24%  ████████████████████████████    151263/500000
                  2  32.41%    57.98%  ██████████████████████████████  64827/200000
                  3  18.52%    25.57%  █████████████████▎              9261/50000
          4 or more   7.05%            ██████▋                         7047/100000
          Average: 1.80 (exactly 9/5)

        4d[-1, 0, 1]
                      chance  at least                                  exactly
          -3 or less   6.17%            ████████                        5/81
                  -2  12.35%    93.83%  ███████████████▉                10/81
                  -1  19.75%    81.48%  █████████████████████████▍      16/81
                   0  23.46%    61.73%  ██████████████████████████████  19/81
                   1  19.75%    38.27%  █████████████████████████▍      16/81
                   2  12.35%    18.52%  ███████████████▉                10/81
           3 or more   6.17%            ████████                        5/81
          Average: 0.00 (exactly 0)

        """,
    }
  })
}

test "a tail stops short of the number that would bring it to exactly P" with scenarios {
  script = `show 2d10`
  with_tool(() => {
    expect run_command("--fold 6 --no-fractions", input: script) == CommandResult {
      stdout: """
        2d10
                      chance  at least
           3 or less   3.00%            █████████
                   4   3.00%    97.00%  █████████
                   5   4.00%    94.00%  ████████████
                   6   5.00%    90.00%  ███████████████
                   7   6.00%    85.00%  ██████████████████
                   8   7.00%    79.00%  █████████████████████
                   9   8.00%    72.00%  ████████████████████████
                  10   9.00%    64.00%  ███████████████████████████
                  11  10.00%    55.00%  ██████████████████████████████
                  12   9.00%    45.00%  ███████████████████████████
                  13   8.00%    36.00%  ████████████████████████
                  14   7.00%    28.00%  █████████████████████
                  15   6.00%    21.00%  ██████████████████
                  16   5.00%    15.00%  ███████████████
                  17   4.00%    10.00%  ████████████
                  18   3.00%     6.00%  █████████
          19 or more   3.00%            █████████
          Average: 11.00

        """,
    }
  })
}

test "a tail goes by the chances that are shown, and may be the tallest row" with scenarios {
  script = `a = d20; show a given a > 8`
  with_tool(() => {
    expect run_command("--fold 25", input: script) == CommandResult {
      stdout: """
        a given a > 8
                      chance  at least                                  exactly
          10 or less  16.67%            ██████████████████████████████  1/6
                  11   8.33%    83.33%  ███████████████                 1/12
                  12   8.33%    75.00%  ███████████████                 1/12
                  13   8.33%    66.67%  ███████████████                 1/12
                  14   8.33%    58.33%  ███████████████                 1/12
                  15   8.33%    50.00%  ███████████████                 1/12
                  16   8.33%    41.67%  ███████████████                 1/12
                  17   8.33%    33.33%  ███████████████                 1/12
                  18   8.33%    25.00%  ███████████████                 1/12
          19 or more  16.67%            ██████████████████████████████  1/6
          Average: 14.50 (exactly 29/2)
          Chance of what's assumed: 60.00% (exactly 3/5)

        """,
    }
  })
}

test "yes, no and words aren't folded, however rare" with scenarios {
  script = `r = 3d4; if r == 3 { r = "fumble" }; show r; show 3d4 == 12`
  with_tool(() => {
    expect run_command("--fold 10", input: script) == CommandResult {
      stdout: """
        r
                      chance  at least                                  exactly
                   4   4.69%    98.44%  ███████▌                        3/64
                   5   9.38%    93.75%  ███████████████                 3/32
                   6  15.63%    84.38%  █████████████████████████       5/32
                   7  18.75%    68.75%  ██████████████████████████████  3/16
                   8  18.75%    50.00%  ██████████████████████████████  3/16
                   9  15.63%    31.25%  █████████████████████████       5/32
                  10   9.38%    15.63%  ███████████████                 3/32
          11 or more   6.25%            ██████████                      1/16
              fumble   1.56%            ██▌                             1/64

        3d4 == 12
               chance                                  exactly
          yes   1.56%  ▌                               1/64
           no  98.44%  ██████████████████████████████  63/64

        """,
    }
  })
}

test "a rare number between the tails isn't folded" with scenarios {
  script = `x = 3d2; if d100 == 1 { x = 8 } else if d2 == 1 { x += 7 }; show x`
  with_tool(() => {
    expect run_command("--fold 24.76 --no-fractions", input: script) == CommandResult {
      stdout: """
        x
                      chance  at least
           4 or less  24.75%            ██████████████████████████████
                   5  18.56%    75.25%  ██████████████████████▌
                   6   6.19%    56.69%  ███████▌
                   8   1.00%    50.50%  █▎
                  10   6.19%    49.50%  ███████▌
                  11  18.56%    43.31%  ██████████████████████▌
          12 or more  24.75%            ██████████████████████████████
          Average: 8.00

        """,
    }
  })
}

test "--fold takes a percentage from 0.01 to 25, and is in the help" with scenarios {
  with_tool(() => {
    for wrong in ["0.005", "0", "25.01", "-1", "5%", "''", ""] {
      result = run_command("--fold {wrong} -e 'show 3d6'")
      expect result.exit_code == 2 and result.stdout == "" and result.stderr.contains("--fold")
    }

    expect run_command("--fold 0.01 coin.dice") == CommandResult { stdout: coin }
    expect run_command("--help").stdout.contains("--fold P")
  })
}

test "numbers that are all in both tails make one high row" with scenarios {
  with_tool(() => {
    expect run_command("--fold 5", input: `x = "miss"; if d100 == 1 { x = d4 }; show x`).stdout
      == """
        x
                     chance                                  exactly
          1 or more   1.00%  ▍                               1/100
               miss  99.00%  ██████████████████████████████  99/100

        """
  })
}

test "the sides of a `compare` share their tails, which have no at-least rows" with scenarios {
  script = `compare 2d6 as "book", 3d6 drop lowest as "house", d6 given no as "never"`
  with_tool(() => {
    expect run_command("--fold 20", input: script) == CommandResult {
      stdout: """
        book vs house vs never
              chance    book   house   change  never  change
           4 or less  16.67%   5.09%  -11.57%      -       -
                   5  11.11%   5.56%   -5.56%      -       -
                   6  13.89%   8.80%   -5.09%      -       -
                   7  16.67%  12.50%   -4.17%      -       -
                   8  13.89%  15.74%   +1.85%      -       -
                   9  11.11%  16.67%   +5.56%      -       -
                  10   8.33%  15.74%   +7.41%      -       -
          11 or more   8.33%  19.91%  +11.57%      -       -
            at least    book   house   change  never  change
                   5  83.33%  94.91%  +11.57%      -       -
                   6  72.22%  89.35%  +17.13%      -       -
                   7  58.33%  80.56%  +22.22%      -       -
                   8  41.67%  68.06%  +26.39%      -       -
                   9  27.78%  52.31%  +24.54%      -       -
                  10  16.67%  35.65%  +18.98%      -       -
          Average: 7.00 vs 8.46 (+1.46) vs - (-)

        """,
    }
  })
}

test "--fold leaves a range as it is, and a `compare` with no outcome" with scenarios {
  script = `compare 3d6 >= n, 2d10 >= n for n from 17 to 19; compare d6 given no`
  with_tool(() => {
    expect run_command("--fold 5", input: script) == CommandResult {
      stdout: """
        3d6 >= n vs 2d10 >= n: chance of yes
           n  3d6 >= n  2d10 >= n  change
          17     1.85%     10.00%  +8.15%
          18     0.46%      6.00%  +5.54%
          19     0.00%      3.00%  +3.00%

        d6 given no
          chance  d6 given no
          Average: -

        """,
    }
  })
}
