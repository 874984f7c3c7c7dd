// What the command prints for a `compare`.
import server/scenarios { CommandResult, run_command, write_file }
import ../main { with_tool }

test "sides are set next to each other, with each one's change from the first" with scenarios {
  with_tool(() => {
    write_file(
      "rule.dice",
      "compare d4 as \"book\",\n  2d4 keep highest as \"house\", 2d4 keep lowest\n",
    )
    expect run_command("rule.dice") == CommandResult {
      stdout: """
        book vs house vs 2d4 keep lowest
            chance     book    house   change  2d4 keep lowest   change
                 1   25.00%    6.25%  -18.75%           43.75%  +18.75%
                 2   25.00%   18.75%   -6.25%           31.25%   +6.25%
                 3   25.00%   31.25%   +6.25%           18.75%   -6.25%
                 4   25.00%   43.75%  +18.75%            6.25%  -18.75%
          at least     book    house   change  2d4 keep lowest   change
                 1  100.00%  100.00%    0.00%          100.00%    0.00%
                 2   75.00%   93.75%  +18.75%           56.25%  -18.75%
                 3   50.00%   75.00%  +25.00%           25.00%  -25.00%
                 4   25.00%   43.75%  +18.75%            6.25%  -18.75%
          Average: 2.50 vs 3.13 (+0.63) vs 1.88 (-0.63)

        """,
    }
  })
}

test "the rows of a `compare` are ordered and quoted as in one answer" with scenarios {
  script = `define f(x) { if x == 1 { return "miss" }; return "3" }`
    + "\nto = d3\ncompare f(d2), to, to given to > 3 as \"never\"\n"
  with_tool(() => {
    expect run_command("", input: script) == CommandResult {
      stdout: """
        f(d2) vs to vs never
            chance   f(d2)       to    change  never  change
                 1   0.00%   33.33%   +33.33%      -       -
                 2   0.00%   33.33%   +33.33%      -       -
                 3   0.00%   33.33%   +33.33%      -       -
              miss  50.00%    0.00%   -50.00%      -       -
               "3"  50.00%    0.00%   -50.00%      -       -
          at least   f(d2)       to    change  never  change
                 1   0.00%  100.00%  +100.00%      -       -
                 2   0.00%   66.67%   +66.67%      -       -
                 3   0.00%   33.33%   +33.33%      -       -

        """,
    }
  })
}

test "a change that the limit could undo is marked, and the closing note says so" with scenarios {
  with_tool(() => {
    expect run_command(`-e 'compare d2 explode as "wild", d4' --limit 1`) == CommandResult {
      stdout: """
        wild vs d4
             chance    wild       d4    change
                  1  50.00%   25.00%   -25.00%
                  2   0.00%   25.00%  +25.00%?
                  3  25.00%   25.00%    0.00%?
                  4   0.00%   25.00%  +25.00%?
          (cut off)  25.00%    0.00%
           at least    wild       d4    change
                  1  75.00%  100.00%  +25.00%?
                  2  25.00%   75.00%   +50.00%
                  3  25.00%   50.00%  +25.00%?
                  4   0.00%   25.00%  +25.00%?
          Average of the runs that finished: 1.67 vs 2.50 (+0.83?)

        Some runs were cut off by the limit of 1. Raise --limit to follow them further.
        A ? marks a change that they could undo.

        """,
    }

    // Only the average is doubtful here, and a later question doesn't hide that.
    expect run_command("-e 'compare d2 explode * 0, 1; show 1' --limit 1").stdout
      .ends_with("undo.\n")
    for unmarked in [`compare d2 explode as "?"`, "compare d2, d4; show d2 explode"] {
      expect run_command("-e '{unmarked}' --limit 1").stdout.ends_with("follow them further.\n")
    }
  })
}

// The tie between the two ones decides which die is kept, and so which is rolled again.
test "a side's custom dice don't decide a tie in another side, or in a later question"
    with scenarios {
  earlier = "[d[1, 2], d[1, 9]] keep highest reroll 1"
  later = "[d[1, 9], d[1, 2]] keep highest reroll 1"
  with_tool(() => {
    alone = run_command("-e 'show {later}'").stdout
    expect alone.contains("Average: 5.38 ")
    expect run_command("-e 'compare {earlier}; show {later}'").stdout.ends_with(alone)
    expect run_command("-e 'compare {earlier}, {later}'").stdout
      .ends_with("Average: 6.25 vs 5.38 (-0.88)\n")

    // Dice that are written above are in the same order for every side.
    expect run_command("-e 'x = d[1, 2]; compare {earlier}, {later}'").stdout
      .ends_with("Average: 6.25 vs 6.25 (0.00)\n")
  })
}

test "a range has a row for each value, with the chances of yes" with scenarios {
  script = `compare d20 + 5 >= ac as "book", 2d20 keep highest + 5 >= ac as "house"`
    + " for ac from 10 to 28 by 4"
  with_tool(() => {
    expect run_command("-e '{script}'") == CommandResult {
      stdout: """
        book vs house: chance of yes
          ac    book   house   change
          10  80.00%  96.00%  +16.00%
          14  60.00%  84.00%  +24.00%
          18  40.00%  64.00%  +24.00%
          22  20.00%  36.00%  +16.00%
          26   0.00%   0.00%    0.00%

        """,
    }
  })
}

test "a range's name holds its value in that question alone" with scenarios {
  script = `x = d4; compare x + x given x > n as "saved", x + d4 given x > n as "fresh"`
    + " for n from 2 to 4; n = 2; show x > n"
  with_tool(() => {
    expect run_command("-e '{script}'") == CommandResult {
      stdout: """
        saved vs fresh: average
          n  saved  fresh  change
          2   7.00   6.00   -1.00
          3   8.00   6.50   -1.50
          4      -      -       -

        x > n
               chance                                  exactly
          yes  50.00%  ██████████████████████████████  1/2
           no  50.00%  ██████████████████████████████  1/2

        """,
    }

    expect run_command(`-e 'compare n for n from 1 to 2; if no { m = 1 }; show m'`).stderr
      .contains("some runs get here before `m` has a value")
  })
}

test "a range shows how much of a side was cut off at each value" with scenarios {
  script = `define tries(n) { t = 1; while d(n) > 1 { t += 1 }; return t }`
    + "\ncompare 2 as \"flat\", tries(n) for n from 1 to 3\n"
  with_tool(() => {
    expect run_command("--limit 7", input: script) == CommandResult {
      stdout: """
        flat vs tries(n): average of the runs that finished
          n  flat  tries(n)  (cut off)  change
          1  2.00      1.00      0.00%   -1.00
          2  2.00      1.97      0.39%   -0.03
          3  2.00      2.68      3.90%  +0.68?

        Some runs were cut off by the limit of 7. Raise --limit to follow them further.
        A ? marks a change that they could undo.

        """,
    }
  })
}

// Returns the exit code and the first line of the message.
fn refusal(script: Str) -> Text {
  result = run_command("--max-states 10 -e '{script}'")
  expect result.stdout == ""
  "{result.exit_code} {result.stderr.cut('\n').0}"
}

test "a mistake or a stop at one value names it, and gives no odds" with scenarios {
  with_tool(() => {
    expect refusal("show d2; compare d6 / n for n from -1 to 1")
      == "1 -e:1:21: this can divide by zero (when n = 0)"
    expect refusal(`define f(x) { return d(x) }; compare 1 / (n + 1), f(n) for n from -2 to 1`)
      == "1 -e:1:24: this has to be at least 1, but can be -2 (when n = -2)"
    expect refusal("compare size(n) for n from 1 to 1")
      == "1 -e:1:9: this needs a pool of dice, but can get a number (when n = 1)"
    stop = refusal("compare 1, d(n) for n from 9 to 12")
    expect stop.starts_with("4 -e:1:12: this has more than 10") and stop.ends_with("(when n = 11)")
    expect refusal("ac = 15; compare d20 >= ac for ac from 10 to 12")
      .starts_with("1 -e:1:32: `ac` was given a value above")
  })
}

test "a range refuses words, and numbers together with yes or no" with scenarios {
  pick = `define f(n, other) { if n > 1 { return other }; return 0 }; compare`
  mixed = "this table would have both numbers and yes or no"
  with_tool(() => {
    expect refusal(`compare 1, "miss" for n from 1 to 2`)
      .starts_with("1 -e:1:12: this can give a word")
    expect refusal("{pick} f(n, \"miss\") for n from 1 to 3").ends_with("(when n = 2)")
    expect refusal("compare 1, yes for n from 1 to 2") == "1 -e:1:12: {mixed} (when n = 1)"
    expect refusal("{pick} f(n, no) for n from 1 to 3").ends_with("{mixed} (when n = 2)")
    expect refusal("{pick} f(d2, no) for n from 1 to 3").ends_with("{mixed} (when n = 1)")
    expect run_command(`-e 'compare 1, "miss" given no for n from 1 to 2'`).exit_code == 0
  })
}
