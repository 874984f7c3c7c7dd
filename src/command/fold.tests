// What the command prints with --fold.
import server/scenarios { CommandResult, run_command }
import ../main { with_tool }

test "--fold makes one row of each tail of two or more numbers" with scenarios {
  script = `show 6d10 count >= 8; show 4d[-1, 0, 1]`
  with_tool(() => {
    expect run_command("--fold 7.5", input: script) == CommandResult {
      stdout: """
        6d10 count >= 8
                     chance  at least                                  exactly
                  0  11.76%   100.00%  ███████████                     117649/1000000
                  1  30.25%    88.24%  ████████████████████████████    151263/500000
                  2  32.41%    57.98%  ██████████████████████████████  64827/200000
                  3  18.52%    25.57%  █████████████████▎              9261/50000
          4 or more   7.05%            ██████▋                         7047/100000
          Average: 1.80 (exactly 9/5)

        4d[-1, 0, 1]
                      chance  at least                                  exactly
          -3 or less   6.17%            ████████                        5/81
                  -2  12.35%    93.83%  ███████████████▉                10/81
                  -1  19.75%    81.48%  █████████████████████████▍      16/81
                   0  23.46%    61.73%  ██████████████████████████████  19/81
                   1  19.75%    38.27%  █████████████████████████▍      16/81
                   2  12.35%    18.52%  ███████████████▉                10/81
           3 or more   6.17%            ████████                        5/81
          Average: 0.00 (exactly 0)

        """,
    }
  })
}

test "a tail stops short of the number that would bring it to exactly P" with scenarios {
  script = `show 2d10`
  with_tool(() => {
    expect run_command("--fold 6 --no-fractions", input: script) == CommandResult {
      stdout: """
        2d10
                      chance  at least
           3 or less   3.00%            █████████
                   4   3.00%    97.00%  █████████
                   5   4.00%    94.00%  ████████████
                   6   5.00%    90.00%  ███████████████
                   7   6.00%    85.00%  ██████████████████
                   8   7.00%    79.00%  █████████████████████
                   9   8.00%    72.00%  ████████████████████████
                  10   9.00%    64.00%  ███████████████████████████
                  11  10.00%    55.00%  ██████████████████████████████
                  12   9.00%    45.00%  ███████████████████████████
                  13   8.00%    36.00%  ████████████████████████
                  14   7.00%    28.00%  █████████████████████
                  15   6.00%    21.00%  ██████████████████
                  16   5.00%    15.00%  ███████████████
                  17   4.00%    10.00%  ████████████
                  18   3.00%     6.00%  █████████
          19 or more   3.00%            █████████
          Average: 11.00

        """,
    }
  })
}

test "a tail goes by the chances that are shown, and may be the tallest row" with scenarios {
  script = `a = d20; show a given a > 8`
  with_tool(() => {
    expect run_command("--fold 25", input: script) == CommandResult {
      stdout: """
        a given a > 8
                      chance  at least                                  exactly
          10 or less  16.67%            ██████████████████████████████  1/6
                  11   8.33%    83.33%  ███████████████                 1/12
                  12   8.33%    75.00%  ███████████████                 1/12
                  13   8.33%    66.67%  ███████████████                 1/12
                  14   8.33%    58.33%  ███████████████                 1/12
                  15   8.33%    50.00%  ███████████████                 1/12
                  16   8.33%    41.67%  ███████████████                 1/12
                  17   8.33%    33.33%  ███████████████                 1/12
                  18   8.33%    25.00%  ███████████████                 1/12
          19 or more  16.67%            ██████████████████████████████  1/6
          Average: 14.50 (exactly 29/2)
          Chance of what's assumed: 60.00% (exactly 3/5)

        """,
    }
  })
}

test "yes, no and words aren't folded, however rare" with scenarios {
  script = `r = 3d4; if r == 3 { r = "fumble" }; show r; show 3d4 == 12`
  with_tool(() => {
    expect run_command("--fold 10", input: script) == CommandResult {
      stdout: """
        r
                      chance  at least                                  exactly
                   4   4.69%    98.44%  ███████▌                        3/64
                   5   9.38%    93.75%  ███████████████                 3/32
                   6  15.63%    84.38%  █████████████████████████       5/32
                   7  18.75%    68.75%  ██████████████████████████████  3/16
                   8  18.75%    50.00%  ██████████████████████████████  3/16
                   9  15.63%    31.25%  █████████████████████████       5/32
                  10   9.38%    15.63%  ███████████████                 3/32
          11 or more   6.25%            ██████████                      1/16
              fumble   1.56%            ██▌                             1/64

        3d4 == 12
               chance                                  exactly
          yes   1.56%  ▌                               1/64
           no  98.44%  ██████████████████████████████  63/64

        """,
    }
  })
}

test "a rare number between the tails isn't folded" with scenarios {
  script = `x = 3d2; if d100 == 1 { x = 8 } else if d2 == 1 { x += 7 }; show x`
  with_tool(() => {
    expect run_command("--fold 24.76 --no-fractions", input: script) == CommandResult {
      stdout: """
        x
                      chance  at least
           4 or less  24.75%            ██████████████████████████████
                   5  18.56%    75.25%  ██████████████████████▌
                   6   6.19%    56.69%  ███████▌
                   8   1.00%    50.50%  █▎
                  10   6.19%    49.50%  ███████▌
                  11  18.56%    43.31%  ██████████████████████▌
          12 or more  24.75%            ██████████████████████████████
          Average: 8.00

        """,
    }
  })
}

test "numbers that are all in both tails make one high row" with scenarios {
  with_tool(() => {
    expect run_command("--fold 5", input: `x = "miss"; if d100 == 1 { x = d4 }; show x`).stdout
      == """
        x
                     chance                                  exactly
          1 or more   1.00%  ▍                               1/100
               miss  99.00%  ██████████████████████████████  99/100

        """
  })
}

test "the sides of a `compare` share their tails, which have no at-least rows" with scenarios {
  script = `compare 2d6 as "book", 3d6 drop lowest as "house", d6 given no as "never"`
  with_tool(() => {
    expect run_command("--fold 20", input: script) == CommandResult {
      stdout: """
        book vs house vs never
              chance    book   house   change  never  change
           4 or less  16.67%   5.09%  -11.57%      -       -
                   5  11.11%   5.56%   -5.56%      -       -
                   6  13.89%   8.80%   -5.09%      -       -
                   7  16.67%  12.50%   -4.17%      -       -
                   8  13.89%  15.74%   +1.85%      -       -
                   9  11.11%  16.67%   +5.56%      -       -
                  10   8.33%  15.74%   +7.41%      -       -
          11 or more   8.33%  19.91%  +11.57%      -       -
            at least    book   house   change  never  change
                   5  83.33%  94.91%  +11.57%      -       -
                   6  72.22%  89.35%  +17.13%      -       -
                   7  58.33%  80.56%  +22.22%      -       -
                   8  41.67%  68.06%  +26.39%      -       -
                   9  27.78%  52.31%  +24.54%      -       -
                  10  16.67%  35.65%  +18.98%      -       -
          Average: 7.00 vs 8.46 (+1.46) vs - (-)

        """,
    }
  })
}

test "--fold leaves a range as it is, and a `compare` with no outcome" with scenarios {
  script = `compare 3d6 >= n, 2d10 >= n for n from 17 to 19; compare d6 given no`
  with_tool(() => {
    expect run_command("--fold 5", input: script) == CommandResult {
      stdout: """
        3d6 >= n vs 2d10 >= n: chance of yes
           n  3d6 >= n  2d10 >= n  change
          17     1.85%     10.00%  +8.15%
          18     0.46%      6.00%  +5.54%
          19     0.00%      3.00%  +3.00%

        d6 given no
          chance  d6 given no
          Average: -

        """,
    }
  })
}
