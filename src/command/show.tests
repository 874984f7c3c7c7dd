// What the command prints for `show`.
import server/scenarios { CommandResult, run_command }
import ../main { with_tool }

test "a loop that's cut off takes its share from a later question" with scenarios {
  script = """
    x = d6
    show x given x > 6
    n = 0
    while d2 == 1 \{ n += 1 }
    show n given n > 0
    show d2
    """
  with_tool(() => {
    expect run_command("--limit 2", input: script) == CommandResult {
      stdout: """
        x given x > 6
          What this assumes can't happen, so it has no odds.

        n given n > 0
                     chance  at least                                  exactly
                  1  50.00%    75.00%  ██████████████████████████████  1/2
                  2  25.00%    25.00%  ███████████████                 1/4
          (cut off)  25.00%            ███████████████                 1/4
          Average of the runs that finished: 1.33 (exactly 4/3)
          Chance of what's assumed, within the limit: 37.50% (exactly 3/8)

        d2
                     chance  at least                                  exactly
                  1  43.75%    87.50%  ██████████████████████████████  7/16
                  2  43.75%    43.75%  ██████████████████████████████  7/16
          (cut off)  12.50%            ████████▋                       1/8
          Average of the runs that finished: 1.50 (exactly 3/2)

        Some runs were cut off by the limit of 2. Raise --limit to follow them further.

        """,
    }
  })
}

test "a minus after a count subtracts from it, and division rounds down" with scenarios {
  script = """
    show 2d10 count >= 9 - 1
    show 2d10 count >= (9 - 1)
    show (d4 - 3) / 2
    """
  with_tool(() => {
    expect run_command("", input: script) == CommandResult {
      stdout: """
        2d10 count >= 9 - 1
              chance  at least                                  exactly
          -1  64.00%   100.00%  ██████████████████████████████  16/25
           0  32.00%    36.00%  ███████████████                 8/25
           1   4.00%     4.00%  █▉                              1/25
          Average: -0.60 (exactly -3/5)

        2d10 count >= (9 - 1)
             chance  at least                                  exactly
          0  49.00%   100.00%  ██████████████████████████████  49/100
          1  42.00%    51.00%  █████████████████████████▊      21/50
          2   9.00%     9.00%  █████▋                          9/100
          Average: 0.60 (exactly 3/5)

        (d4 - 3) / 2
              chance  at least                                  exactly
          -1  50.00%   100.00%  ██████████████████████████████  1/2
           0  50.00%    50.00%  ██████████████████████████████  1/2
          Average: -0.50 (exactly -1/2)

        """,
    }
  })
}

test "unlike dice are rerolled and kept by their faces, and then their sides" with scenarios {
  script = """
    p = [d3, d2]
    show p reroll lowest given p == 2
    show [d4, d6, 3] keep highest 2 >= 8
    """
  with_tool(() => {
    expect run_command("", input: script) == CommandResult {
      stdout: """
        p reroll lowest given p == 2
             chance  at least                                  exactly
          2  50.00%   100.00%  ██████████████████████████████  1/2
          3  50.00%    50.00%  ██████████████████████████████  1/2
          Average: 2.50 (exactly 5/2)
          Chance of what's assumed: 16.67% (exactly 1/6)

        [d4, d6, 3] keep highest 2 >= 8
               chance                                  exactly
          yes  37.50%  ██████████████████              3/8
           no  62.50%  ██████████████████████████████  5/8

        """,
    }
  })
}

test "a saved pool that explodes is still the same pool" with scenarios {
  script = """
    p = 3d4
    q = p explode keep highest 2
    show q - (p keep highest 2) given (p count 4) == 1
    """
  with_tool(() => {
    expect run_command("--limit 1", input: script) == CommandResult {
      stdout: """
        q - (p keep highest 2) given (p count 4) == 1
                     chance  at least                                  exactly
                  1  21.42%    64.25%  ██████████████████              432/2017
                  2  21.42%    42.84%  ██████████████████              432/2017
                  3  21.42%    21.42%  ██████████████████              432/2017
          (cut off)  35.75%            ██████████████████████████████  721/2017
          Average of the runs that finished: 2.00 (exactly 2)
          Chance of what's assumed, within the limit: 31.64% (exactly 81/256)

        Some runs were cut off by the limit of 1. Raise --limit to follow them further.

        """,
    }
  })
}

test "each pass compares two rolls with its own modifier" with scenarios {
  script = """
    n = 0
    repeat 2 \{ if d40 + 10 * n > d40 \{ n += 1 } }
    show n
    """
  with_tool(() => {
    expect run_command("", input: script) == CommandResult {
      stdout: """
        n
             chance  at least                                  exactly
          0  26.27%   100.00%  ████████████████████▎           1681/6400
          1  39.15%    73.73%  ██████████████████████████████  10023/25600
          2  34.58%    34.58%  ██████████████████████████▌     8853/25600
          Average: 1.08 (exactly 27729/25600)

        """,
    }
  })
}

test "a very rare outcome keeps its exact chance" with scenarios {
  script = """
    sixes = 0
    repeat 40 \{ if d6 == 6 \{ sixes += 1 } }
    show sixes == 40
    """
  with_tool(() => {
    expect run_command("", input: script) == CommandResult {
      stdout: """
        sixes == 40
                chance
          yes   <0.01%  ▏
           no  >99.99%  ██████████████████████████████
          Exactly:
            yes: 1/13367494538843734067838845976576
            no: 13367494538843734067838845976575/13367494538843734067838845976576

        """,
    }
  })
}

test "a procedure that can end without a result leaves no odds, even for an earlier question"
    with scenarios {
  script = """
    define hit(roll) \{ if roll > 1 \{ return d8 } }
    show d6
    show hit(d20)
    """
  with_tool(() => {
    result = run_command("", input: script)
    expect result.exit_code == 1 and result.stdout == ""
    expect result.stderr.starts_with("-:1:8: `hit` can end without a `return`")
  })
}

test "a mistake is reported where it's reached, and not where the same steps are skipped"
    with scenarios {
  script = """
    p = [d2, 1]
    show d1 == 2 and p reroll 1 > 0
    show p reroll 1
    """
  with_tool(() => {
    result = run_command("", input: script)
    expect result.exit_code == 1 and result.stdout == ""
    expect result.stderr.starts_with("-:3:8: this can reach a plain number")
  })
}
