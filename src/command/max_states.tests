// When and where the command stops a script for its size.
import random
import server/scenarios { CommandResult, run_command, write_file }
import ../main { coin, with_tool }
import ../model/agreement
import ../model/maker { Mood }

test "a script with too many states is stopped, and gives no odds" with scenarios {
  with_tool(() => {
    write_file("big.dice", "show d2\nshow d20\n")
    expect run_command("big.dice --max-states 10") == CommandResult {
      exit_code: 4,
      stderr: "big.dice:2:6: this has more than 10 states, which is all that --max-states allows."
        + " A lower --limit usually helps, or saving fewer rolls at once\n  show d20\n       ^\n",
    }

    huge = run_command("-e 'show d1000000000000'")
    expect huge.exit_code == 4 and huge.stdout == "" and huge.stderr.contains("than 2000000 states")
    expect run_command(`--max-states 100 -e 's = 0; repeat 30 { s += d2 }; show s >= 45'`)
      == CommandResult {
        stdout: """
          s >= 45
                 chance                                  exactly
            yes  57.22%  ██████████████████████████████  76803709/134217728
             no  42.78%  ██████████████████████▌         57414019/134217728

          """,
      }

    expect run_command("coin.dice --max-states 0").exit_code == 2
    expect run_command("coin.dice --max-states {Int.max_value()}").stdout == coin
  })
}

fn run_capped(script: Str, max_states: Int, limit: Size = 20) -> CommandResult {
  run_command("--max-states {max_states} --limit {limit}", input: script)
}

// Each grows in a different way, and would never end if it weren't stopped.
table Endless    | script: Str                                       | column: Int {
  faces          | "show 1 + d1000000000000"                         | 10
  sums           | "show 1000000000000d6"                            | 6
  kept           | "show 1000000000000d6 keep highest"               | 6
  pools          | "p = 90d90; show size(p)"                         | 5
  exploded_pools | "p = 9d10 explode; show p count >= 8"             | 5
  rerolled       | "show 9d6 explode reroll lowest"                  | 6
  gathered       | "show [1, 90d90] reroll highest"                  | 6
  arithmetic     | "show d99 * d99 * d99 * d99 * d99 * d99 * d99"    | 6
  saved          | `x = 0; repeat 60 { x = 2 * x + d2 }; show x`     | 24
  branches       | `x = 0; repeat 60 { x = 2 * x; if d2 == 1 { x += 1 } }; show x` | 34
  passes         | `x = 0; while d2 == 1 { x = 8 * x + d8 }; show x` | 14
  in_a_call      | `define f() { return 90d90 }; show 1; show f()`   | 21
}

test "however a script grows, it's stopped at that place" with scenarios {
  endless = each(Endless.all)
  with_tool(() => {
    result = run_capped(endless.script, 1000)
    expect result.exit_code == 4 and result.stdout == ""
    expect result.stderr.starts_with("-:1:{endless.column}: this has more than 1000 states")
  })
}

table Counted | script: Str                                       | states: Int {
  die         | "show d6"                                         | 6
  equal_faces | "show d[1, 1, 1, 2, 2, 3]"                        | 3
  sums        | "show 10d6"                                       | 51
  mixed_sums  | "show [2d6, 3d4, 1]"                              | 20
  successes   | "show 30d2 count 1"                               | 31
  exploded    | "show d2 explode"                                 | 21
  pools       | "p = 3d4; show size(p)"                           | 20
  gathered    | "show size([d3 + 0, d1, d3 + 0])"                 | 6
  saved       | "a = d6; b = d6; show a + b"                      | 36
  running_sum | `s = 0; repeat 30 { s += d2 }; show s >= 45`      | 31
  outcomes    | "a = d6; show 10 * a + d6"                        | 36
  assumed     | "a = d6; show a given d2 == 1"                    | 12
  arguments   | `define f(a, b) { return a + b }; show f(d6, d6)` | 36
  sides       | "compare d6, d6 + 6, d6 + 12"                     | 6
  own_needs   | "a = d6; b = d6; compare a given d2 == 1, b"      | 36
  values      | "a = d6; compare a + 6 * n, a for n from 1 to 9"  | 6
  counts      | `a = d6; repeat d3 {}; show a`                    | 18
}

test "a script may have just as many states as are allowed, counting equal ones once"
    with scenarios {
  counted = each(Counted.all)
  with_tool(() => {
    expect run_capped(counted.script, counted.states).exit_code == 0
    expect run_capped(counted.script, counted.states - 1).exit_code == 4
    expect run_capped("show 9d1 keep highest 3 + 1", 1).exit_code == 0
  })
}

test "--max-states gives the same answers as a larger number, or none" (seed: u64, mood: Mood)
    with scenarios {
  set_time_limit(120s)
  var rng = random.new(seed)
  trial = agreement.next_trial(edit rng, mood)
  with_tool(() => {
    in_full = run_capped(trial.source, Int.max_value(), trial.limit)
    expect in_full.exit_code == if trial.played.slips.is_empty() { 0 } else { 1 }

    var has_finished = false
    for max_states in [1, 2, 3, 4, 6, 9, 14, 25, 60, 500] {
      result = run_capped(trial.source, max_states, trial.limit)
      if result == in_full {
        has_finished = true
      } else {
        expect result.exit_code == 4 and result.stdout == "" and not has_finished
      }
    }
  })
}
