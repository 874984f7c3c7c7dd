// The command line: where the script comes from, the options and the exit codes. These tests run
// the real main on a simulated machine, and so do those in command/.
import server/scenarios { CommandResult, run_command, start_command, write_file }

pub fn with_tool(scene: fn()) {
  scenarios.run(main, autostart: false, files: [("coin.dice", "show d2\n")], scene)
}

pub const coin = """
  d2
       chance  at least                                  exactly
    1  50.00%   100.00%  ██████████████████████████████  1/2
    2  50.00%    50.00%  ██████████████████████████████  1/2
    Average: 1.50 (exactly 3/2)

  """

test "the script can be a file, standard input or an argument" with scenarios {
  with_tool(() => {
    expect run_command("coin.dice") == CommandResult { stdout: coin }
    expect run_command("", input: "show d2") == CommandResult { stdout: coin }
    expect run_command("-", input: "\u{feff}show d2\r\n") == CommandResult { stdout: coin }
    expect run_command("-e 'show d2; show d2'") == CommandResult { stdout: "{coin}\n{coin}" }
    expect not run_command("coin.dice --no-fractions").stdout.contains("/")
  })
}

test "the limit can be chosen, and is mentioned only if it cut something off" with scenarios {
  with_tool(() => {
    write_file("count.dice", `n = 0; while n < 21 { n += 1 }; show n`)
    expect run_command("count.dice").stdout.ends_with(
      "\n\nSome runs were cut off by the limit of 20. Raise --limit to follow them further.\n"
    )
    expect run_command("count.dice --limit 21").stdout.ends_with("Average: 21.00 (exactly 21)\n")
    expect run_command("count.dice --limit -1").exit_code == 2
  })
}

test "a script with a mistake gives no odds" with scenarios {
  with_tool(() => {
    write_file("bad.dice", "show d6\nshow 6 / (d6 - 1)\n")
    expect run_command("bad.dice") == CommandResult {
      exit_code: 1,
      stderr: "bad.dice:2:8: this can divide by zero\n  show 6 / (d6 - 1)\n         ^\n",
    }

    expect run_command("", input: "show ?").stderr.starts_with("-:1:6: ")
    expect run_command("-e 'x = 1'") == CommandResult {
      exit_code: 1,
      stderr: "-e:1:6: the script asks nothing, so add a line such as `show 2d6`\n  x = 1\n       ^\n",
    }
  })
}

test "a wrong command line or an unreadable script exits with 2" with scenarios {
  with_tool(() => {
    expect run_command("x")
      == CommandResult { exit_code: 2, stderr: "odds: \"x\": no such file or folder\n" }
    expect run_command("", input: [0xff])
      == CommandResult { exit_code: 2, stderr: "odds: the script isn't UTF-8 text\n" }
    expect run_command("coin.dice -e 'show 1'").exit_code == 2
    expect run_command("--help").stdout.contains("usage")
  })
}

test "--fold takes a percentage from 0.01 to 25, and is in the help" with scenarios {
  with_tool(() => {
    for wrong in ["0.005", "0", "25.01", "-1", "5%", "''", ""] {
      result = run_command("--fold {wrong} -e 'show 3d6'")
      expect result.exit_code == 2 and result.stdout == "" and result.stderr.contains("--fold")
    }

    expect run_command("--fold 0.01 coin.dice") == CommandResult { stdout: coin }
    expect run_command("--help").stdout.contains("--fold P")
  })
}

test "a second script doesn't silently replace the first" with scenarios {
  with_tool(() => {
    result = run_command("-e 'show d4' --script 'show d2'")
    expect result.exit_code == 2 and result.stdout == ""
  })
}

table ScriptArgument | text: Str {
  file               | "coin.dice"
  dash               | "-"
  short              | "-e 'show d2'"
  joined             | "'-eshow d2'"
  long               | "--script 'show d2'"
  with_equals        | "'--script=show d2'"
}

test "one script is run and two are refused, however they're given" with scenarios {
  (first, second) = (each(ScriptArgument.all).text, each(ScriptArgument.all).text)
  with_tool(() => {
    // Any other option may still be repeated.
    expect run_command("--limit 1 {first} --limit 2", input: "show d2")
      == CommandResult { stdout: coin }
    result = run_command("{first} --limit 1 {second}", input: "show d2")
    expect result.exit_code == 2 and result.stdout == ""
  })
}

test "a reader that goes away ends the tool with 141" with scenarios {
  with_tool(() => {
    process = start_command("coin.dice")
    process.close_output()
    expect process.wait_for_exit(1m) == 141
  })
}
