// The command treats every kind of line end alike.
import server/scenarios { CommandResult, run_command, write_file }
import ../main { with_tool }

test "a comment ends at a carriage return" with scenarios {
  with_tool(() => {
    write_file("old.dice", "x = d2 # one roll\rshow x + x # twice\r\nshow x == 1\r")
    expect run_command("old.dice") == CommandResult {
      stdout: """
        x + x
             chance  at least                                  exactly
          2  50.00%   100.00%  ██████████████████████████████  1/2
          4  50.00%    50.00%  ██████████████████████████████  1/2
          Average: 3.00 (exactly 3)

        x == 1
               chance                                  exactly
          yes  50.00%  ██████████████████████████████  1/2
           no  50.00%  ██████████████████████████████  1/2

        """,
    }

    expect run_command("", input: "x = 1\r\r\n\n\ry = ? # why\rshow x").stderr
      == "-:5:5: this character has no meaning here\n  y = ? # why\n      ^\n"
  })
}

table LineEnd | text: Str {
  line_feed   | "\n"
  alone       | "\r"
  both        | "\r\n"
}

// Each | stands for a line end.
table Lines  | text: Str {
  question   | "show x|"
  comment    | "x += d2 # more|"
  blank      | " |"
  brackets   | "show (x + # more|1)|"
  block      | `if x > 1 {|x = 0|}|else { x = 5 }|`
  unfinished | "show x +|"
  open_quote | `show "a|b"|`
  by_zero    | "show 1 / (x - 2)|"
}

type SomeLines = List<(Lines, LineEnd)> where it.size <= 6

test "odds and messages are the same however each line ends" (lines: SomeLines) with scenarios {
  plain = "x = d2\n" + lines.map(((line, _)) => line.text.replace("|", "\n")).join("")
  mixed = "x = d2\n" + lines.map(((line, end)) => line.text.replace("|", end.text)).join("")
  with_tool(() => {
    expect run_command("", input: mixed) == run_command("", input: plain)
    expect run_command("-e '{mixed}'") == run_command("-e '{plain}'")
  })
}
