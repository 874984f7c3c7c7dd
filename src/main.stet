// odds [FILE]
//
// Reads a dice script, and prints a histogram or a table for each of its questions.
import cli
import io
import ./distribution { MaxStates }
import ./interpreter { Stopped }
import ./mistake { Mistake }
import ./parser
import ./replies
import ./tails { Threshold }

// Prints the exact odds for each `show` or `compare` line of a dice script.
data Options {
  file: cli.FileOrDash?,  // the script, which is otherwise read from standard input
  script: Text?,          // run this text as the script, as in -e 'show 3d6'
  limit: Size = 20,       // the most passes of a while loop, or extra rolls of an exploding die
  no_fractions: Bool,     // print only percentages

  // put the highest numbers in one row, and the lowest in another, as far as each row's chance
  // stays below P percent (from 0.01 to 25)
  fold: Threshold?,

  // stop if one set of chances has more states, pools, faces or outcomes than this
  max_states: MaxStates = interpreter.default_max_states,
} where file is none or script is none, "give a FILE or -e, but not both"

Options is cli.Cli {
  file as "FILE", script as "-e --script TEXT", fold as "--fold P"
}

// std/cli keeps the last value of a repeated option. It can refuse repeats only for all options,
// and its help would invite them if `script` were a list.
fn read_options() -> Options {
  options = cli.read<Options>("odds")

  // A value that looks like an option has been refused by now, so none is counted here.
  if Env.args().count(word => word.starts_with("-e") or word.starts_with("--script")) > 1 {
    fail cli.invalid("odds", "give -e or --script only once, and put ; between the lines")
  }

  options
}

fn read_source(options: Options) -> Text {
  if options.script is some(text) { return text }
  input = io.reader_or_stdin(options.file?.path())
  text = input.read_all().into_text() else fail NotText {}
  text.trim_prefix("\u{feff}")  // Some editors begin a file with a byte-order mark.
}

type NotText {}

// The parser and the messages know only one kind of line end.
fn with_line_feeds(text: Str) -> Text { text.replace("\r\n", "\n").replace("\r", "\n") }

fn script_name(options: Options) -> Str {
  if options.script is not none { return "-e" }
  if options.file is some(file) { file.text() } else { "-" }
}

// Nothing is printed until the whole script has run, so one with a mistake gives no odds.
fn report(source: Str, options: Options) -> Text {
  script = parser.parse(source)
  all_replies = interpreter.run(script, options.limit, options.max_states)
  if all_replies.is_empty() {
    fail Mistake {
      at: source.trim_end().size,
      message: "the script asks nothing, so add a line such as `show 2d6`",
    }
  }

  var sections = List<Text>(), has_doubt = false
  for reply in all_replies {
    drawn = replies.draw(reply, script.words, not options.no_fractions, options.fold)
    if drawn.has_doubt { has_doubt = true }
    sections.push(drawn.text)
  }

  if all_replies.any(reply => reply.is_any_cut_off()) {
    sections.push(
      "Some runs were cut off by the limit of {options.limit}. Raise --limit to follow them further.\n"
        + if has_doubt { "A ? marks a change that they could undo.\n" } else { "" }
    )
  }

  sections.join("\n")
}

fn too_many(max_states: MaxStates) -> Text {
  "this has more than {max_states} states, which is all that --max-states allows."
    + " A lower --limit usually helps, or saving fewer rolls at once"
}

fn main() -> u8 {
  // The odds aren't printed until the whole script has been read, and has run to its end.
  claim before io.with_stdout(_) { parser.parse returned _ and interpreter.run returned _ }
  claim never uses Stdout except [io.with_stdout, cli.read, cli.report]

  options = read_options() catch e { return cli.report(e) }
  source = with_line_feeds(read_source(options)) catch e {
    return match e {
      NotText(_) => io.report(2, "odds: the script isn't UTF-8 text")
      io.Error(reason) => io.report(2, "odds: {reason}")
    }
  }

  output = report(source, options) catch e {
    (exit_code, problem): (u8, Mistake) = match e {
      Mistake(mistake) => (1, mistake)
      Stopped(stopped) =>
        (4, Mistake { at: stopped.at, message: too_many(options.max_states) + stopped.suffix })
    }

    io.print_error(problem.describe(script_name(options), source))
    return exit_code
  }

  io.with_stdout(add => add(output)) catch e { return io.report(3, "odds: output was lost: {e}") }
  0
}
