// Ways for a test to run a script without the command line.
import ./interpreter { Answer }
import ./parser
import ./replies
import ./syntax { Script }
import ./tables { Drawn }
import ./tails { Threshold }

// Runs a script whose questions are all `show`.
pub fn answers(script: Script, limit: Size) -> List<Answer> {
  interpreter.run(script, limit).map(reply => {
    :single(answer) = reply else panic("this script has a `compare`")
    answer
  })
}

// Returns what's printed for each question.
pub fn drawn(
  source: Str,
  limit: Size,
  shows_fractions: Bool = true,
  fold: Threshold? = none,
) -> List<Drawn> {
  script = parser.parse(source)
  interpreter.run(script, limit)
    .map(reply => replies.draw(reply, script.words, shows_fractions, fold))
}
