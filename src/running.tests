// Ways for a test to run a script without the command line.
import ./interpreter { Answer }
import ./mistake { Mistake }
import ./parser
import ./replies
import ./syntax { Script }
import ./tables { Drawn }
import ./tails { Threshold }

// Runs a script whose questions are all `show`.
pub fn answers(script: Script, limit: Size) -> List<Answer> {
  interpreter.run(script, limit).map(reply => {
    :single(answer) = reply else panic("this script has a `compare`")
    answer
  })
}

// Returns what's printed for each question.
pub fn drawn(
  source: Str,
  limit: Size,
  shows_fractions: Bool = true,
  fold: Threshold? = none,
) -> List<Drawn> {
  script = parser.parse(source)
  interpreter.run(script, limit)
    .map(reply => replies.draw(reply, script.words, shows_fractions, fold))
}

// Lists the last answer's chances, or else says what the mistake was.
pub fn odds(source: Str, limit: Size = 20) -> Text {
  script = parser.parse(source) catch mistake { return "can't parse: {mistake.message}" }
  all_answers = answers(script, limit) catch Mistake(mistake) {
    return "{mistake.at}: {mistake.message}"
  }

  chances = all_answers[all_answers.size - 1].odds else return "impossible"
  var rows = chances.weights
    .map((value, weight) => {
      (place, label) = match value {
        :number(number) => (number, "{number}")
        :truth(truth) => (0, if truth { "yes" } else { "no" })
        :word(word) => (0, copy script.words[word])
      }

      (place, "{label}:{chances.share(weight).text()}")
    })
    .sorted()
    .map(row => copy row.1)
  if not chances.cut_off.is_zero() { rows.push("cut:{chances.share(chances.cut_off).text()}") }
  rows.join(" ")
}
