import ../interpreter { Answer }
import ../syntax { Script }

// Runs a script whose questions are all `show`.
pub fn answers(script: Script, limit: Size) -> List<Answer> {
  interpreter.run(script, limit).map(reply => {
    :single(answer) = reply else panic("this script has a `compare`")
    answer
  })
}
