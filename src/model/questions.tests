// No question may change another's odds. Made-up scripts seldom have two questions that could, so
// these have several, which share dice that tie, variables and a procedure.
import ../running

table Die | text: Str {
  small   | "d[1, 2]"
  middle  | "d[1, 4]"
  large   | "d[1, 9]"
}

// A and B stand for two dice, and N for the number of the line.
table Shape  | text: Str                                     | is_question: Bool {
  saved      | `p = [A, B]`                                  | false
  defined    | `define fN() { return B }`                    | false
  one_die    | `show A explode`                              | true
  assumed    | `show p given A + p > 4`                      | true
  tie        | `show [A, B] reroll lowest`                   | true
  tie_given  | `show B given [A, B] reroll lowest > 4`       | true
  with_saved | `show [p, A] keep highest reroll 1`           | true
  passed     | `show again([A, B])`                          | true
  sides      | `compare again([A, B]), [B, A] reroll lowest` | true
  range      | `compare [A, B] reroll lowest >= n for n from 4 to 10 by 3` | true
}

type Line { shape: Shape, a: Die, b: Die }
type Lines = List<Line> where it.size <= 6

fn printed(lines: [Line]) -> List<Text> {
  var source = `define again(q) { return q reroll lowest }; p = d2`
  for at, line in lines {
    text = line.shape.text.replace("A", line.a.text).replace("B", line.b.text)
    source.add("\n" + text.replace("N", "{at}"))
  }

  running.drawn(source, 1).map(drawn => copy drawn.text)
}

test "each question prints what it would if it were the only one" (lines: Lines) {
  var alone = List<Text>()
  for at, line in lines {
    if not line.shape.is_question { continue }
    alone += printed(lines[..at].filter(above => not above.shape.is_question) + [line])
  }

  expect printed(lines) == alone
}
