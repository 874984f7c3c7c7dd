// Draws the reply to any kind of question.
import ./histogram
import ./interpreter { Reply }
import ./tables { Drawn }
import ./tails { Threshold }

pub fn draw(reply: Reply, words: [Text], shows_fractions: Bool, fold: Threshold?) -> Drawn {
  match reply {
    :single(answer) => Drawn { text: histogram.draw(answer, words, shows_fractions, fold) }
    :side_by_side(sides) => tables.side_by_side(sides, words, fold)
    :across(sweep) => tables.across(sweep)
  }
}
