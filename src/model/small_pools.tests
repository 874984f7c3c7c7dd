// Made-up scripts seldom reach a tie between unlike dice and then roll one of them again. So this
// compares every small pool, followed by every two steps, with the model.
import ./agreement { Trial }
import ./maker { constant, term }
import ./model
import ./scripts { Action, Sample, Section, Shape, Term }
import ./writer

fn shapes() -> List<Shape> {
  [:numbered(constant(1)), :numbered(constant(2)), :own(:coin), :own(:lucky)]
}

fn steps() -> List<(Action, Int)> {
  [
    (:keep(:highest), 1),
    (:drop(:highest), 1),
    (:drop(:lowest), -1),
    (:reroll_side(:lowest), 1),
    (:reroll(:equal), 1),
    (:explode, 0),
    (:explode_on(:at_most), 1),
    (:count(:greater), 1),
  ]
}

fn disagreement(pool: Term) -> Text {
  for (first, first_number) in steps() {
    for (second, second_number) in steps() {
      once = term(:step(pool, first, constant(first_number)))
      subject = term(:step(once, second, constant(second_number)))
      sections: List<Section> = [Section { lines: [], subject, assumption: none }]
      sample = writer.written(Sample { procedures: [], sections, rest: [] }, 0)
      played = model.play_out(sample, 1) else panic("a small pool can be played out")
      found = Trial { source: sample.source, limit: 1, played }.disagreement()
      if not found.is_empty() { return found }
    }
  }

  ""
}

test "two steps on a roll of like dice agree with the model" {
  expect disagreement(term(:roll(constant(each(0..4)), each(shapes())))) == ""
}

test "two steps on a pair of unlike dice, or plain numbers, agree with the model" {
  items = shapes().map(shape => term(:roll(constant(1), shape))) + [constant(1)]
  expect disagreement(term(:joined([each(items), each(items)]))) == ""
}
