// What follows `compare`.
part of parser

fn Parser.sides(edit self) -> List<Question> {
  var sides: List<Question> = [@side()]
  while @eat(",") {
    @skip_line_ends()
    sides.push(@side())
  }

  sides
}

// The order in which custom dice are first written breaks ties between them. So a side's own are
// forgotten, or they could change the odds of another side, or of a later question.
fn Parser.side(edit self) -> Question {
  written_above = @custom_dice.size
  side = @question()
  @known_dice.retain((_, position) => position < written_above)
  side
}
