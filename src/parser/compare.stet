// What follows `compare`.
part of parser

fn Parser.sides(edit self) -> List<Question> {
  var sides: List<Question> = [@question()]
  while @eat(",") {
    @skip_line_ends()
    sides.push(@question())
  }

  sides
}
