// What follows `compare`.
part of parser

const most_values = 1000

// The sides use the range's name, so the range is read first, though it's written last.
fn Parser.compare(edit self) -> Part {
  range_start = @find_for() else return :compare(@sides(), none)
  sides_start = replace(edit @position, range_start)
  range = @range()
  end = replace(edit @position, sides_start)
  sides = @sides()
  if @position != range_start { fail @expected("`,` or `for`") }

  @position = end
  @scope.slots.swap_remove(range.name)
  :compare(sides, range)
}

// Returns the position of this question's `for`, if it has one.
fn Parser.find_for(self) -> Size? {
  var is_after_comma = false
  for at in @position..@tokens.size {
    token = @tokens[at]
    if token.text == "for" { return at }
    if token.kind is not :line_end {
      is_after_comma = token.text == ","
    } else if not is_after_comma {
      break
    }
  }

  none
}

// Reads `for ac from 12 to 24 by 2`, and declares the name.
fn Parser.range(edit self) -> Range {
  @demand("for")
  if @scope.slots.has(@next().text) {
    fail @mistake(
      "`{@next().text}` was given a value above, and those lines aren't run again, so choose another name"
    )
  }

  name = @new_name(is_taken: false).text
  at = @next().at
  @demand("from")
  start = @whole_number("a whole number")
  @demand("to")
  end = @whole_number("a whole number")
  step = if @eat("by") { @range_step() } else { 1 }
  Range { name, slot: @declare(name), values: values_from(start, end, step, at) }
}

fn Parser.range_step(edit self) -> Int {
  at = @next().at
  step = @whole_number("a whole number")
  if step < 1 {
    fail Mistake { at, message: "the step has to be at least 1" }
  }

  step
}

fn values_from(start: Int, end: Int, step: Int, at: Size) -> List<Int> {
  require step >= 1
  claim succeeds == (start <= end and start + 1000 * step > end)
  claim if succeeds {
    start + (result.size - 1) * step <= end < start + result.size * step
      and every index, number in result { number == start + index * step }
  }

  if start > end { fail Mistake { at, message: "this range has no values" } }
  count = (i128(end) - start) / step + 1
  if count > most_values {
    fail Mistake { at, message: "this range has more than {most_values.with_commas()} values" }
  }

  List.filled_by(Size(count), index => Int(start + i128(index) * step))
}

fn Parser.sides(edit self) -> List<Question> {
  var sides: List<Question> = [@question()]
  while @eat(",") {
    @skip_line_ends()
    sides.push(@question())
  }

  sides
}
