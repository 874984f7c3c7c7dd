// Ranks the dice that have their own faces. Of two that show the same face, the one that's first
// written is the lower. One that's written in a question counts as written for that question alone,
// or it could change the odds of a later question or side.

// A rank is an index into `by_rank`, which only grows, since a question's dice keep their ranks. So
// the same faces may have several.
pub type CustomDice {
  pub readonly by_rank: List<List<Int>> = [],
  written: Map<List<Int>, Size> = Map(),  // The ranks of those that count as written so far.
  next_rank: Size = 0,                    // This is above all of those.
  question_start: Size = 0,               // What `next_rank` was when the latest question began.
}

pub fn CustomDice.new() -> CustomDice { CustomDice {} }

// Notes that a die has been written, and returns its rank. The faces are in order.
pub fn CustomDice.write(edit self, faces: List<Int>) -> Size {
  if @written.get(faces) is some(rank) { return rank }

  // If an earlier question left the same die at a rank that's high enough, that's used again, so
  // that its rolls needn't be worked out twice.
  var rank = @next_rank
  while rank < @by_rank.size and @by_rank[rank] != faces { rank += 1 }
  if rank == @by_rank.size { @by_rank.push(faces) }
  @written[faces] = rank
  @next_rank = rank + 1
  rank
}

pub fn CustomDice.begin_question(edit self) { @question_start = @next_rank }

pub fn CustomDice.end_question(edit self) {
  @next_rank = @question_start
  @written.retain((_, rank) => rank < @question_start)
}

test "a question's dice rank above those written before it, and are then forgotten" {
  var dice = CustomDice()
  expect dice.write([5]) == 0
  dice.begin_question()
  expect [dice.write([1]), dice.write([2]), dice.write([5]), dice.write([1])] == [1, 2, 0, 1]
  dice.end_question()
  expect [dice.write([2]), dice.write([1]), dice.write([5])] == [2, 3, 0]
}
