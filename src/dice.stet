// Dice that have been rolled, and choosing among them.

// A custom kind is a position in the script's list of custom dice. A plain number can be put in a
// pool too.
pub type Kind = plain | sided(Size) | custom(Size)

// A die remembers its kind, so that it can be rolled again.
pub data Die { face: Int, kind: Kind }

pub type End = highest | lowest

// Sorts dice from the lowest to the highest. Every pool is kept so, and that lets pools merge
// whatever order their dice fell in. Of two equal faces, the die with more sides is the higher.
pub fn in_order(take dice: List<Die>) -> List<Die> {
  claim is_permutation(result, old dice)
  claim every at in 1..result.size { result[at - 1].face <= result[at].face }

  dice.sort_by(die => match die.kind {
    :plain => (die.face, 0, 0)
    :sided(sides) => (die.face, 1, Int(sides))
    :custom(index) => (die.face, 2, Int(index))
  })

  dice
}

// Returns none if the total doesn't fit in an Int.
pub fn total(dice: [Die]) -> Int? {
  claim if result is some(sum) { sum == dice.sum(die => die.face) }

  var sum = 0
  for die in dice { sum = try sum.checked_add(die.face) }
  sum
}

// The positions from `start` up to `end` in a sorted pool.
pub data Span { start: Size, end: Size } where start <= end

// Takes `amount` positions from one end, or all of them if there aren't that many. Returns those,
// and then the rest.
pub fn Span.divide(self, from_end: End, amount: Size) -> (Span, Span) {
  claim result.0.end - result.0.start == min(amount, @end - @start)
  claim match from_end {
    :lowest => result.0.start == @start and result.0.end == result.1.start and result.1.end == @end
    :highest => result.1.start == @start and result.1.end == result.0.start and result.0.end == @end
  }

  taken = min(amount, @end - @start)
  match from_end {
    :lowest => (Span { ..self, end: @start + taken }, Span { ..self, start: @start + taken })
    :highest => (Span { ..self, start: @end - taken }, Span { ..self, end: @end - taken })
  }
}

// Returns the `amount` highest or lowest dice of a sorted pool, and then the rest.
pub fn divide(dice: [Die], from_end: End, amount: Size) -> ([Die], [Die]) {
  (taken, rest) = Span { start: 0, end: dice.size }.divide(from_end, amount)
  (dice[taken.start..taken.end], dice[rest.start..rest.end])
}
