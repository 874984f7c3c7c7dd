// Dice that have been rolled, and choosing among them.

// A custom kind is its rank, which custom_dice.stet explains. A plain number can be put in a pool
// too.
pub type Kind = plain | sided(Size) | custom(Size)

// A die remembers its kind, so that it can be rolled again.
pub data Die { face: Int, kind: Kind }

pub type End = highest | lowest

// Dice from the lowest to the highest. Keeping and dropping rely on that order, and it lets pools
// merge whatever order their dice fell in. Only this module can make or change a Pool.
pub type Pool { pub readonly dice: List<Die> }
  claim every later in 0..@dice.size {
    every earlier in 0..later { not is_below(@dice[later], @dice[earlier]) }
  }

// Of two equal faces, a plain number is the lowest, then come numbered dice by their sides, and
// then custom dice by their ranks.
pub spec fn is_below(a: Die, b: Die) -> Bool {
  if a.face != b.face { return a.face < b.face }
  match (a.kind, b.kind) {
    (:plain, :sided(_) | :custom(_)) | (:sided(_), :custom(_)) => true
    (:sided(sides), :sided(other_sides)) => sides < other_sides
    (:custom(index), :custom(other_index)) => index < other_index
    else => false
  }
}

pub fn Pool.new(take dice: List<Die>) -> Pool {
  claim is_permutation(result.dice, old dice)

  dice.sort_by(die => match die.kind {
    :plain => (die.face, 0, 0)
    :sided(sides) => (die.face, 1, Int(sides))
    :custom(index) => (die.face, 2, Int(index))
  })

  Pool { dice }
}

pub fn Pool.plus(self, more: [Die]) -> Pool {
  claim is_permutation(result.dice, @dice + more)

  Pool(@dice + more)
}

// Returns none if the total doesn't fit in an Int.
pub fn Pool.total(self) -> Int? {
  claim if result is some(sum) { sum == @dice.sum(die => die.face) }
  claim (result is not none) == (Int.min_value() <= @dice.sum(die => die.face) <= Int.max_value())

  // Adding the negative faces first may go beyond an Int, and then come back.
  var sum: i128 = 0
  for die in @dice { sum += die.face }
  Int.of(sum)
}

// The positions from `start` up to `end` in a sorted pool.
pub data Span { start: Size, end: Size } where start <= end

// Takes `amount` positions from one end, or all of them if there aren't that many. Returns those,
// and then the rest.
pub fn Span.divide(self, from_end: End, amount: Size) -> (Span, Span) {
  claim result.0.end - result.0.start == min(amount, @end - @start)
  claim match from_end {
    :lowest => result.0.start == @start and result.0.end == result.1.start and result.1.end == @end
    :highest => result.1.start == @start and result.1.end == result.0.start and result.0.end == @end
  }

  taken = min(amount, @end - @start)
  match from_end {
    :lowest => (Span { ..self, end: @start + taken }, Span { ..self, start: @start + taken })
    :highest => (Span { ..self, start: @end - taken }, Span { ..self, end: @end - taken })
  }
}

// Returns the `amount` highest or lowest dice, and then the rest.
pub fn Pool.divide(self, from_end: End, amount: Size) -> (Pool, Pool) {
  claim result.0.dice.size == min(amount, @dice.size)
  claim @dice == match from_end {
    :lowest => result.0.dice + result.1.dice
    :highest => result.1.dice + result.0.dice
  }

  // A better die is never passed over.
  claim every chosen in result.0.dice {
    every other in result.1.dice {
      if from_end is :highest { not is_below(chosen, other) } else { not is_below(other, chosen) }
    }
  }

  (taken, rest) = Span { start: 0, end: @dice.size }.divide(from_end, amount)
  (Pool { dice: @dice[taken.start..taken.end] }, Pool { dice: @dice[rest.start..rest.end] })
}
