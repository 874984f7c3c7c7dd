// The values that a script works with.
import ./dice { Pool }
import ./mistake { Mistake }

// A word is its position in the script's list of words, which is also its place in a histogram.
// Wherever a number is wanted, a pool is its total.
pub type Value =
  | number(Int)
  | truth(Bool)
  | word(Size)
  | pool(Pool)
  | huge_total
  // Stands in for a pool of two or more, where only that and its total matter.
  | several(total: Int)

// Stands in for a pool whose dice aren't needed. As with the pool itself, a total that doesn't fit
// is only a mistake where it's used.
pub fn of_total(total: i128) -> Value {
  if Int.of(total) is some(number) { :number(number) } else { :huge_total }
}

// What a question can show.
pub type Outcome = number(Int) | truth(Bool) | word(Size)

// Numbers come first, then yes and no, and then words in the order that the script mentions them.
pub fn Outcome.row_order(self) -> (Int, Int) {
  match self {
    :number(number) => (0, number)
    :truth(truth) => (1, Int(not truth))
    :word(word) => (2, Int(word))
  }
}

pub fn Value.to_number(self, at: Size) -> Int {
  match self {
    :number(number) | :several(number) => number
    :pool(pool) => pool.total() else fail too_large(at)
    :huge_total => fail too_large(at)
    :truth(_) | :word(_) => fail @mismatch("a number", at)
  }
}

// Whether it's a pool of two or more. One die's face always fits, so a huge total has to be.
pub fn Value.is_several(self) -> Bool {
  if self is :pool(pool) { pool.dice.size >= 2 } else { self is :several(_) | :huge_total }
}

pub fn Value.to_truth(self, at: Size) -> Bool {
  :truth(truth) = self else fail @mismatch("a yes or no, such as `x > 0`", at)
  truth
}

pub fn Value.to_pool(self, at: Size) -> read Pool {
  :pool(pool) = self else fail @mismatch("a pool of dice", at)
  pool
}

pub fn Value.to_outcome(self, at: Size) -> Outcome {
  match self {
    :number(_) | :pool(_) | :huge_total | :several(_) => :number(@to_number(at))
    :truth(truth) => :truth(truth)
    :word(word) => :word(word)
  }
}

fn Value.mismatch(self, wanted: Str, at: Size) -> Mistake {
  found = match self {
    :number(_) | :pool(_) | :huge_total | :several(_) => "a number"
    :truth(_) => "a yes or no"
    :word(_) => "a word"
  }

  Mistake { at, message: "this needs {wanted}, but can get {found}" }
}

// Checks a number of dice, of sides or of times.
pub fn to_amount(number: Int, least: Size, at: Size) -> Size {
  if number < least {
    fail Mistake { at, message: "this has to be at least {least}, but can be {number}" }
  }

  if number > Size.max_items() { fail too_large(at) }
  number
}

pub fn too_large(at: Size) -> Mistake {
  Mistake { at, message: "this can give a number that's too large" }
}
