// The values that a script works with.
import ./mistake { Mistake }

// A word is its position in the script's list of words, which is also its place in a histogram.
pub type Value = number(Int) | truth(Bool) | word(Size)

pub fn Value.to_number(self, at: Size) -> Int {
  :number(number) = self else fail @mismatch("a number", at)
  number
}

pub fn Value.to_truth(self, at: Size) -> Bool {
  :truth(truth) = self else fail @mismatch("a yes or no, such as `x > 0`", at)
  truth
}

fn Value.mismatch(self, wanted: Str, at: Size) -> Mistake {
  found = match self {
    :number(_) => "a number"
    :truth(_) => "a yes or no"
    :word(_) => "a word"
  }

  Mistake { at, message: "this needs {wanted}, but can get {found}" }
}

pub fn too_large(at: Size) -> Mistake {
  Mistake { at, message: "this can give a number that's too large" }
}
