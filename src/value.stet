// The values that a script works with.

// A word is its position in the script's list of words, which is also its place in a histogram.
pub type Value = number(Int) | truth(Bool) | word(Size)
