// Writes figures and blocks of text, for both histograms and tables.
import big { Integer }
import ./fraction { Fraction }

// Rounding never makes a possible event look impossible, or a doubtful one look certain.
pub fn percent(chance: Fraction) -> Text {
  rounded = two_places(Fraction(chance.numerator.mul_int(100), chance.denominator))
  is_whole = chance.denominator.to_u64() == 1
  match rounded {
    "0.00" if not is_whole => "<0.01%"
    "100.00" if not is_whole => ">99.99%"
    else => "{rounded}%"
  }
}

pub fn two_places(number: Fraction) -> Text {
  hundredths = in_hundredths(number)
  digits = hundredths.magnitude.decimal().pad_start(3, '0')
  sign = if hundredths.negative { "-" } else { "" }
  "{sign}{digits[..digits.size - 2]}.{digits[digits.size - 2..]}"
}

fn in_hundredths(number: Fraction) -> Integer {
  // It's never out by more than half of a hundredth.
  spec error = result.value() * number.denominator.value() - 100 * number.numerator.value()
  claim -number.denominator.value() <= 2 * error <= number.denominator.value()

  number.numerator.mul_int(100).div_rounded(number.denominator.to_integer(), :half_up)
    else panic("a denominator is never zero")
}

pub fn indented(text: Str) -> Text {
  text.lines().map(line => "  {line}".trim_end() + "\n").join("")
}
