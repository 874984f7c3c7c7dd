// Exact fractions, for chances and averages.
import big { Integer, Nat }

// A fraction in lowest terms, so `==` compares values.
pub type Fraction { pub readonly numerator: Integer, pub readonly denominator: Nat }
  claim @denominator.value() > 0

pub fn Fraction.new(numerator: Integer, denominator: Nat) -> Fraction {
  require not denominator.is_zero()
  claim result.numerator.value() * denominator.value()
    == numerator.value() * result.denominator.value()

  (top, bottom) = cancel(numerator.magnitude, denominator)
  Fraction {
    numerator: Integer.from_sign_and_magnitude(numerator.negative, top),
    denominator: bottom,
  }
}

pub fn Fraction.text(self) -> Text {
  if @denominator.to_u64() == 1 { "{@numerator}" } else { "{@numerator}/{@denominator}" }
}

pub fn Fraction.minus(self, other: Fraction) -> Fraction {
  claim is_difference(result.parts(), @parts(), other.parts())

  Fraction(@scaled_gap(other), @denominator.mul(other.denominator))
}

// For claims, a fraction is its numerator and its denominator.
pub spec fn Fraction.parts(self) -> (Int, Int) { (@numerator.value(), @denominator.value()) }

// This has the sign of `a` minus `b`.
pub spec fn order(a: (Int, Int), b: (Int, Int)) -> Int { a.0 * b.1 - b.0 * a.1 }

pub spec fn is_difference(gap: (Int, Int), a: (Int, Int), b: (Int, Int)) -> Bool {
  gap.0 * (a.1 * b.1) == order(a, b) * gap.1
}

pub fn Fraction.is_below(self, other: Fraction) -> Bool {
  claim result == (order(@parts(), other.parts()) < 0)

  @scaled_gap(other).compare(Integer.from_int(0)) < 0
}

// This minus `other`, times both denominators.
fn Fraction.scaled_gap(self, other: Fraction) -> Integer {
  @numerator.mul(other.denominator.to_integer()).sub(other.numerator.mul(@denominator.to_integer()))
}

pub fn Fraction.abs(self) -> Fraction {
  Fraction { numerator: @numerator.abs(), denominator: copy @denominator }
}

// Divides both numbers by their greatest common divisor.
pub fn cancel(top: Nat, bottom: Nat) -> (Nat, Nat) {
  require not bottom.is_zero()
  claim result.0.value() * bottom.value() == top.value() * result.1.value()
  claim result.1.value() > 0

  if bottom.to_u64() == 1 { return (top, bottom) }  // It's common, and dividing is slow.
  divisor = top.gcd(bottom)
  (divide_exactly(top, divisor), divide_exactly(bottom, divisor))
}

// The library's `gcd` isn't proved, so this checks that what it found is a divisor.
fn divide_exactly(number: Nat, divisor: Nat) -> Nat {
  claim result.value() * divisor.value() == number.value() and divisor.value() > 0

  division = number.div_rem(divisor) else panic("a common divisor is never zero")
  if not division.remainder.is_zero() { panic("a common divisor leaves no remainder") }
  division.quotient
}

test "a fraction is written in lowest terms" {
  for (top, bottom, text) in [(6, 36, "1/6"), (-14, 4, "-7/2"), (0, 9, "0"), (12, 4, "3")] {
    expect Fraction(Integer.from_int(top), Nat.from_u64(u64(bottom))).text() == text
  }
}
