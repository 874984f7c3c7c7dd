import big { Nat }

fn ratio(top: Int, bottom: u64) -> Fraction {
  Fraction(Integer.from_int(top), Nat.from_u64(bottom))
}

test "rounding never suggests that something is impossible or certain" {
  expect percent(ratio(0, 1)) == "0.00%" and percent(ratio(1, 1)) == "100.00%"
  expect percent(ratio(1, 20_001)) == "<0.01%" and percent(ratio(1, 20_000)) == "0.01%"
  expect percent(ratio(19_999, 20_000)) == ">99.99%" and percent(ratio(2, 3)) == "66.67%"
}

test "an average is rounded to two places" {
  expect two_places(ratio(-1, 8)) == "-0.13" and two_places(ratio(-1, 1000)) == "0.00"
  expect two_places(ratio(701, 2)) == "350.50"
}
