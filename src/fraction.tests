fn ratio(dividend: Int, divisor: Int) -> Fraction {
  Fraction.quotient(Integer.from_int(dividend), Integer.from_int(divisor))
    else panic("the test divides by zero")
}

test "arithmetic is exact" {
  expect ratio(1, 10).plus(ratio(2, 10)).compare(ratio(3, 10)) == 0
  expect ratio(1, 3).minus(ratio(1, 2)).compare(ratio(-1, 6)) == 0
  expect ratio(1, 3).times(ratio(3, 1)).compare(ratio(1, 1)) == 0
  expect ratio(1, 3).divided_by(ratio(-2, 5)) is some(result) and result.compare(ratio(-5, 6)) == 0
  expect ratio(1, 3).divided_by(ratio(0, 5)) is none
}

test "comparison takes account of signs" {
  expect ratio(1, -2).compare(ratio(1, 3)) == -1
  expect ratio(-1, -2).compare(ratio(1, 3)) == 1
}

fn tenth_of(amount: Int, rounding: Round) -> Int? {
  ratio(1, 10).share_of(Integer.from_int(amount), Integer.from_int(50), rounding).to_int()
}

test "a share is rounded to a multiple of the step" {
  expect tenth_of(1250, :half_up) == 150 and tenth_of(1249, :half_up) == 100
  expect tenth_of(1250, :half_down) == 100 and tenth_of(1251, :half_down) == 150
  expect tenth_of(1250, :half_even) == 100 and tenth_of(1750, :half_even) == 200
  expect tenth_of(1001, :up) == 150 and tenth_of(1000, :up) == 100
  expect tenth_of(1499, :down) == 100
}
