test "a tiny number survives being added to a large one" {
  expect Wide(1.0).plus(Wide(1e-25)).minus(Wide(1.0)).high == 1e-25
}

test "a product keeps the digits that an F64 would lose" {
  square = Wide(1e9 + 1.0).times(Wide(1e9 + 1.0))
  expect square.minus(Wide(1e18)).high == 2e9 + 1.0
}

test "multiplying undoes dividing, to 30 digits" (a: u32, b: u32) {
  (dividend, divisor) = (Wide(F64(a)).over(Wide(7.0)), Wide(F64(b) + 1.0).over(Wide(3.0)))
  drift = dividend.over(divisor).times(divisor).minus(dividend)
  expect drift.high.abs() <= 1e-30 * dividend.high
}

test "the root of a decimal's square is that decimal" {
  for thousandths in 1..1000 {
    square = Wide(F64(thousandths * thousandths)).over(Wide(1e6))
    expect square.root() == F64(thousandths) / 1000.0
  }
}
