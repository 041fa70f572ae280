import ./examples { over }

test "arithmetic is exact" {
  expect over(1, 3).add(over(1, 6)).equals(over(1, 2))
  expect over(1, 3).sub(over(1, 2)).equals(over(-1, 6))
  expect over(2, 3).mul(over(9, 4)).equals(over(3, 2))
  expect over(2, 3).div(over(4, 9)).equals(over(3, 2))
  expect over(-1, 2).is_below(over(-1, 3)) and not over(2, 4).is_below(over(1, 2))
}

test "a product may outgrow a machine word" {
  large = Fraction.from_int(Int.max_value())
  expect large.mul(large).mul(large).div(large).div(large).nearest().to_int() == Int.max_value()
}

test "the nearest whole number takes a half up" {
  for (quarters, expected) in [(-3, -1), (-2, 0), (0, 0), (1, 0), (2, 1), (3, 1), (10, 3)] {
    expect over(quarters, 4).nearest().to_int() == expected
  }
}

test "the ceiling leaves a whole number alone" {
  for (quarters, expected) in [(-5, -1), (-4, -1), (-3, 0), (0, 0), (1, 1), (4, 1), (5, 2)] {
    expect over(quarters, 4).ceiling().to_int() == expected
  }
}

test "rounding down leaves a whole number alone" {
  for (quarters, expected) in [(-5, -2), (-4, -1), (0, 0), (3, 0), (4, 1), (7, 1)] {
    expect over(quarters, 4).rounded_down().to_int() == expected
  }
}
