import ./helpers { SmallPlace, decimal }

test "trailing zeros make a different number of the same size" {
  expect decimal(120, -2) != decimal(12, -1)
  expect decimal(120, -2).compare(decimal(12, -1)) == 0
}

test "significant digits run from the first that isn't zero to the last" {
  expect decimal(120, -2).significant_digits() == 3
  expect decimal(-50, -4).significant_digits() == 2
  expect decimal(12, 2).significant_digits() == 2
  expect decimal(0, -2).significant_digits() == 0
}

test "a number prints exactly the digits that it has" {
  expect "{decimal(120, -2)}" == "1.20"
  expect "{decimal(-5, -4)}" == "-0.0005"
  expect "{decimal(0, -2)}" == "0.00"
  expect "{decimal(1200, 0)}" == "1200"
  expect "{decimal(12, 2)}" == "1.2e3"
  expect "{decimal(50, -6)}" == "5.0e-5"
  expect "{decimal(0, 3)}" == "0e3"
}

test "sums are exact, however far apart the digits are" {
  expect "{decimal(1, -1).add(decimal(2, -1))}" == "0.3"
  expect "{decimal(1, 20).subtract(decimal(1, -5))}" == "99999999999999999999.99999"
}

test "arithmetic agrees with whole ten-thousandths" (
  a: i16,
  a_place: SmallPlace,
  b: i16,
  b_place: SmallPlace,
) {
  left = Int(a) * Int(10).pow(a_place + 4)
  right = Int(b) * Int(10).pow(b_place + 4)
  expect decimal(a, a_place).compare(decimal(b, b_place)) == (left - right).sign()
  expect decimal(a, a_place).add(decimal(b, b_place)).padded(-4) == decimal(left + right, -4)
}
