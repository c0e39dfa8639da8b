import ./helpers { measurement_of, rewritten }

test "a change of notation alone rounds nothing" {
  expect rewritten("1.2340(50)", :plus_minus) == "1.2340 ± 0.0050"
  expect rewritten("12.3 ± 0.4", :parentheses) == "12.3(4)"
  expect rewritten("12.3 ± 0.4", :lopsided) == "12.3 +0.4/-0.4"
  expect rewritten("1.23(+4/-2)e-7", :plus_minus) == "(1.23 +0.04/-0.02)e-7"
  expect rewritten("1.20", each(Notation.all)) == "1.20"
}

test "a coarse margin is counted in the value's last digits" {
  expect rewritten("1.234 ± 0.01", :parentheses) == "1.234(10)"
  expect rewritten("25.0 +0.1/0", :parentheses) == "25.0(+1/-0)"
}

test "a percentage becomes an exact margin" {
  expect rewritten("12.3 ± 2%", :plus_minus) == "12.3 ± 0.246"
  expect rewritten("4.70e3 ± 10%", :parentheses) == "4.70(47)e3"
  expect rewritten("100 +80/-20% (rated)", :plus_minus) == "100 +80/-20 (rated)"
}

test "making a margin symmetric takes its wider side, and says so" {
  expect rewritten("5 +0.2/-0.1", :symmetric) == "≈ 5 ± 0.2"
  expect rewritten("25 -0.007/-0.020", :symmetric) == "≈ 25 ± 0.020"
  expect rewritten("5 +0.2/-0.2", :symmetric) == "5 ± 0.2"
}

test "a limit is a limit in every notation" {
  expect rewritten("<0.050", each(Notation.all)) == "<0.050"
  expect rewritten(">= 3", each(Notation.all)) == "≥3"
}

test "a percentage is exact if it can be" {
  expect rewritten("200 ± 3", :percent) == "200 ± 1.5%"
  expect rewritten("-200 ± 3.00", :percent) == "-200 ± 1.50%"
  expect rewritten("1024 ± 1", :percent) == "1024 ± 0.09765625%"
  expect rewritten("5 +1/-0.0", :percent) == "5 +20%/-0%"
  expect rewritten("12.3 ± 2.0%", :percent) == "12.3 ± 2.0%"
}

test "a percentage that never ends is rounded outward" {
  expect rewritten("1.234(5)", :percent) == "≈ 1.234 ± 0.41%"
  expect rewritten("3.000(100)", :percent) == "≈ 3.000 ± 3.34%"
  expect rewritten("3 +2/+1", :percent) == "≈ 3 +67%/+33%"
}

test "a percentage that rounds up to a power of ten gains no digit" {
  expect rewritten("1.002 ± 0.001", :percent) == "≈ 1.002 ± 0.10%"
  expect rewritten("100.5 ± 1", :percent) == "≈ 100.5 ± 1.0%"
  expect rewritten("10.1 ± 1", :percent) == "≈ 10.1 ± 10%"
  expect rewritten("10.001 ± 1.00", :percent) == "≈ 10.001 ± 10.0%"
  expect rewritten("1.002 +0.001/-0.002", :percent) == "≈ 1.002 +0.10%/-0.20%"
  expect rewritten("1.02 ± 0.01", :percent) == "≈ 1.02 ± 0.99%"
}

test "whether a percentage carries depends on how many digits it keeps" {
  expect rewritten("1.002 ± 0.001", :percent, :margin_digits(3)) == "≈ 1.002 ± 0.0999%"
  expect rewritten("1.002 ± 0.001", :percent, :particle_data_group) == "≈ 1.002 ± 0.10%"
  expect rewritten("88 ± 95", :percent) == "≈ 88 ± 110%"
}

test "no percentage of zero covers a margin" {
  expect rewrite(parse("0.0 ± 0.1"), :percent) fails PercentOfZero {}
  expect "{PercentOfZero {}}" == "a margin can't be written as a percentage of zero"
  expect rewritten("0.0 ± 5%", :percent) == "0.0 ± 5%"
}

test "a margin grows by as much as the value moves" {
  expect rewritten("1.2345(12)", :parentheses, :margin_digits(1)) == "≈ 1.234(2)"
  expect rewritten("1.2345(18)", :parentheses, :margin_digits(1)) == "≈ 1.234(3)"
  expect rewritten("1234 ± 56", :plus_minus, :margin_digits(1)) == "≈ (1.23 ± 0.06)e3"
  expect rewritten("5.04 +0.20/-0.10", :plus_minus, :decimals(1)) == "≈ 5.0 +0.3/-0.1"
  expect rewritten("5.04 ± 0.10", :lopsided, :decimals(1)) == "≈ 5.0 +0.2/-0.1"
}

test "the rounding mode moves the value, and never a margin inward" {
  expect rewritten("1.25 ± 0.11", :plus_minus, :decimals(1), :half_even) == "≈ 1.2 ± 0.2"
  expect rewritten("1.25 ± 0.11", :plus_minus, :decimals(1), :half_up) == "≈ 1.3 ± 0.2"
  expect rewritten("-1.29 ± 0.12", :plus_minus, :decimals(1), :down) == "≈ -1.2 ± 0.3"
}

test "each rounding mode differs from the others, under every rule that rounds" {
  (rounding, expected) = each(
    (Round.up, "1.3 1.3 1.4 1.3 -1.3 -1.3 -1.4 -1.3"),
    (Round.down, "1.2 1.2 1.3 1.2 -1.2 -1.2 -1.3 -1.2"),
    (Round.ceiling, "1.3 1.3 1.4 1.3 -1.2 -1.2 -1.3 -1.2"),
    (Round.floor, "1.2 1.2 1.3 1.2 -1.3 -1.3 -1.4 -1.3"),
    (Round.half_up, "1.2 1.3 1.4 1.3 -1.2 -1.3 -1.4 -1.3"),
    (Round.half_down, "1.2 1.2 1.3 1.3 -1.2 -1.2 -1.3 -1.3"),
    (Round.half_even, "1.2 1.2 1.4 1.3 -1.2 -1.2 -1.4 -1.3"),
  )

  precision = each(Precision.decimals(1), :value_digits(2), :margin_digits(1), :particle_data_group)
  notation = each(Notation.all)
  values = ["1.24", "1.25", "1.35", "1.26", "-1.24", "-1.25", "-1.35", "-1.26"].map(value => {
    result = rewrite(parse("{value} ± 0.51"), notation, precision, rounding)
    "{measurement_of(result.reading).value}"
  })

  expect values.join(" ") == expected
}

test "ties go to the even digit, unless a mode is chosen" {
  expect rewrite(parse("1.25(50)"), :parentheses, :decimals(1)).text == "1.2(6)"
  expect rewrite(parse("1.35(50)"), :parentheses, :decimals(1)).text == "1.4(6)"
}

test "a last place that no number goes past changes nothing" {
  precision = each(Precision.decimals(5), :value_digits(9), :margin_digits(2))
  expect rewritten("1.2 ± 0.05", :plus_minus, precision) == "1.2 ± 0.05"
  expect rewritten("1.20", :plus_minus, precision) == "1.20"
}

test "a count of the value's digits may widen a margin, even if the value has fewer" {
  expect rewritten("25 +0.035/+0.022", :plus_minus, :value_digits(3)) == "≈ 25 +0.1/-0.0"
  expect rewritten("1.2 ± 0.005", :plus_minus, :value_digits(3)) == "≈ 1.2 ± 0.01"
  expect rewritten("0 ± 0.0005", :plus_minus, :value_digits(2)) == "≈ 0 ± 0.1"
}

test "dropping a zero counts as rounding" {
  expect rewritten("1.20", :plus_minus, :decimals(1)) == "≈ 1.2"
  expect rewritten("1.2 ± 0.50", :plus_minus, :margin_digits(1)) == "≈ 1.2 ± 0.5"
  expect rewritten("<0.050", :plus_minus, :decimals(2)) == "≈ <0.05"
}

test "a zero that's dropped from just one side of one margin counts as rounding" {
  text = each("5 +0.2/-0.10", "5 +0.20/-0.1")
  expect rewritten(text, :plus_minus, :decimals(1)) == "≈ 5 +0.2/-0.1"
  expect rewritten("5 ± 0.3 +0.2/-0.10", :plus_minus, :decimals(1)) == "≈ 5 ± 0.3 +0.2/-0.1"
  expect rewritten("5 +0.2/-0.20", :symmetric) == "≈ 5 ± 0.2"
  expect rewritten(each("10 +2/-1.0%", "10 +2.0/-1%"), :percent, :margin_digits(1))
    == "≈ 10 +2%/-1%"
  expect rewritten(each("10 +2/-1.0%", "10 +2.0/-1%"), :plus_minus, :decimals(1))
    == "≈ 10 +0.2/-0.1"
}

test "a side that's zero has a precision to lose too" {
  expect rewritten("5.0 ± 0.000", :plus_minus, :decimals(1)) == "≈ 5.0 ± 0.0"
  expect rewritten("5.0 +0.1/-0.00", :plus_minus, :decimals(1)) == "≈ 5.0 +0.1/-0.0"
  expect rewritten("5.0 +0.00/-0.1", :plus_minus, :decimals(1)) == "≈ 5.0 +0.0/-0.1"
  expect rewritten("5.0 +0.1/-0.00", :plus_minus, :decimals(2)) == "5.0 +0.1/-0.00"
  expect rewritten("5.0 ± 0.00%", :plus_minus) == "5.0 ± 0.0"
}

test "a bare number that's rounded gets a margin that reaches its old value" {
  expect rewritten("1.234", :plus_minus, :decimals(2)) == "≈ 1.23 ± 0.01"
  expect rewritten("1.234", :lopsided, :decimals(2)) == "≈ 1.23 +0.01/-0.00"
  expect rewritten("1.234", :plus_minus, :margin_digits(1)) == "1.234"
}

test "a carry doesn't leave more digits than were asked for" {
  expect rewritten("9.96 ± 0.02", :plus_minus, :value_digits(2)) == "≈ 10 ± 1"
  expect rewritten("1.200 ± 0.096", :plus_minus, :margin_digits(1)) == "≈ 1.2 ± 0.1"
  expect rewritten("1.200 ± 0.096", :plus_minus, :particle_data_group) == "≈ 1.20 ± 0.10"
}

test "a rule that counts a margin's digits is applied once more to the rounded margins" {
  expect rewritten("1.000 ± 0.350", :plus_minus, :particle_data_group) == "≈ 1.00 ± 0.35"
  expect rewritten("1.000 ± 0.351", :plus_minus, :particle_data_group) == "≈ 1.0 ± 0.4"
  expect rewritten("1.000 ± 0.91", :plus_minus, :particle_data_group) == "≈ 1.0 ± 1.0"
  expect rewritten("25.006 +0.135/+0.012", :plus_minus, :margin_digits(1)) == "≈ 25.0 +0.2/-0.0"
  expect rewritten("25.006 +5.000/+0.012", :plus_minus, :margin_digits(1)) == "≈ 25.0 +5.1/-0.0"
}

test "a side that rounds to zero moves the last place by just one" {
  expect rewritten("25.00006 +5.00000/+0.00012", :plus_minus, :margin_digits(1))
    == "≈ 25.000 +5.001/-0.000"
}

test "the smallest margin sets the digits" {
  expect rewritten("5.000 ± 0.523 ± 0.031", :plus_minus, :margin_digits(1))
    == "≈ 5.00 ± 0.53 ± 0.04"
  expect rewritten("5.00 +0.52/-0.03", :symmetric, :margin_digits(1)) == "≈ 5.0 ± 0.6"
  expect rewritten("25.000 +0.021/0", :plus_minus, :margin_digits(1)) == "≈ 25.00 +0.03/-0"
}

test "the widest margin makes up for the value's move, if the others haven't" {
  expect rewritten("12.34 ± 0.20 (a) ± 0.40 (b)", :plus_minus, :decimals(1))
    == "≈ 12.3 ± 0.2 (a) ± 0.5 (b)"

  expect rewritten("12.34 ± 0.21 (a) ± 0.40 (b)", :plus_minus, :decimals(1))
    == "≈ 12.3 ± 0.3 (a) ± 0.4 (b)"
}

test "of two margins that are as wide, the first makes up for the move" {
  expect rewritten("12.34 ± 0.20 ± 0.20", :plus_minus, :decimals(1)) == "≈ 12.3 ± 0.3 ± 0.2"
}

test "a percentage is rounded to its own digits" {
  expect rewritten("12.3 ± 2%", :percent, :margin_digits(1)) == "12.3 ± 2%"
  expect rewritten("12.34 ± 2%", :percent, :margin_digits(1)) == "≈ 12.3 ± 3%"
  expect rewritten("10.12 ± 0.096", :percent, :margin_digits(1)) == "≈ 10.12 ± 1%"
  expect rewritten("3 ± 1", :percent, :margin_digits(4)) == "≈ 3 ± 33.34%"
  expect rewrite(parse("0.04 ± 0.01"), :percent, :decimals(1)) fails PercentOfZero {}
}

test "a limit is rounded outward, whatever the mode" {
  rounding = each(Round.all)
  expect rewritten("<0.0501", :plus_minus, :decimals(2), rounding) == "≈ <0.06"
  expect rewritten(">0.0599", :parentheses, :margin_digits(1), rounding) == "≈ >0.05"
  expect rewritten("≤-0.0599", :percent, :value_digits(1), rounding) == "≈ ≤-0.05"
  expect rewritten("≥0.004", :symmetric, :decimals(1), rounding) == "≈ ≥0.0"
}

test "a limit is rounded outward on either side of zero" {
  expect rewritten("<-0.051", :plus_minus, :decimals(2)) == "≈ <-0.05"
  expect rewritten(">-0.051", :plus_minus, :decimals(2)) == "≈ >-0.06"
  expect rewritten("<-0.004", :plus_minus, :decimals(2)) == "≈ <0.00"
}

test "a carry leaves no extra digit in the value of a percentage" {
  expect rewritten("9.96 ± 0.02", :percent, :value_digits(2)) == "≈ 10 ± 0.6%"
}

test "the longest numbers that are allowed can be rewritten" {
  reading = parse("{"7".repeat(2_500)}.{"3".repeat(2_500)}e0 ± 1e-4999 ± {"9".repeat(5_000)}%")
  result = rewrite(reading, each(Notation.all))
  expect parse(result.text, max_digits: 20_000) == result.reading
}
