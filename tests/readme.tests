// The examples in README.md.

import uncertainty {
  Margin, Measurement, Notation, Precision, Reading, parse, parse_number, parse_unit,
  parse_with_units, rewrite,
}
import ../helpers { limit_of }

test "the first example" {
  mass = parse("1.23456 ± 0.00078")
  expect "{mass.bounds()}" == "[1.23378, 1.23534]"
  expect rewrite(mass, :parentheses).text == "1.23456(78)"

  short = rewrite(mass, :parentheses, :margin_digits(1))
  expect "{short.text} {short.is_rounded}" == "1.2346(9) true"

  limit = limit_of(parse("<0.050"))
  expect "{limit.relation.name} {limit.threshold}" == "below 0.050"
}

test "each listed spelling has the bounds that it should" {
  (text, bounds) = each(
    ("-.5", "[-0.5, -0.5]"),
    ("1.234(+5/-3)", "[1.231, 1.239]"),
    ("12.3(1.2)", "[11.1, 13.5]"),
    ("5 +0.2 -0.1", "[4.9, 5.2]"),
    ("25 0/-0.1", "[24.9, 25]"),
    ("125.11 ± 0.09 (stat) ± 0.06 (syst)", "[124.96, 125.26]"),
    ("1.23(4) × 10^-5", "[1.19e-5, 1.27e-5]"),
    ("(1.23 ± 0.04) × 10⁻⁵", "[1.19e-5, 1.27e-5]"),
    ("1.23e-5 ± 4e-7", "[1.19e-5, 1.27e-5]"),
    (">3e8", "(3e8, ∞)"),
  )

  expect "{parse(text).bounds()}" == bounds
}

test "the spellings that may not mean what their writer did" {
  expect parse("1.60 × 10⁻¹⁹ ± 0.02") == parse("1.60e-19 ± 2e-2")
  expect parse("12.3(+1.5/-2)") == parse("12.3 +1.5/-0.2")
  expect parse("1.007276(1.5)") == parse("1.007276 ± 1.5")

  last_alone = parse_with_units("12.3 ± 0.4 ± 0.5 %")
  expect "{last_alone.bounds()}" == "[11.8385, 12.7615]" and last_alone.unit() is none
  expect "{parse_with_units("(12.3 ± 0.4 ± 0.5) %").bounds()}" == "[11.4, 13.2]"
}

test "the table of notations" {
  (notation, lopsided, symmetric) = each(
    (Notation.parentheses, "5.0(+2/-1)", "200(3)"),
    (Notation.plus_minus, "5.0 +0.2/-0.1", "200 ± 3"),
    (Notation.symmetric, "5.0 ± 0.2", "200 ± 3"),
    (Notation.lopsided, "5.0 +0.2/-0.1", "200 +3/-3"),
    (Notation.percent, "5.0 +4%/-2%", "200 ± 1.5%"),
  )

  result = rewrite(parse("5.0 +0.2/-0.1"), notation)
  expect result.text == lopsided
  expect result.is_rounded == (notation == :symmetric)
  expect rewrite(parse("200 ± 3"), notation).text == symmetric
}

test "the table of precisions" {
  (precision, text) = each(
    (Precision.as_written, "1.23456 ± 0.00123"),
    (Precision.decimals(2), "1.23 ± 0.01"),
    (Precision.value_digits(4), "1.235 ± 0.002"),
    (Precision.margin_digits(2), "1.2346 ± 0.0013"),
    (Precision.particle_data_group, "1.2346 ± 0.0013"),
  )

  expect rewrite(parse("1.23456 ± 0.00123"), :plus_minus, precision).text == text
}

test "a reading can be built from its numbers" {
  margin = Margin.symmetric(parse_number("4e-05"), label: "fit")
  reading = Reading.measured(Measurement { value: parse_number("1.00000"), margins: [margin] })
  expect rewrite(reading, :parentheses).text == "1.00000(4)(fit)"
}

test "the example with units" {
  mass = parse_with_units("100.02147 g ± 0.35 mg")
  expect mass.unit() == parse_unit("g")
  expect rewrite(mass, :parentheses).text == "100.02147(35) g"

  bore = parse_with_units("1.250 ± 0.005 in")
  metric = rewrite(bore, :plus_minus, :decimals(3), target: parse_unit("mm"))
  expect "{metric.text} {metric.is_rounded}" == "(31.750 ± 0.127) mm false"
}
