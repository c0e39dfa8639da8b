// What has to hold of any rewrite of a measurement, whether it was parsed or built.

import uncertainty { Exponent, Notation, parse, rewrite }
import ../helpers { measurement_of }
import ./model { Model, Rule, has_bounds }

// Checks what a user would see, which is the text and `is_rounded`.
pub fn check_rewrite(
  model: Model,
  notation: Notation,
  rule: Rule,
  rounding: Round,
  style: Exponent,
) {
  original = model.reading()
  result = rewrite(original, notation, rule.precision(), rounding, style) catch _ {
    expect notation == :percent
    expect rewrite(original, :plus_minus, rule.precision(), rounding).reading.value()?.is_zero()
      == true
    return
  }

  again = parse(result.text)
  (lowest, highest) = model.bounds()
  expect again == result.reading
  expect again.bounds().has(lowest) and again.bounds().has(highest)
  expect result.is_rounded
    or (has_bounds(again, (lowest, highest)) and again.value() == original.value())

  if rule == :keep and notation is :parentheses | :plus_minus | :lopsided {
    expect not result.is_rounded
  }

  measurement = measurement_of(again)
  if measurement.margins.all(margin => margin.label is none) {
    expect is_in_notation(result.text, notation, measurement.margins.size)
  }
}

fn is_in_notation(text: Str, notation: Notation, margins: Size) -> Bool {
  symmetric = text.count("±")
  lopsided = text.count("/")
  percent_signs = text.count("%")
  match notation {
    :parentheses => text.count("(") == margins and symmetric == 0 and percent_signs == 0
    :plus_minus => symmetric + lopsided == margins and percent_signs == 0
    :symmetric => symmetric == margins and lopsided == 0 and percent_signs == 0
    :lopsided => lopsided == margins and symmetric == 0 and percent_signs == 0
    :percent => symmetric + lopsided == margins and percent_signs == symmetric + 2 * lopsided
  }
}
