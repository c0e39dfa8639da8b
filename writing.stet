// Writes a reading as text, with exactly the digits that it has.

import ./number { Number, Position }
import ./reading { Margin, Measurement, Reading }

// How margins are written. All but `symmetric` keep a lopsided margin lopsided.
// - `parentheses`: 1.234(5) and 1.234(+5/-3)
// - `plus_minus`: 12.3 ± 0.4 and 5 +0.2/-0.1
// - `symmetric`: always ±, with the wider side
// - `lopsided`: always both sides, as in 12.3 +0.4/-0.4
// - `percent`: 200 ± 1.5% and 100 +80%/-20%
pub type Notation = parentheses | plus_minus | symmetric | lopsided | percent

// Which power of ten is written. Every choice uses one if plain digits would have to end in zeros
// that aren't significant, so 1.2e3 never becomes 1200.
// - `automatic`: also below 0.0001
// - `plain`: only then
// - `scientific`: the largest number has one digit before its point
// - `engineering`: a multiple of three
pub type Exponent = automatic | plain | scientific | engineering

internal fn write(reading: Reading, notation: Notation, style: Exponent) -> Text {
  proved require if reading is :measured(measurement) { notation.can_hold(measurement) }

  figures = match reading {
    :measured(measurement) => write_measurement(measurement, notation, style)
    :limit(limit) => {
      exponent = choose_exponent([limit.threshold], style)
      "{limit.relation.symbol}{limit.threshold.mantissa(exponent)}{suffix(exponent)}"
    }
  }

  if reading.unit() is some(unit) { "{figures} {unit}" } else { figures }
}

// Parentheses can't hold a percentage, or a margin that ends before the value does.
pub spec fn Notation.can_hold(self, measurement: Measurement) -> Bool {
  every margin in measurement.margins { @can_hold_margin(margin, measurement.value) }
}

pub spec fn Notation.can_hold_margin(self, margin: Margin, value: Number) -> Bool {
  self != :parentheses
    or (not margin.is_percent and max(margin.lower.place, margin.upper.place) <= value.place)
}

fn write_measurement(measurement: Measurement, notation: Notation, style: Exponent) -> Text {
  absolute_margins = measurement.margins.filter(margin => not margin.is_percent)
  var numbers: List<Number> = [measurement.value]
  for margin in absolute_margins { numbers.extend([margin.lower, margin.upper]) }
  exponent = choose_exponent(numbers, style)

  value = measurement.value.mantissa(exponent)
  if notation == :parentheses {
    margins = measurement.margins.map(margin => in_parentheses(margin, measurement.value, exponent))
    return "{value}{margins.join("")}{suffix(exponent)}"
  }

  margins = measurement.margins.map(margin => in_the_open(margin, notation, exponent)).join("")
  if exponent != 0 and not absolute_margins.is_empty() {
    "({value}{margins}){suffix(exponent)}"
  } else if measurement.unit is not none and not margins.is_empty() {
    "({value}{suffix(exponent)}{margins})"
  } else {
    "{value}{suffix(exponent)}{margins}"
  }
}

fn in_parentheses(margin: Margin, value: Number, exponent: Position) -> Text {
  // A margin that's finer than the value is written with its point, as in 1.2(0.05), since 1.20(5)
  // would add a digit to the value.
  counts_last_digits = margin.lower.place == value.place and margin.upper.place == value.place
  scale = if counts_last_digits { value.place } else { exponent }
  digits = if margin.is_symmetric() { margin.upper.mantissa(scale) } else { sides(margin, scale) }
  if margin.label is some(label) { "({digits})({label})" } else { "({digits})" }
}

fn in_the_open(margin: Margin, notation: Notation, exponent: Position) -> Text {
  scale = if margin.is_percent { 0 } else { exponent }
  digits = if margin.is_symmetric() and notation != :lopsided {
    "± {margin.upper.mantissa(scale)}{percent_sign(margin)}"
  } else {
    sides(margin, scale)
  }

  if margin.label is some(label) { " {digits} ({label})" } else { " {digits}" }
}

// Writes both sides with their signs. A zero takes the sign that's usual for its side.
fn sides(margin: Margin, scale: Position) -> Text {
  upper_sign = if margin.upper.is_negative() { "-" } else { "+" }
  lower_sign = if margin.lower.is_negative() or margin.lower.is_zero() { "-" } else { "+" }
  upper = "{upper_sign}{margin.upper.abs().mantissa(scale)}{percent_sign(margin)}"
  lower = "{lower_sign}{margin.lower.abs().mantissa(scale)}{percent_sign(margin)}"
  "{upper}/{lower}"
}

fn percent_sign(margin: Margin) -> Str {
  if margin.is_percent { "%" } else { "" }
}

fn suffix(exponent: Position) -> Text {
  if exponent == 0 { "" } else { "e{exponent}" }
}

// Returns one exponent for all of `numbers`. It's never below a number's last digit, since that
// number would need more zeros.
fn choose_exponent(numbers: [Number], style: Exponent) -> Position {
  require not numbers.is_empty()

  largest = numbers.max_by(number => number.leading_place()) else never
  leading = largest.leading_place()
  lowest_allowed = numbers.map(number => number.place).max() else never
  preferred = match style {
    :automatic => largest.usual_exponent()
    :plain => 0
    :scientific => leading
    :engineering => return max(leading.floor_div(3), lowest_allowed.ceil_div(3)) * 3
  }

  if preferred >= lowest_allowed { preferred } else { leading }
}
