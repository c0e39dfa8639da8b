// What the tests of several files share.

import big { Integer }
import ./uncertainty {
  Limit, Measurement, Notation, Number, Precision, Reading, Unit, parse, parse_unit,
  parse_with_units, rewrite,
}

pub type SmallPlace = i32 where -4 <= it <= 4

pub fn decimal(coefficient: Int, place: i32) -> Number {
  Number.new(Integer.from_int(coefficient), place)
}

// Writes a number in superscripts.
pub fn raised(number: Int) -> Text {
  var text = "{number}".replace("-", "⁻")
  for digit, char in "⁰¹²³⁴⁵⁶⁷⁸⁹".char_list() { text = text.replace("{digit}", "{char}") }
  text
}

pub fn measurement_of(reading: Reading) -> Measurement {
  :measured(measurement) = reading else panic("it's a measurement")
  measurement
}

pub fn limit_of(reading: Reading) -> Limit {
  :limit(limit) = reading else panic("it's a limit")
  limit
}

// Returns the lower and the upper bound of a measurement.
pub fn ends_of(reading: Reading) -> (Number, Number) {
  bounds = reading.bounds()
  (some(lower), some(upper)) = (bounds.lower, bounds.upper) else panic("it has two bounds")
  (lower.value, upper.value)
}

pub fn with_unit(reading: Reading, spelling: Str, words: [Text] = []) -> Reading {
  unit = parse_unit(spelling, words)
  match reading {
    :measured(measurement) => :measured(Measurement { ..measurement, unit })
    :limit(limit) => :limit(Limit { ..limit, unit })
  }
}

// Returns the new text, after "≈ " if it was rounded, and checks that it reads back.
pub fn rewritten(
  text: Str,
  notation: Notation = :plus_minus,
  precision: Precision = :as_written,
  rounding: Round = :half_even,
  target: Str? = none,
  words: [Text] = [],
) -> Text {
  unit: Unit? = if target is some(spelling) { parse_unit(spelling, words) } else { none }
  result = rewrite(read(text, words), notation, precision, rounding, target: unit)
  expect read(result.text, words) == result.reading
  if result.is_rounded { "≈ {result.text}" } else { result.text }
}

// Reads a text with units. If it has none, `parse` has to agree.
fn read(text: Str, words: [Text]) -> Reading {
  reading = parse_with_units(text, words)
  if reading.unit() is none { expect parse(text) == reading }
  reading
}
