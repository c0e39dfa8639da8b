// Reads measurements such as 1.234(5), 12.3 ± 0.4, 5 +0.2/-0.1 and <0.05 as exact values, and
// rewrites them in another notation or unit without ever narrowing their bounds.

pub module

must only panic explicitly
must terminate

import ./converting
import ./factor as factors
import ./label
import ./number
import ./parse_error
import ./parsing
import ./precision as rules
import ./reading
import ./rewriting
import ./scaling { Scaling }
import ./unit
import ./unit_parsing
import ./writing

pub type Number = number.Number
pub type Reading = reading.Reading
pub type Measurement = reading.Measurement
pub type Margin = reading.Margin
pub type Label = label.Label
pub type Limit = reading.Limit
pub type Relation = reading.Relation
pub type Bounds = reading.Bounds
pub type Bound = reading.Bound
pub type Unit = unit.Unit
pub type ParseError = parse_error.ParseError
pub type Problem = parse_error.Problem
pub type Notation = writing.Notation
pub type Exponent = writing.Exponent
pub type Precision = rules.Precision
pub type Digits = rules.Digits
pub type Rewritten = rewriting.Rewritten
pub type PercentOfZero = rewriting.PercentOfZero
pub type ConversionError = factors.ConversionError

// These only appear in claims.
pub type Factor = factors.Factor
pub type Ratio = factors.Ratio
pub type Shift = factors.Shift

// Far more digits than any measurement has, and few enough that arithmetic on them is quick.
pub const default_max_digits = 5_000

// Reads a whole text as one measurement or limit. `max_digits` is the most that any of its numbers
// may have when written without an exponent, since exact bounds for 1e999999999 ± 1 fill memory.
pub fn parse(text: Str, max_digits: u32 = default_max_digits) -> Reading fails ParseError {
  claim never panics except ["deep recursion"]

  parsing.parse(text, max_digits)
}

// Reads a text as `parse` does, and also its unit, if it has one. `words` are further symbols to
// allow, such as NTU.
pub fn parse_with_units(
  text: Str,
  words: [Text] = [],
  max_digits: u32 = default_max_digits,
) -> Reading fails ParseError {
  claim never panics except ["deep recursion"]

  parsing.parse(text, max_digits, words)
}

// Reads a single number, such as 1.20, to build a reading from or to compare with its bounds.
pub fn parse_number(text: Str, max_digits: u32 = default_max_digits) -> Number fails ParseError {
  claim never panics except ["deep recursion"]

  parsing.parse_number(text, max_digits)
}

// Reads a unit by itself, such as kN/m².
pub fn parse_unit(text: Str, words: [Text] = []) -> Unit fails ParseError {
  claim never panics

  unit_parsing.parse_unit(text, words)
}

// Writes a reading in a notation, with no more digits than `precision` allows. `rounding` is for
// the value alone. Margins and limits always go outward, so the new bounds contain the old ones. A
// limit stays a limit in every notation. With a `target`, the reading is converted to that unit.
// Without one, only `:percent` can fail.
pub fn rewrite(
  original: Reading,
  notation: Notation,
  precision: Precision = :as_written,
  rounding: Round = :half_even,
  exponent: Exponent = :automatic,
  target: Unit? = none,
) -> Rewritten fails PercentOfZero | ConversionError {
  spec is_unconverted = succeeds and target is none
  spec asked = rewriting.Format { notation, precision, rounding, exponent }

  claim never panics except [number.to_place, "deep recursion"]
  claim if fails and target is none { notation == :percent }

  // The unit is the one that was asked for, or else the one that it had.
  claim if succeeds { result.reading.unit() == (target else original.unit()) }

  // The new bounds contain the old ones.
  claim if is_unconverted {
    every candidate: Number {
      if original.allows(candidate) { result.reading.allows(candidate) }
    }
  }

  // A limit stays the same kind of limit.
  claim if succeeds and original is :limit(before) {
    result.reading is :limit(after) and after.relation == before.relation
  }

  // A measurement gains no digit in its value, and keeps each of its margins.
  claim if is_unconverted and original is :measured(before) {
    result.reading is :measured(after)
      and after.value.place >= before.value.place
      and (before.margins.is_empty() or after.keeps_margins_of(before, 1, 1))
  }

  // The value is rounded once, in the mode that was asked for.
  claim if is_unconverted and original is :measured(before) {
    result.reading is :measured(after) and after.value.is_rounding_of(before.value, rounding, 1, 1)
  }

  // A limit's threshold moves outward by less than one in its last digit.
  claim if is_unconverted and original is :limit(before) and result.reading is :limit(after) {
    after.threshold.is_rounding_of(
      before.threshold,
      if before.relation is :below | :at_most { :ceiling } else { :floor },
      1,
      1,
    )
  }

  // `:decimals` keeps as many as it names, or all that there were.
  claim if is_unconverted and precision is :decimals(count) {
    match (original, result.reading) {
      (:measured(before), :measured(after)) => after.value.place == max(before.value.place, -count)
      (:limit(before), :limit(after)) =>
        after.threshold.place == max(before.threshold.place, -count)
      _ => false
    }
  }

  // A change of notation alone keeps the value, digit for digit.
  claim if is_unconverted and precision == :as_written {
    result.reading.value() == original.value()
  }

  // A limit has no value, but its threshold is kept in the same way, and never gains a digit.
  claim if is_unconverted and original is :limit(before) and result.reading is :limit(after) {
    after.threshold.place >= before.threshold.place
      and (precision != :as_written or after == before)
  }

  // A result that doesn't say it was rounded has the same value, digit for digit, and bounds.
  claim if is_unconverted and not result.is_rounded {
    result.reading.value() == original.value() and every candidate: Number {
      result.reading.allows(candidate) == original.allows(candidate)
    }
  }

  // It says that it was rounded exactly when something moved or a digit was dropped, even a zero.
  claim if is_unconverted {
    match (original, result.reading) {
      (:measured(before), :measured(after)) => result.is_rounded != after.says_the_same_as(before)
      _ => result.is_rounded == (result.reading != original)
    }
  }

  // A conversion between °C and K allows every temperature that the original did. Any other needs a
  // factor, and its bounds contain the old ones times exactly that.
  claim if succeeds and target is some(to) {
    original.unit() is some(from) and match from.factor_to(to) {
      some(factor) => result.reading.contains_conversion_of(original, factor)
      none =>
        from.needs_shift_to(to) and result.reading.contains_temperatures_of(original, from, to)
    }
  }

  // A factor moves the point, and then keeps the same rules on rounding, margins and `is_rounded`,
  // with what's left of the factor.
  claim if target is some(to)
      and original.unit() is some(from)
      and from.factor_to(to) is some(factor) {
    moved = original.with_point_moved(factor.exponent, to)
    rest = Scaling.of(factor.ratio)
    if succeeds {
      rewriting.is_faithful(moved, result, rest) and asked.is_followed(moved, result.reading, rest)
    } else {
      not asked.always_fits(rest)
    }
  }

  // Between °C and K, those rules hold of the exactly shifted reading.
  claim if target is some(to)
      and original.unit() is some(from)
      and from.shift_to(to) is some(shift) {
    shifted = original.with_point_moved(shift.exponent, to).with_offset(shift.offset)
    if succeeds {
      rewriting.is_faithful(shifted, result, :unscaled)
        and asked.is_followed(shifted, result.reading, :unscaled)
    } else {
      notation == :percent
    }
  }

  // As written, a value or a threshold is the same temperature.
  claim if succeeds
      and precision == :as_written
      and target is some(to)
      and original.unit() is some(from)
      and from.needs_shift_to(to) {
    result.reading.has_temperature_of(original, from, to)
  }

  format = rewriting.Format { notation, precision, rounding, exponent }
  match target {
    some(new_unit) => converting.convert(original, new_unit, format)
    none => rewriting.rewrite(original, format, :unscaled)
  }
}
