// Fits a reading to a notation, without ever narrowing its bounds.

import ./number { Number }
import ./reading { Margin, Measurement, Reading, Span }
import ./writing { Exponent, Notation }

pub data Rewritten {
  text: Text,
  // What `text` says.
  reading: Reading,
  // Whether the value or a bound moved, or digits were dropped.
  is_rounded: Bool,
}

// A margin can't be written as a percentage, since the value is zero or was rounded to zero.
pub data PercentOfZero {}

pub PercentOfZero is Shown {
  fn text(self) -> Text { "a margin can't be written as a percentage of zero" }
}

internal data Format { notation: Notation, exponent: Exponent }

internal fn rewrite(original: Reading, format: Format) -> Rewritten {
  (reading, is_rounded): (Reading, Bool) = match original {
    :measured(measurement) => {
      fitted = format.fit_measurement(measurement)
      (:measured(fitted), has_lost_precision(measurement, fitted))
    }
    :limit(_) => (original, false)
  }

  Rewritten { text: writing.write(reading, format.notation, format.exponent), reading, is_rounded }
}

fn Format.fit_measurement(self, original: Measurement) -> Measurement {
  value = original.value
  margins = original.margins.map(margin => @fit_margin(margin, margin.offsets(value), value))
  Measurement { value, margins }
}

// Returns a margin like `original` that covers the offsets `needed` around `value`.
fn Format.fit_margin(self, original: Margin, needed: Span, value: Number) -> Margin {
  span = @shape(needed)

  // Both sides go outward, so the lower one is fitted as its mirror image.
  lower =
    @fit_side(span.lower.negated(), original.lower.negated(), original.is_percent, value).negated()
  upper = @fit_side(span.upper, original.upper, original.is_percent, value)
  Margin { lower, upper, is_percent: @notation == :percent, label: original.label }
}

// Widens the narrower side, if the margin has to be symmetric.
fn Format.shape(self, needed: Span) -> Span {
  if @notation != :symmetric { return needed }
  size = needed.upper.at_least(needed.lower.negated())
  Span { lower: size.negated(), upper: size }
}

// Returns what to write for an upper offset of `needed`, in place of the number `written`.
fn Format.fit_side(
  self,
  needed: Number,
  written: Number,
  was_percent: Bool,
  value: Number,
) -> Number {
  match @notation {
    :percent if was_percent and written.percent_of(value).compare(needed) == 0 => written.padded(0)
    :percent => to_percent(needed, value, written.significant_digits()).padded(0)
    // Parentheses count the value's last digits, so 1.234 ± 0.01 is 1.234(10).
    :parentheses => needed.padded(value.place)
    :plus_minus | :symmetric | :lopsided => needed
  }
}

// Returns `offset` as a percentage of `value`, with at least `digits` digits. One that would never
// end is rounded up to that many, or to two, since one digit could nearly double the margin.
fn to_percent(offset: Number, value: Number, digits: Size) -> Number {
  if offset.is_zero() { return Number.zero() }
  if value.is_zero() { fail PercentOfZero {} }

  inexact_digits = max(digits, 2)
  percent = offset.as_percent_of(value, inexact_digits)
  if percent.percent_of(value).compare(offset) == 0 {
    percent.trimmed(percent.place_of_digit(digits))
  } else {
    percent.rounded(percent.place_of_digit(inexact_digits), :ceiling)
  }
}

fn has_lost_precision(before: Measurement, after: Measurement) -> Bool {
  old_span = before.span()
  new_span = after.span()
  after.value != before.value
    or new_span.lower.compare(old_span.lower) != 0
    or new_span.upper.compare(old_span.upper) != 0
}
