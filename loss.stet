// Decides whether a rewrite lost anything, which is what `is_rounded` reports. Each function is
// proved to agree with the `_spec` above it, and the two must stay apart, or one slip would change
// both.

import ./number { Number }
import ./reading { Margin, Measurement }
import ./scaling { Scaling }

pub spec fn keeps_measurement_spec(
  before: Measurement,
  after: Measurement,
  scaling: Scaling,
) -> Bool {
  if scaling is :unscaled { return after.says_the_same_as(before) }
  after.is_exact_conversion_of(before, scaling.times(), scaling.over())
}

// Returns true if the value and the bounds haven't moved, and no number has lost a digit.
internal fn keeps_measurement(before: Measurement, after: Measurement, scaling: Scaling) -> Bool {
  require before.margins.size <= after.margins.size
  claim result == keeps_measurement_spec(before, after, scaling)

  if not keeps_number(before.value, after.value, scaling) { return false }
  old_span = before.span()
  new_span = after.span()
  if not scaling.is_exact(old_span.lower, new_span.lower) { return false }
  if not scaling.is_exact(old_span.upper, new_span.upper) { return false }

  // ± 0.5 has the same bounds as ± 0.50, but says less.
  for at, margin in before.margins {
    invariant every done in 0..at {
      keeps_digits_spec(before.margins[done], after.margins[done], scaling)
    }

    if not keeps_digits(margin, after.margins[at], scaling) { return false }
  }

  true
}

pub spec fn keeps_number_spec(before: Number, after: Number, scaling: Scaling) -> Bool {
  if scaling is :unscaled { return after == before }
  after.is_exact_conversion_of(before, scaling.times(), scaling.over())
}

// Returns true if a value or a threshold hasn't moved, or lost a digit.
internal fn keeps_number(before: Number, after: Number, scaling: Scaling) -> Bool {
  claim result == keeps_number_spec(before, after, scaling)

  if scaling is :unscaled { return after == before }
  scaling.is_exact(before, after) and after.significant_digits() >= before.significant_digits()
}

spec fn keeps_digits_spec(before: Margin, after: Margin, scaling: Scaling) -> Bool {
  if scaling is :unscaled {
    after.keeps_digits_of(before)
  } else {
    after.keeps_digit_count_of(before)
  }
}

// Returns true if neither side of a margin has lost a digit.
fn keeps_digits(before: Margin, after: Margin, scaling: Scaling) -> Bool {
  claim result == keeps_digits_spec(before, after, scaling)

  is_converted = after.is_percent != before.is_percent or scaling is :by(_)
  not is_shorter(after.lower, before.lower, is_converted)
    and not is_shorter(after.upper, before.upper, is_converted)
}

// Places can't be compared across a ratio, or between a percentage and a plain margin, but digits
// can.
fn is_shorter(side: Number, original: Number, is_converted: Bool) -> Bool {
  if is_converted {
    0 < side.significant_digits() < original.significant_digits()
  } else {
    side.place > original.place
  }
}
