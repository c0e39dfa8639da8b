// Fits a reading to a notation and a precision, without ever narrowing its bounds.

import ./loss { keeps_measurement, keeps_measurement_spec, keeps_number, keeps_number_spec }
import ./number { Number, exact_share, shares_keep_order, shares_keep_strict_order }
import ./precision { Precision, round_without_extra_digit }
import ./reading { Limit, Margin, Measurement, Reading, Span, margin_adds_to_bounds }
import ./scaling { Scaling }
import ./writing { Exponent, Notation }

pub data Rewritten {
  text: Text,
  // What `text` says.
  reading: Reading,
  // Whether the value or a bound moved, or digits were dropped.
  is_rounded: Bool,
}

// A margin can't be written as a percentage, since the value is zero or was rounded to zero.
pub data PercentOfZero {}

pub PercentOfZero is Shown {
  fn text(self) -> Text { "a margin can't be written as a percentage of zero" }
}

// The caller's options.
internal data Format {
  notation: Notation,
  precision: Precision,
  rounding: Round,
  exponent: Exponent,
}

// What margins are fitted to: the new value, the last place that they may have, if there's a limit
// to that, and what takes their old numbers to new ones.
type Frame { value: Number, last_place: Int?, scaling: read Scaling }
  where scaling is :unscaled or last_place is not none

// Whether `rewritten` is the same kind of reading, says no more, and admits to any difference.
pub spec fn is_faithful(original: Reading, rewritten: Rewritten, scaling: Scaling) -> Bool {
  match (original, rewritten.reading) {
    (:measured(before), :measured(after)) => after.covers(before, scaling.times(), scaling.over())
      and rewritten.is_rounded != keeps_measurement_spec(before, after, scaling)
    (:limit(before), :limit(after)) => after.covers(before, scaling.times(), scaling.over())
      and rewritten.is_rounded != keeps_number_spec(before.threshold, after.threshold, scaling)
    _ => false
  }
}

// Whether the value or the threshold was rounded as this format says.
pub spec fn Format.is_followed(
  self,
  original: Reading,
  rewritten: Reading,
  scaling: Scaling,
) -> Bool {
  match (original, rewritten) {
    (:measured(before), :measured(after)) =>
      scaling.rounds_to(before.value, after.value, @precision, @rounding)
    (:limit(before), :limit(after)) => scaling.rounds_to(
      before.threshold,
      after.threshold,
      @precision,
      if before.relation.is_upper { :ceiling } else { :floor },
    )
    _ => false
  }
}

// Whether a rewrite in this format can't fail, whatever the reading is.
pub spec fn Format.always_fits(self, scaling: Scaling) -> Bool {
  @notation != :percent and scaling.can_always_end(@precision)
}

internal fn rewrite(original: Reading, format: Format, scaling: Scaling) -> Rewritten {
  claim if fails { not format.always_fits(scaling) }
  claim if succeeds { is_faithful(original, result, scaling) }
  claim if succeeds { format.is_followed(original, result.reading, scaling) }
  claim if succeeds { result.reading.unit() == original.unit() }

  (reading, is_rounded): (Reading, Bool) = match original {
    :measured(measurement) => {
      fitted = format.fit_measurement(measurement, scaling)
      (:measured(fitted), not keeps_measurement(measurement, fitted, scaling))
    }
    :limit(limit) => {
      fitted = format.fit_limit(limit, scaling)
      (:limit(fitted), not keeps_number(limit.threshold, fitted.threshold, scaling))
    }
  }

  Rewritten { text: writing.write(reading, format.notation, format.exponent), reading, is_rounded }
}

fn Format.fit_limit(self, original: Limit, scaling: Scaling) -> Limit {
  claim if fails { not @always_fits(scaling) }
  claim if succeeds {
    result.covers(original, scaling.times(), scaling.over()) and result.unit == original.unit
  }

  claim if succeeds { @is_followed(:limit(original), :limit(result), scaling) }

  // Any other direction would claim more than the original did.
  outward: Round = if original.relation.is_upper { :ceiling } else { :floor }
  threshold = scaling.round(original.threshold, @precision, outward)
  Limit { ..original, threshold }
}

fn Format.fit_measurement(self, original: Measurement, scaling: Scaling) -> Measurement {
  claim if fails { not @always_fits(scaling) }
  claim if succeeds { result.covers(original, scaling.times(), scaling.over()) }
  claim if succeeds { result.unit == original.unit and @notation.can_hold(result) }
  claim if succeeds {
    scaling.rounds_to(original.value, result.value, @precision, @rounding)
  }

  place = scaling.last_place(@precision, @counted_number(original))
    else return @fit_at(original, none, scaling)

  // A percentage is rounded to its own digits, so a carry in it is no reason to shorten the value.
  if @notation == :percent and @precision.follows_margin() {
    return @fit_at(original, place, scaling)
  }

  round_without_extra_digit(
    place,
    last => @fit_at(original, last, scaling),
    fitted => @precision.last_place(try @counted_number(fitted)),
  )
}

// Returns the number whose digits the precision counts. Among margins that's the smallest side that
// isn't zero, so that no margin is rounded up to many times its size.
fn Format.counted_number(self, measurement: Measurement) -> Number? {
  if not @precision.follows_margin() { return measurement.value }

  var smallest: Number? = none
  for margin in measurement.margins {
    span = @shape(margin, margin.offsets(measurement.value))
    for side in [span.lower.abs(), span.upper.abs()] {
      if side.is_zero() or (smallest is some(size) and size.compare(side) <= 0) { continue }
      smallest = side
    }
  }

  smallest
}

// Rounds the value at `last_place`, and fits margins around it that cover the original's bounds.
fn Format.fit_at(self, original: Measurement, last_place: Int?, scaling: Scaling) -> Measurement {
  proved require scaling.can_end_at(last_place)
  claim if fails { @notation == :percent }
  claim if succeeds { result.covers(original, scaling.times(), scaling.over()) }
  claim if succeeds { result.unit == original.unit and @notation.can_hold(result) }
  claim if succeeds {
    result.value.is_rounding_of(original.value, @rounding, scaling.times(), scaling.over())
  }

  claim if succeeds {
    match last_place {
      some(place) if scaling is :unscaled => result.value.place == max(original.value.place, place)
      some(place) => result.value.place == place
      none => result.value == original.value
    }
  }

  value = if last_place is some(place) {
    scaling.old_to_new(original.value, place, @rounding)
  } else {
    original.value
  }

  frame = Frame { value, last_place, scaling }
  if not original.margins.is_empty() { return @fit_around(original, frame) }
  if scaling.is_exact(original.value, value) { return Measurement { ..original, value } }

  // A bare number that has moved needs a margin, to reach back to where it was.
  zero = Margin.symmetric(original.value.zeroed())
  @fit_around(Measurement { ..original, margins: [zero] }, frame)
}

// Each margin covers what it did before. The widest also makes up for the value having moved, since
// that distorts it the least, but only as far as rounding the others outward hasn't already.
fn Format.fit_around(self, original: Measurement, frame: Frame) -> Measurement {
  require not original.margins.is_empty()
  claim if fails { @notation == :percent }
  claim if succeeds {
    result.value == frame.value
      and result.unit == original.unit
      and result.keeps_margins_of(original, frame.scaling.times(), frame.scaling.over())
      and @notation.can_hold(result)
  }

  claim if succeeds {
    result.lowest() * frame.scaling.over() <= original.lowest() * frame.scaling.times()
      and result.highest() * frame.scaling.over() >= original.highest() * frame.scaling.times()
  }

  scaling = frame.scaling
  var margins = original.margins.map(
    margin => @fit_margin(margin, scaling.old_span_to_common(margin.offsets(original.value)), frame)
  )

  prove every index, before in original.margins {
    margins[index].covers(frame.value, before, original.value, scaling.times(), scaling.over())
  }

  at = original.widest_margin()
  _ = margins.remove(at)
  spec others = Measurement { value: frame.value, margins }
  reached = scaling.new_span_to_common(Measurement { value: frame.value, margins }.span())
  wanted = scaling.old_span_to_common(original.span())
  own = scaling.old_span_to_common(original.margins[at].offsets(original.value))
  needed = Span {
    lower: own.lower.at_most(wanted.lower.subtract(reached.lower)),
    upper: own.upper.at_least(wanted.upper.subtract(reached.upper)),
  }

  margins.insert(at, @fit_margin(original.margins[at], needed, frame))
  fitted = Measurement { value: frame.value, margins, unit: original.unit }
  proof margin_adds_to_bounds(fitted, others, at)
  fitted
}

// Returns a margin like `original` that covers the offsets `needed`. From here on, those are in the
// scaling's common form.
fn Format.fit_margin(self, original: Margin, needed: Span, frame: Frame) -> Margin {
  proved require needed.lower.exact() <= needed.upper.exact()
  claim if fails { @notation == :percent }
  claim if succeeds { @notation.can_hold_margin(result, frame.value) }
  claim if succeeds {
    result.label == original.label
      and result.lower_offset(frame.value) * frame.scaling.over() <= needed.lower.exact()
      and result.upper_offset(frame.value) * frame.scaling.over() >= needed.upper.exact()
  }

  span = @shape(original, needed)

  // Both sides go outward, so the lower one is fitted as its mirror image.
  mirrored = @fit_side(span.lower.negated(), original.lower.negated(), original.is_percent, frame)
  upper = @fit_side(span.upper, original.upper, original.is_percent, frame)
  lower = mirrored.negated()
  prove exact_share(lower, frame.value) == -exact_share(mirrored, frame.value)
  prove lower.exact() <= upper.exact() by { shares_keep_strict_order(upper, lower, frame.value) }
  Margin { lower, upper, is_percent: @notation == :percent, label: original.label }
}

// Widens the narrower side of `needed`, if the margin has to become or stay symmetric.
fn Format.shape(self, original: Margin, needed: Span) -> Span {
  claim result.lower.exact() <= needed.lower.exact()
    and result.upper.exact() >= needed.upper.exact()

  is_symmetric = match @notation {
    :symmetric => true
    :lopsided => false
    :parentheses | :plus_minus | :percent => original.is_symmetric()
  }

  if not is_symmetric { return needed }
  size = needed.upper.at_least(needed.lower.negated())
  Span { lower: size.negated(), upper: size }
}

// Returns what to write for an upper offset of at least `needed`, in place of the number `written`.
fn Format.fit_side(
  self,
  needed: Number,
  written: Number,
  was_percent: Bool,
  frame: Frame,
) -> Number {
  claim if fails { @notation == :percent }
  claim if succeeds and @notation == :percent {
    exact_share(result, frame.value) * frame.scaling.over() >= needed.exact()
  }

  claim if succeeds and @notation == :percent and frame.value.exact() == 0 {
    result.exact() >= if was_percent { written.exact() } else { 0 }
  }

  claim if succeeds and @notation != :percent {
    result.exact() * frame.scaling.over() >= needed.exact()
  }

  claim if succeeds and @notation == :parentheses { result.place <= frame.value.place }

  if @notation == :percent {
    return @fit_percent(needed, written, was_percent, frame.scaling.new_to_common(frame.value))
  }

  size = if frame.last_place is some(place) {
    frame.scaling.common_to_new(needed, place, :ceiling)
  } else {
    needed
  }

  // Parentheses count the value's last digits, so 1.234 ± 0.01 is 1.234(10).
  if @notation == :parentheses { size.padded(frame.value.place) } else { size }
}

fn Format.fit_percent(
  self,
  needed: Number,
  written: Number,
  was_percent: Bool,
  value: Number,
) -> Number {
  claim if succeeds { exact_share(result, value) >= needed.exact() }

  // Every percentage of zero is the same size, so only this keeps a margin's sides in order.
  claim if succeeds and value.exact() == 0 {
    result.exact() >= if was_percent { written.exact() } else { 0 }
  }

  // One digit of a percentage that never ends could nearly double the margin.
  fewest_digits = if @precision is :margin_digits(count) { Int(count) } else { 2 }
  percent = if was_percent and written.percent_of(value).compare(needed) == 0 {
    written
  } else {
    to_percent(needed, value, written.significant_digits(), fewest_digits)
  }

  shortened = if @precision.follows_margin() {
    Scaling.unscaled.round(percent, @precision, :ceiling)
  } else {
    percent
  }

  // A percentage is written without an exponent.
  padded = shortened.padded(0)
  proof shares_keep_order(percent, padded, value)
  padded
}

// Returns `offset` as a percentage of `value`, with at least `digits` digits. One that would never
// end is rounded up to that many, or to `fewest_inexact` if that's more.
fn to_percent(offset: Number, value: Number, digits: Size, fewest_inexact: Size) -> Number {
  claim fails == (value.exact() == 0 and offset.exact() != 0)
  claim if succeeds { exact_share(result, value) >= offset.exact() }
  claim if succeeds and offset.exact() == 0 { result.exact() == 0 }

  if offset.is_zero() { return Number.zero() }
  if value.is_zero() { fail PercentOfZero {} }

  inexact_digits: Size = max(digits, fewest_inexact)
  percent = offset.as_percent_of(value, inexact_digits)
  shortened = if percent.percent_of(value).compare(offset) == 0 {
    percent.trimmed(percent.place_of_digit(digits))
  } else {
    // A margin may have more digits than a Precision can count.
    round_without_extra_digit(
      percent.place_of_digit(inexact_digits),
      last => percent.rounded(last, :ceiling),
      rounded => rounded.place_of_digit(inexact_digits),
    )
  }

  proof shares_keep_order(percent, shortened, value)
  shortened
}
