// Fits a reading to a notation, a precision and a unit, without ever narrowing its bounds.

import ./factor { Ratio }
import ./loss { keeps_measurement, keeps_measurement_spec, keeps_number, keeps_number_spec }
import ./number { Number, exact_share, shares_keep_order, shares_keep_strict_order }
import ./precision { Precision }
import ./reading {
  Limit, Margin, Measurement, Reading, Span, conversion_takes_two_steps, margin_adds_to_bounds,
  shift_takes_two_steps, widening_keeps_temperatures,
}
import ./unit { Unit }
import ./writing { Exponent, Notation }

pub data Rewritten {
  text: Text,
  // What `text` says.
  reading: Reading,
  // Whether the value or a bound moved, or digits were dropped.
  is_rounded: Bool,
}

// A margin can't be written as a percentage, since the value is zero or was rounded to zero.
pub data PercentOfZero {}

pub PercentOfZero is Shown {
  fn text(self) -> Text { "a margin can't be written as a percentage of zero" }
}

// Why a reading can't be converted to the unit that was asked for.
pub type ConversionError = no_unit | different_dimensions | no_last_place

pub ConversionError is Shown {
  fn text(self) -> Text {
    match self {
      :no_unit => "the reading has no unit to convert from"
      :different_dimensions => "the two units have different dimensions"
      :no_last_place => "the factor isn't a power of ten, so the precision has to fix a last place, as :decimals does"
    }
  }
}

internal data Format {
  notation: Notation,
  precision: Precision,
  rounding: Round,
  exponent: Exponent,
  // What's left of a conversion once the point has been moved.
  ratio: Ratio = Ratio.one(),
}

// A rounded value, and the last place that its margins may have, if there's a limit to that.
data Center { value: Number, last_place: Int? }

// Whether `rewritten` is the same kind of reading, says no more, and admits to any difference.
pub spec fn Format.is_faithful(self, original: Reading, rewritten: Rewritten) -> Bool {
  match (original, rewritten.reading) {
    (:measured(before), :measured(after)) => after.covers(before, @ratio.times(), @ratio.over())
      and rewritten.is_rounded != keeps_measurement_spec(before, after, @ratio)
    (:limit(before), :limit(after)) => after.covers(before, @ratio.times(), @ratio.over())
      and rewritten.is_rounded != keeps_number_spec(before.threshold, after.threshold, @ratio)
    _ => false
  }
}

// Whether the value or the threshold was rounded as this format says.
pub spec fn Format.is_followed(self, original: Reading, rewritten: Reading) -> Bool {
  match (original, rewritten) {
    (:measured(before), :measured(after)) => @rounds_to(before.value, after.value, @rounding)
    (:limit(before), :limit(after)) => @rounds_to(
      before.threshold,
      after.threshold,
      if before.relation.is_upper { :ceiling } else { :floor },
    )
    _ => false
  }
}

pub spec fn Format.rounds_to(self, before: Number, after: Number, rounding: Round) -> Bool {
  if not after.is_rounding_of(before, rounding, @ratio.times(), @ratio.over()) { return false }
  if @ratio.is_one() { return @precision.ends_as_asked(before, after) }
  if @precision is :decimals(count) { after.place == -count } else { @precision != :as_written }
}

// Whether a rewrite in this format can't fail, whatever the reading is.
pub spec fn Format.always_fits(self) -> Bool {
  @notation != :percent and (@ratio.is_one() or @precision is :decimals(_))
}

internal fn rewrite(original: Reading, format: Format) -> Rewritten {
  claim if fails { not format.always_fits() }
  claim if succeeds { format.is_faithful(original, result) }
  claim if succeeds { format.is_followed(original, result.reading) }
  claim if succeeds { result.reading.unit() == original.unit() }

  (reading, is_rounded): (Reading, Bool) = match original {
    :measured(measurement) => {
      fitted = format.fit_measurement(measurement)
      (:measured(fitted), not keeps_measurement(measurement, fitted, format.ratio))
    }
    :limit(limit) => {
      fitted = format.fit_limit(limit)
      (:limit(fitted), not keeps_number(limit.threshold, fitted.threshold, format.ratio))
    }
  }

  Rewritten { text: writing.write(reading, format.notation, format.exponent), reading, is_rounded }
}

internal fn convert(original: Reading, target: Unit, format: Format) -> Rewritten {
  proved require format.ratio.is_one()

  unit = original.unit() else fail ConversionError.no_unit
  factor = unit.factor_to(target) else return convert_temperature(original, unit, target, format)
  spec whole = factor
  moved = original.with_point_moved(factor.exponent, target)
  rewritten = rewrite(moved, Format { ..format, ratio: factor.ratio })
  proof conversion_takes_two_steps(original, moved, rewritten.reading, whole)
  rewritten
}

// The shift is exact, so any rounding is measured from the shifted reading.
fn convert_temperature(original: Reading, unit: Unit, target: Unit, format: Format) -> Rewritten {
  proved require format.ratio.is_one()
  claim if succeeds {
    result.reading.contains_temperatures_of(original, unit, target)
  }

  claim if succeeds and format.precision == :as_written {
    result.reading.has_temperature_of(original, unit, target)
  }

  shift = unit.shift_to(target) else fail ConversionError.different_dimensions
  moved = original.with_point_moved(shift.exponent, target)
  shifted = moved.with_offset(shift.offset)
  proof shift_takes_two_steps(original, moved, shifted, unit, target, shift)
  rewritten = rewrite(shifted, format)
  proof widening_keeps_temperatures(original, shifted, rewritten.reading, unit, target)
  rewritten
}

fn Format.fit_limit(self, original: Limit) -> Limit {
  claim if fails { not @always_fits() }
  claim if succeeds {
    result.covers(original, @ratio.times(), @ratio.over()) and result.unit == original.unit
  }

  claim if succeeds { @is_followed(:limit(original), :limit(result)) }

  // Any other direction would claim more than the original did.
  outward: Round = if original.relation.is_upper { :ceiling } else { :floor }
  place = @last_place(original.threshold) else return original
  var threshold = @ratio.old_to_new(original.threshold, place, outward)
  if @precision.is_too_fine(place, threshold) {
    threshold = @ratio.old_to_new(original.threshold, place + 1, outward)
  }

  Limit { ..original, threshold }
}

fn Format.fit_measurement(self, original: Measurement) -> Measurement {
  claim if fails { not @always_fits() }
  claim if succeeds { result.covers(original, @ratio.times(), @ratio.over()) }
  claim if succeeds { result.unit == original.unit and @notation.can_hold(result) }
  claim if succeeds { @rounds_to(original.value, result.value, @rounding) }

  place = @last_place(@counted_number(original)) else return @fit_at(original, none)
  fitted = @fit_at(original, place)

  // A percentage is rounded to its own digits, so a carry in it is no reason to shorten the value.
  if @notation == :percent and @precision.follows_margin() { return fitted }
  if @counted_number(fitted) is some(number) and @precision.is_too_fine(place, number) {
    return @fit_at(original, place + 1)
  }

  fitted
}

// Returns the last place to keep in the new unit, or none to keep every digit. `counted` is in the
// old unit.
fn Format.last_place(self, counted: Number?) -> Int? {
  if @ratio.is_one() { return @precision.last_place(try counted) }

  // Endless digits have to stop somewhere, and a zero has no first digit to count from.
  if counted is some(number)
      and (@precision is :decimals(_) or not number.is_zero())
      and @precision.last_place(@ratio.first_digits(number)) is some(place) {
    return place
  }

  fail ConversionError.no_last_place
}

// Returns the number whose digits the precision counts. Among margins that's the smallest side that
// isn't zero, so that no margin is rounded up to many times its size.
fn Format.counted_number(self, measurement: Measurement) -> Number? {
  if not @precision.follows_margin() { return measurement.value }

  var smallest: Number? = none
  for margin in measurement.margins {
    span = @shape(margin, margin.offsets(measurement.value))
    for side in [span.lower.abs(), span.upper.abs()] {
      if side.is_zero() or (smallest is some(size) and size.compare(side) <= 0) { continue }
      smallest = side
    }
  }

  smallest
}

// Rounds the value at `last_place`, and fits margins around it that cover the original's bounds.
fn Format.fit_at(self, original: Measurement, last_place: Int?) -> Measurement {
  proved require last_place is not none or @ratio.is_one()
  claim if fails { @notation == :percent }
  claim if succeeds { result.covers(original, @ratio.times(), @ratio.over()) }
  claim if succeeds { result.unit == original.unit and @notation.can_hold(result) }
  claim if succeeds {
    result.value.is_rounding_of(original.value, @rounding, @ratio.times(), @ratio.over())
  }

  claim if succeeds {
    match last_place {
      some(place) if @ratio.is_one() => result.value.place == max(original.value.place, place)
      some(place) => result.value.place == place
      none => result.value == original.value
    }
  }

  value = if last_place is some(place) {
    @ratio.old_to_new(original.value, place, @rounding)
  } else {
    original.value
  }

  center = Center { value, last_place }
  if not original.margins.is_empty() { return @fit_around(original, center) }
  if @ratio.is_exact(original.value, value) { return Measurement { ..original, value } }

  // A bare number that has moved needs a margin, to reach back to where it was.
  zero = Margin.symmetric(original.value.zeroed())
  @fit_around(Measurement { ..original, margins: [zero] }, center)
}

// Each margin covers what it did before. The widest also makes up for the value having moved, since
// that distorts it the least, but only as far as rounding the others outward hasn't already.
fn Format.fit_around(self, original: Measurement, center: Center) -> Measurement {
  require not original.margins.is_empty()
  proved require center.last_place is not none or @ratio.is_one()
  claim if fails { @notation == :percent }
  claim if succeeds {
    result.value == center.value
      and result.unit == original.unit
      and result.keeps_margins_of(original, @ratio.times(), @ratio.over())
      and @notation.can_hold(result)
  }

  claim if succeeds {
    result.lowest() * @ratio.over() <= original.lowest() * @ratio.times()
      and result.highest() * @ratio.over() >= original.highest() * @ratio.times()
  }

  var margins = original.margins.map(
    margin => @fit_margin(margin, margin.offsets(original.value).times(@ratio.numerator), center)
  )

  prove every index, before in original.margins {
    margins[index].covers(center.value, before, original.value, @ratio.times(), @ratio.over())
  }

  at = original.widest_margin()
  _ = margins.remove(at)
  spec others = Measurement { value: center.value, margins }
  reached = Measurement { value: center.value, margins }.span().times(@ratio.denominator)
  wanted = original.span().times(@ratio.numerator)
  own = original.margins[at].offsets(original.value).times(@ratio.numerator)
  needed = Span {
    lower: own.lower.at_most(wanted.lower.subtract(reached.lower)),
    upper: own.upper.at_least(wanted.upper.subtract(reached.upper)),
  }

  margins.insert(at, @fit_margin(original.margins[at], needed, center))
  fitted = Measurement { value: center.value, margins, unit: original.unit }
  proof margin_adds_to_bounds(fitted, others, at)
  fitted
}

// Returns a margin like `original` that covers the offsets `needed`. From here on, those are in the
// ratio's common unit.
fn Format.fit_margin(self, original: Margin, needed: Span, center: Center) -> Margin {
  proved require needed.lower.exact() <= needed.upper.exact()
  proved require center.last_place is not none or @ratio.is_one()
  claim if fails { @notation == :percent }
  claim if succeeds { @notation.can_hold_margin(result, center.value) }
  claim if succeeds {
    result.label == original.label
      and result.lower_offset(center.value) * @ratio.over() <= needed.lower.exact()
      and result.upper_offset(center.value) * @ratio.over() >= needed.upper.exact()
  }

  span = @shape(original, needed)

  // Both sides go outward, so the lower one is fitted as its mirror image.
  mirrored = @fit_side(span.lower.negated(), original.lower.negated(), original.is_percent, center)
  upper = @fit_side(span.upper, original.upper, original.is_percent, center)
  lower = mirrored.negated()
  prove exact_share(lower, center.value) == -exact_share(mirrored, center.value)
  prove lower.exact() <= upper.exact() by { shares_keep_strict_order(upper, lower, center.value) }
  Margin { lower, upper, is_percent: @notation == :percent, label: original.label }
}

// Widens the narrower side of `needed`, if the margin has to become or stay symmetric.
fn Format.shape(self, original: Margin, needed: Span) -> Span {
  claim result.lower.exact() <= needed.lower.exact()
    and result.upper.exact() >= needed.upper.exact()

  is_symmetric = match @notation {
    :symmetric => true
    :lopsided => false
    :parentheses | :plus_minus | :percent => original.is_symmetric()
  }

  if not is_symmetric { return needed }
  size = needed.upper.at_least(needed.lower.negated())
  Span { lower: size.negated(), upper: size }
}

// Returns what to write for an upper offset of at least `needed`, in place of the number `written`.
fn Format.fit_side(
  self,
  needed: Number,
  written: Number,
  was_percent: Bool,
  center: Center,
) -> Number {
  proved require center.last_place is not none or @ratio.is_one()
  claim if fails { @notation == :percent }
  claim if succeeds and @notation == :percent {
    exact_share(result, center.value) * @ratio.over() >= needed.exact()
  }

  claim if succeeds and @notation == :percent and center.value.exact() == 0 {
    result.exact() >= if was_percent { written.exact() } else { 0 }
  }

  claim if succeeds and @notation != :percent { result.exact() * @ratio.over() >= needed.exact() }
  claim if succeeds and @notation == :parentheses { result.place <= center.value.place }

  if @notation == :percent {
    return @fit_percent(needed, written, was_percent, center.value.times(@ratio.denominator))
  }

  size = if center.last_place is some(place) {
    @ratio.common_to_new(needed, place, :ceiling)
  } else {
    needed
  }

  // Parentheses count the value's last digits, so 1.234 ± 0.01 is 1.234(10).
  if @notation == :parentheses { size.padded(center.value.place) } else { size }
}

fn Format.fit_percent(
  self,
  needed: Number,
  written: Number,
  was_percent: Bool,
  value: Number,
) -> Number {
  claim if succeeds { exact_share(result, value) >= needed.exact() }

  // Every percentage of zero is the same size, so only this keeps a margin's sides in order.
  claim if succeeds and value.exact() == 0 {
    result.exact() >= if was_percent { written.exact() } else { 0 }
  }

  // One digit of a percentage that never ends could nearly double the margin.
  fewest_digits = if @precision is :margin_digits(count) { Int(count) } else { 2 }
  percent = if was_percent and written.percent_of(value).compare(needed) == 0 {
    written
  } else {
    to_percent(needed, value, written.significant_digits(), fewest_digits)
  }

  shortened = if @precision.follows_margin() {
    @precision.round(percent, :ceiling)
  } else {
    percent
  }

  // A percentage is written without an exponent.
  padded = shortened.padded(0)
  proof shares_keep_order(percent, padded, value)
  padded
}

// Returns `offset` as a percentage of `value`, with at least `digits` digits. One that would never
// end is rounded up to that many, or to `fewest_inexact` if that's more.
fn to_percent(offset: Number, value: Number, digits: Size, fewest_inexact: Size) -> Number {
  claim fails == (value.exact() == 0 and offset.exact() != 0)
  claim if succeeds { exact_share(result, value) >= offset.exact() }
  claim if succeeds and offset.exact() == 0 { result.exact() == 0 }

  if offset.is_zero() { return Number.zero() }
  if value.is_zero() { fail PercentOfZero {} }

  inexact_digits = max(digits, fewest_inexact)
  percent = offset.as_percent_of(value, inexact_digits)
  shortened = if percent.percent_of(value).compare(offset) == 0 {
    percent.trimmed(percent.place_of_digit(digits))
  } else {
    // A carry adds a digit, as when 0.0998 becomes 0.100.
    rounded = percent.rounded(percent.place_of_digit(inexact_digits), :ceiling)
    rounded.trimmed(rounded.place_of_digit(inexact_digits))
  }

  proof shares_keep_order(percent, shortened, value)
  shortened
}
