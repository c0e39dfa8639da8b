// What a reading says, whichever notation it was written in.

import big { Integer }
import ./factor { Factor, Shift }
import ./label { Label }
import ./number { Number, Position, exact_share, moving_multiplies, shares_keep_order }
import ./unit { Unit, shift_keeps_temperature }
import ./writing

pub type Reading = measured(Measurement) | limit(Limit)

// Prints every digit and label and the unit, and keeps each margin in its own form.
pub Reading is Shown {
  fn text(self) -> Text { writing.write(self, :plus_minus, :automatic) }
}

// A value with any number of margins. With none, it's just a number as it was written. The unit
// covers the value, and each margin that isn't a percentage.
pub data Measurement { value: Number, margins: List<Margin> = [], unit: Unit? = none }

// One source of doubt, as signed offsets from the value: ± 0.4 runs from -0.4 to 0.4. Both offsets
// may have the same sign, as in a drawing's 25 +0.035/+0.022. If `is_percent` is true, they're
// percentages of the value's magnitude.
pub data Margin { lower: Number, upper: Number, is_percent: Bool = false, label: Label? = none }
  where lower.compare(upper) <= 0

// Says only that the value is on one side of `threshold`.
pub data Limit { relation: Relation, threshold: Number, unit: Unit? = none }

pub table Relation | symbol: Str | is_upper: Bool | is_inclusive: Bool {
  below            | "<"         | true           | false
  at_most          | "≤"         | true           | true
  above            | ">"         | false          | false
  at_least         | "≥"         | false          | true
}

// The values that a reading allows. A side that's none is unbounded.
pub data Bounds { lower: Bound?, upper: Bound? }

pub data Bound { value: Number, is_inclusive: Bool }

// Two exact numbers, with everything in between.
internal data Span { lower: Number, upper: Number }

internal fn Span.times(take self, count: Integer) -> Span {
  claim result.lower.exact() == @lower.exact() * count.value()
  claim result.upper.exact() == @upper.exact() * count.value()
  claim if count.value() > 0 and @lower.exact() <= @upper.exact() {
    result.lower.exact() <= result.upper.exact()
  }

  if count.to_int() == 1 { return self }
  Span { lower: @lower.times(count), upper: @upper.times(count) }
}

// Returns the margin ± `size`. The sign of `size` is ignored.
pub fn Margin.symmetric(
  size: Number,
  is_percent: Bool = false,
  take label: Label? = none,
) -> Margin {
  Margin { lower: size.abs().negated(), upper: size.abs(), is_percent, label }
}

// Returns true if both sides have the same digits, so that ± says it all.
pub fn Margin.is_symmetric(self) -> Bool { @lower == @upper.negated() }

pub spec fn Margin.lower_offset(self, value: Number) -> Int {
  if @is_percent { exact_share(@lower, value) } else { @lower.exact() }
}

pub spec fn Margin.upper_offset(self, value: Number) -> Int {
  if @is_percent { exact_share(@upper, value) } else { @upper.exact() }
}

// Returns the margin's offsets in the units of `value`, even if it's a percentage.
internal fn Margin.offsets(self, value: Number) -> Span {
  claim result.lower.exact() == @lower_offset(value)
  claim result.upper.exact() == @upper_offset(value)
  claim result.lower.exact() <= result.upper.exact()

  proof shares_keep_order(@lower, @upper, value)
  if not @is_percent { return Span { lower: @lower, upper: @upper } }
  Span { lower: @lower.percent_of(value), upper: @upper.percent_of(value) }
}

pub spec fn Measurement.lowest(self) -> Int {
  @value.exact() + @margins.sum(margin => margin.lower_offset(@value))
}

pub spec fn Measurement.highest(self) -> Int {
  @value.exact() + @margins.sum(margin => margin.upper_offset(@value))
}

// Returns the lowest and highest values that the margins allow when they all err the same way.
internal fn Measurement.span(self) -> Span {
  claim result.lower.exact() == @lowest() and result.upper.exact() == @highest()

  var lower = @value, upper = @value
  for margin in @margins {
    offsets = margin.offsets(@value)
    lower = lower.add(offsets.lower)
    upper = upper.add(offsets.upper)
  }

  Span { lower, upper }
}

pub proof fn margin_adds_to_bounds(whole: Measurement, others: Measurement, at: Size) {
  require at < whole.margins.size,
    others.margins == whole.margins.without(at),
    others.value == whole.value
  claim whole.lowest() == others.lowest() + whole.margins[at].lower_offset(whole.value)
  claim whole.highest() == others.highest() + whole.margins[at].upper_offset(whole.value)
}

// Returns the position of the margin whose sides are furthest apart, or the first of several.
internal fn Measurement.widest_margin(self) -> Size {
  require not @margins.is_empty()

  widths = @margins.map(margin => {
    offsets = margin.offsets(@value)
    offsets.upper.subtract(offsets.lower)
  })

  var widest: Size = 0
  for at, width in widths {
    if width.compare(widths[widest]) > 0 { widest = at }
  }

  widest
}

// Whether the true value could be `candidate`. This is what a reading means.
pub spec fn Reading.allows(self, candidate: Number) -> Bool {
  size = candidate.exact()
  match self {
    :measured(measurement) => measurement.lowest() <= size <= measurement.highest()
    :limit(limit) => match limit.relation {
      :below => size < limit.threshold.exact()
      :at_most => size <= limit.threshold.exact()
      :above => size > limit.threshold.exact()
      :at_least => size >= limit.threshold.exact()
    }
  }
}

// Whether each of the original's margins is still in its place, with its label, and no narrower.
// Here and below, the original counts as multiplied by `times` / `over`.
pub spec fn Measurement.keeps_margins_of(
  self,
  original: Measurement,
  times: Int,
  over: Int,
) -> Bool {
  @margins.size == original.margins.size and every at, before in original.margins {
    @margins[at].covers(@value, before, original.value, times, over)
  }
}

pub spec fn Margin.covers(
  self,
  value: Number,
  original: Margin,
  old_value: Number,
  times: Int,
  over: Int,
) -> Bool {
  @label == original.label
    and @lower_offset(value) * over <= original.lower_offset(old_value) * times
    and @upper_offset(value) * over >= original.upper_offset(old_value) * times
}

// Whether this has bounds and margins that are no tighter than the original's.
pub spec fn Measurement.covers(self, original: Measurement, times: Int, over: Int) -> Bool {
  @lowest() * over <= original.lowest() * times
    and @highest() * over >= original.highest() * times
    and (original.margins.is_empty() or @keeps_margins_of(original, times, over))
}

// Whether this has the original's value and bounds, and every digit of its margins.
pub spec fn Measurement.says_the_same_as(self, original: Measurement) -> Bool {
  @value == original.value
    and @lowest() == original.lowest()
    and @highest() == original.highest()
    and original.margins.size <= @margins.size
    and every at, before in original.margins { @margins[at].keeps_digits_of(before) }
}

// Whether neither side ends sooner than it did. A margin that became a percentage, or stopped being
// one, has to have as many significant digits instead, on each side that isn't zero.
pub spec fn Margin.keeps_digits_of(self, original: Margin) -> Bool {
  if @is_percent == original.is_percent {
    return @lower.place <= original.lower.place and @upper.place <= original.upper.place
  }

  @keeps_digit_count_of(original)
}

pub spec fn Margin.keeps_digit_count_of(self, original: Margin) -> Bool {
  (@lower.exact() == 0 or @lower.digit_count() >= original.lower.digit_count())
    and (@upper.exact() == 0 or @upper.digit_count() >= original.upper.digit_count())
}

// Whether the value and the bounds are exactly the converted ones, and no number has fewer
// significant digits than it had.
pub spec fn Measurement.is_exact_conversion_of(
  self,
  original: Measurement,
  times: Int,
  over: Int,
) -> Bool {
  @value.is_exact_conversion_of(original.value, times, over)
    and @lowest() * over == original.lowest() * times
    and @highest() * over == original.highest() * times
    and original.margins.size <= @margins.size
    and every at, before in original.margins { @margins[at].keeps_digit_count_of(before) }
}

pub spec fn Limit.covers(self, original: Limit, times: Int, over: Int) -> Bool {
  moved = @threshold.exact() * over - original.threshold.exact() * times
  @relation == original.relation and if @relation.is_upper { moved >= 0 } else { moved <= 0 }
}

// Whether this is the same kind of reading, and its bounds contain the original's times `factor`.
// Those may not be decimals, so `allows` can't say it.
pub spec fn Reading.contains_conversion_of(self, original: Reading, factor: Factor) -> Bool {
  times = factor.ratio.times() * number.unit(factor.exponent)
  over = factor.ratio.over() * number.unit(0)
  match (original, self) {
    (:measured(before), :measured(after)) => after.lowest() * over <= before.lowest() * times
      and after.highest() * over >= before.highest() * times
    (:limit(before), :limit(after)) => after.relation == before.relation and match before.relation {
      :below | :at_most => after.threshold.exact() * over >= before.threshold.exact() * times
      :above | :at_least => after.threshold.exact() * over <= before.threshold.exact() * times
    }
    _ => false
  }
}

// Whether each number has the original's digits times 10^exponent, and each percentage is the same.
pub spec fn Reading.is_moved_from(self, original: Reading, exponent: Int) -> Bool {
  match (original, self) {
    (:measured(before), :measured(after)) => after.is_moved_from(before, exponent)
    (:limit(before), :limit(after)) => after.relation == before.relation
      and after.threshold.is_moved_from(before.threshold, exponent)
    _ => false
  }
}

pub spec fn Measurement.is_moved_from(self, original: Measurement, exponent: Int) -> Bool {
  @value.is_moved_from(original.value, exponent)
    and @margins.size == original.margins.size
    and every at, before in original.margins { @margins[at].is_moved_from(before, exponent) }
}

pub spec fn Margin.is_moved_from(self, original: Margin, exponent: Int) -> Bool {
  own = if original.is_percent { 0 } else { exponent }
  @label == original.label
    and @is_percent == original.is_percent
    and @lower.is_moved_from(original.lower, own)
    and @upper.is_moved_from(original.upper, own)
}

// Moving the point and then covering the ratio covers the whole factor.
pub proof fn conversion_takes_two_steps(
  original: Reading,
  moved: Reading,
  last: Reading,
  factor: Factor,
) {
  require moved.is_moved_from(original, factor.exponent)
  require match (moved, last) {
    (:measured(before), :measured(after)) =>
      after.covers(before, factor.ratio.times(), factor.ratio.over())
    (:limit(before), :limit(after)) =>
      after.covers(before, factor.ratio.times(), factor.ratio.over())
    _ => false
  }

  claim last.contains_conversion_of(original, factor)

  match (original, moved, last) {
    (:measured(before), :measured(middle), :measured(after)) => {
      moving_multiplies_bounds(before, middle, factor.exponent)

      // The lower bound was moved exactly, and has only gone outward since.
      order_carries_over(before.lowest(), middle.lowest(), after.lowest(), factor)

      // The upper bound holds for the same reason.
      order_carries_over(before.highest(), middle.highest(), after.highest(), factor)
    }
    (:limit(before), :limit(middle), :limit(after)) => {
      moving_multiplies(
        before.threshold.coefficient.value(),
        before.threshold.place,
        factor.exponent,
      )
      order_carries_over(
        before.threshold.exact(),
        middle.threshold.exact(),
        after.threshold.exact(),
        factor,
      )
    }
    _ => {}
  }
}

proof fn order_carries_over(before: Int, middle: Int, after: Int, factor: Factor) {
  require middle * number.unit(0) == before * number.unit(factor.exponent)
  claim (
    after * (factor.ratio.over() * number.unit(0))
      - before * (factor.ratio.times() * number.unit(factor.exponent))
  ).sign() == (after * factor.ratio.over() - middle * factor.ratio.times()).sign()
}

proof fn moving_multiplies_bounds(before: Measurement, after: Measurement, exponent: Position) {
  require after.is_moved_from(before, exponent)
  claim after.lowest() * number.unit(0) == before.lowest() * number.unit(exponent)
  claim after.highest() * number.unit(0) == before.highest() * number.unit(exponent)

  moving_multiplies(before.value.coefficient.value(), before.value.place, exponent)
  moving_multiplies_sums(before, after, exponent, before.margins.size)
}

proof fn moving_multiplies_sums(
  before: Measurement,
  after: Measurement,
  exponent: Position,
  count: Size,
) {
  require after.is_moved_from(before, exponent), count <= before.margins.size
  claim after.margins[..count].sum(margin => margin.lower_offset(after.value)) * number.unit(0)
    == before.margins[..count].sum(margin => margin.lower_offset(before.value))
      * number.unit(exponent)
  claim after.margins[..count].sum(margin => margin.upper_offset(after.value)) * number.unit(0)
    == before.margins[..count].sum(margin => margin.upper_offset(before.value))
      * number.unit(exponent)

  if count > 0 {
    moving_multiplies_sums(before, after, exponent, count - 1)
    moving_multiplies_offsets(
      before.margins[count - 1],
      after.margins[count - 1],
      before.value,
      after.value,
      exponent,
    )
  }
}

proof fn moving_multiplies_offsets(
  before: Margin,
  after: Margin,
  value: Number,
  moved: Number,
  exponent: Position,
) {
  require after.is_moved_from(before, exponent), moved.is_moved_from(value, exponent)
  claim after.lower_offset(moved) * number.unit(0)
    == before.lower_offset(value) * number.unit(exponent)
  claim after.upper_offset(moved) * number.unit(0)
    == before.upper_offset(value) * number.unit(exponent)

  size = if before.is_percent { value.coefficient.value().abs() } else { 1 }
  place = if before.is_percent { value.place - 2 } else { 0 }
  moving_multiplies(before.lower.coefficient.value() * size, before.lower.place + place, exponent)
  moving_multiplies(before.upper.coefficient.value() * size, before.upper.place + place, exponent)
}

// Whether the value or the threshold is the original's plus `offset`, and no margin changed size.
pub spec fn Reading.is_offset_from(self, original: Reading, offset: Number) -> Bool {
  match (original, self) {
    (:measured(before), :measured(after)) => after.value.is_sum_of(before.value, offset)
      and after.margins.size == before.margins.size
      and every at, margin in before.margins {
        after.margins[at].is_plain_form_of(margin, before.value)
      }
    (:limit(before), :limit(after)) =>
      after.relation == before.relation and after.threshold.is_sum_of(before.threshold, offset)
    _ => false
  }
}

// Whether this is the original, or if that's a percentage of `value`, a plain margin of its size.
pub spec fn Margin.is_plain_form_of(self, original: Margin, value: Number) -> Bool {
  if not original.is_percent { return self == original }
  not @is_percent
    and @label == original.label
    and @lower.exact() == original.lower_offset(value)
    and @upper.exact() == original.upper_offset(value)
}

// The value of a measurement, or the threshold of a limit.
pub spec fn Reading.main_number(self) -> Number {
  match self {
    :measured(measurement) => measurement.value
    :limit(limit) => limit.threshold
  }
}

// Whether the value or the threshold is the same temperature as the original's, and ends at
// hundredths of a degree, or where it did if that's finer.
pub spec fn Reading.has_temperature_of(self, original: Reading, from: Unit, to: Unit) -> Bool {
  before = original.main_number()
  after = @main_number()
  to.kelvins(after.exact()) == from.kelvins(before.exact())
    and after.place - to.degree_place() == min(before.place - from.degree_place(), -2)
}

// Whether this is the same kind of reading, and allows every temperature that the original did.
pub spec fn Reading.contains_temperatures_of(
  self,
  original: Reading,
  from: Unit,
  to: Unit,
) -> Bool {
  match (original, self) {
    (:measured(before), :measured(after)) => to.kelvins(after.lowest())
        <= from.kelvins(before.lowest())
      and to.kelvins(after.highest()) >= from.kelvins(before.highest())
    (:limit(before), :limit(after)) => after.relation == before.relation and match before.relation {
      :below | :at_most =>
        to.kelvins(after.threshold.exact()) >= from.kelvins(before.threshold.exact())
      :above | :at_least =>
        to.kelvins(after.threshold.exact()) <= from.kelvins(before.threshold.exact())
    }
    _ => false
  }
}

// Moving the point and then adding the offset changes no temperature.
pub proof fn shift_takes_two_steps(
  original: Reading,
  moved: Reading,
  last: Reading,
  from: Unit,
  to: Unit,
  shift: Shift,
) {
  require from.needs_shift_to(to), from.is_shifted_by(shift, to)
  require moved.is_moved_from(original, shift.exponent), last.is_offset_from(moved, shift.offset)
  claim last.has_temperature_of(original, from, to)
    and last.contains_temperatures_of(original, from, to)
  claim if original is :measured(before) and last is :measured(after) {
    to.kelvins(after.lowest()) == from.kelvins(before.lowest())
      and to.kelvins(after.highest()) == from.kelvins(before.highest())
  }

  main = original.main_number()
  moving_multiplies(main.coefficient.value(), main.place, shift.exponent)
  shift_keeps_temperature(from, to, shift, main.exact(), moved.main_number().exact())
  if (original, moved, last) is (:measured(before), :measured(middle), :measured(after)) {
    moving_multiplies_bounds(before, middle, shift.exponent)
    prove after.lowest() == middle.lowest() + shift.offset.exact()
    prove after.highest() == middle.highest() + shift.offset.exact()
    shift_keeps_temperature(from, to, shift, before.lowest(), middle.lowest())
    shift_keeps_temperature(from, to, shift, before.highest(), middle.highest())
  }
}

pub proof fn widening_keeps_temperatures(
  original: Reading,
  shifted: Reading,
  last: Reading,
  from: Unit,
  to: Unit,
) {
  require shifted.contains_temperatures_of(original, from, to)
  require match (shifted, last) {
    (:measured(before), :measured(after)) => after.covers(before, 1, 1)
    (:limit(before), :limit(after)) => after.covers(before, 1, 1)
    _ => false
  }

  claim last.contains_temperatures_of(original, from, to)
}

// Returns the measured value. A limit has none.
pub fn Reading.value(self) -> Number? {
  claim match self {
    :measured(measurement) => result == some(measurement.value)
    :limit(_) => result is none
  }

  if self is :measured(measurement) { measurement.value } else { none }
}

// Returns the unit of the reading's numbers and its bounds, if it has one.
pub fn Reading.unit(self) -> Unit? {
  match self {
    :measured(measurement) => measurement.unit
    :limit(limit) => limit.unit
  }
}

// Returns the same digits times 10^exponent, in `unit`. Percentages stay as they are.
internal fn Reading.with_point_moved(self, exponent: Position, unit: Unit) -> Reading {
  claim result.is_moved_from(self, exponent) and result.unit() == some(unit)

  match self {
    :measured(measurement) => :measured(Measurement {
      value: measurement.value.with_point_moved(exponent),
      margins: measurement.margins.map(margin => margin.with_point_moved(exponent)),
      unit,
    })
    :limit(limit) =>
      :limit(Limit { ..limit, threshold: limit.threshold.with_point_moved(exponent), unit })
  }
}

fn Margin.with_point_moved(self, exponent: Position) -> Margin {
  claim result.is_moved_from(self, exponent)

  if @is_percent { return self }
  Margin {
    ..self,
    lower: @lower.with_point_moved(exponent),
    upper: @upper.with_point_moved(exponent),
  }
}

// Returns the reading with `offset` added to its value or threshold. Each margin keeps its size, so
// a percentage of the old value becomes a plain margin.
internal fn Reading.with_offset(self, offset: Number) -> Reading {
  claim result.is_offset_from(self, offset) and result.unit() == @unit()

  match self {
    :measured(measurement) => :measured(Measurement {
      value: measurement.value.add(offset),
      margins: measurement.margins.map(margin => margin.as_plain(measurement.value)),
      unit: measurement.unit,
    })
    :limit(limit) => :limit(Limit { ..limit, threshold: limit.threshold.add(offset) })
  }
}

fn Margin.as_plain(self, value: Number) -> Margin {
  claim result.is_plain_form_of(self, value)

  offsets = @offsets(value)
  Margin { lower: offsets.lower, upper: offsets.upper, label: @label }
}

// Returns the exact bounds. Several margins add up, and a limit is bounded on one side only.
pub fn Reading.bounds(self) -> Bounds {
  claim never panics except [number.to_place, "deep recursion"]
  claim every candidate: Number { result.allows(candidate) == @allows(candidate) }

  match self {
    :measured(measurement) => {
      span = measurement.span()
      Bounds {
        lower: Bound { value: span.lower, is_inclusive: true },
        upper: Bound { value: span.upper, is_inclusive: true },
      }
    }
    :limit(Limit { relation, threshold, unit: _ }) => {
      bound = Bound { value: threshold, is_inclusive: relation.is_inclusive }
      if relation.is_upper {
        Bounds { lower: none, upper: bound }
      } else {
        Bounds { lower: bound, upper: none }
      }
    }
  }
}

pub spec fn Bounds.allows(self, candidate: Number) -> Bool {
  size = candidate.exact()
  if @lower is some(bound) and not is_before(bound.value.exact(), size, bound) { return false }
  if @upper is some(bound) and not is_before(size, bound.value.exact(), bound) { return false }
  true
}

spec fn is_before(first: Int, second: Int, bound: Bound) -> Bool {
  if bound.is_inclusive { first <= second } else { first < second }
}

// Returns true if `candidate` is within the bounds.
pub fn Bounds.has(self, candidate: Number) -> Bool {
  claim never panics except ["deep recursion"]
  claim result == @allows(candidate)

  if @lower is some(bound) and not bound.admits(candidate.compare(bound.value)) { return false }
  if @upper is some(bound) and not bound.admits(bound.value.compare(candidate)) { return false }
  true
}

// `side` is 1 for a number that's inside the bound, 0 for one that's on it, and -1 otherwise.
fn Bound.admits(self, side: Int) -> Bool { side > 0 or (side == 0 and @is_inclusive) }

// Prints as an interval, such as [11.9, 12.7] or (-∞, 0.05).
pub Bounds is Shown {
  fn text(self) -> Text {
    start = match @lower {
      some(bound) => "{if bound.is_inclusive { "[" } else { "(" }}{bound.value}"
      none => "(-∞"
    }

    end = match @upper {
      some(bound) => "{bound.value}{if bound.is_inclusive { "]" } else { ")" }}"
      none => "∞)"
    }

    "{start}, {end}"
  }
}
