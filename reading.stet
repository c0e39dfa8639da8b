// What a reading says, whichever notation it was written in.

part reading_specs, proofs/reading

import big { Integer }
import ./factor { Factor, Shift }
import ./label { Label }
import ./number { Number, Position, exact_share, moving_multiplies, shares_keep_order }
import ./unit { Unit, shift_keeps_temperature }
import ./writing

pub type Reading = measured(Measurement) | limit(Limit)

// A value with any number of margins. With none, it's just a number as it was written. The unit
// covers the value, and each margin that isn't a percentage.
pub data Measurement { value: Number, margins: List<Margin> = [], unit: Unit? = none }

// One source of doubt, as signed offsets from the value: ± 0.4 runs from -0.4 to 0.4. Both offsets
// may have the same sign, as in a drawing's 25 +0.035/+0.022. If `is_percent` is true, they're
// percentages of the value's magnitude.
pub data Margin { lower: Number, upper: Number, is_percent: Bool = false, label: Label? = none }
  where lower.compare(upper) <= 0

// Says only that the value is on one side of `threshold`.
pub data Limit { relation: Relation, threshold: Number, unit: Unit? = none }

pub table Relation | symbol: Str | is_upper: Bool | is_inclusive: Bool {
  below            | "<"         | true           | false
  at_most          | "≤"         | true           | true
  above            | ">"         | false          | false
  at_least         | "≥"         | false          | true
}

// The values that a reading allows. A side that's none is unbounded.
pub data Bounds { lower: Bound?, upper: Bound? }

pub data Bound { value: Number, is_inclusive: Bool }

// Returns the measured value. A limit has none.
pub fn Reading.value(self) -> Number? {
  claim match self {
    :measured(measurement) => result == some(measurement.value)
    :limit(_) => result is none
  }

  if self is :measured(measurement) { measurement.value } else { none }
}

// Returns the unit of the reading's numbers and its bounds, if it has one.
pub fn Reading.unit(self) -> Unit? {
  match self {
    :measured(measurement) => measurement.unit
    :limit(limit) => limit.unit
  }
}

// Returns the exact bounds. Several margins add up, and a limit is bounded on one side only.
pub fn Reading.bounds(self) -> Bounds {
  claim never panics except [number.to_place, "deep recursion"]
  claim every candidate: Number { result.allows(candidate) == @allows(candidate) }

  match self {
    :measured(measurement) => {
      span = measurement.span()
      Bounds {
        lower: Bound { value: span.lower, is_inclusive: true },
        upper: Bound { value: span.upper, is_inclusive: true },
      }
    }
    :limit(Limit { relation, threshold, unit: _ }) => {
      bound = Bound { value: threshold, is_inclusive: relation.is_inclusive }
      if relation.is_upper {
        Bounds { lower: none, upper: bound }
      } else {
        Bounds { lower: bound, upper: none }
      }
    }
  }
}

// Returns true if `candidate` is within the bounds.
pub fn Bounds.has(self, candidate: Number) -> Bool {
  claim never panics except ["deep recursion"]
  claim result == @allows(candidate)

  if @lower is some(bound) and not bound.admits(candidate.compare(bound.value)) { return false }
  if @upper is some(bound) and not bound.admits(bound.value.compare(candidate)) { return false }
  true
}

// `side` is 1 for a number that's inside the bound, 0 for one that's on it, and -1 otherwise.
fn Bound.admits(self, side: Int) -> Bool { side > 0 or (side == 0 and @is_inclusive) }

// Returns the margin ± `size`. The sign of `size` is ignored.
pub fn Margin.symmetric(
  size: Number,
  is_percent: Bool = false,
  take label: Label? = none,
) -> Margin {
  Margin { lower: size.abs().negated(), upper: size.abs(), is_percent, label }
}

// Returns true if both sides have the same digits, so that ± says it all.
pub fn Margin.is_symmetric(self) -> Bool { @lower == @upper.negated() }

// Prints every digit and label and the unit, and keeps each margin in its own form.
pub Reading is Shown {
  fn text(self) -> Text { writing.write(self, :plus_minus, :automatic) }
}

// Prints as an interval, such as [11.9, 12.7] or (-∞, 0.05).
pub Bounds is Shown {
  fn text(self) -> Text {
    start = match @lower {
      some(bound) => "{if bound.is_inclusive { "[" } else { "(" }}{bound.value}"
      none => "(-∞"
    }

    end = match @upper {
      some(bound) => "{bound.value}{if bound.is_inclusive { "]" } else { ")" }}"
      none => "∞)"
    }

    "{start}, {end}"
  }
}

// Two exact numbers, with everything in between.
internal data Span { lower: Number, upper: Number }

internal fn Span.times(take self, count: Integer) -> Span {
  claim result.lower.exact() == @lower.exact() * count.value()
  claim result.upper.exact() == @upper.exact() * count.value()
  claim if count.value() > 0 and @lower.exact() <= @upper.exact() {
    result.lower.exact() <= result.upper.exact()
  }

  if count.to_int() == 1 { return self }
  Span { lower: @lower.times(count), upper: @upper.times(count) }
}

// Returns the margin's offsets from `value` as plain numbers, even if it's a percentage.
internal fn Margin.offsets(self, value: Number) -> Span {
  claim result.lower.exact() == @lower_offset(value)
  claim result.upper.exact() == @upper_offset(value)
  claim result.lower.exact() <= result.upper.exact()

  proof shares_keep_order(@lower, @upper, value)
  if not @is_percent { return Span { lower: @lower, upper: @upper } }
  Span { lower: @lower.percent_of(value), upper: @upper.percent_of(value) }
}

// Returns the lowest and highest values that the margins allow when they all err the same way.
internal fn Measurement.span(self) -> Span {
  claim result.lower.exact() == @lowest() and result.upper.exact() == @highest()

  var lower = @value, upper = @value
  for margin in @margins {
    offsets = margin.offsets(@value)
    lower = lower.add(offsets.lower)
    upper = upper.add(offsets.upper)
  }

  Span { lower, upper }
}

// Returns the position of the margin whose sides are furthest apart, or the first of several.
internal fn Measurement.widest_margin(self) -> Size {
  require not @margins.is_empty()

  widths = @margins.map(margin => {
    offsets = margin.offsets(@value)
    offsets.upper.subtract(offsets.lower)
  })

  var widest: Size = 0
  for at, width in widths {
    if width.compare(widths[widest]) > 0 { widest = at }
  }

  widest
}

// Returns the same digits times 10^exponent, in `unit`. Percentages stay as they are.
internal fn Reading.with_point_moved(self, exponent: Position, unit: Unit) -> Reading {
  claim result.is_moved_from(self, exponent) and result.unit() == some(unit)

  match self {
    :measured(measurement) => :measured(Measurement {
      value: measurement.value.with_point_moved(exponent),
      margins: measurement.margins.map(margin => margin.with_point_moved(exponent)),
      unit,
    })
    :limit(limit) =>
      :limit(Limit { ..limit, threshold: limit.threshold.with_point_moved(exponent), unit })
  }
}

fn Margin.with_point_moved(self, exponent: Position) -> Margin {
  claim result.is_moved_from(self, exponent)

  if @is_percent { return self }
  Margin {
    ..self,
    lower: @lower.with_point_moved(exponent),
    upper: @upper.with_point_moved(exponent),
  }
}

// Returns the reading with `offset` added to its value or threshold. Each margin keeps its size, so
// a percentage of the old value becomes a plain margin.
internal fn Reading.with_offset(self, offset: Number) -> Reading {
  claim result.is_offset_from(self, offset) and result.unit() == @unit()

  match self {
    :measured(measurement) => :measured(Measurement {
      value: measurement.value.add(offset),
      margins: measurement.margins.map(margin => margin.as_plain(measurement.value)),
      unit: measurement.unit,
    })
    :limit(limit) => :limit(Limit { ..limit, threshold: limit.threshold.add(offset) })
  }
}

fn Margin.as_plain(self, value: Number) -> Margin {
  claim result.is_plain_form_of(self, value)

  offsets = @offsets(value)
  Margin { lower: offsets.lower, upper: offsets.upper, label: @label }
}
