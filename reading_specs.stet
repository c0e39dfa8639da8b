// The words that claims use about readings. None of them runs, and none may be merged with the code
// that it checks, or one slip would change both.

part of reading

// What a reading means.

// Whether the true value could be `candidate`. This is what a reading means.
pub spec fn Reading.allows(self, candidate: Number) -> Bool {
  size = candidate.exact()
  match self {
    :measured(measurement) => measurement.lowest() <= size <= measurement.highest()
    :limit(limit) => match limit.relation {
      :below => size < limit.threshold.exact()
      :at_most => size <= limit.threshold.exact()
      :above => size > limit.threshold.exact()
      :at_least => size >= limit.threshold.exact()
    }
  }
}

pub spec fn Measurement.lowest(self) -> Int {
  @value.exact() + @margins.sum(margin => margin.lower_offset(@value))
}

pub spec fn Measurement.highest(self) -> Int {
  @value.exact() + @margins.sum(margin => margin.upper_offset(@value))
}

pub spec fn Margin.lower_offset(self, value: Number) -> Int {
  if @is_percent { exact_share(@lower, value) } else { @lower.exact() }
}

pub spec fn Margin.upper_offset(self, value: Number) -> Int {
  if @is_percent { exact_share(@upper, value) } else { @upper.exact() }
}

// The value of a measurement, or the threshold of a limit.
pub spec fn Reading.main_number(self) -> Number {
  match self {
    :measured(measurement) => measurement.value
    :limit(limit) => limit.threshold
  }
}

pub spec fn Bounds.allows(self, candidate: Number) -> Bool {
  size = candidate.exact()
  if @lower is some(bound) and not is_before(bound.value.exact(), size, bound) { return false }
  if @upper is some(bound) and not is_before(size, bound.value.exact(), bound) { return false }
  true
}

spec fn is_before(first: Int, second: Int, bound: Bound) -> Bool {
  if bound.is_inclusive { first <= second } else { first < second }
}

// What a rewrite keeps.

// Whether each of the original's margins is still in its place, with its label, and no narrower.
// Here and below, the original counts as multiplied by `times` / `over`.
pub spec fn Measurement.keeps_margins_of(
  self,
  original: Measurement,
  times: Int,
  over: Int,
) -> Bool {
  @margins.size == original.margins.size and every at, before in original.margins {
    @margins[at].covers(@value, before, original.value, times, over)
  }
}

pub spec fn Margin.covers(
  self,
  value: Number,
  original: Margin,
  old_value: Number,
  times: Int,
  over: Int,
) -> Bool {
  @label == original.label
    and @lower_offset(value) * over <= original.lower_offset(old_value) * times
    and @upper_offset(value) * over >= original.upper_offset(old_value) * times
}

// Whether this has bounds and margins that are no tighter than the original's.
pub spec fn Measurement.covers(self, original: Measurement, times: Int, over: Int) -> Bool {
  @lowest() * over <= original.lowest() * times
    and @highest() * over >= original.highest() * times
    and (original.margins.is_empty() or @keeps_margins_of(original, times, over))
}

pub spec fn Limit.covers(self, original: Limit, times: Int, over: Int) -> Bool {
  moved = @threshold.exact() * over - original.threshold.exact() * times
  @relation == original.relation and if @relation.is_upper { moved >= 0 } else { moved <= 0 }
}

// Whether this has the original's value and bounds, and every digit of its margins.
pub spec fn Measurement.says_the_same_as(self, original: Measurement) -> Bool {
  @value == original.value
    and @lowest() == original.lowest()
    and @highest() == original.highest()
    and original.margins.size <= @margins.size
    and every at, before in original.margins { @margins[at].keeps_digits_of(before) }
}

// Whether neither side ends sooner than it did. A margin that became a percentage, or stopped being
// one, has to have as many significant digits instead, on each side that isn't zero.
pub spec fn Margin.keeps_digits_of(self, original: Margin) -> Bool {
  if @is_percent == original.is_percent {
    return @lower.place <= original.lower.place and @upper.place <= original.upper.place
  }

  @keeps_digit_count_of(original)
}

pub spec fn Margin.keeps_digit_count_of(self, original: Margin) -> Bool {
  (@lower.exact() == 0 or @lower.digit_count() >= original.lower.digit_count())
    and (@upper.exact() == 0 or @upper.digit_count() >= original.upper.digit_count())
}

// Conversions by a factor.

// Whether the value and the bounds are exactly the converted ones, and no number has fewer
// significant digits than it had.
pub spec fn Measurement.is_exact_conversion_of(
  self,
  original: Measurement,
  times: Int,
  over: Int,
) -> Bool {
  @value.is_exact_conversion_of(original.value, times, over)
    and @lowest() * over == original.lowest() * times
    and @highest() * over == original.highest() * times
    and original.margins.size <= @margins.size
    and every at, before in original.margins { @margins[at].keeps_digit_count_of(before) }
}

// Whether this is the same kind of reading, and its bounds contain the original's times `factor`.
// Those may not be decimals, so `allows` can't say it.
pub spec fn Reading.contains_conversion_of(self, original: Reading, factor: Factor) -> Bool {
  times = factor.ratio.times() * number.place_value(factor.exponent)
  over = factor.ratio.over() * number.place_value(0)
  match (original, self) {
    (:measured(before), :measured(after)) => after.lowest() * over <= before.lowest() * times
      and after.highest() * over >= before.highest() * times
    (:limit(before), :limit(after)) => after.relation == before.relation and match before.relation {
      :below | :at_most => after.threshold.exact() * over >= before.threshold.exact() * times
      :above | :at_least => after.threshold.exact() * over <= before.threshold.exact() * times
    }
    _ => false
  }
}

// Whether each number has the original's digits times 10^exponent, and each percentage is the same.
pub spec fn Reading.is_moved_from(self, original: Reading, exponent: Int) -> Bool {
  match (original, self) {
    (:measured(before), :measured(after)) => after.is_moved_from(before, exponent)
    (:limit(before), :limit(after)) => after.relation == before.relation
      and after.threshold.is_moved_from(before.threshold, exponent)
    _ => false
  }
}

pub spec fn Measurement.is_moved_from(self, original: Measurement, exponent: Int) -> Bool {
  @value.is_moved_from(original.value, exponent)
    and @margins.size == original.margins.size
    and every at, before in original.margins { @margins[at].is_moved_from(before, exponent) }
}

pub spec fn Margin.is_moved_from(self, original: Margin, exponent: Int) -> Bool {
  own = if original.is_percent { 0 } else { exponent }
  @label == original.label
    and @is_percent == original.is_percent
    and @lower.is_moved_from(original.lower, own)
    and @upper.is_moved_from(original.upper, own)
}

// Conversions between °C and K.

// Whether the value or the threshold is the original's plus `offset`, and no margin changed size.
pub spec fn Reading.is_offset_from(self, original: Reading, offset: Number) -> Bool {
  match (original, self) {
    (:measured(before), :measured(after)) => after.value.is_sum_of(before.value, offset)
      and after.margins.size == before.margins.size
      and every at, margin in before.margins {
        after.margins[at].is_plain_form_of(margin, before.value)
      }
    (:limit(before), :limit(after)) =>
      after.relation == before.relation and after.threshold.is_sum_of(before.threshold, offset)
    _ => false
  }
}

// Whether this is the original, or if that's a percentage of `value`, a plain margin of its size.
pub spec fn Margin.is_plain_form_of(self, original: Margin, value: Number) -> Bool {
  if not original.is_percent { return self == original }
  not @is_percent
    and @label == original.label
    and @lower.exact() == original.lower_offset(value)
    and @upper.exact() == original.upper_offset(value)
}

// Whether the value or the threshold is the same temperature as the original's, and ends at
// hundredths of a degree, or where it did if that's finer.
pub spec fn Reading.has_temperature_of(self, original: Reading, from: Unit, to: Unit) -> Bool {
  before = original.main_number()
  after = @main_number()
  to.kelvins(after.exact()) == from.kelvins(before.exact())
    and after.place - to.degree_place() == min(before.place - from.degree_place(), -2)
}

// Whether this is the same kind of reading, and allows every temperature that the original did.
pub spec fn Reading.contains_temperatures_of(
  self,
  original: Reading,
  from: Unit,
  to: Unit,
) -> Bool {
  match (original, self) {
    (:measured(before), :measured(after)) => to.kelvins(after.lowest())
        <= from.kelvins(before.lowest())
      and to.kelvins(after.highest()) >= from.kelvins(before.highest())
    (:limit(before), :limit(after)) => after.relation == before.relation and match before.relation {
      :below | :at_most =>
        to.kelvins(after.threshold.exact()) >= from.kelvins(before.threshold.exact())
      :above | :at_least =>
        to.kelvins(after.threshold.exact()) <= from.kelvins(before.threshold.exact())
    }
    _ => false
  }
}
