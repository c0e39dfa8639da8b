// Lemmas about a reading's bounds, and how a factor or a shift between °C and K moves them.

part of reading

pub proof fn margin_adds_to_bounds(whole: Measurement, others: Measurement, at: Size) {
  require at < whole.margins.size,
    others.margins == whole.margins.without(at),
    others.value == whole.value
  claim whole.lowest() == others.lowest() + whole.margins[at].lower_offset(whole.value)
  claim whole.highest() == others.highest() + whole.margins[at].upper_offset(whole.value)
}

// Moving the point and then covering the ratio covers the whole factor.
pub proof fn conversion_takes_two_steps(
  original: Reading,
  moved: Reading,
  last: Reading,
  factor: Factor,
) {
  require moved.is_moved_from(original, factor.exponent)
  require match (moved, last) {
    (:measured(before), :measured(after)) =>
      after.covers(before, factor.ratio.times(), factor.ratio.over())
    (:limit(before), :limit(after)) =>
      after.covers(before, factor.ratio.times(), factor.ratio.over())
    _ => false
  }

  claim last.contains_conversion_of(original, factor)

  match (original, moved, last) {
    (:measured(before), :measured(middle), :measured(after)) => {
      moving_multiplies_bounds(before, middle, factor.exponent)

      // The lower bound was moved exactly, and has only gone outward since.
      order_carries_over(before.lowest(), middle.lowest(), after.lowest(), factor)

      // The upper bound holds for the same reason.
      order_carries_over(before.highest(), middle.highest(), after.highest(), factor)
    }
    (:limit(before), :limit(middle), :limit(after)) => {
      moving_multiplies(
        before.threshold.coefficient.value(),
        before.threshold.place,
        factor.exponent,
      )
      order_carries_over(
        before.threshold.exact(),
        middle.threshold.exact(),
        after.threshold.exact(),
        factor,
      )
    }
    _ => {}
  }
}

proof fn order_carries_over(before: Int, middle: Int, after: Int, factor: Factor) {
  require middle * number.place_value(0) == before * number.place_value(factor.exponent)
  claim (
    after * (factor.ratio.over() * number.place_value(0))
      - before * (factor.ratio.times() * number.place_value(factor.exponent))
  ).sign() == (after * factor.ratio.over() - middle * factor.ratio.times()).sign()
}

proof fn moving_multiplies_bounds(before: Measurement, after: Measurement, exponent: Position) {
  require after.is_moved_from(before, exponent)
  claim after.lowest() * number.place_value(0) == before.lowest() * number.place_value(exponent)
  claim after.highest() * number.place_value(0) == before.highest() * number.place_value(exponent)

  moving_multiplies(before.value.coefficient.value(), before.value.place, exponent)
  moving_multiplies_sums(before, after, exponent, before.margins.size)
}

proof fn moving_multiplies_sums(
  before: Measurement,
  after: Measurement,
  exponent: Position,
  count: Size,
) {
  require after.is_moved_from(before, exponent), count <= before.margins.size
  claim after.margins[..count].sum(margin => margin.lower_offset(after.value))
      * number.place_value(0)
    == before.margins[..count].sum(margin => margin.lower_offset(before.value))
      * number.place_value(exponent)
  claim after.margins[..count].sum(margin => margin.upper_offset(after.value))
      * number.place_value(0)
    == before.margins[..count].sum(margin => margin.upper_offset(before.value))
      * number.place_value(exponent)

  if count > 0 {
    moving_multiplies_sums(before, after, exponent, count - 1)
    moving_multiplies_offsets(
      before.margins[count - 1],
      after.margins[count - 1],
      before.value,
      after.value,
      exponent,
    )
  }
}

proof fn moving_multiplies_offsets(
  before: Margin,
  after: Margin,
  value: Number,
  moved: Number,
  exponent: Position,
) {
  require after.is_moved_from(before, exponent), moved.is_moved_from(value, exponent)
  claim after.lower_offset(moved) * number.place_value(0)
    == before.lower_offset(value) * number.place_value(exponent)
  claim after.upper_offset(moved) * number.place_value(0)
    == before.upper_offset(value) * number.place_value(exponent)

  size = if before.is_percent { value.coefficient.value().abs() } else { 1 }
  place = if before.is_percent { value.place - 2 } else { 0 }
  moving_multiplies(before.lower.coefficient.value() * size, before.lower.place + place, exponent)
  moving_multiplies(before.upper.coefficient.value() * size, before.upper.place + place, exponent)
}

// Moving the point and then adding the offset changes no temperature.
pub proof fn shift_takes_two_steps(
  original: Reading,
  moved: Reading,
  last: Reading,
  from: Unit,
  to: Unit,
  shift: Shift,
) {
  require from.needs_shift_to(to), from.is_shifted_by(shift, to)
  require moved.is_moved_from(original, shift.exponent), last.is_offset_from(moved, shift.offset)
  claim last.has_temperature_of(original, from, to)
    and last.contains_temperatures_of(original, from, to)
  claim if original is :measured(before) and last is :measured(after) {
    to.kelvins(after.lowest()) == from.kelvins(before.lowest())
      and to.kelvins(after.highest()) == from.kelvins(before.highest())
  }

  main = original.main_number()
  moving_multiplies(main.coefficient.value(), main.place, shift.exponent)
  shift_keeps_temperature(from, to, shift, main.exact(), moved.main_number().exact())
  if (original, moved, last) is (:measured(before), :measured(middle), :measured(after)) {
    moving_multiplies_bounds(before, middle, shift.exponent)
    prove after.lowest() == middle.lowest() + shift.offset.exact()
    prove after.highest() == middle.highest() + shift.offset.exact()
    shift_keeps_temperature(from, to, shift, before.lowest(), middle.lowest())
    shift_keeps_temperature(from, to, shift, before.highest(), middle.highest())
  }
}

pub proof fn widening_keeps_temperatures(
  original: Reading,
  shifted: Reading,
  last: Reading,
  from: Unit,
  to: Unit,
) {
  require shifted.contains_temperatures_of(original, from, to)
  require match (shifted, last) {
    (:measured(before), :measured(after)) => after.covers(before, 1, 1)
    (:limit(before), :limit(after)) => after.covers(before, 1, 1)
    _ => false
  }

  claim last.contains_temperatures_of(original, from, to)
}
