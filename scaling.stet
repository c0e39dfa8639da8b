// Rounds a reading's old numbers to its new ones, with or without a ratio between them.

import ./factor { ConversionError, Ratio }
import ./number { Number }
import ./precision { Precision, round_without_extra_digit }
import ./reading { Span }

// What the old numbers still have to be multiplied by.
// - `unscaled`: nothing, since there's no conversion, or it has been done exactly. A number keeps
//   the digits that it has, and gains none
// - `by(ratio)`: what's left of a factor that isn't a power of ten. The product is taken to have
//   endless digits, so it needs a last place, and ends exactly there
//
// Such a product can't be held exactly. So sums and comparisons are made in a common form, with old
// numbers times the numerator and new ones times the denominator. Only rounding divides.
internal type Scaling = unscaled | by(Ratio)

internal fn Scaling.of(take ratio: Ratio) -> Scaling {
  claim result.times() == ratio.times() and result.over() == ratio.over()
  claim (result is :unscaled) == (ratio.times() == 1 and ratio.over() == 1)

  is_one = ratio.numerator.to_int() == 1 and ratio.denominator.to_int() == 1
  if is_one { :unscaled } else { :by(ratio) }
}

pub spec fn Scaling.times(self) -> Int {
  if self is :by(ratio) { ratio.times() } else { 1 }
}

pub spec fn Scaling.over(self) -> Int {
  if self is :by(ratio) { ratio.over() } else { 1 }
}

// Whether numbers can end at `last_place`, which is none to keep every digit.
pub spec fn Scaling.can_end_at(self, last_place: Int?) -> Bool {
  self is :unscaled or last_place is not none
}

// Whether `precision` can be applied to any reading.
pub spec fn Scaling.can_always_end(self, precision: Precision) -> Bool {
  self is :unscaled or precision is :decimals(_)
}

// Whether `after` is `before` rounded once, and ends where `precision` says.
pub spec fn Scaling.rounds_to(
  self,
  before: Number,
  after: Number,
  precision: Precision,
  rounding: Round,
) -> Bool {
  if not after.is_rounding_of(before, rounding, @times(), @over()) { return false }
  if self is :unscaled { return precision.ends_as_asked(before, after) }
  if precision is :decimals(count) { after.place == -count } else { precision != :as_written }
}

// Returns the last place of the new numbers, or none to keep every digit. `counted` is the old
// number whose digits the precision counts, if there is one.
internal fn Scaling.last_place(self, precision: Precision, counted: Number?) -> Int? {
  :by(ratio) = self else return precision.last_place(try counted)

  // Endless digits have to stop somewhere, and a zero has no first digit to count from.
  if counted is some(number) and (precision is :decimals(_) or not number.is_zero()) {
    // This keeps at least three digits, which is all that a precision looks at.
    fine_place = number.place - ratio.denominator.magnitude.decimal().size - 2
    if precision.last_place(@old_to_new(number, fine_place, :down)) is some(place) { return place }
  }

  fail ConversionError.no_last_place
}

// Rounds a number that stands alone, such as a threshold, and whose own digits are counted.
internal fn Scaling.round(self, number: Number, precision: Precision, rounding: Round) -> Number {
  claim if fails { not @can_always_end(precision) }
  claim if succeeds { @rounds_to(number, result, precision, rounding) }
  claim if succeeds and rounding == :ceiling {
    result.exact() * @over() >= number.exact() * @times()
  }

  claim if succeeds and rounding == :floor { result.exact() * @over() <= number.exact() * @times() }

  place = @last_place(precision, number) else return number
  round_without_extra_digit(
    place,
    last => @old_to_new(number, last, rounding),
    rounded => precision.last_place(rounded),
  )
}

internal fn Scaling.old_to_new(self, number: Number, place: Int, rounding: Round) -> Number {
  claim result.place == if self is :unscaled { max(number.place, place) } else { place }
  claim result.is_rounding_of(number, rounding, @times(), @over())
  claim if rounding == :ceiling { result.exact() * @over() >= number.exact() * @times() }
  claim if rounding == :floor { result.exact() * @over() <= number.exact() * @times() }

  match self {
    :unscaled => number.rounded(place, rounding)
    :by(ratio) => number.times(ratio.numerator).divided(ratio.denominator, place, rounding)
  }
}

internal fn Scaling.common_to_new(self, number: Number, place: Int, rounding: Round) -> Number {
  claim if rounding == :ceiling { result.exact() * @over() >= number.exact() }

  match self {
    :unscaled => number.rounded(place, rounding)
    :by(ratio) => number.divided(ratio.denominator, place, rounding)
  }
}

internal fn Scaling.new_to_common(self, number: Number) -> Number {
  claim result.exact() == number.exact() * @over()

  if self is :by(ratio) { number.times(ratio.denominator) } else { number }
}

internal fn Scaling.old_span_to_common(self, take span: Span) -> Span {
  claim result.lower.exact() == span.lower.exact() * @times()
  claim result.upper.exact() == span.upper.exact() * @times()

  if self is :by(ratio) { span.times(ratio.numerator) } else { span }
}

internal fn Scaling.new_span_to_common(self, take span: Span) -> Span {
  claim result.lower.exact() == span.lower.exact() * @over()
  claim result.upper.exact() == span.upper.exact() * @over()

  if self is :by(ratio) { span.times(ratio.denominator) } else { span }
}

// Returns true if the new number `after` has exactly the size of the old number `before`.
internal fn Scaling.is_exact(self, before: Number, after: Number) -> Bool {
  claim result == (after.exact() * @over() == before.exact() * @times())

  match self {
    :unscaled => before == after or before.compare(after) == 0
    :by(ratio) => before.times(ratio.numerator).compare(after.times(ratio.denominator)) == 0
  }
}
