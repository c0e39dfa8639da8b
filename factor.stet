// The exact factor or shift that takes a number from one unit to another.

import big { Integer }
import ./number { Number, Place, Position }

// The number `ratio` × 10^`exponent`. If that's a power of ten, the ratio is 1/1.
pub type Factor { pub readonly exponent: Position, pub readonly ratio: Ratio }

internal fn Factor.new(numerator: Integer, denominator: Integer, exponent: Place) -> Factor {
  proved require numerator.value() > 0 and denominator.value() > 0

  // Sizes may cancel, as in min² over h·ms, and leave only a power of ten.
  top = Number.new(numerator, 0)
  bottom = Number.new(denominator, 0)
  gap = top.significant_digits() - bottom.significant_digits()
  if bottom.with_point_moved(gap).compare(top) == 0 {
    return Factor { exponent: exponent + gap, ratio: Ratio.one() }
  }

  Factor { exponent, ratio: Ratio { numerator, denominator } }
}

// A change to a scale with another zero. The point moves by `exponent`, and then `offset` is added.
pub data Shift { exponent: Position, offset: Number }

// A number times a ratio may never end. So sums and comparisons are made in a common unit, with old
// numbers times the numerator and new ones times the denominator. Only rounding divides.
pub type Ratio { pub readonly numerator: Integer, pub readonly denominator: Integer }
  claim @numerator.value() > 0 and @denominator.value() > 0

pub spec fn Ratio.times(self) -> Int { @numerator.value() }

pub spec fn Ratio.over(self) -> Int { @denominator.value() }

internal fn Ratio.one() -> Ratio {
  claim result.times() == 1 and result.over() == 1

  Ratio { numerator: Integer.from_int(1), denominator: Integer.from_int(1) }
}

internal fn Ratio.is_one(self) -> Bool {
  claim result == (@times() == 1 and @over() == 1)

  @numerator.to_int() == 1 and @denominator.to_int() == 1
}

// Rounds at `place`. Unless the ratio is one, the number is taken to have endless digits, so it may
// gain some.
internal fn Ratio.common_to_new(self, number: Number, place: Int, rounding: Round) -> Number {
  claim if rounding == :ceiling { result.exact() * @over() >= number.exact() }

  if @is_one() {
    number.rounded(place, rounding)
  } else {
    number.divided(@denominator, place, rounding)
  }
}

internal fn Ratio.old_to_new(self, number: Number, place: Int, rounding: Round) -> Number {
  claim result.place == if @is_one() { max(number.place, place) } else { place }
  claim result.is_rounding_of(number, rounding, @times(), @over())
  claim if rounding == :ceiling { result.exact() * @over() >= number.exact() * @times() }
  claim if rounding == :floor { result.exact() * @over() <= number.exact() * @times() }

  if @is_one() { return number.rounded(place, rounding) }
  @common_to_new(number.times(@numerator), place, rounding)
}

// Returns at least three of the converted number's first digits, which is all that a precision rule
// looks at.
internal fn Ratio.first_digits(self, number: Number) -> Number {
  @old_to_new(number, number.place - @denominator.magnitude.decimal().size - 2, :down)
}

internal fn Ratio.is_exact(self, before: Number, after: Number) -> Bool {
  claim result == (after.exact() * @over() == before.exact() * @times())

  if @is_one() { return before == after or before.compare(after) == 0 }
  before.times(@numerator).compare(after.times(@denominator)) == 0
}
