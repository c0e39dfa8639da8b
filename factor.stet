// The exact factor or shift that takes a number from one unit to another, and why a conversion
// may fail.

import big { Integer }
import ./number { Number, Place, Position }

// The number `ratio` × 10^`exponent`. If that's a power of ten, the ratio is 1/1.
pub type Factor { pub readonly exponent: Position, pub readonly ratio: Ratio }

internal fn Factor.new(numerator: Integer, denominator: Integer, exponent: Place) -> Factor {
  proved require numerator.value() > 0 and denominator.value() > 0

  // Sizes may cancel, as in min² over h·ms, and leave only a power of ten.
  top = Number.new(numerator, 0)
  bottom = Number.new(denominator, 0)
  gap = top.significant_digits() - bottom.significant_digits()
  if bottom.with_point_moved(gap).compare(top) == 0 {
    return Factor { exponent: exponent + gap, ratio: Ratio.one() }
  }

  Factor { exponent, ratio: Ratio { numerator, denominator } }
}

// A change to a scale with another zero. The point moves by `exponent`, and then `offset` is added.
pub data Shift { exponent: Position, offset: Number }

// A fraction of two positive integers.
pub type Ratio { pub readonly numerator: Integer, pub readonly denominator: Integer }
  claim @numerator.value() > 0 and @denominator.value() > 0

pub spec fn Ratio.times(self) -> Int { @numerator.value() }

pub spec fn Ratio.over(self) -> Int { @denominator.value() }

fn Ratio.one() -> Ratio {
  claim result.times() == 1 and result.over() == 1

  Ratio { numerator: Integer.from_int(1), denominator: Integer.from_int(1) }
}

// Why a reading can't be converted to the unit that was asked for.
pub type ConversionError = no_unit | different_dimensions | no_last_place

pub ConversionError is Shown {
  fn text(self) -> Text {
    match self {
      :no_unit => "the reading has no unit to convert from"
      :different_dimensions => "the two units have different dimensions"
      :no_last_place => "the factor isn't a power of ten, so the precision has to fix a last place, as :decimals does"
    }
  }
}
