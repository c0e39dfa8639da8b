// The exact factor that takes a number from one unit to another.

import big { Integer }
import ./number { Number }

// The number `ratio` × 10^`exponent`. If that's a power of ten, the ratio is 1/1.
pub type Factor { pub readonly exponent: Int, pub readonly ratio: Ratio }

pub type Ratio { numerator: Integer, denominator: Integer }

internal fn Factor.one() -> Factor { Factor.power_of_ten(0) }

fn Factor.power_of_ten(exponent: Int) -> Factor {
  one = Integer.from_int(1)
  Factor { exponent, ratio: Ratio { numerator: one, denominator: one } }
}

internal fn Factor.new(numerator: Integer, denominator: Integer, exponent: Int) -> Factor {
  // Sizes may cancel, as in min² over h·ms, and leave only a power of ten.
  top = Number.new(numerator, 0)
  bottom = Number.new(denominator, 0)
  gap = top.significant_digits() - bottom.significant_digits()
  if bottom.with_point_moved(gap).compare(top) == 0 { return Factor.power_of_ten(exponent + gap) }
  Factor { exponent, ratio: Ratio { numerator, denominator } }
}

internal fn Ratio.is_one(self) -> Bool { @numerator.to_int() == 1 and @denominator.to_int() == 1 }
