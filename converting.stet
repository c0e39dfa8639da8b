// Converts a reading to another unit. What can be done exactly is done here, and the rest of the
// factor is applied as the numbers are rounded.

import ./factor { ConversionError }
import ./reading {
  Reading, conversion_takes_two_steps, shift_takes_two_steps, widening_keeps_temperatures,
}
import ./rewriting { Format, Rewritten, rewrite }
import ./scaling { Scaling }
import ./unit { Unit }

internal fn convert(original: Reading, target: Unit, format: Format) -> Rewritten {
  unit = original.unit() else fail ConversionError.no_unit
  factor = unit.factor_to(target) else return convert_temperature(original, unit, target, format)
  spec whole = factor
  moved = original.with_point_moved(factor.exponent, target)
  rewritten = rewrite(moved, format, Scaling.of(factor.ratio))
  proof conversion_takes_two_steps(original, moved, rewritten.reading, whole)
  rewritten
}

// The shift is exact, so any rounding is measured from the shifted reading.
fn convert_temperature(original: Reading, unit: Unit, target: Unit, format: Format) -> Rewritten {
  claim if succeeds {
    result.reading.contains_temperatures_of(original, unit, target)
  }

  claim if succeeds and format.precision == :as_written {
    result.reading.has_temperature_of(original, unit, target)
  }

  shift = unit.shift_to(target) else fail ConversionError.different_dimensions
  moved = original.with_point_moved(shift.exponent, target)
  shifted = moved.with_offset(shift.offset)
  proof shift_takes_two_steps(original, moved, shifted, unit, target, shift)
  rewritten = rewrite(shifted, format, :unscaled)
  proof widening_keeps_temperatures(original, shifted, rewritten.reading, unit, target)
  rewritten
}
