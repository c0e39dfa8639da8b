// A measurement as it has been written so far, and what that allows to come next.

import ./number { Number }
import ./reading { Margin, Measurement }
import ./unit { Unit }

// It ends with the margins. A shared exponent and a final unit are applied to its measurement.
internal data Draft {
  // Whether a parenthesis came before the value.
  is_grouped: Bool = false,
  value: WrittenNumber,
  // The unit that came straight after the value.
  value_unit: Unit? = none,
  margins: List<WrittenMargin> = [],
}

// The number already includes its exponent.
internal data WrittenNumber { number: Number, exponent: OwnExponent? = none }

// An exponent that's written straight after one number, and the byte where it starts.
internal data OwnExponent { power: Int, offset: Size }

internal data WrittenMargin {
  margin: Margin,
  setting: Setting,
  // Those of its two numbers, in the order that they were written. A symmetric margin's only number
  // is its last.
  first_exponent: OwnExponent? = none,
  last_exponent: OwnExponent? = none,
  has_own_unit: Bool = false,
}

// Where a margin's numbers stand, which decides what they mean.
internal type Setting = in_the_open | in_parentheses

internal fn Draft.into_measurement(take self) -> Measurement {
  Draft { value, value_unit, margins: written_margins, is_grouped: _ } = take self
  var margins = List<Margin>()
  for written in take written_margins { margins.push(written.margin) }
  Measurement { value: value.number, margins, unit: value_unit }
}

// In 12.3 ± 0.4 (5), the 5 is more likely a count of samples than a second margin.
internal fn Draft.allows_margin_in_parentheses(self) -> Bool {
  @margins.last()?.setting != :in_the_open
}

// Every margin that isn't a percentage ends in a unit, or none does.
internal fn Draft.allows_plain_margin(self, has_own_unit: Bool) -> Bool {
  previous = @margins.last_where(written => not written.margin.is_percent) else return true
  previous.has_own_unit == has_own_unit
}

// Returns true if a unit that came next might own the last percent sign, as in 0.5 ± 0.1 % K⁻¹.
internal fn Draft.is_percent_sign_unsettled(self) -> Bool {
  if @is_grouped or @value_unit is not none { return false }
  @margins.last() is some(last) and last.margin.is_percent and last.margin.label is none
}

// Returns the text's only exponent, if it's on the last number that could take a shared one. Some
// tools share the exponent of 12.3 ± 0.4e3 with the value, and others don't. A shared exponent
// leaves percentages alone, so any that follow it settle nothing.
internal fn Draft.exponent_that_may_be_shared(self) -> OwnExponent? {
  if @own_exponent_count() != 1 { return none }
  last = try @margins.last_where(
    written => written.last_exponent is not none or not written.margin.is_percent
  )

  last.last_exponent
}

// Returns the value's exponent, if it may or may not cover a number with a point in parentheses.
// 1.23e-2 (0.0004) and 1.23e-2(0.04) are both written for the same measurement.
internal fn Draft.exponent_that_may_cover_parentheses(self) -> OwnExponent? {
  if @value.exponent is some(exponent) and exponent.power != 0 { exponent } else { none }
}

// No exponent can be shared once a number has its own. Nor can one that comes straight after a
// unit, since in 5 mm ± 1 mm × 10³ it might belong to the last number alone.
internal fn Draft.allows_shared_exponent(self) -> Bool {
  @own_exponent_count() == 0 and not @ends_in_unit()
}

fn Draft.own_exponent_count(self) -> Int {
  on_first_numbers = @margins.count(written => written.first_exponent is not none)
  on_last_numbers = @margins.count(written => written.last_exponent is not none)
  on_first_numbers + on_last_numbers + if @value.exponent is none { 0 } else { 1 }
}

fn Draft.ends_in_unit(self) -> Bool {
  if @is_grouped { return false }
  last = @margins.last() else return @value_unit is not none
  last.has_own_unit and last.margin.label is none
}
