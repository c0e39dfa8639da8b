// Exact decimal numbers that remember where their last digit is.

import big { Integer }

// How far from the point a last digit may be. Any two places are then at most a Size apart.
const max_place = 1 << 55

internal type Place = Int where -max_place <= it <= max_place

// A place that a leading digit, an exponent or a rounding rule may name.
internal type Position = Int where -(1 << 60) <= it <= 1 << 60

// This is the package's only panic. A number is parsed or built within 2^32 places of the point,
// and moving one as far as the limit would take petabytes of digits, or of a unit's symbols.
internal fn to_place(place: Int) -> Place {
  claim result == place

  Place.of(place) else panic("a number's last digit is too far from its point")
}

// The number `coefficient` × 10^`place`, so 1.20 is 120 at place -2, and 1.2e3 is 12 at place 2.
// `==` tells 1.20 from 1.2. To compare only their sizes, use `compare`.
pub type Number { pub readonly coefficient: Integer, pub readonly place: Place }

pub Number is Equal

// Claims have no fractions, so they count in grains so small that every Number, and every
// percentage of one, is a whole number of them. This is how many of those make 10^place.
pub spec fn place_value(place: Int) -> Int {
  opaque

  claim result > 0

  big.power(10, place + (1 << 65))
}

// The number's exact size, in the grains that claims count in.
pub spec fn Number.exact(self) -> Int { @coefficient.value() * place_value(@place) }

proof fn place_values_differ_by_a_power(coarse: Int, fine: Int) {
  require -(1 << 65) <= fine <= coarse
  claim place_value(coarse) == big.power(10, coarse - fine) * place_value(fine)
}

pub fn Number.new(take coefficient: Integer, place: i32) -> Number { Number { coefficient, place } }

pub fn Number.zero() -> Number { Number { coefficient: Integer.from_int(0), place: 0 } }

// Returns a zero that ends where this number does.
internal fn Number.zeroed(self) -> Number {
  Number { coefficient: Integer.from_int(0), place: @place }
}

pub fn Number.is_zero(self) -> Bool {
  claim result == (@exact() == 0)

  @coefficient.is_zero()
}

pub fn Number.is_negative(self) -> Bool {
  claim result == (@exact() < 0)

  @coefficient.sign() < 0
}

// How many digits the coefficient has.
pub spec fn Number.digit_count(self) -> Int {
  if @coefficient.value() == 0 { 0 } else { decimal(@coefficient.value().abs()).size }
}

// Counts the digits from the first that isn't 0 to the last that was written. Zero has none.
pub fn Number.significant_digits(self) -> Size {
  claim result == @digit_count() and (result == 0) == (@exact() == 0)

  if @is_zero() { 0 } else { @coefficient.magnitude.decimal().size }
}

// Returns the place of the first significant digit, or of the last digit of a zero.
internal fn Number.leading_place(self) -> Int { @place + max(@significant_digits() - 1, 0) }

// Returns the place of a significant digit, where the first is 1.
internal fn Number.place_of_digit(self, position: Size) -> Position {
  @leading_place() - position + 1
}

// Counts the digits that it takes to write the number without an exponent.
internal fn Number.plain_digits(self) -> Int { max(@leading_place(), 0) - min(@place, 0) + 1 }

// Returns the same digits times 10^exponent.
internal fn Number.with_point_moved(self, exponent: Position) -> Number {
  claim result.is_moved_from(self, exponent)

  Number { coefficient: @coefficient, place: to_place(@place + exponent) }
}

// The same, for an exponent from a text. It's none if the digits would be too far from the point.
internal fn Number.checked_with_point_moved(take self, exponent: Int) -> Number? {
  place = try Place.of(try @place.checked_add(exponent))
  Number { coefficient: @coefficient, place }
}

// Whether this has the digits of `original`, times 10^exponent.
pub spec fn Number.is_moved_from(self, original: Number, exponent: Int) -> Bool {
  @coefficient == original.coefficient and @place == original.place + exponent
}

// Moving the point multiplies a size by 10^exponent, which is place_value(exponent) over
// place_value(0).
pub proof fn moving_multiplies(count: Int, place: Int, exponent: Int) {
  require place >= Int.min_value(), exponent >= Int.min_value()
  claim count * place_value(place + exponent) * place_value(0)
    == count * place_value(place) * place_value(exponent)

  big.exponents_add(10, place + (1 << 65), exponent + (1 << 65))
  big.exponents_add(10, place + exponent + (1 << 65), 1 << 65)
}

pub fn Number.negated(self) -> Number {
  claim result.exact() == -@exact() and result.place == @place

  Number { coefficient: @coefficient.neg(), place: @place }
}

pub fn Number.abs(self) -> Number {
  claim result.exact() == @exact().abs() and result.place == @place

  if @is_negative() { @negated() } else { self }
}

// Adds zeros to the end, if the number doesn't already reach `place`.
internal fn Number.padded(self, place: Place) -> Number {
  claim result.exact() == @exact() and result.place == min(@place, place)

  if @place <= place { return self }
  proof place_values_differ_by_a_power(@place, place)
  Number { coefficient: @coefficient.mul(power_of_ten(@place - place)), place }
}

pub spec fn Number.is_sum_of(self, one: Number, other: Number) -> Bool {
  @exact() == one.exact() + other.exact() and @place == min(one.place, other.place)
}

// Returns the exact sum, which ends at the finer of the two places.
pub fn Number.add(self, other: Number) -> Number {
  claim result.is_sum_of(self, other)

  left = @padded(other.place)
  right = other.padded(@place)
  Number { coefficient: left.coefficient.add(right.coefficient), place: left.place }
}

pub fn Number.subtract(self, other: Number) -> Number {
  claim result.exact() == @exact() - other.exact()

  @add(other.negated())
}

// Returns -1, 0 or 1, as this number is less than, equal to or greater than `other`.
pub fn Number.compare(self, other: Number) -> Int {
  claim result == (@exact() - other.exact()).sign()

  @subtract(other).coefficient.sign()
}

// Returns the larger number, or this one if they're the same size.
internal fn Number.at_least(self, other: Number) -> Number {
  claim result.exact() == max(@exact(), other.exact())

  if @compare(other) >= 0 { self } else { other }
}

// Returns the smaller number, or this one if they're the same size.
internal fn Number.at_most(self, other: Number) -> Number {
  claim result.exact() == min(@exact(), other.exact())

  if @compare(other) <= 0 { self } else { other }
}

// The exact size of `percent` percent of `whole`, whose sign is ignored.
pub spec fn exact_share(percent: Number, whole: Number) -> Int {
  percent.coefficient.value() * whole.coefficient.value().abs()
    * place_value(percent.place + whole.place - 2)
}

// A percentage is a hundredth of a product, so a larger one gives a share that's no smaller.
pub proof fn shares_keep_order(smaller: Number, larger: Number, whole: Number) {
  require smaller.exact() <= larger.exact()
  claim exact_share(smaller, whole) <= exact_share(larger, whole)

  share_is_a_product(smaller, whole)
  share_is_a_product(larger, whole)
}

// And unless the whole is zero, it gives a larger one.
pub proof fn shares_keep_strict_order(smaller: Number, larger: Number, whole: Number) {
  claim if smaller.exact() < larger.exact() and whole.exact() != 0 {
    exact_share(smaller, whole) < exact_share(larger, whole)
  }

  share_is_a_product(smaller, whole)
  share_is_a_product(larger, whole)
}

// This ties `exact_share` to its plain meaning, since place_value(2) is the number 100.
pub proof fn share_is_a_product(percent: Number, whole: Number) {
  claim exact_share(percent, whole) * place_value(2) == percent.exact() * whole.exact().abs()

  place_values_multiply(percent.place, whole.place)
}

proof fn place_values_multiply(a: Int, b: Int) {
  require a >= Int.min_value(), b >= Int.min_value()
  claim place_value(a + b - 2) * place_value(2) == place_value(a) * place_value(b)

  big.exponents_add(10, a + (1 << 65), b + (1 << 65))
  big.exponents_add(10, a + b - 2 + (1 << 65), 2 + (1 << 65))
}

// Returns this many percent of `whole`, whose sign is ignored. The result is exact. It only ends in
// a zero that's needed to reach the last digit of `whole`, or to have as many digits as this does.
internal fn Number.percent_of(self, whole: Number) -> Number {
  claim result.exact() == exact_share(self, whole)

  coefficient = @coefficient.mul(whole.coefficient.abs())
  product = Number { coefficient, place: to_place(@place + whole.place - 2) }
  if product.is_zero() { return Number { coefficient, place: whole.place } }
  product.trimmed(min(whole.place, product.place_of_digit(@significant_digits())))
}

// Returns the percentage of `whole` that this number is, to at least `digits` digits. It's exact
// if any decimal is, and otherwise rounded up.
internal fn Number.as_percent_of(self, whole: Number, digits: Size) -> Number {
  proved require whole.exact() != 0
  claim exact_share(result, whole) >= @exact()

  // A quotient that ends needs no more extra digits than its divisor has factors of 2 or 5.
  divisor = whole.coefficient.abs()
  dividend = @padded(to_place(@place - divisor.magnitude.bit_length() - digits))
  coefficient = dividend.coefficient.div_rounded(divisor, :ceiling) else never
  prove coefficient.value() * divisor.value() >= dividend.coefficient.value()
  Number { coefficient, place: to_place(dividend.place - whole.place + 2) }
}

// Whether this is what `rounding` makes of `original` × `times` / `over`, at this number's last
// place.
pub spec fn Number.is_rounding_of(
  self,
  original: Number,
  rounding: Round,
  times: Int,
  over: Int,
) -> Bool {
  opaque

  is_rounded_multiple(
    @coefficient.value(),
    place_value(@place) * over,
    original.exact() * times,
    rounding,
  )
}

// Whether this is exactly `original` × `times` / `over`, with at least as many significant digits.
pub spec fn Number.is_exact_conversion_of(self, original: Number, times: Int, over: Int) -> Bool {
  @exact() * over == original.exact() * times and @digit_count() >= original.digit_count()
}

// Whether `count` × `step` is the multiple of `step` that `rounding` chooses for `size`.
pub spec fn is_rounded_multiple(count: Int, step: Int, size: Int, rounding: Round) -> Bool {
  chosen = count * step
  distance = (chosen - size).abs()
  is_nearest = 2 * distance < step
  is_tie = 2 * distance == step
  distance < step and match rounding {
    :ceiling => chosen >= size
    :floor => chosen <= size
    :up => chosen.abs() >= size.abs()
    :down => chosen.abs() <= size.abs()
    :half_up => is_nearest or (is_tie and chosen.abs() > size.abs())
    :half_down => is_nearest or (is_tie and chosen.abs() < size.abs())
    :half_even => is_nearest or (is_tie and count % 2 == 0)
  }
}

proof fn rounding_ignores_scale(count: Int, step: Int, size: Int, scale: Int, rounding: Round) {
  require step > 0, scale > 0, big.is_rounded_quotient(count, size, step, rounding)
  claim is_rounded_multiple(count, step * scale, size * scale, rounding)
}

// Drops the digits below `place`, if there are any.
internal fn Number.rounded(self, place: Int, rounding: Round) -> Number {
  claim result.place == max(@place, place) and result.is_rounding_of(self, rounding, 1, 1)
  claim if rounding == :ceiling { result.exact() >= @exact() }
  claim if rounding == :floor { result.exact() <= @exact() }

  if place <= @place { return self }
  proof place_values_differ_by_a_power(place, @place)
  last = to_place(place)
  coefficient = @coefficient.div_rounded(power_of_ten(last - @place), rounding) else never
  spec step = big.power(10, place - @place)
  proof rounding_ignores_scale(
    coefficient.value(),
    step,
    @coefficient.value(),
    place_value(@place),
    rounding,
  )
  Number { coefficient, place: last }
}

internal fn Number.times(self, count: Integer) -> Number {
  claim result.exact() == @exact() * count.value()

  Number { coefficient: @coefficient.mul(count), place: @place }
}

// Returns the quotient, rounded once. It ends at `place`, wherever this number does.
internal fn Number.divided(self, divisor: Integer, place: Int, rounding: Round) -> Number {
  proved require divisor.value() > 0
  claim result.place == place and result.is_rounding_of(self, rounding, 1, divisor.value())
  claim if rounding == :ceiling { result.exact() * divisor.value() >= @exact() }
  claim if rounding == :floor { result.exact() * divisor.value() <= @exact() }

  last = to_place(place)
  dividend = @padded(last)
  step = divisor.mul(power_of_ten(last - dividend.place))
  coefficient = dividend.coefficient.div_rounded(step, rounding) else never
  proof place_values_differ_by_a_power(last, dividend.place)
  proof rounding_ignores_scale(
    coefficient.value(),
    step.value(),
    dividend.coefficient.value(),
    place_value(dividend.place),
    rounding,
  )
  Number { coefficient, place: last }
}

// Drops zeros from the end, but none from `place` or above.
internal fn Number.trimmed(self, place: Int) -> Number {
  claim result.exact() == @exact()

  if place <= @place { return self }
  last = to_place(place)
  var number = self, step = last - @place
  while step > 0 {
    invariant number.exact() == @exact() and number.place + step <= last
    decreases last - number.place + step

    division = number.coefficient.div_rem_floor(power_of_ten(step)) else never
    if division.remainder.is_zero() {
      proof place_values_differ_by_a_power(number.place + step, number.place)
      number = Number { coefficient: division.quotient, place: number.place + step }
      step = min(step, last - number.place)
    } else {
      step /= 2
    }
  }

  number
}

fn power_of_ten(exponent: Size) -> Integer {
  claim result.value() == big.power(10, exponent)

  Integer.from_int(10).pow(exponent)
}

// Writes the digits that go in front of "e{exponent}". If the number's place is above `exponent`,
// they end in zeros that the number doesn't have.
internal fn Number.mantissa(self, exponent: Position) -> Text {
  full = if exponent < @place { @padded(to_place(exponent)) } else { self }
  decimals = exponent - full.place
  digits = full.coefficient.magnitude.decimal().pad_start(decimals + 1, '0')
  point = digits.size - decimals
  sign = if @is_negative() { "-" } else { "" }
  if decimals == 0 { "{sign}{digits}" } else { "{sign}{digits[..point]}.{digits[point..]}" }
}

// Returns the exponent that a person would write, or 0 for none. Plain digits won't do if they'd
// end in zeros that aren't significant, and are hard to read below 0.0001.
internal fn Number.usual_exponent(self) -> Position {
  leading = @leading_place()
  if @place > 0 or leading < -4 { leading } else { 0 }
}

pub Number is Shown {
  fn text(self) -> Text {
    exponent = @usual_exponent()
    if exponent == 0 { @mantissa(0) } else { "{@mantissa(exponent)}e{exponent}" }
  }
}
