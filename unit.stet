// Units, the symbols that they're made of, and the factors between them.

import big { Integer }
import ./factor { Factor, Shift }
import ./number { Number, moving_multiplies, to_place }

// A unit such as kN/m², which prints as it was spelled. `==` tells µm from um.
pub type Unit { spelling: Text, terms: List<Term> }

pub Unit is Equal

pub Unit is Shown {
  fn text(self) -> Text { @spelling }
}

internal fn Unit.new(take spelling: Text, take terms: List<Term>) -> Unit {
  Unit { spelling, terms }
}

// The sign may be a symbol, or part of a listed word such as %RH.
internal fn Unit.has_percent_sign(self) -> Bool { @spelling.contains("%") }

// Returns the power of ten that takes a number from this unit to `target`, or none if they differ
// in more than their prefixes.
internal fn Unit.prefix_exponent_to(self, target: Unit) -> Int? {
  if @terms.size != target.terms.size { return none }
  var exponent = 0
  for at, term in @terms {
    other = target.terms[at]
    if term.base != other.base or term.power != other.power { return none }
    exponent += (term.prefix - other.prefix) * term.power
  }

  exponent
}

// Returns what a number in this unit is multiplied by to be in `target`, or none if their
// dimensions differ, or they're proportions of different dimensions.
internal fn Unit.factor_to(self, target: Unit) -> Factor? {
  claim if @needs_shift_to(target) { result is none }

  quotient = @terms + target.terms.map(term => term.inverse())
  if not is_dimensionless(quotient) { return none }

  // Taking mmol/mol to g/kg would need molar masses.
  if @proportion_dividend() is some(from)
      and target.proportion_dividend() is some(to)
      and not is_dimensionless([from, to.inverse()]) {
    return none
  }

  var numerator = Integer.from_int(1), denominator = Integer.from_int(1)
  for symbol in Symbol.all {
    power = net_power(quotient, :symbol(symbol))
    size = Integer.from_int(symbol.size).pow(power.abs())
    if power > 0 { numerator = numerator.mul(size) } else { denominator = denominator.mul(size) }
  }

  Factor.new(numerator, denominator, to_place(quotient.sum(term => term.exponent())))
}

// A proportion is one symbol divided by another of the same dimension. If the unit is one, returns
// the symbol that's divided, such as the mg of mg/kg or of kg⁻¹·mg.
fn Unit.proportion_dividend(self) -> Term? {
  [first, second] = @terms else return none
  if not is_dimensionless(@terms) { return none }

  // The terms of Hz/s⁻¹ are those of Hz·s, so only the spelling shows that it divides.
  if @spelling.contains("/") or second.power < 0 < first.power { return first }
  if first.power < 0 < second.power { second } else { none }
}

// Returns what takes a temperature to `target`, if one unit is °C alone and the other is K alone.
internal fn Unit.shift_to(self, target: Unit) -> Shift? {
  claim (result is not none) == @needs_shift_to(target)
  claim if result is some(shift) { @is_shifted_by(shift, target) }

  zero_celsius = Number.new(Integer.from_int(27_315), -2)
  if @is_celsius() {
    exponent = -(try target.kelvin_prefix())
    return Shift { exponent, offset: zero_celsius.with_point_moved(exponent) }
  }

  if not target.is_celsius() { return none }
  Shift { exponent: try @kelvin_prefix(), offset: zero_celsius.negated() }
}

// Whether one unit is °C alone and the other is K alone.
pub spec fn Unit.needs_shift_to(self, target: Unit) -> Bool {
  (@is_celsius() and target.kelvin_prefix() is not none)
    or (@kelvin_prefix() is not none and target.is_celsius())
}

// The place of one degree in a number that's in °C or K, such as 3 for mK.
pub spec fn Unit.degree_place(self) -> Int { -(@kelvin_prefix() else 0) }

// The temperature that an exact size in °C or K stands for, in kelvins times place_value(0).
pub spec fn Unit.kelvins(self, size: Int) -> Int {
  if @is_celsius() {
    return (size + 27_315 * number.place_value(-2)) * number.place_value(0)
  }

  size * number.place_value(-@degree_place())
}

// Whether `shift` keeps the size of a degree, and adds or takes away 27,315 hundredths of one.
pub spec fn Unit.is_shifted_by(self, shift: Shift, target: Unit) -> Bool {
  shift.exponent == target.degree_place() - @degree_place()
    and shift.offset.place == target.degree_place() - 2
    and shift.offset.coefficient.value() == if @is_celsius() { 27_315 } else { -27_315 }
}

pub proof fn shift_keeps_temperature(from: Unit, to: Unit, shift: Shift, before: Int, moved: Int) {
  require from.needs_shift_to(to), from.is_shifted_by(shift, to)
  require moved * number.place_value(0) == before * number.place_value(shift.exponent)
  claim to.kelvins(moved + shift.offset.exact()) == from.kelvins(before)

  moving_multiplies(27_315, shift.offset.place, -shift.exponent)
  moving_multiplies(1, shift.exponent, -shift.exponent)
}

fn Unit.is_celsius(self) -> Bool { @terms == [Term { base: :word(celsius) }] }

// Returns the prefix of a unit that's K alone, or none for any other.
fn Unit.kelvin_prefix(self) -> Prefix? {
  [term] = @terms else return none
  if term.base == :symbol(:kelvin) and term.power == 1 { term.prefix } else { none }
}

fn is_dimensionless(terms: [Term]) -> Bool {
  for dimension in 0..6 {
    if terms.sum(term => term.si_power(dimension)) != 0 { return false }
  }

  Set.of(terms.map(term => term.base))
    .all(base => base is :symbol(_) or net_power(terms, base) == 0)
}

fn net_power(terms: [Term], base: Base) -> Int {
  terms.sum(term => if term.base == base { term.power } else { 0 })
}

// One symbol of a unit. The power covers the prefix too, and is negated after a slash.
internal data Term { prefix: Prefix = 0, base: Base, power: Power = 1 }

internal fn Term.inverse(self) -> Term { Term { ..self, power: -@power } }

// Returns the power of ten in the term's size.
fn Term.exponent(self) -> Int {
  place = if @base is :symbol(symbol) { Int(symbol.place) } else { 0 }
  (@prefix + place) * @power
}

fn Term.si_power(self, dimension: Size) -> Int {
  require dimension < 6

  if @base is :symbol(symbol) { Int(symbol.si[dimension]) * @power } else { 0 }
}

// The power of ten that a prefix stands for.
internal type Prefix = Int where -15 <= it <= 12

internal type Power = Int where -9 <= it <= 9

// No factor takes a word to anything but itself.
internal type Base = symbol(Symbol) | word(Text)

// °C counts as a word, since no factor takes it to K.
const celsius = "°C"

// A symbol's exact size in SI units is `size` × 10^`place`. `si` is its powers of m, kg, s, A, K
// and mol.
internal table Symbol | spelling: Str | takes_prefix: Bool | size: Int     | place: i8 | si: [i8; 6] {
  meter               | "m"           | true               | 1             | 0         | [1, 0, 0, 0, 0, 0]
  gram                | "g"           | true               | 1             | -3        | [0, 1, 0, 0, 0, 0]
  second              | "s"           | true               | 1             | 0         | [0, 0, 1, 0, 0, 0]
  ampere              | "A"           | true               | 1             | 0         | [0, 0, 0, 1, 0, 0]
  kelvin              | "K"           | true               | 1             | 0         | [0, 0, 0, 0, 1, 0]
  mole                | "mol"         | true               | 1             | 0         | [0, 0, 0, 0, 0, 1]
  hertz               | "Hz"          | true               | 1             | 0         | [0, 0, -1, 0, 0, 0]
  newton              | "N"           | true               | 1             | 0         | [1, 1, -2, 0, 0, 0]
  pascal              | "Pa"          | true               | 1             | 0         | [-1, 1, -2, 0, 0, 0]
  joule               | "J"           | true               | 1             | 0         | [2, 1, -2, 0, 0, 0]
  watt                | "W"           | true               | 1             | 0         | [2, 1, -3, 0, 0, 0]
  volt                | "V"           | true               | 1             | 0         | [2, 1, -3, -1, 0, 0]
  ohm                 | "Ω"           | true               | 1             | 0         | [2, 1, -3, -2, 0, 0]
  farad               | "F"           | true               | 1             | 0         | [-2, -1, 4, 2, 0, 0]
  liter               | "L"           | true               | 1             | -3        | [3, 0, 0, 0, 0, 0]
  electronvolt        | "eV"          | true               | 1_602_176_634 | -28       | [2, 1, -2, 0, 0, 0]
  bar                 | "bar"         | true               | 1             | 5         | [-1, 1, -2, 0, 0, 0]
  inch                | "in"          | false              | 254           | -4        | [1, 0, 0, 0, 0, 0]
  foot                | "ft"          | false              | 3_048         | -4        | [1, 0, 0, 0, 0, 0]
  pound               | "lb"          | false              | 45_359_237    | -8        | [0, 1, 0, 0, 0, 0]
  minute              | "min"         | false              | 60            | 0         | [0, 0, 1, 0, 0, 0]
  hour                | "h"           | false              | 3_600         | 0         | [0, 0, 1, 0, 0, 0]
  percent             | "%"           | false              | 1             | -2        | [0, 0, 0, 0, 0, 0]
  ppm                 | "ppm"         | false              | 1             | -6        | [0, 0, 0, 0, 0, 0]
  ppb                 | "ppb"         | false              | 1             | -9        | [0, 0, 0, 0, 0, 0]
}

// The escapes are the micro sign and the Greek letter mu.
const prefixes: List<(Text, Prefix)> = [
  ("f", -15),
  ("p", -12),
  ("n", -9),
  ("\u{b5}", -6),
  ("\u{3bc}", -6),
  ("u", -6),
  ("m", -3),
  ("c", -2),
  ("d", -1),
  ("da", 1),
  ("h", 2),
  ("k", 3),
  ("M", 6),
  ("G", 9),
  ("T", 12),
]

// Returns what a symbol such as km stands for. None of the caller's `words` can redefine one.
internal fn look_up(spelling: Str, words: [Text]) -> Term? {
  for symbol in Symbol.all {
    start = spelling.strip_suffix(symbol.spelling) else continue
    if start.is_empty() { return Term { base: :symbol(symbol) } }
    if not symbol.takes_prefix { continue }
    for (letters, prefix) in prefixes {
      if start == letters { return Term { prefix, base: :symbol(symbol) } }
    }
  }

  if spelling != celsius and not words.any(word => word == spelling) { return none }
  Term { base: :word(spelling) }
}
