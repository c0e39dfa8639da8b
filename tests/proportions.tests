// A proportion's dimensions cancel, so they can't show that mmol/mol and g/kg measure different
// things. These tests convert between proportions of every pair of quantities.

import uncertainty { ConversionError, parse_unit, parse_with_units, rewrite }

const words: List<Text> = ["NTU", "FNU"]

// Two units of each quantity, and what stands for dividing by the second without a slash.
table Quantity | top: Str | bottom: Str | inverse: Str? {
  length       | "mm"     | "ft"        | "ft⁻¹"
  area         | "cm²"    | "m^2"       | "m^-2"
  volume       | "mL"     | "m³"        | "m⁻³"
  mass         | "mg"     | "lb"        | "lb⁻¹"
  time         | "min"    | "h"         | "h⁻¹"
  frequency    | "mHz"    | "s⁻¹"       | none
  wavenumber   | "cm⁻¹"   | "m⁻¹"       | none
  current      | "µA"     | "A"         | "A⁻¹"
  kelvins      | "mK"     | "K"         | "K⁻¹"
  celsius      | "°C"     | "°C"        | "°C⁻¹"
  amount       | "mmol"   | "mol"       | "mol⁻¹"
  pressure     | "Pa"     | "bar"       | "bar⁻¹"
  energy       | "eV"     | "J"         | "J⁻¹"
  voltage      | "mV"     | "V"         | "V⁻¹"
  share        | "ppm"    | "%"         | "%⁻¹"
  one_word     | "NTU"    | "NTU"       | "NTU⁻¹"
  other_word   | "FNU"    | "FNU"       | "FNU⁻¹"
}

fn Quantity.proportions(self) -> List<Text> {
  var proportions: List<Text> = ["{@top}/{@bottom}", "{@bottom} / {@top}"]
  if @inverse is some(inverse) { proportions.extend(["{@top} {inverse}", "{inverse}·{@top}"]) }
  proportions
}

fn converts(from: Str, to: Str) -> Bool {
  reading = parse_with_units("(5 ± 1) {from}", words)
  target = parse_unit(to, words)
  _ = rewrite(reading, :plus_minus, :value_digits(3), target: target) catch ConversionError(e) {
    expect e == :different_dimensions
    return false
  }

  true
}

test "two proportions convert exactly when they're of the same quantity, however they're spelled" {
  one = each(Quantity.all)
  other = each(Quantity.all)
  for from in one.proportions() {
    for to in other.proportions() { expect converts(from, to) == (one == other) }
  }
}

test "any other unit with no dimension converts to and from every proportion" {
  unit = each("%", "ppm", "ppb", "m^0", "Hz·s", "Hz⁻¹·s⁻¹", "%·%", "N·m/J", "%·g/kg")
  for proportion in each(Quantity.all).proportions() {
    expect converts(unit, proportion) and converts(proportion, unit)
  }
}

test "a quotient of two different quantities isn't a proportion" {
  (from, to) = each(("mg/L", "kg/m³"), ("J/s", "V²/Ω"), ("N/m", "J/m²"))
  expect converts(from, to)
}
