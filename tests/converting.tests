// Converts readings to other units.

import uncertainty {
  ConversionError, Notation, PercentOfZero, Precision, parse_unit, parse_with_units, rewrite,
}

const words: List<Text> = ["NTU", "FNU"]

// Returns the new text, after "≈ " if it was rounded.
fn converted(
  text: Str,
  target: Str,
  precision: Precision = :as_written,
  notation: Notation = :plus_minus,
  rounding: Round = :half_even,
) -> Text {
  unit = parse_unit(target, words)
  result = rewrite(parse_with_units(text, words), notation, precision, rounding, target: unit)
  expect parse_with_units(result.text, words) == result.reading
  if result.is_rounded { "≈ {result.text}" } else { result.text }
}

test "a power of ten only moves the point" {
  expect converted("125.11 ± 0.09 (stat) ± 0.06 (syst) GeV", "MeV")
    == "(1.2511 ± 0.0009 (stat) ± 0.0006 (syst))e5 MeV"
  expect converted("6.67430(15)e-11 m^3 kg^-1 s^-2", "cm³·g⁻¹·s⁻²", notation: :parentheses)
    == "6.67430(15)e-8 cm³·g⁻¹·s⁻²"
  expect converted("2.0 ± 0.1 kN/m²", "kPa") == "(2.0 ± 0.1) kPa"
  expect converted("<0.050 mg/L", "µg/L") == "<50 µg/L"
  expect converted("1.2 m", "mm") == "1.2e3 mm"
  expect converted("4700 Ω ± 5.0%", "kΩ", notation: :percent) == "(4.700 ± 5.0%) kΩ"
  expect converted("(0.0123 ± 2%) %", "ppm", notation: :percent) == "(123 ± 2%) ppm"
}

test "after a power of ten, the precision is in the new unit, and adds no digit" {
  expect converted("1234 ± 5 mm", "m", :decimals(2)) == "≈ (1.23 ± 0.01) m"
  expect converted("1234 ± 5 mm", "m", :decimals(6)) == "(1.234 ± 0.005) m"
  expect converted("<51 mm", "m", :decimals(2)) == "≈ <0.06 m"
  expect converted("0 mm", "m", each(Precision.value_digits(2), :margin_digits(2))) == "0.000 m"
  expect converted("4 ± 1 mm", "m", :decimals(1), :percent) fails PercentOfZero {}
}

test "sizes that cancel leave a power of ten" {
  expect converted("1.50 in", "in") == "1.50 in"
  expect converted("1.50 W·h", "h·kW") == "0.00150 h·kW"
  expect converted("1.50 min²", "h·ds") == "15.0 h·ds"
}

test "each SI symbol is what its definition says" {
  (symbol, definition) = each(
    ("Hz", "s⁻¹"),
    ("N", "kg·m/s²"),
    ("Pa", "N/m²"),
    ("J", "N·m"),
    ("W", "J/s"),
    ("V", "W/A"),
    ("Ω", "V/A"),
    ("F", "A·s/V"),
    ("L", "dm³"),
    ("mbar", "hPa"),
    ("%", "cm/m"),
    ("ppm", "mg/kg"),
    ("ppb", "nmol/mol"),
  )

  expect converted("1.0 {symbol}", definition) == "1.0 {definition}"
}

test "a conversion needs a unit of the same dimension" {
  expect converted("12.3 ± 0.4", "mm") fails ConversionError.no_unit
  expect converted("12.3 ± 0.4%", "ppm") fails ConversionError.no_unit
  expect converted("12.3 ± 0.4 (mm)", "mm") fails ConversionError.no_unit
  expect converted("<0.050 mg/L", "ppm") fails ConversionError.different_dimensions
  expect converted("20.0 °C", "K") fails ConversionError.different_dimensions

  units = "m m² m⁻¹ g s A K mol % °C NTU NTU² FNU".words().list()
  for from in units {
    for to in units.filter(unit => unit != from) {
      expect converted("1 {from}", to, :decimals(2)) fails ConversionError.different_dimensions
    }
  }
}

test "°C and words are carried through a conversion, and cancel only themselves" {
  expect converted("1.5 °C/m", "°C/cm") == "0.015 °C/cm"
  expect converted("1.5 NTU·FNU/L", "FNU·NTU/dL") == "0.15 FNU·NTU/dL"
  expect converted("0.15 NTU/NTU", "%") == "15 %"
  expect converted("0.15 NTU/FNU", "%") fails ConversionError.different_dimensions
}

test "a conversion that fails says why" {
  expect ConversionError.all.map(error => "{error}") == [
    "the reading has no unit to convert from",
    "the two units have different dimensions",
    "the factor isn't a power of ten, so the precision has to fix a last place, as :decimals does",
  ]
}
