// Converts readings to other units.

import uncertainty {
  ConversionError, Notation, PercentOfZero, Precision, parse_unit, parse_with_units, rewrite,
}
import ../helpers { rewritten }

const words: List<Text> = ["NTU", "FNU"]

// Calls `rewritten` with this file's words, and with the options that it varies most first.
fn converted(
  text: Str,
  target: Str,
  precision: Precision = :as_written,
  notation: Notation = :plus_minus,
  rounding: Round = :half_even,
) -> Text {
  rewritten(text, notation, precision, rounding, target, words)
}

test "a power of ten only moves the point" {
  expect converted("125.11 ± 0.09 (stat) ± 0.06 (syst) GeV", "MeV")
    == "(1.2511 ± 0.0009 (stat) ± 0.0006 (syst))e5 MeV"
  expect converted("6.67430(15)e-11 m^3 kg^-1 s^-2", "cm³·g⁻¹·s⁻²", notation: :parentheses)
    == "6.67430(15)e-8 cm³·g⁻¹·s⁻²"
  expect converted("2.0 ± 0.1 kN/m²", "kPa") == "(2.0 ± 0.1) kPa"
  expect converted("<0.050 mg/L", "µg/L") == "<50 µg/L"
  expect converted("1.2 m", "mm") == "1.2e3 mm"
  expect converted("4700 Ω ± 5.0%", "kΩ", notation: :percent) == "(4.700 ± 5.0%) kΩ"
  expect converted("(0.0123 ± 2%) %", "ppm", notation: :percent) == "(123 ± 2%) ppm"
}

test "after a power of ten, the precision is in the new unit, and adds no digit" {
  expect converted("1234 ± 5 mm", "m", :decimals(2)) == "≈ (1.23 ± 0.01) m"
  expect converted("1234 ± 5 mm", "m", :decimals(6)) == "(1.234 ± 0.005) m"
  expect converted("<51 mm", "m", :decimals(2)) == "≈ <0.06 m"
  expect converted("0 mm", "m", each(Precision.value_digits(2), :margin_digits(2))) == "0.000 m"
  expect converted("4 ± 1 mm", "m", :decimals(1), :percent) fails PercentOfZero {}
}

test "sizes that cancel leave a power of ten" {
  expect converted("1.50 in", "in") == "1.50 in"
  expect converted("1.50 W·h", "h·kW") == "0.00150 h·kW"
  expect converted("1.50 min²", "h·ds") == "15.0 h·ds"
}

test "each SI symbol is what its definition says" {
  (symbol, definition) = each(
    ("Hz", "s⁻¹"),
    ("N", "kg·m/s²"),
    ("Pa", "N/m²"),
    ("J", "N·m"),
    ("W", "J/s"),
    ("V", "W/A"),
    ("Ω", "V/A"),
    ("F", "A·s/V"),
    ("L", "dm³"),
    ("mbar", "hPa"),
    ("%", "cm/m"),
    ("ppm", "mg/kg"),
    ("ppb", "nmol/mol"),
  )

  expect converted("1.0 {symbol}", definition) == "1.0 {definition}"
}

test "each other symbol has its defined size" {
  expect converted("1 in", "mm", :decimals(2)) == "25.40 mm"
  expect converted("1 ft", "in", :decimals(1)) == "12.0 in"
  expect converted("1 lb", "g", :decimals(6)) == "453.592370 g"
  expect converted("1 min", "s", :decimals(1)) == "60.0 s"
  expect converted("1 h", "min", :decimals(1)) == "60.0 min"
  expect converted("1 eV", "J", :value_digits(11)) == "1.6021766340e-19 J"
  expect converted("1 ft³", "L", :decimals(9)) == "28.316846592 L"
  expect converted("90 km/h", "m/s", :decimals(0)) == "25 m/s"
}

test "any other factor is applied exactly, and then the precision" {
  expect converted("1.250 ± 0.005 in", "mm", :decimals(3)) == "(31.750 ± 0.127) mm"
  expect converted("1.250 ± 0.005 in", "mm", :margin_digits(1)) == "≈ (31.8 ± 0.2) mm"
  expect converted("1.250 ± 0.005 in", "mm", :margin_digits(5), :parentheses)
    == "31.75000(12700) mm"
  expect converted("25.00 mm +0.20/-0.10", "in", :decimals(4)) == "≈ (0.9843 +0.0079/-0.0040) in"
  expect converted("2 mm", "in", :decimals(3)) == "≈ (0.079 ± 0.001) in"
  expect converted("2 in", "mm", :decimals(1)) == "50.8 mm"
  expect converted("1 in +0.1/0", "mm", :decimals(2)) == "(25.40 +2.54/-0.00) mm"
}

test "a converted limit goes outward" {
  expect converted("≥10 mm", "in", :value_digits(2)) == "≈ ≥0.39 in"
  expect converted("<10 mm", "in", :margin_digits(2)) == "≈ <0.40 in"
  expect converted(">-10 mm", "in", :value_digits(2)) == "≈ >-0.40 in"
  expect converted("≤1 in", "mm", :decimals(2)) == "≤25.40 mm"
}

test "a rule that fixes no last place fails" {
  (text, precision) = each(
    ("1.250 ± 0.005 in", Precision.as_written),
    ("<1 in", Precision.as_written),
    ("0.0 ± 0.1 in", Precision.value_digits(2)),
    ("2 in", Precision.margin_digits(2)),
    ("2 in", Precision.particle_data_group),
    ("2 ± 0.0 in", Precision.margin_digits(2)),
    ("0 in ± 5%", Precision.margin_digits(2)),
    ("<0.0 in", Precision.value_digits(2)),
    ("<0.0 in", Precision.particle_data_group),
  )

  expect converted(text, "mm", precision, each(Notation.all)) fails ConversionError.no_last_place
  expect converted(text, "mm", :decimals(1)) succeeds
}

test "a converted value is rounded once, however near it is to a tie" {
  expect converted("3 in", "ft", :decimals(1)) == "≈ (0.2 ± 0.1) ft"
  expect converted("3 in", "ft", :decimals(1), rounding: :half_up) == "≈ (0.3 ± 0.1) ft"
  expect converted("3.{"0".repeat(60)}1 in", "ft", :decimals(1)) == "≈ (0.3 ± 0.1) ft"
}

test "a value and a margin that never end may add up to a bound that does" {
  expect converted("4 in +8/-4", "ft", :decimals(2)) == "≈ (0.33 +0.67/-0.34) ft"
}

test "digits are counted in the exact number, and again after a carry" {
  expect converted("11.99 in", "ft", :value_digits(3)) == "≈ (0.999 ± 0.001) ft"
  expect converted("11.99 in", "ft", :value_digits(2)) == "≈ (1.0 ± 0.1) ft"
  expect converted("<11.99 in", "ft", :value_digits(3)) == "≈ <1.00 ft"
  expect converted("<3.936 in", "mm", :value_digits(3)) == "≈ <100 mm"
  expect converted("12 ± 4 in", "ft", :particle_data_group) == "≈ (1.00 ± 0.34) ft"
  expect converted("12 ± 4.259 in", "ft", :particle_data_group, :percent) == "≈ (1.00 ± 40%) ft"
  expect converted("12 ± 4.260 in", "ft", :particle_data_group, :percent) == "≈ (1.0 ± 40%) ft"
}

test "an exact conversion is still rounded if a number loses significant digits" {
  expect converted("1.00 in", "mm", :decimals(1)) == "25.4 mm"
  expect converted("1.000 in", "mm", :decimals(1)) == "≈ 25.4 mm"
  expect converted("<1.000 in", "mm", :decimals(1)) == "≈ <25.4 mm"
  expect converted(each("1 +1.000/-2 in", "1 +1/-2.000 in"), "mm", :decimals(1))
    == "≈ (25.4 +25.4/-50.8) mm"
  expect converted("0.000 in", "mm", :decimals(1)) == "0.0 mm"
}

test "a percentage keeps its digits, unless the value moves" {
  expect converted("1 in ± 5.0%", "mm", :decimals(3), :percent) == "(25.400 ± 5.0%) mm"
  expect converted("1 in ± 5.0%", "mm", :decimals(3)) == "(25.400 ± 1.270) mm"
  expect converted("1 in ± 5.0%", "mm", :decimals(0), :percent) == "≈ (25 ± 6.68%) mm"
  expect converted("1.250 ± 0.005 in", "mm", :margin_digits(3), :percent) == "(31.750 ± 0.4%) mm"
  expect converted("1 ± 0.1 mm", "in", :decimals(1), :percent) fails PercentOfZero {}
}

test "a conversion needs a unit of the same dimension" {
  expect converted("12.3 ± 0.4", "mm") fails ConversionError.no_unit
  expect converted("12.3 ± 0.4%", "ppm") fails ConversionError.no_unit
  expect converted("12.3 ± 0.4 (mm)", "mm") fails ConversionError.no_unit
  expect converted("<0.050 mg/L", "ppm") fails ConversionError.different_dimensions

  units = "m m² m⁻¹ g s A K mol % °C NTU NTU² FNU".words().list()
  for from in units {
    for to in units.filter(unit => unit != from) {
      if (from, to) is ("°C", "K") | ("K", "°C") { continue }
      expect converted("1 {from}", to, :decimals(2)) fails ConversionError.different_dimensions
    }
  }
}

test "a proportion of one quantity doesn't convert to a proportion of another" {
  (text, target) = each(("10 mmol/mol", "g/kg"), ("5 mg·kg⁻¹", "µL/L"), ("2 mm/m", "mL/L"))
  expect converted(text, target) fails ConversionError.different_dimensions
}

test "a proportion converts to one of the same quantity, and to and from ppm" {
  expect converted("5 mg/kg", "g/kg") == "0.005 g/kg"
  expect converted("5 mg/kg", "ppm") == "5 ppm"
  expect converted("5 ppm", "µL/L") == "5 µL/L"
  expect converted("5 cm³/m³", "mL/L") == "0.005 mL/L"
}

test "°C and words are carried through a conversion, and cancel only themselves" {
  expect converted("1.5 °C/m", "°C/cm") == "0.015 °C/cm"
  expect converted("1.5 NTU·FNU/L", "FNU·NTU/dL") == "0.15 FNU·NTU/dL"
  expect converted("0.15 NTU/NTU", "%") == "15 %"
  expect converted("0.15 NTU/FNU", "%") fails ConversionError.different_dimensions
}

test "a temperature in K is 273.15 more than in °C, with the same margins" {
  expect converted("20.0 ± 0.5 °C", "K") == "(293.15 ± 0.5) K"
  expect converted("20.0 ± 0.5 °C", "K", notation: :parentheses) == "293.15(50) K"
  expect converted("37.00 °C +0.20/-0.10 (probe)", "K") == "(310.15 +0.20/-0.10 (probe)) K"
  expect converted("≤-18 °C", "K") == "≤255.15 K"
}

test "a temperature ends at hundredths or finer, and fewer significant digits aren't rounding" {
  expect converted("273.1600(1) K", "°C", notation: :parentheses) == "0.0100(1) °C"
  expect converted("273.15 K", "°C") == "0.00 °C"
  expect converted("-273.150 °C", "K") == "0.000 K"
  expect converted("1e3 °C", "K") == "1273.15 K"
}

test "a prefix on K only moves the point" {
  expect converted("4222 ± 3 mK", "°C") == "(-268.928 ± 0.003) °C"
  expect converted("-196 °C", "mK") == "7.715e4 mK"
  expect converted("20.0 ± 0.5 °C", "kK") == "(0.29315 ± 0.0005) kK"
  expect converted("5.8 kK", "°C") == "5526.85 °C"
}

test "the precision applies to a temperature in the new unit, and adds no digit" {
  expect converted("20.0 ± 0.5 °C", "K", :margin_digits(1)) == "≈ (293.2 ± 0.6) K"
  expect converted("≤-18 °C", "K", :decimals(0)) == "≈ ≤256 K"
  expect converted(">77 K", "°C", :decimals(1)) == "≈ >-196.2 °C"
  expect converted("20 °C", "K", :decimals(4)) == "293.15 K"
  expect converted("20 °C", "K", :decimals(0)) == "≈ (293 ± 1) K"
  expect converted("0.05 °C", "K", :decimals(1)) == "≈ 273.2 K"
  expect converted("273.15 K", "°C", each(Precision.value_digits(2), :margin_digits(2)))
    == "0.00 °C"
}

test "a percentage of a temperature keeps its size in degrees" {
  expect converted("20.0 °C ± 5%", "K") == "(293.15 ± 1.0) K"
  expect converted("20.0 °C ± 5%", "K", notation: :percent) == "≈ (293.15 ± 0.35%) K"
  expect converted("-20 °C +10%/-5% (a) ± 1", "K") == "(253.15 +2.0/-1 (a) ± 1) K"
  expect converted("0 °C ± 5%", "K") == "(273.15 ± 0) K"
  expect converted("300 K ± 1%", "°C") == "(26.85 ± 3) °C"
  expect converted("273.15 K ± 1%", "°C") == "(0.00 ± 2.7315) °C"
  expect converted("273.15 K ± 1%", "°C", notation: :percent) fails PercentOfZero {}
}

test "nothing is checked against absolute zero" {
  expect converted("-300 °C", "K") == "-26.85 K"
  expect converted("<-1 K", "°C") == "<-274.15 °C"
}

test "only °C alone and K alone are shifted" {
  (one, other) = each(
    ("°C/min", "K/min"),
    ("°C", "m"),
    ("°C²", "K²"),
    ("°C⁻¹", "K⁻¹"),
    ("°C", "K²"),
    ("°C²", "K"),
    ("°C", "K·m/m"),
    ("°C·m/m", "K"),
    ("NTU", "K"),
  )

  expect converted("1.5 {one}", other) fails ConversionError.different_dimensions
  expect converted("1.5 {other}", one) fails ConversionError.different_dimensions
  expect converted("20 °C¹", "K^1") == "293.15 K^1"
  expect converted("20 °C ± 5%", "°C", notation: :percent) == "(20 ± 5%) °C"
  expect converted("20 K", "mK") == "2.0e4 mK"
}

test "a conversion that fails says why" {
  expect ConversionError.all.map(error => "{error}") == [
    "the reading has no unit to convert from",
    "the two units have different dimensions",
    "the factor isn't a power of ten, so the precision has to fix a last place, as :decimals does",
  ]
}

test "the longest numbers that are allowed can be converted to the most decimals" {
  text = "{"7".repeat(2_500)}.{"3".repeat(2_500)}e0 mm ± 1e-4999 ± {"9".repeat(5_000)}%"
  result = rewrite(parse_with_units(text), :plus_minus, :decimals(32_767), target: parse_unit("in"))
  expect result.reading.value()?.place == -32_767
  expect parse_with_units(result.text, max_digits: 50_000) == result.reading
}

test "the longest temperatures that are allowed can be converted" {
  (value, from, to) = each(("1e4999", "TK", "°C"), ("1e-4999", "°C", "fK"))
  reading = parse_with_units("{value} {from} ± 1e-4999 ± {"9".repeat(5_000)}%")
  result = rewrite(reading, each(Notation.all), target: parse_unit(to))
  expect parse_with_units(result.text, max_digits: 50_000) == result.reading
}

test "a unit may have any number of symbols, and take a number past max_digits" {
  reading = parse_with_units("1 m{" Tm^9 fm^-9".repeat(1_000)}")
  result = rewrite(reading, :plus_minus, :value_digits(3), target: parse_unit("in"))
  expect result.text == "(3.94 ± 0.01)e243001 in" and result.is_rounded
  expect parse_with_units(result.text, max_digits: 250_000) == result.reading
}
