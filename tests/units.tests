// Reads and writes texts that have units.

import uncertainty {
  Exponent, Limit, Measurement, Notation, ParseError, Problem, Reading, Relation, parse, parse_unit,
  parse_with_units, rewrite,
}
import ../helpers { rewritten, with_unit }
import ./model { Built, Rule }

// Checks that `text` says what `figures` does, in `unit`.
fn check_read(text: Str, figures: Str, unit: Str, words: [Text] = []) {
  expect parse_with_units(text, words) == with_unit(parse(figures), unit, words)
  expect parse(text) fails ParseError { .. }
}

test "a unit at the end covers everything, with or without a space" {
  figures = each(
    "5",
    "5.",
    "5e3",
    "5 × 10⁻³",
    "<0.05",
    "≥5e-2",
    "12.3 ± 0.4",
    "12.3(4)",
    "25 +0.2/-0.1",
    "25 +0.1/0",
    "(100 ± 5%)",
    "(1.23 ± 0.04)e-5",
    "1.23(4)e-5",
    "1.2e3 ± 4e1",
    "125.11 ± 0.09 (stat) ± 0.06 (syst)",
  )

  unit = each("mm", "eV", "mg/L", "min", "m^3 kg^-1 s^-2", "°C")
  check_read("{figures}{each("", " ", "\u{202f}")}{unit}", figures, unit)
}

test "a percent sign is the unit, unless it follows a margin in the open" {
  figures = each("(12.3 ± 0.4)", "12.3(4)", "<5", "5", "12.3 ± 0.4 (stat)", "(12.3 ± 3.3%) ")
  check_read("{figures}%", figures, "%")
  expect "{parse_with_units("(12.3 ± 0.4)%").bounds()}" == "[11.9, 12.7]"
  expect rewritten("(12.3 ± 0.4)%", :percent) == "≈ (12.3 ± 3.3%) %"

  percentage = parse_with_units("12.3 ± 0.4%")
  expect percentage.unit() is none
  expect "{percentage.bounds()}" == "[12.2508, 12.3492]"
}

test "a percent sign that may be the margin's or the start of a unit is refused" {
  unit = each("%/h", "%·h", "%²")
  expect parse_with_units("12.3 ± 0.4 {unit}") fails ParseError { .. }
  check_read("(12.3 ± 0.4) {unit}", "12.3 ± 0.4", unit)
}

test "a percentage margin can't be followed directly by the unit" {
  text = each("0.5 ± 0.1 % K⁻¹", "100 ± 5% Ω", "100 +80/-20% nF", "100 +80%/-0 nF")
  expect parse_with_units(text) fails ParseError { problem: :percent_before_unit, .. }
}

test "a slash or a dot between a percentage and the unit gets the same message as a space" {
  text = each("0.5 ± 0.1 %/K", "0.5 ± 0.1 %·K⁻¹")
  expect parse_with_units(text) fails ParseError { problem: :percent_before_unit, .. }
}

test "a dot between a percentage and a power of ten is a times sign" {
  expect "{parse_with_units("100 ± 5%·10^3").bounds()}" == "[9.5e4, 1.05e5]"
}

test "no spacing, joint, unit or earlier margin lets the unit follow a percentage" {
  figures = each("100 ± 5", "4.7e3 ± 10", "100 +80% -20", "100(2) ± 5", "100 ± 1% (a) ± 5")
  unit = each("mm", "eV", "mg/L", "min", "m^3 kg^-1 s^-2", "°C", "%", "NTU")
  start = "{figures}{each("", " ")}%{each("", " ", "\u{202f}", "/", " / ", "·", "\u{a0}· ")}"
  expect parse_with_units(start + unit, ["NTU"]) fails ParseError {
    problem: :percent_before_unit,
    offset: start.size,
  }
}

test "a label or a parenthesis settles whose the percent sign is" {
  reading = parse_with_units(each("100 Ω ± 5%", "(100 ± 5%) Ω", "100 ± 5% (tol) Ω"))
  expect reading.unit() == parse_unit("Ω")
  expect "{reading.bounds()}" == "[95, 105]"

  drift = parse_with_units("(0.5 ± 0.1) % K⁻¹")
  expect drift.unit() == parse_unit("% K⁻¹")
  expect "{drift.bounds()}" == "[0.4, 0.6]"
  check_read("(0.5 ± 0.1%) K⁻¹", "0.5 ± 0.1%", "K⁻¹")
}

test "the unit may follow an exponent or a plain margin that comes after a percentage" {
  figures = each("4.7 ± 10% × 10³", "4.7 ± 10%e3", "100 ± 5% ± 2")
  check_read("{figures} Ω", figures, "Ω")
}

test "a label stays a label" {
  expect parse_with_units("5 ± 2 (mm)") == parse("5 ± 2 (mm)")
  check_read("5 ± 2 (mm) kg", "5 ± 2 (mm)", "kg")
}

test "a word is refused unless the caller lists it" {
  expect parse_with_units("4.1 ± 0.2 NTU") fails ParseError { problem: :unknown_unit, offset: 11 }
  expect rewritten("4.1 ± 0.2 NTU", words: ["NTU"]) == "(4.1 ± 0.2) NTU"
  check_read("45 ± 2%V", "45 ± 2", "%V", ["%V"])
}

test "a listed word doesn't hide an exponent" {
  words: List<Text> = ["e", "E", "x", "e3", "x10"]
  text = each("5e3", "5e-3", "5 E +3", "5 x 10^3", "5x10³", "(5 ± 1)e-3")
  expect parse_with_units(text, words) == parse(text)
  check_read("{text} e", text, "e", words)
}

test "a limit in words isn't taken for a measurement" {
  expect parse_with_units("5 mm max") fails ParseError { problem: :unknown_unit, offset: 5 }
  expect parse_with_units("5 mm min") fails ParseError { problem: :ambiguous_min, offset: 5 }
}

test "a unit doesn't settle whether an exponent is shared, or let a limit have a margin" {
  expect parse_with_units("12.3 ± 0.4e3 mm") fails ParseError { problem: :ambiguous_exponent, .. }
  expect parse_with_units(each("<5 mm ± 1", "<5 ± 1 mm")) fails ParseError {
    problem: :margin_on_limit,
    ..,
  }
}

test "the parentheses in front of a unit don't settle whether an exponent is shared" {
  text = each(
    "(1.60 ± 0.02 × 10⁻¹⁹) J",
    "(1.60 ± 0.02 × 10⁻¹⁹ J)",
    "(6.02 ± 0.01 × 10²³) mol⁻¹",
    "(1.2 g ± 3e-4 g)",
    "(5 +0.2/-0.1e3) m",
  )

  expect parse_with_units(text) fails ParseError { problem: :ambiguous_exponent, .. }
}

test "an exponent after the parentheses, or on the value too, has one meaning" {
  text = each("(1.60 ± 0.02) × 10⁻¹⁹ J", "(1.60e-19 ± 2e-21) J", "(1.60 × 10⁻¹⁹ ± 0.02 × 10⁻¹⁹) J")
  expect "{parse_with_units(text).bounds()}" == "[1.58e-19, 1.62e-19]"
}

test "a unit anywhere else is refused" {
  text = each(
    "5 ± 1 mm (a)",
    "5 ± 1 mm ± 2 mm",
    "5 +2 mm/-1 mm",
    "5(1) mm ± 2",
    "(5 ± 1 mm)",
    "5 (mm)",
    "mm 5",
    "5 mm × 10³",
    "<5 mm e3",
  )
  expect parse_with_units(text) fails ParseError { .. }
}

test "a unit after the value covers margins that have none" {
  check_read("25 mm +0.2/-0.1", "25 +0.2/-0.1", "mm")
  check_read("25mm-0.1+0.2", "25 +0.2/-0.1", "mm")
  check_read("25 mm 0/-0.1", "25 0/-0.1", "mm")
  check_read("100 Ω ± 5%", "100 ± 5%", "Ω")
  check_read("12.3% ± 0.4", "12.3 ± 0.4", "%")
  check_read("12.3 m s^-2 (4)(a) ± 1", "12.3(4)(a) ± 1", "m s^-2")
}

test "a margin's own unit is converted exactly" {
  mass = "100.02147 g ± 0.35 mg"
  check_read(mass, "100.02147 ± 0.00035", "g")
  expect "{parse_with_units(mass).bounds()}" == "[100.02112, 100.02182]"
  expect rewritten(mass, :parentheses) == "100.02147(35) g"

  check_read("25 mm +20/-10 µm", "25 +0.020/-0.010", "mm")
  check_read("9 V ± 2 mV (a) ± 1% (b) ± 3 V", "9 ± 0.002 (a) ± 1% (b) ± 3", "V")
  check_read("5 m² ± 2 cm^2", "5 ± 0.0002", "m²")
  check_read("5 m/s ± 2 mm·s⁻¹", "5 ± 0.002", "m/s")
  check_read("5 mg/L ± 2 µg/dL", "5 ± 0.02", "mg/L")
  check_read("5eV±2meV", "5 ± 0.002", "eV")
}

test "a margin's unit can't take it past max_digits" {
  expect parse_with_units("1 m ± 1 mm", max_digits: 4) succeeds
  expect parse_with_units("1 m ± 1 mm", max_digits: 3) fails ParseError {
    problem: :too_many_digits(3),
    offset: 9,
  }
}

test "a margin's unit may only differ in its prefixes" {
  text = each(
    "1 in ± 0.1 mm",
    "10 V ± 2 ppm",
    "1 L ± 2 cm³",
    "1 m² ± 2 mm",
    "1 m/s ± 2 mm",
    "1 m ± 2 m/s",
    "1 h ± 2 min",
  )
  expect parse_with_units(text) fails ParseError { problem: :different_margin_unit, .. }
}

test "every margin that isn't a percentage has a unit, or none does" {
  text = each("1.2 g ± 0.3 ± 4 mg", "1.2 g ± 3 mg ± 4", "1.2 g ± 3 mg ± 1% ± 4", "1.2 g (3) ± 4 mg")
  expect parse_with_units(text) fails ParseError { problem: :mixed_units, .. }
}

test "a unit can't be both after the value and at the end" {
  text =
    each("(5 mm ± 1) mm", "5 mm ± 1% mm", "5 mm ± 1 (a) mm", "5.0 mm (1) µm", "5 mm ± 1 mm (a) s")
  expect parse_with_units(text) fails ParseError { .. }
}

test "a percentage of a value in percent could mean either" {
  text = each("12.3% ± 0.4%", "12.3 % +0.2/-0.1 %", "(12.3% ± 1 ± 0.4% (a))", "12.3%¹ ± 0.4%")
  expect parse_with_units(text) fails ParseError { problem: :ambiguous_percent, .. }

  unit = each("%/h", "% h", "%²")
  check_read("12.3 {unit} ± 0.4 {unit}", "12.3 ± 0.4", unit)
  check_read("(12.3 +0.4%/-0.1%) {unit}", "12.3 +0.4%/-0.1%", unit)
  expect parse_with_units("12.3 {unit} +0.4%/-0.1%") fails ParseError {
    problem: :ambiguous_percent,
    ..,
  }
}

test "so could a percentage after any unit that holds a percent sign" {
  text = each("45 %RH ± 2%", "45 %RH +2/-1% (cal)", "12.3 %/h ± 0.4 %", "0.5 % K⁻¹ ± 0.1 %")
  expect parse_with_units(text, ["%RH"]) fails ParseError { problem: :ambiguous_percent, .. }
}

test "a wide percent sign in a listed word isn't taken for one" {
  expect "{parse_with_units("45 ％RH ± 2%", ["％RH"]).bounds()}" == "[44.1, 45.9]"
}

table Symbol     | spelling: Str | has_percent_sign: Bool {
  kelvin         | "K"           | false
  ppm            | "ppm"         | false
  turbidity      | "NTU"         | false
  percent        | "%"           | true
  percent_square | "%²"          | true
  humidity       | "%RH"         | true
  weight         | "wt%"         | true
  volume         | "v%v"         | true
}

table Joint | spelling: Str {
  space     | " "
  dot       | "·"
  slash     | " / "
}

table Form          | spelling: Str     | is_percent: Bool {
  plain             | " ± 2"            | false
  lopsided          | " +2/-1"          | false
  percent           | "±2%"             | true
  spaced            | " +/- 2\u{202f}%" | true
  sign_at_the_end   | " +2/-1%"         | true
  sign_on_each_side | " +2 % / -1 %"    | true
  sign_at_the_start | " +2%/0"          | true
}

test "a unit means the same after the value as at the end, unless a percentage has two meanings" (
  first: Symbol,
  second: (Joint, Symbol)?,
  margins: List<(Form, Bool)>,
) {
  words: List<Text> = ["NTU", "%RH", "wt%", "v%v"]
  var unit: Text = first.spelling, has_sign = first.has_percent_sign
  if second is some((joint, symbol)) {
    unit.add(joint.spelling + symbol.spelling)
    if symbol.has_percent_sign { has_sign = true }
  }

  var written = "", has_percentage = false
  for (form, has_label) in margins.first_items(3) {
    written.add(form.spelling + if has_label { " (cal)" } else { "" })
    if form.is_percent { has_percentage = true }
    check_read("(45{written}) {unit}", "45{written}", unit, words)
    for text in ["45 {unit}{written}", "(45{unit}{written})"] {
      if has_sign and has_percentage {
        expect parse_with_units(text, words) fails ParseError { problem: :ambiguous_percent, .. }
      } else {
        check_read(text, "45{written}", unit, words)
      }
    }
  }
}

test "either meaning of a margin on a humidity can be written" {
  (text, bounds) = each(
    ("45 %RH ± 2 %RH", "[43, 47]"),
    ("(45 ± 2) %RH", "[43, 47]"),
    ("(45 ± 2%) %RH", "[44.1, 45.9]"),
  )

  expect "{parse_with_units(text, ["%RH"]).bounds()}" == bounds
}

test "an exponent is shared as it is without a unit, but can't come straight after one" {
  check_read("(5 m ± 2 mm)e3", "(5 ± 0.002)e3", "m")
  check_read("4.7 Ω ± 10% × 10³", "4.7e3 ± 10%", "Ω")
  check_read("1.2e0 g ± 3e-1 mg", "1.2 ± 0.0003", "g")
  expect parse_with_units("1.2 g ± 3e-4 g") fails ParseError { problem: :ambiguous_exponent, .. }
  text = each("5 mm ± 1 mm × 10³", "5 mm·10³", "5 mm e3")
  expect parse_with_units(text) fails ParseError { problem: :unexpected_text, .. }
}

test "an exponent is shared if anything stands between it and the latest unit" {
  (text, bounds, unit) = each(
    ("5 mm ± 1 mm (a) × 10³", "[4e3, 6e3]", "mm"),
    ("5 mm (1) × 10³", "[4e3, 6e3]", "mm"),
    ("5 m ± 2 mm ± 1% × 10³", "[4948, 5052]", "m"),
  )

  reading = parse_with_units(text)
  expect "{reading.bounds()}" == bounds and reading.unit() == parse_unit(unit)
}

test "a space can't follow the sign of a unit's power" {
  expect parse_with_units("5 m⁻ ²") fails ParseError { problem: :bad_power, offset: 3 }
}

test "which of two faults is reported" {
  (text, problem, offset) = each(
    ("(5 ± 1e1", Problem.ambiguous_exponent, 7),
    ("5 ± 1%/foo", Problem.unknown_unit, 8),
    ("45 %RH ± 2 mm ± 2%", Problem.different_margin_unit, 12),
    ("45 %RH ± 2% ± 2 mm", Problem.ambiguous_percent, 12),
  )

  expect parse_with_units(text, ["%RH"]) fails ParseError { problem, offset }
}

test "each refusal of a unit says where and why" {
  (text, message) = each(
    ("5 mm max", "at byte 5: expected a unit's symbol, such as mm, or one of the listed words"),
    ("5 m^10", "at byte 3: expected a power from -9 to 9, as in m^-2 or m⁻²"),
    (
      "5 W/m K",
      "at byte 6: only one symbol may follow a unit's slash, so use powers, as in W·m⁻¹·K⁻¹",
    ),
    ("5 mm min", "at byte 5: write ≥5 mm if min is a limit, or 5 mm·min if it's minutes"),
    (
      "5% +-1%",
      "at byte 7: write (12.3 ± 0.4) % if this sign is the unit, or (12.3 ± 0.4%) % if it isn't",
    ),
    ("5 g +-1 +-2 g", "at byte 12: every margin that isn't a percentage must have a unit, or none"),
    ("5 g +-1 lb", "at byte 8: a margin's unit may only differ from the value's in its prefixes"),
    (
      "5 +-1% g",
      "at byte 7: write (0.5 ± 0.1%) K⁻¹ if the margin is a percentage, or (0.5 ± 0.1) % K⁻¹ if it isn't",
    ),
  )

  expect ("{parse_with_units(text)}" catch e { "{e}" }) == message
}

test "the unit is written once, at the end, outside any margins" {
  expect rewritten("100Ω ± 5%", :percent) == "(100 ± 5%) Ω"
  expect rewritten("4.7e3 Ω ± 10%", :percent) == "(4.7e3 ± 10%) Ω"
  expect rewritten("12.3(4)um") == "(12.3 ± 0.4) um"
  expect rewritten("12.3(4)mm", :lopsided) == "(12.3 +0.4/-0.4) mm"
  expect rewritten("25.0 +0.2/-0.1 mm", :parentheses) == "25.0(+2/-1) mm"
  expect rewritten("1.23(4)e-5 kg") == "(1.23 ± 0.04)e-5 kg"
  expect rewritten("5eV") == "5 eV"
  expect rewritten("<0.05mg/L") == "<0.05 mg/L"
  expect "{parse_with_units("100 Ω ± 5%")}" == "(100 ± 5%) Ω"
}

test "a unit changes no number in a rewrite, and reads back" (
  built: Built,
  relation: Relation?,
  notation: Notation,
  rule: Rule,
  style: Exponent,
) {
  original: Reading = match relation {
    some(side) =>
      :limit(Limit { relation: side, threshold: built.value.figure().number(built.exponent) })
    none => built.model().reading()
  }

  plain = rewrite(original, notation, rule.precision(), exponent: style) catch _ { return }

  // Each of these starts like something else that can follow a number.
  words: List<Text> = ["e", "E", "x", "%RH"]
  for unit in ["eV", "%", "%/h", "% h", "min", "e", "E^-1", "x²", "e e", "%RH"] {
    result = rewrite(with_unit(original, unit, words), notation, rule.precision(), exponent: style)
    expect result.reading == with_unit(plain.reading, unit, words)
    expect result.is_rounded == plain.is_rounded
    expect parse_with_units(result.text, words) == result.reading
  }
}
