// Tries the package as its users see it, on generated texts. What each text means is worked out
// here in plain integers, with none of the package's arithmetic.

import uncertainty { Exponent, Notation, Number, Precision, Reading, parse, parse_number, rewrite }

type Decimals = Int where 0 <= it <= 4
type Count = u16 where 1 <= it <= 5

// An unsigned number as it's written.
data Numeral { digits: u16, decimals: Decimals }

data Side { is_negative: Bool, numeral: Numeral }

type Form = last_digits(u8) | symmetric(Numeral, Bool) | lopsided(Side, Side, Bool)

data Sample { value: Side, margins: List<(Form, Bool)>, exponent: i8 } where margins.size <= 4

type Rule = keep | decimals(i8) | value_digits(Count) | margin_digits(Count) | particle_data_group

fn Rule.precision(self) -> Precision {
  match self {
    :keep => :as_written
    :decimals(count) => :decimals(count)
    :value_digits(count) => :value_digits(count)
    :margin_digits(count) => :margin_digits(count)
    :particle_data_group => :particle_data_group
  }
}

fn Numeral.spelled(self) -> Text {
  one = Int(10).pow(@decimals)
  if @decimals == 0 { return "{@digits}" }
  "{Int(@digits) / one}.{(Int(@digits) % one).zero_pad(@decimals)}"
}

fn Side.spelled(self) -> Text { "{if @is_negative { "-" } else { "+" }}{@numeral.spelled()}" }

// Last digits come first, as the notation requires.
fn Sample.spelled(self) -> Text {
  var text = @value.spelled()
  for at, (form, has_label) in @margins.sorted_by(((form, _)) => form is not :last_digits(_)) {
    text.add(match form {
      :last_digits(digits) => "({digits})"
      :symmetric(size, is_percent) => " ± {size.spelled()}{percent_sign(is_percent)}"
      :lopsided(one, other, is_percent) =>
        " {one.spelled()}/{other.spelled()}{percent_sign(is_percent)}"
    })

    if has_label { text.add(" (source {at})") }
  }

  if @margins.is_empty() { "{text}e{@exponent}" } else { "({text})e{@exponent}" }
}

fn percent_sign(is_percent: Bool) -> Str {
  if is_percent { "%" } else { "" }
}

// The model counts in units of 1e-10, which is fine enough for any percentage of any value.
fn Numeral.units(self) -> Int { Int(@digits) * Int(10).pow(10 - @decimals) }

fn Side.units(self) -> Int {
  if @is_negative { -@numeral.units() } else { @numeral.units() }
}

fn Sample.offset(self, units: Int, is_percent: Bool) -> Int {
  if is_percent {
    Int(i128(units) * @value.numeral.units() / 1_000_000_000_000)
  } else {
    units
  }
}

fn Sample.bounds(self) -> (Number, Number) {
  var lowest = @value.units(), highest = @value.units()
  for (form, _) in @margins {
    (one, other, is_percent) = match form {
      :last_digits(digits) => {
        size = Numeral { digits, decimals: @value.numeral.decimals }.units()
        (size, -size, false)
      }
      :symmetric(size, is_percent) => (size.units(), -size.units(), is_percent)
      :lopsided(one, other, is_percent) => (one.units(), other.units(), is_percent)
    }

    lowest += @offset(min(one, other), is_percent)
    highest += @offset(max(one, other), is_percent)
  }

  scale = Int(@exponent) - 10
  (parse_number("{lowest}e{scale}"), parse_number("{highest}e{scale}"))
}

fn has_bounds(reading: Reading, bounds: (Number, Number)) -> Bool {
  reading.bounds().lower?.value.compare(bounds.0) == 0
    and reading.bounds().upper?.value.compare(bounds.1) == 0
}

test "a text has the digits and bounds that the model gives it" (sample: Sample) {
  reading = parse(sample.spelled())
  value = reading.value() else panic("it's a measurement")
  expect value.coefficient.magnitude.to_u64() == u64(sample.value.numeral.digits)
  expect value.place == Int(sample.exponent) - sample.value.numeral.decimals
  expect has_bounds(reading, sample.bounds())
  expect parse("{reading}") == reading
}

test "a rewrite's text reads back, and contains the model's bounds" (
  sample: Sample,
  rule: Rule,
  rounding: Round,
  exponent: Exponent,
) {
  original = parse(sample.spelled())
  for notation in Notation.all {
    result = rewrite(original, notation, rule.precision(), rounding, exponent) catch _ {
      expect notation == :percent
      expect rewrite(original, :plus_minus, rule.precision(), rounding).reading.value()?.is_zero()
        == true
      continue
    }

    again = parse(result.text)
    (lowest, highest) = sample.bounds()
    expect again == result.reading
    expect again.bounds().has(lowest) and again.bounds().has(highest)
    expect result.is_rounded
      or (has_bounds(again, sample.bounds()) and again.value() == original.value())
  }
}

test "a rewrite that needs no rounding does none" (sample: Sample, exponent: Exponent) {
  for notation in [Notation.parentheses, :plus_minus, :lopsided] {
    expect not rewrite(parse(sample.spelled()), notation, exponent: exponent).is_rounded
  }
}

test "a rounded margin has the digits that were asked for, and is no wider than it must be" (
  value: Side,
  size: Numeral,
  count: Count,
  rounding: Round,
) {
  original = parse("{value.spelled()} ± {size.spelled()}")
  result = rewrite(original, :plus_minus, :margin_digits(count), rounding)
  :measured(measurement) = result.reading else panic("it's a measurement")
  margin = measurement.margins[0].upper
  expect margin.significant_digits() <= count
  if margin.is_zero() { return }

  narrower = margin.subtract(parse_number("1e{margin.place}"))
  bounds = parse("({measurement.value} ± {narrower})").bounds()
  expect not bounds.has(parse_number("{value.units() - size.units()}e-10"))
    or not bounds.has(parse_number("{value.units() + size.units()}e-10"))
}

test "a value has no more digits than were asked for" (
  sample: Sample,
  count: Count,
  rounding: Round,
) {
  for notation in Notation.all {
    result = rewrite(parse(sample.spelled()), notation, :value_digits(count), rounding) catch _ {
      continue
    }

    expect (result.reading.value()?.significant_digits() else panic("it's a measurement")) <= count
  }
}

test "a limit reads back as the same kind of limit" (
  threshold: Side,
  rule: Rule,
  notation: Notation,
  rounding: Round,
  exponent: Exponent,
) {
  for sign in ["<", "≤", ">", "≥"] {
    original = parse("{sign}{threshold.spelled()}")
    result = rewrite(original, notation, rule.precision(), rounding, exponent)
    expect result.text.starts_with(sign)
    expect parse(result.text) == result.reading
    expect result.is_rounded == (result.reading != original)
  }
}

table Token | spelling: Str {
  one       | "1"
  zero      | "0"
  fraction  | ".50"
  space     | " "
  open      | "("
  close     | ")"
  plus      | "+"
  minus     | "-"
  slash     | "/"
  symmetric | " ± 2"
  lopsided  | "+2/-1"
  digits    | "(3)"
  percent   | "%"
  label     | "(a)"
  exponent  | "e-2"
  limit     | "<"
}

test "any jumble is refused, or survives a rewrite" (before: Token?, tokens: List<Token>) {
  var text = "{before?.spelling else ""}7"
  for token in tokens.first_items(8) {
    text.add(token.spelling)
    reading = parse(text) catch _ { continue }
    if reading is :measured(measurement) {
      expect text.count("<") == measurement.margins.sum(margin => margin.label?.count("<") else 0)
    } else {
      expect text.starts_with("<")
    }

    for notation in Notation.all {
      result = rewrite(reading, notation)
      expect parse(result.text) == result.reading
    }
  }
}
