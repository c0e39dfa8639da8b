// Tries the package as its users see it, on generated texts. Each is spelled out here beside a
// model of what it means.

import uncertainty { Exponent, Label, Notation, ParseError, Reading, parse, rewrite }
import ../helpers { measurement_of, raised }
import ./checks { check_rewrite }
import ./model { Count, Doubt, Figure, Model, Rule, has_bounds }

type Decimals = Int where 0 <= it <= 4
type Power = Int where -3 <= it <= 3

// An unsigned number as it's written.
data Numeral { digits: u16, decimals: Decimals }

data Side { is_negative: Bool, numeral: Numeral }

// A margin. A power is only written if the sample's numbers have their own exponents.
type Form =
  | in_parentheses(Numeral)
  | lopsided_in_parentheses(Side, Side)
  | symmetric(Numeral, Power?, Percent)
  | lopsided(Side, Power?, Side, Power?, Percent)

type Percent = no | at_the_end | on_each_side

// One exponent after the whole text, which is grouped only if it must be or always, or one on each
// number. The value's is given here.
type Exponents = trailing(i8) | grouped(i8) | own(Power?)

type Spelling = letter | capital | caret | superscript

data Sample { value: Side, margins: List<(Form, Bool)>, exponents: Exponents, spelling: Spelling }
  where margins.size <= 4

fn Numeral.spelled(self) -> Text {
  one = Int(10).pow(@decimals)
  if @decimals == 0 { return "{@digits}" }
  "{Int(@digits) / one}.{(Int(@digits) % one).zero_pad(@decimals)}"
}

fn Side.spelled(self) -> Text { "{if @is_negative { "-" } else { "+" }}{@numeral.spelled()}" }

fn Side.figure(self, power: Int = 0) -> Figure {
  digits = Int(@numeral.digits)
  Figure {
    coefficient: if @is_negative { -digits } else { digits },
    place: power - @numeral.decimals,
  }
}

fn Numeral.sides(self) -> (Side, Side) {
  (Side { is_negative: false, numeral: self }, Side { is_negative: true, numeral: self })
}

fn Spelling.of(self, power: Int) -> Text {
  match self {
    :letter => "e{power}"
    :capital => "E{if power < 0 { "-" } else { "+" }}{power.abs().zero_pad(2)}"
    :caret => " x 10^{power}"
    :superscript => "×10{raised(power)}"
  }
}

// Margins in parentheses come first, as the notation requires.
fn Sample.forms(self) -> List<(Form, Label?)> {
  var forms = List<(Form, Label?)>()
  for at, (form, has_label) in @margins.sorted_by(
    ((form, _)) => form is :symmetric(..) | :lopsided(..)
  ) {
    forms.push((form, if has_label { Label.of("source {at}") } else { none }))
  }

  forms
}

fn Sample.value_power(self) -> Power? {
  if @exponents is :own(power) { power } else { none }
}

fn Sample.suffix(self, power: Power?) -> Text {
  if @exponents is :own(_) and power is some(own) { @spelling.of(own) } else { "" }
}

fn Sample.spelled(self) -> Text {
  var text = "{@value.spelled()}{@suffix(@value_power())}"
  for (form, label) in @forms() {
    text.add(@spelled_margin(form))
    if label is some(name) { text.add(" ({name})") }
  }

  grouped = if @margins.is_empty() { text } else { "({text})" }
  match @exponents {
    :trailing(power) if text.ends_with(")") or text.ends_with("%") => text + @spelling.of(power)
    :trailing(power) | :grouped(power) => grouped + @spelling.of(power)
    :own(power) => if power is none { grouped } else { text }
  }
}

fn Sample.spelled_margin(self, form: Form) -> Text {
  match form {
    :in_parentheses(size) => "({size.spelled()})"
    :lopsided_in_parentheses(one, other) => "({one.spelled()}/{other.spelled()})"
    :symmetric(size, power, percent) =>
      " ± {size.spelled()}{@suffix(power)}{percent_sign(percent != :no)}"
    :lopsided(one, one_power, other, other_power, percent) =>
      " {one.spelled()}{@suffix(one_power)}{percent_sign(percent == :on_each_side)}"
        + "/{other.spelled()}{@suffix(other_power)}{percent_sign(percent != :no)}"
  }
}

fn percent_sign(is_percent: Bool) -> Str {
  if is_percent { "%" } else { "" }
}

fn Sample.in_the_open(self, side: Side, power: Power?) -> Figure {
  side.figure(if @exponents is :own(_) { power else 0 } else { 0 })
}

// Digits without a point count the value's last digits.
fn Sample.in_parentheses(self, side: Side) -> Figure {
  if side.numeral.decimals > 0 { return side.figure() }
  side.figure((@value_power() else 0) - @value.numeral.decimals)
}

fn Form.has_point_in_parentheses(self) -> Bool {
  match self {
    :in_parentheses(size) => size.decimals > 0
    :lopsided_in_parentheses(one, other) => one.numeral.decimals > 0 or other.numeral.decimals > 0
    :symmetric(..) | :lopsided(..) => false
  }
}

// Whether the text has just one exponent, on a margin's last number, with only percentages after.
fn Sample.may_share_exponent(self) -> Bool {
  if @exponents != :own(none) { return false }
  var exponents = 0, is_last = false
  for (form, _) in @forms() {
    (powers, percent): (List<Power?>, Percent) = match form {
      :symmetric(_, power, percent) => ([power], percent)
      :lopsided(_, one, _, other, percent) => ([one, other], percent)
      :in_parentheses(_) | :lopsided_in_parentheses(..) => continue
    }

    exponents += powers.count(power => power is not none)
    is_last = powers[powers.size - 1] is not none or (is_last and percent != :no)
  }

  exponents == 1 and is_last
}

// Returns none for a text like 1.23e-2(0.04), after checking that it's refused. One like
// (1.2 ± 3e4) has to be refused too, and is then read with e0 on its value.
fn Sample.parsed(self) -> Reading? {
  if @may_share_exponent() {
    expect parse(@spelled()) fails ParseError { problem: :ambiguous_exponent, .. }
    return parse(Sample { ..self, exponents: :own(0) }.spelled())
  }

  has_point = @margins.any(((form, _)) => form.has_point_in_parentheses())
  if not has_point or (@value_power() else 0) == 0 { return parse(@spelled()) }
  expect parse(@spelled()) fails ParseError { problem: :ambiguous_exponent, .. }
  none
}

fn Sample.model(self) -> Model {
  doubts = @forms().map(((form, label)) => {
    (one, other, percent): (Figure, Figure, Percent) = match form {
      :in_parentheses(size) =>
        (@in_parentheses(size.sides().0), @in_parentheses(size.sides().1), :no)
      :lopsided_in_parentheses(one, other) => (@in_parentheses(one), @in_parentheses(other), :no)
      :symmetric(size, power, percent) =>
        (@in_the_open(size.sides().0, power), @in_the_open(size.sides().1, power), percent)
      :lopsided(one, one_power, other, other_power, percent) =>
        (@in_the_open(one, one_power), @in_the_open(other, other_power), percent)
    }

    Doubt { one, other, is_percent: percent != :no, label }
  })

  exponent = if @exponents is :trailing(power) | :grouped(power) { Int(power) } else { 0 }
  Model { value: @value.figure(@value_power() else 0), doubts, exponent }
}

test "a text has the digits and bounds that the model gives it" (sample: Sample) {
  reading = sample.parsed() else return
  expect reading == sample.model().reading()
  expect has_bounds(reading, sample.model().bounds())
  expect parse("{reading}") == sample.model().printed()
}

test "a rewrite's text reads back, and contains the model's bounds" (
  sample: Sample,
  rule: Rule,
  rounding: Round,
  exponent: Exponent,
) {
  original = sample.parsed() else return
  model = sample.model()
  expect original == model.reading()
  for notation in Notation.all { check_rewrite(model, notation, rule, rounding, exponent) }
}

test "a rewrite that needs no rounding does none" (sample: Sample, exponent: Exponent) {
  original = sample.parsed() else return
  for notation in [Notation.parentheses, :plus_minus, :lopsided] {
    expect not rewrite(original, notation, exponent: exponent).is_rounded
  }
}

test "a rounded margin has the digits that were asked for, and is no wider than it must be" (
  value: Side,
  size: Numeral,
  count: Count,
  rounding: Round,
) {
  original = parse("{value.spelled()} ± {size.spelled()}")
  result = rewrite(original, :plus_minus, :margin_digits(count), rounding)
  measurement = measurement_of(result.reading)
  margin = measurement.margins[0].upper
  expect margin.significant_digits() <= count
  if margin.is_zero() { return }

  narrower = margin.subtract(Figure { coefficient: 1, place: margin.place }.number())
  bounds = parse("({measurement.value} ± {narrower})").bounds()
  (one, other) = size.sides()
  doubt = Doubt { one: one.figure(), other: other.figure(), is_percent: false, label: none }
  (lowest, highest) = Model { value: value.figure(), doubts: [doubt], exponent: 0 }.bounds()
  expect not bounds.has(lowest) or not bounds.has(highest)
}

test "a value has no more digits than were asked for" (
  sample: Sample,
  count: Count,
  rounding: Round,
) {
  original = sample.parsed() else return
  for notation in Notation.all {
    result = rewrite(original, notation, :value_digits(count), rounding) catch _ { continue }

    expect measurement_of(result.reading).value.significant_digits() <= count
  }
}

test "a limit reads back as the same kind of limit" (
  threshold: Side,
  rule: Rule,
  notation: Notation,
  rounding: Round,
  exponent: Exponent,
) {
  for sign in ["<", "≤", ">", "≥"] {
    original = parse("{sign}{threshold.spelled()}")
    result = rewrite(original, notation, rule.precision(), rounding, exponent)
    expect result.text.starts_with(sign)
    expect parse(result.text) == result.reading
    expect result.is_rounded == (result.reading != original)
  }
}
