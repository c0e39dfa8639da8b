import ./cursor { minus_signs, superscript_digits }
import ./helpers { decimal }

fn read(text: Str) -> Reading { parse(text, 5_000) }

fn bounds(text: Str) -> Text { "{read(text).bounds()}" }

fn measured(value: Number, margins: List<Margin> = []) -> Reading {
  :measured(Measurement { value, margins })
}

test "a bare number keeps the digits that were written" {
  expect read("1.20") == measured(decimal(120, -2))
  expect read("1.20") != read("1.2")
  expect read(each("-0.50", "−.50", " –00.50\n")) == measured(decimal(-50, -2))
  expect read(each("1200", "+1200", "1200.")) == measured(decimal(1200, 0))
  expect read("-0.0") == measured(decimal(0, -1))
}

test "digits beyond any float's are kept" {
  expect bounds("123456789012345678901234567890.5 ± 0.000000000000000000001")
    == "[123456789012345678901234567890.499999999999999999999, "
      + "123456789012345678901234567890.500000000000000000001]"
}

test "a symmetric margin has several spellings" {
  text = each("12.3 ± 0.4", "12.3±.4", "12.3 +/- 0.4", "12.3+-0.4", "12.3\u{a0}±\u{2009}0.4")
  expect read(text) == measured(decimal(123, -1), [Margin.symmetric(decimal(4, -1))])
  expect read(text) != read("12.3 ± 0.40")
}

test "a percentage stays a percentage" {
  margin = Margin.symmetric(decimal(20, -1), is_percent: true)
  expect read(each("12.3 ± 2.0%", "12.3 ± 2.0 %")) == measured(decimal(123, -1), [margin])
}

test "several margins keep their order and their labels" {
  expect read("12.3 ± 0.4 (stat.) ± 1% ± 0.02( beam energy )") == measured(decimal(123, -1), [
    Margin.symmetric(decimal(4, -1), label: "stat."),
    Margin.symmetric(decimal(1, 0), is_percent: true),
    Margin.symmetric(decimal(2, -2), label: "beam energy"),
  ])
}

test "a limit is read as a limit" {
  (text, relation) = each(
    ("<0.050", Relation.below),
    ("<= 0.050", Relation.at_most),
    ("≤0.050", Relation.at_most),
    (" > 0.050", Relation.above),
    (">=0.050", Relation.at_least),
    ("≥ .050", Relation.at_least),
  )

  expect read(text) == :limit(Limit { relation, threshold: decimal(50, -3) })
}

// The tests of spellings each end by comparing their list with the parser's, so that a new spelling
// can't go unchecked.
test "each spelling of a limit has its side, and allows its threshold or doesn't" {
  spellings: List<(Text, Text)> = [
    ("<", "(-∞, 0.050)"),
    ("<=", "(-∞, 0.050]"),
    ("≤", "(-∞, 0.050]"),
    ("⩽", "(-∞, 0.050]"),
    (">", "(0.050, ∞)"),
    (">=", "[0.050, ∞)"),
    ("≥", "[0.050, ∞)"),
    ("⩾", "[0.050, ∞)"),
  ]

  for (sign, expected) in spellings {
    for text in ["{sign}0.050", " {sign} .050"] { expect bounds(text) == expected }
  }

  expect relation_signs.map(((sign, _)) => sign).sorted()
    == spellings.map(((sign, _)) => sign).sorted()
}

test "each minus sign works on a value, a limit, a side and an exponent" {
  signs: List<Text> = ["-", "\u{2212}", "\u{2013}"]
  for minus in signs {
    expect read("{minus}5") == measured(decimal(-5, 0))
    expect bounds("<{minus}5") == "(-∞, -5)"
    expect bounds("5 +2/{minus}1") == "[4, 7]"
    expect bounds("5({minus}1/{minus}2)") == "[3, 4]"
    expect read("5e{minus}3") == measured(decimal(5, -3))
    expect read("5×10^{minus}3") == measured(decimal(5, -3))
  }

  expect minus_signs.sorted() == signs.sorted()
}

test "each plus-or-minus sign reaches both ways" {
  signs: List<Text> = ["±", "+/-", "+/\u{2212}", "+-"]
  for sign in signs { expect bounds("5 {sign} 2") == "[3, 7]" }
  expect plus_minus_signs.sorted() == signs.sorted()
}

test "each times sign starts an exponent" {
  signs: List<Text> = ["×", "x", "X", "*", "\u{b7}", "\u{22c5}"]
  for times in signs {
    expect read("1.2 {times} 10^3") == measured(decimal(12, 2))
    expect bounds("(5 ± 2){times}10⁻¹") == "[0.3, 0.7]"
  }

  expect times_signs.sorted() == signs.sorted()
}

test "each superscript digit has its value, in any position" {
  spellings: List<(Text, i32)> = [
    ("⁰", 0),
    ("¹", 1),
    ("²", 2),
    ("³", 3),
    ("⁴", 4),
    ("⁵", 5),
    ("⁶", 6),
    ("⁷", 7),
    ("⁸", 8),
    ("⁹", 9),
  ]

  for (raised, digit) in spellings {
    expect read("3 × 10{raised}") == measured(decimal(3, digit))
    expect read("3 × 10⁻{raised}") == measured(decimal(3, -digit))
    expect read("3 × 10⁺{raised}²{raised}") == measured(decimal(3, digit * 101 + 20))
  }

  expect superscript_digits.size == spellings.size
}

// Returns the characters that are accepted between two texts. It tries those up to the end of
// Unicode's symbols, and the small and full-width forms. Spaces are allowed almost anywhere.
fn accepted_between(before: Str, after: Str) -> Text {
  var accepted = ""
  for (first, last) in [(0, 0x30ff), (0xfe50, 0xffef)] {
    for code in first..=last {
      char = Char.of(u32(code)) else panic("these aren't surrogates")
      if char.is_space() { continue }
      _ = read("{before}{char}{after}") catch _ { continue }
      accepted.push_char(char)
    }
  }

  accepted
}

test "no other character is taken for a sign, or skipped" {
  expect accepted_between("", " 5") == "+-<>–−≤≥⩽⩾"
  expect accepted_between("5 ", " 2") == "Ee±"
  expect accepted_between("5 ", " 10^2") == "*Xx·×⋅"
  expect accepted_between("5 × 10", "") == "²³¹⁰⁴⁵⁶⁷⁸⁹"
  expect accepted_between("5 ± 2 ", "") == "%"
  expect accepted_between("5 +2/", " 1") == "+-–−"
}

test "a limit with a margin is neither a limit nor a measurement" {
  text = each("<0.05 ± 0.01", "<0.05 (1)", ">0.05 +0.2/-0.1")
  expect read(text) fails ParseError { problem: :margin_on_limit, offset: 6 }
}

test "malformed text is refused, with where and why" {
  expect read(each("", "abc", ".", "NaN", "± 1")) fails ParseError {
    problem: :expected_number,
    offset: 0,
  }

  expect read("<") fails ParseError { problem: :expected_number, offset: 1 }
  expect read("1 ± -2") fails ParseError { problem: :expected_number, offset: 5 }
  expect read("1 ± 2 (stat") fails ParseError { problem: :expected_closing_parenthesis, offset: 12 }
  expect read("1 ± 2 (a\nb)") fails ParseError { problem: :bad_label, offset: 8 }
  expect "{ParseError { problem: :expected_number, offset: 5 }}" == "at byte 5: expected a number"
}

test "each refusal says what to write instead" {
  (text, message) = each(
    ("(1.23)", "at byte 5: expected a margin, as in (1.2 ± 0.3)"),
    ("1.2(3", "at byte 5: expected a closing parenthesis"),
    ("1e", "at byte 2: expected an exponent, as in e-5 or × 10^-5"),
    (
      "1 ± 3e4",
      "at byte 6: write (1.2 ± 0.3)e4 if this exponent is shared, or 1.2e0 ± 0.3e4 if it isn't",
    ),
    ("5 +0.2", "at byte 6: expected the margin's other side, as in +0.2/-0.1"),
    ("5 +2%/-1", "at byte 8: both sides of a margin must be percentages, or neither"),
    ("5(2)(e3)", "at byte 5: expected a label, such as (stat)"),
    ("<5(1)", "at byte 2: a limit can't have a margin"),
    ("5 mm", "at byte 2: unexpected text"),
    ("1e5000", "at byte 1: a number needs more than max_digits (5000) digits"),
  )

  expect ("{read(text)}" catch e { "{e}" }) == message
}

test "text that would be misread if it were skipped is refused" {
  text =
    each("1,234", "1 000", "1.234 5", "1.2.3", "5%", "5 mm", "12.3 ± 0.4 k", "1 ± 2%%", "1 ± 2 ()")
  expect read(text) fails ParseError { problem: :unexpected_text, .. }
}

test "the caller chooses how many digits are too many" {
  expect parse("1.23", 3) == measured(decimal(123, -2))
  expect parse(each("1.234", "1234", ".123"), 3) fails ParseError {
    problem: :too_many_digits(3),
    offset: 0,
  }
}

test "a single number is read without a margin" {
  expect parse_number(" -1.20 ", 9) == decimal(-120, -2)
  expect parse_number("1.2 ± 1", 9) fails ParseError { problem: :unexpected_text, offset: 4 }
}

test "a lopsided margin may have its sides in either order" {
  text = each("5 +0.2/-0.1", "5 -0.1/+0.2", "5+0.2-0.1", "5 + 0.2 − 0.1", "5 -.1 +.2")
  margin = Margin { lower: decimal(-1, -1), upper: decimal(2, -1) }
  expect read(text) == measured(decimal(5, 0), [margin])
}

test "a drawing's tolerance may be on one side of its value" {
  expect bounds("25 +0.035/+0.022") == "[25.022, 25.035]"
  expect bounds("25 -0.007/-0.020") == "[24.980, 24.993]"
  expect bounds(each("25 +0.1/0", "25 +0.1/-0", "25 +0.1 -0")) == "[25, 25.1]"
  expect bounds("25.000 0.000/-0.021") == "[24.979, 25.000]"
}

test "a lopsided percentage needs its sign only at the end" {
  expect bounds(each("100 +80%/-20%", "100 +80/-20%")) == "[80, 180]"
  expect bounds(each("100 +5%/0", "100 0%/+5%")) == "[100, 105]"
  expect read("100 +80%/-20") fails ParseError { problem: :mixed_percent, .. }
  expect read("100 +80%/-20 (a)") fails ParseError { problem: :mixed_percent, offset: 13 }
}

test "only a zero may go without its sign" {
  expect read(each("5 /-1", "5 1/-1", "5 0.1/-1")) fails ParseError {
    problem: :unexpected_text,
    offset: 2,
  }
}

test "ranges, dates and fractions aren't lopsided margins" {
  text = each("5-10", "5 +0.2", "2027-01-09", "5 +1/2", "5 +0.2 0.1", "1.2(+3)")
  expect read(text) fails ParseError { problem: :expected_other_side, .. }
}

test "parentheses count the value's last digits" {
  expect read(each("1.234(5)", "1.234 (5)")) == read("1.234 ± 0.005")
  expect read("1.2340(50)") == read("1.2340 ± 0.0050")
  expect read("-12.3(123)") == read("-12.3 ± 12.3")
  expect read("1200(30)") == read("1200 ± 30")
  expect read(each("1.234(+5/-12)", "1.234(+5-12)")) == read("1.234 +0.005/-0.012")
}

test "parentheses with a decimal point hold the margin itself" {
  expect read("12.3(1.2)") == read("12.3 ± 1.2")
  expect read("100.02147(0.00035)") == read("100.02147(35)")
}

test "margins of every kind can have labels" {
  expect read("1.234(5)(stat)(3)(syst)") == read("1.234 ± 0.005 (stat) ± 0.003 (syst)")
  expect bounds("91.19(2) (fit) +0.03/-0.01 (model) ± 1% (scale)") == "[90.2481, 92.1519]"
}

test "parentheses that might not be a margin are refused" {
  expect read(each("12.3 ± 0.4 (5)", "12.3 (stat)")) fails ParseError {
    problem: :unexpected_text,
    ..,
  }

  expect read(each("45 (12%)", "1.2(3", "45 (40-50)")) fails ParseError {
    problem: :expected_closing_parenthesis,
    ..,
  }
}

test "an exponent moves the point and keeps the digits" {
  text = each("1.20e-5", "1.20E-05", "1.20 e−5", "1.20 × 10^-5", "1.20x10⁻⁵", "1.20*10^-5")
  expect read(text) == read("0.0000120")
  expect read(each("1.2e13", "1.2e+13", "1.2·10¹³", "1.2×10⁺¹³")) == measured(decimal(12, 12))
  expect read("< 5e-2") == read("<0.05")
}

test "a space may come before an exponent's sign, but not after it" {
  expect read(each("5e -2", "5 × 10^ -2", "5 × 10 ⁻²")) == read("0.05")
  expect read("5e- 2") fails ParseError { problem: :expected_exponent, offset: 2 }
  expect read("5 × 10⁻ ²") fails ParseError { problem: :expected_exponent, offset: 7 }
}

test "a shared exponent covers the value and every margin" {
  text = each("(1.23 ± 0.04)e-2", "(1.23±0.04) × 10⁻²", "1.23(4)e-2", "1.23(0.04) × 10^-2")
  expect read(text) == read("0.0123 ± 0.0004")
  expect read("(5 +2/-1 (a) ± 3 (b))e-1") == read("0.5 +0.2/-0.1 (a) ± 0.3 (b)")
  expect read("5 ± 2 (a) ± 3 (b) × 10^-1") == read("0.5 ± 0.2 (a) ± 0.3 (b)")
  expect bounds("6.67430(15)e-11") == "[6.67415e-11, 6.67445e-11]"
}

test "a shared exponent leaves a percentage alone" {
  expect bounds(each("(4.7 ± 10%)e3", "4.7 ± 10% × 10³", "4.7e3 ± 10%")) == "[4.23e3, 5.17e3]"
}

test "each number may have its own exponent" {
  text = each("1.23e-2 ± 4e-4", "1.23e-2 ± 0.0004", "1.23e-2(4)", "(0.0123e0 ± 4e-4)")
  expect read(text) == read("0.0123 ± 0.0004")
  expect read("1.2 +3e-2/-1e-2") == read("1.2 +0.03/-0.01")
  expect bounds("12.3e0 ± 0.4e3") == "[-387.7, 412.3]"
}

test "an exponent that may or may not be shared is refused" {
  expect read("12.3 ± 0.4e3") fails ParseError { problem: :ambiguous_exponent, offset: 11 }
  text = each("1.2 ± 0.3 × 10^4", "5 +0.2/-0.1e3", "1 ± 2 (a) ± 3e4 (b)", "1.2(3) ± 1e2")
  expect read(text) fails ParseError { problem: :ambiguous_exponent, .. }
}

test "an exponent that only percentages follow may still be shared, so it's refused" {
  text = each("12.3 ± 0.4e3 ± 5%", "12.3 ± 0.4× 10³ (stat) ± 5% (scale) +2/-1%")
  expect read(text) fails ParseError { problem: :ambiguous_exponent, offset: 11 }
  expect read("100 ± 2e1 ± 5%") fails ParseError { problem: :ambiguous_exponent, offset: 8 }
}

test "an exponent on the last percentage is refused, since the percent sign may be a unit" {
  text = each("1.2 ± 0.3e-3%", "1.2 ± 0.3e-3% ± 2%")
  expect read(text) fails ParseError { problem: :ambiguous_exponent, offset: 10 }
  expect read("1.2e0 ± 0.3e-3%") == read("1.2 ± 0.0003%")
}

test "parentheses around the whole measurement don't settle whether an exponent is shared" {
  (text, offset) = each(
    ("(12.3 ± 0.4e3)", 12),
    ("(1.2 ± 0.3e-3%)", 11),
    ("(100 ± 2e1 ± 5%)", 9),
    ("(0.0123 ± 4e-4)", 12),
  )

  expect read(text) fails ParseError { problem: :ambiguous_exponent, offset }
  expect parse(text, 5_000, []) fails ParseError { problem: :ambiguous_exponent, offset }
}

test "a margin with a point may or may not share the exponent in front of it, so it's refused" {
  text = each("1.23e-2 (0.0004)", "1.23e-2(0.04)", "1.23e3(50.0)", "1.23×10³(2)(+5/-0.5)")
  expect read(text) fails ParseError { problem: :ambiguous_exponent, offset: 4 }
  expect read("1.23e+00 (0.04)") == read("1.23 ± 0.04")
}

test "an exponent that more margins follow belongs to its own number" {
  expect bounds(each("1.2e3(1) ± 5%", "1.2e3 ± 1e2 ± 5%")) == "[1.04e3, 1.36e3]"
  expect bounds("100 ± 2e1 ± 1") == "[79, 121]"
  expect bounds(each("100e0 ± 2e1 ± 5%", "(100e0 ± 2e1 ± 5%)")) == "[75, 125]"
  expect bounds("100 +2e1/-1") == "[99, 120]"
}

test "a broken exponent is refused" {
  expect read(each("1e", "1e-", "5 x 3", "1 × 10-5", "1 × 100", "1 × 10⁻")) fails ParseError {
    problem: :expected_exponent,
    ..,
  }

  expect read(each("1e2e3", "1e2.5", "1e2(3)e4")) fails ParseError { problem: :unexpected_text, .. }
  expect read("(1.23)") fails ParseError { problem: :expected_margin, offset: 5 }
}

test "a short text can't ask for a huge number" {
  text = each(
    "1e5000",
    "1e-5000",
    "0e999999999",
    "1e0 +1e999999999/-1",
    "(1 ± 1)e-9223372036854775807",
    "1e99999999999999999999",
  )

  expect read(text) fails ParseError { problem: :too_many_digits(5_000), .. }
  expect read("1e4999 ± 1e-4999").bounds().has(decimal(1, 4999))
}

test "a comparison in a label doesn't make a limit" {
  expect read(each("7 ± 2(a-2<)", "7 ± 2 (p<0.05)")).value() == decimal(7, 0)
  expect read("7 ± 2(e-2<)") fails ParseError { problem: :bad_label, .. }
}
