import ./parse_error { ParseError }
import ./parsing { parse }

fn check_label(name: Str) {
  reading = parse("1.2 ± 0.3 ({name})", 5_000)
  expect "{reading}" == "1.2 ± 0.3 ({name})"
  expect "{reading.bounds()}" == "[0.9, 1.5]"
}

fn check_refused(name: Str) {
  expect parse("1.2 ± 0.3 ({name})", 5_000) fails ParseError { problem: :bad_label, offset: 12 }
}

test "a label starts with a letter, and fits between parentheses on one line" {
  expect is_label(each("stat", "syst.", "beam energy", "λ", "k=2"))
  expect not is_label(each("", "2", "+1", " a", "a ", "a)b", "a(b", "a\nb", "x10^3"))
}

test "a power of ten is refused anywhere in a label, but other digits aren't" {
  check_refused(each("in units of 10⁻³", "x\u{a0}10^3", "X\u{2009}10⁻³", "x\u{200b}10^3"))
  check_label(each("PM10", "run 10", "T100", "R0²", "cut E1"))
}

test "x or e and then a digit from 0 to 9 is refused, even in a name" {
  check_refused(each("x1e3", "x1.0e3", "x1,000", "x 0.001", "x 1.00E-03"))
  check_refused(each("E6 cells/mL", "e3/µL", "e99999999999999999999"))
  check_refused(each("E1 cut", "E1-E2", "x0", "x1", "x1 error", "e3 e3"))
}

test "a look-alike of x counts as one" { check_refused(each("\u{445}10⁹/л", "𝑥10³")) }

test "one sign and one point may come before that digit, and nothing else" {
  check_refused(each("E+03", "E-03 mol/L", "e–3", "e\u{2011}3", "e\u{2009}−3"))
  check_refused(each("x.001", "x-.5", "x.-5", "x + . 5"))
  check_label(each("x...5", "x+-5", "x, 5", "E ± 1 GeV", "E=13 TeV"))
}

test "x or e with no digit is a label" {
  check_label(each("e", "e-", "e⁺", "e+e-", "exp", "x", "x-ray"))
}

test "after x, raised, lowered or wide digits are only refused if they spell a power" {
  check_refused(each("x¹⁰", "x₁₀", "ｘ１０", "x０.００１", "x１e３"))
  check_label(each("x²", "x₀", "x₁", "χ²", "χ²/ndf", "x１,000"))
}

test "after e, a power is refused unless it's only such digits, and words follow" {
  check_refused(each("E²", "e₃", "e⁻³", "e^3", "e⁻³ m", "e⁺³ m"))
  check_label(each("E² term", "E²/c"))
}

test "a factor is refused after any kind of margin, with or without a space" {
  text = each("1.2 ± 0.3 (x10^4)", "7 ± 2(e-2)", "7(2)(E3)")
  expect parse(text, 5_000) fails ParseError { problem: :bad_label, .. }
}
