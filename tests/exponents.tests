// An exponent that's applied to the wrong numbers, or to none, gives an answer that looks right and
// is off by a power of ten. These tests draw the texts in which that could happen.

import uncertainty { Label, ParseError, parse, parse_with_units }
import ../helpers { raised }
import ./model { Place }

data Term { digits: u8, power: Place? }

fn Term.spelled(self) -> Text {
  if @power is some(power) { "{@digits}e{power}" } else { "{@digits}" }
}

data OpenMargin { first: Term?, last: Term, is_percent: Bool, has_label: Bool }

fn OpenMargin.spelled(self) -> Text {
  start = if @first is some(first) { "+{first.spelled()}/-" } else { "± " }
  " {start}{@last.spelled()}{if @is_percent { "%" } else { "" }}"
    + if @has_label { " (a)" } else { "" }
}

fn is_read(text: Str) -> Bool {
  _ = parse(text) catch e {
    expect e.problem == :ambiguous_exponent
    return false
  }

  true
}

// A shared exponent doesn't apply to a percentage, so a writer may put it on either side of one.
test "a percentage at the end neither raises a doubt about an exponent, nor settles one" (
  value: Term,
  has_last_digits: Bool,
  margins: List<OpenMargin>,
) {
  var text = value.spelled() + if has_last_digits { "(3)" } else { "" }
  for margin in margins.first_items(3) { text.add(margin.spelled()) }
  for ending in [" ± 5%", " +2/-1% (scale) ± 5%"] { expect is_read(text + ending) == is_read(text) }
}

// Returns the reading in words, or the name of what's wrong with the text.
fn outcome(text: Str) -> Text {
  "{parse_with_units(text)}" catch e { "{e.problem}" }
}

test "parentheses around a whole measurement change neither its reading nor its refusal" (
  value: Term,
  has_last_digits: Bool,
  first: OpenMargin,
  others: List<OpenMargin>,
) {
  var margins = if has_last_digits { "(3)" } else { "" }
  for margin in [first] + others.first_items(2) {
    margins.add(margin.spelled())
    for unit in ["", " J"] {
      text = value.spelled() + unit + margins
      expect outcome("({text})") == outcome(text)
      expect outcome("( {text} )") == outcome(text)
    }

    figures = value.spelled() + margins
    expect outcome("({figures}) J") == outcome("{value.spelled()} J{margins}")
  }
}

test "parentheses with a point say what the same margin does in the open, or are refused" (
  value: Term,
  whole: u8,
  fraction: u8,
) {
  size = "{whole}.{fraction}"
  for (inside, open) in [(size, "± {size}"), ("+{size}/-.5", "+{size}/-.5")] {
    text = "{value.spelled()} ({inside})"
    if is_read(text) { expect parse(text) == parse("{value.spelled()} {open}") }
    expect is_read(text) == ((value.power else 0) == 0)
  }
}

// The ways to set a power of ten. Some of these letters are Cyrillic or Greek.
const times_letters: List<Text> = ["x", "X", "\u{445}", "\u{425}", "\u{3c7}", "\u{3a7}", "ｘ", "𝑥"]
const e_letters: List<Text> = ["e", "E", "\u{435}", "\u{415}", "\u{395}", "ｅ", "𝑒"]
const words: List<Text> = ["times", "in", "stat, in units of", "k"]
const gaps: List<Text> = ["", " ", "\u{a0}", "\u{202f}", "\u{200b}", "\u{2060}", "\u{ad}"]
const signs: List<Text> = ["+", "-", "−", "\u{2010}", "\u{2011}", "–", "—", "－"]
const units: List<Text> = ["", " m", "/L", " mol/kg", " m²"]

data Factor { power: u8, letter: u8, gap: u8, sign: u8, unit: u8 }

fn pick(choices: [Text], drawn: u8) -> Text { choices[Int(drawn) % choices.size] }

fn Factor.spellings(self) -> List<Text> {
  gap = pick(gaps, @gap)
  times = pick(times_letters, @letter) + gap
  e = pick(e_letters, @letter) + gap
  word = pick(words, @letter) + gap
  power = "{pick(signs, @sign)}{gap}{@power}"
  zeros = "0".repeat(Int(@power) % 9)
  superscript = raised(@power)

  var spellings: List<Text> = ["{e}{@power}", "{e}{power}", "{e}^{@power}", "{e}⁻{superscript}"]
  for number in ["1e{power}", "1E{@power}", "10{zeros}", "0.{zeros}1"] {
    spellings.push(times + number)
  }

  for ending in ["^{power}", superscript, "⁻{superscript}", "⁺{superscript}"] {
    spellings.extend(["{times}10{gap}{ending}", "{word}10{gap}{ending}"])
  }

  spellings.map(spelling => spelling + pick(units, @unit))
}

test "a power of ten is never a label, whether it's parsed or built" (factor: Factor) {
  for spelling in factor.spellings() {
    expect Label.of(spelling) is none
    expect parse("1 ± 2 ({spelling})") fails ParseError { problem: :bad_label, .. }
  }
}

// However a number is written, it starts with a digit, or with a sign or a point and then one.
test "x or e and then any number is never a label, though the same after a word is one" (
  factor: Factor,
  has_sign: Bool,
  has_point: Bool,
  rest: Text,
) {
  gap = pick(gaps, factor.gap)
  sign = if has_sign { pick(signs, factor.sign) + gap } else { "" }
  number = "{sign}{if has_point { "." } else { "" }}{factor.power}"
  for letter in times_letters + e_letters {
    start = letter + gap + number
    expect Label.of(start + rest) is none
    for ending in ["", ".00E-03", ",000", " 000", " cells/mL"] {
      expect parse("1 ± 2 ({start}{ending})") fails ParseError { problem: :bad_label, .. }
    }

    for name in ["cut {start}", "{letter}a{number}", "{letter}={number}"] {
      expect "{parse("1 ± 2 ({name})")}" == "1 ± 2 ({name})"
    }
  }
}
