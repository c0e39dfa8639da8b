// Joins pieces of notation in any order. Most such texts are refused, and the rest have to survive.

import uncertainty { Notation, Reading, parse, parse_with_units, rewrite }
import ../helpers { rewritten }

table Token | spelling: Str | is_for_units: Bool {
  one       | "1"           | false
  zero      | "0"           | false
  fraction  | ".50"         | false
  space     | " "           | false
  open      | "("           | false
  close     | ")"           | false
  plus      | "+"           | false
  minus     | "-"           | false
  slash     | "/"           | false
  symmetric | " ± 2"        | false
  lopsided  | "+2/-1"       | false
  digits    | "(3)"         | false
  percent   | "%"           | false
  label     | "(a)"         | false
  exponent  | "e-2"         | false
  limit     | "<"           | false
  dot       | "·"           | true
  power     | "^2"          | true
  energy    | "eV"          | true
  prefixed  | " meV"        | true
}

test "any jumble without units is refused, or survives a rewrite" (
  before: Token?,
  tokens: List<Token>,
) {
  // Nothing with a unit's token is read, so one would end the jumble early.
  var text = if before is some(first) and not first.is_for_units {
    "{first.spelling}7"
  } else {
    "7"
  }

  for token in tokens.filter(token => not token.is_for_units).first_items(8) {
    text.add(token.spelling)
    reading = parse(text) catch _ { continue }
    if reading is :measured(measurement) {
      expect text.count("<") == measurement.margins.sum(margin => margin.label?.count("<") else 0)
    } else {
      expect text.starts_with("<")
    }

    for notation in Notation.all {
      result = rewrite(reading, notation)
      expect parse(result.text) == result.reading
    }
  }
}

test "any jumble with units is refused, or keeps its unit and reads back" (
  before: Token?,
  tokens: List<Token>,
) {
  var text = "{before?.spelling else ""}7"
  for token in tokens.first_items(12) {
    for last in Token.all { check_jumble(text + last.spelling) }
    text.add(token.spelling)
  }
}

fn check_jumble(text: Str) {
  plain: Reading? = parse(text) catch _ { none }
  reading = parse_with_units(text) catch _ {
    expect plain is none
    return
  }

  expect plain == if reading.unit() is none { some(reading) } else { none }
  expect "{reading}".contains("eV") == text.contains("eV")
  for notation in Notation.all { _ = rewritten(text, notation) }
}
