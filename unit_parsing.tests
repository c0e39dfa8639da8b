import ./unit { Prefix, Symbol }

fn read(text: Str) -> Unit { parse_unit(text, ["NTU", "FNU"]) }

fn term(prefix: Prefix, symbol: Symbol, power: Power = 1) -> Term {
  Term { prefix, base: :symbol(symbol), power }
}

test "a unit has several spellings, and keeps its own" {
  text = each("kN/m²", "kN / m^2", "kN·m⁻²", "kN m^-2", "kN\u{2009}m^−2", "kN^+1 · m⁻²", "kN⁺¹/m²")
  expect read(text).terms == [term(3, :newton), term(0, :meter, -2)]
  expect "{read(" {text} ")}" == text
}

test "a power is from -9 to 9" {
  for power in -9..=9 {
    expect read("m^{power}").terms == [term(0, :meter, power)]
    expect read("g/m^{power}").terms == [term(0, :gram), term(0, :meter, -power)]
  }

  text = each("m^10", "m⁻¹⁰", "m^", "m^-", "m⁻", "m^ 2", "m^²", "m⁻2", "m^99999999999999999999")
  expect read(text) fails ParseError { problem: :bad_power, offset: 1 }
}

test "a slash only comes before the last symbol" {
  expect read("kg·m/s²").terms == [term(3, :gram), term(0, :meter), term(0, :second, -2)]
  expect read(each("W/m·K", "W/m K", "m/s/s")) fails ParseError { problem: :ambiguous_slash, .. }
}

test "symbols have one joint between them" {
  text = each("m²s", "m·", "m/", "m··s", "m·/s", "m*s", "m⋅s", "m ²", "m^2.5", "s-1", "W/(m·K)")
  expect read(text) fails ParseError { problem: :unexpected_text, .. }
}

test "min after a space may be a limit, so it's refused" {
  text = each("mm min", "mm\u{a0}min", "% min", "mg/L min", "L min⁻¹", "m² min s")
  expect read(text) fails ParseError { problem: :ambiguous_min, .. }
  expect read(each("min", "mm·min", "mm/min", "min mm")) succeeds
}

test "a listed word that would be mistaken for something else is never matched" {
  word = each("", "5", ".5", "e3", "x10", "(a)", "±", "a b", "a/b", "a-1", "a²")
  expect parse_unit(word, [word]) fails ParseError { problem: :unknown_unit, offset: 0 }
}
