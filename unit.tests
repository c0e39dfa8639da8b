import ./parse_error { ParseError }
import ./parsing { parse_unit }

fn read(text: Str) -> Unit { parse_unit(text, ["NTU", "FNU"]) }

fn term(prefix: Prefix, symbol: Symbol, power: Power = 1) -> Term {
  Term { prefix, base: :symbol(symbol), power }
}

test "each SI symbol takes each prefix from f to T, and no other symbol takes any" {
  powers: List<Prefix> = [-15, -12, -9, -6, -6, -6, -3, -2, -1, 1, 2, 3, 6, 9, 12]
  for at, prefix in "f p n µ μ u m c d da h k M G T".words().list() {
    for symbol in "m g s A K mol Hz N Pa J W V Ω F L eV bar".words() {
      expect read(prefix + symbol).terms == [Term { ..read(symbol).terms[0], prefix: powers[at] }]
    }

    for symbol in "in ft lb min h °C % ppm ppb NTU".words() {
      expect read(symbol).terms[0].prefix == 0
      if prefix + symbol == "min" {
        expect read("min").terms == [term(0, :minute)]
        continue
      }

      expect read(prefix + symbol) fails ParseError { problem: :unknown_unit, offset: 0 }
    }
  }

  expect prefixes.size == powers.size
}

test "any other symbol is refused" {
  text = each("", "k", "T", "am", "Pm", "kkg", "KG", "hz", "ml", "Nm", "m2", "°F", "\u{2126}", "/s")
  expect read(text) fails ParseError { problem: :unknown_unit, offset: 0 }
}

test "a unit has several spellings, and keeps its own" {
  text = each("kN/m²", "kN / m^2", "kN·m⁻²", "kN m^-2", "kN\u{2009}m^−2", "kN^+1 · m⁻²", "kN⁺¹/m²")
  expect read(text).terms == [term(3, :newton), term(0, :meter, -2)]
  expect "{read(" {text} ")}" == text
}

test "a power is from -9 to 9" {
  for power in -9..=9 {
    expect read("m^{power}").terms == [term(0, :meter, power)]
    expect read("g/m^{power}").terms == [term(0, :gram), term(0, :meter, -power)]
  }

  text = each("m^10", "m⁻¹⁰", "m^", "m^-", "m⁻", "m^ 2", "m^²", "m⁻2", "m^99999999999999999999")
  expect read(text) fails ParseError { problem: :bad_power, offset: 1 }
}

test "a slash only comes before the last symbol" {
  expect read("kg·m/s²").terms == [term(3, :gram), term(0, :meter), term(0, :second, -2)]
  expect read(each("W/m·K", "W/m K", "m/s/s")) fails ParseError { problem: :ambiguous_slash, .. }
}

test "symbols have one joint between them" {
  text = each("m²s", "m·", "m/", "m··s", "m·/s", "m*s", "m⋅s", "m ²", "m^2.5", "s-1", "W/(m·K)")
  expect read(text) fails ParseError { problem: :unexpected_text, .. }
}

test "min after a space may be a limit, so it's refused" {
  text = each("mm min", "mm\u{a0}min", "% min", "mg/L min", "L min⁻¹", "m² min s")
  expect read(text) fails ParseError { problem: :ambiguous_min, .. }
  expect read(each("min", "mm·min", "mm/min", "min mm")) succeeds
}

test "a word is only read if it's listed, and can't redefine a symbol" {
  word = each("NTU", "°F", "mmH2O", "%RH", "e", "x", "‰")
  expect parse_unit(word, [word]).terms == [Term { base: :word(word) }]
  expect parse_unit(word, []) fails ParseError { problem: :unknown_unit, offset: 0 }
  expect parse_unit("km", ["km"]) == read("km")
}

test "a listed word that would be mistaken for something else is never matched" {
  word = each("", "5", ".5", "e3", "x10", "(a)", "±", "a b", "a/b", "a-1", "a²")
  expect parse_unit(word, [word]) fails ParseError { problem: :unknown_unit, offset: 0 }
}
