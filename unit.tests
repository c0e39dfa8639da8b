import ./parse_error { ParseError }
import ./unit_parsing { parse_unit }

fn read(text: Str) -> Unit { parse_unit(text, ["NTU", "FNU"]) }

test "each SI symbol takes each prefix from f to T, and no other symbol takes any" {
  powers: List<Prefix> = [-15, -12, -9, -6, -6, -6, -3, -2, -1, 1, 2, 3, 6, 9, 12]
  for at, prefix in "f p n µ μ u m c d da h k M G T".words().list() {
    for symbol in "m g s A K mol Hz N Pa J W V Ω F L eV bar".words() {
      expect read(prefix + symbol).terms == [Term { ..read(symbol).terms[0], prefix: powers[at] }]
    }

    for symbol in "in ft lb min h °C % ppm ppb NTU".words() {
      expect read(symbol).terms[0].prefix == 0
      if prefix + symbol == "min" {
        expect read("min").terms == [Term { base: :symbol(:minute) }]
        continue
      }

      expect read(prefix + symbol) fails ParseError { problem: :unknown_unit, offset: 0 }
    }
  }

  expect prefixes.size == powers.size
}

test "any other symbol is refused" {
  text = each("", "k", "T", "am", "Pm", "kkg", "KG", "hz", "ml", "Nm", "m2", "°F", "\u{2126}", "/s")
  expect read(text) fails ParseError { problem: :unknown_unit, offset: 0 }
}

test "a word is only read if it's listed, and can't redefine a symbol" {
  word = each("NTU", "°F", "mmH2O", "%RH", "e", "x", "‰")
  expect parse_unit(word, [word]).terms == [Term { base: :word(word) }]
  expect parse_unit(word, []) fails ParseError { problem: :unknown_unit, offset: 0 }
  expect parse_unit("km", ["km"]) == read("km")
}
