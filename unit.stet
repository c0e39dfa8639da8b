// Units, and the symbols that they're made of.

// A unit such as kN/m², which prints as it was spelled. `==` tells µm from um.
pub type Unit { spelling: Text, terms: List<Term> }

pub Unit is Equal

pub Unit is Shown {
  fn text(self) -> Text { @spelling }
}

internal fn Unit.new(take spelling: Text, take terms: List<Term>) -> Unit {
  Unit { spelling, terms }
}

internal fn Unit.is_percent(self) -> Bool { @terms == [Term { base: :symbol(:percent) }] }

// Returns the power of ten that takes a number from this unit to `target`, or none if they differ
// in more than their prefixes.
internal fn Unit.prefix_exponent_to(self, target: Unit) -> Int? {
  if @terms.size != target.terms.size { return none }
  var exponent = 0
  for at, term in @terms {
    other = target.terms[at]
    if term.base != other.base or term.power != other.power { return none }
    exponent += (term.prefix - other.prefix) * term.power
  }

  exponent
}

// One symbol of a unit. The power covers the prefix too, and is negated after a slash.
internal data Term { prefix: Prefix = 0, base: Base, power: Power = 1 }

// The power of ten that a prefix stands for.
internal type Prefix = Int where -15 <= it <= 12

internal type Power = Int where -9 <= it <= 9

// A word converts to nothing but itself.
internal type Base = symbol(Symbol) | word(Text)

internal table Symbol | spelling: Str | takes_prefix: Bool {
  meter               | "m"           | true
  gram                | "g"           | true
  second              | "s"           | true
  ampere              | "A"           | true
  kelvin              | "K"           | true
  mole                | "mol"         | true
  hertz               | "Hz"          | true
  newton              | "N"           | true
  pascal              | "Pa"          | true
  joule               | "J"           | true
  watt                | "W"           | true
  volt                | "V"           | true
  ohm                 | "Ω"           | true
  farad               | "F"           | true
  liter               | "L"           | true
  electronvolt        | "eV"          | true
  bar                 | "bar"         | true
  inch                | "in"          | false
  foot                | "ft"          | false
  pound               | "lb"          | false
  minute              | "min"         | false
  hour                | "h"           | false
  percent             | "%"           | false
  ppm                 | "ppm"         | false
  ppb                 | "ppb"         | false
}

// The escapes are the micro sign and the Greek letter mu.
const prefixes: List<(Text, Prefix)> = [
  ("f", -15),
  ("p", -12),
  ("n", -9),
  ("\u{b5}", -6),
  ("\u{3bc}", -6),
  ("u", -6),
  ("m", -3),
  ("c", -2),
  ("d", -1),
  ("da", 1),
  ("h", 2),
  ("k", 3),
  ("M", 6),
  ("G", 9),
  ("T", 12),
]

// Returns what a symbol such as km stands for. None of the caller's `words` can redefine one.
internal fn look_up(spelling: Str, words: [Text]) -> Term? {
  for symbol in Symbol.all {
    start = spelling.strip_suffix(symbol.spelling) else continue
    if start.is_empty() { return Term { base: :symbol(symbol) } }
    if not symbol.takes_prefix { continue }
    for (letters, prefix) in prefixes {
      if start == letters { return Term { prefix, base: :symbol(symbol) } }
    }
  }

  // °C counts as a word, since no factor takes it to K.
  if spelling != "°C" and not words.any(word => word == spelling) { return none }
  Term { base: :word(spelling) }
}
