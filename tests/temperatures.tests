// Compares conversions between °C and K with a model that adds 273.15 in machine integers.

import uncertainty {
  Limit, Measurement, Notation, PercentOfZero, Reading, Relation, Rewritten, Unit, parse_unit,
  parse_with_units, rewrite,
}
import ../helpers { limit_of, with_unit }
import ./model { Built, Doubt, Drawn, Figure, Model, Rule, has_bounds }

// A degree is 10^`exponent` of the unit, and water freezes at `freezing` hundredths of one.
table Scale | spelling: Str | exponent: Int | freezing: Int {
  celsius   | "°C"          | 0             | 0
  kelvin    | "K"           | 0             | 27_315
  milli     | "mK"          | 3             | 27_315
  femto     | "fK"          | 15            | 27_315
  deca      | "daK"         | -1            | 27_315
  tera      | "TK"          | -12           | 27_315
}

fn Scale.unit(self) -> Unit { parse_unit(@spelling) }

fn both_ways() -> List<(Scale, Scale)> {
  Scale.all[1..].flat_map(kelvins => [(Scale.celsius, kelvins), (kelvins, Scale.celsius)])
}

// The model's figures are in degrees.
fn Scale.measurement(self, model: Model) -> Reading {
  with_unit(Model { ..model, exponent: @exponent }.reading(), @spelling)
}

fn Scale.limit(self, relation: Relation, degrees: Figure) -> Reading {
  :limit(Limit { relation, threshold: degrees.number(@exponent), unit: @unit() })
}

fn shifted(degrees: Figure, from: Scale, to: Scale) -> Figure {
  offset = Figure { coefficient: to.freezing - from.freezing, place: -2 }
  place = min(degrees.place, -2)
  step = Figure { coefficient: 1, place }.grains()
  Figure { coefficient: Int((degrees.grains() + offset.grains()) / step), place }
}

// A share keeps the zeros that reach the value's last digit, or that the percentage had digits for.
fn share(percent: Figure, value: Figure) -> Figure {
  var coefficient = percent.coefficient * value.coefficient.abs()
  if coefficient == 0 { return Figure { coefficient, place: value.place } }
  var place = percent.place + value.place - 2
  digits = "{percent.coefficient}".size
  while coefficient % 10 == 0 and place < value.place and "{coefficient}".size > digits {
    coefficient /= 10
    place += 1
  }

  Figure { coefficient, place }
}

fn shifted_model(model: Model, from: Scale, to: Scale) -> Model {
  doubts = model.doubts.map(doubt => {
    if not doubt.is_percent { return doubt }
    (lower, upper) = doubt.sides()
    one = share(upper, model.value)
    Doubt { one, other: share(lower, model.value), is_percent: false, label: doubt.label }
  })

  Model { ..model, value: shifted(model.value, from, to), doubts }
}

// Returns none if a margin would be a percentage of zero.
fn attempt(
  reading: Reading,
  notation: Notation,
  rule: Rule,
  rounding: Round,
  target: Unit?,
) -> Rewritten? {
  result = rewrite(
    reading,
    notation,
    rule.precision(),
    rounding,
    target: target,
  ) catch PercentOfZero(_) {
    return none
  }

  expect parse_with_units(result.text) == result.reading
  result
}

test "converting a temperature is the same as having written it in the new unit" (
  built: Built,
  notation: Notation,
  rule: Rule,
  rounding: Round,
) {
  model = built.model()
  for (from, to) in both_ways() {
    expect attempt(from.measurement(model), notation, rule, rounding, to.unit())
      == attempt(to.measurement(shifted_model(model, from, to)), notation, rule, rounding, none)
  }
}

test "converting a limit on a temperature is the same as having written it in the new unit" (
  drawn: Drawn,
  relation: Relation,
  notation: Notation,
  rule: Rule,
  rounding: Round,
) {
  degrees = drawn.figure()
  for (from, to) in both_ways() {
    expect attempt(from.limit(relation, degrees), notation, rule, rounding, to.unit())
      == attempt(to.limit(relation, shifted(degrees, from, to)), notation, rule, rounding, none)
  }
}

// Goes through the text, as a caller who keeps a table would.
fn there_and_back(original: Reading, notation: Notation, from: Scale, to: Scale) -> Reading {
  there = rewrite(original, notation, target: to.unit())
  back = rewrite(parse_with_units(there.text), notation, target: from.unit())
  expect not there.is_rounded and not back.is_rounded
  expect back.reading.unit() == original.unit()
  back.reading
}

test "a temperature that goes there and back is the same, and has the same bounds" (
  built: Built,
  relation: Relation,
) {
  for (from, to) in both_ways() {
    model = Model { ..built.model(), exponent: from.exponent }
    value = model.value.number(from.exponent)
    for notation in [Notation.parentheses, :plus_minus, :lopsided] {
      back = there_and_back(from.measurement(model), notation, from, to)
      expect back.value()?.compare(value) == 0 and has_bounds(back, model.bounds())
    }

    limit = limit_of(there_and_back(from.limit(relation, model.value), :percent, from, to))
    expect limit.relation == relation and limit.threshold.compare(value) == 0
  }
}
