// Rewrites readings that were built by hand, so that the writer gets some that no generated text
// would give it.

import uncertainty {
  Exponent, Label, Limit, Notation, Precision, Reading, Relation, parse, rewrite,
}
import ./checks { check_rewrite }
import ./model { Built, Doubt, Drawn, Figure, Model, Rule, has_bounds }

test "a built measurement prints as itself, and has the model's bounds" (built: Built) {
  model = built.model()
  expect parse("{model.reading()}") == model.printed()
  expect has_bounds(model.reading(), model.bounds())
}

test "a built measurement's text reads back" (
  built: Built,
  rule: Rule,
  rounding: Round,
  style: Exponent,
) {
  for notation in Notation.all {
    check_rewrite(built.model(), notation, rule, rounding, style)
  }
}

// How a number is written depends on whether it's zero, and on whether it ends before, with or
// after the others. Generated places seldom coincide, so this tries each arrangement.
test "a value and two sides read back, wherever each of them ends" {
  figures =
    [-2, 0, 1].flat_map(place => [0, -5, 96].map(coefficient => Figure { coefficient, place }))
  notation = each(Notation.all)
  style = each(Exponent.all)
  rule = each(Rule.keep, :margin_digits(1))
  for value in figures {
    for at, one in figures {
      for other in figures[at..] {
        doubt = Doubt { one, other, is_percent: false, label: none }
        check_rewrite(
          Model { value, doubts: [doubt], exponent: 0 },
          notation,
          rule,
          :half_even,
          style,
        )
      }
    }
  }
}

fn check_label(label: Label) {
  one = Figure { coefficient: 4, place: -2 }
  doubt = Doubt { one, other: Figure { ..one, coefficient: -4 }, is_percent: false, label }
  for exponent in [0, 9] {
    model = Model {
      value: Figure { coefficient: 123, place: -2 },
      doubts: [doubt, doubt],
      exponent,
    }

    for notation in Notation.all {
      check_rewrite(model, notation, :keep, :half_even, :automatic)
    }
  }
}

test "a label that looks like part of a measurement reads back" {
  check_label(each("e", "E+", "x", "a ± 1", "k=2, 95%", "p<0.05", "a +1/-2", "λ\u{a0}²", "a3 e3"))
}

test "any label reads back" (start: Char, rest: Text) {
  for text in ["{start}{rest}", "a{start}", "e{rest}"] {
    if Label.of(text) is some(label) { check_label(label) }
  }
}

test "a built limit's text reads back, with its own sign" (
  threshold: Drawn,
  exponent: i8,
  rule: Rule,
  notation: Notation,
  style: Exponent,
) {
  signs = [(Relation.below, "<"), (:at_most, "≤"), (:above, ">"), (:at_least, "≥")]
  for (relation, sign) in signs {
    original = Reading.limit(Limit { relation, threshold: threshold.figure().number(exponent) })
    result = rewrite(original, notation, rule.precision(), exponent: style)
    expect result.text.starts_with(sign)
    expect parse(result.text) == result.reading
    expect parse("{original}") == original
  }
}

test "a measurement can be rewritten at the furthest places that can be built" {
  exponent = each(Int(i32.min_value()) + 3, Int(i32.max_value()))
  plain = Doubt {
    one: Figure { coefficient: 71, place: -3 },
    other: Figure { coefficient: -2, place: 0 },
    is_percent: false,
    label: none,
  }

  doubts: List<Doubt> = [plain, Doubt { ..plain, is_percent: true }]
  model = Model { value: Figure { coefficient: 997, place: -1 }, doubts, exponent }
  precision = each(Precision.as_written, :value_digits(2), :margin_digits(1))
  notation = each(Notation.all)
  near = rewrite(Model { ..model, exponent: 100 }.reading(), notation, precision)
  expect parse(near.text) == near.reading

  // The text should differ from that of a nearby measurement only in its exponent.
  expected = near.text.replace("e101", "e{exponent + 1}").replace("e102", "e{exponent + 2}")
  expect rewrite(model.reading(), notation, precision).text == expected
}
