import ./helpers { decimal }

fn bounds_of(value: Number, margins: List<Margin>) -> Text {
  "{Reading.measured(Measurement { value, margins }).bounds()}"
}

fn percent(size: Number) -> Margin { Margin.symmetric(size, is_percent: true) }

test "a bare number is its own bounds" { expect bounds_of(decimal(120, -2), []) == "[1.20, 1.20]" }

test "margins add up" {
  lopsided = Margin { lower: decimal(-1, -2), upper: decimal(2, -1) }
  expect bounds_of(decimal(123, -1), [Margin.symmetric(decimal(4, -1))]) == "[11.9, 12.7]"
  expect bounds_of(decimal(5, 0), [lopsided, Margin.symmetric(decimal(1, 0))]) == "[3.99, 6.2]"
}

test "a percentage is exact, and is of the value's magnitude" {
  expect bounds_of(decimal(123, -1), [percent(decimal(2, 0))]) == "[12.054, 12.546]"
  expect bounds_of(decimal(100, 0), [percent(decimal(5, 0))]) == "[95, 105]"
  expect bounds_of(decimal(100, 0), [percent(decimal(50, -1))]) == "[95.0, 105.0]"
  expect bounds_of(decimal(0, -1), [percent(decimal(5, 0))]) == "[0.0, 0.0]"

  lopsided = Margin { lower: decimal(-20, 0), upper: decimal(80, 0), is_percent: true }
  expect bounds_of(decimal(-100, 0), [lopsided]) == "[-120, -20]"
}

test "a limit has one bound and no value" {
  (relation, expected) = each(
    (Relation.below, "(-∞, 0.05)"),
    (Relation.at_most, "(-∞, 0.05]"),
    (Relation.above, "(0.05, ∞)"),
    (Relation.at_least, "[0.05, ∞)"),
  )

  reading = Reading.limit(Limit { relation, threshold: decimal(5, -2) })
  expect "{reading.bounds()}" == expected
  expect reading.value() is none
  expect reading.bounds().has(decimal(50, -3)) == (relation is :at_most | :at_least)
  expect reading.bounds().has(decimal(-1, 0)) == (relation is :below | :at_most)
}

test "a symmetric margin ignores the sign of its size" {
  expect Margin.symmetric(decimal(each(4, -4), -1))
    == Margin { lower: decimal(-4, -1), upper: decimal(4, -1) }
}
