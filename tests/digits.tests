// Checks that a rewrite keeps as many digits as were asked for, and widens no more than it must. A
// rewrite that threw away too much would still contain the old bounds.

import big { Integer }
import uncertainty { Limit, Measurement, Notation, Number, Precision, Reading, Relation, rewrite }
import ../helpers { ends_of, limit_of, measurement_of }
import ./model { Built, Count, Doubt, Drawn, Figure, Model, Place }

// Lopsided notation rounds each side by itself.
fn rounded(model: Model, precision: Precision, rounding: Round) -> Measurement {
  measurement_of(rewrite(model.reading(), :lopsided, precision, rounding).reading)
}

fn rounded_at(model: Model, place: Int, rounding: Round) -> Measurement {
  rounded(model, :decimals(i16(-place)), rounding)
}

// Returns each margin's lower and upper offset.
fn offsets(model: Model) -> List<(Number, Number)> {
  model.doubts.map(doubt => {
    (lower, upper) = doubt.sides()
    (model.number(doubt.offset(lower, model.value)), model.number(doubt.offset(upper, model.value)))
  })
}

// Returns the place of the first digit of the smallest side that isn't zero.
fn first_place(margins: [(Number, Number)]) -> Int? {
  margins
    .flat_map(((lower, upper)) => [lower, upper])
    .filter(side => not side.is_zero())
    .map(side => side.place + side.significant_digits() - 1)
    .min()
}

// Returns true if `side` is `needed`, or is past it by less than one at `place`.
fn just_covers(side: Number, needed: Number, place: Int) -> Bool {
  excess = side.subtract(needed)
  not excess.is_negative() and excess.compare(Figure { coefficient: 1, place }.number()) < 0
}

test "a value has just the digits that were asked for, if it had them" (
  built: Built,
  count: Count,
  rounding: Round,
) {
  original = built.model().reading()
  had = if built.value.coefficient == 0 { 0 } else { "{Int(built.value.coefficient).abs()}".size }
  for notation in Notation.all {
    if notation == :percent and had == 0 { continue }
    result = rewrite(original, notation, :value_digits(count), rounding)
    expect result.reading.value()?.significant_digits() == min(had, count)
  }
}

test "the smallest side decides the last place, which is one higher after a carry" (
  built: Built,
  count: Count,
  rounding: Round,
) {
  model = built.model()
  result = rounded(model, :margin_digits(count), rounding)
  first = first_place(offsets(model)) else {
    expect result == rounded(model, :as_written, rounding)
    return
  }

  place = first - count + 1
  plain = rounded_at(model, place, rounding)
  new_first = first_place(plain.margins.map(margin => (margin.lower, margin.upper))) else first
  expect result == if new_first > first { rounded_at(model, place + 1, rounding) } else { plain }
}

test "each side is rounded outward, and only one margin goes any further than that" (
  built: Built,
  drawn_place: Place,
  rounding: Round,
) {
  model = built.model()
  if model.doubts.is_empty() { return }
  place = drawn_place + model.exponent
  result = rounded_at(model, place, rounding)
  (lowest, highest) = model.bounds()
  (new_lowest, new_highest) = ends_of(:measured(result))

  var stretched = 0
  for at, (lower, upper) in offsets(model) {
    margin = result.margins[at]
    expect margin.lower.place >= place and margin.upper.place >= place

    // A side may only be stretched as far as it takes to reach the old bound.
    is_lower_plain = just_covers(margin.lower.negated(), lower.negated(), place)
    is_upper_plain = just_covers(margin.upper, upper, place)
    expect is_lower_plain or just_covers(new_lowest.negated(), lowest.negated(), place)
    expect is_upper_plain or just_covers(new_highest, highest, place)
    if not is_lower_plain or not is_upper_plain { stretched += 1 }
  }

  expect stretched <= 1
}

test "a limit has just the digits that were asked for, if it had them" (
  threshold: Drawn,
  relation: Relation,
  count: Count,
) {
  original = Reading.limit(Limit { relation, threshold: threshold.figure().number() })
  had = if threshold.coefficient == 0 { 0 } else { "{Int(threshold.coefficient).abs()}".size }
  for precision in [Precision.value_digits(count), :margin_digits(count)] {
    limit = limit_of(rewrite(original, :plus_minus, precision).reading)
    expect limit.threshold.significant_digits() == min(had, count)
  }
}

test "a percentage is exact if a decimal can be, and otherwise covers its margin by under a digit" (
  value: Drawn,
  side: Drawn,
) {
  if value.coefficient == 0 { return }
  doubt = Doubt { one: side.figure(), other: side.figure(), is_percent: false, label: none }
  original = Model { value: value.figure(), doubts: [doubt], exponent: 0 }.reading()
  result = rewrite(original, :percent)

  // An i16 has at most 15 factors of 2 or 5.
  can_end = i128(side.coefficient) * 1_000_000_000_000_000 % i128(value.coefficient) == 0
  expect result.is_rounded == not can_end
  if can_end { return }

  // The two sides are the same number rounded each way, so they should be one last digit apart.
  margin = measurement_of(result.reading).margins[0]
  nearer = if side.coefficient > 0 { margin.lower } else { margin.upper }
  digits = max("{Int(side.coefficient).abs()}".size, 2)
  last_digit = Figure { coefficient: 1, place: nearer.place + nearer.significant_digits() - digits }
  expect margin.upper.subtract(margin.lower).compare(last_digit.number()) == 0
}

// Returns `side` as a percentage of `value`, rounded up to the digits that the side has, and at
// least two. It's none if a decimal can be exact.
fn inexact_percentage(side: Figure, value: Figure) -> Number? {
  divisor = i128(value.coefficient.abs())
  dividend = i128(side.coefficient) * 1_000_000_000_000_000_000
  if dividend % divisor == 0 { return none }
  digits = max("{side.coefficient.abs()}".size, 2)

  // Starting from far too many digits, this drops one at a time until there are few enough.
  var count = -(-dividend).floor_div(divisor)
  var place = side.place - value.place + 2 - 18
  while "{count.abs()}".size > digits {
    count = -(-count).floor_div(10)
    place += 1
  }

  // A percentage is written without an exponent.
  for _ in 0..place { count *= 10 }
  Number.new(Integer.from_i128(count), i32(min(place, 0)))
}

fn check_percentage(side: Figure, value: Figure) {
  if value.coefficient == 0 { return }
  upper = inexact_percentage(side, value) else return
  mirrored = inexact_percentage(Figure { ..side, coefficient: -side.coefficient }, value)
  doubt = Doubt { one: side, other: side, is_percent: false, label: none }
  result = rewrite(Model { value, doubts: [doubt], exponent: 0 }.reading(), :percent)
  margin = measurement_of(result.reading).margins[0]
  expect margin.upper == upper
  expect margin.lower.negated() == mirrored
}

test "a percentage that can't be exact has its margin's count of digits, and at least two" (
  value: Drawn,
  side: Drawn,
) {
  check_percentage(side.figure(), value.figure())

  // Drawn numbers seldom carry, so these values put the percentage beside a power of ten.
  for scale in [1, 10, 100, 1_000] {
    for step in [-1, 1] {
      coefficient = Int(side.coefficient) * scale + step
      check_percentage(side.figure(), Figure { coefficient, place: value.place })
    }
  }
}
