// Compares conversions of drawn readings with a model that counts in exact fractions of the new
// unit.

import big { Integer }
import uncertainty {
  ConversionError, Limit, Measurement, Notation, Number, PercentOfZero, Precision, Reading,
  Relation, Rewritten, parse_unit, parse_with_units, rewrite,
}
import ../helpers { ends_of, measurement_of, with_unit }
import ./model { Built, Count, Doubt, Drawn, Figure, Model, Place, Rule }

table Pair    | from: Str | to: Str | times: i128 | over: i128 {
  always_ends | "in"      | "mm"    | 127         | 5
  seldom_ends | "mm"      | "in"    | 5           | 127
  often_ends  | "in"      | "ft"    | 1           | 12
  whole       | "h"       | "s"     | 3_600       | 1
  speed       | "km/h"    | "m s⁻¹" | 5           | 18
}

// A precision that may fix a last place, and one that the model can reach.
type Cut = at(Place) | value_digits(Count) | margin_digits(Count) | particle_data_group

fn Cut.precision(self) -> Precision {
  match self {
    :at(place) => :decimals(i16(-place))
    :value_digits(count) => :value_digits(count)
    :margin_digits(count) => :margin_digits(count)
    :particle_data_group => :particle_data_group
  }
}

// Sizes are counted in 1e-25 of the new unit, divided by `over`.
const finest_place = -25

fn Pair.size(self, grains: i128) -> Integer {
  Integer.from_i128(grains * @times).mul_int(1_000_000_000)
}

fn Pair.step(self, place: Int) -> Integer {
  Integer.from_int(10).pow(place - finest_place).mul(Integer.from_i128(@over))
}

fn Pair.size_of(self, number: Number) -> Integer { number.coefficient.mul(@step(number.place)) }

fn Pair.round(self, size: Integer, place: Int, rounding: Round) -> Number {
  Number.new(size.div_rounded(@step(place), rounding) else panic("no step is zero"), i32(place))
}

// Counts the digits of the smallest of `sizes` that isn't zero.
fn Pair.last_place(self, cut: Cut, sizes: [Integer]) -> Int? {
  if cut is :at(place) { return place }
  var sorted = sizes.filter(size => not size.is_zero()).map(size => size.abs())
  sorted.sort_with((a, b) => a.compare(b) < 0)
  digits = "{@round(try sorted.first(), finest_place, :down).coefficient}"
  count = match cut {
    :value_digits(asked) | :margin_digits(asked) => Int(asked)
    _ => if digits < "355" { 2 } else { 1 }
  }

  finest_place + digits.size - count
}

// A margin, as how far it reaches each way.
data Reach { down: Integer, up: Integer, is_symmetric: Bool }

fn larger(a: Integer, b: Integer) -> Integer {
  if a.compare(b) >= 0 { a } else { b }
}

fn Reach.sides(self) -> List<Integer> {
  if @is_symmetric { List.filled(2, larger(@down, @up)) } else { [@down, @up] }
}

fn Pair.reaches(self, model: Model, notation: Notation) -> List<Reach> {
  model.doubts.map(doubt => {
    (lower, upper) = doubt.sides()
    was_symmetric = lower.place == upper.place and lower.coefficient == -upper.coefficient
    Reach {
      down: @size(-doubt.offset(lower, model.value)),
      up: @size(doubt.offset(upper, model.value)),
      is_symmetric: notation == :symmetric or (was_symmetric and notation != :lopsided),
    }
  })
}

// Returns the new value, and then how far each margin reaches down and up.
fn Pair.numbers_at(
  self,
  model: Model,
  notation: Notation,
  place: Int,
  rounding: Round,
) -> List<Number> {
  exact = @size(model.value.grains())
  value = @round(exact, place, rounding)
  moved = @size_of(value).sub(exact)
  zero = Integer.from_int(0)
  var reaches = @reaches(model, notation)
  if reaches.is_empty() {
    if moved.is_zero() { return [value] }
    reaches.push(Reach { down: zero, up: zero, is_symmetric: notation != :lopsided })
  }

  // The widest margin covers as much of the move as rounding the others leaves.
  widths = reaches.map(reach => reach.down.add(reach.up))
  widest = widths.find_where(width => widths.all(other => width.compare(other) >= 0))
    else panic("there's a margin")
  var short_down = moved, short_up = moved.neg()
  for at, reach in reaches {
    if at == widest { continue }
    sides = reach.sides().map(side => @size_of(@round(side, place, :ceiling)))
    short_down = short_down.sub(sides[0].sub(reach.down))
    short_up = short_up.sub(sides[1].sub(reach.up))
  }

  reaches[widest].down = reaches[widest].down.add(larger(short_down, zero))
  reaches[widest].up = reaches[widest].up.add(larger(short_up, zero))
  [value] + reaches.flat_map(reach => reach.sides()).map(side => @round(side, place, :ceiling))
}

// The same, at the place that `cut` fixes, or none if it fixes none.
fn Pair.numbers(
  self,
  model: Model,
  notation: Notation,
  cut: Cut,
  rounding: Round,
) -> List<Number>? {
  counted: List<Integer> = if cut is :value_digits(_) {
    [@size(model.value.grains())]
  } else {
    @reaches(model, notation).flat_map(reach => reach.sides())
  }

  place = try @last_place(cut, counted)
  numbers = @numbers_at(model, notation, place, rounding)
  if notation == :percent and cut is not :value_digits(_) { return numbers }
  recounted = if cut is :value_digits(_) { numbers[..1] } else { numbers[1..] }
  if @last_place(cut, recounted.map(number => @size_of(number))) is some(next) and next > place {
    return @numbers_at(model, notation, place + 1, rounding)
  }

  numbers
}

fn numbers_of(reading: Reading) -> List<Number> {
  measurement = measurement_of(reading)
  [measurement.value]
    + measurement.margins.flat_map(margin => [margin.lower.negated(), margin.upper])
}

// Returns -1, 0 or 1 as `after` is below, at or above the exact conversion of `before`.
fn Pair.compare(self, after: Number, before: Number) -> Int {
  left = Number.new(after.coefficient.mul(Integer.from_i128(@over)), i32(after.place))
  left.compare(Number.new(before.coefficient.mul(Integer.from_i128(@times)), i32(before.place)))
}

fn Pair.check_text(self, result: Rewritten) {
  expect result.text.ends_with(" {@to}")
  expect parse_with_units(result.text) == result.reading
}

fn Pair.check(self, model: Model, notation: Notation, cut: Cut, rounding: Round) {
  original = with_unit(model.reading(), @from)
  unit = parse_unit(@to)
  expected = @numbers(model, notation, cut, rounding) else []
  result = rewrite(original, notation, cut.precision(), rounding, target: unit) catch e {
    match e {
      ConversionError(reason) => { expect reason == :no_last_place and expected.is_empty() }
      PercentOfZero(_) => { expect notation == :percent and expected[0].is_zero() }
    }

    return
  }

  @check_text(result)
  before = numbers_of(original)
  after = numbers_of(result.reading)
  expect after.first() == expected.first()
  if notation != :percent { expect after == expected }

  (lowest, highest) = model.bounds()
  (new_lowest, new_highest) = ends_of(result.reading)
  below = @compare(new_lowest, lowest)
  above = @compare(new_highest, highest)
  expect below <= 0 and above >= 0

  // A percentage of zero becomes a plain zero, which is no loss.
  var is_rounded = below != 0 or above != 0 or @compare(after[0], before[0]) != 0
  for at, number in before {
    if 0 < after[at].significant_digits() < number.significant_digits() { is_rounded = true }
  }

  expect result.is_rounded == is_rounded
}

test "a converted measurement has the model's digits, and contains the old bounds" (
  built: Built,
  pair: Pair,
  cut: Cut,
  rounding: Round,
) {
  for notation in Notation.all {
    pair.check(Model { ..built.model(), exponent: 0 }, notation, cut, rounding)
  }
}

// Drawn numbers seldom convert exactly, or land on a tie.
test "small numbers of inches are converted to feet as the model says" {
  notation = each(Notation.all)
  cut = each(Cut.at(-1), :at(-2), :value_digits(1), :margin_digits(2), :particle_data_group)
  figures = [-12, -3, 0, 3, 4, 8, 119].map(coefficient => Figure { coefficient, place: 0 })
  for value in figures {
    Pair.often_ends.check(Model { value, doubts: [], exponent: 0 }, notation, cut, :half_even)
    for at, one in figures {
      for other in figures[at..] {
        doubt = Doubt { one, other, is_percent: false, label: none }
        for count in [1, 3] {
          model = Model { value, doubts: List.filled(count, doubt), exponent: 0 }
          Pair.often_ends.check(model, notation, cut, :half_even)
        }
      }
    }
  }
}

test "a converted limit has the model's digits, and stays on its side" (
  drawn: Drawn,
  relation: Relation,
  pair: Pair,
  cut: Cut,
  notation: Notation,
  rounding: Round,
) {
  before = drawn.figure().number()
  original = Reading.limit(Limit { relation, threshold: before, unit: parse_unit(pair.from) })
  unit = parse_unit(pair.to)
  exact = pair.size(drawn.figure().grains())
  place = pair.last_place(cut, [exact]) else {
    expect rewrite(
      original,
      notation,
      cut.precision(),
      target: unit,
    ) fails ConversionError.no_last_place
    return
  }

  outward: Round = if relation is :below | :at_most { :ceiling } else { :floor }
  var threshold = pair.round(exact, place, outward)
  if pair.last_place(cut, [pair.size_of(threshold)]) is some(next) and next > place {
    threshold = pair.round(exact, next, outward)
  }

  result = rewrite(original, notation, cut.precision(), rounding, target: unit)
  pair.check_text(result)
  expect result.reading == :limit(Limit { relation, threshold, unit })
  expect result.is_rounded
    == (pair.compare(threshold, before) != 0
      or threshold.significant_digits() < before.significant_digits())
}

test "converting by a power of ten is the same as having written it" (
  built: Built,
  notation: Notation,
  rule: Rule,
  rounding: Round,
) {
  model = built.model()
  for (from, to, power) in [
    ("km", "mm", 6),
    ("mL", "m³", -6),
    ("bar", "kPa", 2),
    ("ppb", "%", -7),
  ] {
    moved = with_unit(Model { ..model, exponent: model.exponent + power }.reading(), to)
    expected: Rewritten? = rewrite(
      moved,
      notation,
      rule.precision(),
      rounding,
    ) catch PercentOfZero(_) {
      none
    }

    result: Rewritten? = rewrite(
      with_unit(model.reading(), from),
      notation,
      rule.precision(),
      rounding,
      target: parse_unit(to),
    ) catch PercentOfZero(_) {
      none
    }

    expect result == expected
  }
}
