// A plain model of a measurement, in machine integers, with none of the package's arithmetic.

import big { Integer }
import uncertainty { Label, Margin, Measurement, Number, Precision, Reading }

// The number `coefficient` × 10^`place`.
pub data Figure { coefficient: Int, place: Int }

// A margin. Its sides may be in either order.
pub data Doubt { one: Figure, other: Figure, is_percent: Bool, label: Label? }

// All but its percentages are multiplied by 10^`exponent`.
pub data Model { value: Figure, doubts: List<Doubt>, exponent: Int }

// Sizes are counted in grains of 1e-16, which is fine enough for any percentage of any value here.
const finest_place = -16

pub fn Figure.grains(self) -> i128 {
  var grains = i128(@coefficient)
  for _ in finest_place..@place { grains *= 10 }
  grains
}

pub fn Figure.number(self, exponent: Int = 0) -> Number {
  Number.new(Integer.from_int(@coefficient), i32(@place + exponent))
}

// Returns the lower side and the upper. Of two that are the same size, the first is the upper.
pub fn Doubt.sides(self) -> (Figure, Figure) {
  if @one.grains() < @other.grains() { (@one, @other) } else { (@other, @one) }
}

pub fn Doubt.offset(self, side: Figure, value: Figure) -> i128 {
  if not @is_percent { return side.grains() }
  coefficient = side.coefficient * value.coefficient.abs()
  Figure { coefficient, place: side.place + value.place - 2 }.grains()
}

// Builds the reading from the package's records, without parsing anything.
pub fn Model.reading(self) -> Reading {
  margins = @doubts.map(doubt => {
    (lower, upper) = doubt.sides()
    exponent = if doubt.is_percent { 0 } else { @exponent }
    Margin {
      lower: lower.number(exponent),
      upper: upper.number(exponent),
      is_percent: doubt.is_percent,
      label: doubt.label,
    }
  })

  :measured(Measurement { value: @value.number(@exponent), margins })
}

pub fn Model.bounds(self) -> (Number, Number) {
  var lowest = @value.grains(), highest = @value.grains()
  for doubt in @doubts {
    (lower, upper) = doubt.sides()
    lowest += doubt.offset(lower, @value)
    highest += doubt.offset(upper, @value)
  }

  (@number(lowest), @number(highest))
}

pub fn Model.number(self, grains: i128) -> Number {
  Number.new(Integer.from_i128(grains), i32(finest_place + @exponent))
}

pub fn has_bounds(reading: Reading, bounds: (Number, Number)) -> Bool {
  reading.bounds().lower?.value.compare(bounds.0) == 0
    and reading.bounds().upper?.value.compare(bounds.1) == 0
}

// Returns what the reading's printed form says. A percentage is printed without an exponent, so
// 1e1% gains a zero.
pub fn Model.printed(self) -> Reading {
  doubts = @doubts.map(doubt => {
    if not doubt.is_percent { return doubt }
    Doubt { ..doubt, one: doubt.one.down_to_ones(), other: doubt.other.down_to_ones() }
  })

  Model { ..self, doubts }.reading()
}

fn Figure.down_to_ones(self) -> Figure {
  if @place <= 0 { return self }
  Figure { coefficient: @coefficient * Int(10).pow(@place), place: 0 }
}

// What tests draw, to make a model from.
pub type Place = Int where -7 <= it <= 3

pub data Drawn { coefficient: i16, place: Place }

pub data DrawnMargin { one: Drawn, other: Drawn?, is_percent: Bool, label: Text }

pub data Built { value: Drawn, margins: List<DrawnMargin>, exponent: i8 } where margins.size <= 3

pub fn Drawn.figure(self) -> Figure { Figure { coefficient: @coefficient, place: @place } }

pub fn Built.model(self) -> Model {
  doubts = @margins.map(margin => {
    one = margin.one.figure()
    other = margin.other?.figure() else Figure { ..one, coefficient: -one.coefficient }
    Doubt { one, other, is_percent: margin.is_percent, label: Label.of(margin.label) }
  })

  Model { value: @value.figure(), doubts, exponent: @exponent }
}

pub type Count = u16 where 1 <= it <= 5

// A precision that's likely to drop some digits.
pub type Rule =
  | keep
  | decimals(i8)
  | value_digits(Count)
  | margin_digits(Count)
  | particle_data_group

pub fn Rule.precision(self) -> Precision {
  match self {
    :keep => :as_written
    :decimals(count) => :decimals(count)
    :value_digits(count) => :value_digits(count)
    :margin_digits(count) => :margin_digits(count)
    :particle_data_group => :particle_data_group
  }
}
