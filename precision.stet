// The rules that choose where a rewrite's digits end.

import ./number { Number }

pub type Digits = u16 where it >= 1

// Chooses the last place of a rewrite.
// - `as_written`: there is none, so every digit is kept
// - `decimals(n)`: n after the point, or for a negative n, the tens, the hundreds and so on
// - `value_digits(n)`: that of the value's nth significant digit. A zero counts from its last digit
// - `margin_digits(n)`: that of the nth significant digit of the smallest side that isn't zero
// - `particle_data_group`: the same, with two if that side starts below 355, and otherwise one
//
// The value and the margins are rounded at that place if they go past it, and aren't padded to
// reach it. So a margin may be widened while the value stays as it was: at three value digits,
// 1.2 ± 0.005 is 1.2 ± 0.01. A conversion comes first, and may add digits. After a factor that
// isn't a power of ten, each number is taken to have endless digits, and so ends exactly at that
// place.
//
// A limit has just one number, and each rule counts the digits of that. A percentage has its own
// digits, which only the last two rules shorten.
pub type Precision =
  | as_written
  | decimals(i16)
  | value_digits(Digits)
  | margin_digits(Digits)
  | particle_data_group

// Returns true if the rule counts a margin's digits, and not the value's.
internal fn Precision.follows_margin(self) -> Bool {
  match self {
    :margin_digits(_) | :particle_data_group => true
    :as_written | :decimals(_) | :value_digits(_) => false
  }
}

// Returns the last place to keep, given the number whose digits the rule counts.
internal fn Precision.last_place(self, counted: Number) -> Int? {
  match self {
    :as_written => none
    :decimals(count) => -Int(count)
    :value_digits(count) | :margin_digits(count) => counted.place_of_digit(count)
    :particle_data_group => {
      first_three = counted.coefficient.magnitude.decimal().pad_end(3, '0')
      counted.place_of_digit(if first_three < "355" { 2 } else { 1 })
    }
  }
}

// Whether `after` ends where the rule says, for the rules that name a place. No rule adds a digit.
pub spec fn Precision.ends_as_asked(self, before: Number, after: Number) -> Bool {
  match self {
    :as_written => after == before
    :decimals(count) => after.place == max(before.place, -count)
    :value_digits(_) | :margin_digits(_) | :particle_data_group => after.place >= before.place
  }
}

// Returns `round_at(place)`, unless that has too many digits, as when a carry takes 9.96 at two
// digits to 10.0. Then it starts again one place higher, so the result is still only rounded once.
// `last_place_of` applies the rule that chose `place` to the result.
internal fn round_without_extra_digit<T, E>(
  place: Int,
  round_at: fn(Int) -> T fails E,
  last_place_of: fn(T) -> Int?,
) -> T fails E {
  rounded = round_at(place)
  if last_place_of(rounded) is some(allowed) and allowed > place { return round_at(place + 1) }
  rounded
}
