import big { Integer }
import ./number { Number }

pub type SmallPlace = i32 where -4 <= it <= 4

pub fn decimal(coefficient: Int, place: i32) -> Number {
  Number.new(Integer.from_int(coefficient), place)
}
