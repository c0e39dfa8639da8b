import ./parsing { parse_number }
import ./scaling { Scaling }

fn rounded(text: Str, precision: Precision, rounding: Round = :half_even) -> Text {
  "{Scaling.unscaled.round(parse_number(text, 5_000), precision, rounding)}"
}

test "each rule keeps the digits that it names" {
  expect rounded("1234.5678", :as_written) == "1234.5678"
  expect rounded("1234.5678", :decimals(2)) == "1234.57"
  expect rounded("1234.5678", :decimals(-2)) == "1.2e3"
  expect rounded("0.0012345", :value_digits(3)) == "0.00123"
  expect rounded("0.004", :decimals(2)) == "0.00"
}

test "no rule adds digits" {
  precision = each(Precision.decimals(32_767), :value_digits(65_535), :particle_data_group)
  expect rounded("0.2", precision) == "0.2"
  expect rounded("0.00", precision) == "0.00"
}

test "ties go the way that was asked for" {
  expect rounded("0.25", :decimals(1), :half_even) == "0.2"
  expect rounded("0.35", :decimals(1), :half_even) == "0.4"
  expect rounded("-0.25", :decimals(1), :half_up) == "-0.3"
  expect rounded("-0.25", :decimals(1), :half_down) == "-0.2"
}

test "a carry doesn't leave an extra digit" {
  expect rounded("9.96", :value_digits(2)) == "10"
  expect rounded("0.091", :margin_digits(1), :ceiling) == "0.1"
  expect rounded("9.96", :decimals(1)) == "10.0"
}

test "the Particle Data Group's rule changes exactly at 355" {
  expect Precision.particle_data_group.last_place(parse_number("0.354", 9)) == -2
  expect Precision.particle_data_group.last_place(parse_number("0.355", 9)) == -1
}

test "the Particle Data Group keeps two digits up to 354, and again from 1000" {
  expect rounded("0.1004", :particle_data_group) == "0.10"
  expect rounded("0.3549", :particle_data_group) == "0.35"
  expect rounded("0.355", :particle_data_group) == "0.4"
  expect rounded("0.949", :particle_data_group) == "0.9"
  expect rounded("0.951", :particle_data_group) == "1.0"
}
