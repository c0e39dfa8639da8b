// Why a text is refused.

// Says what's wrong with a text, and at which byte.
pub data ParseError { problem: Problem, offset: Size }

pub type Problem =
  | expected_number
  | expected_margin
  | expected_closing_parenthesis
  | expected_exponent
  | ambiguous_exponent
  | expected_other_side
  | mixed_percent
  | bad_label
  | margin_on_limit
  | unexpected_text
  | too_many_digits(u32)
  | unknown_unit
  | bad_power
  | ambiguous_slash
  | ambiguous_min
  | ambiguous_percent
  | mixed_units
  | different_margin_unit
  | percent_before_unit

pub ParseError is Shown {
  fn text(self) -> Text {
    message: Text = match @problem {
      :expected_number => "expected a number"
      :expected_margin => "expected a margin, as in (1.2 ± 0.3)"
      :expected_closing_parenthesis => "expected a closing parenthesis"
      :expected_exponent => "expected an exponent, as in e-5 or × 10^-5"
      :ambiguous_exponent =>
        "write (1.2 ± 0.3)e4 if this exponent is shared, or 1.2e0 ± 0.3e4 if it isn't"
      :expected_other_side => "expected the margin's other side, as in +0.2/-0.1"
      :mixed_percent => "both sides of a margin must be percentages, or neither"
      :bad_label => "expected a label, such as (stat)"
      :margin_on_limit => "a limit can't have a margin"
      :unexpected_text => "unexpected text"
      :too_many_digits(limit) => "a number needs more than max_digits ({limit}) digits"
      :unknown_unit => "expected a unit's symbol, such as mm, or one of the listed words"
      :bad_power => "expected a power from -9 to 9, as in m^-2 or m⁻²"
      :ambiguous_slash =>
        "only one symbol may follow a unit's slash, so use powers, as in W·m⁻¹·K⁻¹"
      :ambiguous_min => "write ≥5 mm if min is a limit, or 5 mm·min if it's minutes"
      :ambiguous_percent =>
        "write (12.3 ± 0.4) % if this sign is the unit, or (12.3 ± 0.4%) % if it isn't"
      :mixed_units => "every margin that isn't a percentage must have a unit, or none"
      :different_margin_unit => "a margin's unit may only differ from the value's in its prefixes"
      :percent_before_unit =>
        "write (0.5 ± 0.1%) K⁻¹ if the margin is a percentage, or (0.5 ± 0.1) % K⁻¹ if it isn't"
    }

    "at byte {@offset}: {message}"
  }
}
