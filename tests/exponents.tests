// An exponent that's applied to the wrong numbers, or to none, gives an answer that looks right and
// is off by a power of ten. These tests draw the texts in which that could happen.

import uncertainty { parse }
import ./model { Place }

data Term { digits: u8, power: Place? }

fn Term.spelled(self) -> Text {
  if @power is some(power) { "{@digits}e{power}" } else { "{@digits}" }
}

data OpenMargin { first: Term?, last: Term, is_percent: Bool, has_label: Bool }

fn OpenMargin.spelled(self) -> Text {
  start = if @first is some(first) { "+{first.spelled()}/-" } else { "± " }
  " {start}{@last.spelled()}{if @is_percent { "%" } else { "" }}"
    + if @has_label { " (a)" } else { "" }
}

fn is_read(text: Str) -> Bool {
  _ = parse(text) catch e {
    expect e.problem == :ambiguous_exponent
    return false
  }

  true
}

// A shared exponent doesn't apply to a percentage, so a writer may put it on either side of one.
test "a percentage at the end neither raises a doubt about an exponent, nor settles one" (
  value: Term,
  has_last_digits: Bool,
  margins: List<OpenMargin>,
) {
  var text = value.spelled() + if has_last_digits { "(3)" } else { "" }
  for margin in margins.first_items(3) { text.add(margin.spelled()) }
  for ending in [" ± 5%", " +2/-1% (scale) ± 5%"] { expect is_read(text + ending) == is_read(text) }
}

test "parentheses with a point say what the same margin does in the open, or are refused" (
  value: Term,
  whole: u8,
  fraction: u8,
) {
  size = "{whole}.{fraction}"
  for (inside, open) in [(size, "± {size}"), ("+{size}/-.5", "+{size}/-.5")] {
    text = "{value.spelled()} ({inside})"
    if is_read(text) { expect parse(text) == parse("{value.spelled()} {open}") }
    expect is_read(text) == ((value.power else 0) == 0)
  }
}
