// Reads the notations that README.md lists.

import big { Integer, Nat }
import unicode
import ./cursor { Cursor, Sign, times_signs }
import ./number { Number }
import ./parse_error { ParseError }
import ./reading { Label, Limit, Margin, Measurement, Reading, Relation }
import ./unit { Unit }
import ./unit_parsing { is_at_symbol, percent_starts_unit, read_joint, read_unit }

const plus_minus_signs: List<Text> = ["±", "+/-", "+/−", "+-"]

// A spelling comes before any that it starts with.
const relation_signs: List<(Text, Relation)> = [
  ("<=", :at_most),
  ("≤", :at_most),
  ("⩽", :at_most),
  ("<", :below),
  (">=", :at_least),
  ("≥", :at_least),
  ("⩾", :at_least),
  (">", :above),
]

type Parser {
  cursor: Cursor,
  max_digits: u32,
  // The caller's own symbols, or none if units aren't to be read.
  words: [Text]? = none,
  // Whether a margin has been written outside parentheses.
  has_open_margin: Bool = false,
  // How many numbers have had an exponent of their own.
  own_exponents: Size = 0,
  // Where the exponent of the latest number starts, if it has one.
  latest_exponent: Size? = none,
  // Whether a unit came straight after the value.
  has_value_unit: Bool = false,
  // Whether that unit holds a percent sign.
  has_percent_unit: Bool = false,
  // Whether margins end in a unit too. The first that isn't a percentage decides.
  has_margin_units: Bool? = none,
  // Where the text after the latest unit starts.
  after_unit: Size? = none,
}

pub fn parse(text: Str, max_digits: u32, words: [Text]? = none) -> Reading fails ParseError {
  var parser = Parser { cursor: Cursor.new(text), max_digits, words }
  reading: Reading = match parser.relation() {
    some(relation) => :limit(parser.limit(relation))
    none => :measured(parser.measurement())
  }

  parser.cursor.expect_end()
  reading
}

pub fn parse_number(text: Str, max_digits: u32) -> Number fails ParseError {
  var parser = Parser { cursor: Cursor.new(text), max_digits }
  number = parser.value().number
  parser.cursor.expect_end()
  number
}

fn Parser.relation(edit self) -> Relation? {
  for (sign, relation) in relation_signs {
    if @cursor.eat(sign) { return relation }
  }

  none
}

fn Parser.limit(edit self, relation: Relation) -> Limit {
  threshold = @value()
  unit = @unit()
  start = @cursor.next_offset()
  if @margin(threshold) is not none { fail ParseError { problem: :margin_on_limit, offset: start } }
  Limit { relation, threshold: threshold.number, unit }
}

fn Parser.measurement(edit self) -> Measurement {
  is_grouped = @cursor.eat("(")
  value = @value()
  value_unit = @unit()
  @has_value_unit = value_unit is not none
  @has_percent_unit = value_unit?.has_percent_sign() else false
  var margins = List<Margin>()
  var final_exponent: Size? = none
  var unread = @cursor.scanner.remaining()
  while @margin(value) is some(written) {
    margin = if value_unit is some(unit) { @in_value_unit(written, unit) } else { written }
    margins.push(Margin { ..margin, label: @label() })

    // No percentage takes a shared exponent, so one that only percentages follow is still final.
    if @has_open_margin and (@latest_exponent is not none or not margin.is_percent) {
      final_exponent = @latest_exponent
    }

    // Every margin has a digit, but this shows an importer's compiler that the loop ends.
    if @cursor.scanner.remaining() >= unread { fail @cursor.error(:unexpected_text) }
    unread = @cursor.scanner.remaining()
  }

  // Some tools share the exponent of 12.3 ± 0.4e3 with the value, and others don't.
  if @own_exponents == 1 and final_exponent is some(offset) {
    fail ParseError { problem: :ambiguous_exponent, offset }
  }

  if is_grouped {
    // In accounts, (1.23) is a negative number.
    if margins.is_empty() { fail @cursor.error(:expected_margin) }
    @expect_closing()
  } else if value_unit is none
      and margins.last() is some(last)
      and last.is_percent
      and last.label is none {
    @expect_no_unit_after_percent()
  }

  unscaled = Measurement { value: value.number, margins }
  var measurement = if @own_exponents > 0 { unscaled } else { @with_shared_exponent(unscaled) }
  measurement.unit = value_unit else @unit()
  measurement
}

// The % of 0.5 ± 0.1 % K⁻¹ or 0.5 ± 0.1 %/K may be the margin's or the unit's.
fn Parser.expect_no_unit_after_percent(edit self) {
  if @words is none { return }
  _ = read_joint(edit @cursor)
  offset = @cursor.next_offset()
  if @unit() is not none { fail ParseError { problem: :percent_before_unit, offset } }
}

// Reads the unit that a margin may end in, and converts the margin to the value's.
fn Parser.in_value_unit(edit self, margin: Margin, value_unit: Unit) -> Margin {
  if margin.is_percent {
    // A data sheet's 45 %RH ± 2% means 43 to 47, and not 2% of 45.
    if @has_percent_unit { fail @cursor.error(:ambiguous_percent) }
    return margin
  }

  // Digits in parentheses count the value's own, so they can't be in another unit.
  start = @cursor.next_offset()
  own_unit = if @has_open_margin { @unit() } else { none }
  has_unit = own_unit is not none
  if @has_margin_units is some(expected) and has_unit != expected {
    fail ParseError { problem: :mixed_units, offset: start }
  }

  @has_margin_units = has_unit
  unit = own_unit else return margin
  exponent = unit.prefix_exponent_to(value_unit)
    else fail ParseError { problem: :different_margin_unit, offset: start }

  @scaled_margin(margin, exponent, start)
}

// Reads the exponent that may follow a whole measurement, and applies it to all but percentages.
fn Parser.with_shared_exponent(edit self, measurement: Measurement) -> Measurement {
  start = @cursor.next_offset()

  // In 5 mm ± 1 mm × 10³, it might belong to the last number alone.
  if @after_unit == start { return measurement }
  exponent = @exponent() else return measurement
  margins = measurement.margins.map(margin => @scaled_margin(margin, exponent, start))
  Measurement { value: @scaled(measurement.value, exponent, start), margins }
}

fn Parser.scaled_margin(self, margin: Margin, exponent: Int, start: Size) -> Margin {
  if margin.is_percent { return margin }
  lower = @scaled(margin.lower, exponent, start)
  Margin { ..margin, lower, upper: @scaled(margin.upper, exponent, start) }
}

// A number, and the exponent that it was written with and already includes.
type Written { number: Number, exponent: Int }

// Where a margin's numbers stand, which decides what they mean.
type Setting = in_the_open | in_parentheses(Written)

// One number of a margin.
type Amount { number: Number, is_percent: Bool }

fn Parser.margin(edit self, value: Written) -> Margin? {
  if @cursor.eat_any(plus_minus_signs) {
    @has_open_margin = true
    return @symmetric(:in_the_open)
  }

  if @lopsided(:in_the_open) is some(margin) {
    @has_open_margin = true
    return margin
  }

  // In 12.3 ± 0.4 (5), the 5 is more likely a count of samples than a second margin.
  if @has_open_margin or @is_at_label() or not @cursor.eat("(") { return none }
  setting = Setting.in_parentheses(value)
  margin = @lopsided(setting) else @symmetric(setting)
  @expect_closing()
  margin
}

fn Parser.symmetric(edit self, setting: Setting) -> Margin {
  amount = @amount(setting)
  Margin.symmetric(amount.number, amount.is_percent)
}

// Reads two signed sides, in either order. Beside a slash, a zero needs no sign.
fn Parser.lopsided(edit self, setting: Setting) -> Margin? {
  first_sign = @cursor.sign()
  if first_sign is none and not @is_at_zero_and_slash() { return none }
  first = @amount(setting)

  has_slash = @cursor.eat("/")
  missing_side = @cursor.error(:expected_other_side)
  second_sign = @cursor.sign()

  // Without a slash the signs have to differ, or the date 2027-01-09 would be a measurement.
  if not has_slash and (second_sign is none or second_sign == first_sign) { fail missing_side }
  second = @amount(setting)
  if second_sign is none and not second.number.is_zero() { fail missing_side }

  // A percent sign at the end covers both sides, as in +80/-20%.
  if first.is_percent and not second.is_percent and not second.number.is_zero() {
    fail @cursor.error(:mixed_percent)
  }

  one = signed(first.number, first_sign)
  other = signed(second.number, second_sign)
  (lower, upper) = if other.compare(one) <= 0 { (other, one) } else { (one, other) }

  // allow(slow-guard): it's one more comparison of two numbers that max_digits limits.
  Margin { lower, upper, is_percent: first.is_percent or second.is_percent }
}

fn Parser.is_at_zero_and_slash(self) -> Bool {
  var ahead = copy @cursor
  if not ahead.eat("0") { return false }
  ahead.scanner.skip_while(ascii_set("0.%"))
  ahead.eat("/")
}

fn Parser.amount(edit self, setting: Setting) -> Amount {
  :in_parentheses(value) = setting else {
    number = @unsigned_with_exponent().number
    return Amount { number, is_percent: @percent_sign() }
  }

  // The 5 of 1.234(5) counts the value's last digits, but the 1.2 of 12.3(1.2) means just 1.2.
  start = @cursor.next_offset()
  number = @unsigned()
  has_point = @cursor.scanner.text_since(start).contains(".")
  if not has_point {
    return Amount { number: @scaled(number, value.number.place, start), is_percent: false }
  }

  // 1.23e-2 (0.0004) and 1.23e-2(0.04) are both written for the same measurement.
  if value.exponent != 0 and @latest_exponent is some(offset) {
    fail ParseError { problem: :ambiguous_exponent, offset }
  }

  Amount { number, is_percent: false }
}

// Reads the sign that makes a margin a percentage, unless it belongs to a unit.
fn Parser.percent_sign(edit self) -> Bool {
  _ = @cursor.next_offset()
  if @cursor.scanner.peek() != '%' { return false }
  if @words is some(words) and percent_starts_unit(@cursor, words, @has_value_unit) { return false }
  @cursor.eat("%")
}

fn Parser.is_at_label(self) -> Bool {
  var ahead = copy @cursor
  if not ahead.eat("(") { return false }
  _ = ahead.next_offset()
  ahead.scanner.peek() is some(char) and unicode.is_letter(char)
}

fn Parser.label(edit self) -> Label? {
  if not @is_at_label() { return none }
  _ = @cursor.eat("(")
  start = @cursor.next_offset()
  text: Text = unicode.trim(@cursor.scanner.eat_until(')'))
  @expect_closing()
  Label.of(text) else fail ParseError { problem: :bad_label, offset: start }
}

fn Parser.value(edit self) -> Written {
  sign = @cursor.sign()
  size = @unsigned_with_exponent()
  Written { ..size, number: signed(size.number, sign) }
}

fn signed(size: Number, sign: Sign?) -> Number {
  if sign == :minus { size.negated() } else { size }
}

fn Parser.unsigned_with_exponent(edit self) -> Written {
  number = @unsigned()
  start = @cursor.next_offset()
  @latest_exponent = none
  exponent = @exponent() else return Written { number, exponent: 0 }
  @own_exponents.increment_capped()
  @latest_exponent = start
  Written { number: @scaled(number, exponent, start), exponent }
}

// Reads e-5, × 10^-5 or × 10⁻⁵, if one comes next.
fn Parser.exponent(edit self) -> Int? {
  if @words is not none and is_at_symbol(@cursor) { return none }
  if @cursor.eat("e") or @cursor.eat("E") { return @plain_exponent() }
  if not @cursor.eat_any(times_signs) { return none }
  if not @cursor.eat("10") { fail @cursor.error(:expected_exponent) }
  if @cursor.eat("^") { return @plain_exponent() }

  start = @cursor.next_offset()
  is_negative = not @cursor.eat("⁺") and @cursor.eat("⁻")
  written = @cursor.raised_digits()
  @exponent_from(written, is_negative, start)
}

fn Parser.plain_exponent(edit self) -> Int {
  start = @cursor.next_offset()
  is_negative = @cursor.sign() == :minus
  written: Text = @cursor.plain_digits()
  @exponent_from(written, is_negative, start)
}

fn Parser.exponent_from(self, written: Str, is_negative: Bool, start: Size) -> Int {
  if written.is_empty() {
    fail ParseError { problem: :expected_exponent, offset: start }
  }

  // No max_digits allows a larger one, and the sum of a place and this can't overflow.
  size = written.to_u64() else fail @too_many_digits(start)
  if size > 1 << 40 { fail @too_many_digits(start) }
  if is_negative { -Int(size) } else { Int(size) }
}

// Reads digits that may have a decimal point, as in 12, 1.20, .5 or 12.
fn Parser.unsigned(edit self) -> Number {
  start = @cursor.next_offset()
  whole = @cursor.plain_digits()
  fraction = if @cursor.scanner.eat(".") { @cursor.plain_digits() } else { "" }
  written = whole + fraction
  if written.is_empty() { fail ParseError { problem: :expected_number, offset: start } }

  magnitude = Nat.parse_decimal(written, @max_digits) else fail @too_many_digits(start)
  @scaled(Number.new(magnitude.to_integer(), 0), -fraction.size, start)
}

// Reads a unit, if they were asked for and one comes next.
fn Parser.unit(edit self) -> Unit? {
  unit = try read_unit(edit @cursor, try @words)
  @after_unit = @cursor.next_offset()
  unit
}

// Returns `number` times 10^exponent, unless that needs too many digits.
fn Parser.scaled(self, number: Number, exponent: Int, start: Size) -> Number {
  scaled = number.shifted(exponent) else fail @too_many_digits(start)
  if scaled.plain_digits() > @max_digits { fail @too_many_digits(start) }
  scaled
}

fn Parser.too_many_digits(self, offset: Size) -> ParseError {
  ParseError { problem: :too_many_digits(@max_digits), offset }
}

fn Parser.expect_closing(edit self) {
  if not @cursor.eat(")") { fail @cursor.error(:expected_closing_parenthesis) }
}
