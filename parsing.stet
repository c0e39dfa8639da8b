// Reads the notations that README.md lists. What has been read of a measurement is kept in a Draft,
// whose methods say what may come next.

import big { Integer, Nat }
import unicode
import ./cursor { Cursor, Sign, times_signs }
import ./draft { Draft, OwnExponent, Setting, WrittenMargin, WrittenNumber }
import ./label { Label }
import ./number { Number }
import ./parse_error { ParseError }
import ./reading { Limit, Margin, Measurement, Reading, Relation }
import ./unit { Unit }
import ./unit_parsing { is_at_symbol, percent_starts_unit, read_joint, read_unit }

const plus_minus_signs: List<Text> = ["±", "+/-", "+/−", "+-"]

// A spelling comes before any that it starts with.
const relation_signs: List<(Text, Relation)> = [
  ("<=", :at_most),
  ("≤", :at_most),
  ("⩽", :at_most),
  ("<", :below),
  (">=", :at_least),
  ("≥", :at_least),
  ("⩾", :at_least),
  (">", :above),
]

type Parser {
  cursor: Cursor,
  max_digits: u32,
  // The caller's own symbols, or none if units aren't to be read.
  words: [Text]? = none,
}

pub fn parse(text: Str, max_digits: u32, words: [Text]? = none) -> Reading fails ParseError {
  var parser = Parser { cursor: Cursor.new(text), max_digits, words }
  reading: Reading = match parser.relation() {
    some(relation) => :limit(parser.limit(relation))
    none => :measured(parser.measurement())
  }

  parser.cursor.expect_end()
  reading
}

pub fn parse_number(text: Str, max_digits: u32) -> Number fails ParseError {
  var parser = Parser { cursor: Cursor.new(text), max_digits }
  number = parser.value().number
  parser.cursor.expect_end()
  number
}

fn Parser.relation(edit self) -> Relation? {
  for (sign, relation) in relation_signs {
    if @cursor.eat(sign) { return relation }
  }

  none
}

fn Parser.limit(edit self, relation: Relation) -> Limit {
  // A margin is only read to be refused, so the draft doesn't need the unit.
  draft = Draft { value: @value() }
  unit = @unit()
  offset = @cursor.next_offset()
  if @margin(draft) is not none { fail ParseError { problem: :margin_on_limit, offset } }
  Limit { relation, threshold: draft.value.number, unit }
}

fn Parser.measurement(edit self) -> Measurement {
  var draft = Draft { is_grouped: @cursor.eat("("), value: @value(), value_unit: @unit() }
  @add_margins(edit draft)
  @end_margins(draft)

  var measurement = if draft.allows_shared_exponent() {
    @with_shared_exponent(draft.into_measurement())
  } else {
    draft.into_measurement()
  }

  if measurement.unit is none { measurement.unit = @unit() }
  measurement
}

// Reads each margin, with its own unit and its label.
fn Parser.add_margins(edit self, edit draft: Draft) {
  // A data sheet's 45 %RH ± 2% means 43 to 47, and not 2% of 45. The unit is searched here, and not
  // at each margin, since a long unit with many margins would then take quadratic time.
  refuses_percentages = draft.value_unit?.has_percent_sign() else false

  var unread = @cursor.scanner.remaining()
  loop {
    found = @margin(draft) else break
    if refuses_percentages and found.margin.is_percent { fail @cursor.error(:ambiguous_percent) }
    var written = @with_own_unit(found, draft)
    written.margin.label = @label()
    draft.margins.push(written)

    // Every margin has a digit, but this shows an importer's compiler that the loop ends.
    if @cursor.scanner.remaining() >= unread { fail @cursor.error(:unexpected_text) }
    unread = @cursor.scanner.remaining()
  }
}

// Refuses margins whose ending has two meanings, and closes any parenthesis around them.
fn Parser.end_margins(edit self, draft: Draft) {
  if draft.exponent_that_may_be_shared() is some(exponent) {
    fail ParseError { problem: :ambiguous_exponent, offset: exponent.offset }
  }

  if draft.is_percent_sign_unsettled() { @expect_no_unit_after_percent() }
  if draft.is_grouped {
    // In accounts, (1.23) is a negative number.
    if draft.margins.is_empty() { fail @cursor.error(:expected_margin) }
    @expect_closing()
  }
}

// The unit may be joined to the sign, as in 0.5 ± 0.1 %/K.
fn Parser.expect_no_unit_after_percent(edit self) {
  if @words is none { return }
  _ = read_joint(edit @cursor)
  offset = @cursor.next_offset()
  if @unit() is not none { fail ParseError { problem: :percent_before_unit, offset } }
}

// After a value with a unit, reads the one that a plain margin may end in, and converts the margin.
fn Parser.with_own_unit(edit self, take written: WrittenMargin, draft: Draft) -> WrittenMargin {
  value_unit = draft.value_unit else return written
  if written.margin.is_percent { return written }

  // Digits in parentheses count the value's own, so they can't be in another unit.
  start = @cursor.next_offset()
  own_unit = if written.setting == :in_the_open { @unit() } else { none }
  if not draft.allows_plain_margin(has_own_unit: own_unit is not none) {
    fail ParseError { problem: :mixed_units, offset: start }
  }

  unit = own_unit else return written
  exponent = unit.prefix_exponent_to(value_unit)
    else fail ParseError { problem: :different_margin_unit, offset: start }

  margin = @move_margin_point(written.margin, exponent, start)
  WrittenMargin { ..written, margin, has_own_unit: true }
}

// Reads the exponent that may follow a whole measurement, and applies it to all but percentages.
fn Parser.with_shared_exponent(edit self, take measurement: Measurement) -> Measurement {
  start = @cursor.next_offset()
  exponent = @exponent() else return measurement
  value = @move_point(measurement.value, exponent, start)
  margins = measurement.margins.map(margin => @move_margin_point(margin, exponent, start))
  Measurement { value, margins, unit: measurement.unit }
}

// One number of a margin.
type Amount { number: Number, exponent: OwnExponent? = none, is_percent: Bool = false }

fn Parser.margin(edit self, draft: Draft) -> WrittenMargin? {
  if @cursor.eat_any(plus_minus_signs) { return @symmetric(:in_the_open, draft) }
  if @lopsided(:in_the_open, draft) is some(written) { return written }

  if not draft.allows_margin_in_parentheses() or @is_at_label() { return none }
  if not @cursor.eat("(") { return none }
  written = @lopsided(:in_parentheses, draft) else @symmetric(:in_parentheses, draft)
  @expect_closing()
  written
}

fn Parser.symmetric(edit self, setting: Setting, draft: Draft) -> WrittenMargin {
  amount = @amount(setting, draft)
  margin = Margin.symmetric(amount.number, amount.is_percent)
  WrittenMargin { margin, setting, last_exponent: amount.exponent }
}

// Reads two signed sides, in either order. Beside a slash, a zero needs no sign.
fn Parser.lopsided(edit self, setting: Setting, draft: Draft) -> WrittenMargin? {
  first_sign = @cursor.sign()
  if first_sign is none and not @is_at_zero_and_slash() { return none }
  first = @amount(setting, draft)

  has_slash = @cursor.eat("/")
  missing_side = @cursor.error(:expected_other_side)
  second_sign = @cursor.sign()

  // Without a slash the signs have to differ, or the date 2027-01-09 would be a measurement.
  if not has_slash and (second_sign is none or second_sign == first_sign) { fail missing_side }
  second = @amount(setting, draft)
  if second_sign is none and not second.number.is_zero() { fail missing_side }

  // A percent sign at the end covers both sides, as in +80/-20%.
  if first.is_percent and not second.is_percent and not second.number.is_zero() {
    fail @cursor.error(:mixed_percent)
  }

  one = signed(first.number, first_sign)
  other = signed(second.number, second_sign)
  (lower, upper) = if other.compare(one) <= 0 { (other, one) } else { (one, other) }

  // allow(slow-guard): it's one more comparison of two numbers that max_digits limits.
  margin = Margin { lower, upper, is_percent: first.is_percent or second.is_percent }
  WrittenMargin { margin, setting, first_exponent: first.exponent, last_exponent: second.exponent }
}

fn Parser.is_at_zero_and_slash(self) -> Bool {
  var ahead = copy @cursor
  if not ahead.eat("0") { return false }
  ahead.scanner.skip_while(ascii_set("0.%"))
  ahead.eat("/")
}

fn Parser.amount(edit self, setting: Setting, draft: Draft) -> Amount {
  if setting == :in_parentheses { return Amount { number: @number_in_parentheses(draft) } }
  WrittenNumber { number, exponent } = @unsigned_with_exponent()
  Amount { number, exponent, is_percent: @percent_sign(draft) }
}

// The 5 of 1.234(5) counts the value's last digits, but the 1.2 of 12.3(1.2) means just 1.2.
fn Parser.number_in_parentheses(edit self, draft: Draft) -> Number {
  start = @cursor.next_offset()
  number = @unsigned()
  has_point = @cursor.scanner.text_since(start).contains(".")
  if not has_point { return @move_point(number, draft.value.number.place, start) }

  if draft.exponent_that_may_cover_parentheses() is some(exponent) {
    fail ParseError { problem: :ambiguous_exponent, offset: exponent.offset }
  }

  number
}

// Reads the sign that makes a margin a percentage, unless it belongs to a unit.
fn Parser.percent_sign(edit self, draft: Draft) -> Bool {
  _ = @cursor.next_offset()
  if @cursor.scanner.peek() != '%' { return false }
  value_has_unit = draft.value_unit is not none
  if @words is some(words) and percent_starts_unit(@cursor, words, value_has_unit) { return false }
  @cursor.eat("%")
}

fn Parser.is_at_label(self) -> Bool {
  var ahead = copy @cursor
  if not ahead.eat("(") { return false }
  _ = ahead.next_offset()
  ahead.scanner.peek() is some(char) and unicode.is_letter(char)
}

fn Parser.label(edit self) -> Label? {
  if not @is_at_label() { return none }
  _ = @cursor.eat("(")
  start = @cursor.next_offset()
  text: Text = unicode.trim(@cursor.scanner.eat_until(')'))
  @expect_closing()
  Label.of(text) else fail ParseError { problem: :bad_label, offset: start }
}

fn Parser.value(edit self) -> WrittenNumber {
  sign = @cursor.sign()
  size = @unsigned_with_exponent()
  WrittenNumber { ..size, number: signed(size.number, sign) }
}

fn signed(size: Number, sign: Sign?) -> Number {
  if sign == :minus { size.negated() } else { size }
}

fn Parser.unsigned_with_exponent(edit self) -> WrittenNumber {
  number = @unsigned()
  offset = @cursor.next_offset()
  power = @exponent() else return WrittenNumber { number }
  WrittenNumber {
    number: @move_point(number, power, offset),
    exponent: OwnExponent { power, offset },
  }
}

// Reads e-5, × 10^-5 or × 10⁻⁵, if one comes next.
fn Parser.exponent(edit self) -> Int? {
  if @words is not none and is_at_symbol(@cursor) { return none }
  if @cursor.eat("e") or @cursor.eat("E") { return @plain_exponent() }
  if not @cursor.eat_any(times_signs) { return none }
  if not @cursor.eat("10") { fail @cursor.error(:expected_exponent) }
  if @cursor.eat("^") { return @plain_exponent() }

  start = @cursor.next_offset()
  is_negative = not @cursor.eat("⁺") and @cursor.eat("⁻")
  written = @cursor.raised_digits()
  @exponent_from(written, is_negative, start)
}

fn Parser.plain_exponent(edit self) -> Int {
  start = @cursor.next_offset()
  is_negative = @cursor.sign() == :minus
  written: Text = @cursor.plain_digits()
  @exponent_from(written, is_negative, start)
}

fn Parser.exponent_from(self, written: Str, is_negative: Bool, start: Size) -> Int {
  if written.is_empty() {
    fail ParseError { problem: :expected_exponent, offset: start }
  }

  // No max_digits allows a larger one, and the sum of a place and this can't overflow.
  size = written.to_u64() else fail @too_many_digits(start)
  if size > 1 << 40 { fail @too_many_digits(start) }
  if is_negative { -Int(size) } else { Int(size) }
}

// Reads digits that may have a decimal point, as in 12, 1.20, .5 or 12.
fn Parser.unsigned(edit self) -> Number {
  start = @cursor.next_offset()
  whole = @cursor.plain_digits()
  fraction = if @cursor.scanner.eat(".") { @cursor.plain_digits() } else { "" }
  written = whole + fraction
  if written.is_empty() { fail ParseError { problem: :expected_number, offset: start } }

  magnitude = Nat.parse_decimal(written, @max_digits) else fail @too_many_digits(start)
  @move_point(Number.new(magnitude.to_integer(), 0), -fraction.size, start)
}

// Reads a unit, if they were asked for and one comes next.
fn Parser.unit(edit self) -> Unit? { read_unit(edit @cursor, try @words) }

// Returns `number` times 10^exponent, unless that needs too many digits.
fn Parser.move_point(self, take number: Number, exponent: Int, start: Size) -> Number {
  moved = number.checked_with_point_moved(exponent) else fail @too_many_digits(start)
  if moved.plain_digits() > @max_digits { fail @too_many_digits(start) }
  moved
}

fn Parser.move_margin_point(self, margin: Margin, exponent: Int, start: Size) -> Margin {
  if margin.is_percent { return margin }
  lower = @move_point(margin.lower, exponent, start)
  Margin { ..margin, lower, upper: @move_point(margin.upper, exponent, start) }
}

fn Parser.too_many_digits(self, offset: Size) -> ParseError {
  ParseError { problem: :too_many_digits(@max_digits), offset }
}

fn Parser.expect_closing(edit self) {
  if not @cursor.eat(")") { fail @cursor.error(:expected_closing_parenthesis) }
}
