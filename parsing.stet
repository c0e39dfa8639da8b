// Reads the notations that README.md lists.

import big { Integer, Nat }
import scan
import unicode
import ./number { Number }
import ./reading { Label, Limit, Margin, Measurement, Reading, Relation }

// Says what's wrong with a text, and at which byte.
pub data ParseError { problem: Problem, offset: Size }

pub type Problem =
  | expected_number
  | expected_closing_parenthesis
  | bad_label
  | margin_on_limit
  | unexpected_text
  | too_many_digits(u32)

pub ParseError is Shown {
  fn text(self) -> Text {
    message: Text = match @problem {
      :expected_number => "expected a number"
      :expected_closing_parenthesis => "expected a closing parenthesis"
      :bad_label => "expected a label, such as (stat)"
      :margin_on_limit => "a limit can't have a margin"
      :unexpected_text => "unexpected text"
      :too_many_digits(limit) => "a number needs more than max_digits ({limit}) digits"
    }

    "at byte {@offset}: {message}"
  }
}

const digits = ascii_set("0123456789")

// Typeset tables use a true minus sign or an en dash.
const minus_signs: List<Text> = ["-", "−", "–"]
const plus_minus_signs: List<Text> = ["±", "+/-", "+/−", "+-"]

// A spelling comes before any that it starts with.
const relation_signs: List<(Text, Relation)> = [
  ("<=", :at_most),
  ("≤", :at_most),
  ("⩽", :at_most),
  ("<", :below),
  (">=", :at_least),
  ("≥", :at_least),
  ("⩾", :at_least),
  (">", :above),
]

type Parser { scanner: scan.Scanner, max_digits: u32 }

pub fn parse(text: Str, max_digits: u32) -> Reading fails ParseError {
  var parser = Parser { scanner: scan.new(text), max_digits }
  reading: Reading = match parser.relation() {
    some(relation) => :limit(parser.limit(relation))
    none => :measured(parser.measurement())
  }

  parser.expect_end()
  reading
}

pub fn parse_number(text: Str, max_digits: u32) -> Number fails ParseError {
  var parser = Parser { scanner: scan.new(text), max_digits }
  number = parser.value()
  parser.expect_end()
  number
}

fn Parser.relation(edit self) -> Relation? {
  for (sign, relation) in relation_signs {
    if @eat(sign) { return relation }
  }

  none
}

fn Parser.limit(edit self, relation: Relation) -> Limit {
  threshold = @value()
  start = @next_offset()
  if @margin() is not none { fail ParseError { problem: :margin_on_limit, offset: start } }
  Limit { relation, threshold }
}

fn Parser.measurement(edit self) -> Measurement {
  value = @value()
  var margins = List<Margin>()
  while @margin() is some(margin) { margins.push(Margin { ..margin, label: @label() }) }
  Measurement { value, margins }
}

fn Parser.margin(edit self) -> Margin? {
  if not @eat_any(plus_minus_signs) { return none }
  size = @unsigned()
  Margin.symmetric(size, is_percent: @eat("%"))
}

fn Parser.label(edit self) -> Label? {
  if not @eat("(") { return none }
  start = @next_offset()
  text: Text = unicode.trim(@scanner.eat_until(')'))
  @expect_closing()
  Label.of(text) else fail ParseError { problem: :bad_label, offset: start }
}

fn Parser.value(edit self) -> Number {
  sign = @sign()
  size = @unsigned()
  if sign == :minus { size.negated() } else { size }
}

type Sign = plus | minus

fn Parser.sign(edit self) -> Sign? {
  if @eat("+") { :plus } else if @eat_any(minus_signs) { :minus } else { none }
}

// Reads digits that may have a decimal point, as in 12, 1.20, .5 or 12.
fn Parser.unsigned(edit self) -> Number {
  start = @next_offset()
  whole = @scanner.eat_while(digits)
  fraction = if @scanner.eat(".") { @scanner.eat_while(digits) } else { "" }
  written = whole + fraction
  if written.is_empty() { fail ParseError { problem: :expected_number, offset: start } }

  magnitude = Nat.parse_decimal(written, @max_digits) else fail @too_many_digits(start)
  @scaled(Number.new(magnitude.to_integer(), 0), -fraction.size, start)
}

// Returns `number` times 10^exponent, unless that needs too many digits.
fn Parser.scaled(self, number: Number, exponent: Int, start: Size) -> Number {
  scaled = number.shifted(exponent)
  if scaled.plain_digits() > @max_digits { fail @too_many_digits(start) }
  scaled
}

fn Parser.too_many_digits(self, offset: Size) -> ParseError {
  ParseError { problem: :too_many_digits(@max_digits), offset }
}

fn Parser.expect_closing(edit self) {
  if not @eat(")") { fail @error(:expected_closing_parenthesis) }
}

fn Parser.expect_end(edit self) {
  if @next_offset() < @scanner.text.size { fail @error(:unexpected_text) }
}

fn Parser.error(self, problem: Problem) -> ParseError {
  ParseError { problem, offset: @scanner.offset() }
}

// Skips spaces, including the thin and non-breaking ones of typeset text, and returns the offset.
fn Parser.next_offset(edit self) -> Size {
  _ = @scanner.eat_chars_while(char => char.is_space())
  @scanner.offset()
}

// Skips spaces, then consumes `token` if it comes next.
fn Parser.eat(edit self, token: Str) -> Bool {
  _ = @next_offset()
  @scanner.eat(token)
}

fn Parser.eat_any(edit self, tokens: [Text]) -> Bool {
  for token in tokens {
    if @eat(token) { return true }
  }

  false
}
