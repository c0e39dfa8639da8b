// Reads a unit, such as kN/m². `words` are always the caller's own symbols.

import ./cursor { Cursor, minus_signs, superscript_digits, times_signs }
import ./parse_error { ParseError }
import ./unit { Power, Term, Unit, look_up }

// These have a meaning of their own next to a unit, so no symbol holds one.
const symbol_stops: List<Char> = "()±+-−–×*·⋅/^⁺⁻".char_list() + superscript_digits

internal fn parse_unit(text: Str, words: [Text]) -> Unit fails ParseError {
  var cursor = Cursor.new(text)
  unit = read_unit(edit cursor, words) else fail cursor.error(:unknown_unit)
  cursor.expect_end()
  unit
}

// Reads a unit, if one comes next.
internal fn read_unit(edit cursor: Cursor, words: [Text]) -> Unit? {
  start = cursor.next_offset()
  if not is_at_symbol(cursor) { return none }

  var terms: List<Term> = [read_term(edit cursor, words)]
  var has_slash = false
  var unread = cursor.scanner.remaining()
  while read_joint(edit cursor) is some(joint) {
    offset = cursor.next_offset()
    term = read_term(edit cursor, words)
    if joint == :space and term.base == :symbol(:minute) {
      fail ParseError { problem: :ambiguous_min, offset }
    }

    // Some take the K of W/m·K to be above the line, and others below it.
    if has_slash { fail ParseError { problem: :ambiguous_slash, offset } }
    has_slash = joint == :slash
    terms.push(if has_slash { term.inverse() } else { term })

    // No symbol is empty, but this shows an importer's compiler that the loop ends.
    if cursor.scanner.remaining() >= unread { fail cursor.error(:unexpected_text) }
    unread = cursor.scanner.remaining()
  }

  Unit.new(cursor.scanner.text_since(start), terms)
}

internal type Joint = dot | slash | space

// Reads what joins a symbol to the next. If no symbol follows, it doesn't even skip spaces.
internal fn read_joint(edit cursor: Cursor) -> Joint? {
  var ahead = copy cursor
  joint: Joint = if ahead.eat("·") { :dot } else if ahead.eat("/") { :slash } else { :space }
  if ahead.next_offset() == cursor.scanner.offset() or not is_at_symbol(ahead) { return none }
  cursor = ahead
  joint
}

// Returns true if what comes next could only be a symbol, whether or not it's a known one.
internal fn is_at_symbol(cursor: Cursor) -> Bool {
  var ahead = copy cursor
  _ = ahead.next_offset()
  first = ahead.scanner.peek() else return false
  if first is '0'..='9' | '.' or not is_in_symbol(first) { return false }

  // 5eV has a unit, and 5e-3 has an exponent even if the caller lists e.
  if ahead.eat_any(times_signs) { return not ahead.eat("10") }
  if not ahead.eat("e") and not ahead.eat("E") { return true }
  _ = ahead.sign()
  ahead.plain_digits().is_empty()
}

// Returns true if the percent sign at the cursor starts a listed word such as %RH. After a value
// that has a unit, it may also start the margin's own, as in 5 %/h ± 1 %/h.
internal fn percent_starts_unit(cursor: Cursor, words: [Text], value_has_unit: Bool) -> Bool {
  var ahead = copy cursor
  symbol = ahead.scanner.eat_chars_while(is_in_symbol)
  if symbol != "%" { return look_up(symbol, words) is not none }
  value_has_unit and (read_joint(edit ahead) is not none or read_power(edit ahead) != 1)
}

fn is_in_symbol(char: Char) -> Bool { not char.is_space() and not symbol_stops.has(char) }

fn read_term(edit cursor: Cursor, words: [Text]) -> Term {
  unknown = cursor.error(:unknown_unit)
  term = look_up(cursor.scanner.eat_chars_while(is_in_symbol), words) else fail unknown
  Term { ..term, power: read_power(edit cursor) }
}

// Reads the ^-2 or ⁻² that may come straight after a symbol.
fn read_power(edit cursor: Cursor) -> Power {
  bad_power = cursor.error(:bad_power)
  var is_negative = false, written = ""
  if cursor.scanner.eat("^") {
    is_negative = not cursor.scanner.eat("+") and minus_signs.any(sign => cursor.scanner.eat(sign))
    written = cursor.plain_digits()
  } else {
    is_negative = not cursor.scanner.eat("⁺") and cursor.scanner.eat("⁻")
    written = cursor.raised_digits()
  }

  if cursor.scanner.offset() == bad_power.offset { return 1 }
  size = Power.of(written.to_int() else fail bad_power) else fail bad_power
  if is_negative { -size } else { size }
}
