// A position in a text, and the signs and digits that both numbers and units are written with.

import scan
import ./parse_error { ParseError, Problem }

const digits = ascii_set("0123456789")

// Typeset tables use a true minus sign or an en dash.
internal const minus_signs: List<Text> = ["-", "−", "–"]
internal const times_signs: List<Text> = ["×", "x", "X", "*", "·", "⋅"]
internal const superscript_digits: List<Char> = "⁰¹²³⁴⁵⁶⁷⁸⁹".char_list()

// Where a space isn't allowed, a caller reads from `scanner`, which never skips one.
internal data Cursor { scanner: scan.Scanner }

internal type Sign = plus | minus

internal fn Cursor.new(text: Str) -> Cursor { Cursor { scanner: scan.new(text) } }

// Skips spaces, including the thin and non-breaking ones of typeset text, and returns the offset.
internal fn Cursor.next_offset(edit self) -> Size {
  _ = @scanner.eat_chars_while(char => char.is_space())
  @scanner.offset()
}

// Skips spaces, then consumes `token` if it comes next.
internal fn Cursor.eat(edit self, token: Str) -> Bool {
  _ = @next_offset()
  @scanner.eat(token)
}

internal fn Cursor.eat_any(edit self, tokens: [Text]) -> Bool {
  _ = @next_offset()
  for token in tokens {
    if @scanner.eat(token) { return true }
  }

  false
}

// Skips spaces, then reads a sign if one comes next.
internal fn Cursor.sign(edit self) -> Sign? {
  if @eat("+") { :plus } else if @eat_any(minus_signs) { :minus } else { none }
}

// Reads the digits that come straight next.
internal fn Cursor.plain_digits(edit self) -> Str { @scanner.eat_while(digits) }

// Reads the superscript digits that come straight next, and returns them as plain ones.
internal fn Cursor.raised_digits(edit self) -> Text {
  var written = ""
  while @scanner.peek() is some(char) and superscript_digits.find(char) is some(digit) {
    written.add_int(digit)
    _ = @scanner.next()
  }

  written
}

internal fn Cursor.expect_end(edit self) {
  if @next_offset() < @scanner.text.size { fail @error(:unexpected_text) }
}

internal fn Cursor.error(self, problem: Problem) -> ParseError {
  ParseError { problem, offset: @scanner.offset() }
}
