// Which texts can name a margin.

import unicode

// A margin's name, such as "stat". It's written in parentheses, so it mustn't look like digits.
pub type Label = Text where is_label(it)

internal fn is_label(text: Str) -> Bool {
  chars = text.char_list()
  [first, ..] = chars else return false

  unicode.is_letter(first)
    and not may_be_factor(text)
    and text == unicode.trim(text)
    and not chars.any(char => char is '(' | ')' or char.is_unsafe_to_print())
}

// Taking (x10^3), (e-3 m) or (in units of 10⁻³) for a label would lose a factor of 1,000.
fn may_be_factor(text: Str) -> Bool {
  var visible = ""
  for char in text.chars {
    if not char.is_space() and not unicode.is_default_ignorable(char) { visible.push_char(char) }
  }

  has_power_of_ten(visible) or starts_with_factor(visible)
}

// Looks anywhere for 10 and then ^ or a superscript.
fn has_power_of_ten(text: Str) -> Bool {
  text.split_text("10")[1..].any(rest => {
    rest.decode_char(0) is some((char, _))
      and char is '^' | '⁺' | '⁻' | '⁰' | '¹' | '²' | '³' | '⁴'..='⁹'
  })
}

// Looks for x or e and then a number. Any number counts if its first digit is from 0 to 9. Raised,
// lowered and wide digits also make names, such as χ² and x₁, so those have to spell a power.
fn starts_with_factor(text: Str) -> Bool {
  // NFKC turns those digits, and wide and italic letters, into plain characters.
  folded = unicode.nfkc(text).char_list()
  [letter, ..] = folded else return false
  if is_x(letter) {
    return has_plain_digit_after_letter(text) or spells_power_after_x(folded[1..])
  }

  is_e(letter) and (has_plain_digit_after_letter(text) or spells_power_after_e(folded[1..]))
}

// Returns true if at most a sign and a point stand between the first letter and a digit from 0 to
// 9, as in x1,000, E-3 and x-.5. The text mustn't be folded yet, or every digit would be plain.
fn has_plain_digit_after_letter(text: Str) -> Bool {
  (start, rest) = unicode.split_prefix_where(text, char => not char.is_digit())
  not rest.is_empty() and match unicode.nfkc(start).char_list() {
    [_] | [_, '.'] => true
    [_, sign] | [_, sign, '.'] | [_, '.', sign] => is_sign(sign)
    _ => false
  }
}

// The digits here were raised, lowered or wide before they were folded, as in x¹⁰, x₁₀, x０.００１
// and x１e３.
fn spells_power_after_x(folded: [Char]) -> Bool {
  match folded {
    ['1', '0', ..] | ['0', '.', ..] => true
    ['1', 'e' | 'E', next, ..] => is_part_of_power(next)
    _ => false
  }
}

// Finds the exponents of e⁻³, e₃ and e^3.
fn spells_power_after_e(folded: [Char]) -> Bool {
  [first, ..] = folded else return false
  end = folded.find_where(char => not is_part_of_power(char))
  power = folded.first_items(end else folded.size)

  // Words may follow a power that has no sign, as in the label E² term.
  power.any(char => char.is_digit()) and (end is none or not first.is_digit())
}

// The escapes are the Cyrillic and Greek letters that are typed for x and e.
fn is_x(char: Char) -> Bool {
  char is 'x' | 'X' | '\u{445}' | '\u{425}' | '\u{3c7}' | '\u{3a7}'
}

fn is_e(char: Char) -> Bool { char is 'e' | 'E' | '\u{435}' | '\u{415}' | '\u{395}' }

fn is_sign(char: Char) -> Bool {
  char is '+' | '−' or unicode.category(char) == :dash_punctuation
}

fn is_part_of_power(char: Char) -> Bool { char is '0'..='9' | '^' or is_sign(char) }
