test "a label starts with a letter, and fits between parentheses on one line" {
  expect is_label(each("stat", "syst.", "beam energy", "λ", "k=2"))
  expect not is_label(each("", "2", "+1", " a", "a ", "a)b", "a(b", "a\nb", "x10^3"))
}
