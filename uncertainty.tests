// Returns the new text, after "≈ " if it was rounded.
fn rewritten(text: Str, notation: Notation) -> Text {
  result = rewrite(parse(text), notation)
  expect parse(result.text) == result.reading
  if result.is_rounded { "≈ {result.text}" } else { result.text }
}

test "a change of notation alone rounds nothing" {
  expect rewritten("1.2340(50)", :plus_minus) == "1.2340 ± 0.0050"
  expect rewritten("12.3 ± 0.4", :parentheses) == "12.3(4)"
  expect rewritten("12.3 ± 0.4", :lopsided) == "12.3 +0.4/-0.4"
  expect rewritten("1.23(+4/-2)e-7", :plus_minus) == "(1.23 +0.04/-0.02)e-7"
  expect rewritten("1.20", each(Notation.all)) == "1.20"
}

test "a coarse margin is counted in the value's last digits" {
  expect rewritten("1.234 ± 0.01", :parentheses) == "1.234(10)"
  expect rewritten("25.0 +0.1/0", :parentheses) == "25.0(+1/-0)"
}

test "a percentage becomes an exact margin" {
  expect rewritten("12.3 ± 2%", :plus_minus) == "12.3 ± 0.246"
  expect rewritten("4.70e3 ± 10%", :parentheses) == "4.70(47)e3"
  expect rewritten("100 +80/-20% (rated)", :plus_minus) == "100 +80/-20 (rated)"
}

test "making a margin symmetric takes its wider side, and says so" {
  expect rewritten("5 +0.2/-0.1", :symmetric) == "≈ 5 ± 0.2"
  expect rewritten("25 -0.007/-0.020", :symmetric) == "≈ 25 ± 0.020"
  expect rewritten("5 +0.2/-0.2", :symmetric) == "5 ± 0.2"
}

test "a limit is a limit in every notation" {
  expect rewritten("<0.050", each(Notation.all)) == "<0.050"
  expect rewritten(">= 3", each(Notation.all)) == "≥3"
}

test "a percentage is exact if it can be" {
  expect rewritten("200 ± 3", :percent) == "200 ± 1.5%"
  expect rewritten("-200 ± 3.00", :percent) == "-200 ± 1.50%"
  expect rewritten("1024 ± 1", :percent) == "1024 ± 0.09765625%"
  expect rewritten("5 +1/-0.0", :percent) == "5 +20%/-0%"
  expect rewritten("12.3 ± 2.0%", :percent) == "12.3 ± 2.0%"
}

test "a percentage that never ends is rounded outward" {
  expect rewritten("1.234(5)", :percent) == "≈ 1.234 ± 0.41%"
  expect rewritten("3.000(100)", :percent) == "≈ 3.000 ± 3.34%"
  expect rewritten("3 +2/+1", :percent) == "≈ 3 +67%/+33%"
}

test "no percentage of zero covers a margin" {
  expect rewrite(parse("0.0 ± 0.1"), :percent) fails PercentOfZero {}
  expect rewritten("0.0 ± 5%", :percent) == "0.0 ± 5%"
}
