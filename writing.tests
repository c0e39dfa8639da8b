import ./parsing { parse }

fn written(text: Str, notation: Notation, style: Exponent = :automatic) -> Text {
  write(parse(text, 5_000), notation, style)
}

test "a reading prints as it's usually written" {
  text = each(
    "1.20",
    "-12.3 ± 0.40",
    "5 +0.2/-0.1",
    "25 +0.035/+0.022",
    "25 +0/-0.1",
    "100 +80%/-20%",
    "4.7e3 ± 10%",
    "(1.23 ± 0.04 (stat) ± 2% (scale))e-7",
    "<0.050",
    "≥1.2e3",
  )

  expect "{parse(text, 5_000)}" == text
}

test "lopsided notation writes both sides, even if they're the same" {
  expect written("12.3 ± 0.4", :lopsided) == "12.3 +0.4/-0.4"
}

test "parentheses count last digits" {
  expect written("1.2340 ± 0.0050", :parentheses) == "1.2340(50)"
  expect written("1.234 +0.005/-0.012", :parentheses) == "1.234(+5/-12)"
  expect written("(6.67 ± 0.05 (a) ± 0.12 (b))e-11", :parentheses) == "6.67(5)(a)(12)(b)e-11"
}

test "parentheses don't add a digit to the value" {
  expect written("1.2 ± 0.05", :parentheses) == "1.2(0.05)"
  expect written("5.0 +0.1/-0.05", :parentheses) == "5.0(+0.1/-0.05)"
  expect written("1.2e3 ± 50", :parentheses) == "1.2(0.050)e3"
}

test "the exponent is the caller's choice" {
  expect written("0.0000123(4)", :plus_minus, :automatic) == "(1.23 ± 0.04)e-5"
  expect written("0.0000123(4)", :plus_minus, :plain) == "0.0000123 ± 0.0000004"
  expect written("0.0000123(4)", :plus_minus, :engineering) == "(12.3 ± 0.4)e-6"
  expect written("123.4(5)", :parentheses, :scientific) == "1.234(5)e2"
  expect written("(0.0 ± 3.0)e-7", :plus_minus, :scientific) == "(0.0 ± 3.0)e-7"
}

test "no exponent style invents zeros" {
  expect written("1.2e3", :plus_minus, each(Exponent.all)) == "1.2e3"
  expect written("1.5e-9 +2e-10/0", :plus_minus, :scientific) == "0.0000000015 +0.0000000002/-0"
  expect written("1.2e5", :plus_minus, :engineering) == "0.12e6"
  expect written("1234 ± 1e2 ± 1", :plus_minus, :plain) == "(1.234 ± 0.1 ± 0.001)e3"
}
