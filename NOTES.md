# Notes

## Rules that must always hold
1. What I wrote is what I get: the value and each margin are exact, and `1.20` isn't `1.2`.
2. A limit never turns into a measured value, or into a limit on the other side.
3. After a rewrite, the new bounds contain the old ones, or their exact conversion if the unit changed.
4. If a rewrite changed my value or its bounds, or dropped a digit from my value or a margin, even a zero, the result says that it was rounded. Moving the point for a new unit is no change, and nor is the 273.15 between °C and K, even if it leaves fewer significant digits. After any other factor, it says so exactly when the value or the bounds moved from their exact conversion, or a number lost significant digits.
5. A rewrite never gives my value or my limit a digit that I didn't write, unless it converts between °C and K, or by a factor that isn't a power of ten. It never drops, relabels or narrows a margin.
6. The text of a rewrite reads back as exactly the reading that came with it, unit and all.
7. Text that's malformed or could mean two things is refused, and never guessed at.
8. No text makes parsing panic or loop forever.
9. A unit is never dropped or guessed, and never changes unless the numbers change to match.
10. A value or a limit that's converted as written from °C to K and back is the same temperature.

## Other rules
### Reading numbers and margins
- The zeros in `1200` are significant, since they were written, and `1.2e3` has two digits. Zero has no sign and no significant digits, so `-0.00` is read as `0.00`.
- A percentage is of the value's magnitude, so its upper side is still upward when the value is negative.
- Parenthesized digits can't follow a ± or lopsided margin, since the 5 in `12.3 ± 0.4 (5)` is often a count. `(1.23)` is refused, since in accounts it's negative.
- A lopsided margin needs both sides. Without a slash their signs have to differ, so ranges and dates are refused.
- An exponent after a closing parenthesis or a percent sign is shared. It's refused if a number already has its own, or if it comes straight after a unit, as in `5 mm × 10³`. A text's only exponent is also refused if it's on a margin's last number and at most percentages follow, as in `12.3 ± 0.4e3 ± 5%`, `1.2 ± 0.3e-3%` and `1.2 g ± 3e-4 g`. Before a number with a point in parentheses, the value's exponent has to be 0.
- A space may come before an exponent's sign, as in `5e -2`, but not after it.
- A label starts with a letter, and holds no parentheses or control characters. It can't have a power of ten anywhere in it. If it starts with x or e, one sign and one point may both stand before the digit that refuses it, as in `x-.5`, and any dash is a sign. Digits that are raised, lowered or wide, or come after `^`, only refuse it if they spell a power, so `x¹⁰`, `x₁₀`, `E²` and `e^3` are refused, while `χ²`, `x₁` and `E² term` are labels.
- The look-alikes of x and e are the Cyrillic х and е and the Greek χ in either case, the Greek capital Ε, and wide or italic forms.

### Reading units
- Spaces may stand around a unit's `·` or `/`, but not in or before a power. A unit can't start with its `/`, and `min` after a space is refused even with a power. So write `min⁻¹`, `L/min` or `L·min⁻¹`.
- `Ω` is the Greek letter U+03A9 and `·` is U+00B7. Their look-alikes are refused in a unit.
- A listed word that's already a symbol keeps its usual meaning. One that starts like a number or an exponent, or holds a space, a sign, a parenthesis, a power, `·` or `/`, is never matched.
- A margin's own unit has the value's symbols and powers in the same order, however they're spelled, so `5 m/s ± 2 mm·s⁻¹` is read. It comes at the margin's end and covers both sides, so `25 mm +0.2 mm/-0.1 mm` is refused. A margin in parentheses can't have one.
- A `%` after a margin is a unit's if it starts a listed word such as `%RH`, or the margin's own longer unit, as in `12.3 %/h ± 0.4 %/h`. Otherwise it makes a percentage, which the unit can only follow after a label, a closing parenthesis or a shared exponent. That holds even if the margin ends in a zero with no `%`, so `100 +80%/-0 nF` is refused.

### Rewriting
- A margin may gain zeros without being called rounded: `1.234 ± 0.01` in parentheses is `1.234(10)`, and `1e1%` is written as `10%`.
- A zero's place shows its precision, so shortening `± 0.00` to `± 0.0` is rounding. Converting it to or from a percentage isn't.
- If rounding moves the value, the widest margin makes up for it. A bare number gains a margin that reaches back, so `1.234` at two decimals is `1.23 ± 0.01`.
- If the smallest side rounds to zero, and the next smallest has more digits than the rule allows, the last place moves up by just one. So at one margin digit `25.00006 +5.00000/+0.00012` is `25.000 +5.001/-0.000`.
- On a limit, the precision rules count the digits of its threshold. On a bare number, those that count a margin's digits do nothing, unless a conversion needs a last place.
- A symmetric margin stays symmetric when it's rounded, except in `:lopsided` notation.
- A percentage is exact if a decimal can be. Otherwise it's rounded outward to as many digits as the margin had, and at least two, even after a carry. With `:margin_digits(n)` it's rounded to n instead. Only that rule and `:particle_data_group` shorten a percentage.
- A measurement is written with one exponent, which is never below the last digit of any of its numbers, even a zero. So `1.5e-9 +2e-10/0` is `0.0000000015 +0.0000000002/-0`, even with `:scientific`.
- A rewrite isn't held to `max_digits`, so reading back a number that was close to it, or was converted to thousands of digits, may need a larger one.

### Converting
- After a factor that isn't a power of ten, a zero ends at the rule's place like any other number, and has no significant digits to lose. A percentage's digits aren't endless, and follow the margin as it was written, so `1.250 ± 0.005 in` at three margin digits is `(31.750 ± 0.4%) mm`.
- Between °C and K, `:percent` starts from the plain margin that a percentage became, and its digits. So `20.0 °C ± 5%` gives `(293.15 ± 0.35%) K`, rounded.
- °C or K is alone if it's the only symbol and its power is 1, so `K¹` converts to °C, and `K·m/m` doesn't.
- A proportion with a slash has the dimension of what's before the slash, even if that's none. So `cm⁻¹/m⁻¹` doesn't convert to `mm/m`, nor `ppm/%` to `mg/kg`. Without a slash, a proportion has a positive and a negative power, in either order, so `Hz·s` isn't one.
