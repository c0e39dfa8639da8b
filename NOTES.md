# Notes

## Open questions about the spec
- **How do several margins make one pair of bounds?** They're added, which is the worst case. Adding in quadrature gives narrower bounds that aren't exact, and assumes that the margins are independent.
- **What are the bounds of a bare number, such as `1.20`?** Both are the number itself. No half digit of doubt is assumed.
- **Is the exponent in `12.3 ± 0.4e3` shared?** Some tools say yes and others no, and a wrong guess is off by a factor of 1,000. So it's refused, and the message shows how to write either meaning. So is `12.3 ± 0.4e3 ± 5%`, since a shared exponent wouldn't apply to the percentage, and `1.2 ± 0.3e-3%`, whose percent sign may be a unit.
- **Does the exponent in `1.23e-2(0.04)` apply to the margin?** A table of means and errors writes the same measurement as `1.23e-2 (0.0004)`, so both are refused, unless the exponent is 0. `1.23e-2(4)` and `1.23(0.04)e-2` have one meaning, and are read.
- **Are the zeros in `1200` significant?** Yes, since they were written. `1.2e3` has two digits.
- **Should a label that names a unit or a factor in words be refused?** Today `5 ± 2 (ppm)`, `(percent)`, `(mm)`, `(x 2)` and `(times 1000)` are all plain `5 ± 2` with a label, since no list of words would be complete. The alternative is for the caller to list the labels that are allowed.
- **May a margin gain zeros without being called rounded?** It may, since its size is the same: `1.234 ± 0.01` in parentheses is `1.234(10)`, and `1e1%` is printed and rewritten as `10%`. Both read back with more digits than were written. The alternative is `1.234(0.01)` and `1e1%`, which few journals use.
- **Do the rules count the digits of the margin before or after it's rounded?** Before, and then once after, which may drop one more place. So under `:particle_data_group`, `1.000 ± 0.351` is `1.0 ± 0.4`, and not `1.00 ± 0.36`. If the smallest side rounds to zero the next smallest is counted, so at one margin digit `25.006 +5.000/+0.012` is `25.0 +5.1/-0.0`, and not `25.01 +5.00/-0.00`. The alternative is to drop that place only after a carry.
- **Should `max_digits` apply to a reading that's built by hand?** It doesn't, so even comparing two numbers takes time and memory in proportion to the distance between their places. `Number.new` could refuse far places, but would then need a way to fail.

## Rules that must always hold
1. What I wrote is what I get: the value and each margin are exact, and `1.20` isn't `1.2`.
2. A limit never turns into a measured value, or into a limit on the other side.
3. After a rewrite, the new bounds contain the old ones.
4. If a rewrite changed my value or its bounds, or dropped a digit from my value or a margin, even a zero, the result says that it was rounded.
5. A rewrite never gives my value a digit that I didn't write, and never drops, relabels or narrows a margin.
6. The text of a rewrite reads back as exactly the reading that came with it.
7. Text that's malformed or could mean two things is refused, and never guessed at.
8. No text makes parsing panic or loop forever.

## Other rules
- Zero has no sign and no significant digits, so `-0.00` is read as `0.00`. Its place still shows its precision, so shortening `± 0.00` to `± 0.0` is rounding. Converting it to or from a percentage isn't.
- A percentage is of the value's magnitude, so its upper side is still upward when the value is negative.
- A label starts with a letter, and holds no parentheses or control characters. One that starts like an exponent, such as `x10^3`, `x1e3`, `x0.001`, `e3` or `e-3 m`, is refused, whatever spaces, dashes or look-alike letters it has. So is one with a power such as `10^3` or `10⁻³` anywhere in it.
- Parenthesized digits can't follow a ± or lopsided margin, since the 5 in `12.3 ± 0.4 (5)` is often a count. `(1.23)` is refused, since in accounts it's negative.
- A lopsided margin needs both sides. Without a slash their signs have to differ, so ranges and dates are refused.
- An exponent after a closing parenthesis or a percent sign is shared, unless a number already has its own, which is refused.
- A bare number whose value is moved by rounding gains a margin that reaches back to it: `1.234` at two decimals is `1.23 ± 0.01`.
- With several margins, the widest one makes up for the value having moved.
- A symmetric margin stays symmetric when it's rounded, except in `:lopsided` notation.
- A percentage is exact if a decimal can be. Otherwise it's rounded outward to as many digits as the margin had, and at least two. Only `:margin_digits` and `:particle_data_group` shorten it.
- A measurement is written with one exponent, which is never below the last digit of any of its numbers, even a zero. So `1.5e-9 +2e-10/0` is `0.0000000015 +0.0000000002/-0`, even with `:scientific`.
- On a limit, the precision rules count the digits of its threshold. On a bare number, those that count a margin's digits do nothing.
- A rewrite isn't held to `max_digits`, so reading back a number that was close to it may need a larger one.
