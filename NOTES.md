# Notes

## Open questions about the spec
- **How do several margins make one pair of bounds?** They're added, which is the worst case. Adding in quadrature gives narrower bounds that aren't exact, and assumes that the margins are independent.
- **What are the bounds of a bare number, such as `1.20`?** Both are the number itself. No half digit of doubt is assumed.
- **Is the exponent in `12.3 ± 0.4e3` shared?** Some tools say yes and others no, and a wrong guess is off by a factor of 1,000. So it's refused, and the message shows how to write either meaning.
- **Are the zeros in `1200` significant?** Yes, since they were written. `1.2e3` has two digits.

## Rules that must always hold
1. What I wrote is what I get: the value and each margin are exact, and `1.20` isn't `1.2`.
2. A limit never turns into a measured value, or into a limit on the other side.
3. After a rewrite, the new bounds contain the old ones.
4. If a rewrite changed my value, its digits or its bounds, the result says that it was rounded.
5. A rewrite never gives my value a digit that I didn't write, and never drops, relabels or narrows a margin.
6. The text of a rewrite reads back as exactly the reading that came with it.
7. Text that's malformed or could mean two things is refused, and never guessed at.
