# Reviews

## 2027-01-09, at 2bd29de
### What I tried
All through the public functions, from a caller that isn't committed:
- About 250 odd texts: signs and exponents beside units, `%` in each position, listed words, `s-1` for a power, dates, fractions and digit separators.
- 300,000 drawn rewrites, in every notation, precision, rounding mode and exponent style, compared with exact fractions. About a third were between °C and K, with prefixes, and a third by a factor. None narrowed its bounds, moved without saying so, lost its unit, or read back differently.
- Temperatures at and near 0 °C, with percentages, and in units such as `K¹`, `°C·%` and `°C⁻¹`. I found nothing wrong in the conversion, or in the refusal of `100 ± 5% Ω`.
- Numbers of 5,000 digits, 65,535 digits asked for, 100,000 margins, a unit of 5,000 symbols and a label of 1 MB. Each took under a second.

### Bugs
1. **An exponent that may be shared is guessed at, if the whole text is in parentheses.**
   - Input: `parse_with_units("(1.60 ± 0.02 × 10⁻¹⁹) J")`.
   - Right answer: a refusal, `:ambiguous_exponent`, as for `1.60 ± 0.02 × 10⁻¹⁹ J`. The parentheses are the usual ones in front of a unit, and don't stand between the exponent and either number. Rule 7 in NOTES.md refuses text that could mean two things, and its rule on exponents says that this holds "if there are units". Neither README.md nor NOTES.md makes an exception for parentheses.
   - What it did: read 1.60 J ± 2e-21 J, with no warning. In eV at three value digits that's `(9.99 ± 0.01)e18 eV`, where the writer meant `(0.999 ± 0.013) eV`.
   - Likewise, `(6.02 ± 0.01 × 10²³) mol⁻¹` is read as 6.02 ± 1e21, and `parse("(12.3 ± 0.4e3)")` has the bounds [-387.7, 412.3]. `(1.2 ± 0.3e-3%)` and `(1.2 g ± 3e-4 g)` are read too, though NOTES.md names each as refused without the parentheses.
   - One line of parsing.tests expects `(100 ± 2e1 ± 5%)` to be read, so the author may have meant this. If the owner wants it, README.md has to say so.

### For the owner to decide
These follow the notes or the tickets, but each can give a user a wrong number with no warning.
- **A percentage margin on a unit that holds `%` is relative.** With `%RH` listed, `45 %RH ± 2%` has the bounds [44.1, 45.9], where a data sheet usually means [43, 47]. `12.3 %/h ± 0.4 %` and `0.5 % K⁻¹ ± 0.1 %` are read the same way, though `12.3% ± 0.4%` is refused as having two meanings. Should they be refused too?
- **A `%` after several margins is the last one's alone.** `12.3 ± 0.4 ± 0.5 %` has the bounds [11.8385, 12.7615] and no unit. A paper would mean [11.4, 13.2] %.
- **A shared exponent lets a percentage stand before the unit.** `0.5 ± 0.1 % × 10⁻³ K⁻¹` is `(0.0005 ± 0.1%) K⁻¹`. The ticket only names a label or a closing parenthesis as settling that.
- **A temperature difference is converted as a temperature.** A rise of `5 °C` becomes `278.15 K`, and a noise of `50 mK` becomes `-273.100 °C`. A caller has no way to ask for a difference.
- **A percentage of a temperature in °C depends on where its zero is.** `0 °C ± 5%` is `(273.15 ± 0) K`, not rounded. See the open question in NOTES.md.
- **A label that holds a unit or a factor is ignored.** `5.0 g ± 2 (mg)` has the bounds [3.0, 7.0] g, and `5 ± 2 (in units of 1e-3)` has [3, 7], though `(in units of 10⁻³)` is refused.
- **A count after a unit is read as a margin.** `12.3 mg (3)` is `(12.3 ± 0.3) mg`, though `12.3 ± 0.4 (5)` is refused because the 5 is often a count.

## 2027-01-09, second review, at 94e1560
The code hasn't changed since the review above, so its bug is still there. This one looked elsewhere.

### What I tried
All through the public functions, from a caller that added the package with `stet add` and isn't committed:
- A million texts made of shuffled signs, numbers, labels, units and listed words, such as `e`, `x` and `%RH`. None panicked, and `parse_with_units` agreed wherever `parse` read one. The 18,500 that were read came back the same from each notation that could hold them.
- 50,000 conversions between drawn units of up to four symbols, with prefixes, powers and slashes, compared at 40 digits with a table that I built from the SI definitions. All were right, and 20,000 pairs with different dimensions were all refused.
- The digits of 100,000 drawn rewrites of a ± margin, with many ties and carries. Each was also negated, converted from m to mm, and rewritten a second time. Negating and converting changed nothing else.
- About 130 cases by hand, on labels that hold a factor, points in parentheses, zeros and one-sided tolerances. I ran the demo too.
- 2,000 margins 10,000 places from their value, a percentage of 2^14000, 300,000 combining marks in a label, and a unit of 2,000 `eV^9`. Each took under a second.

### Bugs
1. **A label that starts like an exponent is accepted in some usual spellings, and its factor is lost.**
   - Input: `parse("1.2 ± 0.3 (x 1.00E-03)")`, which is how a spreadsheet prints 10⁻³.
   - Right answer: a refusal, `:bad_label`, as for `(x 1E-03)`. README.md says that a label that looks like an exponent is refused, and NOTES.md says so of one that "starts like an exponent, such as `x10^3`, `x1e3`, `x0.001`, `e3` or `e-3 m`".
   - What it did: read 1.2 ± 0.3 with that label and the bounds [0.9, 1.5]. That's 1,000 times what the writer meant, with no warning.
   - Likewise, `(x1.0e3)`, `(x1,000)`, `(x.001)` and `(x0,001)` are accepted, though `(x1000)` is refused. These are at the label's start, unlike the `(in units of 1e-3)` above, which no rule covers.
   - `(E6 cells/mL)` and `(e3/µL)` are accepted too, though `(E6)` and `(E+6 cells/mL)` are refused. A test expects `(E1 cut)` to be a label, so the author may have meant these two. If the owner wants that, NOTES.md has to say so.
2. **A percentage that rounds up to a power of ten has a digit too many.** This is minor, since the bounds and `is_rounded` are right.
   - Input: `rewrite(parse("1.002 ± 0.001"), :percent)`.
   - Right answer: `1.002 ± 0.10%`. NOTES.md says that a percentage that can't be exact is "rounded outward to as many digits as the margin had, and at least two", which is two here. `1.02 ± 0.01` gives `0.99%`, and `:margin_digits(2)` gives `0.10%`.
   - What it did: wrote `1.002 ± 0.100%`, with three significant digits from a margin that had one. Likewise, `100.5 ± 1` gives `1.00%`, and `10.1 ± 1` gives `10.0%`.

### For the owner to decide
These can give a user a wrong number with no warning:
- **An exponent on the value alone is never shared.** `1.60 × 10⁻¹⁹ ± 0.02 J` is read as ± 0.02 J, which is 10¹⁷ times the value. Yet `1.60 × 10⁻¹⁹(0.02)` and `1.60 ± 0.02 × 10⁻¹⁹` are refused as having two meanings. A test expects `1.23e-2 ± 0.0004` to be read, so it's deliberate.
- **Each side in parentheses chooses its own scale.** `12.3(+1.5/-2)` is read as `12.3 +1.5/-0.2`, where a writer who dropped a `.0` meant `-2`. Should a point on one side alone be refused?
- **A point in parentheses always means the margin itself.** `1.007276(1.5)` has the bounds [-0.492724, 2.507276], though some papers mean 1.5 in the last digit.
- **Ratios of different quantities convert to each other,** since none has a dimension. `10 mmol/mol` becomes `10 g/kg`, and `5 mg/kg` becomes `5 µL/L`.

These are safe, but may surprise:
- **`:value_digits` widens a margin even when it asks for more digits than the value has.** At two digits, `0 ± 0.0005` is `0 ± 0.1`, and at three, `25 +0.035/+0.022` is `25 +0.1/-0.0`. Both say that they were rounded. But the comment on `Precision` says that asking for more than a reading has leaves it alone, and that the margins end where the value does.
- **A side that rounds to zero only costs one more place.** At one margin digit, `25.00006 +5.00000/+0.00012` is `25.000 +5.001/-0.000`. NOTES.md says that the next smallest side is then counted, which reads as if it would have one digit, and not four.
- **`:percent` with a rule that counts a margin's digits isn't settled after one rewrite.** `9.9 ± 9.95` at two margin digits is `9.9 ± 110%`, and the same call on that gives `10 ± 110%`. No other notation or rule changed its own result.
- **`0.5 ± 0.1 %/K` and `0.5 ± 0.1 %·K⁻¹` are refused without the message that shows both meanings.** They get "unexpected text" and "expected an exponent".
