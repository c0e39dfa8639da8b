# Reviews

## 2027-01-09, at 2bd29de
### What I tried
All through the public functions, from a caller that isn't committed:
- About 250 odd texts: signs and exponents beside units, `%` in each position, listed words, `s-1` for a power, dates, fractions and digit separators.
- 300,000 drawn rewrites, in every notation, precision, rounding mode and exponent style, compared with exact fractions. About a third were between °C and K, with prefixes, and a third by a factor. None narrowed its bounds, moved without saying so, lost its unit, or read back differently.
- Temperatures at and near 0 °C, with percentages, and in units such as `K¹`, `°C·%` and `°C⁻¹`. I found nothing wrong in the conversion, or in the refusal of `100 ± 5% Ω`.
- Numbers of 5,000 digits, 65,535 digits asked for, 100,000 margins, a unit of 5,000 symbols and a label of 1 MB. Each took under a second.

### Bugs
1. **An exponent that may be shared is guessed at, if the whole text is in parentheses.**
   - Input: `parse_with_units("(1.60 ± 0.02 × 10⁻¹⁹) J")`.
   - Right answer: a refusal, `:ambiguous_exponent`, as for `1.60 ± 0.02 × 10⁻¹⁹ J`. The parentheses are the usual ones in front of a unit, and don't stand between the exponent and either number. Rule 7 in NOTES.md refuses text that could mean two things, and its rule on exponents says that this holds "if there are units". Neither README.md nor NOTES.md makes an exception for parentheses.
   - What it did: read 1.60 J ± 2e-21 J, with no warning. In eV at three value digits that's `(9.99 ± 0.01)e18 eV`, where the writer meant `(0.999 ± 0.013) eV`.
   - Likewise, `(6.02 ± 0.01 × 10²³) mol⁻¹` is read as 6.02 ± 1e21, and `parse("(12.3 ± 0.4e3)")` has the bounds [-387.7, 412.3]. `(1.2 ± 0.3e-3%)` and `(1.2 g ± 3e-4 g)` are read too, though NOTES.md names each as refused without the parentheses.
   - One line of parsing.tests expects `(100 ± 2e1 ± 5%)` to be read, so the author may have meant this. If the owner wants it, README.md has to say so.

### For the owner to decide
These follow the notes or the tickets, but each can give a user a wrong number with no warning.
- **A percentage margin on a unit that holds `%` is relative.** With `%RH` listed, `45 %RH ± 2%` has the bounds [44.1, 45.9], where a data sheet usually means [43, 47]. `12.3 %/h ± 0.4 %` and `0.5 % K⁻¹ ± 0.1 %` are read the same way, though `12.3% ± 0.4%` is refused as having two meanings. Should they be refused too?
- **A `%` after several margins is the last one's alone.** `12.3 ± 0.4 ± 0.5 %` has the bounds [11.8385, 12.7615] and no unit. A paper would mean [11.4, 13.2] %.
- **A shared exponent lets a percentage stand before the unit.** `0.5 ± 0.1 % × 10⁻³ K⁻¹` is `(0.0005 ± 0.1%) K⁻¹`. The ticket only names a label or a closing parenthesis as settling that.
- **A temperature difference is converted as a temperature.** A rise of `5 °C` becomes `278.15 K`, and a noise of `50 mK` becomes `-273.100 °C`. A caller has no way to ask for a difference.
- **A percentage of a temperature in °C depends on where its zero is.** `0 °C ± 5%` is `(273.15 ± 0) K`, not rounded. See the open question in NOTES.md.
- **A label that holds a unit or a factor is ignored.** `5.0 g ± 2 (mg)` has the bounds [3.0, 7.0] g, and `5 ± 2 (in units of 1e-3)` has [3, 7], though `(in units of 10⁻³)` is refused.
- **A count after a unit is read as a margin.** `12.3 mg (3)` is `(12.3 ± 0.3) mg`, though `12.3 ± 0.4 (5)` is refused because the 5 is often a count.
