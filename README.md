# uncertainty
Lab sheets, drawings and data tables attach doubt to a number in many ways, such as `1.234(5)`, `12.3 ± 0.4`, `5 +0.2/-0.1` and `<0.05`. This Stet package reads such a text as exact decimals, gives you its bounds, and rewrites it in another notation, precision or unit.

It keeps the digits that were written, so `1.20` isn't `1.2`, and it never turns a limit into a measured value. When a rewrite has to round, the new bounds contain the old ones, and the result says that it was rounded.

## Getting started
Add the package to your project with `stet add DIR lab/uncertainty`, where DIR is this folder. Then call `parse` to read a text, and `rewrite` to write it another way. The comments here show what each line prints.

```stet
import lab/uncertainty { parse, rewrite }

fn main() {
  mass = parse("1.23456 ± 0.00078")
  Console.print("{mass.bounds()}")  // [1.23378, 1.23534]
  Console.print(rewrite(mass, :parentheses).text)  // 1.23456(78)

  short = rewrite(mass, :parentheses, :margin_digits(1))
  Console.print("{short.text} {short.is_rounded}")  // 1.2346(9) true

  // A reading is a measurement or a limit, and only a measurement has a value.
  match parse("<0.050") {
    :measured(measurement) => Console.print("{measurement.value}")
    :limit(limit) => Console.print("{limit.relation.name} {limit.threshold}")  // below 0.050
  }
}
```

demo/main.stet is a longer program, which goes through a lab sheet and reports the entries that it can't read.

## Reading
`parse(text)` returns a `Reading`. That's either a *measurement*, which is a value with any number of *margins* of doubt, or a *limit*, which only says that the value is below or above a threshold. If the text is malformed or could mean two things, the call fails with a `ParseError` that has a `problem` and a byte `offset`.

| Kind | Examples |
|-|-|
| A bare number | `1.20`, `-.5`, `1.2e3` |
| Last digits | `1.234(5)`, `1.234(+5/-3)`, and with a point for the margin itself, `12.3(1.2)` |
| Symmetric | `12.3 ± 0.4`, `12.3 +/- 0.4`, `12.3+-0.4` |
| Lopsided | `5 +0.2/-0.1`, `5 +0.2 -0.1`, `25 0/-0.1`, `25 +0.035/+0.022` |
| Percentage | `100 ± 5%`, `100 +80/-20%` |
| Several, with labels | `125.11 ± 0.09 (stat) ± 0.06 (syst)`, `1.234(5)(stat)(3)(syst)` |
| A shared exponent | `(1.23 ± 0.04)e-5`, `1.23(4) × 10^-5`, `(1.23 ± 0.04) × 10⁻⁵` |
| An exponent on each number | `1.23e-5 ± 4e-7` |
| A limit | `<0.05`, `<=0.05`, `≤0.05`, `>3e8`, `>=3`, `≥3` |

- `reading.bounds()` gives the exact bounds, and `bounds.has(number)` tests a number against them. **Several margins add up as a worst case,** and not in quadrature. A limit is unbounded on one side, and a bare number is its own bounds.
- `reading.value()` gives the measured value, or none for a limit.
- A `Number` is `coefficient` × 10^`place`, and has the methods `significant_digits`, `compare`, `add` and `subtract`. `==` tells `1.20` from `1.2`, but not `1.234(5)` from `1.234 ± 0.005`.
- To build a reading from your own data, use `parse_number`, `Margin.symmetric` and the records `Measurement`, `Margin` and `Limit`.

## Rewriting
`rewrite(reading, notation, precision, rounding, exponent, target)` returns the new `text`, the `reading` that it stands for, and `is_rounded`. The last four arguments may be left out.

The notation says how the margins are written.

| Notation | `5.0 +0.2/-0.1` becomes | `200 ± 3` becomes |
|-|-|-|
| `:parentheses` | `5.0(+2/-1)` | `200(3)` |
| `:plus_minus` | `5.0 +0.2/-0.1` | `200 ± 3` |
| `:symmetric` | `5.0 ± 0.2`, rounded | `200 ± 3` |
| `:lopsided` | `5.0 +0.2/-0.1` | `200 +3/-3` |
| `:percent` | `5.0 +4%/-2%` | `200 ± 1.5%` |

The precision chooses the last place. The value and the margins are rounded there if they go past it.

| Precision | It keeps | `1.23456 ± 0.00123` becomes |
|-|-|-|
| `:as_written`, the default | Every digit | `1.23456 ± 0.00123` |
| `:decimals(2)` | That many after the point | `1.23 ± 0.01` |
| `:value_digits(4)` | That many of the value | `1.235 ± 0.002` |
| `:margin_digits(2)` | That many of the smallest margin | `1.2346 ± 0.0013` |
| `:particle_data_group` | Two of the smallest margin if it starts below 355, or else one | `1.2346 ± 0.0013` |

- `rounding` is any of Stet's `Round` modes, and `:half_even` by default. It's for the value alone. Margins and limits always go outward, and a margin also covers the distance that the value moved, so it's often one unit more than ordinary rounding would give.
- `exponent` is `:automatic`, `:plain`, `:scientific` or `:engineering`.
- Except in a conversion, the value never gains a digit, so `1.2 ± 0.05` in parentheses is `1.2(0.05)`, and `1.2e3` never becomes `1200`.
- `:value_digits` rounds the margins even if the value has fewer digits than you ask for, so at three digits `1.2 ± 0.005` is `1.2 ± 0.01`.
- The last two precisions are applied once more to the rounded margins, so `:particle_data_group` takes `± 0.351` past `± 0.36` to `± 0.4`.
- `:percent` fails with `PercentOfZero` if the value is zero, or rounds to zero, and has a margin to cover.

## Units
`parse` refuses a text that has a unit. `parse_with_units(text)` reads all that `parse` does, and a unit too. `reading.unit()` returns it, or none, and the reading's numbers and bounds are in that unit. `parse_unit(text)` reads one by itself, for a `target` or for the `unit` of a `Measurement` or a `Limit`.

```stet
import lab/uncertainty { parse_unit, parse_with_units, rewrite }

fn main() {
  mass = parse_with_units("100.02147 g ± 0.35 mg")
  Console.print(rewrite(mass, :parentheses).text)  // 100.02147(35) g

  bore = parse_with_units("1.250 ± 0.005 in")
  metric = rewrite(bore, :plus_minus, :decimals(3), target: parse_unit("mm"))
  Console.print("{metric.text} {metric.is_rounded}")  // (31.750 ± 0.127) mm false
}
```

A unit is made of symbols that are joined by `·` or spaces. Each may have a power from -9 to 9, as in `m^-2` or `m⁻²`, and a `/` may come before the last. Case matters.

| Symbols | Prefixes |
|-|-|
| m, g, s, A, K, mol, Hz, N, Pa, J, W, V, Ω, F, L, eV, bar | f, p, n, µ (or μ or u), m, c, d, da, h, k, M, G, T |
| in, ft, lb, min, h, °C, %, ppm, ppb | None |
| Your own words, as in `parse_with_units(text, ["NTU"])` and `parse_unit(text, ["NTU"])` | None |

- The unit comes at the end, as in `12.3 ± 0.4 mm`, `12.3(4)mm` and `<0.05 mg/L`, or after the value, as in `25 mm +0.2/-0.1` and `100 Ω ± 5%`.
- If it's after the value, every margin that isn't a percentage ends in a unit too, or none does. Those may differ from the value's in their prefixes, and are converted exactly.
- `12.3 ± 0.4%` has a percentage margin and no unit. In `(12.3 ± 0.4)%`, `12.3(4)%` and `<5%` the sign is the unit.
- A rewrite writes the unit once, at the end, as it was spelled: `(100 ± 5%) Ω`. `==` compares that spelling too.

### Converting
With a `target`, `rewrite` converts by the exact defined factor, or between °C and K by exactly 273.15.
- **A power of ten only moves the point,** which isn't rounding. The precision then applies as usual, in the new unit.
- **Any other factor needs a precision that fixes a last place.** It's applied to the exact converted numbers as if their digits were endless, so a value or a limit may gain some. `is_rounded` says whether the value or the bounds moved, or a number lost significant digits.
- **°C alone converts to and from K alone,** with or without a prefix on K. `20.0 ± 0.5 °C` is `(293.15 ± 0.5) K`. The value or limit is exact, and ends at hundredths of a degree, or where it did if that's finer. That isn't rounding, even if it leaves fewer significant digits, and the precision then applies as usual, in the new unit. Nothing is checked against absolute zero.
- **Between °C and K, each margin keeps its size in degrees,** so `20.0 °C ± 5%` is `(293.15 ± 1.0) K`. The value is always taken for a temperature, and never for a difference between two.
- **A proportion doesn't convert to a proportion of another dimension,** so `mmol/mol` to `g/kg` fails, and so does `mg·kg⁻¹` to `µL/L`. A proportion is one symbol divided by another of the same dimension, by a slash or a negative power, as in `cm³/L`. **%, ppm and ppb don't say what they're a proportion of,** so they convert to and from any proportion, as does a longer unit with no dimension. Nothing stops you from taking `5 mg/kg` to `5 ppm`, and that to `5 µL/L`.

| `ConversionError` | When |
|-|-|
| `:no_unit` | The reading has no unit. |
| `:different_dimensions` | The SI dimensions differ, or those of two proportions do. %, ppm and ppb have none. Each of your words is its own. So is °C, except between °C alone and K alone, so `°C/min` doesn't convert to `K/min`. |
| `:no_last_place` | The factor isn't a power of ten, and the precision is `:as_written`, or counts the digits of a zero or of no margin. |

## Texts to watch for
### Spellings that may surprise you
These are read with no warning, in a way that their writer may not have meant.
- **An exponent on the value alone isn't shared.** `1.60 × 10⁻¹⁹ ± 0.02` has the margin 0.02. To share it, write `(1.60 ± 0.02) × 10⁻¹⁹`.
- **A `%` after several margins belongs to the last alone.** `12.3 ± 0.4 ± 0.5 %` has the bounds [11.8385, 12.7615], and no unit. If it's the unit, write `(12.3 ± 0.4 ± 0.5) %`.
- **A number in parentheses is the margin itself only if that number has a point.** Otherwise it counts the value's last digits. So `12.3(+1.5/-2)` is `12.3 +1.5/-0.2`, and `1.007276(1.5)` is `1.007276 ± 1.5`.
- **A label is never interpreted.** `5 ± 2 (ppm)` is `5 ± 2` with the label `ppm`, and has no unit. `(times 1000)` is just a label too.

### What's refused
- **Digit separators are refused,** as in `1,234`.
- **A number may have 5,000 digits** when written without an exponent, unless you pass another `max_digits`.
- **An exponent that may or may not be shared is refused,** as in `12.3 ± 0.4e3` and `1.23e-2(0.04)`. Parentheses around the whole measurement don't settle that, so `(12.3 ± 0.4e3)` is refused too.
- **A label that may be a factor is refused,** so that the factor isn't lost. That covers a label that starts with x or e, in either case or as a look-alike, followed by a digit from 0 to 9. Spaces, a sign or a point may stand between them. So `(x 1.00E-03)` and `(E6 cells/mL)` are refused, and on purpose `(x1)` and `(E1 cut)` too, for which you can write `(cut E1)`. Powers such as `(e⁻³)` and `(in units of 10^3)` are also refused. The same goes for a `Label` that you build.
- **A percentage margin can't follow a unit with a `%` anywhere in it,** even in a listed word, so `12.3% ± 0.4%` and `45 %RH ± 2%` are refused. Write `(45 ± 2) %RH` for 43 to 47, or `(45 ± 2%) %RH` for 2% of the value.
- **A percentage margin can't be followed directly by the unit,** since `0.5 ± 0.1 % K⁻¹` may mean `(0.5 ± 0.1%) K⁻¹` or `(0.5 ± 0.1) % K⁻¹`. So `0.5 ± 0.1 %/K` and `100 ± 5% Ω` are refused too. Write `100 Ω ± 5%`, `(100 ± 5%) Ω` or `100 ± 5% (tol) Ω`.
- **`5 mm min` is refused,** since it may be a limit and not minutes.

The rule on a digit after x or e counts only the digits 0 to 9, and the rule on a unit that holds `%` counts only the plain sign. So `(x１,000)`, whose 1 is wide, is a label. If you list `％RH` with a wide sign, `45 ％RH ± 2%` is read as 2% of 45.

## What's proved
Stet's prover has checked the rules in this section for every input. The proofs start from a reading, and end at the `reading` in a result. **Parsing a text correctly, and writing the result's `text`, are only tested.**

With no `target`, these hold for every reading and every choice of options:
- `bounds()` allows exactly the numbers that the value and its margins, or the limit, allow. Adding, subtracting and comparing numbers is exact.
- The new bounds contain the old ones.
- A measurement stays a measurement. A limit stays a limit with the same relation, and has no value.
- The new value is the old one rounded once, in the chosen mode. A limit's threshold is rounded outward instead.
- A value or a threshold never ends at a finer place than it did. With `:as_written` it's the same, digit for digit. With `:decimals(n)` it keeps n decimals, or all that it had if that's fewer.
- Each margin keeps its position and its label, and is no narrower on either side.
- `is_rounded` is true exactly when the value, the threshold or the bounds moved, or a number lost a digit, even a zero. If a margin becomes a percentage or stops being one, the digits that count are the significant ones of each side that isn't zero.
- The unit is kept, and a reading without one doesn't gain one.
- Only `:percent` can fail.

With a `target`, the package first works out the factor between the two units, or sees that they're °C and K. **That step is only tested,** and these rules take its answer as right.
- The result has the target's unit. There's no result if the reading has no unit, or no conversion was found.
- The new bounds contain the exact conversion of the old ones. A measurement stays a measurement, and a limit keeps its relation.
- By a power of ten:
  - Each number keeps its digits while its point moves, and percentages don't change. That reading is then rewritten by the rules with no `target`.
- Between °C and K:
  - 0 °C is exactly 273.15 K. Each margin keeps its label and its size in degrees, and a percentage becomes a plain margin. That reading is then rewritten by the rules with no `target`, and `is_rounded` only reports what this second step changed.
  - With `:as_written`, the value or the threshold is the same temperature, and still is after it's converted back. It ends at hundredths of a degree, or where it did if that's finer.
- By any other factor:
  - The value is the exact converted one rounded once, in the chosen mode. A threshold is rounded outward instead.
  - Each margin keeps its position and its label, and is no narrower than its exact conversion.
  - `:as_written` fails. `:decimals(n)` gives the value or the threshold exactly n decimals, and can only fail with `:percent`.
  - `is_rounded` is true exactly when the value, the threshold or the bounds aren't the exact converted ones, or a number lost significant digits. A side of a margin that comes out as zero doesn't count as having lost any.

These hold for every call:
- It ends. For the parser's loops over margins and symbols, that's because they check on each pass that they have moved.
- No text makes `parse`, `parse_with_units`, `parse_number` or `parse_unit` panic.
- No index is out of range, and no arithmetic overflows. `rewrite` and `bounds()` have one deliberate panic, for a number whose last digit would be more than 2^55 places from its point.

The proofs have these limits:
- **They show that a result is wide enough, but not that it's tight.** That a margin is widened or shortened no more than it must be is only tested, even with `:as_written`. So is the number of digits that `:value_digits`, `:margin_digits` and `:particle_data_group` keep.
- They rely on the claims of Stet's big integers, and don't cover running out of memory, or of stack inside those.
- They don't limit time. `max_digits` only applies to parsing, so a reading that you build with places a billion apart needs a billion digits, as does converting `1e1000000000 °C` to K. A conversion may need tens of digits for each byte of its units.

## What's only tested
Tests check the following on examples and on generated inputs, but nothing proves them.
- `parse` reads a text correctly or refuses it. Each spelling of a sign or a superscript has a test, and generated texts with every form of margin and exponent are compared digit for digit with a model in plain integers. Other generated texts check that an exponent is refused where it could mean two things, or would be taken for a label, and that parentheses around a whole measurement change nothing.
- A unit is read correctly or refused, and a margin's own unit is converted. Each symbol is tried with each prefix, and generated texts check that asking for units changes no other reading, and that a percentage margin is refused after any unit that holds `%`.
- Each symbol has the right size and dimension, different dimensions are refused, and a power of ten is recognized. Each symbol is compared with its definition.
- Two proportions convert exactly when their dimensions are the same. Proportions of 17 quantities are tried against each other, in each spelling.
- A conversion has just the digits that its rule asks for, and `:no_last_place` is given exactly when the rule fixes none. Generated readings are compared with a model in exact fractions, digit for digit except in a percentage.
- No other unit that holds °C converts to one with K in its place, and a percentage of a temperature has the right digits as a plain margin. Generated temperatures are compared digit for digit with a model in plain integers, and are taken there and back through their text.
- A result's `text` is in the chosen notation, and reads back as its `reading`, unit and all. That's tried on those texts and on readings built by hand.
- The rules that count significant digits keep as many as were asked for, margins end where the rule says, and they're widened no more than they must be.
- A percentage that can't be exact has as many digits as its margin had, and at least two.
- `:as_written` rounds nothing in `:parentheses`, `:plus_minus` or `:lopsided`, even between °C and K, and `:percent` only fails on a value that is or rounds to zero.
- Numbers at the furthest places that `Number.new` allows don't reach the deliberate panic. Parsing stays within 2^32 places of the point.

## What's checked at run time
A `Margin` that you build has to have its sides in order, and a `Label` has to be one that can be read back. A count of `Digits` has to be at least 1. Each panics if it isn't so, so use `Label.of` and `Digits.of` on outside input.
