# Notes

## Open questions
- **Is a fraction's hint one of the figures of rule 12?** I took it that it isn't, since a check is
  to have an answer's hint, and the exact fraction is beside it. So below `third = 1/3`,
  `check third <= 0.3333333` fails, with `the value is 1/3 exactly (about 0.3333333)`, though the
  hint alone would pass. The alternative is to add places to the hint, as to the ends of a range.

## Rules that must always hold
1. If I convert to another unit and back, I get exactly what I started with, before rounding.
2. Quantities with different dimensions are never added, and no answer is given in a unit of
   another dimension.
3. If two definition chains disagree, I'm shown both, and no answer rests on that unit.
4. A temperature is never taken for a temperature difference, or a difference for a temperature.
5. An answer never has a digit that my measurements could move by 5 or more.
6. The factors that are shown multiply out to the conversion that was used.
7. Rounding never moves an answer by more than its give or take.
8. A measurement with no tolerance, asked for in its own unit, comes back with just the digits that
   I wrote.
9. A calculation never has both the name and the dimension of a unit that I can use, without my
   being told.
10. If a printed answer is one that my measurements rule out, I'm shown two figures that the truth
    lies between.
11. A check never passes if a value that my measurements and tolerances allow would break its limit,
    and never fails if one would meet it.
12. The figures printed under a check give the same verdict as the check.
13. A tolerance is never narrowed, whatever units it passes through.

## Other rules
- If any line can't be read, there are no answers, since that line might contradict another.
- A line ends with LF, CR LF or CR. One that has any other line break inside it, such as a vertical
  tab or U+2028, can't be read, even if that's in a comment.
- Case and accents matter in a name, but not which code a letter was typed with: the micro sign is
  Greek mu, and the ohm, kelvin and angstrom signs are the letters that they look like.
- A contradiction withholds the unit that has both definitions and all that rests on it, even if
  that unit is `m`. So a wrong `unit m = 3.28 ft` withholds every length.
- A definition that can't be checked, because it names an unknown unit or never comes to base units,
  withholds its unit as a disagreement does, even if the unit has another definition.
- A unit's factor is above zero, and a scale's readings rise with the temperature.
- `unit R = 5/9 K` is withheld, because it doesn't say whether it's a scale or `5/9 delta K`.
- A temperature below absolute zero is withheld, whether it's measured or a line's result. That
  goes by its value, so `1 K +- 2` isn't, and a check's limit may be any reading.
- A division is withheld if the divisor's range includes zero. But a fraction over zero can't be
  read in a definition, after `exact`, or in a figure with a tolerance.
- A name that's given to a second calculation is withheld from that line on.
- A calculation with a unit's name and dimension keeps any other reason that its name or formula
  gives for withholding it, but this one comes before any about its requested unit.
- A line that can't be shown in its requested unit can still be used by later lines.
- `100 m/d` and `5 (m/s)*d` are withheld if a calculation above is named d, even one that's
  withheld. Write `100 m / d` or `100 (m/d)`. Straight after a number, a name is always the unit.
  This goes for a tolerance's unit too, but not for a requested unit or a limit's.
- `3/4 in`, `2 m ^ 2` and `exact 2/3^2` can't be read, since each could mean two things.
- `exact 5 m +- 1` can't be read. Nor can brackets without both signs, or with a unit after them.
- A figure with no unit takes the one in its brackets, so `25 [+0.021 mm, -0]` is 25 mm. If they have
  two different units, it can't be read.
- `%` is only a share of the figure when it's the tolerance's whole unit. A temperature difference
  may have one.
- A scale in a tolerance has the same chain as anywhere else, with its zero, which isn't used.
- An answer rests on a tolerance even if that's zero, or is multiplied by zero.
- A check's heading has the limit's digits as they were written, and single spaces. A limit can't be
  a fraction, and one with no unit is a plain number, even if it's 0.
- A tie is rounded to the even digit. An exact answer isn't rounded, and may be a fraction.
- An answer's working lists lines only as far back as earlier answers, but has all of its factors.
  A check doesn't count as an earlier answer.
- A power has to fit in 64 bits, and parentheses and minus signs can be nested 999 deep.
