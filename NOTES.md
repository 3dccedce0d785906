# Notes

## Open questions
- **Does rule 10 go by the range, when a measurement is used twice?** It does, and each use has its
  own worst case, so the range can be wider than the measurements allow. Below `x = 1 m`,
  `x - x + exact 0.4 m -> m` is `0 m`, give or take 1.0. It can only be 0.4, but 0 is inside that
  range, so there's no extra line. The alternative is to follow each measurement through every
  formula, which would change the digits of such answers too.

## Rules that must always hold
1. If I convert to another unit and back, I get exactly what I started with, before rounding.
2. Quantities with different dimensions are never added, and no answer is given in a unit of
   another dimension.
3. If two definition chains disagree, I'm shown both, and no answer rests on that unit.
4. A temperature is never taken for a temperature difference, or a difference for a temperature.
5. An answer never has a digit that my measurements could move by 5 or more.
6. The factors that are shown multiply out to the conversion that was used.
7. Rounding never moves an answer by more than its give or take.
8. A measurement asked for in its own unit comes back with just the digits that I wrote.
9. A calculation never has both the name and the dimension of a unit that I can use, without my
   being told.
10. If a printed answer is one that my measurements rule out, I'm shown two figures that the truth
    lies between.

## Other rules
- If any line can't be read, there are no answers, since that line might contradict another.
- A line ends with LF, CR LF or CR. One that has any other line break inside it, such as a vertical
  tab or U+2028, can't be read, even if that's in a comment.
- Case and accents matter in a name, but not which code a letter was typed with: the micro sign is
  Greek mu, and the ohm, kelvin and angstrom signs are the letters that they look like.
- A contradiction withholds the unit that has both definitions and all that rests on it, even if
  that unit is `m`. So a wrong `unit m = 3.28 ft` withholds every length.
- A definition that can't be checked, because it names an unknown unit or never comes to base units,
  withholds its unit as a disagreement does, even if the unit has another definition.
- A unit's factor is above zero, and a scale's readings rise with the temperature.
- `unit R = 5/9 K` is withheld, because it doesn't say whether it's a scale or `5/9 delta K`.
- A temperature below absolute zero is withheld, whether it's measured or a line's result.
- A division is withheld if the divisor's range includes zero. But a fraction over zero, in a
  definition or after `exact`, can't be read.
- A name that's given to a second calculation is withheld from that line on.
- A calculation with a unit's name and dimension keeps any other reason that its name or formula
  gives for withholding it, but this one comes before any about its requested unit.
- A line that can't be shown in its requested unit can still be used by later lines.
- `100 m/d` and `5 (m/s)*d` are withheld if a calculation above is named d, even one that's
  withheld. Write `100 m / d` or `100 (m/d)`. Straight after a number, a name is always the unit.
- `3/4 in`, `2 m ^ 2` and `exact 2/3^2` can't be read, since each could mean two things.
- Each use of a measurement has its own worst case, so `x - x` isn't exactly zero.
- A tie is rounded to the even digit. An exact answer isn't rounded, and may be a fraction.
- An answer's working lists lines only as far back as earlier answers, but has all of its factors.
- A power has to fit in 64 bits, and parentheses and minus signs can be nested 999 deep.
