# Notes

## Rules that must always hold
1. If I convert to another unit and back, I get exactly what I started with, before rounding.
2. Quantities with different dimensions are never added, and no answer is given in a unit of
   another dimension.
3. If two definition chains disagree, I'm shown both, and no answer rests on that unit.
4. A temperature is never taken for a temperature difference, or a difference for a temperature.
5. The factors that are shown multiply out to the conversion that was used.
6. An answer never has a digit that my measurements could move by 5 or more. If it's given to the
   places that I asked for, no other figure with those places is nearer its unrounded value.
   Otherwise rounding never moves it by more than its give or take, and a measurement with no
   tolerance comes back in its own unit with just the digits that I wrote. Rounding never changes
   another line's value or verdict.
7. If a printed answer is one that my measurements rule out, I'm shown two figures that the truth
   lies between. An exact answer that I've had rounded shows its exact value instead.
8. A check never passes if a value that my measurements and tolerances allow would break its limit,
   and never fails if one would meet it. The figures printed under it give the same verdict. An
   exact fraction is such a figure, and its hint isn't.
9. A tolerance is never narrowed, whatever units it passes through.
10. A tolerance in a doubtful form never gives an answer or a verdict. Those forms are:
    - a sign that would add or subtract, with white space before it and a number straight after it.
    - brackets after a figure's own unit, where one side has no unit and isn't zero, and the other
      has a unit that isn't the figure's.
    - a figure with no unit, which would take one with no dimension from its tolerance.
11. A calculation never has both the name and the dimension of a unit that I can use, without my
    being told.
12. Which code a letter was typed with never changes an answer, or whether a line can be read.

## Other rules
### Reading
- If any line can't be read, there are no answers, since that line might contradict another.
- A line ends with LF, CR LF or CR. One that has any other line break inside it, such as a vertical
  tab or U+2028, can't be read, even if that's in a comment.
- Case and accents matter in a name. The micro sign is Greek mu, the ohm, kelvin and angstrom signs
  are the letters that they look like, and `é` is `e` and U+0301. Lines and units are quoted as they
  were typed.
- `3/4 in`, `2 m ^ 2` and `exact 2/3^2` can't be read, since each could mean two things.
- A count of places is only digits, so `02` is 2, and `2.0`, `2e0` and `+2` can't be read.
- A power has to fit in 64 bits, and parentheses and minus signs can be nested 999 deep.

### Definitions
- A definition that can't be checked, because it names an unknown unit or never comes to base units,
  withholds its unit as a disagreement does, even if the unit has another definition.
- A unit's factor is above zero, and a scale's readings rise with the temperature.
- `unit R = 5/9 K` is withheld, because it doesn't say whether it's a scale or `5/9 delta K`.

### Calculations
- A temperature below absolute zero is withheld, whether it's measured or a line's result. That
  goes by its value, so `1 K +- 2` isn't, and a check's limit may be any reading.
- A division is withheld if the divisor's range includes zero. But a fraction over zero can't be
  read in a definition, after `exact`, or in a figure with a tolerance.
- A name that's given to a second calculation is withheld from that line on.
- A line that can't be shown in its requested unit can still be used by later lines.
- `100 m/d` and `5 (m/s)*d` are withheld if a calculation above is named d, even one that's
  withheld. Write `100 m / d` or `100 (m/d)`. The first name after a number is always a unit. This
  goes for a tolerance's unit too, but not for a requested unit or a limit's.
- A withheld line gives only its first reason, in this order: a repeated name, its formula, having a
  unit's name and dimension, and its requested unit.

### Tolerances
- `exact 5 m +- 1` can't be read. Nor can brackets without both signs, or with a unit after them.
- A figure with no unit takes the one in its brackets, so `25 [+0.021 mm, -0]` is 25 mm. If both
  sides have one, it can't be read unless they're written alike, so `5 [+2 N*m, -1 m*N]` can't. If
  that unit has no dimension, even `(1)`, the line is withheld, and any reason that the unit itself
  gives comes first.
- Beside a bare side, a unit counts as the figure's if it has the same names to the same powers,
  with or without `delta`. So `5 N*m [+2, -1 m*N]` and `20 degC [+2, -1 delta degC]` can be read,
  but `20 degC [+2, -1 K]` can't.
- `%` is only a share of the figure when it's the tolerance's whole unit. A temperature difference
  may have one.
- An answer rests on a tolerance even if that's zero, or is multiplied by zero.

### The report
- Even when no places are asked for, a tie is rounded to the even digit. An exact answer then isn't
  rounded, and may be a fraction.
- An answer's working lists lines only as far back as earlier answers, but has all of its factors.
  A check doesn't count as an earlier answer.
- The chain of a scale in a tolerance shows the scale's zero, though that isn't used.
- A check's heading has the limit's digits as they were written, and single spaces. A limit with no
  unit is a plain number, even if it's 0.
