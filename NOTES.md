# Notes

## Open questions
SPEC.md is a short brief. These are the choices that its owner is likeliest to want changed.

- **How many digits are justified?** Each measurement is taken to be right to half of its last
  digit, and the worst case is carried through. That can give a digit more or fewer than counting
  significant figures does, but it doesn't depend on the units, and it has an answer for
  temperatures and for zero.
- **Do the zeros in `1200 m` count?** They do. Two digits are written `1.2e3 m`.
- **Which unit is "affected" by a contradiction?** The one that has the two definitions, and every
  unit with a definition that rests on it. So a wrong `unit m = 3.28 ft` withholds every length.
- **Should numbers have a largest size?** The spec gives none, so there's none, and an absurd one
  such as `1e999999999` keeps Python busy until the command is interrupted.

## Rules that must always hold
1. If I convert to another unit and back, I get exactly what I started with, before rounding.
2. Quantities with different dimensions are never added, and no answer is given in a unit of
   another dimension.
3. If two definition chains disagree, I'm shown both, and no answer rests on that unit.
4. A temperature is never taken for a temperature difference, or a difference for a temperature.
5. An answer never has more digits than my measurements justify.
6. The factors that are shown multiply out to the conversion that was used.
