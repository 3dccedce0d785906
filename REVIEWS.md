# Reviews

## 2027-01-06, at 1e335ac
One small bug, which refuses a worksheet. I found no wrong figure or verdict for any notation that
README.md describes.

### What I tried
- 6,000 random answers, each with a check on or beside an end of its range, against a model of my own
  in Python. They had temperatures, tolerances and 0 to 20 places. All agreed.
- 150 random sets of definitions, with circles and contradictions, in three orders each. The order
  changed no answer or exit code.
- The edges of places and checks, zeros, 64-bit powers, 998 levels of nesting, keywords as names, a
  byte order mark, odd spaces and line ends, and names in other scripts.
- A file that's empty, cut short, linked, named twice or in UTF-16, the output piped back in, a full
  or closed output, Ctrl-C, and a stray fractions.py in the current folder.
- Running totals of up to 5,000 rows, loans, and formulas that are repeated step by step.

### Bug
1. **An accent that's typed as a code of its own makes the worksheet unreadable.** Text that's pasted
   from a PDF can have these, and it looks the same.
   - Input: `printf 'unit \303\205 = 1e-10 m\nx = 5 A\314\212 -> m\n' | tmp/main -`. Both lines show
     `Å`, but the second is `A` and U+030A. The same goes for `é` as `e` and U+0301.
   - Right answer: `x = 5e-10 m`, as it gives for the angstrom sign. NOTES.md says that what matters
     in a name is "not which code a letter was typed with".
   - What it did: no answers, exit 2, and `-:2:8: expected the end of the line`.

### For the owner to decide
These use examples/units.txt, unless they define their own units. The first four can mislead.

1. **A figure with no unit takes its tolerance's, even if it's meant as a plain number.** With
   `unit ppm = 1e-6`, `gain = 1.5 +- 100 ppm` is 1.5 ppm, so `check gain <= 1` passes, with exit 0.
   That follows README.md. Should it be withheld when the unit has no dimension, as `%` is?
2. **`1.234(1)` is read as 1.234 in the unit `(1)`.** On a certificate it means `1.234 +- 0.001`. Here
   it gets half of that range, so `check x <= 1.2346` passes, where with `+-` it's undecided.
   `1.234(2)` and `1.234(1) m` can't be read. Should this one be refused too?
3. **A contradiction withholds only the unit that's defined twice, though the slip may be elsewhere.**
   With `unit ft = 0.3 m`, `unit yd = 3 ft` and `unit yd = 0.9144 m`, both chains are shown and it
   exits with 1. But `exact 100 ft -> m` is still `30 m exactly`, with no warning of its own.
4. **Names that only look alike are never compared,** as you settled. With `unit T = 1000 kg`, and
   907 kg for a Cyrillic `Т`, two lines that look the same get different answers, with exit 0.
5. **Places that aren't justified aren't given, and it exits with 0.** This is the open question in
   NOTES.md. `3.75 USD/kg * 1200 kg -> USD, 2 places` is `4.50e3 USD`, with a line that says why. A
   script that fills in a form from the first line wouldn't notice.
6. **A short worksheet can take minutes, with no long number written in it.** Take `dt = exact 0.1 s`,
   `k = 0.0040 1/m` and `v0 = exact 0 m/s`, then `v1 = v0 + (9.81 m/s^2 - k * v0^2) * dt` and so on,
   and ask for the last in m/s. 17 steps took 92 s, and 18 took 6 minutes and printed 0.9 MB, since
   each step doubles the digits. README.md's own `0.9999990^87600` took 78 s. I don't count this as
   a bug: on a like sheet, Python's fractions alone took over a third of the command's time. Should
   numbers have a largest size?
7. **A check on each row of a running total repeats every row above it,** unless the totals are
   answers. 2,000 rows print 76 MB, and 5,000 print 490 MB in 17 s.
8. **`1e3` is a measurement, though README.md says that a whole number with no unit is exact.**
   `2.500 m * 1e3 -> m` is `2e3 m`, give or take `1.3e3 m`, but with `1000` it's `2500 m`.
9. **Names in Hindi or Thai can't be read if they have a vowel mark,** as in `unit इंच = 0.0254 m`.

The other limits in README.md (`x - x`, rounding past absolute zero, a fraction's hint) are as it says.
