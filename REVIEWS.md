# Reviews

## 2027-01-06, at 1e335ac
One small bug, which refuses a worksheet. I found no wrong figure or verdict for any notation that
README.md describes.

### What I tried
- 6,000 random answers, each with a check on or beside an end of its range, against a model of my own
  in Python. They had temperatures, tolerances and 0 to 20 places. All agreed.
- 150 random sets of definitions, with circles and contradictions, in three orders each. The order
  changed no answer or exit code.
- The edges of places and checks, zeros, 64-bit powers, 998 levels of nesting, keywords as names, a
  byte order mark, odd spaces and line ends, and names in other scripts.
- A file that's empty, cut short, linked, named twice or in UTF-16, the output piped back in, a full
  or closed output, Ctrl-C, and a stray fractions.py in the current folder.
- Running totals of up to 5,000 rows, loans, and formulas that are repeated step by step.

### Bug
1. **An accent that's typed as a code of its own makes the worksheet unreadable.** Text that's pasted
   from a PDF can have these, and it looks the same.
   - Input: `printf 'unit \303\205 = 1e-10 m\nx = 5 A\314\212 -> m\n' | tmp/main -`. Both lines show
     `Å`, but the second is `A` and U+030A. The same goes for `é` as `e` and U+0301.
   - Right answer: `x = 5e-10 m`, as it gives for the angstrom sign. NOTES.md says that what matters
     in a name is "not which code a letter was typed with".
   - What it did: no answers, exit 2, and `-:2:8: expected the end of the line`.

### For the owner to decide
These use examples/units.txt, unless they define their own units. The first four can mislead.

1. **A figure with no unit takes its tolerance's, even if it's meant as a plain number.** With
   `unit ppm = 1e-6`, `gain = 1.5 +- 100 ppm` is 1.5 ppm, so `check gain <= 1` passes, with exit 0.
   That follows README.md. Should it be withheld when the unit has no dimension, as `%` is?
2. **`1.234(1)` is read as 1.234 in the unit `(1)`.** On a certificate it means `1.234 +- 0.001`. Here
   it gets half of that range, so `check x <= 1.2346` passes, where with `+-` it's undecided.
   `1.234(2)` and `1.234(1) m` can't be read. Should this one be refused too?
3. **A contradiction withholds only the unit that's defined twice, though the slip may be elsewhere.**
   With `unit ft = 0.3 m`, `unit yd = 3 ft` and `unit yd = 0.9144 m`, both chains are shown and it
   exits with 1. But `exact 100 ft -> m` is still `30 m exactly`, with no warning of its own.
4. **Names that only look alike are never compared,** as you settled. With `unit T = 1000 kg`, and
   907 kg for a Cyrillic `Т`, two lines that look the same get different answers, with exit 0.
5. **Places that aren't justified aren't given, and it exits with 0.** This is the open question in
   NOTES.md. `3.75 USD/kg * 1200 kg -> USD, 2 places` is `4.50e3 USD`, with a line that says why. A
   script that fills in a form from the first line wouldn't notice.
6. **A short worksheet can take minutes, with no long number written in it.** Take `dt = exact 0.1 s`,
   `k = 0.0040 1/m` and `v0 = exact 0 m/s`, then `v1 = v0 + (9.81 m/s^2 - k * v0^2) * dt` and so on,
   and ask for the last in m/s. 17 steps took 92 s, and 18 took 6 minutes and printed 0.9 MB, since
   each step doubles the digits. README.md's own `0.9999990^87600` took 78 s. I don't count this as
   a bug: on a like sheet, Python's fractions alone took over a third of the command's time. Should
   numbers have a largest size?
7. **A check on each row of a running total repeats every row above it,** unless the totals are
   answers. 2,000 rows print 76 MB, and 5,000 print 490 MB in 17 s.
8. **`1e3` is a measurement, though README.md says that a whole number with no unit is exact.**
   `2.500 m * 1e3 -> m` is `2e3 m`, give or take `1.3e3 m`, but with `1000` it's `2500 m`.
9. **Names in Hindi or Thai can't be read if they have a vowel mark,** as in `unit इंच = 0.0254 m`.

The other limits in README.md (`x - x`, rounding past absolute zero, a fraction's hint) are as it says.

## 2027-01-06, at 703e23d
A second review of the same code, which looks where the first didn't. I found one slow kind of
worksheet, and two small bugs that refuse a worksheet. I found no panic, and no wrong figure or
verdict for any notation that README.md describes.

### What I tried
- 36,000 lines with random typing slips, among definitions that had some too. The 19,700 chains that
  were printed multiplied out and cited the right lines. I typed 2,300 of the unrounded values back
  in, and each equalled its answer exactly.
- Notation from drawings and data sheets, calculations that are named like units, temperatures in
  roundabout units, and a name that's given twice and then checked.
- 10,000 answers, 10,000 checks, 20,000 definitions, 5,000 contradictions, 50,000 terms on one line,
  3,000 files, and totals with a unit for each row. Only the last took over 30 s.
- The release, built as README.md says and then moved. The command through a link, with an empty or
  hostile environment, 30 at once, and killed while Python was busy, which left nothing running.
- A slow pipe, a named pipe, a folder, odd file names, Latin-1 text, and files that are joined.

### Bugs
1. **A running total takes minutes, or gigabytes, if each row has a unit of its own,** such as that
   day's exchange rate, or that part's pack size.
   - Input, for about four years of daily rates:

         awk 'BEGIN { print "base USD\nt0 = exact 0 USD"; for (i = 1; i <= 1500; i++)
           printf "unit EUR%d = 1.%04d USD\nt%d = t%d + exact 25 EUR%d -> USD\n", i, i, i, i-1, i
         }' | tmp/main - > /dev/null

   - Right answer: the same report in seconds. No number is long, and with the rates written as
     calculations, the same totals take 0.8 s. NOTES.md does ask for all the factors under each
     answer, which comes to 79 MB, but the first review saw 490 MB printed in 17 s.
   - What it did: it reached the right total in 187 s, with 720 MB of memory. A year's rows took 13 s.
   - If only the last total is an answer, it's quick, but twice the rows take four times the memory.
     3,000 took 0.9 GB, and 6,000 took 3.5 GB, for a 350 KB worksheet and a 740 KB report.
2. **Two readable files can't be read once they're joined, if the second has a byte order mark,** as
   some Windows editors write. It doesn't happen if that file begins with a comment.
   - Input: `printf 'unit ft = 0.3048 m\n' > a; printf '\357\273\277x = 5.0 ft -> m\n' > b`, and then
     `cat a b | tmp/main -`.
   - Right answer: `x = 1.52 m`, as `tmp/main a b` gives, since "the files are read as one worksheet".
   - What it did: no answers, exit 2, and ``-:2:1: expected `NAME =`, or a line that begins with…``,
     of a line that appears to begin with `x =`.
3. **The micro sign and Greek mu are different units inside a tolerance's brackets,** if the figure
   has no unit of its own.
   - Input: `printf 'unit \302\265m = 1e-6 m\nx = 25 [+2 \302\265m, -1 \316\274m] -> m\n' | tmp/main -`.
     The second line shows as `x = 25 [+2 µm, -1 μm] -> m`.
   - Right answer: `x = 0.000025 m`, as it gives when both are mu. NOTES.md says that "the micro sign
     is Greek mu".
   - What it did: no answers, exit 2, and
     `-:2:8: write the figure's unit before tolerances in different units`.

### For the owner to decide
These follow README.md and NOTES.md, but the first four can mislead, with exit 0. All but the fourth
use examples/units.txt.

1. **A tolerance whose brackets are left out is a sum.** Copied from a drawing,
   `bore = 25.000 mm +0.021 mm -0.000 mm` is 25.021 mm, so `check bore >= 25.01 mm` passes. With the
   brackets it's undecided. Should that spacing be refused, as `3/4 in` is?
2. **A unit at the end of the brackets covers both sides only if the figure has none.**
   `500 [+0.1, -0.1 in]` is all in inches, but `x = 500 mm [+0.1, -0.1 in]` is 0.1 mm above and
   0.1 in below. So `check x <= 501 mm` passes, where with `+- 0.1 in` it's undecided. Should a bare
   side be refused when it isn't 0, and the other side's unit isn't the figure's?
3. **Parentheses straight after a number hold units, even if every name in them is a calculation.**
   Below `h = 3.00 m` and `s = 4.00 m`, `grade = 100(h/s) -> 1` is `3.60e5`, from hours over seconds.
   `100*(h/s)` is `75.0`, and `100 h/s` is withheld. Should this one be withheld too?
4. **A scale's fixed points may be below absolute zero.** With the signs slipped,
   `scale degC: 0 = -273.15 K, 100 = -173.15 K` is accepted, and `300.0 K -> degC` is `573.2 degC`.
   Should that scale be withheld, as a measurement of `-273.15 K` is?
5. **The `x - x` limit compounds when a formula is repeated.** Take `air = exact 20 degC`,
   `T0 = 90.0 degC`, and 60 steps of `T1 = T0 - (T0 - air) / 10`. The last is `2e1 degC`, give or take
   16, and a check that it's `<= 25 degC` is undecided. With `T1 = air + (T0 - air) * 9 / 10` it's
   `20.1258 degC`, and passes. Should README.md advise naming a measurement once in each formula?
