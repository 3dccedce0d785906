# Exact Unit Worksheet

This command is for engineers who trade figures with suppliers, and need conversions that they can
defend. You write your units and calculations in text files. It gives each answer in the unit that
you ask for, with its chain of exact factors, and with only the digits that your measurements
justify. If dimensions don't match, or two definitions contradict each other, it *withholds* what's
affected, and prints the reason in place of a number. A figure may have a tolerance, and a result can
be checked against a limit.

The command is written in Stet, and leaves the arithmetic to Python's `fractions` module.

## Running it
Build it with `stet release -o out/worksheet`, which needs Python 3.11 or later and a C compiler.
Keep the folder out/ together. Then name your files, as in this example of a pump:

    out/worksheet examples/units.txt examples/pump.txt

The files are read as one worksheet, and `-` is standard input. The first answer begins:

    volume = 5.7e3 L
      before rounding: 5678.117676 L, give or take 1.7e2 L
      examples/pump.txt:1: flow = 12.5 gal/min
      examples/pump.txt:2: running_time = 2.0 h
      examples/pump.txt:3: volume = flow * running_time -> L
      1 gal/min = 0.0000630901964 m^3/s
        * 231      examples/units.txt:14: unit gal = 231 in^3
        * 25.4^3   examples/units.txt:8: unit in = 25.4 mm
        / 60       examples/units.txt:19: unit min = 60 s
        * 0.001^3  examples/units.txt:6: unit mm = 0.001 m

Add a supplier who means another gallon, and it shows both chains, withholds `gal` and all that
rests on it, and still gives the other answers:

    out/worksheet examples/units.txt examples/supplier.txt examples/pump.txt

Its report begins:

    Unit gal is withheld: two chains disagree
      1 gal = 0.00454609 m^3
        * 4.54609  examples/supplier.txt:2: unit gal = 4.54609 L
        * 0.001    examples/units.txt:13: unit L = 0.001 m^3
      1 gal = 0.003785411784 m^3
        * 231      examples/units.txt:14: unit gal = 231 in^3
        * 25.4^3   examples/units.txt:8: unit in = 25.4 mm
        * 0.001^3  examples/units.txt:6: unit mm = 0.001 m

The command exits with 0 if all is well, 1 if anything is withheld, 2 if a file or a line can't be
read, 3 if the output couldn't be written, and 4 if nothing is withheld but a check fails or is
undecided. With 4, standard error says how many checks didn't pass.

## Writing a worksheet
Each line is a definition, a calculation or a check.

    unit in = 0.0254 m                        # m, kg, s, A, K, mol and cd are built in
    unit cm = 1/100 m                         # a factor is always exact
    base USD                                  # a new dimension
    scale degC: 0 = 273.15 K, 100 = 373.15 K  # a temperature scale, by two fixed points

    width = 12.5 in                           # measured: between 12.45 and 12.55
    price = exact 3/4 USD/cm^2                # exact: it doesn't limit the digits
    cost = 2 * width^2 * price -> USD         # a line with -> is an answer
    warmer = 20.0 degC + 5.0 delta K -> degC

- **Definitions** may come in any order, and a unit may have several if they agree exactly.
- **Calculations** use the names above them, with `+ - * /`, whole powers and parentheses. Ask for a
  plain number with `-> 1`.
- **A calculation can't have both the name and the dimension of a unit.** So `gal = 4.54609 L`, with
  `unit` forgotten, is withheld, as are the lines that use it, and the unit keeps its size. This goes
  for scales and base units too, and a temperature has the same dimension as a difference. The name
  is free if its unit is withheld, or has another dimension, as in `m = 3 kg`.
- **A unit has no spaces in it,** as in `J/(kg*K)`. So `2 m/s * time` is a speed times `time`.
- **A whole number with no unit is exact.** Any other, even `0.5`, is a measurement unless `exact`
  comes before it. Without a tolerance, every digit counts: `1200 m` has four, and `1.2e3 m` has two.
- **Digits** come from the worst case, and not from counting significant figures. The worst case of
  every measurement is carried through, as the give or take, and an answer is written down to the
  finest digit that this couldn't move by 5 or more. That goes by the give or take before it's rounded
  up for display: 0.496 keeps tenths, and 0.5 doesn't. Later lines use the unrounded value.
- **The last digit can be out by just under 5.5:** less than 5 from the measurements, and at most a
  half from rounding. So `23.9 degC` is less than 0.55 degC from the truth. Rounding never moves an
  answer by more than its give or take, unless you ask for places.
- **An answer that's rounded outside its range** has a line after "before rounding" that says so.
  `(1 ft)^3 -> m^3` is `0.0 m^3`, with `the truth is between 0.003 and 0.096 m^3`. Those are the ends
  of the worst case, rounded outward to the last place of the give or take. An answer on an end is
  inside, and the line doesn't change the exit code.
- **Temperatures.** `20 degC` and `300 K` are temperatures, and `5 delta degC` is a difference. In a
  larger unit, such as `degC/min`, a scale stands for its degree. Only differences can be multiplied,
  so write `(T - exact 0 K)` for the T of the gas law.

## Tolerances
A figure may be followed by its tolerance. These lines use the units in examples/units.txt.

    shaft = 1 in +- 0.005 in       # +/- and ± mean the same
    flow = 250 gal/min +- 2 %      # a hundredth of the figure's size, whether or not % is defined
    bore = 25 mm [+0.021, -0]      # above, then below
    run = 2 * (3/4 in +- 1/64)     # in a larger formula, it's alone in parentheses

- **The numbers are exact** decimals or fractions, and only the figure may be negative. `+-` can't be
  read anywhere else, but `a + -b` is a sum.
- **Two sides need their brackets.** A line can't be read if a `+` or `-` that would add or subtract
  has white space before it and a number straight after it, as in `25 mm +0.021 mm -0.000 mm` or
  `a -1`. For a sum, write `a - 1` or `a-1`.
- **The tolerance is the figure's range,** in place of half its last digit, and the digits go by it.
  So `25 mm +- 0.02` is `25.00 mm`, and `25 mm +- 0` is exact.
- **Its unit** may be any of the figure's dimension, and a scale stands for its degree, as in
  `68 degF +- 2 K`. A bare tolerance is in the figure's unit, and `25 +- 0.02 mm` is `25 mm +- 0.02`.
- **If one side has a unit that isn't the figure's, the other needs a unit too,** unless it's zero.
  So `230 V [+10, -15 %]` can't be read, but `230 V [+10 %, -15 %]`, `25 mm [+21 um, -0]` and
  `25 mm [+0.2, -0.1 mm]` can.
- **`%` is withheld on a temperature or anything dimensionless,** where it could mean two things.
  Write `85 % +- 2`.
- **A figure doesn't take a unit with no dimension from its tolerance.** `1.5 +- 100 ppm` is withheld,
  since it could be 1.5 or 1.5 ppm. Write `1.5 +- 0.0001` or `1.5 ppm +- 100 ppm`.
- **An inexact answer that rests on a tolerance always shows its ends,** as in
  `the truth is between 25.27 and 25.53 mm`.

## Places
After a requested unit may come a comma, a whole number from 0 to 20, and `places` or `place`. A
check can't have them, and nor can a line without `->`. The file examples/price.txt has two lines:

    base USD
    total = exact 3.75 USD/lb * exact 1200 kg -> USD, 2 places

Run it with the common units:

    out/worksheet examples/units.txt examples/price.txt

Its answer begins:

    total = 9920.80 USD
      before rounding: 450000000000/45359237 USD exactly (about 9920.802)

- **It's rounded once,** from its unrounded value, and a tie goes to the even digit. It has no
  exponent, and no minus sign if it comes to zero. Later lines and checks use the unrounded value.
- **An exact answer that the rounding leaves equal** is still exact, as in `25.400 mm exactly`.
- **An inexact answer** has its usual lines, and "rounded outside its range" goes by the figure
  that's printed. The rounding may drop digits that you wrote.
- **You never get more places than your measurements justify.** If they could move the last of those
  digits by 5 or more, the answer is written as if you hadn't asked. So `5.0 m -> m, 3 places` is
  `5.0 m`, with `not given to 3 places: its measurements don't justify that many digits` above its
  working. That doesn't change the exit code. Write `exact` before a figure that isn't a measurement,
  such as a price.

## Checks
A check has the name of a calculation above it, `<=` or `>=`, and an exact decimal with any unit.
It's printed among the answers, and changes none of them.

    out/worksheet examples/units.txt examples/fit.txt

That has the line `check gap >= 0.01 mm`, and begins:

    check gap >= 0.01 mm: passes
      the truth is between 0.019 and 0.053 mm

- **It `passes`** if the whole exact range meets the limit, `fails` if none of it does, and otherwise
  is `undecided`. Being equal meets the limit.
- **The ends** are rounded outward as an answer's are, but with more places if it takes them to give
  the same verdict. An exact value has `the value is 3 mm exactly` instead.
- **An exact fraction is the figure that gives the verdict,** and its hint is only a rough size. So
  `check third <= 0.3333333` fails, with `the value is 1/3 exactly (about 0.3333333)`.
- **The working** is that of an answer in the limit's unit. If that answer would be withheld, so is
  the check, and it counts as a withheld calculation.

## Limits
Some things are read in a way that you may not expect:
- **`1.234(1)` is 1.234 in the unit `(1)`,** and not a certificate's uncertainty. For that, write
  `1.234 +- 0.001`.
- **`100(h/s)` holds units,** even if h and s are calculations. To multiply, write `100 * (h/s)`.
- **`1e3` is a measurement, and `1000` is exact.**
- **A tolerance with no brackets and no spaces is a sum,** so `25+0.021-0.013` is 25.008. So is one
  with a space after each sign.
- **Names that only look alike are separate units,** such as `°C` and the same with a Cyrillic С.
  Their definitions are never compared.
- **A name can't have a mark that makes no single letter,** such as a bar over an x, or a Hindi or
  Thai vowel mark.
- **A byte order mark in the middle of joined files can't be read.** Name the files separately, in
  place of joining them with `cat`.

Some slips aren't caught, and some ranges are wider than they need to be:
- **A contradiction withholds the unit that's defined twice and what rests on it,** though the slip
  may be further down its chain. If a wrong foot makes two definitions of the yard disagree, the
  yard is withheld, and the foot is still used. A wrong `unit m = 3.28 ft` withholds every length.
- **A scale's fixed points may be below absolute zero,** so a stray minus sign in one isn't noticed.
- **Rounding may cross absolute zero,** so `0.0 K -> degC` is `-273.2 degC`.
- **Each use of a measurement has its own worst case,** so a range can be wider than the measurements
  allow, and that can leave a check undecided. Below `x = 5 m +- 1`, `y = x - x` is between -2 and
  2 m, so `check y <= 1 m` is undecided, though y can only be 0.
- **A formula that's repeated should name a measurement once,** or its range widens at every step.
  Write `T1 = air + (T0 - air) * 9 / 10`, and not `T1 = T0 - (T0 - air) / 10`.

Some worksheets are slow, or have very long reports:
- **Numbers have no largest size.** One with half a million digits, such as `0.9999990^87600`, takes
  over a minute. An absurd one, such as `1e999999999`, keeps the command running until it's
  interrupted.
- **A repeated formula that squares doubles its digits at each step,** so 18 steps can take minutes.
- **A running total's report grows with the square of its rows** if each row is an answer with its
  own unit, or if each is checked and isn't an answer. Then 5,000 rows print hundreds of megabytes.

## What's proved, and what's only tested
The proofs are about dimensions, temperatures and what's withheld, and they hold whatever Python
returns. None of them says that a number is right. It's **proved** that:
- A unit is withheld unless all of its definitions come to exactly the same size, dimension and
  zero. The withheld units are those with a faulty definition and all that rest on them, and no
  others.
- No answer or check rests on a withheld unit, and its working has a chain for each of its units.
- Quantities with different dimensions are never added or subtracted. Every unit and formula has the
  dimension that its parts give, and an answer is only given in a unit of its own dimension.
- A temperature is never taken for a difference, or the reverse. Two temperatures are never added,
  and one is never multiplied, divided or negated.
- A tolerance has its figure's dimension, or is in %, but never in % of a temperature or of anything
  dimensionless. A figure never takes a unit with no dimension from its tolerance.
- A calculation with both the name and the dimension of a usable unit is withheld, and so is any line
  whose formula uses it.
- A line that keeps the rules in src/kinds.stet is only withheld for a divisor that could be zero, a
  temperature below absolute zero, a power that's too large, or a withheld line above it.

Three things are **checked each time that it runs**:
- An answer, converted back, is exactly the starting value. If it weren't, the command would stop.
- The two figures under a check give the same verdict as the exact range.
- Your measurements justify the places that you're given.

The rest is **only tested**:
- Reading the worksheet is tested by examples and on generated lines. That includes finding every
  line, telling which names are the same, listing the units that a definition names, and noticing
  that a figure has no unit of its own.
- All of the arithmetic is tested on random worksheets, against a model with fractions of its own.
  That covers sizes, values, ranges, digits, places and verdicts, and so whether the three checks
  above are given the right numbers. The printed chains are read back, and have to multiply out.
- Examples test that the reason given for withholding a line is true, and that a definition is only
  faulted for a scale that doesn't rise, or a power that's too large, when it has one.
- Printing the report, choosing the exit code, and the time and memory that long worksheets take are
  mostly tested by examples.

To run the proofs and tests, use `stet prove` and `stet test --scripts`.
