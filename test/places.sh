#!/bin/sh
# Runs the built program, $PROGRAM, on a running total that's rounded at every row, and on a number
# of 30,000 digits with the most places. It needs a few seconds.
set -eu

awk 'BEGIN {
  print "base USD"
  print "total0 = exact 0 USD"
  for (i = 1; i <= 3000; i++) print "total" i " = total" (i - 1) " + exact 1/3 USD -> USD, 2 places"
  print "huge = exact 1e30000/3 -> 1, 20 places"
  print "tiny = exact -1e-30000 -> 1, 20 places"
}' > sheet

timeout 60 "$PROGRAM" sheet > out || { echo "it failed, or took over a minute"; exit 1; }

# Adding up the rounded rows would give 990.00.
grep -qx 'total3000 = 1000.00 USD exactly' out
grep -qx 'tiny = 0\.0\{20\}' out
test "$(grep -x 'huge = 33*\.3\{20\}' out | awk '{ print length($NF) }')" = 30021
