#!/bin/sh
# Runs the built program, $PROGRAM, on a worksheet far longer than anyone would write by hand.
set -eu

# A chain of 2,000 definitions in reverse order, a running total, and one very long sum.
awk 'BEGIN {
  for (i = 2000; i > 0; i--) print "unit u" i " = " (i % 2 ? "3" : "1/3") " u" (i - 1)
  print "unit u0 = 0.3048 m"
  print "far = 36 u2000 -> m"

  print "total0 = exact 0 m"
  for (i = 1; i <= 1000; i++) print "total" i " = total" (i - 1) " + 1.000 u0 -> u0"

  printf "sum = 1.000 m"
  for (i = 1; i < 2000; i++) printf " + 1.000 m"
  print " -> m"
}' > sheet

"$PROGRAM" sheet > out
grep -qx 'far = 11.0 m' out
grep -qx 'total1000 = 1000 u0' out
grep -qx 'sum = 2000 m' out

# The working of each total goes back only to the total before it.
test "$(wc -l < out)" -lt 10000
