#!/bin/sh
# Runs the built program, $PROGRAM, on a long list of checks, and on one whose ends need 30,000
# places to show its verdict. It needs a few seconds.
set -eu

awk 'BEGIN {
  print "unit mm = 0.001 m"
  for (i = 1; i <= 1000; i++) {
    print "part" i " = " i " mm [+0.0001 m, -2 %]"
    print "check part" i " <= " i ".1 mm"
  }

  print "near = (1 [+0, -0.5]) - exact 1e-30000"
  print "check near >= 1"
}' > sheet

code=0
timeout 60 "$PROGRAM" sheet > out || code=$?
test "$code" = 4 || { echo "it exited with $code, which is 124 if it took over a minute"; exit 1; }
test "$(grep -c ': passes$' out)" = 1000
grep -qx 'check near >= 1: fails' out

# The upper end is 0.99...9, with just 30,000 nines.
test "$(grep ' and 0\.99*$' out | awk '{ print length($NF) }')" = 30002
