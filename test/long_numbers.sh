#!/bin/sh
# Runs the built program, $PROGRAM, on ordinary measurements whose exact values grow to thousands
# of digits. It needs a few seconds.
set -eu

# A leaking tank that's topped up every hour, and a year of hours without a failure.
awk 'BEGIN {
  print "unit L = 0.001 m^3"
  print "unit gal = 3.785411784 L"
  print "hour0 = 100.0 L"
  for (i = 1; i <= 2500; i++) print "hour" i " = hour" (i - 1) " * 0.9987 + 1.25 gal"
  print "level = hour2500 -> L"
  print "survival = 0.9999990^8760 -> 1"
}' > sheet

timeout 60 "$PROGRAM" sheet > out || { echo "it failed, or took over a minute"; exit 1; }
grep -qx 'level = 3.5e3 L' out
grep -qx 'survival = 0.9913' out
