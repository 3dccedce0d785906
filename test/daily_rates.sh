#!/bin/sh
# Runs the built program, $PROGRAM, on a running total that has a unit for each row, such as that
# day's exchange rate. Each total shows every rate so far, which is 79 MB. It needs a few seconds.
set -eu

awk 'BEGIN {
  print "base USD"
  print "t0 = exact 0 USD"
  for (i = 1; i <= 1500; i++) {
    printf "unit EUR%d = 1.%04d USD\n", i, i
    print "t" i " = t" (i - 1) " + exact 25 EUR" i " -> USD"
  }
}' > sheet

timeout 60 "$PROGRAM" sheet > out || { echo "it failed, or took over a minute"; exit 1; }
grep -qx 't1500 = 40314.375 USD exactly' out
test "$(grep -c '^  1 EUR[0-9]* = ' out)" = $((1500 * 1501 / 2))
