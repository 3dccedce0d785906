#!/bin/sh
# A long sheet carries one long number through many short steps, so a step's time mustn't grow with
# the square of that number's length. This runs $PROGRAM on every kind of step, with either sign, on
# a number of 300,000 digits. Together they need a few seconds.
set -eu

cat > sheet <<'END'
rising = 1.000001^50000
falling = -rising
END

count=0
for long in rising falling; do
  for step in "$long + 1.1" "$long - 1.1" "1.1 - $long" "$long * 1.1" "1.1 * $long" \
    "$long / 1.1" "1.1 / $long" "$long^-1"; do
    count=$((count + 1))
    echo "step$count = $step" >> sheet
  done
done

timeout 60 "$PROGRAM" sheet || { echo "it failed, or took over a minute"; exit 1; }
