#!/bin/sh
# Plays the built program, $PROGRAM, for thirty years with a full list of very long standing orders.
set -eu

{
  for _ in $(seq 19); do
    printf 'every season water '
    yes 'a1 shade' | head -n 25000 | tr '\n' ' '
    printf 'to 1\n'
  done
  printf '%s\n' 'every season water h6 1' 'wait 1000000'
} | "$PROGRAM" --plot 1 > out

test "$(grep -c '^Order 20 poured 1 L\.$' out)" = 120
grep -q '^After thirty years' out

# Every line fits an 80-column terminal.
if awk 'length > 79' out | grep .; then exit 1; fi
