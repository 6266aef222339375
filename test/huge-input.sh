#!/bin/sh
# Gives the built program, $PROGRAM, very long lines, very many lines and the largest numbers. Very
# long standing orders are in standing-orders.sh. It runs in an empty folder.
set -eu

# Bytes that aren't text, a very long line and the longest wait are all taken in stride.
{
  printf 'sow \377\376 a1 1\nwater '
  yes a1:h6 | head -n 100000 | tr '\n' ' '
  printf '1\nwait 1000000\n'
} | "$PROGRAM" --plot 4294967295 > out
grep -q "isn't a species" out
grep -q '^You pour 48 L' out
grep -q '^After thirty years' out

# So are a very long pull, and any number of pulls in one season.
{
  printf '%s\n' 'sow poppy c3:d3 50' 'water c3:d3 to 30' 'wait 2'
  printf 'pull poppy '
  yes 'shade poppy' | head -n 50000 | tr '\n' ' '
  printf '\n'
  yes 'pull poppy all' | head -n 10000
} | "$PROGRAM" --plot 1 > out
grep -q '^You pull 40 poppy in C3 and D3, and shake out 160 seed\. The tin has 260\.$' out
test "$(grep -c "^There's no poppy there to pull" out)" = 10000

# A mix of species is found at the far end of a very long line.
{
  printf 'sow poppy '
  yes a1 | head -n 100000 | tr '\n' ' '
  printf 'lupine 1\n'
} | "$PROGRAM" --plot 1 > out
grep -q '^One species at a time' out
