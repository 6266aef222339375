#!/bin/sh
# Plays the built program, $PROGRAM, through thirty busy years. It runs in an empty folder.
set -eu

for year in $(seq 30); do
  printf '%s\n' 'water all' 'sow lupine b2:d2 20' 'water b2:d2 to 40' 'sift c2' 'look c2' wait
  printf '%s\n' 'water all' 'sow poppy a4:d4 20' 'water a4:d4 to 30' 'map poppy' wait
  printf '%s\n' 'water creosote' 'water all' 'map water' guide 'guide saguaro' help wait
  if [ "$year" = 2 ]; then printf '%s\n' 'sow creosote f3:g3 20' 'water f3:g3 to 60'; fi
  printf '%s\n' 'water all' 'sow saguaro shade 7' 'water shade to 55' 'look f3' wait
done > orders

"$PROGRAM" --plot 1 < orders > out
test "$(grep -c ' passes\.' out)" = 120
grep -q '^After thirty years, plot 1 has had' out
grep -q 'Saguaro: BLOOMED' out
grep -q 'robbed of water by a cactus' out

# Every line fits an 80-column terminal.
if awk 'length > 79' out | grep .; then exit 1; fi

# The same plot and the same orders give the same game.
"$PROGRAM" --plot 1 < orders | cmp - out

# Bytes that aren't text, a very long line and the longest wait are all taken in stride.
{
  printf 'sow \377\376 a1 1\nwater '
  yes a1:h6 | head -n 100000 | tr '\n' ' '
  printf '1\nwait 1000000\n'
} | "$PROGRAM" --plot 4294967295 > out
grep -q "isn't a species" out
grep -q '^You pour 48 L' out
grep -q '^After thirty years' out

# So are a very long pull, and any number of pulls in one season.
{
  printf '%s\n' 'sow poppy c3:d3 50' 'water c3:d3 to 30' 'wait 2'
  printf 'pull poppy '
  yes 'shade poppy' | head -n 50000 | tr '\n' ' '
  printf '\n'
  yes 'pull poppy all' | head -n 10000
} | "$PROGRAM" --plot 1 > out
grep -q '^You pull 40 poppy in C3 and D3, and shake out 160 seed\. The tin has 260\.$' out
test "$(grep -c "^There's no poppy there to pull" out)" = 10000

# A mix of species is found at the far end of a very long line.
{
  printf 'sow poppy '
  yes a1 | head -n 100000 | tr '\n' ' '
  printf 'lupine 1\n'
} | "$PROGRAM" --plot 1 > out
grep -q '^One species at a time' out
