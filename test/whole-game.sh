#!/bin/sh
# Plays the built program, $PROGRAM, through thirty busy years. It runs in an empty folder.
set -eu

for year in $(seq 30); do
  printf '%s\n' 'water all' 'sow lupine b2:d2 20' 'water b2:d2 to 40' 'sift c2' 'look c2' wait
  printf '%s\n' 'water all' 'sow poppy a4:d4 20' 'water a4:d4 to 30' 'map poppy' wait
  printf '%s\n' 'water creosote' 'water all' 'map water' guide 'guide saguaro' help wait
  if [ "$year" = 2 ]; then printf '%s\n' 'sow creosote f3:g3 20' 'water f3:g3 to 60'; fi
  printf '%s\n' 'water all' 'sow saguaro shade 7' 'water shade to 55' 'look f3' wait
done > orders

"$PROGRAM" --plot 1 < orders > out
test "$(grep -c ' passes\.' out)" = 120
grep -q '^After thirty years, plot 1 has had' out
grep -q 'Saguaro: BLOOMED' out
grep -q 'robbed of water by a cactus' out

# Every line fits an 80-column terminal.
if awk 'length > 79' out | grep .; then exit 1; fi

# The same plot and the same orders give the same game.
"$PROGRAM" --plot 1 < orders | cmp - out
