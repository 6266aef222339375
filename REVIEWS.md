# Reviews

## 2027-01-07, after `pull` was added
**No bug found.** These were tried on the built program:
- The ticket's 8 cases and the 8 changed old ones, which all match exactly.
- 300 random whole games of sowing, watering, standing orders and pulls. In each of 1,910 pulls, the
  reply agreed with `look` and the tin, and the water, the estimate and the score stayed as they
  were. All 35,700 forecasts matched the news, and no line was wider than 79 columns.
- Bad and odd orders, amounts at and past the limits, a fourth sift, CR LF, a last line with no end,
  bad plot numbers, a folder as input, and the game piped into itself.
- A standing order of 400,000 words, a number of a million digits, and 300,000 orders in one
  season. Each took under a second.
- Simple standing orders on 50 plots. Neglect averaged 1,730 blossoms, six careless routines 1,650
  to 2,850, and a winter soak with `every season water all` 9,970.

### For the owner to decide
Each of these is as NOTES.md says, but could cost a player something.

1. **Pulling lupine or ghostflower never gives any seed.** This bears on the open question in
   NOTES.md, since the ticket says that each plant gives seed. Both species bloom and go in the very
   season that they mature, so there's no turn on which a grown one can be pulled. In the random
   games, 3,190 lupines and 30 ghostflowers gave none. On plot 1:

       sow lupine c3 100
       water c3 to 40
       wait 2
       water all
       pull lupine c3

   This replies "You pull 20 lupine in C3, and shake out 0 seed. The tin has 0." The ticket's rule
   would give 120, and `wait` in place of the pull gives 40 blossoms. Poppies woken in winter give
   none either. Neither `help` nor `guide` warns that a young plant gives nothing, and a pull can't
   be undone. Should a flower that's due to bloom this season count as grown?
2. **A standing order wakes seed without the warning that a typed one gives.** On plot 1, after
   `wait 2` and `sow poppy c3 200`, typing `water c3 to 30` says "That's enough to wake any poppy in
   C3." With `every spring water c3 to 30`, the forecast and the status say only "Order 1 will pour
   22 L." Then 93 seeds sprout, and the seedlings die in summer. Should the forecast say which seed
   will wake?
3. **A long wait doesn't stop for thirst that no standing order covers.** On plot 1,
   `sow poppy c3:d3 50`, `water c3:d3 to 30` and `wait 4` let all 40 poppies die of thirst, with
   water in the barrel and no warning first.

## 2027-01-07, a second look at the same program
**No bug found.** This review took the maps, the news, the estimate and the late game:
- 120 whole games that raise shrubs and cactuses, half of them with pulls. Each season was checked
  against a separate model of the rules: `look` in every patch, all three maps, the news, the score,
  and the status's warnings of thirst and waking. All eight species bloomed, saguaros 1,971 times,
  and all six causes of death came up. About 2% of the plant map's cells and of the news went
  unchecked, where luck hid how many had died.
- Three patches were sifted in every season of those games. Each sample, and the estimate just
  before it, was within what the last sample and the season allowed, give or take a crop's rounding.
- The 60 games without pulls, half with standing orders added, on the build from before `pull`.
  Apart from the help, the output is the same, as the ticket asks.
- A real terminal, with Ctrl-D, Ctrl-C and an arrow key; replaying a random plot by its number; the
  highest plot number; and a byte order mark, a NUL and bad UTF-8.
- Thirty years of pulling poppies for seed, on 40 plots. The tin reached 21,048, and the map still
  fit in 79 columns. On 200 plots, sifting and looking in every season left the score unchanged.

### For the owner to decide
None of these breaks a written rule, but each could mislead a player.

1. **A second species in a `pull` widens the pull.** On plot 1:

       sow poppy c3:e3 60
       sow lupine c3:e3 20
       water c3:e3 to 40
       wait 2
       pull poppy, lupine c3

   A player may mean both species in C3. But `lupine` names the patches where it grows, as it does
   for `sow`, so this pulls 37 poppies in C3, D3 and E3, and no lupine. It can't be undone. Should a
   pull that names both another species and a patch be refused?
2. **Seed that's said to wake can lose its room to another species.** On plot 1, after `wait`,
   `sow lupine c3 100` and `sow poppy c3 100`, `water c3 to 39` gives 20 blossoms in spring.
   `water c3 to 40` says "That's enough to wake any poppy and lupine in C3", but no poppy sprouts.
   Lupine takes all the room, too late to bloom. NOTES.md allows this, but neither `help` nor `guide`
   says which species goes first. Should `guide` say so?
3. **One seedling changes the later luck of the whole plot, and so the closing verdict.** On plot
   82, A1 has no seed. `sow poppy a1 1`, `water a1 to 30` and `wait 120` raise one seedling there,
   which dies. The game ends with 3,148 blossoms against 3,587 left alone, and says "The desert would
   have done better asleep." On 48 such plots, the same orders gave from 439 fewer to 238 more.
   Should a small loss get "The desert hardly noticed you", as a gain of under 1,000 does?

## Since then
The owner has decided all six of these questions. NOTES.md and README.md give the rules.
