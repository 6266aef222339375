# Reviews

## 2027-01-07, after `pull` was added
**No bug found.** These were tried on the built program:
- The ticket's 8 cases and the 8 changed old ones, which all match exactly.
- 300 random whole games of sowing, watering, standing orders and pulls. In each of 1,910 pulls, the
  reply agreed with `look` and the tin, and the water, the estimate and the score stayed as they
  were. All 35,700 forecasts matched the news, and no line was wider than 79 columns.
- Bad and odd orders, amounts at and past the limits, a fourth sift, CR LF, a last line with no end,
  bad plot numbers, a folder as input, and the game piped into itself.
- A standing order of 400,000 words, a number of a million digits, and 300,000 orders in one
  season. Each took under a second.
- Simple standing orders on 50 plots. Neglect averaged 1,730 blossoms, six careless routines 1,650
  to 2,850, and a winter soak with `every season water all` 9,970.

### For the owner to decide
Each of these is as NOTES.md says, but could cost a player something.

1. **Pulling lupine or ghostflower never gives any seed.** This bears on the open question in
   NOTES.md, since the ticket says that each plant gives seed. Both species bloom and go in the very
   season that they mature, so there's no turn on which a grown one can be pulled. In the random
   games, 3,190 lupines and 30 ghostflowers gave none. On plot 1:

       sow lupine c3 100
       water c3 to 40
       wait 2
       water all
       pull lupine c3

   This replies "You pull 20 lupine in C3, and shake out 0 seed. The tin has 0." The ticket's rule
   would give 120, and `wait` in place of the pull gives 40 blossoms. Poppies woken in winter give
   none either. Neither `help` nor `guide` warns that a young plant gives nothing, and a pull can't
   be undone. Should a flower that's due to bloom this season count as grown?
2. **A standing order wakes seed without the warning that a typed one gives.** On plot 1, after
   `wait 2` and `sow poppy c3 200`, typing `water c3 to 30` says "That's enough to wake any poppy in
   C3." With `every spring water c3 to 30`, the forecast and the status say only "Order 1 will pour
   22 L." Then 93 seeds sprout, and the seedlings die in summer. Should the forecast say which seed
   will wake?
3. **A long wait doesn't stop for thirst that no standing order covers.** On plot 1,
   `sow poppy c3:d3 50`, `water c3:d3 to 30` and `wait 4` let all 40 poppies die of thirst, with
   water in the barrel and no warning first.
