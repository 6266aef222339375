# Notes

## Rules that must always hold
1. A seed sprouts only when its species' cues are met, and then only about half, at most.
2. Each seed leaves the soil exactly once. None sprouts twice, and none vanishes uncounted.
3. Only plants that reach maturity add new seed.
4. A sample tells me what is really in that patch, and takes nothing from it.
5. A young cactus can't live without a shrub's shade, and a grown one drinks before the shrub does.
6. I can't pour water or sow seed that I don't have, and an order that's refused costs me nothing.
7. The game lasts thirty years, and careful watering beats both neglect and careless watering.
8. Standing orders leave the garden, the barrel, the tin and the estimate just as typing the same
   sowings and waterings would.
9. The forecast is exactly what happens if I wait at once.
10. A pull changes only those plants and the tin. Other plants, the water, the buried seed, my
    estimate and my score stay as they were.
11. If I wait one season at once, no seed sprouts that neither the status nor the forecast warned
    of.

## Other rules
The numbers for each species are in src/species.stet, and the game's `guide` prints them.
- A year runs from autumn to summer. Its outlook (dry, ordinary or wet) is true, but each season's
  rain varies widely around it. Nothing that the player does changes the weather.
- Rock takes in 70% of the rain, sand 100% and the wash 130%. Poured water all soaks in.
- The barrel starts half full, gains 4 L for each liter of rain on a patch, and spills past 400 L.
- In a season, plants drink, grow and bloom; then seed wakes; then some perishes; then new seed
  falls. Seedlings need nothing in the season that wakes them.
- Seed that ants and rot take has left the soil, and that counts as its one way out.
- Only this season's rain and watering wake seed. Water that's left over is stored, less what dries
  away, and only feeds plants.
- Seed sleeps on, cues or not, where its own species stands or its form has no room. Seedlings past
  the room die unreported, and the species lower in the guide's list gets the room first.
- "Enough to wake" names each species that has its cues, unless standing plants are sure to leave it
  no room. Luck, or another species' seedlings, can still take that room.
- Flowers in one patch drink only as much as the thirstiest species, however many there are. A
  cactus needs no water until it's grown, even for its first bloom.
- Plants die in proportion to the water that they lack. Flowers and young shrubs all die on half
  rations, while grown shrubs and cactuses seldom do. Nothing blooms on less than half its water.
- Of a bloom's seed, a tenth goes to the tin. Half of the rest stays put, and half blows next door.
- The estimate starts from a hunch about wild seed, which a sift or a waking replaces. After that,
  seedlings move it no further than it takes to account for them.
- A comma counts as a space, so a thousand is typed as 1000, and "1,000" is refused.
- A typed sowing or watering of several patches is carried out in all of them or in none.
- A mix of another species with the patches is refused for its words alone, whatever is growing or
  in the tin. A bad species, patch or amount gets its own reply instead.
- `pull SPECIES PATCHES` removes every plant of that species there at once, and passes over patches
  that have none. It takes no time or water, has no limit, and can't be a standing order.
- Each pulled plant that's grown, as `look` tells it, puts all of its species' seeds in the tin, in
  any season. A young one gives none, even if it's due to bloom this season. If none was grown, the
  reply says "shake out 0 seed". Its numbers have no commas.
- A pull's reply names only the patches where something was pulled. If there are none, even because
  the words name no patch, it's "There's no poppy there to pull."
- The news never mentions pulled plants, but the map still shows last season's blooms and deaths.
- `every WHEN ORDER` adds a sow or water order to the end of a list of at most 20, and spends nothing
  yet. WHEN is a season or `season`, and may follow `dry`, `ordinary` or `wet`.
- `every`, `cancel`, `first` and `orders` reply with the list, as it was typed and numbered afresh,
  and then the forecast. The forecast also ends the status, whose other lines ignore standing orders.
- A mistake within a standing `sow` or `water` gets its usual reply, even if the list is full. Any
  other bad `every` is shown an example. `orders` is refused if more words follow it.
- Standing orders run just before a season passes, from the top down, and each works out its patches
  and amounts from what the earlier ones left.
- A standing order serves one patch at a time, in reading order. A patch gets its whole amount or is
  skipped, and later patches and orders are still tried. One that needs nothing is neither.
- A standing order gets a line in the news and the forecast only if it serves or skips a patch.
- The forecast's "enough to wake" covers just the patches that the list will pour at least a liter
  on, as they'll be once all of it has run. It's left out if nothing could wake there.
- `wait 4` always passes its first season. It stops before any later one in which a standing order
  would skip a patch, with none of that season's orders carried out. Other thirst doesn't stop it.
- A loss of 500 or more ends with "The desert would have done better asleep." A smaller one, or a
  gain of under 1,000, gets "The desert hardly noticed you."
- Quitting, or the end of the input, gives the score so far. Only a finished game reveals the soil.
