# Notes

## Rules that must always hold
1. A seed sprouts only when its species' cues are met, and then only about half, at most.
2. Each seed leaves the soil exactly once. None sprouts twice, and none vanishes uncounted.
3. Only plants that reach maturity add new seed.
4. A sample tells me what is really in that patch, and takes nothing from it.
5. A young cactus can't live without a shrub's shade, and a grown one drinks before the shrub does.
6. I can't pour water or sow seed that I don't have, and an order that's refused costs me nothing.
7. The game lasts thirty years, and careful watering beats both neglect and careless watering.
8. Standing orders leave the garden, the barrel, the tin and the estimate just as typing the same
   sowings and waterings would.
9. The forecast is exactly what happens if I wait at once.
10. A pull changes only those plants and the tin. Other plants, the water, the buried seed, my
    estimate and my score stay as they were.
11. If I wait one season at once, no seed sprouts that neither the status nor the forecast warned
    of.

## Other rules
These are the ones that neither SPEC.md nor README.md gives. The numbers for each species are in
src/species.stet, and the game's `guide` prints them.

### Weather and water
- A year runs from autumn to summer. Its outlook (dry, ordinary or wet) is true, but each season's
  rain varies widely around it.
- Rock takes in 70% of the rain, sand 100% and the wash 130%. Poured water all soaks in.
- The barrel starts half full, and gains 4 L for each liter of rain on a patch.
- Only this season's rain and watering wake seed. Water that's left over is stored, less what dries
  away, and only feeds plants.

### Seed and plants
- In a season, plants drink, grow and bloom; then seed wakes; then some perishes; then new seed
  falls. Seedlings need nothing in the season that wakes them.
- Seed sleeps on, cues or not, where its own species stands. Seedlings past a patch's room die
  unreported, and the species lower in the guide's list gets the room first.
- Flowers in one patch drink only as much as the thirstiest species, however many there are. A
  cactus needs no water until it's grown, even for its first bloom.
- Plants die in proportion to the water that they lack. Flowers and young shrubs all die on half
  rations, while grown shrubs and cactuses seldom do. Nothing blooms on less than half its water.
- Of a bloom's seed, a tenth goes to the tin. Half of the rest stays put, and half blows next door.
- The estimate starts from a hunch about wild seed, which a sift or a waking replaces. After that,
  seedlings move it no further than it takes to account for them.
- "Enough to wake" names each species that has its cues, unless the plants there are sure to leave
  it no room. In the forecast, it covers just the patches that the list will pour on, as they'll be
  once all of it has run. It's left out if nothing could wake.

### Typed orders
- A comma counts as a space, so a thousand is typed as 1000, and "1,000" is refused.
- A typed sowing or watering of several patches is carried out in all of them or in none.
- A line is judged by its words before the garden or the list is looked at. A bad species, patch or
  amount is told of first, and then a mix of species.
- For a pull, a plant is grown when `look` says so. One that's due to bloom this season may still be
  young. There's no limit on pulls.
- A pull's reply names only the patches where something was pulled, and gives the seed even if it's
  0. Its numbers have no commas. If nothing was pulled, even because the words name no patch, it's
  "There's no poppy there to pull."
- The map marks last season's blooms and deaths, even where the plants have since been pulled.

### Standing orders
- `every WHEN ORDER` adds to the end of the list, and takes only a `sow` or a `water`. WHEN is a
  season or `season`, and may follow `dry`, `ordinary` or `wet`. A mistake within ORDER gets its
  usual reply, and any other bad `every` is shown an example. `orders` takes no more words.
- `every`, `cancel`, `first` and `orders` reply with the list, as it was typed and numbered afresh,
  and then the forecast. The forecast also ends the status, whose other lines ignore the list.
- Each order works out its patches and amounts from what the earlier ones left, and serves them in
  reading order. A skip doesn't stop later patches or orders. A patch that needs nothing is neither
  served nor skipped, and an order that does neither has no line in the news or the forecast.
- When a wait stops before a season, none of that season's standing orders is carried out.

### The ending
- A loss of 500 or more ends with "The desert would have done better asleep." A smaller one, or a
  gain of under 1,000, gets "The desert hardly noticed you."
- Quitting, or the end of the input, gives the score so far. Only a finished game reveals the soil.
