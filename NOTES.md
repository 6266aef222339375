# Notes

## Open questions
- Can a seed leave the soil without sprouting? The spec says only that each leaves exactly once.
  Here ants and rot take a few every season, and that counts as their one way out.
- Does sifting use up the seed that it finds? Here it counts the whole patch and puts it all back.
- Should a cactus need water for its first bloom? Here it drinks nothing until the season in which
  it matures ends, so a saguaro's first 80 blossoms are free. It could drink from that season on.

## Rules that must always hold
1. A seed sprouts only when its species' cues are met, and then only about half, at most.
2. Each seed leaves the soil exactly once. None sprouts twice, and none vanishes uncounted.
3. Only plants that reach maturity add new seed.
4. A sample tells me what is really in that patch, and takes nothing from it.
5. A young cactus can't live without a shrub's shade, and a grown one drinks before the shrub does.
6. I can't pour water or sow seed that I don't have, and an order that's refused costs me nothing.
7. The game lasts thirty years, and careful watering beats both neglect and careless watering.

## Other rules
The numbers for each species are in src/species.stet, and the game's `guide` prints them.
- A year runs from autumn to summer. Its outlook (dry, ordinary or wet) is true, but each season's
  rain varies widely around it. Nothing that the player does changes the weather.
- Rock takes in 70% of the rain, sand 100% and the wash 130%. Poured water all soaks in.
- The barrel starts half full, gains 4 L for each liter of rain on a patch, and spills past 400 L.
- In a season, plants drink, grow and bloom; then seed wakes; then some perishes; then new seed
  falls. Seedlings need nothing in the season that wakes them.
- Only this season's rain and watering wake seed. Water that's left over is stored, less what dries
  away, and only feeds plants.
- Seed sleeps on, cues or not, where its own species stands or its form has no room. Seedlings past
  the room die unreported, and rarer species get the room first.
- "Enough to wake" names each species that has its cues, unless standing plants are sure to leave it
  no room. Luck, or a rarer species' seedlings, can still take that room.
- Flowers in one patch drink only as much as the thirstiest species, however many there are. A young
  cactus drinks nothing.
- Plants die in proportion to the water that they lack. Flowers and young shrubs all die on half
  rations, while grown shrubs and cactuses seldom do. Nothing blooms on less than half its water.
- Of new seed, a tenth goes to the tin. Half of the rest stays put, and half blows next door.
- The estimate starts from a hunch about wild seed, which a sift or a waking replaces. After that,
  seedlings move it no further than it takes to account for them.
- A comma counts as a space, so a thousand is typed as 1000, and "1,000" is refused.
- An order for several patches is carried out in all of them or in none.
- `wait 4` doesn't stop for thirsty plants.
- Quitting, or the end of the input, gives the score so far. Only a finished game reveals the soil.
