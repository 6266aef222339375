# Notes

## Open questions
- Can a seed leave the soil without sprouting? The spec says only that each leaves exactly once.
  Here ants and rot take a few every season, and that counts as their one way out.
- Does sifting use up the seed that it finds? Here it counts the whole patch and puts it all back.

## Rules that must always hold
1. A seed sprouts only when its species' cues are met, and a patch never wakes all of its seed at once.
2. Each seed leaves the soil exactly once. None sprouts twice, and none vanishes uncounted.
3. Only plants that reach maturity add new seed.
4. A sample tells me what is really in that patch, and takes nothing from it.
5. A young cactus can't live without a shrub's shade, and a grown one drinks before the shrub does.
6. I can't pour water or sow seed that I don't have, and an order that's refused costs me nothing.
7. The game lasts thirty years, and careful watering beats both neglect and careless watering.
