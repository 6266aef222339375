// Sums up a game, against what the same plot and weather would have done with no gardener.
import ./chance { Count }
import ./garden { Garden }
import ./place { all_places }
import ./species { Species }
import ./wording { listed, wrapped }

fn untended(number: u32, seasons: Count) -> Garden {
  var garden = Garden(number)
  for _ in 0..seasons { _ = garden.pass_season() }
  garden
}

// The simple gardeners in balance.tests gain from about 5,000 to 11,000 blossoms.
fn verdict(gain: Int) -> Str {
  if gain <= -500 { return "The desert would have done better asleep." }
  if gain < 1000 { return "The desert hardly noticed you." }
  if gain < 5000 { return "A green corner, hard won." }
  if gain < 12_000 { return "Travelers stop their cars to look." }
  "They'll talk of these springs for a century."
}

// Luck alone can move a final score by about 500, and now and then by more. So less than that earns
// neither blame nor praise.
claim every gain in -499..=499 { verdict(gain) == verdict(0) }

// The game is over, so this gives the truth about the soil.
fn legacy(garden: Garden) -> Text {
  sleeping = Species.all.filter_map(species => {
    count = all_places.sum(place => garden.patch(place).bank(species).buried)
    if count == 0 { none } else { "{count.with_commas()} {species.name}" }
  })

  if sleeping.is_empty() { return "No seed is left in the ground." }
  "Really still asleep in the ground: {listed(sleeping)} seed."
}

pub fn summary(number: u32, garden: Garden) -> List<Text> {
  wild = untended(number, garden.seasons_passed).blossoms
  time = if garden.is_over() {
    "thirty years"
  } else {
    garden.seasons_passed.with_noun("season", "seasons")
  }

  var lines: List<Text> = [
    "After {time}, plot {number} has had {garden.blossoms.with_noun("blossom")}.",
    "Left alone, it would have had {wild.with_commas()}.",
  ]

  if garden.is_over() {
    lines += wrapped(legacy(garden)) + wrapped(verdict(garden.blossoms - wild))
  }

  lines
}
