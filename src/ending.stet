// Sums up a game, against what the same plot and weather would have done with no gardener.
import ./chance { Count }
import ./garden { Garden }
import ./place { all_places }
import ./species { Species }
import ./wording { listed, wrapped }

fn untended(number: u32, seasons: Count) -> Garden {
  var garden = Garden(number)
  for _ in 0..seasons { _ = garden.pass_season() }
  garden
}

// The simple gardeners in balance.tests gain from about 5,000 to 11,000 blossoms.
fn verdict(gain: Int) -> Str {
  if gain <= -500 { return "The desert would have done better asleep." }
  if gain < 1000 { return "The desert hardly noticed you." }
  if gain < 5000 { return "A green corner, hard won." }
  if gain < 12_000 { return "Travelers stop their cars to look." }
  "They'll talk of these springs for a century."
}

// Luck alone moves a final score by about 500, so less than that earns neither blame nor praise.
claim every gain in -499..=499 { verdict(gain) == verdict(0) }

// The game is over, so this gives the truth about the soil.
fn legacy(garden: Garden) -> Text {
  sleeping = Species.all.filter_map(species => {
    count = all_places.sum(place => garden.patch(place).bank(species).buried)
    if count == 0 { none } else { "{count.with_commas()} {species.name}" }
  })

  if sleeping.is_empty() { return "No seed is left in the ground." }
  "Really still asleep in the ground: {listed(sleeping)} seed."
}

pub fn summary(number: u32, garden: Garden) -> List<Text> {
  wild = untended(number, garden.seasons_passed).blossoms
  time = if garden.is_over() {
    "thirty years"
  } else {
    garden.seasons_passed.with_noun("season", "seasons")
  }

  var lines: List<Text> = [
    "After {time}, plot {number} has had {garden.blossoms.with_noun("blossom")}.",
    "Left alone, it would have had {wild.with_commas()}.",
  ]

  if garden.is_over() {
    lines += wrapped(legacy(garden)) + wrapped(verdict(garden.blossoms - wild))
  }

  lines
}

test "a player who only waits matches the desert exactly" {
  garden = untended(4, 120)
  lines = summary(4, garden)
  expect lines[0] == "After thirty years, plot 4 has had 2,298 blossoms."
  expect lines[1] == "Left alone, it would have had 2,298."
  expect lines.last() == "The desert hardly noticed you."
}

test "a player who quits is compared over the same seasons, and isn't shown the soil" {
  expect summary(4, untended(4, 1))
    == ["After 1 season, plot 4 has had 0 blossoms.", "Left alone, it would have had 0."]
}

test "a single blossom is counted as one" {
  expect summary(285, untended(285, 3))[0] == "After 3 seasons, plot 285 has had 1 blossom."
}

test "a finished game reveals the seed that's really there" {
  garden = untended(4, 120)
  text = summary(4, garden).join(" ")
  for species in Species.all {
    count = all_places.sum(place => garden.patch(place).bank(species).buried)
    expect text.contains(" {count.with_commas()} {species.name}") == (count > 0)
  }
}

test "the verdict is on what the gardener added, however well the plot does alone" {
  number = u32(each(1..=8))
  expect summary(number, untended(number, 120)).last() == "The desert hardly noticed you."
}

test verdict {
  -500   => "The desert would have done better asleep."
  -499   => "The desert hardly noticed you."
  -1     => "The desert hardly noticed you."
  999    => "The desert hardly noticed you."
  1000   => "A green corner, hard won."
  5000   => "Travelers stop their cars to look."
  12_000 => "They'll talk of these springs for a century."
}
