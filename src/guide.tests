// Checks what the guide says against what the plants do.
import random
import ./stand { Lot, Stand }

// Whether a seedling from that season, on that much water, has a turn when pulling it gives seed.
fn ever_gives_seed(species: Species, woke_in: Season, water: Int) -> Bool {
  var stand = Stand { species, count: room_for(species.form) }, rng = random.new(1)
  for age in 1..120 {
    season = Season.all[(Int(woke_in) + age) % seasons_a_year]
    _ = stand.live(Lot { season, water, is_shaded: true }, edit rng)
    if stand.seed_if_pulled() > 0 { return true }
  }

  false
}

test "the guide names just the species that a pull can never get seed from" {
  species = each(Species.all)
  var gives_seed = false
  for season in Season.all.filter(season => species.cues().suits(season)) {
    for water in 0..=species.thirst {
      if ever_gives_seed(species, season, water) { gives_seed = true }
    }
  }

  warnings = summary().filter(line => line.contains("a pull gives no seed"))
  expect warnings.any(line => line.lower_ascii().contains(species.name)) == not gives_seed
}
