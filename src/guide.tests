// Checks what the guide says against what the plants do.
import random
import ./patch { Patch }
import ./stand { Lot, Stand }

// Whether a seedling from that season, on that much water, has a turn when pulling it gives seed.
fn ever_gives_seed(species: Species, woke_in: Season, water: Int) -> Bool {
  var stand = Stand { species, count: room_for(species.form) }, rng = random.new(1)
  for age in 1..120 {
    season = Season.all[(Int(woke_in) + age) % seasons_a_year]
    _ = stand.live(Lot { season, water, is_shaded: true }, edit rng)
    if stand.seed_if_pulled() > 0 { return true }
  }

  false
}

test "the guide names just the species that a pull can never get seed from" {
  species = each(Species.all)
  var gives_seed = false
  for season in Season.all.filter(season => species.cues().suits(season)) {
    for water in 0..=species.thirst {
      if ever_gives_seed(species, season, water) { gives_seed = true }
    }
  }

  warnings = summary().filter(line => line.contains("a pull gives no seed"))
  expect warnings.any(line => line.lower_ascii().contains(species.name)) == not gives_seed
}

fn row_of(species: Species) -> Int {
  summary().find_where(line => line.starts_with(species.name)) else panic("each species has a row")
}

test "the guide says which gets the room, of any two species that wake together" {
  var contests = 0, rng = random.new(1)
  for season in Season.all {
    for one in Species.all {
      for rival in Species.all.filter(other => other != one and other.form == one.form) {
        var bed = Patch(:sand)
        bed.pour(100)
        if not (bed.could_wake(one, season) and bed.could_wake(rival, season)) { continue }

        // Either has the seed to fill the patch alone.
        for species in [one, rival] { bed.bury(species, 100) }
        _ = bed.pass_season(season, edit rng)
        expect bed.stands.size == 1
        is_lower = row_of(bed.stands[0].species) == max(row_of(one), row_of(rival))
        rule =
          "the one {if is_lower { "lower" } else { "higher" }} in this list gets the room first"
        expect summary().any(line => line.contains(rule))
        contests += 1
      }
    }
  }

  expect contests > 0
}
