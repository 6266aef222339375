// The warning of seed that could wake, after a watering and in the status. The forecast's is tested
// in routine/.
import random
import ./game { Game }
import ./place { Place, all_places }
import ./playing { after, draw_species }
import ./species { Species }
import ./wording { stirring_seed }

test "species that a soak could wake in the same patches are listed together" {
  expect after(["water c3 to 35", "water d3 to 30", "map"])
    .replace("\n", " ")
    .ends_with("wake any poppy in C3 and D3; brittlebush and hedgehog in C3.")
}

test "a soak isn't said to wake seed that the plants there will keep asleep" {
  // Four poppies come up in autumn, and no more can while they stand.
  lines: List<Str> = [
    "sow poppy c3 1", "water c3 to 30", "wait", "sow poppy c3 100", "water c3 to 30",
  ]
  expect after(lines + ["wait"]).starts_with("Winter of year 1 passes. Nothing stirs.")
  expect after(lines) == "You pour 14 L. The barrel has 280 left."
  expect not after(lines + ["map"]).contains("wake")
}

test "a liter more can wake lupine, which takes the poppies' room" {
  sown: List<Str> = ["wait", "sow poppy c3 100", "sow lupine c3 100"]
  tended: List<Str> = ["wait", "water all", "wait"]
  expect after(sown + ["water c3 to 39"] + tended).contains("Blossoms: 20.")
  expect after(sown + ["water c3 to 40"]).ends_with("enough to wake any poppy and lupine in C3.")
  expect after(sown + ["water c3 to 40"] + tended).contains("Blossoms: 0.")
}

// Passes a season, and checks what the player was told beforehand about each of the places.
fn check_stirrings(edit game: Game, places: [Place]) {
  before = copy game
  _ = game.reply("wait")
  for place in places {
    told = stirring_seed(before.garden.stirrings([place])) else ""
    sproutings = game.last_season[place.index()].sproutings
    is_thirsty = before.garden.patch(place).shortfall(before.garden.season()) > 0
    for species in Species.all {
      if sproutings.any(sprouting => sprouting.species == species) {
        expect told.contains(species.name)
      } else {
        // The player can't know whether thirst will make room, or a rival's seedlings will take it.
        has_rival = sproutings.any(other => other.species.form == species.form and other.count > 0)
        expect not told.contains(species.name) or is_thirsty or has_rival
      }
    }
  }
}

test "the game names all the seed that a season will wake, and none that it's sure not to" {
  number = u32(each(1..=12))
  var game = Game(number), whim = random.new(number)
  while not game.is_finished() {
    for place in all_places[..2] {
      _ = game.reply("sow {draw_species(edit whim).name} {place} 5")
      if whim.below(2) == 0 { _ = game.reply("water {place} to {whim.between(25, 65)}") }
      if whim.below(4) > 0 { _ = game.reply("water {place}") }
    }

    check_stirrings(edit game, all_places[..2])
  }
}
