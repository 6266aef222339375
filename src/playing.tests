// Helpers for tests that play the game. To check all that the real program prints, use
// `check_transcript`, in main.tests.
import random
import ./game { Game }
import ./garden { Garden }
import ./place { all_places }
import ./species { Species }

// Plays the lines, and returns the reply to the last.
pub fn after(lines: [Str], plot: u32 = 1) -> Text {
  var game = Game(plot), reply = List<Text>()
  for line in lines { reply = game.reply(line) }
  reply.join("\n")
}

// Raises 20 poppies in each of C3 and D3, on plot 1. They're seedlings after one season. After two
// they're grown and thirsty, and about to bloom.
pub fn poppy_beds(seasons: Int) -> List<Text> {
  ["sow poppy C3:D3 50", "water C3:D3 to 30", "wait {seasons}"]
}

pub fn draw_species(edit whim: random.Rng) -> Species { Species.all[whim.below(Species.all.size)] }

pub fn expect_same_garden(garden: Garden, other: Garden) {
  expect (garden.barrel, garden.sifts_left) == (other.barrel, other.sifts_left)
  for species in Species.all { expect garden.in_tin(species) == other.in_tin(species) }
  for place in all_places { expect garden.patch(place) == other.patch(place) }
}
