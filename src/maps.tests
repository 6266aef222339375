import ./playing { after, poppy_beds }
import ./stand { Fate }

const quiet = Story { fates: [], sproutings: [] }

fn story_of(fate: Fate) -> Story { Story { fates: [fate], sproutings: [] } }

test "an empty patch shows its ground, unless something has just bloomed or died there" {
  patch = Patch(:wash)
  expect plant_cell(patch, quiet, false) == "~"
  expect plant_cell(patch, story_of(Fate { species: :poppy, blossoms: 3 }), false) == "P*"
  expect plant_cell(patch, story_of(Fate { species: :poppy, died: 3, cause: :heat }), false) == "x"
}

test "plants show where they came up, and are marked until they're watered" {
  var garden = Garden(1)
  garden.sow(:poppy, all_places[1..2], 50)
  _ = garden.water(all_places[1..2], :up_to(30))
  _ = garden.pass_season()
  stories = garden.pass_season()
  expect plants(garden, stories, Notebook())[1][9..12] == "P! "
  _ = garden.water(all_places, :as_needed)
  expect plants(garden, stories, Notebook())[1][9..12] == "P  "
}

test "a cell shows its shrub, its cactus and its flowers, and only grown ones in capitals" {
  var garden = Garden(1)
  bed = all_places[..1]
  for (species, soak, seasons, cell) in [
    (Species.brittlebush, 35, 1, "b"),
    (Species.brittlebush, 0, 5, "B"),
    (Species.hedgehog, 35, 2, "Bh"),
    (Species.lupine, 40, 1, "Bhl"),
  ] {
    garden.sow(species, bed, 20)
    _ = garden.water(bed, :up_to(soak))
    for _ in 0..seasons {
      _ = garden.water(bed, :as_needed)
      _ = garden.pass_season()
    }

    expect plant_cell(garden.patch(bed[0]), quiet, false) == cell
  }
}

test "the seed map shows the notebook's guesses" {
  var notebook = Notebook()
  notebook.note_sowing(:saguaro, all_places[9..11], 12)
  expect seed(notebook, :saguaro)[1..4] == [
    "   A     B     C     D     E     F     G     H",
    "1  .     .     .     .     .     .     .     .",
    "2  .     12    12    .     .     .     .     .",
  ]
}

test "the water map shows what was poured" {
  var garden = Garden(1)
  _ = garden.water(all_places[..1], :up_to(123))
  expect water(garden)[2].starts_with("1  123{symbol(garden.patch(all_places[0]).ground)}  ")
}

test "the map shows the season that has just passed" {
  lines = poppy_beds(seasons: 2) + ["water c3", "wait"]
  expect after(lines + ["map"]).lines()[3].starts_with("3  .     .     P*    x     .")
  expect after(lines + ["wait", "map"]).lines()[3].starts_with("3  .     .     .     .     .")
}
