fn live_through(
  edit stand: Stand,
  season: Season,
  water: Liters = 99,
  is_shaded: Bool = false,
) -> Fate {
  var rng = random.new(0)
  stand.live(Lot { season, water, is_shaded }, edit rng)
}

test "autumn poppies bloom in spring, and are gone" {
  var stand = Stand { species: :poppy, count: 10 }
  expect live_through(edit stand, :winter) == Fate { species: :poppy }
  expect live_through(edit stand, :spring) == Fate { species: :poppy, blossoms: 10, seeds: 40 }
  expect stand.count == 0
}

test "flowers woken in the wrong season die, however they're watered" {
  var poppies = Stand { species: :poppy, count: 10 }
  var daturas = Stand { species: :datura, count: 10 }
  expect live_through(edit poppies, :summer) == Fate { species: :poppy, died: 10, cause: :heat }
  expect live_through(edit daturas, :winter) == Fate { species: :datura, died: 10, cause: :frost }
}

test "lupine woken in winter is too young for spring, and leaves no seed" {
  var stand = Stand { species: :lupine, count: 10 }
  expect live_through(edit stand, :spring) == Fate { species: :lupine }
  expect live_through(edit stand, :summer) == Fate { species: :lupine, died: 10, cause: :heat }
}

test "seedlings that lack a quarter of their water lose half their number" {
  var stand = Stand { species: :lupine, count: 20 }
  expect live_through(edit stand, :winter, water: 15)
    == Fate { species: :lupine, died: 10, cause: :thirst }
  expect live_through(edit stand, :spring, water: 10)
    == Fate { species: :lupine, died: 10, cause: :thirst }
}

test "a young cactus lives on shade alone, and a grown one needs none" {
  var stand = Stand { species: :hedgehog, count: 1 }
  expect live_through(edit stand, :summer, water: 0, is_shaded: true) == Fate { species: :hedgehog }
  expect live_through(edit stand, :autumn) == Fate { species: :hedgehog, died: 1, cause: :no_shade }

  var grown = Stand { species: :hedgehog, count: 1, age: 12 }
  expect live_through(edit grown, :spring) == Fate { species: :hedgehog, blossoms: 20, seeds: 6 }
  expect grown.count == 1
}

test "a grown shrub needs half its water to bloom" {
  var stand = Stand { species: :creosote, count: 1, age: 8 }
  expect live_through(edit stand, :autumn, water: 5) == Fate { species: :creosote }
  expect live_through(edit stand, :autumn, water: 6)
    == Fate { species: :creosote, blossoms: 6, seeds: 5 }
}

test "brittlebush lives twelve years" {
  var stand = Stand { species: :brittlebush, count: 1, age: 47 }
  expect live_through(edit stand, :spring) == Fate { species: :brittlebush }
  expect live_through(edit stand, :summer)
    == Fate { species: :brittlebush, died: 1, cause: :old_age }
}

test "hedgehog lives sixteen years" {
  var stand = Stand { species: :hedgehog, count: 1, age: 63 }
  expect live_through(edit stand, :summer) == Fate { species: :hedgehog }
  expect live_through(edit stand, :autumn) == Fate { species: :hedgehog, died: 1, cause: :old_age }
}

test "creosote and saguaro outlive the game" {
  var stand = Stand { species: each(:creosote, :saguaro), count: 1, age: 119 }
  expect live_through(edit stand, :winter).died == 0
}

test "frost kills datura, heat kills the other flowers, and no season kills the rest" {
  (species, season) = (each(Species.all), each(Season.all))
  var stand = Stand { species, count: 1 }
  deadly: Season = if species == :datura { :winter } else { :summer }
  expect (live_through(edit stand, season, is_shaded: true).died == 1)
    == (species.form == :flower and season == deadly)
}

test "a pulled plant gives its seed from the season that it's grown, and not before" {
  (species, age, seeds) = each(
    (Species.poppy, 1, 4),
    (Species.lupine, 2, 6),
    (Species.datura, 1, 4),
    (Species.ghostflower, 1, 4),
    (Species.brittlebush, 4, 8),
    (Species.creosote, 8, 5),
    (Species.hedgehog, 12, 6),
    (Species.saguaro, 40, 10),
  )
  expect Stand { species, count: 1, age: age - 1 }.seed_if_pulled() == 0
  expect Stand { species, count: 1, age }.seed_if_pulled() == seeds
  expect Stand { species, count: 3, age: age + 1 }.seed_if_pulled() == 3 * seeds
}
