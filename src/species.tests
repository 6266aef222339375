fn woken(
  season: Season,
  soak: Liters,
  last_soak: Liters = 20,
  is_shaded: Bool = false,
) -> List<Species> {
  Species.all.filter(species => species.wakes_in(Conditions { season, soak, last_soak, is_shaded }))
}

test "a sprinkle wakes nothing" { expect woken(each(Season.all), 29, last_soak: 0) == [] }

test "a heavier soak wakes more species" {
  expect woken(:autumn, 30) == [:poppy]
  expect woken(:autumn, 45) == [:poppy, :lupine, :datura, :brittlebush, :hedgehog]
}

test "the same soak wakes different seed in another season" {
  expect woken(:winter, 60) == [:poppy, :lupine]
  expect woken(:summer, 60) == [:datura, :creosote, :hedgehog, :saguaro]
}

test "shade keeps sun lovers asleep" {
  expect woken(:autumn, 45, is_shaded: true) == [:lupine, :datura, :hedgehog]
}

test "ghostflower waits for a flood after a drought" {
  expect woken(:winter, 60, last_soak: 14).has(:ghostflower)
  expect not woken(:winter, 60, last_soak: 15).has(:ghostflower)
}

test "each species has its own cues and its own letter" {
  a = each(Species.all)
  b = each(Species.all)
  if a != b { expect a.cues() != b.cues() and a.letter != b.letter }
}
