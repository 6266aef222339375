const wet_autumn = Conditions { season: :autumn, soak: 30, last_soak: 0, is_shaded: false }

fn bank_of(species: Species, count: Count) -> SeedBank {
  var bank = SeedBank(species)
  bank.bury(count)
  bank
}

test "each soak wakes a share of what's left" {
  var bank = bank_of(:poppy, 400), rng = random.new(each(0..5))
  expect bank.wake(wet_autumn, edit rng) == 180
  expect bank.wake(wet_autumn, edit rng) == 99
  expect (bank.buried, bank.sprouted) == (121, 279)
}

test "seed sleeps through a season that's one liter short" {
  var bank = bank_of(:poppy, 400), rng = random.new(0)
  expect bank.wake(Conditions { ..wet_autumn, soak: 29 }, edit rng) == 0
  expect bank.buried == 400
}

test "an empty bank has nothing to wake or lose" {
  var bank = SeedBank(:poppy), rng = random.new(each(0..20))
  expect bank.wake(wet_autumn, edit rng) == 0
  bank.decay(edit rng)
  expect bank == SeedBank(:poppy)
}

test "ghostflower seed outlasts poppy seed" {
  var poppy = bank_of(:poppy, 100), ghostflower = bank_of(:ghostflower, 100), rng = random.new(0)
  for _ in 0..80 {
    poppy.decay(edit rng)
    ghostflower.decay(edit rng)
  }

  expect poppy.buried < 10 and ghostflower.buried > 35
  expect poppy.perished == 100 - poppy.buried
}
