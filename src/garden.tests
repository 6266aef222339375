// All the seed of a species that there has ever been.
fn Garden.seed_ever(self, species: Species) -> Int {
  @in_tin(species) + @patches.sum(patch => patch.bank(species).arrived)
}

test "a garden left alone gains just the seed that its plants set" {
  var garden = Garden(each(1, 2, 3))
  var expected = Species.all.map(species => garden.seed_ever(species))
  while not garden.is_over() {
    for story in garden.pass_season() {
      for fate in story.fates { expected[Int(fate.species)] += fate.seeds }
    }

    expect Species.all.map(species => garden.seed_ever(species)) == expected
  }

  expect garden.seasons_passed == 30 * 4
}

test "the roof fills the barrel, until it overflows" {
  var garden = Garden(1)
  expect garden.barrel == 200 + 4 * garden.rain()
  for _ in 0..12 { _ = garden.pass_season() }
  expect garden.barrel == 400
}

test "a crop falls where it grew and beside it, apart from a tenth for the tin" {
  var garden = Garden(u32(each(0..10)))
  corner = all_places[0]
  garden.scatter(:saguaro, 200, corner)
  expect garden.in_tin(:saguaro) == 40 + 20
  expect garden.patch(corner).bank(:saguaro).buried == 90
  expect corner.neighbors().sum(place => garden.patch(place).bank(:saguaro).buried) == 90
}
