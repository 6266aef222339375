import ./species { Form }

// All the seed of a species that there has ever been.
fn Garden.seed_so_far(self, species: Species) -> Int {
  @in_tin(species) + @patches.sum(patch => patch.bank(species).arrived)
}

test "a garden left alone gains just the seed that its plants set" {
  var garden = Garden(each(1, 2, 3))
  var expected = Species.all.map(species => garden.seed_so_far(species))
  while not garden.is_over() {
    for story in garden.pass_season() {
      for fate in story.fates { expected[Int(fate.species)] += fate.seeds }
    }

    expect Species.all.map(species => garden.seed_so_far(species)) == expected
  }

  expect garden.seasons_passed == 30 * 4
}

test "the roof fills the barrel, until it overflows" {
  var garden = Garden(1)
  expect garden.barrel == 200 + 4 * garden.rain()
  for _ in 0..12 { _ = garden.pass_season() }
  expect garden.barrel == 400
}

test "a crop falls where it grew and beside it, apart from a tenth for the tin" {
  var garden = Garden(u32(each(0..10)))
  corner = all_places[0]
  garden.scatter(:saguaro, 200, corner)
  expect garden.in_tin(:saguaro) == 40 + 20
  expect garden.patch(corner).bank(:saguaro).buried == 90
  expect corner.neighbors().sum(place => garden.patch(place).bank(:saguaro).buried) == 90
}

test "watering moves just what's asked from the barrel to the patches" {
  var garden = Garden(1)
  places = all_places[..3]
  before = copy garden
  expect garden.water(places, :exactly(10)) == 30
  expect garden.barrel == before.barrel - 30
  for place in all_places {
    expect garden.patch(place).soak
      == before.patch(place).soak + if places.has(place) { 10 } else { 0 }
  }
}

test "topping up counts the rain, and skips a patch that has enough" {
  var garden = Garden(1)
  (first, second) = (all_places[0], all_places[1])
  _ = garden.water([first], :up_to(60))
  rain_caught = garden.patch(second).soak
  expect garden.water([first, second], :up_to(50)) == 50 - rain_caught
  expect (garden.patch(first).soak, garden.patch(second).soak) == (60, 50)
}

test "the last liter and the last seed can be used, but no more" {
  var garden = Garden(1)
  places = all_places[..1]
  expect garden.water(places, :exactly(garden.barrel + 1)) fails :too_little_water(_, _)
  expect garden.sow(:poppy, places, 201) fails :too_little_seed(:poppy, 201, 200)
  expect (garden.barrel, garden.tin) == (Garden(1).barrel, Garden(1).tin)

  _ = garden.water(places, :exactly(garden.barrel))
  garden.sow(:poppy, places, 200)
  expect (garden.barrel, garden.in_tin(:poppy)) == (0, 0)
}

test "poppies woken in autumn and kept watered bloom in spring" {
  var garden = Garden(each(1, 2, 3))
  place = all_places[0]
  garden.sow(:poppy, [place], 100)
  _ = garden.water([place], :up_to(30))
  for _ in 0..2 {
    _ = garden.pass_season()
    _ = garden.water([place], :as_needed)
  }

  expect garden.pass_season()[0].fates.has(Fate { species: :poppy, blossoms: 20, seeds: 80 })
}

test "a pull counts the young with the grown, but only the grown give seed" {
  var garden = Garden(1)
  beds = all_places[..2]
  for bed in beds {
    garden.sow(:poppy, [bed], 100)
    _ = garden.water(beds, :as_needed)
    _ = garden.water([bed], :up_to(30))
    _ = garden.pass_season()
  }

  expect beds.map(bed => garden.patch(bed).stands[0].is_grown()) == [true, false]
  expect garden.pull(:poppy, all_places[..3]) == Haul { places: beds, plants: 40, seeds: 80 }
  expect garden.in_tin(:poppy) == 80
  expect garden.pull(:poppy, beds) == Haul {}
}

test "a sample shows what was sown in that patch, and not in the next" {
  var garden = Garden(1)
  garden.sow(:saguaro, [all_places[9]], 7)
  expect garden.sift(all_places[9]).seeds[Int(Species.saguaro)] == 7
  expect garden.sift(all_places[10]).seeds[Int(Species.saguaro)] == 0
  expect garden.sift(all_places[9]).seeds[Int(Species.saguaro)] == 7
}

test "there's time for three samples a season" {
  var garden = Garden(1)
  for _ in 0..2 {
    for place in all_places[..3] { _ = garden.sift(place) }
    expect garden.sift(all_places[3]) fails :no_more_sifting
    _ = garden.pass_season()
  }
}

// Two neighboring patches, so that the moves often meet.
type Spot = Int where 0 <= it <= 1
type Splash = Int where 0 <= it <= 70
type Pinch = Int where 0 <= it <= 40
type Move = sow(Species, Spot, Pinch) | soak(Spot, Splash) | sift(Spot) | wait | tend_and_wait

// Passes a season, and checks it against what the gardener could see before it.
fn check_season(edit garden: Garden) {
  before = copy garden
  stories = garden.pass_season()
  for place in all_places[..2] {
    (was, now, story) = (before.patch(place), garden.patch(place), stories[place.index()])
    for species in Species.all {
      reported = story.sproutings.filter(each => each.species == species).sum(each => each.count)
      expect now.bank(species).sprouted - was.bank(species).sprouted == reported
    }

    for (form, room) in [(Form.flower, 20), (Form.shrub, 1), (Form.cactus, 1)] {
      expect now.stands.filter(stand => stand.species.form == form).sum(stand => stand.count)
        <= room
    }

    if was.shortfall(before.season()) == 0 {
      expect story.fates.all(fate => fate.cause != :thirst and fate.cause != :robbed)
    }
  }

  fates = stories.flat_map(story => story.fates)
  expect garden.blossoms - before.blossoms == fates.sum(fate => fate.blossoms)
  for species in Species.all {
    crop = fates.filter(fate => fate.species == species).sum(fate => fate.seeds)
    expect garden.seed_so_far(species) - before.seed_so_far(species) == crop
  }
}

fn make_move(edit garden: Garden, move: Move) {
  match move {
    :sow(species, spot, count) => garden.sow(species, [all_places[spot]], count)
    :soak(spot, liters) => _ = garden.water([all_places[spot]], :up_to(liters))
    :sift(spot) => {
      banks = Species.all.map(species => garden.patch(all_places[spot]).bank(species))
      sample = garden.sift(all_places[spot])
      expect sample.seeds == banks.map(bank => bank.buried)
    }
    :wait => check_season(edit garden)
    :tend_and_wait => {
      _ = garden.water(all_places[..2], :as_needed)
      check_season(edit garden)
    }
  }
}

test "whatever the gardener does, the reports match the soil" (number: u32, moves: List<Move>) {
  var garden = Garden(number)
  for move in moves {
    if garden.is_over() { break }
    make_move(edit garden, move) catch _ {}  // A refusal is a fair answer.
  }
}

test "in every patch, a crop lands there and next door, and nowhere else" {
  var garden = Garden(1)
  from = each(all_places)
  stories = all_places.map(place => Story {
    fates: if place == from { [Fate { species: :saguaro, seeds: 200 }] } else { [] },
    sproutings: [],
  })

  garden.harvest(stories)
  at_steps = [0, 1].map(steps => {
    all_places
      .filter(place => place.steps_to(from) == steps)
      .sum(place => garden.patch(place).bank(:saguaro).buried)
  })

  expect at_steps == [90, 90] and garden.seed_so_far(:saguaro) == 40 + 200
}
