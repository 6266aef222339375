fn patch_with(take stands: List<Stand>) -> Patch { Patch { ..Patch(:sand), stands } }
fn grown(species: Species) -> Stand { Stand { species, count: 1, age: species.matures_at } }

fn Patch.growing(self) -> List<(Species, Count)> {
  @stands.map(stand => (stand.species, stand.count))
}

fn Patch.pass(edit self, season: Season, liters: Liters, luck: Int = 0) -> Story {
  var rng = random.new(luck)
  @pour(liters)
  @pass_season(season, edit rng)
}

test "rain and watering add up to a soak, and the ground decides how much rain stays" {
  var patch = Patch(:rock)
  patch.catch_rain(20)
  patch.pour(5)
  expect patch.soak == 19
}

test "seedlings past the patch's room are crowded out, and have still left the soil" {
  var patch = Patch(:sand)
  patch.bury(:poppy, 100)
  patch.bury(:lupine, 50)
  story = patch.pass(:autumn, 40)
  expect story.sproutings.has(Sprouting { species: :poppy, count: 45 })
  expect patch.growing() == [(:lupine, 15), (:poppy, 5)]
  expect patch.bank(:poppy).sprouted == 45
}

test "seed sleeps on where there's no room, or its own species stands" {
  var patch =
    patch_with([Stand { species: :poppy, count: 3 }, Stand { species: :creosote, count: 1 }])
  patch.bury(:poppy, 100)
  patch.bury(:brittlebush, 100)
  _ = patch.pass(:autumn, 39)
  expect patch.bank(:poppy).sprouted == 0 and patch.bank(:brittlebush).sprouted == 0
}

test "seed could wake in the room that plants leave by blooming or dying" {
  var bed = patch_with([Stand { species: :ghostflower, count: 20 }])
  bed.pour(35)
  expect bed.could_wake(:poppy, :winter)  // A liter short may kill one.
  bed.pour(1)
  expect not bed.could_wake(:poppy, :winter)
  expect bed.could_wake(:poppy, :spring)
}

test "thirst that only thins a stand doesn't let its own seed wake" {
  var bed = patch_with([grown(:creosote), Stand { species: :datura, count: 20 }])
  bed.pour(45)
  expect bed.shortfall(:summer) > 0 and not bed.could_wake(:datura, :summer)
}

test "stored water feeds plants but wakes no seed" {
  var patch = Patch(:sand)
  _ = patch.pass(:autumn, 100)
  patch.bury(:poppy, 100)
  expect patch.stored == 40
  expect patch.pass(:winter, 0).sproutings == []
}

test "a cactus seedling lives under a grown shrub, but not under a young one" {
  seedling = Stand { species: :saguaro, count: 1 }
  var shaded = patch_with([grown(:creosote), seedling])
  var exposed = patch_with([Stand { species: :creosote, count: 1 }, seedling])
  _ = shaded.pass(:winter, 20)
  _ = exposed.pass(:winter, 20)
  expect shaded.growing() == [(:creosote, 1), (:saguaro, 1)]
  expect exposed.growing() == [(:creosote, 1)]
}

test "water that kept a nurse alive no longer does once its cactus is grown" {
  luck = each(0..5)
  var young = patch_with([grown(:creosote), Stand { species: :saguaro, count: 1 }])
  var old_pair = patch_with([grown(:creosote), grown(:saguaro)])
  for turn in 0..39 { _ = young.pass(Season.all[turn % 4], 24, luck * 100 + turn) }
  for turn in 0..80 {
    _ = old_pair.pass(Season.all[turn % 4], 24, luck * 100 + turn)
  }

  expect young.growing() == [(:creosote, 1), (:saguaro, 1)]
  expect old_pair.growing() == [(:saguaro, 1)]
}

test "the shortfall is what it takes to save every plant that water can save" {
  var patch = patch_with([grown(:creosote), grown(:hedgehog), Stand { species: :poppy, count: 20 }])
  patch.pour(10)
  expect patch.shortfall(:winter) == 12 + 12 + 24 - 10
  expect patch.shortfall(:summer) == 12 + 12 - 10
  expect patch.pass(:winter, patch.shortfall(:winter)).fates.all(fate => fate.died == 0)
}

test "a shrub's death is blamed on a cactus only if one drank" {
  sapling = Stand { species: :creosote, count: 1 }
  var alone = patch_with([sapling]), beside = patch_with([sapling, grown(:saguaro)])
  expect alone.pass(:autumn, 1).fates[0].cause == :thirst
  expect beside.pass(:autumn, 24).fates[0].cause == :robbed
}

test "a patch remembers a dry autumn, so a winter flood wakes its ghostflower" {
  for (autumn_liters, seedlings) in [(14, 20), (15, 0)] {
    var patch = Patch(:sand)
    _ = patch.pass(:autumn, autumn_liters)
    patch.bury(:ghostflower, 50)
    _ = patch.pass(:winter, 60)
    expect patch.stands.sum(stand => stand.count) == seedlings
  }
}

test "ants and rot take one share of the seed that sleeps on, however wet the patch" {
  var patch = Patch(:sand)
  patch.bury(:saguaro, 2000)
  patch.bury(:lupine, 1000)
  liters = each(0, 40, 101, 400)
  _ = patch.pass(:autumn, liters)
  expect patch.bank(:saguaro).perished == 100
  expect patch.bank(:lupine).perished == if liters == 0 { 20 } else { 14 }
}

test "rock takes in 70% of the rain, sand all of it and the wash 130%" {
  (ground, liters) = each((Ground.rock, 70), (Ground.sand, 100), (Ground.wash, 130))
  var patch = Patch(ground)
  patch.catch_rain(100)
  expect patch.soak == liters
}

test "shade and cool weather each save more of the water that's left over" {
  (season, in_sun, in_shade) = each(
    (Season.autumn, 40, 70),
    (Season.winter, 40, 70),
    (Season.spring, 20, 45),
    (Season.summer, 20, 45),
  )
  var sunny = Patch(:sand), shaded = patch_with([grown(:creosote)])
  _ = sunny.pass(season, 100)
  _ = shaded.pass(season, 100 + 12)
  expect (sunny.stored, shaded.stored) == (in_sun, in_shade)
}

test "flowers together drink only as much as the thirstiest" {
  var patch =
    patch_with([Stand { species: :lupine, count: 10 }, Stand { species: :poppy, count: 10 }])
  expect patch.shortfall(:winter) == 24
  _ = patch.pass(:winter, 24 + 10)
  expect patch.stored == 4
}

test "a pull takes one species, and leaves the others in their order" {
  poppies = Stand { species: :poppy, count: 7 }
  var patch = patch_with([poppies, grown(:creosote), grown(:lupine)])
  expect patch.pull(:datura) is none
  expect patch.pull(:poppy) == poppies
  expect patch == patch_with([grown(:creosote), grown(:lupine)])
}

test "a pulled shrub's room and light are free in the same season" {
  var patch = patch_with([grown(:creosote)])
  patch.bury(:poppy, 20)
  patch.bury(:brittlebush, 20)
  _ = patch.pull(:creosote)
  expect patch.shortfall(:autumn) == 0
  _ = patch.pass(:autumn, 35)
  expect patch.growing() == [(:brittlebush, 1), (:poppy, 9)]
}

test "a young cactus dies once its nurse is pulled, however well it's watered" {
  var patch = patch_with([grown(:creosote), Stand { species: :saguaro, count: 1, age: 39 }])
  _ = patch.pull(:creosote)
  expect patch.pass(:summer, 100).fates == [Fate { species: :saguaro, died: 1, cause: :no_shade }]
}
