// Whole games, played by simple gardeners, to check that care pays and that mistiming doesn't.
import ./chance { Count }
import ./garden { Dose, Garden }
import ./place { Place, all_places }
import ./species { Liters, Species }
import ./stand { Fate }

type Gardener = absent | careless | florist | nurseryman

// Waters the place if that leaves the reserve in the barrel, and says whether it did.
fn try_water(edit garden: Garden, place: Place, dose: Dose, reserve: Liters = 0) -> Bool {
  if garden.barrel < reserve { return false }
  _ = garden.water([place], dose) catch _ { return false }
  true
}

// Sows and wakes a species in each of the places, while seed and water last.
fn plant(edit garden: Garden, species: Species, places: [Place], count: Count, reserve: Liters) {
  for place in places {
    if garden.in_tin(species) < count { return }
    if not try_water(edit garden, place, :up_to(species.cues().soak), reserve) { return }
    garden.sow(species, [place], count)
  }
}

fn bare_places(garden: Garden) -> List<Place> {
  all_places
    .filter(place => garden.patch(place).stands.is_empty())
    .sorted_by(place => -garden.patch(place).soak)
}

fn free_nurses(garden: Garden) -> List<Place> {
  all_places.filter(
    place => garden.patch(place).is_shaded() and garden.patch(place).stands.size == 1
  )
}

fn tend(edit garden: Garden, gardener: Gardener) {
  if gardener is :florist | :nurseryman {
    for place in all_places { _ = try_water(edit garden, place, :as_needed) }
  }

  match (gardener, garden.season()) {
    // Spring is when a garden ought to bloom, so that's when this one empties the barrel.
    (:careless, :spring) => {
      plant(edit garden, :poppy, all_places, 20, 0)
      for place in all_places { _ = try_water(edit garden, place, :up_to(45)) }
    }
    (:florist, :autumn) => {
      beds = bare_places(garden).first_items(6)
      plant(edit garden, :lupine, beds, 20, 150)
      for place in beds { _ = try_water(edit garden, place, :up_to(40), 150) }
    }
    (:florist, :winter) => plant(edit garden, :poppy, bare_places(garden), 20, 150)
    (:nurseryman, :summer) => {
      plant(edit garden, :saguaro, free_nurses(garden), 7, 60)
      plant(edit garden, :creosote, bare_places(garden).first_items(3), 5, 150)
    }
    (:nurseryman, :autumn) => plant(edit garden, :hedgehog, free_nurses(garden), 5, 100)
    else => {}
  }
}

fn score(number: u32, gardener: Gardener) -> Count {
  var garden = Garden(number)
  while not garden.is_over() {
    tend(edit garden, gardener)
    _ = garden.pass_season()
  }

  garden.blossoms
}

test "either kind of care doubles what neglect or careless watering gives" {
  number = u32(each(1..=8))
  to_beat = 2 * max(score(number, :absent), score(number, :careless))
  expect score(number, :florist) > to_beat
  expect score(number, :nurseryman) > to_beat
}

test "a plot that's left alone still flowers now and then, but stays mostly bare" {
  // One patch of poppies is 20 blossoms, so the whole plot every spring would be 28,800.
  expect 0 < score(u32(each(1..=8)), :absent) < 4000
}

test "a spring soak spends a bed's poppy seed, and no water can make it bloom" {
  var garden = Garden(u32(each(1..=8)))
  place = all_places[0]
  for _ in 0..2 { _ = garden.pass_season() }
  garden.sow(:poppy, [place], 200)
  _ = garden.water([place], :up_to(30))
  _ = garden.pass_season()
  _ = garden.water([place], :exactly(100))
  expect garden.pass_season()[0].fates.has(Fate { species: :poppy, died: 20, cause: :heat })
  expect garden.patch(place).bank(:poppy).sprouted >= 90
}
