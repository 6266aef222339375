import ./garden { Dose, Garden }

fn truth(garden: Garden, species: Species) -> Int {
  all_places.sum(place => garden.patch(place).bank(species).buried)
}

test "a sample replaces the guess for its patch with the truth" {
  var garden = Garden(1), notebook = Notebook()
  place = each(all_places)
  notebook.note_sowing(:poppy, [place], 999)
  notebook.note_sample(garden.sift(place))
  for species in Species.all {
    expect notebook.estimate(species, [place]) == garden.patch(place).bank(species).buried
  }
}

test "seedlings give away the seed that still sleeps beneath them" {
  var notebook = Notebook()
  notebook.note_sprouting(all_places[0], Sprouting { species: :lupine, count: 30 })
  notebook.note_sprouting(all_places[1], Sprouting { species: :poppy, count: 0 })
  expect notebook.estimate(:lupine, all_places[..1]) == 70
  expect notebook.estimate(:poppy, all_places[1..2]) == 0
}

test "the first guess is right for the average plot" {
  species = each(Species.poppy, Species.lupine, Species.ghostflower)
  average = List.filled_by(50, number => truth(Garden(u32(number)), species)).sum() / 50
  expect (Notebook().estimate(species, all_places) - average).abs() <= average / 10
}

test "for thirty years, the estimate of a tended bed stays within a quarter of the truth" {
  var garden = Garden(each(1, 2, 3)), notebook = Notebook()
  bed = all_places[..6]
  garden.sow(:poppy, bed, 30)
  notebook.note_sowing(:poppy, bed, 30)
  while not garden.is_over() {
    dose: Dose = if garden.season() == :autumn { :up_to(30) } else { :as_needed }
    for place in bed {
      _ = garden.water([place], dose) catch :too_little_water(_, _) { 0 }
    }

    notebook.note_season(garden.pass_season())
    if garden.seasons_passed < 8 { continue }  // The wild drifts are still a mystery.
    actual = truth(garden, :poppy)
    expect (notebook.estimate(:poppy, all_places) - actual).abs() <= actual / 4
  }
}

test "a crop is guessed to fall half where it grew and half next door, less the tin's tenth" {
  var notebook = Notebook(), stories = all_places.map(_ => Story { fates: [], sproutings: [] })
  stories[1].fates.push(Fate { species: :saguaro, seeds: 200 })
  notebook.note_season(stories)
  expect [0, 1, 2, 9].map(at => notebook.estimate(:saguaro, [all_places[at]])) == [30, 90, 30, 30]
  expect notebook.estimate(:saguaro, all_places) == 180
}
