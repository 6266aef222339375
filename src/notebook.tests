import random
import ./garden { Dose, Garden }
import ./playing { after }

fn truth(garden: Garden, species: Species) -> Int {
  all_places.sum(place => garden.patch(place).bank(species).buried)
}

test "a sample replaces the guess for its patch with the truth" {
  var garden = Garden(1), notebook = Notebook()
  place = each(all_places)
  notebook.note_sowing(:poppy, [place], 999)
  notebook.note_sample(garden.sift(place))
  for species in Species.all {
    expect notebook.estimate(species, [place]) == garden.patch(place).bank(species).buried
  }
}

test "seedlings give away the seed that still sleeps beneath them" {
  var notebook = Notebook()
  notebook.note_sprouting(all_places[0], Sprouting { species: :lupine, count: 30 })
  notebook.note_sprouting(all_places[1], Sprouting { species: :poppy, count: 0 })
  expect notebook.estimate(:lupine, all_places[..1]) == 70
  expect notebook.estimate(:poppy, all_places[1..2]) == 0
}

test "a soak that raises nothing ends the hunch about wild seed, but not what was sown" {
  var notebook = Notebook()
  notebook.note_sowing(:poppy, all_places[..1], 2)
  notebook.note_sprouting(all_places[0], Sprouting { species: :poppy, count: 0 })
  expect notebook.estimate(:poppy, all_places[..1]) == 2
}

test "the first guess is right for the average plot" {
  species = each(Species.poppy, Species.lupine, Species.ghostflower)
  average = List.filled_by(50, number => truth(Garden(u32(number)), species)).sum() / 50
  expect (Notebook().estimate(species, all_places) - average).abs() <= average / 10
}

test "for thirty years, the estimate of a tended bed stays within a quarter of the truth" {
  var garden = Garden(each(1, 2, 3)), notebook = Notebook()
  bed = all_places[..6]
  garden.sow(:poppy, bed, 30)
  notebook.note_sowing(:poppy, bed, 30)
  while not garden.is_over() {
    dose: Dose = if garden.season() == :autumn { :up_to(30) } else { :as_needed }
    for place in bed {
      _ = garden.water([place], dose) catch :too_little_water(_, _) { 0 }
    }

    notebook.note_season(garden.pass_season())
    if garden.seasons_passed < 8 { continue }  // The wild drifts are still a mystery.
    actual = truth(garden, :poppy)
    expect (notebook.estimate(:poppy, all_places) - actual).abs() <= actual / 4
  }
}

test "a crop is guessed to fall half where it grew and half next door, less the tin's tenth" {
  var notebook = Notebook(), stories = all_places.map(_ => Story { fates: [], sproutings: [] })
  stories[1].fates.push(Fate { species: :saguaro, seeds: 200 })
  notebook.note_season(stories)
  expect [0, 1, 2, 9].map(at => notebook.estimate(:saguaro, [all_places[at]])) == [30, 90, 30, 30]
  expect notebook.estimate(:saguaro, all_places) == 180
}

// What a gardener can work out for sure about one species in one patch, from the rules alone.
// Until the patch is sifted, there's no telling how much wild seed it holds.
data Certainty { fewest: Int = 0, most: Int? }

fn Certainty.add(edit self, fewest: Int, most: Int) {
  @fewest = max(@fewest + fewest, 0)
  @most = @most.map(count => count + most)
}

fn Certainty.follow(edit self, stories: [Story], place: Place, species: Species) {
  for sprouting in stories[place.index()].sproutings {
    if sprouting.species == species { @add(-sprouting.count, -sprouting.count) }
  }

  @add(-@fewest.ceil_div(20), 0)
  for source in place.neighbors() + [place] {
    for fate in stories[source.index()].fates {
      if fate.species == species { @add(0, fate.seeds) }
    }
  }
}

// It's one bed of a few seeds, since that's where a guess can be most wrong for its size.
test "no estimate is more than could be there, or less than must be" {
  (number, species) = (u32(each(1..=40)), each(Species.all))
  var garden = Garden(number), notebook = Notebook(), whim = random.new(number)
  var sure = Certainty { most: if species == :saguaro { 0 } else { none } }
  bed = all_places[whim.below(all_places.size)]
  for _ in 0..16 {
    sown = if whim.below(3) == 0 { min(whim.between(1, 12), garden.in_tin(species)) } else { 0 }
    garden.sow(species, [bed], sown)
    notebook.note_sowing(species, [bed], sown)
    sure.add(sown, sown)
    if whim.below(4) == 0 {
      sample = garden.sift(bed)
      notebook.note_sample(sample)
      sure = Certainty { fewest: sample.seeds[Int(species)], most: sample.seeds[Int(species)] }
    }

    dose: Dose = if whim.below(2) == 0 { :up_to(60) } else { :as_needed }
    _ = garden.water([bed], dose) catch :too_little_water(_, _) { 0 }
    stories = garden.pass_season()
    notebook.note_season(stories)
    sure.follow(stories, bed, species)
    for count in [garden.patch(bed).bank(species).buried, notebook.estimate(species, [bed])] {
      expect sure.fewest <= count <= (sure.most else count)
    }
  }
}

test "sowing raises the estimate where it was sown, unless it's refused" {
  lines: List<Str> = ["sow saguaro b2:c2 12", "sow saguaro c2 5", "sow saguaro d2 12"]
  expect after(lines + ["map saguaro"]).lines()[2..5] == [
    "1  .     .     .     .     .     .     .     .",
    "2  .     12    17    .     .     .     .     .",
    "3  .     .     .     .     .     .     .     .",
  ]
  expect after(lines + ["map"]).lines()[8].words().list().last_items(3) == ["saguaro", "29?", "11"]
}

test "sifting replaces the guess for that patch, and no other" {
  guess = "You'd guess that it holds 10 poppy, 5 lupine, 5 datura and 4 ghostflower seed."
  expect after(["look c3"]).ends_with(guess)
  expect after(["sift c3", "look d3"]).ends_with(guess)
  expect after(["sift c3", "look c3"])
    .ends_with("You'd guess that it holds 8 poppy, 5 lupine, 6 datura and 3 hedgehog seed.")
}

test "each season of a long wait lowers the estimate of sleeping seed" {
  // Ants and rot take 5% a season, and 40 * 0.95 * 0.95 * 0.95 is 34.3.
  expect after(["sow saguaro a1 40", "wait 3", "map saguaro"]).lines()[2].starts_with("1  34  ")
}

test "when the only seed that was sown comes up, none is thought to be left" {
  lines: List<Str> = ["sow saguaro a1 1", "wait 3", "water a1 to 55", "wait"]
  expect after(lines, plot: 12).contains("Saguaro: 1 seed sprouted in A1.")
  expect after(lines + ["map saguaro"], plot: 12).lines()[2].starts_with("1  .  ")
}

test "sown seed isn't written off just because none of it came up" {
  lines: List<Str> = ["sow saguaro a1 8", "wait 3", "water a1 to 55", "wait"]
  expect not after(lines, plot: 2).contains("Saguaro")
  expect after(lines + ["sift a1"], plot: 2).contains("6 saguaro")
  expect after(lines + ["map saguaro"], plot: 2).lines()[2].starts_with("1  6  ")
}
