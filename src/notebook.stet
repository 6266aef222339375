// The gardener's estimate of the seed underground. It's never shown the soil, only what's sown,
// sifted and seen to grow, so it can be wrong.
import ./chance { Count, Percent }
import ./garden { Sample, percent_gathered }
import ./patch { Sprouting, Story }
import ./place { Place, all_places, patch_count }
import ./species { Species }
import ./stand { Fate }
import ./wild

// The guesses are by patch, and then by species.
pub type Notebook { guesses: List<List<F64>> }

pub fn Notebook.new() -> Notebook {
  Notebook {
    guesses: List.filled(patch_count, Species.all.map(species => wild.typical_seed(species))),
  }
}

pub fn Notebook.estimate(self, species: Species, places: [Place]) -> Int {
  total = places.sum(place => @guesses[place.index()][Int(species)])
  total.round().to_int() else panic("a guess is always finite")
}

fn Notebook.guess(self, place: Place, species: Species) -> edit F64 {
  @guesses[place.index()][Int(species)]
}

fn fraction(percent: Percent) -> F64 { F64(percent) / 100.0 }

pub fn Notebook.note_sample(edit self, sample: Sample) {
  @guesses[sample.place.index()] = sample.seeds.map(count => F64(count))
}

pub fn Notebook.note_sowing(edit self, species: Species, places: [Place], count: Count) {
  for place in places { @guess(place, species) += F64(count) }
}

// Follows the order of a real season: sprouting, then ants and rot, and then new seed.
pub fn Notebook.note_season(edit self, stories: [Story]) {
  for place in all_places {
    for sprouting in stories[place.index()].sproutings { @note_sprouting(place, sprouting) }
    for species in Species.all { @guess(place, species) *= 1.0 - fraction(species.perishes) }
  }

  for place in all_places {
    for fate in stories[place.index()].fates { @note_crop(place, fate) }
  }
}

// Seedlings are a known share of the seed, so they correct a guess that can't account for them.
fn Notebook.note_sprouting(edit self, place: Place, sprouting: Sprouting) {
  edit guess = @guess(place, sprouting.species)
  seen = F64(sprouting.count)
  share = fraction(sprouting.species.wakes)
  if (guess * share - seen).abs() >= 1.0 or guess < seen { guess = seen / share }
  guess -= seen
}

// Nobody sees which way the wind blew, so every neighbor is given an equal part.
fn Notebook.note_crop(edit self, place: Place, fate: Fate) {
  if fate.seeds == 0 { return }
  half = F64(fate.seeds) * (1.0 - fraction(percent_gathered)) / 2.0
  @guess(place, fate.species) += half
  neighbors = place.neighbors()
  for neighbor in neighbors { @guess(neighbor, fate.species) += half / F64(neighbors.size) }
}
