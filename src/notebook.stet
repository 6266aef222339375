// The gardener's estimate of the seed underground. It's never shown the soil, only what's sown,
// sifted and seen to grow, so it can be wrong.
import ./chance { Count, Percent, is_share }
import ./garden { Sample, percent_gathered }
import ./patch { Sprouting, Story }
import ./place { Place, all_places, patch_count }
import ./species { Species }
import ./stand { Fate }
import ./wild

// A guess at one species in one patch. `traced` follows seed that was sown, counted or seen to
// fall. `wild` is a hunch about what lay there from the start, until the patch is tried.
data Guess { traced: F64 = 0.0, wild: F64 = 0.0 }

fn Guess.total(self) -> F64 { @traced + @wild }

// The guesses are by patch, and then by species.
pub type Notebook { guesses: List<List<Guess>> }

pub fn Notebook.new() -> Notebook {
  hunches = Species.all.map(species => Guess { wild: wild.typical_seed(species) })
  Notebook { guesses: List.filled(patch_count, hunches) }
}

pub fn Notebook.estimate(self, species: Species, places: [Place]) -> Int {
  total = places.sum(place => @guesses[place.index()][Int(species)].total())
  total.round().to_int() else panic("a guess is always finite")
}

fn Notebook.guess(self, place: Place, species: Species) -> edit Guess {
  @guesses[place.index()][Int(species)]
}

fn fraction(percent: Percent) -> F64 { F64(percent) / 100.0 }

pub fn Notebook.note_sample(edit self, sample: Sample) {
  @guesses[sample.place.index()] = sample.seeds.map(count => Guess { traced: F64(count) })
}

pub fn Notebook.note_sowing(edit self, species: Species, places: [Place], count: Count) {
  for place in places { @guess(place, species).traced += F64(count) }
}

// Follows the order of a real season: sprouting, then ants and rot, and then new seed.
pub fn Notebook.note_season(edit self, stories: [Story]) {
  for place in all_places {
    for sprouting in stories[place.index()].sproutings { @note_sprouting(place, sprouting) }
    for species in Species.all { @note_perishing(place, species) }
  }

  for place in all_places {
    for fate in stories[place.index()].fates { @note_crop(place, fate) }
  }
}

// Seedlings are a known share of the seed, so they correct a guess that can't account for them.
// A hunch is simply replaced, but what's been traced moves no further than it has to.
fn Notebook.note_sprouting(edit self, place: Place, sprouting: Sprouting) {
  edit guess = @guess(place, sprouting.species)
  seen = F64(sprouting.count)
  (fewest, most) = seed_behind(sprouting)
  var buried = guess.total()
  if guess.wild > 0.0 and not (F64(fewest) <= buried <= F64(most)) {
    buried = max(seen / fraction(sprouting.species.wakes), guess.traced)
  }

  guess = Guess { traced: buried.clamp(F64(fewest), F64(most)) - seen }
}

// The fewest and the most buried seeds that could have given these seedlings.
fn seed_behind(sprouting: Sprouting) -> (Int, Int) {
  claim every buried: Count {
    (result.0 <= buried <= result.1) == is_share(sprouting.count, buried, sprouting.species.wakes)
  }

  (seen, share) = (sprouting.count, sprouting.species.wakes)
  (if seen == 0 { 0 } else { (seen - 1) * 100 / share + 1 }, (seen * 100 + 99) / share)
}

fn Notebook.note_perishing(edit self, place: Place, species: Species) {
  edit guess = @guess(place, species)
  kept = 1.0 - fraction(species.perishes)
  guess = Guess { traced: guess.traced * kept, wild: guess.wild * kept }
}

// Nobody sees which way the wind blew, so every neighbor is given an equal part.
fn Notebook.note_crop(edit self, place: Place, fate: Fate) {
  if fate.seeds == 0 { return }
  half = F64(fate.seeds) * (1.0 - fraction(percent_gathered)) / 2.0
  @guess(place, fate.species).traced += half
  neighbors = place.neighbors()
  for neighbor in neighbors {
    @guess(neighbor, fate.species).traced += half / F64(neighbors.size)
  }
}
