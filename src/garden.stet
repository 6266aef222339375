// The whole plot through its thirty years, with the player's barrel and seed tin.
import random
import ./calendar { Season, Turn, season_of, seasons_a_game }
import ./chance { Count, share_of }
import ./patch {
  Patch, Story, any_grown_by_season_end, is_cleared_of, is_undisturbed, plants_are_accounted_for,
  plants_fared_fairly, seed_left_fairly, stored_fairly, sprouting_is_reported,
}
import ./place { Place, all_places, patch_count }
import ./species { Liters, Species }
import ./stand { Fate }
import ./weather { Outlook, Weather }
import ./wild

pub const barrel_liters = 400
pub const roof_square_meters = 4  // The shed's roof feeds the barrel.
pub const percent_gathered = 10   // of each crop of seed, for the tin
pub const sifts_a_season = 3

table starting_seed(species: Species) -> Count {
  :poppy             => 200
  :lupine or :datura => 100
  :ghostflower       => 0
  :brittlebush or :creosote or :hedgehog or :saguaro => 40
}

pub type Garden {
  pub readonly seasons_passed: Count = 0,
  pub readonly barrel: Liters,
  pub readonly blossoms: Count = 0,  // so far, which is the score
  pub readonly sifts_left: Count = sifts_a_season,
  tin: List<Count>,  // by species
  patches: List<Patch>,
  weather: Weather,
  rng: random.Rng,
}
  claim @barrel <= barrel_liters and @seasons_passed <= seasons_a_game
  claim @patches.size == patch_count and @tin.size == Species.all.size

  // Nothing changes the weather.
  claim every method { identical(@weather, old @weather) }

  // Only the passing of a season wakes or loses seed, changes a plant or uses up time. A pull takes
  // plants away, and has its own claims.
  claim every method except [pass_season, pull] {
    @seasons_passed == old @seasons_passed
      and every at, patch in @patches { is_undisturbed((old @patches)[at], patch) }
  }

  // Nothing else that the player does makes water or blossoms, or loses any.
  claim every pub method except [pass_season] {
    @blossoms == old @blossoms
      and @barrel <= old @barrel
      and @barrel + @total_soak() == old @barrel + (old self).total_soak()
  }

  // The same goes for seed, apart from what a pull shakes out.
  claim every pub method except [pass_season, pull] {
    every species: Species { @seed_ever(species) == (old self).seed_ever(species) }
  }

// The same number always gives the same plot and the same weather.
pub fn Garden.new(number: u32) -> Garden {
  var rng = random.new(number)
  var garden = Garden {
    barrel: barrel_liters / 2,
    tin: Species.all.map(species => starting_seed(species)),
    patches: wild.draw_plot(edit rng),
    weather: Weather(edit rng),
    rng,
  }

  garden.start_season()
  garden
}

pub fn Garden.is_over(self) -> Bool { @seasons_passed == seasons_a_game }

pub fn Garden.turn(self) -> Turn {
  require not @is_over()

  @seasons_passed
}

pub fn Garden.season(self) -> Season { season_of(@turn()) }
pub fn Garden.rain(self) -> Liters { @weather.rain(@turn()) }
pub fn Garden.outlook(self) -> Outlook { @weather.outlook(@turn()) }
pub fn Garden.patch(self, place: Place) -> read Patch { @patches[place.index()] }
pub fn Garden.in_tin(self, species: Species) -> Count { @tin[Int(species)] }

// Where a species could wake in this season, whether or not any of its seed is really there.
pub data Stirring { species: Species, places: List<Place> }

// Leaves out a species that could wake in none of the places.
pub fn Garden.stirrings(self, places: [Place]) -> List<Stirring> {
  claim every species: Species {
    every place: Place {
      has_stirring(result, species, place)
        == (places.has(place) and @patch(place).could_wake(species, @season()))
    }
  }

  season = @season()
  var stirrings = List<Stirring>()
  for at, species in Species.all {
    invariant every done: Species {
      every place in places {
        Int(done) >= at
          or not @patch(place).could_wake(done, season)
          or has_stirring(stirrings, done, place)
      }
    }

    invariant every stirring in stirrings {
      every place in stirring.places {
        places.has(place) and @patch(place).could_wake(stirring.species, season)
      }
    }

    ready = places.filter(place => @patch(place).could_wake(species, season))
    if not ready.is_empty() { stirrings.push(Stirring { species, places: ready }) }
  }

  stirrings
}

// Whether the stirrings say that the species could wake in that place.
pub spec fn has_stirring(stirrings: [Stirring], species: Species, place: Place) -> Bool {
  any stirring in stirrings { stirring.species == species and stirring.places.has(place) }
}

// How much to give each patch.
pub type Dose = exactly(Liters) | up_to(Liters) | as_needed

pub type Refusal =
  | too_little_water(needed: Liters, left: Liters)
  | too_little_seed(species: Species, needed: Count, left: Count)
  | no_more_sifting

fn Garden.liters_for(self, place: Place, dose: Dose) -> Liters {
  claim result == @due(place, dose)

  match dose {
    :exactly(liters) => liters
    :up_to(soak) => max(soak - @patch(place).soak, 0)
    :as_needed => @patch(place).shortfall(@season())
  }
}

// What a dose comes to in one patch. Claims use this, so it needs an answer for every garden, even
// a finished one, which has no season. `liters_for` needs no such case, since a finished game takes
// no orders, and `season` would stop it with a panic if one did.
pub spec fn Garden.due(self, place: Place, dose: Dose) -> Int {
  patch = @patch(place)
  match dose {
    :exactly(liters) => liters
    :up_to(soak) => max(soak, patch.soak) - patch.soak
    :as_needed => if @is_over() { 0 } else { patch.shortfall(@season()) }
  }
}

// Waters all of the places or none of them, and returns how much that took.
pub fn Garden.water(edit self, places: [Place], dose: Dose) -> Liters {
  claim fails == (places.sum(place => (old self).due(place, dose)) > old @barrel)
  claim if fails { identical(self, old self) }
  claim if succeeds {
    @barrel == old @barrel - result and @total_soak() == (old self).total_soak() + result
  }

  // It goes to the patches that were named, and no others.
  claim if succeeds {
    every place: Place {
      @patch(place).soak
        == (old self).patch(place).soak + places.count_of(place) * (old self).due(place, dose)
    }
  }

  amounts: List<Liters> = places.map(place => @liters_for(place, dose))
  needed = amounts.sum()
  if needed > @barrel { fail Refusal.too_little_water(needed, @barrel) }
  for at, place in places {
    invariant every each: Place {
      @patch(each).soak
        == (old self).patch(each).soak + places[..at].count_of(each) * (old self).due(each, dose)
    }

    @patches[place.index()].pour(amounts[at])
  }

  @barrel -= needed
  needed
}

spec fn Garden.total_soak(self) -> Int { @patches.sum(patch => patch.soak) }

// Sows that many seeds in each of the places, or none at all.
pub fn Garden.sow(edit self, species: Species, places: [Place], count: Count) {
  claim fails == (count * places.size > (old self).in_tin(species))
  claim if fails { identical(self, old self) }

  // Sowing only moves seed from the tin to the soil.
  claim if succeeds {
    @in_tin(species) == (old self).in_tin(species) - count * places.size
  }

  claim every kind: Species { @seed_in_stock(kind) == (old self).seed_in_stock(kind) }

  // It goes to the patches that were named, and no others.
  claim if succeeds {
    every place: Place {
      every kind: Species {
        @patch(place).bank(kind).buried
          == (old self).patch(place).bank(kind).buried
            + if kind == species { places.count_of(place) * count } else { 0 }
      }
    }
  }

  needed = count * places.size
  if needed > @in_tin(species) {
    fail Refusal.too_little_seed(species, needed, @in_tin(species))
  }

  for place in places {
    @patches[place.index()].bury(species, count)
    @tin[Int(species)] -= count
  }
}

spec fn Garden.seed_in_stock(self, species: Species) -> Int {
  @in_tin(species) + @patches.sum(patch => patch.bank(species).buried)
}

// What a pull came to, and the patches that had something to pull.
pub data Haul { places: List<Place> = [], plants: Count = 0, seeds: Count = 0 }

// Pulls up every plant of the species in the places, and shakes their seed into the tin.
pub fn Garden.pull(edit self, species: Species, places: [Place]) -> Haul {
  claim is_pulled(species, places, old self, self)

  // It tells of just what went.
  claim result.plants == (old self).plant_count(species) - @plant_count(species)
  claim result.seeds == @in_tin(species) - (old self).in_tin(species)
  claim every place: Place {
    result.places.has(place)
      == (places.has(place) and (old self).patch(place).plant_count(species) > 0)
  }

  // Seedlings can't be turned into seed.
  claim @seed_ever(species) == (old self).seed_ever(species) or any patch in old @patches {
    any stand in patch.stands { stand.species == species and stand.age >= species.matures_at }
  }

  var haul = Haul {}
  for place in places {
    stand = @patches[place.index()].pull(species) else continue
    haul.places.push(place)
    haul.plants += stand.count
    haul.seeds += stand.seed_if_pulled()
  }

  @tin[Int(species)] += haul.seeds
  haul
}

// Whether the species is gone from just those places, the tin has gained the seed of each grown
// plant that went, and nothing else has changed.
pub spec fn is_pulled(species: Species, places: [Place], before: Garden, after: Garden) -> Bool {
  seeds = (before.plants_grown_now(species) - after.plants_grown_now(species)) * species.seeds
  (every place: Place {
    (was, now) = (before.patch(place), after.patch(place))
    if places.has(place) { is_cleared_of(species, was, now) } else { now == was }
  })
    and (every kind: Species {
      after.in_tin(kind) == before.in_tin(kind) + if kind == species { seeds } else { 0 }
    })
    and identical(after, Garden { ..before, tin: after.tin, patches: after.patches })
}

spec fn Garden.plant_count(self, species: Species) -> Int {
  @patches.sum(patch => patch.plant_count(species))
}

spec fn Garden.plants_grown_now(self, species: Species) -> Int {
  @patches.sum(patch => patch.plants_grown_now(species))
}

// How many seeds of each species lay in a patch, in the order of `Species.all`.
pub data Sample { place: Place, seeds: List<Count> }

pub fn Garden.sift(edit self, place: Place) -> Sample {
  claim fails == (old @sifts_left == 0)
  claim if succeeds {
    result.place == place and result.seeds.size == Species.all.size and every species: Species {
      result.seeds[Int(species)] == @patch(place).bank(species).buried
    }
  }

  // It all goes back in the ground.
  claim identical(self, Garden { ..old self, sifts_left: max(old @sifts_left - 1, 0) })

  if @sifts_left == 0 { fail Refusal.no_more_sifting }
  @sifts_left -= 1
  Sample { place, seeds: @patch(place).buried() }
}

// The rain comes first, so that the player can see it before choosing whether to add to it.
fn Garden.start_season(edit self) {
  require not @is_over()
  claim @barrel == min(old @barrel + @rain() * roof_square_meters, barrel_liters)
  claim every at, patch in @patches {
    patch.soak == (old @patches)[at].soak + @rain() * patch.ground.catches / 100
  }

  claim every species: Species { @seed_ever(species) == (old self).seed_ever(species) }

  rain = @rain()
  for edit patch in @patches { patch.catch_rain(rain) }
  @barrel = min(@barrel + rain * roof_square_meters, barrel_liters)
  @sifts_left = sifts_a_season
}

// Returns each patch's story, in the order of `all_places`.
pub fn Garden.pass_season(edit self) -> List<Story> {
  require not @is_over()
  claim @seasons_passed == old @seasons_passed + 1

  // A species gains no seed, in the soil or the tin, unless it has plants that are grown by the
  // end of this season.
  claim every species: Species {
    @seed_ever(species) == (old self).seed_ever(species)
      or any patch in old @patches { any_grown_by_season_end(patch.stands, species) }
  }

  // Every patch goes through this season, once.
  claim result.size == patch_count and every at, story in result {
    had_its_season((old @patches)[at], @patches[at], story, (old self).season())
  }

  // The seed and the score grow by just what the plants bore.
  claim every species: Species {
    @seed_ever(species) == (old self).seed_ever(species) + crop_in(result, species)
  }

  claim @blossoms == old @blossoms + blossoms_in(result)

  // The next season starts with its own rain, and with no water from anywhere else.
  claim @is_over()
    or (@barrel == min(old @barrel + @rain() * roof_square_meters, barrel_liters)
      and every patch in @patches { patch.soak == @rain() * patch.ground.catches / 100 })

  season = @season()
  var stories = List<Story>()
  for edit patch in @patches { stories.push(patch.pass_season(season, edit @rng)) }

  // Only a plant that's grown by now has a crop to scatter.
  prove every at, story in stories {
    every fate in story.fates {
      fate.seeds == 0 or any_grown_by_season_end((old @patches)[at].stands, fate.species)
    }
  }

  prove every species: Species { @seed_ever(species) == (old self).seed_ever(species) }
  prove every species: Species {
    crop_in(stories, species) == 0
      or any patch in old @patches { any_grown_by_season_end(patch.stands, species) }
  }

  prove every at, story in stories {
    had_its_season((old @patches)[at], @patches[at], story, season)
  }

  prove every patch in @patches { patch.soak == 0 }

  // New seed falls last, so that none of it sprouts in the season that made it.
  @harvest(stories)
  @seasons_passed += 1
  if not @is_over() { @start_season() }
  stories
}

spec fn had_its_season(before: Patch, after: Patch, story: Story, season: Season) -> Bool {
  seed_left_fairly(before, after, season)
    and plants_fared_fairly(before, story.fates, season)
    and plants_are_accounted_for(before, after, story.fates)
    and sprouting_is_reported(before, after, story.sproutings)
    and stored_fairly(before, after, season)
    and after.last_soak == before.soak
}

// Scores each patch's blossoms, and scatters its new seed.
fn Garden.harvest(edit self, stories: [Story]) {
  claim @barrel == old @barrel
    and every at, patch in @patches { patch.soak == (old @patches)[at].soak }
  claim @blossoms == old @blossoms + blossoms_in(stories)
  claim every species: Species {
    @seed_ever(species) == (old self).seed_ever(species) + crop_in(stories, species)
  }

  for at, story in stories {
    for fate in story.fates {
      @blossoms += fate.blossoms
      if fate.seeds > 0 { @scatter(fate.species, fate.seeds, all_places[at]) }
    }
  }
}

spec fn crop_of(fates: [Fate], species: Species) -> Int {
  fates.sum(fate => if fate.species == species { fate.seeds } else { 0 })
}

spec fn crop_in(stories: [Story], species: Species) -> Int {
  stories.sum(story => crop_of(story.fates, species))
}

spec fn blossoms_in(stories: [Story]) -> Int {
  stories.sum(story => story.fates.sum(fate => fate.blossoms))
}

// All the seed of a species that there has ever been.
spec fn Garden.seed_ever(self, species: Species) -> Int {
  @in_tin(species) + @patches.sum(patch => patch.bank(species).arrived)
}

// The gardener gathers a little. Half of the rest falls where it grew, and two gusts each blow a
// quarter to a patch beside it.
fn Garden.scatter(edit self, species: Species, seeds: Count, from: Place) {
  claim @barrel == old @barrel
    and every at, patch in @patches { patch.soak == (old @patches)[at].soak }
  claim every kind: Species {
    @seed_ever(kind) == (old self).seed_ever(kind) + if kind == species { seeds } else { 0 }
  }

  gathered = share_of(seeds, percent_gathered, edit @rng)
  gust = (seeds - gathered) / 4
  @tin[Int(species)] += gathered
  @patches[from.index()].bury(species, seeds - gathered - 2 * gust)
  neighbors = from.neighbors()
  for blown in 0..2 {
    // Only the gusts that are still to blow hold any of the crop.
    invariant every kind: Species {
      @seed_ever(kind)
        == (old self).seed_ever(kind) + if kind == species { seeds - (2 - blown) * gust } else { 0 }
    }

    @patches[neighbors[@rng.below(neighbors.size)].index()].bury(species, gust)
  }
}
