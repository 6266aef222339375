// One square meter of the plot: its water, its plants and its buried seed. Its parts pass a season,
// share out the water, and define the terms that the claims use.
part patch/season, patch/water, patch/rules

import random
import ./calendar { Season }
import ./chance { Count, Percent, is_share }
import ./seed_bank { SeedBank }
import ./species { Conditions, Form, Liters, Species, is_cued }
import ./stand { Fate, Lot, Stand, is_doomed, is_fair_crop, plants_left, lived_on, need_of }

// `catches` is the percentage of the rain that soaks in. Runoff from the rocks ends up in the wash.
pub table Ground | catches: Count {
  rock           | 70
  sand           | 100
  wash           | 130
}

// How many plants of each form a patch has room for.
pub table room_for(form: Form) -> Count {
  :flower           => 20
  :shrub or :cactus => 1
}

pub type Patch {
  pub readonly ground: Ground,
  pub readonly soak: Liters = 0,  // this season's rain and watering
  pub readonly last_soak: Liters = 0,
  pub readonly stored: Liters = 0,  // left from earlier seasons, too deep to wake a seed
  pub readonly stands: List<Stand> = [],
  banks: List<SeedBank>,
}
  claim @banks.size == Species.all.size
  claim every at, bank in @banks { Int(bank.species) == at }
  claim are_well_spaced(@stands)
  claim every method except [pass_season, pull] { is_undisturbed(old self, self) }

// How many seeds of a species came up. It's reported, even as 0, whenever they were free to.
pub data Sprouting { species: Species, count: Count }

// What one season did in a patch. It holds nothing that a gardener couldn't see.
pub data Story { fates: List<Fate>, sproutings: List<Sprouting> }

pub fn Patch.new(ground: Ground) -> Patch {
  Patch { ground, banks: Species.all.map(species => SeedBank(species)) }
}

pub fn Patch.bank(self, species: Species) -> SeedBank {
  claim result.species == species

  @banks[Int(species)]
}

// How much seed of each species it holds, in the order of `Species.all`.
pub fn Patch.buried(self) -> List<Count> {
  claim result.size == Species.all.size
  claim every species: Species { result[Int(species)] == @bank(species).buried }

  @banks.map(bank => bank.buried)
}

pub fn Patch.bury(edit self, species: Species, count: Count) { @banks[Int(species)].bury(count) }
pub fn Patch.catch_rain(edit self, rain: Liters) { @soak += rain * @ground.catches / 100 }
pub fn Patch.pour(edit self, liters: Liters) { @soak += liters }

// Takes out the species' stand, if it has one here.
pub fn Patch.pull(edit self, species: Species) -> Stand? {
  claim is_cleared_of(species, old self, self)
  claim result == (old @stands).first_where(stand => stand.species == species)
  claim (old self).plant_count(species) == if result is some(stand) { stand.count } else { 0 }
  claim (old self).plants_grown_now(species)
    == if result is some(stand) and stand.age >= species.matures_at { stand.count } else { 0 }
  claim @plant_count(species) == 0 and @plants_grown_now(species) == 0

  at = try @stands.find_where(stand => stand.species == species)
  @stands.remove(at)
}

pub fn Patch.is_shaded(self) -> Bool {
  claim result == any stand in @stands {
    stand.species.form == :shrub and stand.age >= stand.species.matures_at
  }

  @stands.any(stand => stand.gives_shade())
}

pub fn Patch.conditions(self, season: Season) -> Conditions {
  claim result.season == season and result.is_shaded == @is_shaded()
  claim result.soak == @soak and result.last_soak == @last_soak

  Conditions { season, soak: @soak, last_soak: @last_soak, is_shaded: @is_shaded() }
}
