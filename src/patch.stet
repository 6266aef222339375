// One square meter of the plot: its water, its plants and its buried seed. The spec functions that
// its claims name are in patch/rules.stet.
part patch/rules

import random
import ./calendar { Season }
import ./chance { Count, Percent, is_share }
import ./seed_bank { SeedBank }
import ./species { Conditions, Form, Liters, Species, is_cued }
import ./stand { Fate, Lot, Stand, is_doomed, is_fair_crop, plants_left, lived_on, need_of }

// `catches` is the percentage of the rain that soaks in. Runoff from the rocks ends up in the wash.
pub table Ground | catches: Count {
  rock           | 70
  sand           | 100
  wash           | 130
}

// How many plants of each form a patch has room for.
pub table room_for(form: Form) -> Count {
  :flower           => 20
  :shrub or :cactus => 1
}

// The share of its unused water that a patch still has in the next season.
table water_kept(season: Season, is_shaded: Bool) -> Percent {
  :autumn or :winter | false => 40
  :autumn or :winter | true  => 70
  :spring or :summer | false => 20
  :spring or :summer | true  => 45
}

pub type Patch {
  pub readonly ground: Ground,
  pub readonly soak: Liters = 0,  // this season's rain and watering
  pub readonly last_soak: Liters = 0,
  pub readonly stored: Liters = 0,  // left from earlier seasons, too deep to wake a seed
  pub readonly stands: List<Stand> = [],
  banks: List<SeedBank>,
}
  claim @banks.size == Species.all.size
  claim every at, bank in @banks { Int(bank.species) == at }
  claim are_well_spaced(@stands)
  claim every method except [pass_season, pull] { is_undisturbed(old self, self) }

// How many seeds of a species came up. It's reported, even as 0, whenever they were free to.
pub data Sprouting { species: Species, count: Count }

// What one season did in a patch. It holds nothing that a gardener couldn't see.
pub data Story { fates: List<Fate>, sproutings: List<Sprouting> }

pub fn Patch.new(ground: Ground) -> Patch {
  Patch { ground, banks: Species.all.map(species => SeedBank(species)) }
}

pub fn Patch.bank(self, species: Species) -> SeedBank {
  claim result.species == species

  @banks[Int(species)]
}

// How much seed of each species it holds, in the order of `Species.all`.
pub fn Patch.buried(self) -> List<Count> {
  claim result.size == Species.all.size
  claim every species: Species { result[Int(species)] == @bank(species).buried }

  @banks.map(bank => bank.buried)
}

pub fn Patch.bury(edit self, species: Species, count: Count) { @banks[Int(species)].bury(count) }
pub fn Patch.catch_rain(edit self, rain: Liters) { @soak += rain * @ground.catches / 100 }
pub fn Patch.pour(edit self, liters: Liters) { @soak += liters }

// Takes out the species' stand, if it has one here.
pub fn Patch.pull(edit self, species: Species) -> Stand? {
  claim is_cleared_of(species, old self, self)
  claim result == (old @stands).first_where(stand => stand.species == species)
  claim (old self).plant_count(species) == if result is some(stand) { stand.count } else { 0 }
  claim (old self).plants_grown_now(species)
    == if result is some(stand) and stand.age >= species.matures_at { stand.count } else { 0 }
  claim @plant_count(species) == 0 and @plants_grown_now(species) == 0

  at = try @stands.find_where(stand => stand.species == species)
  @stands.remove(at)
}

pub fn Patch.is_shaded(self) -> Bool {
  claim result == any stand in @stands {
    stand.species.form == :shrub and stand.age >= stand.species.matures_at
  }

  @stands.any(stand => stand.gives_shade())
}

pub fn Patch.conditions(self, season: Season) -> Conditions {
  claim result.season == season and result.is_shaded == @is_shaded()
  claim result.soak == @soak and result.last_soak == @last_soak

  Conditions { season, soak: @soak, last_soak: @last_soak, is_shaded: @is_shaded() }
}

// An amount of water for each form of plant.
pub data Shares { cactus: Liters, shrub: Liters, flower: Liters }

fn Shares.total(self) -> Liters { @cactus + @shrub + @flower }

fn Shares.of(self, form: Form) -> Liters {
  match form {
    :cactus => @cactus
    :shrub => @shrub
    :flower => @flower
  }
}

// Plants of one form root at one depth, so what's enough for the thirstiest is enough for them all.
fn thirst_of(stands: [Stand], form: Form) -> Liters {
  claim every stand in stands { stand.species.form != form or need_of(stand) <= result }
  claim result == 0
    or any stand in stands { stand.species.form == form and need_of(stand) == result }
  claim if plants_of(stands, form) <= 1 and every stand in stands { stand.count > 0 } {
    result == need_in(stands, form)
  }

  var most: Liters = 0
  for stand in stands {
    if stand.species.form == form { most = max(most, stand.thirst()) }
  }

  most
}

pub fn share_water(supply: Liters, thirsts: Shares) -> Shares {
  // No water is made up, and none is held back from a thirsty plant.
  claim result.cactus + result.shrub + result.flower
    == min(supply, thirsts.cactus + thirsts.shrub + thirsts.flower)

  // The cactus drinks its fill before the shrub gets a drop, and the shrub before the flowers.
  claim if result.shrub + result.flower > 0 { result.cactus == thirsts.cactus }
  claim if result.flower > 0 { result.shrub == thirsts.shrub }

  cactus = min(supply, thirsts.cactus)
  shrub = min(supply - cactus, thirsts.shrub)
  Shares { cactus, shrub, flower: min(supply - cactus - shrub, thirsts.flower) }
}

// The stands that water can still help. The others die in this season before they drink.
fn Patch.viable_stands(self, season: Season) -> List<Stand> {
  is_shaded = @is_shaded()
  @stands.filter(stand => stand.doom(season, is_shaded) is none)
}

fn Patch.thirsts(self, season: Season) -> Shares {
  claim result.cactus == @drunk_by(:cactus, season) and result.shrub == @drunk_by(:shrub, season)
  claim every stand in @stands {
    is_doomed(stand, season, @is_shaded()) or need_of(stand) <= result.of(stand.species.form)
  }

  claim result.flower == 0 or any stand in @stands {
    stand.species.form == :flower
      and not is_doomed(stand, season, @is_shaded())
      and need_of(stand) == result.flower
  }

  viable = @viable_stands(season)
  prove plants_of(viable, :cactus) <= 1
  prove plants_of(viable, :shrub) <= 1
  Shares {
    cactus: thirst_of(viable, :cactus),
    shrub: thirst_of(viable, :shrub),
    flower: thirst_of(viable, :flower),
  }
}

// How much more water it would take for no plant here to go thirsty in this season.
pub fn Patch.shortfall(self, season: Season) -> Liters {
  claim @is_enough(result, season)
  claim result == 0 or not @is_enough(result - 1, season)

  max(@thirsts(season).total() - @stored - @soak, 0)
}

// Whether the species has its cues, and the plants here may leave it room in this season.
pub fn Patch.could_wake(self, species: Species, season: Season) -> Bool {
  conditions = @conditions(season)
  if not species.wakes_in(conditions) { return false }

  drinks = share_water(@stored + @soak, @thirsts(season))
  survivors = @stands
    .map(stand => Stand { ..stand, count: stand.fewest_left(lot_of(stand, conditions, drinks)) })
    .filter(stand => stand.count > 0)
  room_left(survivors, species) > 0
}

// The plants drink and grow, and then seed wakes in the room that's left. New seed is only
// reported, since the wind may take it to another patch.
pub fn Patch.pass_season(edit self, season: Season, edit rng: random.Rng) -> Story {
  claim seed_left_fairly(old self, self, season)
  claim plants_fared_fairly(old self, result.fates, season)
  claim plants_are_accounted_for(old self, self, result.fates)
  claim sprouting_is_reported(old self, self, result.sproutings)
  claim every species: Species { @bank(species).arrived == (old self).bank(species).arrived }
  claim every fate in result.fates {
    fate.seeds == 0 or any_grown_by_season_end(old @stands, fate.species)
  }

  claim stored_fairly(old self, self, season)
  claim @last_soak == old @soak and @soak == 0

  // Making up the shortfall saves every plant that water can save.
  claim (old self).shortfall(season) > 0 or every at, stand in old @stands {
    result.fates[at].died == 0 or is_doomed(stand, season, (old self).is_shaded())
  }

  conditions = @conditions(season)
  supply = @stored + @soak
  drinks = share_water(supply, @thirsts(season))
  fates = grow(edit @stands, conditions, drinks, edit rng)
  sproutings = sprout(edit @banks, edit @stands, conditions, edit rng)
  for edit bank in @banks { bank.decay(edit rng) }

  @stored = (supply - drinks.total()) * water_kept(season, conditions.is_shaded) / 100
  @last_soak = @soak
  @soak = 0
  Story { fates, sproutings }
}

fn lot_of(stand: Stand, conditions: Conditions, drinks: Shares) -> Lot {
  Lot {
    season: conditions.season,
    water: drinks.of(stand.species.form),
    is_shaded: conditions.is_shaded,
    is_robbed: stand.species.form == :shrub and drinks.cactus > 0,
  }
}

fn grow(
  edit stands: List<Stand>,
  conditions: Conditions,
  drinks: Shares,
  edit rng: random.Rng,
) -> List<Fate> {
  proved require are_well_spaced(stands)
  claim are_well_spaced(stands)
  claim every fate in result {
    fate.seeds == 0 or any_grown_by_season_end(old stands, fate.species)
  }

  claim are_fair_crops(old stands, result)
  claim every at, stand in old stands {
    lived_on(
      stand,
      result[at],
      conditions.season,
      conditions.is_shaded,
      drinks.of(stand.species.form),
    )
  }

  claim every stand in stands { is_a_season_older(stand, old stands, result) }
  claim every at, stand in old stands { survivors_remain(stand, result[at], stands) }
  claim conditions.is_shaded or every stand in stands {
    stand.species.form != :cactus or stand.age > stand.species.matures_at
  }

  var fates = List<Fate>()
  for edit stand in stands {
    invariant every form: Form { plants_of(stands, form) <= room_for(form) }
    invariant every species: Species { stands.count(each => each.species == species) <= 1 }

    lot = lot_of(stand, conditions, drinks)
    fates.push(stand.live(lot, edit rng))
  }

  stands.retain(stand => stand.count > 0)
  fates
}

// Seed also sleeps on where its own species is growing, so a species has one stand at most.
fn room_left(stands: [Stand], species: Species) -> Count {
  claim result
    == if any stand in stands { stand.species == species } {
      0
    } else {
      room_for(species.form) - plants_of(stands, species.form)
    }

  if stands.any(stand => stand.species == species) { return 0 }
  room_for(species.form)
    - stands.filter(stand => stand.species.form == species.form).sum(stand => stand.count)
}

// The species that are harder to wake come later in the list, and get the first claim on the room.
fn sprout(
  edit banks: List<SeedBank>,
  edit stands: List<Stand>,
  conditions: Conditions,
  edit rng: random.Rng,
) -> List<Sprouting> {
  proved require banks.size == Species.all.size
  proved require every at, bank in banks { Int(bank.species) == at }
  proved require are_well_spaced(stands)
  claim are_well_spaced(stands)
  claim banks.size == (old banks).size
  claim every at, bank in banks { woke_fairly((old banks)[at], bank, conditions) }
  claim every at, bank in banks { woke_if_free((old banks)[at], bank, conditions, stands) }
  claim every at, bank in banks { sprouts_are_seedlings((old banks)[at], bank, stands) }
  claim every at, bank in banks {
    bank.arrived == (old banks)[at].arrived and bank.perished == (old banks)[at].perished
  }

  claim every at, bank in banks {
    reported_sprouts(result, bank.species) == bank.sprouted - (old banks)[at].sprouted
  }

  claim every stand in old stands { stands.has(stand) }
  claim every stand in stands {
    (old stands).has(stand) or is_new_from_seed(stand, old banks, banks)
  }

  var sproutings = List<Sprouting>()
  for at in reverse 0..banks.size {
    invariant every i in at..banks.size {
      woke_if_free((old banks)[i], banks[i], conditions, stands)
    }

    invariant every i in at..banks.size { sprouts_are_seedlings((old banks)[i], banks[i], stands) }

    species = banks[at].species
    room = room_left(stands, species)
    if room == 0 or not species.wakes_in(conditions) { continue }
    count = banks[at].wake(conditions, edit rng)
    sproutings.push(Sprouting { species, count })
    if count > 0 { stands.push(Stand { species, count: min(count, room) }) }
  }

  sproutings
}
