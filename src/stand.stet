// The plants of one species that came up together in one patch.
import random
import ./calendar { Season }
import ./chance { Count, Percent, is_share, share_of }
import ./species { Liters, Species }

// Until it's grown, a plant has shallow roots, and is this frail whatever its species.
const seedling_frailty = 200

pub data Stand { species: Species, count: Count, age: Count = 0 }

pub type Death = heat | frost | no_shade | thirst | robbed | old_age

// What one season did to a stand.
pub data Fate {
  species: Species,
  died: Count = 0,
  cause: Death? = none,
  blossoms: Count = 0,
  seeds: Count = 0,
}

// What a season gives a stand to live on.
pub data Lot {
  season: Season,
  water: Liters,
  is_shaded: Bool,
  is_robbed: Bool = false,  // A cactus got to the water first.
}

pub fn Stand.is_grown(self) -> Bool { @age >= @species.matures_at }
pub fn Stand.gives_shade(self) -> Bool { @species.form == :shrub and @is_grown() }
pub fn Stand.needs_shade(self) -> Bool { @species.form == :cactus and not @is_grown() }

// A young cactus sips too little to count.
pub fn Stand.thirst(self) -> Liters {
  if @needs_shade() { 0 } else { @species.thirst }
}

// Only plants that reach maturity add new seed, so the young have none to shake out.
pub fn Stand.seed_if_pulled(self) -> Count {
  if @is_grown() { @count * @species.seeds } else { 0 }
}

// Returns what will kill the whole stand in this season, however much water it gets.
pub fn Stand.doom(self, season: Season, is_shaded: Bool) -> Death? {
  claim (result is not none) == is_doomed(self, season, is_shaded)

  if @species.killed_by() == season {
    return if season.warmth == :cold { :frost } else { :heat }
  }

  if @needs_shade() and not is_shaded { return :no_shade }
  if @species.lifespan() is some(lifespan) and @age >= lifespan { return :old_age }
  none
}

fn Stand.share_lost_to_thirst(self, water: Liters) -> Percent {
  thirst = @thirst()
  if water >= thirst { return 0 }
  frailty = if @is_grown() { @species.frailty } else { seedling_frailty }
  min((thirst - water) * frailty / thirst, 100)
}

// Whether the plants that live through this season will bloom in it.
fn Stand.will_bloom(self, lot: Lot) -> Bool {
  @age + 1 >= @species.matures_at
    and lot.season == @species.blooms_in
    and 2 * lot.water >= @thirst()
}

// How many of its plants will still stand after this season, with the worst luck.
pub fn Stand.fewest_left(self, lot: Lot) -> Count {
  if @doom(lot.season, lot.is_shaded) is not none { return 0 }
  if @species.form == :flower and @will_bloom(lot) { return 0 }
  @count * (100 - @share_lost_to_thirst(lot.water)) / 100
}

// Ages the stand by a season. Afterward its count is 0 if it has died or gone to seed.
pub fn Stand.live(edit self, lot: Lot, edit rng: random.Rng) -> Fate {
  claim @species == old @species and result.species == @species and @age == old @age + 1
  claim result.died <= old @count and @count == plants_left(old self, result)

  // Seed and blossoms come only from plants that lived to be grown.
  claim if result.seeds > 0 or result.blossoms > 0 {
    @age >= @species.matures_at and result.died < old @count
  }

  claim @count >= (old self).fewest_left(lot)
  claim is_fair_crop(old self, result)
  claim lived_on(old self, result, lot.season, lot.is_shaded, lot.water)
  claim if @species.form == :cactus and old @age < @species.matures_at and not lot.is_shaded {
    @count == 0 and result.seeds == 0
  }

  // Plants that get all their water never die of thirst.
  claim if lot.water >= @species.thirst { result.cause != :thirst and result.cause != :robbed }

  doom = @doom(lot.season, lot.is_shaded)
  died = if doom is none {
    share_of(@count, @share_lost_to_thirst(lot.water), edit rng)
  } else {
    @count
  }

  will_bloom = @will_bloom(lot)
  @count -= died
  @age += 1
  cause: Death = doom else if lot.is_robbed { :robbed } else { :thirst }
  fate = Fate { species: @species, died, cause: if died > 0 { cause } else { none } }

  if not will_bloom { return fate }
  blooming = @count
  if @species.form == :flower { @count = 0 }
  Fate { ..fate, blossoms: blooming * @species.blossoms, seeds: blooming * @species.seeds }
}

// How many of its plants neither died nor went to seed. A flower blooms only once.
pub spec fn plants_left(was: Stand, fate: Fate) -> Int {
  if was.species.form == :flower and fate.seeds > 0 { 0 } else { was.count - fate.died }
}

// Whether the stand bore nothing, or it's grown by the season's end and each plant that lived bore
// its species' crop.
pub spec fn is_fair_crop(was: Stand, fate: Fate) -> Bool {
  species = was.species
  living = was.count - fate.died
  fate.species == species
    and if fate.seeds == 0 and fate.blossoms == 0 {
      living >= 0
    } else {
      was.age + 1 >= species.matures_at
        and fate.seeds == living * species.seeds
        and fate.blossoms == living * species.blossoms
    }
}

// Whether the stand died and bloomed as it should have, with that much water to draw on.
pub spec fn lived_on(was: Stand, fate: Fate, season: Season, is_shaded: Bool, water: Int) -> Bool {
  if is_doomed(was, season, is_shaded) { return fate.died == was.count and fate.blossoms == 0 }

  species = was.species
  need = need_of(was)
  frailty = if was.age >= species.matures_at { species.frailty } else { seedling_frailty }
  percent_lost = if water >= need { 0 } else { min((need - water) * frailty / need, 100) }
  is_in_bloom = was.age + 1 >= species.matures_at and season == species.blooms_in
  is_share(fate.died, was.count, percent_lost)
    and (fate.blossoms > 0) == (is_in_bloom and 2 * water >= need and fate.died < was.count)
}

// Whether the season, the sun or old age will kill it.
pub spec fn is_doomed(stand: Stand, season: Season, is_shaded: Bool) -> Bool {
  stand.species.killed_by() == season
    or (is_young_cactus(stand) and not is_shaded)
    or (stand.species.lifespan() is some(lifespan) and stand.age >= lifespan)
}

pub spec fn need_of(stand: Stand) -> Int {
  if is_young_cactus(stand) { 0 } else { stand.species.thirst }
}

spec fn is_young_cactus(stand: Stand) -> Bool {
  stand.species.form == :cactus and stand.age < stand.species.matures_at
}
