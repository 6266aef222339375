// What a patch's plants need to drink, how its water is shared among them, and what it keeps.
part of patch

// An amount of water for each form of plant.
pub data Shares { cactus: Liters, shrub: Liters, flower: Liters }

fn Shares.total(self) -> Liters { @cactus + @shrub + @flower }

fn Shares.of(self, form: Form) -> Liters {
  match form {
    :cactus => @cactus
    :shrub => @shrub
    :flower => @flower
  }
}

pub fn share_water(supply: Liters, thirsts: Shares) -> Shares {
  // No water is made up, and none is held back from a thirsty plant.
  claim result.cactus + result.shrub + result.flower
    == min(supply, thirsts.cactus + thirsts.shrub + thirsts.flower)

  // The cactus drinks its fill before the shrub gets a drop, and the shrub before the flowers.
  claim if result.shrub + result.flower > 0 { result.cactus == thirsts.cactus }
  claim if result.flower > 0 { result.shrub == thirsts.shrub }

  cactus = min(supply, thirsts.cactus)
  shrub = min(supply - cactus, thirsts.shrub)
  Shares { cactus, shrub, flower: min(supply - cactus - shrub, thirsts.flower) }
}

// How much more water it would take for no plant here to go thirsty in this season.
pub fn Patch.shortfall(self, season: Season) -> Liters {
  claim @is_enough(result, season)
  claim result == 0 or not @is_enough(result - 1, season)

  max(@thirsts(season).total() - @stored - @soak, 0)
}

fn Patch.thirsts(self, season: Season) -> Shares {
  claim result.cactus == @drunk_by(:cactus, season) and result.shrub == @drunk_by(:shrub, season)
  claim every stand in @stands {
    is_doomed(stand, season, @is_shaded()) or need_of(stand) <= result.of(stand.species.form)
  }

  claim result.flower == 0 or any stand in @stands {
    stand.species.form == :flower
      and not is_doomed(stand, season, @is_shaded())
      and need_of(stand) == result.flower
  }

  viable = @viable_stands(season)
  prove plants_of(viable, :cactus) <= 1
  prove plants_of(viable, :shrub) <= 1
  Shares {
    cactus: thirst_of(viable, :cactus),
    shrub: thirst_of(viable, :shrub),
    flower: thirst_of(viable, :flower),
  }
}

// The stands that water can still help. The others die in this season before they drink.
fn Patch.viable_stands(self, season: Season) -> List<Stand> {
  is_shaded = @is_shaded()
  @stands.filter(stand => stand.doom(season, is_shaded) is none)
}

// Plants of one form root at one depth, so what's enough for the thirstiest is enough for them all.
fn thirst_of(stands: [Stand], form: Form) -> Liters {
  claim every stand in stands { stand.species.form != form or need_of(stand) <= result }
  claim result == 0
    or any stand in stands { stand.species.form == form and need_of(stand) == result }
  claim if plants_of(stands, form) <= 1 and every stand in stands { stand.count > 0 } {
    result == need_in(stands, form)
  }

  var most: Liters = 0
  for stand in stands {
    if stand.species.form == form { most = max(most, stand.thirst()) }
  }

  most
}

// The share of its unused water that a patch still has in the next season.
table water_kept(season: Season, is_shaded: Bool) -> Percent {
  :autumn or :winter | false => 40
  :autumn or :winter | true  => 70
  :spring or :summer | false => 20
  :spring or :summer | true  => 45
}
