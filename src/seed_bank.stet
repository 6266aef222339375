// The buried seed of one species in one patch, with an account of all that came and went.
import random
import ./chance { Count, is_share, share_of }
import ./species { Conditions, Species, is_cued }

pub type SeedBank {
  pub readonly species: Species,
  pub readonly buried: Count = 0,
  pub readonly arrived: Count = 0,
  pub readonly sprouted: Count = 0,
  pub readonly perished: Count = 0,
}
  // Every seed that ever arrived is still here, or has left by exactly one way.
  claim @arrived == @buried + @sprouted + @perished

pub fn SeedBank.new(species: Species) -> SeedBank { SeedBank { species } }

pub fn SeedBank.bury(edit self, count: Count) {
  claim self == SeedBank { ..old self, buried: old @buried + count, arrived: old @arrived + count }

  @buried += count
  @arrived += count
}

// Returns how many seeds sprouted.
pub fn SeedBank.wake(edit self, conditions: Conditions, edit rng: random.Rng) -> Count {
  claim if result > 0 { is_cued(@species, conditions) }
  claim if is_cued(@species, conditions) { is_share(result, old @buried, @species.wakes) }
  claim if is_cued(@species, conditions) and old @buried >= 7 { result > 0 }

  // However tempting the season, half of the seed sleeps on. The odd one may go either way.
  claim 2 * result <= old @buried + 1
  claim self
    == SeedBank { ..old self, buried: old @buried - result, sprouted: old @sprouted + result }

  if not @species.wakes_in(conditions) { return 0 }
  count = share_of(@buried, @species.wakes, edit rng)
  @buried -= count
  @sprouted += count
  count
}

// Gives ants and rot their share for one season.
pub fn SeedBank.decay(edit self, edit rng: random.Rng) {
  claim @species == old @species and @arrived == old @arrived and @sprouted == old @sprouted
  claim is_share(old @buried - @buried, old @buried, @species.perishes)

  // Whatever the species, it's never more than one seed in twenty, rounded up.
  claim 0 <= 20 * (old @buried - @buried) < old @buried + 20

  count = share_of(@buried, @species.perishes, edit rng)
  @buried -= count
  @perished += count
}
