// One season in a patch, followed by its steps in the order that they happen.
part of patch

// The plants drink and grow, and then seed wakes in the room that's left. New seed is only
// reported, since the wind may take it to another patch.
pub fn Patch.pass_season(edit self, season: Season, edit rng: random.Rng) -> Story {
  claim seed_left_fairly(old self, self, season)
  claim plants_fared_fairly(old self, result.fates, season)
  claim plants_are_accounted_for(old self, self, result.fates)
  claim sprouting_is_reported(old self, self, result.sproutings)
  claim every species: Species { @bank(species).arrived == (old self).bank(species).arrived }
  claim every fate in result.fates {
    fate.seeds == 0 or any_grown_by_season_end(old @stands, fate.species)
  }

  claim stored_fairly(old self, self, season)
  claim @last_soak == old @soak and @soak == 0

  // Making up the shortfall saves every plant that water can save.
  claim (old self).shortfall(season) > 0 or every at, stand in old @stands {
    result.fates[at].died == 0 or is_doomed(stand, season, (old self).is_shaded())
  }

  conditions = @conditions(season)
  supply = @stored + @soak
  drinks = share_water(supply, @thirsts(season))
  fates = grow(edit @stands, conditions, drinks, edit rng)
  sproutings = sprout(edit @banks, edit @stands, conditions, edit rng)
  for edit bank in @banks { bank.decay(edit rng) }

  @stored = (supply - drinks.total()) * water_kept(season, conditions.is_shaded) / 100
  @last_soak = @soak
  @soak = 0
  Story { fates, sproutings }
}

// Each stand lives through the season on its share of the water, and is dropped if none is left.
fn grow(
  edit stands: List<Stand>,
  conditions: Conditions,
  drinks: Shares,
  edit rng: random.Rng,
) -> List<Fate> {
  proved require are_well_spaced(stands)
  claim are_well_spaced(stands)
  claim every fate in result {
    fate.seeds == 0 or any_grown_by_season_end(old stands, fate.species)
  }

  claim are_fair_crops(old stands, result)
  claim every at, stand in old stands {
    lived_on(
      stand,
      result[at],
      conditions.season,
      conditions.is_shaded,
      drinks.of(stand.species.form),
    )
  }

  claim every stand in stands { is_a_season_older(stand, old stands, result) }
  claim every at, stand in old stands { survivors_remain(stand, result[at], stands) }
  claim conditions.is_shaded or every stand in stands {
    stand.species.form != :cactus or stand.age > stand.species.matures_at
  }

  var fates = List<Fate>()
  for edit stand in stands {
    invariant every form: Form { plants_of(stands, form) <= room_for(form) }
    invariant every species: Species { stands.count(each => each.species == species) <= 1 }

    lot = lot_of(stand, conditions, drinks)
    fates.push(stand.live(lot, edit rng))
  }

  stands.retain(stand => stand.count > 0)
  fates
}

fn lot_of(stand: Stand, conditions: Conditions, drinks: Shares) -> Lot {
  Lot {
    season: conditions.season,
    water: drinks.of(stand.species.form),
    is_shaded: conditions.is_shaded,
    is_robbed: stand.species.form == :shrub and drinks.cactus > 0,
  }
}

// Seed that has its cues comes up in the room that's left. The species that are harder to wake come
// later in the list, and get the first claim on that room.
fn sprout(
  edit banks: List<SeedBank>,
  edit stands: List<Stand>,
  conditions: Conditions,
  edit rng: random.Rng,
) -> List<Sprouting> {
  proved require banks.size == Species.all.size
  proved require every at, bank in banks { Int(bank.species) == at }
  proved require are_well_spaced(stands)
  claim are_well_spaced(stands)
  claim banks.size == (old banks).size
  claim every at, bank in banks { woke_fairly((old banks)[at], bank, conditions) }
  claim every at, bank in banks { woke_if_free((old banks)[at], bank, conditions, stands) }
  claim every at, bank in banks { sprouts_are_seedlings((old banks)[at], bank, stands) }
  claim every at, bank in banks {
    bank.arrived == (old banks)[at].arrived and bank.perished == (old banks)[at].perished
  }

  claim every at, bank in banks {
    reported_sprouts(result, bank.species) == bank.sprouted - (old banks)[at].sprouted
  }

  claim every stand in old stands { stands.has(stand) }
  claim every stand in stands {
    (old stands).has(stand) or is_new_from_seed(stand, old banks, banks)
  }

  var sproutings = List<Sprouting>()
  for at in reverse 0..banks.size {
    invariant every i in at..banks.size {
      woke_if_free((old banks)[i], banks[i], conditions, stands)
    }

    invariant every i in at..banks.size { sprouts_are_seedlings((old banks)[i], banks[i], stands) }

    species = banks[at].species
    room = room_left(stands, species)
    if room == 0 or not species.wakes_in(conditions) { continue }
    count = banks[at].wake(conditions, edit rng)
    sproutings.push(Sprouting { species, count })
    if count > 0 { stands.push(Stand { species, count: min(count, room) }) }
  }

  sproutings
}

// Seed also sleeps on where its own species is growing, so a species has one stand at most.
fn room_left(stands: [Stand], species: Species) -> Count {
  claim result
    == if any stand in stands { stand.species == species } {
      0
    } else {
      room_for(species.form) - plants_of(stands, species.form)
    }

  if stands.any(stand => stand.species == species) { return 0 }
  room_for(species.form)
    - stands.filter(stand => stand.species.form == species.form).sum(stand => stand.count)
}

// Whether the species has its cues, and the plants here may leave it room in this season.
pub fn Patch.could_wake(self, species: Species, season: Season) -> Bool {
  conditions = @conditions(season)
  if not species.wakes_in(conditions) { return false }

  drinks = share_water(@stored + @soak, @thirsts(season))
  survivors = @stands
    .map(stand => Stand { ..stand, count: stand.fewest_left(lot_of(stand, conditions, drinks)) })
    .filter(stand => stand.count > 0)
  room_left(survivors, species) > 0
}
