// The terms that a patch's claims are written in. None of this runs. It says the rules a second
// time, apart from the code, so that one slip can't change both.
part of patch

// ---- What a patch holds, and what may change between seasons

// Whether every stand has plants, no species has two stands, and no form is over its room.
spec fn are_well_spaced(stands: [Stand]) -> Bool {
  (every stand in stands { stand.count > 0 })
    and (every species: Species { stands.count(stand => stand.species == species) <= 1 })
    and (every form: Form { plants_of(stands, form) <= room_for(form) })
}

spec fn plants_of(stands: [Stand], form: Form) -> Int {
  stands.sum(stand => if stand.species.form == form { stand.count } else { 0 })
}

// How many plants of the species it has.
pub spec fn Patch.plant_count(self, species: Species) -> Int {
  @stands.sum(stand => if stand.species == species { stand.count } else { 0 })
}

// How many of those are grown already, and so would give seed if they were pulled.
pub spec fn Patch.plants_grown_now(self, species: Species) -> Int {
  @stands.sum(stand => if stand.species == species and stand.age >= species.matures_at {
    stand.count
  } else {
    0
  })
}

// Whether some of the species will be grown by the end of this season, in time to bloom in it. That
// includes plants that are a season too young for `plants_grown_now`, and give no seed if pulled.
pub spec fn any_grown_by_season_end(stands: [Stand], species: Species) -> Bool {
  any stand in stands {
    stand.species == species and stand.age + 1 >= species.matures_at
  }
}

// Whether its plants are the same, and no seed has left its soil. It may have gained seed or water.
pub spec fn is_undisturbed(before: Patch, after: Patch) -> Bool {
  after.stands == before.stands
    and (after.ground, after.stored, after.last_soak)
      == (before.ground, before.stored, before.last_soak)
    and every species: Species {
      after.bank(species).sprouted == before.bank(species).sprouted
        and after.bank(species).perished == before.bank(species).perished
        and after.bank(species).buried >= before.bank(species).buried
    }
}

// Whether that species' plants are gone, and all else in the patch is as it was.
pub spec fn is_cleared_of(species: Species, before: Patch, after: Patch) -> Bool {
  after.stands == before.stands.filter(stand => stand.species != species)
    and after.banks == before.banks
    and (after.ground, after.soak, after.last_soak, after.stored)
      == (before.ground, before.soak, before.last_soak, before.stored)
}

// ---- Water

spec fn Patch.water_left_for(self, form: Form, season: Season) -> Int {
  max(@stored + @soak - @drunk_before(form, season), 0)
}

// A cactus drinks first, and then a shrub.
spec fn Patch.drunk_before(self, form: Form, season: Season) -> Int {
  match form {
    :cactus => 0
    :shrub => @drunk_by(:cactus, season)
    :flower => @drunk_by(:cactus, season) + @drunk_by(:shrub, season)
  }
}

spec fn Patch.drunk_by(self, form: Form, season: Season) -> Int {
  need_in(@stands.filter(stand => not is_doomed(stand, season, @is_shaded())), form)
}

spec fn need_in(stands: [Stand], form: Form) -> Int {
  stands.sum(stand => if stand.species.form == form { need_of(stand) } else { 0 })
}

// Whether that much more water would give each plant that water can save all that it needs.
spec fn Patch.is_enough(self, extra: Int, season: Season) -> Bool {
  every stand in @stands {
    is_doomed(stand, season, @is_shaded())
      or need_of(stand)
        <= max(@stored + @soak + extra - @drunk_before(stand.species.form, season), 0)
  }
}

// Whether the patch has kept only water that it had, and that none of its plants needed.
pub spec fn stored_fairly(before: Patch, after: Patch, season: Season) -> Bool {
  after.stored <= before.stored + before.soak and every stand in before.stands {
    is_doomed(stand, season, before.is_shaded())
      or after.stored <= max(before.water_left_for(stand.species.form, season) - need_of(stand), 0)
  }
}

// ---- What a season does to the plants

// Whether each plant lived or died on the water that was left when those before it had drunk, and
// bore no more than it could.
pub spec fn plants_fared_fairly(before: Patch, fates: [Fate], season: Season) -> Bool {
  are_fair_crops(before.stands, fates) and every at, stand in before.stands {
    lived_on(
      stand,
      fates[at],
      season,
      before.is_shaded(),
      before.water_left_for(stand.species.form, season),
    )
  }
}

// Whether each stand has one fate, with a crop that its plants could bear.
spec fn are_fair_crops(stands: [Stand], fates: [Fate]) -> Bool {
  fates.size == stands.size and every at, fate in fates { is_fair_crop(stands[at], fate) }
}

// Whether every plant stood here already or took a seed from the soil, and none has gone missing.
// Without shade, the only young cactuses left are those that have just come up.
pub spec fn plants_are_accounted_for(before: Patch, after: Patch, fates: [Fate]) -> Bool {
  fates.size == before.stands.size
    and (every at, stand in before.stands { survivors_remain(stand, fates[at], after.stands) })
    and (every stand in after.stands {
      is_a_season_older(stand, before.stands, fates)
        or is_new_from_seed(stand, before.banks, after.banks)
    })
    and (before.is_shaded() or every stand in after.stands {
      stand.species.form != :cactus or stand.age == 0 or stand.age > stand.species.matures_at
    })
}

// Whether those of its plants that didn't die or go to seed are still there.
spec fn survivors_remain(was: Stand, fate: Fate, after: [Stand]) -> Bool {
  plants_left(was, fate) == 0 or any stand in after {
    stand.species == was.species and stand.count == plants_left(was, fate)
  }
}

// Whether the stand was there before, is one season older, and has lost all that died or seeded.
spec fn is_a_season_older(stand: Stand, before: [Stand], fates: [Fate]) -> Bool {
  fates.size == before.size and any at, was in before {
    was.species == stand.species
      and stand.age == was.age + 1
      and stand.count == plants_left(was, fates[at])
  }
}

// Whether the stand is new, and no bigger than the seed that has left its bank.
spec fn is_new_from_seed(stand: Stand, before: [SeedBank], after: [SeedBank]) -> Bool {
  at = Int(stand.species)
  stand.age == 0
    and at < before.size
    and at < after.size
    and stand.count <= after[at].sprouted - before[at].sprouted
}

// ---- What a season does to the seed

// Whether seed left the soil as it should in one season.
pub spec fn seed_left_fairly(before: Patch, after: Patch, season: Season) -> Bool {
  conditions = before.conditions(season)
  every species: Species {
    woke_fairly(before.bank(species), after.bank(species), conditions)
      and woke_if_free(before.bank(species), after.bank(species), conditions, after.stands)
      and sprouts_are_seedlings(before.bank(species), after.bank(species), after.stands)
      and perished_fairly(before.bank(species), after.bank(species))
  }
}

// Whether either no seed woke, or its cues were met and at most half did.
spec fn woke_fairly(before: SeedBank, after: SeedBank, conditions: Conditions) -> Bool {
  count = after.sprouted - before.sprouted
  after.species == before.species
    and (count == 0 or (is_cued(before.species, conditions) and 0 < 2 * count <= before.buried + 1))
}

// Whether seed that had its cues woke in its species' share, unless these stands left it no room.
spec fn woke_if_free(before: SeedBank, after: SeedBank, now: Conditions, stands: [Stand]) -> Bool {
  species = before.species
  count = after.sprouted - before.sprouted
  not is_cued(species, now)
    or is_share(count, before.buried, species.wakes)
    or (count == 0 and is_crowded_out(species, stands))
}

spec fn is_crowded_out(species: Species, stands: [Stand]) -> Bool {
  plants_of(stands, species.form) >= room_for(species.form)
    or any stand in stands { stand.species == species }
}

// Whether seed woke only where it had room, and each one is now a seedling unless that room ran
// out.
spec fn sprouts_are_seedlings(before: SeedBank, after: SeedBank, stands: [Stand]) -> Bool {
  form = before.species.form
  count = after.sprouted - before.sprouted
  count == 0 or any stand in stands {
    stand.species == before.species
      and stand.age == 0
      and (stand.count == count or plants_of(stands, form) >= room_for(form))
  }
}

// Whether ants and rot took their share of the seed that slept on, and no more than one in twenty.
spec fn perished_fairly(before: SeedBank, after: SeedBank) -> Bool {
  asleep = before.buried - (after.sprouted - before.sprouted)
  count = after.perished - before.perished
  is_share(count, asleep, before.species.perishes) and 0 <= 20 * count < asleep + 20
}

// Whether the seed that's said to have sprouted is just the seed that did.
pub spec fn sprouting_is_reported(before: Patch, after: Patch, sproutings: [Sprouting]) -> Bool {
  every species: Species {
    reported_sprouts(sproutings, species)
      == after.bank(species).sprouted - before.bank(species).sprouted
  }
}

spec fn reported_sprouts(sproutings: [Sprouting], species: Species) -> Int {
  sproutings.sum(sprouting => if sprouting.species == species { sprouting.count } else { 0 })
}
