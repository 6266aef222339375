// Proves two of the game's main rules: that the forecast comes true, and that the player is warned
// of all the seed that could wake.
//
// Each rule compares a forecast with carrying out the list afterward, and a claim can't make a call
// that edits the garden. So each is a function that makes the calls, and claims that its answer is
// always true. They're never called, but `stet prove` proves them, and deleting one drops its rule.
part of routine

// Carrying out the list gives just the amounts and skips that were forecast.
pub fn Routine.forecast_comes_true(self, edit garden: Garden, edit notebook: Notebook) -> Bool {
  require not garden.is_over()
  claim result

  forecast = @forecast(garden, notebook)
  @carry_out(edit garden, edit notebook) == forecast.outcomes
}

// The status or the forecast warns of all that could wake once the list has run.
pub fn Routine.warns_of_waking(
  self,
  species: Species,
  place: Place,
  edit garden: Garden,
  edit notebook: Notebook,
) -> Bool {
  require not garden.is_over()
  claim result

  status = garden.stirrings(all_places)
  forecast = @forecast(garden, notebook)
  _ = @carry_out(edit garden, edit notebook)
  could_wake = garden.patch(place).could_wake(species, garden.season())

  // A patch that the list didn't pour on is as the status saw it, and the forecast has the others.
  spec was = (old garden).patch(place)
  prove all_places.has(place)
  prove if could_wake and garden.patch(place).soak == was.soak {
    has_stirring(status, species, place)
  }

  prove if could_wake and garden.patch(place).soak > was.soak {
    has_stirring(forecast.stirrings, species, place)
  }

  not could_wake
    or (status + forecast.stirrings).any(each => each.species == species and each.places.has(place))
}
