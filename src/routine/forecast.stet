// What the standing orders will do if the season passes now.
part of routine

// What each order will do, and what could then wake in the patches that the list has poured on.
pub data Forecast { outcomes: List<Outcome> = [], stirrings: List<Stirring> = [] }

// A rehearsal on copies, so that it can't differ from the real thing.
pub fn Routine.forecast(self, garden: Garden, notebook: Notebook) -> Forecast {
  require not garden.is_over()

  if @orders.is_empty() { return Forecast {} }
  var trial_garden = copy garden, trial_notebook = copy notebook
  outcomes = @carry_out(edit trial_garden, edit trial_notebook)
  watered = all_places.filter(place => trial_garden.patch(place).soak > garden.patch(place).soak)
  Forecast { outcomes, stirrings: trial_garden.stirrings(watered) }
}

pub fn Routine.would_fall_short(self, garden: Garden, notebook: Notebook) -> Bool {
  require not garden.is_over()
  claim result == any outcome in @forecast(garden, notebook).outcomes { outcome.skipped.size > 0 }

  @forecast(garden, notebook).outcomes.any(outcome => not outcome.skipped.is_empty())
}
