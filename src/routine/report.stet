// Words the standing orders: the list, what they did, and what they will do.
part of routine

pub fn Routine.listing(self) -> List<Text> {
  if @orders.is_empty() { return ["No standing orders."] }
  var lines = List<Text>()
  for at, order in @orders { lines += wrapped("{at + 1}. {order.words}") }
  lines
}

pub fn report_done(outcomes: [Outcome]) -> List<Text> { outcome_lines(outcomes, :past) }

pub fn report_forecast(forecast: Forecast) -> List<Text> {
  lines = outcome_lines(forecast.outcomes, :future)
  seed = stirring_seed(forecast.stirrings) else return lines
  lines + wrapped("Standing orders will pour enough to wake any {seed}.")
}

table Tense | pour: Str   | sow: Str   | skip: Str {
  past      | "poured"    | "sowed"    | "skipped"
  future    | "will pour" | "will sow" | "skip"
}

// Gives a line for each order that served or skipped a patch.
fn outcome_lines(outcomes: [Outcome], tense: Tense) -> List<Text> {
  var lines = List<Text>()
  for at, outcome in outcomes {
    if outcome.spent == 0 and outcome.skipped.is_empty() { continue }
    var deeds = match outcome.task {
      :water(_) => "{tense.pour} {outcome.spent} L"
      :sow(species, _) => "{tense.sow} {outcome.spent} {species.name} seed"
    }

    if not outcome.skipped.is_empty() {
      deeds += ", and {tense.skip} {whereabouts(outcome.skipped)}"
    }

    lines.push("Order {at + 1} {deeds}.")
  }

  lines
}
