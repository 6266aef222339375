// Words the standing orders: the list, what they did, and what they will do.
part of routine

pub fn Routine.listing(self) -> List<Text> {
  if @orders.is_empty() { return ["No standing orders."] }
  var lines = List<Text>()
  for at, order in @orders { lines += wrapped("{at + 1}. {order.words}") }
  lines
}

pub table Tense | pour: Str   | sow: Str   | skip: Str {
  past          | "poured"    | "sowed"    | "skipped"
  future        | "will pour" | "will sow" | "skip"
}

// Gives a line for each order that served or skipped a patch.
pub fn report(outcomes: [Outcome], tense: Tense) -> List<Text> {
  var lines = List<Text>()
  for at, outcome in outcomes {
    if outcome.spent == 0 and outcome.skipped.is_empty() { continue }
    var deeds = match outcome.task {
      :water(_) => "{tense.pour} {outcome.spent} L"
      :sow(species, _) => "{tense.sow} {outcome.spent} {species.name} seed"
    }

    if not outcome.skipped.is_empty() {
      deeds += ", and {tense.skip} {whereabouts(outcome.skipped)}"
    }

    lines.push("Order {at + 1} {deeds}.")
  }

  lines
}
