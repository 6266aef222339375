// The player's standing orders, and how they're carried out.
import ./chance { Count }
import ./garden { Garden }
import ./notebook { Notebook }
import ./orders { Amount, StandingOrder, Task, places_in }
import ./place { Place }
import ./wording { whereabouts, wrapped }

pub const most_orders = 20

pub type Routine { pub readonly orders: List<StandingOrder> = [] }
  claim @orders.size <= most_orders

pub type ListRefusal = full | no_such_order(Amount)

pub fn Routine.new() -> Routine { Routine {} }

pub fn Routine.add(edit self, take order: StandingOrder) {
  claim fails == ((old @orders).size == 20)
  claim identical(@orders, if fails { old @orders } else { old @orders + [order] })

  if @orders.size == most_orders { fail ListRefusal.full }
  @orders.push(order)
}

// The orders are numbered from 1. Returns the one that was removed.
pub fn Routine.cancel(edit self, number: Amount) -> StandingOrder {
  claim fails == (number > (old @orders).size)
  claim if fails { identical(self, old self) }
  claim if succeeds {
    was = old @orders
    identical(result, was[number - 1]) and identical(@orders, was[..number - 1] + was[number..])
  }

  if number > @orders.size { fail ListRefusal.no_such_order(number) }
  @orders.remove(number - 1)
}

pub fn Routine.put_first(edit self, number: Amount) {
  claim fails == (number > (old @orders).size)
  claim if fails { identical(self, old self) }
  claim if succeeds {
    was = old @orders
    identical(@orders, [was[number - 1]] + was[..number - 1] + was[number..])
  }

  order = @cancel(number)
  @orders.insert(0, order)
}

pub fn Routine.listing(self) -> List<Text> {
  if @orders.is_empty() { return ["No standing orders."] }
  var lines = List<Text>()
  for at, order in @orders { lines += wrapped("{at + 1}. {order.words}") }
  lines
}

// What a standing order did in one season. It spends liters or seeds, as its task says.
pub data Outcome { task: Task, spent: Count = 0, skipped: List<Place> = [] }

// Returns an outcome for every order, even one that isn't due.
pub fn Routine.carry_out(self, edit garden: Garden, edit notebook: Notebook) -> List<Outcome> {
  require not garden.is_over()

  var outcomes = List<Outcome>()
  for order in @orders {
    places = if is_due(order, garden) { places_in(order.chore.areas, garden) } else { [] }
    outcomes.push(serve_each(order.chore.task, places, edit garden, edit notebook))
  }

  outcomes
}

// A rehearsal on copies, so that it can't differ from the real thing.
pub fn Routine.forecast(self, garden: Garden, notebook: Notebook) -> List<Outcome> {
  require not garden.is_over()

  if @orders.is_empty() { return [] }
  var trial_garden = copy garden, trial_notebook = copy notebook
  @carry_out(edit trial_garden, edit trial_notebook)
}

pub fn Routine.would_fall_short(self, garden: Garden, notebook: Notebook) -> Bool {
  require not garden.is_over()

  @forecast(garden, notebook).any(outcome => not outcome.skipped.is_empty())
}

fn is_due(order: StandingOrder, garden: Garden) -> Bool {
  (order.season is none or order.season == garden.season())
    and (order.outlook is none or order.outlook == garden.outlook())
}

fn serve_each(
  task: Task,
  places: [Place],
  edit garden: Garden,
  edit notebook: Notebook,
) -> Outcome {
  var outcome = Outcome { task }
  for place in places {
    spent = serve(task, place, edit garden, edit notebook) catch _ {
      outcome.skipped.push(place)
      continue
    }

    outcome.spent += spent
  }

  outcome
}

// Does what typing the order for this one patch would do, and returns how much that took.
fn serve(task: Task, place: Place, edit garden: Garden, edit notebook: Notebook) -> Count {
  match task {
    :water(dose) => garden.water([place], dose)
    :sow(species, count) => {
      garden.sow(species, [place], count)
      notebook.note_sowing(species, [place], count)
      count
    }
  }
}

pub table Tense | pour: Str   | sow: Str   | skip: Str {
  past          | "poured"    | "sowed"    | "skipped"
  future        | "will pour" | "will sow" | "skip"
}

// Gives a line for each order that served or skipped a patch.
pub fn report(outcomes: [Outcome], tense: Tense) -> List<Text> {
  var lines = List<Text>()
  for at, outcome in outcomes {
    if outcome.spent == 0 and outcome.skipped.is_empty() { continue }
    var deeds = match outcome.task {
      :water(_) => "{tense.pour} {outcome.spent} L"
      :sow(species, _) => "{tense.sow} {outcome.spent} {species.name} seed"
    }

    if not outcome.skipped.is_empty() {
      deeds += ", and {tense.skip} {whereabouts(outcome.skipped)}"
    }

    lines.push("Order {at + 1} {deeds}.")
  }

  lines
}
