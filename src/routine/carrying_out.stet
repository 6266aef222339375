// Carries out the standing orders: each in turn, a patch at a time.
part of routine

// What a standing order did in one season. It spends liters or seeds, as its task says.
pub data Outcome { task: Task, spent: Count = 0, skipped: List<Place> = [] }

// Returns an outcome for every order, even one that isn't due.
pub fn Routine.carry_out(self, edit garden: Garden, edit notebook: Notebook) -> List<Outcome> {
  require not garden.is_over()

  claim result.size == @orders.size
  claim if @orders.is_empty() {
    identical(garden, old garden) and identical(notebook, old notebook)
  }

  claim is_only_tended(old garden, garden)

  var outcomes = List<Outcome>()
  for order in @orders {
    invariant is_only_tended(old garden, garden)

    places = if is_due(order, garden) { places_in(order.chore.areas, garden) } else { [] }
    outcomes.push(serve_each(order.chore.task, places, edit garden, edit notebook))
  }

  outcomes
}

fn is_due(order: StandingOrder, garden: Garden) -> Bool {
  (order.season is none or order.season == garden.season())
    and (order.outlook is none or order.outlook == garden.outlook())
}

fn serve_each(
  task: Task,
  places: [Place],
  edit garden: Garden,
  edit notebook: Notebook,
) -> Outcome {
  proved require not garden.is_over()
  proved require every place: Place { places.count_of(place) <= 1 }
  claim is_only_tended(old garden, garden)
  claim result.task == task and stock(task, garden) == stock(task, old garden) - result.spent

  // A patch is skipped just when it needs more than the patches before it have left.
  claim result.skipped == skipped_among(places, task, old garden)

  // Each of the others gets its whole amount, and no other patch gets any.
  claim every place: Place {
    is_served = places.has(place) and not result.skipped.has(place)
    held(task, place, garden)
      == held(task, place, old garden) + if is_served { need(task, place, old garden) } else { 0 }
  }

  // No patch goes without while there's still enough for it.
  claim every place in result.skipped { need(task, place, old garden) > stock(task, garden) }

  var outcome = Outcome { task }
  for at, place in places {
    invariant is_only_tended(old garden, garden) and outcome.task == task
    invariant stock(task, garden) == stock(task, old garden) - outcome.spent
    invariant stock(task, garden) == left_after(places[..at], task, old garden)
    invariant outcome.skipped == skipped_among(places[..at], task, old garden)
    invariant every each in outcome.skipped { need(task, each, old garden) > stock(task, garden) }
    invariant every each in outcome.skipped { places[..at].has(each) }
    invariant every each: Place {
      places[..at].has(each) or need(task, each, garden) == need(task, each, old garden)
    }

    invariant every each: Place {
      is_served = places[..at].has(each) and not outcome.skipped.has(each)
      held(task, each, garden)
        == held(task, each, old garden) + if is_served { need(task, each, old garden) } else { 0 }
    }

    spent = serve(task, place, edit garden, edit notebook) catch _ {
      outcome.skipped.push(place)
      continue
    }

    outcome.spent += spent
  }

  outcome
}

// Does what typing the order for this one patch would do, and returns how much that took.
fn serve(task: Task, place: Place, edit garden: Garden, edit notebook: Notebook) -> Count {
  claim is_only_tended(old garden, garden)
  claim fails == (need(task, place, old garden) > stock(task, old garden))
  claim if fails {
    identical(garden, old garden) and identical(notebook, old notebook)
  }

  claim if succeeds {
    result == need(task, place, old garden)
      and stock(task, garden) == stock(task, old garden) - result
      and held(task, place, garden) == held(task, place, old garden) + result
  }

  claim every other: Place {
    other == place or garden.patch(other) == (old garden).patch(other)
  }

  match task {
    :water(dose) => garden.water([place], dose)
    :sow(species, count) => {
      sow_and_note(species, [place], count, edit garden, edit notebook)
      count
    }
  }
}

// ---- The terms that those claims are written in

// Whether it's the same season, and each patch differs only in its seed or by having more water.
spec fn is_only_tended(before: Garden, after: Garden) -> Bool {
  after.seasons_passed == before.seasons_passed and every place: Place {
    is_undisturbed(before.patch(place), after.patch(place))
      and after.patch(place).soak >= before.patch(place).soak
  }
}

// What's in the barrel or the tin.
spec fn stock(task: Task, garden: Garden) -> Int {
  if task is :sow(species, _) { garden.in_tin(species) } else { garden.barrel }
}

// The water or the seed that a patch has.
spec fn held(task: Task, place: Place, garden: Garden) -> Int {
  patch = garden.patch(place)
  if task is :sow(species, _) { patch.bank(species).buried } else { patch.soak }
}

spec fn need(task: Task, place: Place, garden: Garden) -> Int {
  match task {
    :sow(_, count) => count
    :water(dose) => garden.due(place, dose)
  }
}

spec fn left_after(places: [Place], task: Task, garden: Garden) -> Int {
  last = places.last() else return stock(task, garden)
  left = left_after(places[..places.size - 1], task, garden)
  if need(task, last, garden) > left { left } else { left - need(task, last, garden) }
}

spec fn skipped_among(places: [Place], task: Task, garden: Garden) -> [Place] {
  last = places.last() else return []
  earlier = places[..places.size - 1]
  skipped = skipped_among(earlier, task, garden)
  if need(task, last, garden) > left_after(earlier, task, garden) {
    skipped + [last]
  } else {
    skipped
  }
}
