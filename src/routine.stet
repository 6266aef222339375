// The player's list of standing orders. Its parts carry it out, forecast it, put both in words, and
// prove that the forecast can be trusted.
part routine/carrying_out, routine/forecast, routine/report, routine/promises

import ./chance { Count }
import ./garden { Garden, Stirring, has_stirring }
import ./notebook { Notebook }
import ./orders { Amount, StandingOrder, Task, places_in }
import ./patch { is_undisturbed }
import ./place { Place, all_places }
import ./sowing { sow_and_note }
import ./species { Species }
import ./wording { stirring_seed, whereabouts, wrapped }

pub const most_orders = 20

pub type Routine { pub readonly orders: List<StandingOrder> = [] }
  claim @orders.size <= most_orders

pub type ListRefusal = full | no_such_order(Amount)

pub fn Routine.new() -> Routine { Routine {} }

pub fn Routine.add(edit self, take order: StandingOrder) {
  // The limit is written out, and not as `most_orders`, so that the claim checks that too.
  claim fails == ((old @orders).size == 20)
  claim identical(@orders, if fails { old @orders } else { old @orders + [order] })

  if @orders.size == most_orders { fail ListRefusal.full }
  @orders.push(order)
}

// The orders are numbered from 1. Returns the one that was removed.
pub fn Routine.cancel(edit self, number: Amount) -> StandingOrder {
  claim fails == (number > (old @orders).size)
  claim if fails { identical(self, old self) }
  claim if succeeds {
    was = old @orders
    identical(result, was[number - 1]) and identical(@orders, was[..number - 1] + was[number..])
  }

  if number > @orders.size { fail ListRefusal.no_such_order(number) }
  @orders.remove(number - 1)
}

pub fn Routine.put_first(edit self, number: Amount) {
  claim fails == (number > (old @orders).size)
  claim if fails { identical(self, old self) }
  claim if succeeds {
    was = old @orders
    identical(@orders, [was[number - 1]] + was[..number - 1] + was[number..])
  }

  order = @cancel(number)
  @orders.insert(0, order)
}
