// What an order is, and what it means for one to serve a store and to be its closest.

import ./demand { Store }
import ./mixes { Cartons, Mixes }

// `cartons` has a count for each mix, and `delivered` the units of each flavor.
pub data Order { cartons: List<Size>, delivered: List<Int> }

pub spec fn is_fit_to_send(order: Order, store: Store, mixes: Mixes) -> Bool {
  mixes.are_contents(order.cartons, order.delivered) and store.is_within_limits(order.delivered)
}

pub spec fn can_serve(counts: [Int], store: Store, mixes: Mixes) -> Bool {
  counts.size == mixes.recipes.size
    and counts.all(count => count >= 0)
    and store.is_within_limits(mixes.units_for(counts))
}

// Either no cartons can serve the store and it has no order, or none come closer than its order.
pub spec fn is_closest(order: Order?, store: Store, mixes: Mixes) -> Bool {
  every rival: Cartons {
    if can_serve(rival.counts, store, mixes) {
      order is some(sent)
        and store.misfit(sent.delivered) <= store.misfit(mixes.units_for(rival.counts))
    }
  }
}
