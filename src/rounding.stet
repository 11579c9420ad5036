// Orders unmixed cartons one flavor at a time. Branch and bound would try rounding each flavor both
// ways with every other, which doubles its work for each flavor.

part proofs/rounded

import ./demand { Need, Store, Units }
import ./mixes { CartonSize, Cartons, Mixes, orders_keep_step, units_in }
import ./serving { Order, can_serve }

// If any number of cartons is within the limits, this is the nearest such. Half a carton rounds up.
fn nearest_count(need: Need, size: CartonSize) -> Size {
  var count = max((need.wanted + size / 2) / size, need.limits.minimum.ceil_div(size))
  if need.limits.shelf is some(shelf) { count = min(count, shelf / size) }
  count
}

// The order ignores the store's limits on its total, so the caller has to check those.
pub fn round_order(store: Store, mixes: Mixes) -> Order {
  proved require mixes.are_unmixed() and store.needs.size == mixes.packing.flavor_count
  claim mixes.are_contents(result.cartons, result.delivered)
  claim every rival: Cartons {
    if can_serve(rival.counts, store, mixes) {
      is_as_good(result.delivered, mixes.units_for(rival.counts), store)
    }
  }

  size = mixes.packing.carton_size
  var cartons = List.filled(mixes.recipes.size, Size(0))
  for flavor, need in store.needs {
    // The flavors so far have their nearest amounts, and the rest have none.
    invariant is_rounded(cartons, store, mixes, flavor)

    if mixes.recipes.find_where(recipe => recipe[flavor] > 0) is some(mix) {
      proof cartons_bring_one_flavor(cartons, store, mixes, mix, flavor)
      cartons[mix] += nearest_count(need, size)
    }
  }

  delivered = mixes.contents(cartons)
  proof rounding_is_best(cartons, delivered, store, mixes)
  Order { cartons, delivered }
}
