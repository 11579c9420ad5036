// Improves mixes by swapping units between flavors, while each store's cartons stay as they are.
// A swap then only affects two flavors, so judging one is far cheaper than solving the stores
// again.

import ../demand { Need, Store, Units }
import ../mixes { Mixes, Swap }
import ../plans { Plan, solve_each, work_per_branch }
import ../serving { Order }
import ../terms { Terms }
import ./reach { Reach }

// How many units off it's worth to bring a flavor one unit nearer to its limits.
const limit_weight = 20

fn strain(need: Need, units: Int) -> Int {
  overflow = if need.limits.shelf is some(shelf) { max(units - shelf, 0) } else { 0 }
  (units - need.wanted).abs() + limit_weight * (overflow + max(need.limits.minimum - units, 0))
}

type HeldOrder { needs: List<Need>, order: Order }

// An unserved store is given the order that it would get without its flavors' limits, so that it
// pulls the mixes toward serving it.
fn hold_orders(plan: Plan, edit work_left: Int) -> List<HeldOrder> {
  mixes = plan.mixes
  reach = Reach.of_swaps(mixes)
  var held = List<HeldOrder>(), stand_ins = List<Store>(), unmet = List<List<Need>>()
  for outcome in plan.outcomes {
    if outcome.order is some(order) {
      held.push(HeldOrder { needs: outcome.store.needs, order })
    } else if reach.might_serve(outcome.store) {
      stand_ins.push(reach.stand_in(outcome.store))
      unmet.push(outcome.store.needs)
    }
  }

  // These orders only guide the swaps, so they aren't worth a long search.
  var branches = 0
  for at, solution in solve_each(stand_ins, mixes, max_branches: 1000, edit branches) {
    if solution?.order is some(order) { held.push(HeldOrder { needs: unmet[at], order }) }
  }

  work_left -= branches * work_per_branch(mixes)
  held
}

// Returns how each flavor's strain would change if the mix held `units` more of it.
fn changes_in_strain(held: [HeldOrder], mix: Size, units: Int, flavor_count: Size) -> List<Int> {
  var changes = List.filled(flavor_count, 0)
  for store in held {
    for flavor, need in store.needs {
      before = store.order.delivered[flavor]
      changes[flavor] += strain(need, before + units * store.order.cartons[mix])
        - strain(need, before)
    }
  }

  changes
}

// Returns the swap that saves most, if that's more than its price.
fn best_swap(held: [HeldOrder], mixes: Mixes, mix: Size, units: Units, price: Int) -> Swap? {
  adding = changes_in_strain(held, mix, units, mixes.packing.flavor_count)
  removing = changes_in_strain(held, mix, -units, mixes.packing.flavor_count)
  var best: Swap? = none, lowest = -price
  for from, available in mixes.recipes[mix] {
    for to, added in adding {
      if from != to and units <= available and removing[from] + added < lowest {
        lowest = removing[from] + added
        best = Swap { mix, from, to, units }
      }
    }
  }

  best
}

// Makes the best swap of this many units in each mix that may change, and says whether there was
// any.
fn swap_in_each_mix(edit mixes: Mixes, edit held: [HeldOrder], terms: Terms, units: Units) -> Bool {
  claim mixes.packing == old mixes.packing

  var has_swapped = false
  for mix in 0..mixes.recipes.size {
    // Swapping whole sleeves would make this into an added mix that still splits some.
    if mixes.packing.splits_sleeves(mixes.recipes[mix]) { continue }

    price = terms.price_of_change(mixes.recipes, mix) else continue
    change = best_swap(held, mixes, mix, units, price) else continue
    mixes.apply(change)
    has_swapped = true
    for edit store in held {
      store.order.delivered[change.from] -= units * store.order.cartons[mix]
      store.order.delivered[change.to] += units * store.order.cartons[mix]
    }
  }

  has_swapped
}

// Swaps whole sleeves for as long as that helps, many at first so that large cartons are quick.
pub fn swap_units(plan: Plan, edit work_left: Int) -> Mixes {
  claim result.packing == plan.mixes.packing

  var mixes = plan.mixes, held = hold_orders(plan, edit work_left)
  sleeve = mixes.packing.sleeve
  var sleeves = mixes.packing.carton_size.ceil_div(8 * sleeve)
  while sleeves > 0 {
    if not swap_in_each_mix(edit mixes, edit held, plan.terms, sleeves * sleeve) { sleeves /= 2 }
  }

  mixes
}
