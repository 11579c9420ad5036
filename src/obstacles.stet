// Finds the plain reason, if there is one, why no order can serve a store.

import ./demand { Store, total_is_in_range }
import ./mixes { Cartons, Mixes, is_step, orders_fill_cartons, orders_keep_step }
import ./serving { can_serve }

pub type Obstacle =
  | too_few_shelves(least: Int, most: Int)
  | no_whole_cartons(least: Int, most: Int)
  | missing_flavor(flavor: Size, minimum: Int)
  | flavor_step(flavor: Size, minimum: Int, shelf: Int, step: Int)

spec fn has_no_multiple(low: Int, high: Int, step: Int) -> Bool {
  step > 0 and high - high % step < low
}

// This is what the report's sentence for each obstacle says.
spec fn Obstacle.is_true_of(self, store: Store, mixes: Mixes) -> Bool {
  match self {
    :too_few_shelves(least, most) => store.takes(least, most) and least > most
    :no_whole_cartons(least, most) => store.takes(least, most)
      and 0 <= least <= most
      and has_no_multiple(least, most, mixes.packing.carton_size)
    :missing_flavor(flavor, minimum) => store.needs.get(flavor) is some(need)
      and minimum == need.limits.minimum
      and minimum > 0
      and every recipe in mixes.recipes { (recipe.get(flavor) else 0) == 0 }
    :flavor_step(flavor, minimum, shelf, step) => store.needs.get(flavor) is some(need)
      and minimum == need.limits.minimum
      and need.limits.shelf is some(limit)
      and shelf == limit
      and is_step(step, mixes.recipes, flavor)
      and has_no_multiple(minimum, shelf, step)
  }
}

pub fn find_obstacle(store: Store, mixes: Mixes) -> Obstacle? {
  claim if result is some(obstacle) { obstacle.is_true_of(store, mixes) }

  room = store.room()
  if room.most is some(most) and not room.fits_cartons_of(mixes.packing.carton_size) {
    if room.least > most { return :too_few_shelves(room.least, most) }
    return :no_whole_cartons(room.least, most)
  }

  for flavor, need in store.needs {
    (step, minimum) = (mixes.step_of(flavor), Int(need.limits.minimum))
    if step == 0 and minimum > 0 { return :missing_flavor(flavor, minimum) }
    if step > 0 and need.limits.shelf is some(shelf) and minimum.round_up(step) > shelf {
      return :flavor_step(flavor, minimum, shelf, step)
    }
  }

  none
}

// An obstacle is never beside the point: on its own, it rules out every order.
pub proof fn obstacle_is_decisive(obstacle: Obstacle, store: Store, mixes: Mixes, order: Cartons) {
  require obstacle.is_true_of(store, mixes)
  claim not can_serve(order.counts, store, mixes)

  if can_serve(order.counts, store, mixes) {
    match obstacle {
      :too_few_shelves(least, most) | :no_whole_cartons(least, most) => {
        total_is_in_range(store, least, most, mixes.units_for(order.counts))
        orders_fill_cartons(mixes, order.counts)
      }
      :missing_flavor(flavor, _) => orders_keep_step(0, mixes.recipes, order.counts, flavor)
      :flavor_step(flavor, _, _, step) =>
        orders_keep_step(step, mixes.recipes, order.counts, flavor)
    }
  }
}
