// Proves that no order of unmixed cartons comes closer than rounding each flavor does.

part of rounding

// `units` is within each flavor's limits, and no further off than `rival`.
spec fn is_as_good(units: [Int], rival: [Int], store: Store) -> Bool {
  units.size == store.needs.size
    and store.misfit(units) <= store.misfit(rival)
    and every flavor, need in store.needs { not need.limits.are_broken_by(units[flavor]) }
}

spec fn is_packed(recipes: [List<Units>], flavor: Int) -> Bool {
  any recipe in recipes { (recipe.get(flavor) else 0) > 0 }
}

// The cartons bring the nearest amount of each packed flavor before `done`, and nothing else.
spec fn is_rounded(cartons: [Int], store: Store, mixes: Mixes, done: Int) -> Bool {
  size = mixes.packing.carton_size
  cartons.size == mixes.recipes.size and every flavor, need in store.needs {
    units_in(mixes.recipes, cartons, flavor)
      == if flavor < done and is_packed(mixes.recipes, flavor) {
        nearest_count(need, size) * size
      } else {
        0
      }
  }
}

proof fn count_is_nearest(need: Need, size: CartonSize, rival: Int) {
  spec units = nearest_count(need, size) * size

  require rival % size == 0 and not need.limits.are_broken_by(rival)

  claim not need.limits.are_broken_by(units)
  claim (units - need.wanted).abs() <= (rival - need.wanted).abs()
}

proof fn more_cartons_add(
  recipes: [List<Units>],
  cartons: [Int],
  mix: Int,
  more: Int,
  flavor: Int,
) {
  require 0 <= mix < cartons.size
  claim units_in(recipes, cartons.with_item_at(mix, cartons[mix] + more), flavor)
    == units_in(recipes, cartons, flavor)
      + if mix < recipes.size { more * (recipes[mix].get(flavor) else 0) } else { 0 }

  if recipes.size > 0 {
    more_cartons_add(recipes[..recipes.size - 1], cartons, mix, more, flavor)
  }
}

proof fn carton_has_one_flavor(recipe: [Units], size: CartonSize, flavor: Int, other: Int) {
  require recipe.sum() == size and recipe.has(size)
  require 0 <= flavor < recipe.size and 0 <= other < recipe.size and recipe[flavor] > 0
  claim recipe[other] == if other == flavor { size } else { 0 }
}

proof fn cartons_bring_one_flavor(
  cartons: [Int],
  store: Store,
  mixes: Mixes,
  mix: Int,
  flavor: Int,
) {
  spec size = mixes.packing.carton_size

  require mixes.are_unmixed() and store.needs.size == mixes.packing.flavor_count
  require 0 <= mix < mixes.recipes.size and 0 <= flavor < store.needs.size
  require is_rounded(cartons, store, mixes, flavor) and mixes.recipes[mix][flavor] > 0

  claim is_rounded(
    cartons.with_item_at(mix, cartons[mix] + nearest_count(store.needs[flavor], size)),
    store,
    mixes,
    flavor + 1,
  )

  more = nearest_count(store.needs[flavor], size)
  prove every other in 0..store.needs.size {
    units_in(mixes.recipes, cartons.with_item_at(mix, cartons[mix] + more), other)
      == units_in(mixes.recipes, cartons, other) + if other == flavor { more * size } else { 0 }
  } by {
    more_cartons_add(mixes.recipes, cartons, mix, more, other)
    carton_has_one_flavor(mixes.recipes[mix], size, flavor, other)
  }
}

proof fn rounding_is_best(cartons: [Size], units: [Int], store: Store, mixes: Mixes) {
  require mixes.are_unmixed() and store.needs.size == mixes.packing.flavor_count
  require is_rounded(cartons, store, mixes, store.needs.size) and mixes.are_contents(cartons, units)
  claim every rival: Cartons {
    if can_serve(rival.counts, store, mixes) {
      is_as_good(units, mixes.units_for(rival.counts), store)
    }
  } by {
    prove every flavor, need in store.needs {
      not need.limits.are_broken_by(units[flavor])
        and (units[flavor] - need.wanted).abs()
          <= (units_in(mixes.recipes, rival.counts, flavor) - need.wanted).abs()
    } by {
      size = mixes.packing.carton_size
      if is_packed(mixes.recipes, flavor) {
        prove every recipe in mixes.recipes {
          if recipe[flavor] > 0 { recipe[flavor] == size }
        } by {
          carton_has_one_flavor(recipe, size, flavor, flavor)
        }

        orders_keep_step(size, mixes.recipes, rival.counts, flavor)
        count_is_nearest(need, size, units_in(mixes.recipes, rival.counts, flavor))
      } else {
        orders_keep_step(0, mixes.recipes, rival.counts, flavor)
      }
    }
  }
}
