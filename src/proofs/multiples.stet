// Proves that whatever divides every recipe divides every order.

part of mixes

pub proof fn multiples_add(a: Int, times: Int, b: Int, step: Int) {
  require is_multiple(a, step) and is_multiple(b, step)
  claim is_multiple(a + times * b, step)
}

pub proof fn orders_keep_step(step: Int, recipes: [List<Units>], cartons: [Int], flavor: Int) {
  require is_step(step, recipes, flavor)
  claim is_multiple(units_in(recipes, cartons, flavor), step)

  if recipes.last() is some(recipe) {
    earlier = recipes[..recipes.size - 1]
    orders_keep_step(step, earlier, cartons, flavor)
  }
}

// Every order totals a whole number of cartons.
pub proof fn orders_fill_cartons(mixes: Mixes, cartons: [Int]) {
  require cartons.size == mixes.recipes.size
  claim mixes.units_for(cartons).sum() == cartons.sum() * mixes.packing.carton_size

  cartons_add_up(mixes, cartons, cartons.size)
}

proof fn cartons_add_up(mixes: Mixes, cartons: [Int], count: Int) {
  require 0 <= count <= cartons.size and cartons.size == mixes.recipes.size
  claim range_list(0, mixes.packing.flavor_count)
      .sum(flavor => units_in(mixes.recipes[..count], cartons, flavor))
    == cartons[..count].sum() * mixes.packing.carton_size

  if count > 0 {
    cartons_add_up(mixes, cartons, count - 1)
    flavors_add_up(mixes.recipes[..count], cartons, mixes.packing.flavor_count)
  }
}

proof fn flavors_add_up(recipes: [List<Units>], cartons: [Int], flavors: Int) {
  require 0 < recipes.size <= cartons.size and 0 <= flavors <= recipes[recipes.size - 1].size
  claim range_list(0, flavors).sum(flavor => units_in(recipes, cartons, flavor))
    == range_list(0, flavors).sum(flavor => units_in(recipes[..recipes.size - 1], cartons, flavor))
      + cartons[recipes.size - 1] * recipes[recipes.size - 1][..flavors].sum()

  if flavors > 0 { flavors_add_up(recipes, cartons, flavors - 1) }
}
