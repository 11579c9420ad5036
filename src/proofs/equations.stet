// Proves that a store's equations admit every order that could be its closest, at its true cost.

part of orders

spec fn is_plenty(most: Int, store: Store) -> Bool {
  most >= store.total.minimum
    and every need in store.needs { most >= need.wanted and most >= need.limits.minimum }
}

spec fn is_capped(counts: [Int], mixes: Mixes, most: Int) -> Bool {
  counts.size == mixes.recipes.size and every count in counts { 0 <= count <= most }
}

// No multiple of `step` that's within the limits, and at most `most`, is outside `low..=high`.
spec fn spans(low: Int, high: Int, limits: Limits, step: Int, most: Int) -> Bool {
  step > 0
    and low % step == 0
    and high % step == 0
    and low - step < limits.minimum
    and (high + step > most or (limits.shelf is some(shelf) and high + step > shelf))
}

spec fn measures_cartons(measure: Measure, total: Limits, mixes: Mixes, most: Int) -> Bool {
  measure.price == 0 and measure.step == 1 and every rival: Cartons {
    if is_capped(rival.counts, mixes, most)
        and not total.are_broken_by(mixes.units_for(rival.counts).sum()) {
      measure.low <= rival.counts.sum() <= measure.high
    }
  }
}

spec fn measures_flavor(
  measure: Measure,
  need: Need,
  flavor: Int,
  mixes: Mixes,
  most: Int,
) -> Bool {
  measure.price == 1 and measure.target == need.wanted and every rival: Cartons {
    if is_capped(rival.counts, mixes, most)
        and not need.limits.are_broken_by(units_in(mixes.recipes, rival.counts, flavor)) {
      allows(measure, units_in(mixes.recipes, rival.counts, flavor))
    }
  }
}

spec fn Equations.describe(self, store: Store, mixes: Mixes, most: Int) -> Bool {
  mix_count = mixes.recipes.size
  @measures.size == mix_count + 1 + store.needs.size
    and store.needs.size == mixes.packing.flavor_count
    and @per_carton.size == @measures.size
    and @mix_count() == mix_count
    and @is_well_formed()
    and measures_cartons(@measures[mix_count], store.total, mixes, most)
    and every mix in 0..mix_count {
      @measures[mix].low == 0
        and @measures[mix].price == 0
        and @measures[mix].step == 1
        and @measures[mix].high == most
        and @amount(mix_count, mix) == 1
    }
    and every flavor, need in store.needs {
      measures_flavor(@measures[mix_count + 1 + flavor], need, flavor, mixes, most)
        and every mix, recipe in mixes.recipes {
          @amount(mix_count + 1 + flavor, mix) == recipe[flavor]
        }
    }
}

proof fn cartons_are_spanned(
  low: Int,
  high: Int,
  total: Limits,
  mixes: Mixes,
  most: Int,
  counts: [Int],
) {
  spec size = mixes.packing.carton_size

  require spans(low, high, total, size, most * mixes.recipes.size * size)
  require is_capped(counts, mixes, most) and not total.are_broken_by(mixes.units_for(counts).sum())

  claim low / size <= counts.sum() <= high / size

  orders_fill_cartons(mixes, counts)
  sum_bounds(counts, count => count, 0, most)
}

proof fn flavor_is_spanned(
  low: Int,
  high: Int,
  limits: Limits,
  step: Int,
  flavor: Int,
  mixes: Mixes,
  most: Int,
  counts: [Int],
) {
  spec most_units = most * mixes.recipes.sum(recipe => recipe.get(flavor) else 0)

  require spans(low, high, limits, step, most_units) and is_step(step, mixes.recipes, flavor)
  require is_capped(counts, mixes, most)
  require not limits.are_broken_by(units_in(mixes.recipes, counts, flavor))

  claim low <= units_in(mixes.recipes, counts, flavor) <= high
  claim units_in(mixes.recipes, counts, flavor) % step == 0

  orders_keep_step(step, mixes.recipes, counts, flavor)
  units_are_capped(mixes.recipes, counts, flavor, most)
}

proof fn units_are_capped(recipes: [List<Units>], counts: [Int], flavor: Int, most: Int) {
  require recipes.size <= counts.size and every count in counts { count <= most }
  claim units_in(recipes, counts, flavor) <= most * recipes.sum(recipe => recipe.get(flavor) else 0)

  if recipes.size > 0 {
    units_are_capped(recipes[..recipes.size - 1], counts, flavor, most)
  }
}

proof fn equations_admit(
  equations: Equations,
  store: Store,
  mixes: Mixes,
  most: Int,
  rival: Cartons,
) {
  require equations.describe(store, mixes, most)
  require can_serve(rival.counts, store, mixes) and is_capped(rival.counts, mixes, most)
  claim equations.admits(equations.measures, rival.counts)
  claim equations.cost_of(equations.measures, rival.counts, equations.measures.size)
    == store.misfit(mixes.units_for(rival.counts))

  mix_count = mixes.recipes.size
  prove every at, measure in equations.measures {
    allows(measure, equations.value_of(at, rival.counts, mix_count))
  } by {
    if at < mix_count {
      count_is_measured(equations, at, rival.counts, mix_count)
    } else if at == mix_count {
      cartons_are_measured(equations, at, rival.counts, mix_count)
    } else {
      flavor = at - mix_count - 1
      flavor_is_measured(equations, at, flavor, mixes.recipes, rival.counts)
    }
  }

  cost_is_misfit(equations, store, mixes, most, rival.counts, equations.measures.size)
}

proof fn cartons_are_measured(equations: Equations, at: Int, counts: [Int], mixes: Int) {
  require 0 <= mixes <= counts.size and every mix in 0..mixes { equations.amount(at, mix) == 1 }
  claim equations.value_of(at, counts, mixes) == counts[..mixes].sum()

  if mixes > 0 { cartons_are_measured(equations, at, counts, mixes - 1) }
}

proof fn flavor_is_measured(
  equations: Equations,
  at: Int,
  flavor: Int,
  recipes: [List<Units>],
  counts: [Int],
) {
  require every mix, recipe in recipes { equations.amount(at, mix) == (recipe.get(flavor) else 0) }
  claim equations.value_of(at, counts, recipes.size) == units_in(recipes, counts, flavor)

  if recipes.size > 0 {
    flavor_is_measured(equations, at, flavor, recipes[..recipes.size - 1], counts)
  }
}

proof fn cost_is_misfit(
  equations: Equations,
  store: Store,
  mixes: Mixes,
  most: Int,
  counts: [Int],
  terms: Int,
) {
  require equations.describe(store, mixes, most) and 0 <= terms <= equations.measures.size
  claim equations.cost_of(equations.measures, counts, terms)
    == range_list(0, terms - mixes.recipes.size - 1).sum(flavor => {
      (
        (mixes.units_for(counts).get(flavor) else 0) - (store.needs.get(flavor)?.wanted else 0)
      ).abs()
    })

  if terms > 0 {
    cost_is_misfit(equations, store, mixes, most, counts, terms - 1)
  }

  flavor = terms - mixes.recipes.size - 2
  if flavor >= 0 {
    prove measures_flavor(equations.measures[terms - 1], store.needs[flavor], flavor, mixes, most)
    flavor_is_measured(equations, terms - 1, flavor, mixes.recipes, counts)
  }
}
