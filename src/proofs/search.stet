// Proves that branch and bound overlooks no contender.

part of orders

// A branch has the equations' targets and prices, and limits of its own.
spec fn Equations.is_in(self, branch: [Measure], counts: [Int]) -> Bool {
  @admits(branch, counts) and branch.size == @measures.size and every at, measure in branch {
    measure.target == @measures[at].target and measure.price == @measures[at].price
  }
}

spec fn Equations.is_pending(self, stack: [Relaxation], counts: [Int]) -> Bool {
  any branch in stack { @is_in(branch.measures(), counts) }
}

spec fn is_single(branch: [Measure], mix_count: Int) -> Bool {
  mix_count <= branch.size and every mix in 0..mix_count { branch[mix].low == branch[mix].high }
}

spec fn is_misfit_of(best: Order?, off: Int?, store: Store) -> Bool {
  if best is some(order) {
    off is some(units) and units == store.misfit(order.delivered)
  } else {
    off is none
  }
}

proof fn counts_are_measured(equations: Equations, counts: [Int]) {
  require equations.is_well_formed()
  claim every mix in 0..equations.mix_count() {
    equations.value_of(mix, counts, equations.mix_count()) == item(counts, mix)
  }
}

proof fn contenders_are_admitted(equations: Equations, store: Store, mixes: Mixes, most: Int) {
  require equations.describe(store, mixes, most)
  claim every rival: Cartons {
    if is_contender(rival.counts, store, mixes, most) {
      equations.is_in(equations.measures, rival.counts)
    }
  } by {
    equations_admit(equations, store, mixes, most, rival)
  }
}

proof fn branch_keeps_costs(
  equations: Equations,
  branch: [Measure],
  store: Store,
  mixes: Mixes,
  most: Int,
) {
  require equations.describe(store, mixes, most)
  claim every rival: Cartons {
    if is_contender(rival.counts, store, mixes, most) and equations.is_in(branch, rival.counts) {
      equations.cost_of(branch, rival.counts, equations.per_carton.size)
        == store.misfit(mixes.units_for(rival.counts))
    }
  } by {
    equations_admit(equations, store, mixes, most, rival)
  }
}

proof fn halves_hold_all(whole: [Measure], fewer: [Measure], more: [Measure], at: Size, cut: Int) {
  require at < whole.size and cut % whole[at].step == 0
  require fewer == whole.with_item_at(at, Measure { ..whole[at], high: cut })
  require more == whole.with_item_at(at, Measure { ..whole[at], low: cut + whole[at].step })
  claim every equations: Equations {
    every rival: Cartons {
      if equations.is_in(whole, rival.counts) {
        equations.is_in(fewer, rival.counts) or equations.is_in(more, rival.counts)
      }
    }
  }
}

proof fn branch_has_one_order(
  equations: Equations,
  branch: [Measure],
  cartons: [Size],
  delivered: [Int],
  mixes: Mixes,
) {
  require equations.is_well_formed() and equations.mix_count() == mixes.recipes.size
  require is_single(branch, mixes.recipes.size) and mixes.are_contents(cartons, delivered)
  require every mix, count in cartons { count == branch[mix].low }
  claim every rival: Cartons {
    if rival.counts.size == cartons.size and equations.is_in(branch, rival.counts) {
      mixes.units_for(rival.counts) == delivered
    }
  } by {
    counts_are_measured(equations, rival.counts)
    prove rival.counts == cartons
  }
}

proof fn search_is_complete(best: Order?, off: Int?, store: Store, mixes: Mixes, most: Int) {
  require is_plenty(most, store) and is_misfit_of(best, off, store)
  require contenders_are_matched(off, store, mixes, most)
  claim is_closest(best, store, mixes)

  prove every rival: Cartons {
    if can_serve(rival.counts, store, mixes) { is_matched(rival.counts, off, store, mixes) }
  } by {
    contenders_suffice(off, store, mixes, most, rival.counts)
  }
}
