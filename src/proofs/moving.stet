// Proves that orders hold the same units when two neighboring mixes change places.

part of plans

proof fn moving_keeps_units(
  recipes: [List<Units>],
  cartons: [Int],
  mix: Int,
  flavor: Int,
  count: Int,
) {
  require 0 < mix < recipes.size and cartons.size == recipes.size
  require 0 <= count <= recipes.size and count != mix
  claim units_in(moved_up(recipes, mix)[..count], moved_up(cartons, mix), flavor)
    == units_in(recipes[..count], cartons, flavor)
  decreases count

  if count == mix + 1 {
    moving_keeps_units(recipes, cartons, mix, flavor, mix - 1)
  } else if count > 0 {
    moving_keeps_units(recipes, cartons, mix, flavor, count - 1)
  }
}

spec fn is_move(before: Mixes, after: Mixes, mix: Int) -> Bool {
  0 < mix < before.recipes.size
    and after.packing == before.packing
    and after.recipes == moved_up(before.recipes, mix)
}

proof fn moving_keeps_contents(before: Mixes, after: Mixes, mix: Int, cartons: [Int]) {
  require is_move(before, after, mix) and cartons.size == before.recipes.size
  claim after.units_for(moved_up(cartons, mix)) == before.units_for(cartons)

  prove every flavor in 0..before.packing.flavor_count {
    units_in(after.recipes, moved_up(cartons, mix), flavor)
      == units_in(before.recipes, cartons, flavor)
  } by {
    moving_keeps_units(before.recipes, cartons, mix, flavor, cartons.size)
  }
}

proof fn moving_keeps_closest(before: Mixes, after: Mixes, mix: Int, outcome: Outcome) {
  require is_move(before, after, mix) and is_closest(outcome.order, outcome.store, before)
  claim is_closest(outcome.order, outcome.store, after)

  prove every rival: Cartons {
    if can_serve(rival.counts, outcome.store, after) {
      outcome.order is some(sent)
        and outcome.store.misfit(sent.delivered)
          <= outcome.store.misfit(after.units_for(rival.counts))
    }
  } by {
    moving_keeps_contents(after, before, mix, rival.counts)
  }
}

spec fn is_moved(before: Outcome, after: Outcome, mix: Int) -> Bool {
  order = before.order else return after == before
  after.store == before.store
    and after.order is some(moved)
    and moved.delivered == order.delivered
    and moved.cartons == moved_up(order.cartons, mix)
}

proof fn moving_keeps_outcome(before: Mixes, after: Mixes, mix: Int, was: Outcome, now: Outcome) {
  require is_move(before, after, mix) and is_moved(was, now, mix)
  require is_closest(was.order, was.store, before)
  require if was.order is some(order) { is_fit_to_send(order, was.store, before) }
  claim is_closest(now.order, now.store, after)
  claim if now.order is some(order) { is_fit_to_send(order, now.store, after) }

  moving_keeps_closest(before, after, mix, was)
  if was.order is some(order) { moving_keeps_contents(before, after, mix, order.cartons) }
}

proof fn moving_keeps_plan(before: Plan, mixes: Mixes, outcomes: [Outcome], mix: Int) {
  require is_move(before.mixes, mixes, mix) and outcomes.size == before.outcomes.size
  require every at, outcome in outcomes { is_moved(before.outcomes[at], outcome, mix) }
  claim every at, outcome in outcomes {
    is_closest(outcome.order, outcome.store, mixes)
      and if outcome.order is some(order) { is_fit_to_send(order, outcome.store, mixes) }
  } by {
    moving_keeps_outcome(before.mixes, mixes, mix, before.outcomes[at], outcome)
  }

  claim before.score.unserved == outcomes.count(outcome => outcome.order is none)
  claim before.score.units_off == outcomes.sum(outcome => outcome.misfit())
}
