// Makes the best set fit to advise: sorted, with no spare mix and no wasted place.

import ../demand { Store }
import ../plans { Plan }
import ./drawing { pack }
import ./trials { challenge, without_spare_mixes }

// Returns a better plan with a retired mix in an empty place, if there is one.
fn keep_another(stores: [Store], plan: Plan, work: Int) -> Plan? {
  proved require plan.is_for(stores)
  claim if result is some(better) {
    better.is_for(stores)
      and better.has_packing_and_terms_of(plan)
      and better.score.beats(plan.score)
  }

  claim if result is none { plan.wastes_no_place(stores, work) }

  (packing, recipes) = (plan.mixes.packing, plan.mixes.recipes)
  if recipes.size == packing.max_mixes { return none }

  for at, mix in plan.terms.current {
    invariant every tried in plan.terms.current[..at] {
      recipes.has(tried.recipe) or plan.stands_without(tried.recipe, stores, work)
    }

    if recipes.has(mix.recipe) { continue }
    next = challenge(stores, plan, pack(packing, copy recipes + [mix.recipe]), work)
    if next.score.beats(plan.score) { return next }
  }

  none
}

// Dropping a spare mix makes room to keep another, which may in turn leave one spare.
pub fn finish(stores: [Store], take plan: Plan, work: Int) -> Plan {
  proved require plan.is_for(stores)
  claim result.is_for(stores) and result.has_packing_and_terms_of(old plan)
  claim not (old plan).score.beats(result.score)
  claim result.terms.are_sorted(result.mixes.recipes)
  claim result.wastes_no_place(stores, work)

  loop {
    invariant plan.is_for(stores)
      and plan.has_packing_and_terms_of(old plan)
      and not (old plan).score.beats(plan.score)

    plan = without_spare_mixes(stores, plan, work)
    plan.sort_mixes()
    plan = keep_another(stores, plan, work) else return plan
  }
}
