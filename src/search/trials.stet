// Tries out one set of mixes within a limit on work. Every stage of the search is built on these.

import ../demand { Store, Units }
import ../mixes { Mixes }
import ../plans { Plan, Score, work_per_branch }
import ../terms { Terms }
import ./drawing { pack }
import ./swapping { swap_units }

// A set has a fixed cost on top of its branches, which keeps small problems quick.
pub const work_per_set = 5000

// This takes a few seconds.
pub const usual_work = 150_000_000

// A larger chain's mixes are drafted on this many of its stores, which allows far more sets.
pub const sample_size = 300

// The search passes over a set that's unusually hard for any store.
pub fn evaluate(stores: [Store], mixes: Mixes, terms: Terms, edit work_left: Int) -> Plan? {
  claim if result is some(plan) {
    plan.is_for(stores) and plan.mixes == mixes and plan.terms == terms
  }

  work_left -= work_per_set
  plan = Plan.attempt(stores, mixes, terms, spare_work: 0) catch too_hard {
    work_left -= too_hard.branches * work_per_branch(mixes)
    return none
  }

  work_left -= plan.branches * work_per_branch(mixes)
  plan
}

// Takes turns at swapping units and solving the stores again, for as long as that helps.
pub fn settle(stores: [Store], take plan: Plan, edit work_left: Int) -> Plan {
  proved require plan.is_for(stores)
  claim result.is_for(stores) and result.has_packing_and_terms_of(old plan)

  while work_left > 0 {
    swapped = swap_units(plan, edit work_left)
    if swapped == plan.mixes { break }
    next = evaluate(stores, swapped, plan.terms, edit work_left) else break
    if not next.score.beats(plan.score) { break }
    plan = next
  }

  plan
}

// Drops repeated mixes and those that nobody orders, unless they're pinned, but always leaves one.
pub fn ordered_mixes(plan: Plan) -> Mixes {
  claim result.packing == plan.mixes.packing
  claim plan.terms.added_count(result.recipes) <= plan.terms.added_count(plan.mixes.recipes)

  var recipes = List<List<Units>>()
  for mix, recipe in plan.mixes.recipes {
    invariant plan.terms.added_count(recipes) <= plan.terms.added_count(plan.mixes.recipes[..mix])

    copies = max(plan.terms.pins_on(recipe), min(plan.cartons_of(mix), 1))
    if recipes.count(other => other == recipe) < copies { recipes.push(recipe) }
  }

  if recipes.is_empty() { recipes.push(plan.mixes.recipes[0]) }
  pack(plan.mixes.packing, recipes)
}

pub fn without_spare_mixes(stores: [Store], take plan: Plan, work: Int) -> Plan {
  proved require plan.is_for(stores)
  claim result.is_for(stores) and result.has_packing_and_terms_of(old plan)
  claim not (old plan).score.beats(result.score)

  loop {
    invariant plan.is_for(stores)
      and plan.has_packing_and_terms_of(old plan)
      and not (old plan).score.beats(plan.score)

    needed = ordered_mixes(plan)
    if needed == plan.mixes { return plan }
    fewer = Plan.attempt(stores, needed, plan.terms, work) catch _ { return plan }
    if fewer.score != Score { ..plan.score, retooling: fewer.score.retooling } {
      panic("a spare mix makes no order closer")
    }

    plan = fewer
  }
}

// Takes the rival mixes if they beat `plan`, and aren't too hard to solve.
pub fn challenge(stores: [Store], take plan: Plan, rival: Mixes, work: Int) -> Plan {
  proved require plan.is_for(stores)

  var next = Plan.attempt(stores, rival, plan.terms, work) catch _ { return plan }

  // A mix that nobody orders mustn't be charged against the rival.
  if next.score.retooling > 0 { next = without_spare_mixes(stores, next, work) }
  if next.score.beats(plan.score) { next } else { plan }
}
