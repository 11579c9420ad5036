// Lists and tries every set of mixes that's allowed, where sleeves leave few enough.

import ../demand { Store, Units }
import ../mixes { Packing }
import ../plans { Plan, work_per_branch }
import ../terms { Terms }
import ./drawing { pack }
import ./trials { evaluate, sample_size, usual_work, work_per_set }

// Returns every full carton of whole sleeves, or none if there are more than `most`.
fn every_recipe(packing: Packing, most: Int) -> List<List<Units>>? {
  var recipes: List<List<Units>> = [[]]
  for flavor in 0..packing.flavor_count {
    var longer = List<List<Units>>()
    for start in recipes {
      room = packing.sleeves_per_carton() - start.sum(units => Int(units)) / packing.sleeve
      least = if flavor == packing.flavor_count - 1 { room } else { 0 }
      for sleeves in least..=room {
        if longer.size >= most { return none }
        longer.push(start + [Units(sleeves * packing.sleeve)])
      }
    }

    recipes = longer
  }

  recipes
}

// Returns every set that the packer and the terms allow, or none if there are more than `most`.
fn every_set(packing: Packing, terms: Terms, most: Int) -> List<List<List<Units>>>? {
  pinned = terms.pinned()
  sleeved = try every_recipe(packing, most)
  choices = Set.of(terms.recipes() + sleeved).keys().filter(recipe => not pinned.has(recipe))

  // A set only grows by choices that come after its last one, so that it's listed once.
  var sets = List<List<List<Units>>>(), growing: List<(List<List<Units>>, Int)> = [(pinned, 0)]
  while growing.pop() is some((recipes, first_choice)) {
    if not recipes.is_empty() { sets.push(recipes) }
    if sets.size + growing.size > most { return none }
    if recipes.size == packing.max_mixes { continue }

    for at in first_choice..choices.size {
      larger = recipes + [choices[at]]

      // Current mixes come first, so each later choice would be a change too many as well.
      if not terms.allow(larger) { break }
      growing.push((larger, at + 1))
    }
  }

  sets
}

// In whole sleeves, the best set may have no good one near it to lead the search there. But there
// are far fewer sets, so this tries them all if that takes about as long as a usual search.
pub fn try_every_set(stores: [Store], take plan: Plan, work: Int) -> Plan {
  proved require plan.is_for(stores)
  claim result.is_for(stores) and result.has_packing_and_terms_of(old plan)

  (packing, terms) = (plan.mixes.packing, plan.terms)
  if packing.sleeve == 1 or stores.size > sample_size or plan.is_unbeatable() { return plan }

  work_for_each = work_per_set + plan.branches * work_per_branch(plan.mixes)
  sets = every_set(packing, terms, min(work, usual_work) / work_for_each) else return plan

  // Other sets may be harder than the one that the estimate came from.
  var work_left = 2 * work
  for recipes in sets {
    invariant plan.is_for(stores) and plan.has_packing_and_terms_of(old plan)

    if work_left <= 0 { break }
    next = evaluate(stores, pack(packing, recipes), terms, edit work_left) else continue
    if next.score.beats(plan.score) { plan = next }
  }

  plan
}
