// Searches for good mixes. It shakes a set, lets swaps settle it, keeps it unless it got worse, and
// starts afresh when that stops helping. The same seed always gives the same design.

import random
import ./demand { Store, Units }
import ./mixes { Mixes, Packing, Swap }
import ./plans { Plan }
import ./swapping { swap_units }

// The search starts afresh after this many shakes in a row that don't help.
const patience = 60

// Returns a carton in the proportions that some store wants.
fn sample_recipe(stores: [Store], packing: Packing, edit rng: random.Rng) -> List<Units> {
  var shares =
    stores[rng.below(stores.size)].needs.map(need => Int(max(need.wanted, need.limits.minimum)))
  if shares.sum() == 0 { shares[rng.below(shares.size)] = 1 }

  // Each flavor's remainder is carried to the next, so the rounding loses no unit.
  total = shares.sum()
  var recipe = List<Units>(), carry = rng.below(total)
  for share in shares {
    due = share * packing.carton_size + carry
    recipe.push(due / total)
    carry = due % total
  }

  recipe
}

fn pack(packing: Packing, take recipes: List<List<Units>>) -> Mixes {
  Mixes.of(packing, recipes) else panic("the search only makes sets that the packer allows")
}

fn fresh_mixes(stores: [Store], packing: Packing, edit rng: random.Rng) -> Mixes {
  // Further mixes make every store slower to solve, so it's left to `shake` to add them.
  count = min(packing.max_mixes, packing.flavor_count)
  pack(packing, List.filled_by(count, _ => sample_recipe(stores, packing, edit rng)))
}

// Drops repeated mixes and those that nobody orders, but always leaves one.
fn ordered_mixes(plan: Plan) -> Mixes {
  var recipes = List<List<Units>>()
  for mix, recipe in plan.mixes.recipes {
    if plan.cartons_of(mix) > 0 { recipes.push_unique(recipe) }
  }

  if recipes.is_empty() { recipes.push(plan.mixes.recipes[0]) }
  pack(plan.mixes.packing, recipes)
}

// Makes a few swaps at random, or brings in a new mix.
fn shake(take mixes: Mixes, stores: [Store], edit rng: random.Rng) -> Mixes {
  claim result.packing == old mixes.packing

  packing = mixes.packing
  if rng.chance(0.2) {
    var recipes = copy mixes.recipes
    if recipes.size == packing.max_mixes { _ = recipes.remove(rng.below(recipes.size)) }
    recipes.push(sample_recipe(stores, packing, edit rng))
    return pack(packing, recipes)
  }

  for _ in 0..rng.between(1, 3) {
    mix = rng.below(mixes.recipes.size)
    from =
      rng.weighted(mixes.recipes[mix].map(units => F64(units))) else panic("no carton is empty")
    units = rng.between(1, rng.between(1, mixes.recipes[mix][from]))
    mixes.apply(Swap { mix, from, to: rng.below(packing.flavor_count), units })
  }

  mixes
}

// Takes turns at solving the stores and swapping units, for as long as that helps.
fn settle(stores: [Store], take mixes: Mixes, edit tries_left: Int) -> Plan {
  claim result.is_for(stores) and result.mixes.packing == mixes.packing

  var plan = Plan.of(stores, mixes)
  tries_left -= 1
  while tries_left > 0 {
    swapped = swap_units(plan)
    if swapped == plan.mixes { break }
    next = Plan.of(stores, swapped)
    tries_left -= 1
    if not next.score.beats(plan.score) { break }
    plan = next
  }

  plan
}

fn without_spare_mixes(stores: [Store], take plan: Plan) -> Plan {
  proved require plan.is_for(stores)
  claim result.is_for(stores) and result.mixes.packing == old plan.mixes.packing

  loop {
    needed = ordered_mixes(plan)
    if needed == plan.mixes { return plan }
    plan = Plan.of(stores, needed)
  }
}

pub type Tries = Int where it >= 1

// A try solves every store for one set of mixes.
pub data Effort { tries: Tries, seed: Int }

// Larger problems get fewer tries, so that a run still takes seconds.
pub fn usual_tries(store_count: Size, packing: Packing) -> Tries {
  require store_count > 0 and packing.flavor_count > 0

  affordable =
    60_000_000 / store_count / packing.flavor_count / packing.max_mixes / packing.max_mixes
  affordable.clamp(100, 20_000)
}

pub fn design(stores: [Store], packing: Packing, current: Mixes?, effort: Effort) -> Plan {
  require not stores.is_empty()
  require if current is some(today) { today.packing == packing }
  claim result.is_for(stores) and result.mixes.packing == packing

  var rng = random.new(effort.seed), tries_left = Int(effort.tries), setbacks = 0
  var latest = settle(stores, current else fresh_mixes(stores, packing, edit rng), edit tries_left)
  var best = latest
  while tries_left > 0 and (best.score.unserved > 0 or best.score.units_off > 0) {
    invariant latest.is_for(stores) and latest.mixes.packing == packing
    invariant best.is_for(stores) and best.mixes.packing == packing

    if setbacks == patience {
      latest = settle(stores, fresh_mixes(stores, packing, edit rng), edit tries_left)
      setbacks = 0
    } else {
      next = settle(stores, shake(ordered_mixes(latest), stores, edit rng), edit tries_left)
      setbacks = if next.score.beats(latest.score) { 0 } else { setbacks + 1 }
      if not latest.score.beats(next.score) { latest = next }
    }

    if latest.score.beats(best.score) { best = latest }
  }

  without_spare_mixes(stores, best)
}
