// Draws recipes and sets at random, for the search to try.

import random
import ../demand { Store, Units }
import ../mixes { Mixes, Packing, Swap }

pub fn pack(packing: Packing, take recipes: List<List<Units>>) -> Mixes {
  Mixes.of(packing, recipes) else panic("the search only makes sets that the packer allows")
}

// Returns a carton of whole sleeves in these proportions, without any flavor whose share is
// negative.
pub fn recipe_like(proportions: [Int], packing: Packing, edit rng: random.Rng) -> List<Units> {
  var shares = proportions.map(share => max(share, 0))
  if shares.sum() == 0 { shares[rng.below(shares.size)] = 1 }

  // Each flavor's remainder is carried to the next, so the rounding loses no sleeve.
  total = shares.sum()
  var recipe = List<Units>(), carry = rng.below(total)
  for share in shares {
    due = share * packing.sleeves_per_carton() + carry
    recipe.push(due / total * packing.sleeve)
    carry = due % total
  }

  recipe
}

// Two stores whose demands differ by about one carton suggest what's in that carton.
fn sample_difference(stores: [Store], packing: Packing, edit rng: random.Rng) -> List<Int> {
  differences = List.filled_by(rng.between(1, 64), _ => {
    more = stores[rng.below(stores.size)].wanted()
    less = stores[rng.below(stores.size)].wanted()
    List.filled_by(more.size, flavor => more[flavor] - less[flavor])
  })

  nearest = differences.find_min_by(difference => {
    (difference.sum() - packing.carton_size).abs() + difference.sum(units => max(-units, 0))
  })

  differences[nearest else panic("at least one pair was drawn")]
}

// Good mixes are more lopsided than the demands that are blended from them. So a new one may also
// follow what one store wants beyond another, or hold a single flavor.
pub fn sample_recipe(stores: [Store], packing: Packing, edit rng: random.Rng) -> List<Units> {
  needs = stores[rng.below(stores.size)].needs
  only = rng.below(needs.size)
  proportions = match rng.below(4) {
    0 => needs.map(need => Int(max(need.wanted, need.limits.minimum)))
    1 => List.filled_by(needs.size, flavor => if flavor == only { 1 } else { 0 })
    else => sample_difference(stores, packing, edit rng)
  }

  recipe_like(proportions, packing, edit rng)
}

pub fn fresh_mixes(stores: [Store], packing: Packing, edit rng: random.Rng) -> Mixes {
  claim result.packing == packing

  // Further mixes make every store slower to solve, so it's left to `shake` to add them.
  count = min(packing.max_mixes, packing.flavor_count)
  pack(packing, List.filled_by(count, _ => sample_recipe(stores, packing, edit rng)))
}

// In a full set, the new mix replaces another.
fn with_new_mix(mixes: Mixes, stores: [Store], edit rng: random.Rng) -> Mixes {
  var recipes = copy mixes.recipes
  if recipes.size == mixes.packing.max_mixes { _ = recipes.remove(rng.below(recipes.size)) }
  recipes.push(sample_recipe(stores, mixes.packing, edit rng))
  pack(mixes.packing, recipes)
}

// Shifts a mix by the difference between two. That tends to keep the stores' orders possible, so it
// can cross ground that swaps can't. Returns none if the shift that's drawn makes no new recipe.
fn with_shifted_mix(mixes: Mixes, edit rng: random.Rng) -> Mixes? {
  var recipes = copy mixes.recipes
  (mix, plus, minus) = (rng.below(recipes.size), rng.below(recipes.size), rng.below(recipes.size))
  shifted = List.filled_by(
    mixes.packing.flavor_count,
    at => recipes[mix][at] + recipes[plus][at] - recipes[minus][at],
  )

  // This draws from `rng`, so moving it below the test would change the design that a seed gives.
  recipes[mix] = recipe_like(shifted, mixes.packing, edit rng)

  // Two of the three cancel out, which leaves a mix that the set already has.
  if minus == mix or minus == plus { return none }
  pack(mixes.packing, recipes)
}

// A mix that splits sleeves is rounded to whole ones instead, since it would still split them after
// a swap.
fn swap_at_random(edit mixes: Mixes, edit rng: random.Rng) {
  claim mixes.packing == old mixes.packing

  (packing, mix) = (mixes.packing, rng.below(mixes.recipes.size))
  if packing.splits_sleeves(mixes.recipes[mix]) {
    var recipes = copy mixes.recipes
    recipes[mix] = recipe_like(recipes[mix], packing, edit rng)
    mixes = pack(packing, recipes)
    return
  }

  from = rng.weighted(mixes.recipes[mix].map(units => F64(units))) else panic("no carton is empty")
  sleeves = mixes.recipes[mix][from] / packing.sleeve
  units = rng.between(1, rng.between(1, sleeves)) * packing.sleeve
  mixes.apply(Swap { mix, from, to: rng.below(packing.flavor_count), units })
}

// Brings in a new mix, shifts one, or makes a few swaps.
pub fn shake(take mixes: Mixes, stores: [Store], edit rng: random.Rng) -> Mixes {
  claim result.packing == old mixes.packing

  if rng.chance(0.2) { return with_new_mix(mixes, stores, edit rng) }
  if rng.chance(0.2) and with_shifted_mix(mixes, edit rng) is some(shifted) { return shifted }
  for _ in 0..rng.between(1, 3) { swap_at_random(edit mixes, edit rng) }
  mixes
}
