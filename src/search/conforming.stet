// Fits what the search proposes to the terms and the sleeves.

import random
import ../demand { Units }
import ../mixes { Mixes, Packing }
import ../terms { Terms }
import ./drawing { pack, recipe_like }

// Makes a proposed set into one that the terms allow. Current mixes fill any room that's left,
// since they can only bring orders closer.
pub fn conform(take proposed: Mixes, terms: Terms, edit rng: random.Rng) -> Mixes {
  claim result.packing == proposed.packing

  if not terms.are_binding(proposed.packing) { return proposed }

  var candidates = copy proposed.recipes, current = terms.recipes()
  rng.shuffle(edit candidates)
  rng.shuffle(edit current)

  // Where each change is charged, a set may do better with fewer of them.
  if terms.retool > 0 and rng.chance(0.3) {
    to_add = candidates.filter(recipe => not terms.is_current(recipe))
    undone = to_add.first_items(rng.between(0, max(to_add.size - 1, 0)))
    candidates.retain(recipe => not undone.has(recipe))
  }

  // No shake or swap leads back to a mix that splits sleeves, so some are given first place.
  split = current.filter(recipe => proposed.packing.splits_sleeves(recipe))
  if not split.is_empty() and rng.chance(0.2) {
    candidates = split.first_items(rng.between(1, split.size)) + candidates
  }

  var recipes = List<List<Units>>()
  for recipe in terms.with_pins(candidates + current) {
    if recipes.size == proposed.packing.max_mixes { break }
    if terms.is_current(recipe) or terms.may_add(terms.added_count(recipes) + 1) {
      recipes.push(recipe)
    }
  }

  pack(proposed.packing, recipes)
}

// Returns the recipe that's nearest to a guess, of those in whole sleeves and the current ones.
pub fn recipe_near(
  guess: [Int],
  packing: Packing,
  terms: Terms,
  edit rng: random.Rng,
) -> List<Units> {
  exact = recipe_like(guess, Packing { ..packing, sleeve: 1 }, edit rng)
  choices = terms.recipes() + [packing.round_to_sleeves(exact)]
  nearest = choices.min_by(recipe => {
    List.filled_by(exact.size, flavor => (recipe[flavor] - exact[flavor]).abs()).sum()
  })

  nearest else panic("the rounded recipe is a choice")
}
