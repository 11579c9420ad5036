// Lists every set of mixes that's allowed, where sleeves leave few enough to try them all.

import ../demand { Units }
import ../mixes { Packing }
import ../terms { Terms }

// Returns every full carton of whole sleeves, or none if there are more than `most`.
fn every_recipe(packing: Packing, most: Int) -> List<List<Units>>? {
  var recipes: List<List<Units>> = [[]]
  for flavor in 0..packing.flavor_count {
    var longer = List<List<Units>>()
    for start in recipes {
      room = packing.sleeves_per_carton() - start.sum(units => Int(units)) / packing.sleeve
      least = if flavor == packing.flavor_count - 1 { room } else { 0 }
      for sleeves in least..=room {
        if longer.size >= most { return none }
        longer.push(start + [Units(sleeves * packing.sleeve)])
      }
    }

    recipes = longer
  }

  recipes
}

// Returns every set that the packer and the terms allow, or none if there are more than `most`.
pub fn every_set(packing: Packing, terms: Terms, most: Int) -> List<List<List<Units>>>? {
  pinned = terms.pinned()
  sleeved = try every_recipe(packing, most)
  choices = Set.of(terms.recipes() + sleeved).keys().filter(recipe => not pinned.has(recipe))

  // A set only grows by choices that come after its last one, so that it's listed once.
  var sets = List<List<List<Units>>>(), growing: List<(List<List<Units>>, Int)> = [(pinned, 0)]
  while growing.pop() is some((recipes, first_choice)) {
    if not recipes.is_empty() { sets.push(recipes) }
    if sets.size + growing.size > most { return none }
    if recipes.size == packing.max_mixes { continue }

    for at in first_choice..choices.size {
      larger = recipes + [choices[at]]

      // Current mixes come first, so each later choice would be a change too many as well.
      if not terms.allow(larger) { break }
      growing.push((larger, at + 1))
    }
  }

  sets
}
