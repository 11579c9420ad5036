// How a new set of mixes relates to the current one. A mix is kept if its recipe is a current one,
// and otherwise added.

import ./demand { Units }

pub data CurrentMix { recipe: List<Units> }

// `current` is in the file's order, and is empty if there's no file.
pub data Terms { current: List<CurrentMix> = [] }

pub fn Terms.is_current(self, recipe: [Units]) -> Bool { @current.any(mix => mix.recipe == recipe) }

// Returns the current mix that a mix of a new set takes its name and place from. An added mix has
// none, and nor has a spare that repeats a kept one.
pub fn Terms.source_of(self, recipes: [List<Units>], mix: Size) -> Size? {
  if recipes[..mix].has(recipes[mix]) { return none }
  @current.find_where(today => today.recipe == recipes[mix])
}

// Kept mixes come first. Then comes the added mix with most of the first flavor, and ties go by the
// next flavor.
pub spec fn Terms.are_sorted(self, recipes: [List<Units>]) -> Bool {
  every mix in 1..recipes.size {
    @is_current(recipes[mix - 1])
      or (not @is_current(recipes[mix]) and not recipes[mix - 1] < recipes[mix])
  }
}

// Says whether a mix belongs above the one before it. Kept mixes go in the file's order.
pub fn Terms.is_misplaced(self, recipes: [List<Units>], mix: Size) -> Bool {
  is_kept = @is_current(recipes[mix])
  if not @is_current(recipes[mix - 1]) { return is_kept or recipes[mix - 1] < recipes[mix] }

  last = @current.size
  is_kept and (@source_of(recipes, mix) else last) < (@source_of(recipes, mix - 1) else last)
}
