// The terms on which the current mixes may change. A mix is kept if its recipe is a current one,
// and otherwise added.

import ./demand { Units }
import ./mixes { Mixes, Packing }

// A mix as it's read, printed or saved. Only `--pin` pins one, so a file's mixes have no pins.
pub data NamedMix { name: Text, recipe: List<Units>, is_pinned: Bool = false }

// The packer would accept these mixes as a set.
pub spec fn make_a_set(mixes: [NamedMix], packing: Packing) -> Bool {
  1 <= mixes.size <= packing.max_mixes and every mix in mixes {
    mix.recipe.size == packing.flavor_count and mix.recipe.sum() == packing.carton_size
  }
}

// `current` is in the file's order, and is empty if there's no file. `retool` is the units that are
// charged for each added mix.
pub data Terms { current: List<NamedMix> = [], max_added: Units? = none, retool: Units = 0 }

pub fn Terms.recipes(self) -> List<List<Units>> { @current.map(mix => mix.recipe) }

// Returns none if there are no current mixes, or they weren't read for this packing.
pub fn Terms.current_set(self, packing: Packing) -> Mixes? {
  claim (result is not none) == make_a_set(@current, packing)
  claim if result is some(mixes) {
    mixes.packing == packing and mixes.recipes == @current.map(mix => mix.recipe)
  }

  Mixes.of(packing, @recipes())
}

pub fn Terms.is_current(self, recipe: [Units]) -> Bool { @current.any(mix => mix.recipe == recipe) }

pub fn Terms.added_count(self, recipes: [List<Units>]) -> Int {
  recipes.count(recipe => not @is_current(recipe))
}

pub fn Terms.retooling(self, recipes: [List<Units>]) -> Int { @retool * @added_count(recipes) }

// A sample of the stores bears its share of the charge.
pub fn Terms.for_sample(self, sampled: Size, store_count: Size) -> Terms {
  Terms { ..self, retool: (@retool * sampled).ceil_div(store_count) }
}

pub fn Terms.may_add(self, count: Int) -> Bool { @max_added is not some(most) or count <= most }

pub fn Terms.pinned(self) -> List<List<Units>> {
  @current.filter(mix => mix.is_pinned).map(mix => mix.recipe)
}

pub fn Terms.pins_on(self, recipe: [Units]) -> Int {
  @current.count(mix => mix.is_pinned and mix.recipe == recipe)
}

// Two pinned mixes with one recipe each need a place in the set.
pub fn Terms.allow(self, recipes: [List<Units>]) -> Bool {
  @may_add(@added_count(recipes))
    and @current.all(mix => recipes.count(recipe => recipe == mix.recipe) >= @pins_on(mix.recipe))
}

// The packer is already set up for the current mixes, so only they may split sleeves.
pub fn Terms.allow_sleeves(self, recipes: [List<Units>], packing: Packing) -> Bool {
  recipes.all(recipe => @is_current(recipe) or not packing.splits_sleeves(recipe))
}

// Returns what it costs to change one mix of an allowed set, or none if that isn't allowed.
pub fn Terms.price_of_change(self, recipes: [List<Units>], mix: Size) -> Units? {
  if not @is_current(recipes[mix]) { return 0 }
  if @pins_on(recipes[mix]) > 0 or not @may_add(@added_count(recipes) + 1) { return none }
  @retool
}

// Returns the pinned mixes, and then the others among these recipes, with none of those repeated.
pub fn Terms.with_pins(self, recipes: [List<Units>]) -> List<List<Units>> {
  claim @pinned().is_prefix_of(result)
  claim every recipe in recipes { result.has(recipe) }
  claim every recipe in result { recipes.has(recipe) or @pinned().has(recipe) }
  claim result.size <= @pinned().size + recipes.count(recipe => not @pinned().has(recipe))
  claim @added_count(result) <= @added_count(recipes)
  claim every mix in @current {
    result.count(recipe => recipe == mix.recipe) >= @pins_on(mix.recipe)
  }

  var all = @pinned()
  for recipe in recipes { all.push_unique(recipe) }
  all
}

// Returns unmixed cartons and the pinned mixes, if the packer and the terms allow that set.
pub fn Terms.unmixed_with_pins(self, packing: Packing) -> Mixes? {
  spec unmixed = packing.unmixed()
  claim if result is some(mixes) {
    mixes.packing == packing and mixes.recipes == @with_pins(unmixed)
  }

  claim if 1 <= packing.flavor_count <= packing.max_mixes
      and (packing.carton_size % packing.sleeve == 0 or @added_count(unmixed) == 0)
      and (every recipe in @pinned() {
        recipe.size == packing.flavor_count and recipe.sum() == packing.carton_size
      })
      and @pinned().size + unmixed.count(recipe => not @pinned().has(recipe)) <= packing.max_mixes
      and @may_add(@added_count(unmixed)) {
    result is not none
  }

  if packing.max_mixes < packing.flavor_count { return none }
  recipes = @with_pins(packing.unmixed())
  if not @allow(recipes) or not @allow_sleeves(recipes, packing) { return none }
  Mixes.of(packing, recipes)
}

// If this is false, it makes no difference whether a mix is kept or added.
pub fn Terms.are_binding(self, packing: Packing) -> Bool {
  @max_added is not none
    or @retool > 0
    or @current.any(mix => mix.is_pinned or packing.splits_sleeves(mix.recipe))
}

// Returns the current mix that a mix of a new set takes its name and place from. An added mix has
// none, and nor has a spare that repeats a kept one.
pub fn Terms.source_of(self, recipes: [List<Units>], mix: Size) -> Size? {
  same =
    List.filled_by(@current.size, at => Size(at)).filter(at => @current[at].recipe == recipes[mix])
  pinned = same.filter(at => @current[at].is_pinned)
  repeats = recipes[..mix].count(recipe => recipe == recipes[mix])
  if pinned.is_empty() { same.first_items(1).get(repeats) } else { pinned.get(repeats) }
}

// Kept mixes come first. Then comes the added mix with most of the first flavor, and ties go by the
// next flavor.
pub spec fn Terms.are_sorted(self, recipes: [List<Units>]) -> Bool {
  every mix in 1..recipes.size {
    @is_current(recipes[mix - 1])
      or (not @is_current(recipes[mix]) and not recipes[mix - 1] < recipes[mix])
  }
}

// Says whether a mix belongs above the one before it. Kept mixes go in the file's order.
pub fn Terms.is_misplaced(self, recipes: [List<Units>], mix: Size) -> Bool {
  is_kept = @is_current(recipes[mix])
  if not @is_current(recipes[mix - 1]) { return is_kept or recipes[mix - 1] < recipes[mix] }

  last = @current.size
  is_kept and (@source_of(recipes, mix) else last) < (@source_of(recipes, mix - 1) else last)
}
