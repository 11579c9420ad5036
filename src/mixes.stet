// A set of carton recipes that the packer would accept.

part proofs/multiples

import ./demand { Units, max_units }

pub type CartonSize = Int where 1 <= it <= max_units
pub type MixCount = Int where it >= 1
pub type SleeveSize = Int where 1 <= it <= max_units

// Each flavor reaches the packer in sleeves of `sleeve` units.
pub data Packing {
  carton_size: CartonSize,
  max_mixes: MixCount,
  flavor_count: Size,
  sleeve: SleeveSize = 1,
}

pub fn Packing.splits_sleeves(self, recipe: [Units]) -> Bool {
  recipe.any(units => units % @sleeve != 0)
}

// If this is false, every full carton splits a sleeve.
pub fn Packing.fits_sleeves(self) -> Bool { @carton_size % @sleeve == 0 }

pub fn Packing.sleeves_per_carton(self) -> Int {
  require @fits_sleeves()

  @carton_size / @sleeve
}

// Returns the nearest full carton of whole sleeves. The flavors with most left over are rounded up.
pub fn Packing.round_to_sleeves(self, recipe: [Units]) -> List<Units> {
  require @accepts(recipe)

  var sleeves = recipe.map(units => Int(units / @sleeve))
  flavors = List.filled_by(recipe.size, at => Size(at)).sorted_by(at => -(recipe[at] % @sleeve))
  missing = @sleeves_per_carton() - sleeves.sum()
  for flavor in flavors[..missing] { sleeves[flavor] += 1 }
  sleeves.map(count => Units(count * @sleeve))
}

// A recipe gives the units of each flavor in one carton.
pub fn Packing.accepts(self, recipe: [Units]) -> Bool {
  claim result == (recipe.size == @flavor_count and recipe.sum() == @carton_size)

  recipe.size == @flavor_count and recipe.sum(units => Int(units)) == @carton_size
}

pub type Mixes { pub readonly packing: Packing, pub readonly recipes: List<List<Units>> }
  claim every recipe in @recipes { recipe.sum() == @packing.carton_size }
  claim every recipe in @recipes { recipe.size == @packing.flavor_count }
  claim 1 <= @recipes.size <= @packing.max_mixes

pub fn Mixes.of(packing: Packing, take recipes: List<List<Units>>) -> Mixes? {
  claim (result is not none)
    == (1 <= recipes.size <= packing.max_mixes and recipes.all(recipe => packing.accepts(recipe)))
  claim if result is some(mixes) { mixes.packing == packing and mixes.recipes == recipes }

  if not 1 <= recipes.size <= packing.max_mixes { return none }
  if not recipes.all(recipe => packing.accepts(recipe)) { return none }
  Mixes { packing, recipes }
}

// In one mix, this replaces some units of the flavor `from` with the flavor `to`.
pub data Swap { mix: Size, from: Size, to: Size, units: Units }

pub fn Mixes.apply(edit self, change: Swap) {
  require change.units <= @recipes[change.mix][change.from]
  claim @packing == old @packing

  edit recipe = @recipes[change.mix]
  recipe[change.from] -= change.units
  recipe[change.to] += change.units
}

pub spec fn moved_up<T: Exact>(items: [T], at: Int) -> [T] {
  if not 0 < at < items.size { return items }
  items.with_item_at(at - 1, items[at]).with_item_at(at, items[at - 1])
}

// Has a mix change places with the one before it.
pub fn Mixes.move_up(edit self, mix: Size) {
  require 0 < mix < @recipes.size
  claim @packing == old @packing and @recipes == moved_up(old @recipes, mix)

  @recipes.swap(mix - 1, mix)
}

// Each flavor has a carton to itself.
pub fn Packing.unmixed(self) -> List<List<Units>> {
  claim result.size == @flavor_count
  claim every recipe in result {
    recipe.size == @flavor_count and recipe.sum() == @carton_size
  }

  claim every flavor, recipe in result { recipe.get(flavor) == @carton_size }

  List.filled_by(@flavor_count, only => {
    List.filled_by(@flavor_count, flavor => Units(if flavor == only { @carton_size } else { 0 }))
  })
}

// No carton holds two flavors, though a flavor may have several cartons or none.
pub fn Mixes.are_unmixed(self) -> Bool {
  claim result == every recipe in @recipes { recipe.count(units => units > 0) == 1 }

  @recipes.all(recipe => recipe.has(@packing.carton_size))
}

// Any number of cartons of each mix, however large.
pub spec data Cartons { counts: List<Int> }

// The units of one flavor in an order, which has a count of cartons for each mix.
pub spec fn units_in(recipes: [List<Units>], cartons: [Int], flavor: Int) -> Int {
  recipe = recipes.last() else return 0
  last = recipes.size - 1
  units_in(recipes[..last], cartons, flavor)
    + (cartons.get(last) else 0) * (recipe.get(flavor) else 0)
}

pub spec fn Mixes.units_for(self, cartons: [Int]) -> [Int] {
  range_list(0, @packing.flavor_count).map(flavor => units_in(@recipes, cartons, flavor))
}

pub spec fn Mixes.are_contents(self, cartons: [Size], units: [Int]) -> Bool {
  cartons.size == @recipes.size
    and units.size == @packing.flavor_count
    and every flavor in 0..units.size { units[flavor] == units_in(@recipes, cartons, flavor) }
}

fn Mixes.units_of(self, flavor: Int, cartons: [Size]) -> Int {
  claim result == units_in(@recipes, cartons, flavor)

  var units = 0
  for mix, recipe in @recipes { units += cartons[mix] * recipe[flavor] }

  units
}

pub fn Mixes.contents(self, cartons: [Size]) -> List<Int> {
  require cartons.size == @recipes.size
  claim @are_contents(cartons, result)

  List.filled_by(@packing.flavor_count, flavor => @units_of(flavor, cartons))
}

// Every order holds a multiple of this many units of the flavor. It's 0 if no mix has any.
pub fn Mixes.step_of(self, flavor: Size) -> Int {
  claim result >= 0 and is_step(result, @recipes, flavor)

  var step = 0
  for recipe in @recipes { step = step.gcd(recipe[flavor]) }
  step
}

pub spec fn is_multiple(number: Int, step: Int) -> Bool {
  if step == 0 { number == 0 } else { number % step == 0 }
}

pub spec fn is_step(step: Int, recipes: [List<Units>], flavor: Int) -> Bool {
  every recipe in recipes { is_multiple(recipe.get(flavor) else 0, step) }
}
