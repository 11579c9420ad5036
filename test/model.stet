// Plain answers to what the program works out cleverly, which are quick enough for a real chain's
// sizes. They share only data types with it, and know nothing of its bounds or divisibility rules.

import /src/demand { Limits, Store, Units }

fn is_over(limits: Limits, units: Int) -> Bool { limits.shelf is some(shelf) and units > shelf }

fn passes_a_shelf(store: Store, units: [Int]) -> Bool {
  for flavor, need in store.needs {
    if is_over(need.limits, units[flavor]) { return true }
  }

  is_over(store.total, units.sum())
}

fn reaches_minimums(store: Store, units: [Int]) -> Bool {
  for flavor, need in store.needs {
    if units[flavor] < need.limits.minimum { return false }
  }

  units.sum() >= store.total.minimum
}

pub fn fits(store: Store, units: [Int]) -> Bool {
  reaches_minimums(store, units) and not passes_a_shelf(store, units)
}

pub fn surplus_and_shortage(store: Store, units: [Int]) -> (Int, Int) {
  var surplus = 0, shortage = 0
  for flavor, need in store.needs {
    extra = units[flavor] - need.wanted
    if extra > 0 { surplus += extra } else { shortage -= extra }
  }

  (surplus, shortage)
}

// Says whether another carton would bring anything that the store still lacks.
fn is_of_use(recipe: [Units], store: Store, units: [Int]) -> Bool {
  for flavor, need in store.needs {
    if recipe[flavor] > 0 and units[flavor] < max(need.wanted, need.limits.minimum) { return true }
  }

  units.sum() < store.total.minimum
}

// Tries each number of cartons of the first recipe, on top of `units`, with every order of the
// rest. More cartons never undo a surplus or a passed shelf limit, so it stops at those.
fn try_orders(store: Store, recipes: [List<Units>], take units: List<Int>, edit fewest: Int?) {
  loop {
    (surplus, shortage) = surplus_and_shortage(store, units)
    if passes_a_shelf(store, units) or (fewest is some(off) and surplus >= off) { return }

    recipe = recipes.first() else {
      if fits(store, units) {
        fewest = min(surplus + shortage, fewest else Int.max_value())
      }

      return
    }

    try_orders(store, recipes[1..], copy units, edit fewest)
    if not is_of_use(recipe, store, units) { return }
    for flavor, amount in recipe { units[flavor] += amount }
  }
}

// Returns the fewest units off, or none if no order is within the limits.
pub fn least_misfit(store: Store, recipes: [List<Units>]) -> Int? {
  var fewest: Int? = none
  try_orders(store, recipes, List.filled(store.needs.size, 0), edit fewest)
  fewest
}

fn subtract(edit row: List<i128>, times: i128, other: [i128]) {
  for at, amount in other { row[at] -= times * amount }
}

// Says whether whole cartons add up to these units, if negative numbers of them are allowed. For
// each flavor in turn, Euclid's algorithm leaves it in just one row, which has to supply all of it.
pub fn is_whole_combination(units: [Int], recipes: [List<Units>]) -> Bool {
  var rows = recipes.map(recipe => recipe.map(amount => i128(amount)))
  var left = units.map(amount => i128(amount))
  for flavor in 0..units.size {
    at = rows.find_where(row => row[flavor] != 0) else continue
    var supplier = rows.remove(at)
    for edit row in rows {
      while row[flavor] != 0 {
        subtract(edit supplier, supplier[flavor] / row[flavor], row)
        swap(edit supplier, edit row)
      }
    }

    subtract(edit left, left[flavor] / supplier[flavor], supplier)
  }

  left.all(amount => amount == 0)
}
