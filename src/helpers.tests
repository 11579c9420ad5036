import random
import ./demand { Limits, Need, Store, Units }
import ./mixes { Mixes, Packing }
import ./plans { Plan }
import ./terms { NamedMix, Terms }

// Returns a store with no limits.
pub fn wanting(wanted: [Int]) -> Store {
  Store { name: "store", needs: wanted.map(units => Need { wanted: units }) }
}

// Returns a store that takes no more than `slack` units over or under what it wants of a flavor.
pub fn insisting(wanted: [Int], slack: Int) -> Store {
  needs = wanted.map(units => Need {
    wanted: units,
    limits: Limits { minimum: max(units - slack, 0), shelf: units + slack },
  })

  Store { name: "store", needs }
}

// Draws stores that each want a number of cartons of every hidden mix, within the range `cartons`,
// give or take any `noise` in each flavor. Without a `slack`, they have no limits.
pub fn chain_from(
  hidden: Mixes,
  store_count: Size,
  cartons: (Int, Int),
  edit rng: random.Rng,
  noise: Int? = none,
  slack: Int? = none,
) -> List<Store> {
  List.filled_by(store_count, _ => {
    var wanted = hidden.contents(hidden.recipes.map(_ => Size(rng.between(cartons.0, cartons.1))))
    if noise is some(most) {
      for edit units in wanted { units = max(units + rng.between(-most, most), 0) }
    }

    if slack is some(units) { insisting(wanted, units) } else { wanting(wanted) }
  })
}

// Draws stores that take only one unit over or under.
pub fn tight_chain(
  hidden: Mixes,
  store_count: Size,
  noise: Int,
  edit rng: random.Rng,
) -> List<Store> {
  chain_from(hidden, store_count, cartons: (1, 6), edit rng, noise, slack: 1)
}

pub fn mixes_of(recipes: List<List<Units>>) -> Mixes {
  packing = Packing {
    carton_size: recipes[0].sum(units => Int(units)),
    max_mixes: recipes.size,
    flavor_count: recipes[0].size,
  }

  Mixes.of(packing, recipes) else panic("a test's recipes all have the same size")
}

pub fn in_sleeves(mixes: Mixes, sleeve: Int) -> Mixes {
  Mixes.of(Packing { ..mixes.packing, sleeve }, mixes.recipes) else panic("a set may split sleeves")
}

pub fn random_mixes(edit rng: random.Rng, count: Size, flavors: Size, size: Units) -> Mixes {
  mixes_of(List.filled_by(count, _ => {
    var recipe = List.filled(flavors, Units(0)), left = Int(size)
    while left > 0 {
      units = rng.between(1, left.ceil_div(2))
      recipe[rng.below(flavors)] += units
      left -= units
    }

    recipe
  }))
}

fn random_limits(edit rng: random.Rng, most: Int) -> Limits {
  minimum = if rng.chance(0.3) { rng.between(0, most) } else { 0 }
  Limits { minimum, shelf: if rng.chance(0.3) { rng.between(minimum, most) } else { none } }
}

// No flavor's quantity or limit is above `most`.
pub fn random_store(edit rng: random.Rng, flavors: Size, most: Int) -> Store {
  needs = List.filled_by(flavors, _ => {
    Need { wanted: rng.between(0, most), limits: random_limits(edit rng, most) }
  })

  Store { name: "store", needs, total: random_limits(edit rng, most * flavors) }
}

// A slow model, which tries every order of up to `most` cartons of each mix. It returns the fewest
// units off, or none if no order is within the limits.
pub fn fewest_units_off(store: Store, recipes: [List<Units>], most: Int) -> Int? {
  var found = List<Int>()
  for code in 0..(most + 1).pow(recipes.size) {
    var off = 0, total = 0, fits = true
    for flavor, need in store.needs {
      var units = 0, digits = code
      for recipe in recipes {
        units += digits % (most + 1) * recipe[flavor]
        digits /= most + 1
      }

      if units < need.limits.minimum { fits = false }
      if need.limits.shelf is some(shelf) and units > shelf { fits = false }
      off += (units - need.wanted).abs()
      total += units
    }

    if store.total.shelf is some(shelf) and total > shelf { fits = false }
    if fits and total >= store.total.minimum { found.push(off) }
  }

  found.min()
}

// Mixes like a real chain's: 6 to 12 flavors, in cartons of 24 or 48.
pub fn realistic_mixes(edit rng: random.Rng, count: Size) -> Mixes {
  random_mixes(edit rng, count, rng.between(6, 12), if rng.chance(0.5) { 24 } else { 48 })
}

// Limits a little to either side of `units`, which now and then leave it out.
fn limits_near(edit rng: random.Rng, units: Int, spread: Int, chance: F64) -> Limits {
  minimum = if rng.chance(chance) { max(units - rng.between(-2, spread), 0) } else { 0 }
  shelf = max(units + rng.between(-2, spread), minimum)
  Limits { minimum, shelf: if rng.chance(chance) { shelf } else { none } }
}

// A store that wants about what's in some cartons of these mixes, give or take a few units or many.
pub fn realistic_store(edit rng: random.Rng, mixes: Mixes) -> Store {
  (noise, strictness) = ([0, 1, 4, 20][rng.below(4)], [0.0, 0.2, 0.8][rng.below(3)])
  cartons = mixes.recipes.map(_ => Size(rng.between(0, 4)))
  needs = mixes.contents(cartons).map(units => {
    wanted = max(units + rng.between(-noise, noise), 0)
    Need { wanted, limits: limits_near(edit rng, wanted, 16, strictness) }
  })

  total = limits_near(edit rng, needs.sum(need => Int(need.wanted)), 40, strictness)
  Store { name: "store", needs, total }
}

// Mixes as people design them, in halves, thirds, quarters or sixths of a carton.
pub fn tidy_mixes(edit rng: random.Rng, count: Size, flavors: Size, size: Units) -> Mixes {
  mixes_of(List.filled_by(count, _ => {
    var recipe = List.filled(flavors, Units(0))
    parts = [2, 3, 4, 6][rng.below(4)]
    for _ in 0..parts { recipe[rng.below(flavors)] += size / parts }
    recipe
  }))
}

// So many orders nearly tie for this store that finding the closest takes over a million branches.
pub fn hard_case() -> (Store, Mixes) {
  mixes = mixes_of([
    [0, 24, 0, 0, 24],
    [0, 16, 16, 16, 0],
    [0, 0, 0, 48, 0],
    [24, 0, 0, 24, 0],
    [0, 0, 48, 0, 0],
    [0, 0, 24, 0, 24],
  ])
  (wanting([496_277, 550_111, 302_090, 374_558, 527_620]), mixes)
}

// The hard case's store, which now insists on an odd number of a flavor that comes in 24s. It's
// quickly found to be unserved, but it's as hard as ever without that limit.
pub fn unserved_hard_case() -> (Store, Mixes) {
  (depot, mixes) = hard_case()
  var store = depot
  wanted = store.needs[0].wanted
  store.needs[0].limits = Limits { minimum: wanted, shelf: wanted }
  (store, mixes)
}

// These mixes repeat and blend each other, so countless orders tie for this store. The search only
// ends once it turns to trades, which takes more than the usual branches but under 30,000.
pub fn trading_case() -> (Store, Mixes) {
  var store = wanting([4041, 9852])
  store.needs[1].limits.shelf = 3293
  (store, mixes_of([[24, 0], [0, 24], [24, 0], [12, 12], [24, 0], [16, 8], [0, 24]]))
}

pub fn plan_of(stores: [Store], mixes: Mixes, terms: Terms = Terms {}) -> Plan {
  Plan.attempt(stores, mixes, terms, 10_000_000) catch _ { panic("a test's stores are easy") }
}

pub fn terms_of(current: [List<Units>], pinned: [Int] = []) -> Terms {
  Terms {
    current: List.filled_by(current.size, at => NamedMix {
      name: "old{at}",
      recipe: current[at],
      is_pinned: pinned.has(at),
    }),
  }
}

pub fn random_terms(edit rng: random.Rng, current: Mixes) -> Terms {
  pinned = List.filled_by(current.recipes.size, at => Int(at)).filter(_ => rng.chance(0.25))
  Terms {
    ..terms_of(current.recipes, pinned),
    max_added: if rng.chance(0.5) { rng.below(current.packing.max_mixes + 1) } else { none },
    retool: [0, 1, 3, 6, 1000][rng.below(5)],
  }
}

// A slow model. It returns the stores that are unserved, and the units off plus the retooling, or
// none if the set breaks the terms.
pub fn standing(stores: [Store], recipes: [List<Units>], terms: Terms, most: Int) -> (Int, Int)? {
  var unpinned = copy recipes
  for mix in terms.current {
    if mix.is_pinned { _ = unpinned.remove(try unpinned.find(mix.recipe)) }
  }

  added = recipes.count(recipe => terms.current.all(mix => mix.recipe != recipe))
  if terms.max_added is some(limit) and added > limit { return none }

  var unserved = 0, cost = added * terms.retool
  for store in stores {
    off = fewest_units_off(store, recipes, most)
    if off is none { unserved += 1 }
    cost += off else store.wanted().sum()
  }

  (unserved, cost)
}
