import random
import ./demand { Limits, Need, Store, Units }
import ./mixes { Mixes, Packing }

// Returns a store with no limits.
pub fn wanting(wanted: [Units]) -> Store {
  Store { name: "store", needs: wanted.map(units => Need { wanted: units }) }
}

pub fn mixes_of(recipes: List<List<Units>>) -> Mixes {
  packing = Packing {
    carton_size: recipes[0].sum(units => Int(units)),
    max_mixes: recipes.size,
    flavor_count: recipes[0].size,
  }

  Mixes.of(packing, recipes) else panic("a test's recipes all have the same size")
}

pub fn random_mixes(edit rng: random.Rng, count: Size, flavors: Size, size: Units) -> Mixes {
  mixes_of(List.filled_by(count, _ => {
    var recipe = List.filled(flavors, Units(0)), left = Int(size)
    while left > 0 {
      units = rng.between(1, left.ceil_div(2))
      recipe[rng.below(flavors)] += units
      left -= units
    }

    recipe
  }))
}

fn random_limits(edit rng: random.Rng, most: Int) -> Limits {
  minimum = if rng.chance(0.3) { rng.between(0, most) } else { 0 }
  Limits { minimum, shelf: if rng.chance(0.3) { rng.between(minimum, most) } else { none } }
}

// No flavor's quantity or limit is above `most`.
pub fn random_store(edit rng: random.Rng, flavors: Size, most: Int) -> Store {
  needs = List.filled_by(flavors, _ => {
    Need { wanted: rng.between(0, most), limits: random_limits(edit rng, most) }
  })

  Store { name: "store", needs, total: random_limits(edit rng, most * flavors) }
}

// A slow model, which tries every order of up to `most` cartons of each mix. It returns the fewest
// units off, or none if no order is within the limits.
pub fn fewest_units_off(store: Store, recipes: [List<Units>], most: Int) -> Int? {
  var found = List<Int>()
  for code in 0..(most + 1).pow(recipes.size) {
    var off = 0, total = 0, fits = true
    for flavor, need in store.needs {
      var units = 0, digits = code
      for recipe in recipes {
        units += digits % (most + 1) * recipe[flavor]
        digits /= most + 1
      }

      if units < need.limits.minimum { fits = false }
      if need.limits.shelf is some(shelf) and units > shelf { fits = false }
      off += (units - need.wanted).abs()
      total += units
    }

    if store.total.shelf is some(shelf) and total > shelf { fits = false }
    if fits and total >= store.total.minimum { found.push(off) }
  }

  found.min()
}
