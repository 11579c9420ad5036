import ./demand { Need, Store, Units }
import ./mixes { Mixes, Packing }

// Returns a store with no limits.
pub fn wanting(wanted: [Units]) -> Store {
  Store { name: "store", needs: wanted.map(units => Need { wanted: units }) }
}

pub fn mixes_of(recipes: List<List<Units>>) -> Mixes {
  packing = Packing {
    carton_size: recipes[0].sum(units => Int(units)),
    max_mixes: recipes.size,
    flavor_count: recipes[0].size,
  }

  Mixes.of(packing, recipes) else panic("a test's recipes all have the same size")
}
