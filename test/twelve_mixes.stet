// Every flavor's limits hold a multiple of 24 here, so unmixed cartons serve each store. The built
// program has to do as well. The audit would take too long with so many mixes.

import random
import /src/demand { Chain, Limits, Need, Store }
import ./audit { Request }
import ./scripts { first_score, insist }

fn main() {
  var rng = random.new(1)
  stores = List.filled_by(100, at => {
    needs = List.filled_by(12, _ => {
      wanted = rng.between(0, 100)
      Need { wanted, limits: Limits { minimum: wanted, shelf: wanted + 24 } }
    })

    Store { name: "s{at}", needs }
  })

  chain = Chain { flavors: List.filled_by(12, at => "味{at}"), stores }
  (unserved, units_off) = first_score(Request { chain, size: 24, max_mixes: 12 }, timeout: 5m)
  unmixed_off =
    stores.sum(store => store.needs.sum(need => Int(need.wanted).round_up(24) - need.wanted))
  insist(
    unserved == 0 and units_off <= unmixed_off,
    "none unserved, and at most {unmixed_off} units off: {unserved} and {units_off}",
  )
}
