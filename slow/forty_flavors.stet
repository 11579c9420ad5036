// Gives the built program unmixed cartons of 40 flavors for 20,000 stores, as today's mixes and as
// a rival to its design. The audit would take too long with so many mixes.

import random
import /src/demand { Chain, Limits, Need, Store, Units }
import /test/audit { Request }
import /test/model { least_misfit }
import /test/scripts { first_score, insist }

fn main() {
  var rng = random.new(1)
  stores = List.filled_by(20_000, at => {
    needs = List.filled_by(40, _ => {
      wanted = if rng.chance(0.5) { 12 * rng.below(6) } else { rng.between(0, 100) }
      choices = [Limits {}, Limits {}, Limits { minimum: wanted }, Limits { shelf: wanted }]
      Need { wanted, limits: choices[rng.below(4)] }
    })

    Store { name: "s{at}", needs }
  })

  units_off = stores.sum(store => store.needs.sum(need => {
    least_misfit(Store { name: "", needs: [need] }, [[24]]) else panic("one limit can be met")
  }))

  flavors = List.filled_by(40, at => "味{at}")
  afresh = Request { chain: Chain { flavors, stores }, size: 24, max_mixes: 40 }
  current = flavors.map(only => flavors.map(flavor => Units(if flavor == only { 24 } else { 0 })))
  kept =
    first_score(Request { ..afresh, current, current_names: flavors, changes: 0 }, timeout: 10m)
  insist(kept == (0, units_off), "unmixed cartons to be {units_off} units off: {kept}")

  designed = first_score(afresh, timeout: 10m)
  insist(designed <= kept, "the design to do as well as unmixed cartons: {designed}")
}
