// Runs the built program on chains of real sizes, and audits each report against its input.

import random
import /src/demand { Limits, Need, Units }
import ./audit { Request }
import ./scripts { chain_of, insist, run }

fn nationwide_chain_switches(edit rng: random.Rng) {
  (report, findings) = run(Request {
    chain: chain_of(20_000, 5, edit rng),
    size: 24,
    max_mixes: 3,
    current: [[8, 6, 4, 3, 3], [2, 4, 5, 6, 7]],
    current_names: ["Spring", "Autumn"],
  })

  insist(report.starts_with("Switch") and report.contains("Warning:"), "a switch, with warnings")
  insist(findings.recipes.size == 3, "three mixes")
  insist(findings.unserved < 2000, "nine stores in ten to be served")
}

fn many_flavors_start_afresh(edit rng: random.Rng) {
  for (flavor_count, size, max_mixes) in [(8, 24, 4), (12, 48, 5)] {
    _ = run(Request { chain: chain_of(40, flavor_count, edit rng), size, max_mixes })
  }
}

// Today's mixes fit every store but one exactly, and no cartons could come closer for that one.
fn unbeatable_mixes_are_kept(edit rng: random.Rng) {
  current: List<List<Units>> = [[14, 12, 9, 7, 6, 0], [1, 3, 8, 8, 11, 17]]
  var chain = chain_of(30, 6, edit rng)
  for edit store in chain.stores {
    (first, second) = (rng.between(1, 4), rng.between(1, 4))
    store.total = Limits {}
    store.needs =
      List.filled_by(6, at => Need { wanted: first * current[0][at] + second * current[1][at] })
  }

  chain.stores[0].needs[0].wanted += 1
  (report, _) = run(Request { chain, size: 48, max_mixes: 3, current, current_names: ["春", "秋"] })
  insist(report.starts_with("Keep"), "the current mixes to be kept")
}

fn main() {
  var rng = random.new(1)
  nationwide_chain_switches(edit rng)
  many_flavors_start_afresh(edit rng)
  unbeatable_mixes_are_kept(edit rng)
}
