// Designs mixes in whole sleeves at real sizes, and audits the built program's reports.

import random
import ./audit { Request }
import ./scripts { chain_of, insist, run }

fn main() {
  var rng = random.new(1)
  (report, _) = run(Request {
    chain: chain_of(20_000, 5, edit rng),
    size: 24,
    max_mixes: 3,
    current: [[8, 6, 4, 3, 3], [2, 4, 5, 6, 7], [20, 1, 1, 1, 1]],
    current_names: ["Spring", "Autumn", "Gift"],
    pinned: [1],
    sleeve: 3,
  })

  insist(report.starts_with("Switch"), "a switch")

  (_, first) = run(Request { chain: chain_of(60, 8, edit rng), size: 24, max_mixes: 4, sleeve: 3 })
  insist(first.unserved == 0, "every store to be served")
}
