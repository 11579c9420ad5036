// Changes one mix for a nationwide chain, and gives the saved file to the next run. The built
// program's reports are audited.

import io
import random
import ./audit { Request }
import ./scripts { chain_of, insist, prepare, run, run_prepared }

fn main() {
  var rng = random.new(1)
  request = Request {
    chain: chain_of(20_000, 5, edit rng),
    size: 24,
    max_mixes: 3,
    current: [[8, 6, 4, 3, 3], [2, 4, 5, 6, 7], [20, 1, 1, 1, 1]],
    current_names: ["Mix 1", "秋", "Gift"],
    pinned: [2],
    changes: 1,
    retool: 5000,
  }

  (report, advised) = run(request)
  insist(report.contains("Gift\nAdded: Mix 2\n"), "one added mix")

  // With no changes allowed, the audit insists on these names and recipes.
  next_week = Request {
    ..request,
    current: advised.recipes,
    current_names: advised.names,
    pinned: [],
    changes: 0,
  }

  command = prepare(next_week)
  io.rename("next.csv", "current.csv")
  _ = run_prepared(next_week, command)
}
