// What the scripts that run the built program have in common.

import error
import io
import /src/demand { Chain, Limits }
import ./audit { Request }

fn limit_cells(limits: Limits) -> Text {
  if limits.shelf is some(shelf) { "{limits.minimum},{shelf}" } else { "{limits.minimum}," }
}

fn stores_file(chain: Chain) -> Text {
  var text = "store,flavor,wanted,minimum,shelf\n"
  for store in chain.stores {
    for flavor, need in store.needs {
      text.add("{store.name},{chain.flavors[flavor]},{need.wanted},{limit_cells(need.limits)}\n")
    }

    text.add("{store.name},total,,{limit_cells(store.total)}\n")
  }

  text
}

// The flavors are in the opposite order to the stores', which mustn't matter.
fn current_file(request: Request) -> Text {
  var text = "mix,flavor,units\n"
  for mix, name in request.current_names {
    for flavor, units in reverse request.current[mix] {
      text.add("{name},{request.chain.flavors[flavor]},{units}\n")
    }
  }

  text
}

// Saves the files, and returns the command that reads them.
pub fn prepare(request: Request) -> Command {
  program = Env.get("PROGRAM") else fail error.other("PROGRAM isn't set")
  io.save("stores.csv", stores_file(request.chain))
  io.save("current.csv", current_file(request))
  (size, mixes) = (request.size, request.max_mixes)
  if request.current.is_empty() {
    "{program} stores.csv --size {size} --mixes {mixes}"
  } else {
    "{program} stores.csv --size {size} --mixes {mixes} --current current.csv"
  }
}

pub fn insist(holds: Bool, rule: Str) {
  if not holds { fail error.other("expected {rule}") }
}
