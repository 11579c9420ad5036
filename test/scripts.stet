// What the scripts that run the built program have in common.

import error
import exec { any_argument }
import io
import random
import /src/demand { Chain, Limits, Need, Store }
import ./audit { Findings, Request }

fn limit_cells(limits: Limits) -> Text {
  if limits.shelf is some(shelf) { "{limits.minimum},{shelf}" } else { "{limits.minimum}," }
}

fn stores_file(chain: Chain) -> Text {
  var text = "store,flavor,wanted,minimum,shelf\n"
  for store in chain.stores {
    for flavor, need in store.needs {
      text.add("{store.name},{chain.flavors[flavor]},{need.wanted},{limit_cells(need.limits)}\n")
    }

    text.add("{store.name},total,,{limit_cells(store.total)}\n")
  }

  text
}

// The flavors are in the opposite order to the stores', which mustn't matter.
fn current_file(request: Request) -> Text {
  var text = "mix,flavor,units\n"
  for mix, name in request.current_names {
    for flavor, units in reverse request.current[mix] {
      text.add("{name},{request.chain.flavors[flavor]},{units}\n")
    }
  }

  text
}

// Saves the files, and returns the command that reads them.
pub fn prepare(request: Request) -> Command {
  program = Env.get("PROGRAM") else fail error.other("PROGRAM isn't set")
  io.save("stores.csv", stores_file(request.chain))
  io.save("current.csv", current_file(request))
  (size, mixes) = (request.size, request.max_mixes)

  // An option is left out if its list is empty.
  current: List<Text> = if request.current.is_empty() { [] } else { ["current.csv"] }
  pins = request.pinned.map(at => copy request.current_names[at])
  changes: List<Text> = if request.changes is some(count) { ["{count}"] } else { [] }
  retool: List<Text> = if request.retool > 0 { ["{request.retool}"] } else { [] }
  sleeve: List<Text> = if request.sleeve > 1 { ["{request.sleeve}"] } else { [] }
  "{program} stores.csv --size {size} --mixes {mixes} --save next.csv --current={any_argument(current)} --pin={any_argument(pins)} --changes={any_argument(changes)} --retool={any_argument(retool)} --sleeve={any_argument(sleeve)}"
}

// Runs the request's command, and returns the report once it has passed the audit.
pub fn run_prepared(request: Request, command: Command) -> (Text, Findings) {
  report = exec.output(command, timeout: 5m)
  findings = audit.audit(request, report) catch e { fail error.other("{e.message}") }
  (report, findings)
}

pub fn run(request: Request) -> (Text, Findings) { run_prepared(request, prepare(request)) }

// Returns the unserved stores and the units off in the report's first row of scores, which is the
// current mixes' if there are any. This is for sets with so many mixes that an audit takes too
// long.
pub fn first_score(request: Request, timeout: Duration) -> (Int, Int) {
  report = exec.output(prepare(request), timeout: timeout)
  numbers = report.lines()[2].words().filter_map(word => word.to_int())
  (numbers[0], numbers[1])
}

pub fn chain_of(store_count: Int, flavor_count: Int, edit rng: random.Rng) -> Chain {
  stores = List.filled_by(store_count, at => {
    needs = List.filled_by(flavor_count, _ => {
      wanted = rng.between(4, 39)
      Need { wanted, limits: Limits { minimum: wanted / 2, shelf: wanted + 12 } }
    })

    shelf = rng.between(18 * flavor_count, 36 * flavor_count - 1)
    Store { name: "s{at}", needs, total: Limits { minimum: 48, shelf } }
  })

  Chain { flavors: List.filled_by(flavor_count, at => "味{at}"), stores }
}

pub fn insist(holds: Bool, rule: Str) {
  if not holds { fail error.other("expected {rule}") }
}
