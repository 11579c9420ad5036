// Runs the built program on chains of real sizes, and audits each report against its input.

import error
import exec
import io
import random
import /src/demand { Chain, Limits, Need, Store, Units }
import ./audit { Findings, Request }

fn limit_cells(limits: Limits) -> Text {
  if limits.shelf is some(shelf) { "{limits.minimum},{shelf}" } else { "{limits.minimum}," }
}

fn stores_file(chain: Chain) -> Text {
  var text = "store,flavor,wanted,minimum,shelf\n"
  for store in chain.stores {
    for flavor, need in store.needs {
      text.add("{store.name},{chain.flavors[flavor]},{need.wanted},{limit_cells(need.limits)}\n")
    }

    text.add("{store.name},total,,{limit_cells(store.total)}\n")
  }

  text
}

// The flavors are in the opposite order to the stores', which mustn't matter.
fn current_file(request: Request) -> Text {
  var text = "mix,flavor,units\n"
  for mix, name in request.current_names {
    for flavor, units in reverse request.current[mix] {
      text.add("{name},{request.chain.flavors[flavor]},{units}\n")
    }
  }

  text
}

// Saves the files, and returns the command that reads them.
fn prepare(request: Request) -> Command {
  program = Env.get("PROGRAM") else fail error.other("PROGRAM isn't set")
  io.save("stores.csv", stores_file(request.chain))
  io.save("current.csv", current_file(request))
  (size, mixes) = (request.size, request.max_mixes)
  if request.current.is_empty() {
    "{program} stores.csv --size {size} --mixes {mixes}"
  } else {
    "{program} stores.csv --size {size} --mixes {mixes} --current current.csv"
  }
}

// Returns the report, once it has passed the audit.
fn run(request: Request) -> (Text, Findings) {
  report = exec.output(prepare(request), timeout: 5m)
  findings = audit.audit(request, report) catch e { fail error.other("{e.message}") }
  (report, findings)
}

fn insist(holds: Bool, rule: Str) {
  if not holds { fail error.other("expected {rule}") }
}

fn chain_of(store_count: Int, flavor_count: Int, edit rng: random.Rng) -> Chain {
  stores = List.filled_by(store_count, at => {
    needs = List.filled_by(flavor_count, _ => {
      wanted = rng.between(4, 39)
      Need { wanted, limits: Limits { minimum: wanted / 2, shelf: wanted + 12 } }
    })

    shelf = rng.between(18 * flavor_count, 36 * flavor_count - 1)
    Store { name: "s{at}", needs, total: Limits { minimum: 48, shelf } }
  })

  Chain { flavors: List.filled_by(flavor_count, at => "味{at}"), stores }
}

fn nationwide_chain_switches(edit rng: random.Rng) {
  (report, findings) = run(Request {
    chain: chain_of(20_000, 5, edit rng),
    size: 24,
    max_mixes: 3,
    current: [[8, 6, 4, 3, 3], [2, 4, 5, 6, 7]],
    current_names: ["Spring", "Autumn"],
  })

  insist(report.starts_with("Switch") and report.contains("Warning:"), "a switch, with warnings")
  insist(findings.mixes == 3, "three mixes")
  insist(findings.unserved < 2000, "nine stores in ten to be served")
}

fn many_flavors_start_afresh(edit rng: random.Rng) {
  for (flavor_count, size, max_mixes) in [(8, 24, 4), (12, 48, 5)] {
    _ = run(Request { chain: chain_of(40, flavor_count, edit rng), size, max_mixes })
  }
}

// Today's mixes fit every store but one exactly, and no cartons could come closer for that one.
fn unbeatable_mixes_are_kept(edit rng: random.Rng) {
  current: List<List<Units>> = [[14, 12, 9, 7, 6, 0], [1, 3, 8, 8, 11, 17]]
  var chain = chain_of(30, 6, edit rng)
  for edit store in chain.stores {
    (first, second) = (rng.between(1, 4), rng.between(1, 4))
    store.total = Limits {}
    store.needs =
      List.filled_by(6, at => Need { wanted: first * current[0][at] + second * current[1][at] })
  }

  chain.stores[0].needs[0].wanted += 1
  (report, _) = run(Request { chain, size: 48, max_mixes: 3, current, current_names: ["春", "秋"] })
  insist(report.starts_with("Keep"), "the current mixes to be kept")
}

// So many orders of today's mixes nearly tie for this depot that they can't all be ruled out.
fn hopeless_store_is_named() {
  current: List<List<Units>> = [
    [0, 0, 0, 0, 0, 0, 24, 0, 0],
    [6, 0, 0, 6, 0, 0, 0, 0, 12],
    [8, 0, 0, 0, 0, 0, 0, 8, 8],
    [0, 6, 0, 0, 12, 0, 0, 6, 0],
    [0, 0, 0, 0, 4, 8, 4, 4, 4],
    [0, 0, 0, 12, 12, 0, 0, 0, 0],
    [0, 0, 12, 0, 0, 6, 6, 0, 0],
    [6, 0, 12, 0, 0, 6, 0, 0, 0],
  ]
  wanted: List<Units> = [
    832_525, 669_999, 824_545, 876_565, 978_383, 992_727, 376_767, 507_070, 485_050,
  ]
  stores: List<Store> = [
    Store { name: "Kiosk", needs: wanted.map(_ => Need { wanted: 8 }) },
    Store { name: "Depot", needs: wanted.map(units => Need { wanted: units }) },
  ]
  request = Request {
    chain: Chain { flavors: List.filled_by(wanted.size, at => "味{at}"), stores },
    size: 24,
    max_mixes: current.size,
    current,
    current_names: List.filled_by(current.size, at => "old{at}"),
  }

  ended = exec.run(prepare(request), timeout: 2m)
  message = "cartons: with the current mixes, finding the closest order for Depot takes too long. Raise --effort, or leave out --current\n"
  insist(
    ended.status == :exited(1) and ended.unchecked_output.is_empty(),
    "exit code 1, and no report",
  )
  insist(ended.error.utf8_lossy() == message, message)
}

fn main() {
  var rng = random.new(1)
  nationwide_chain_switches(edit rng)
  many_flavors_start_afresh(edit rng)
  unbeatable_mixes_are_kept(edit rng)
  hopeless_store_is_named()
}
