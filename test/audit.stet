// Audits a printed report against the input, as a merchandiser with a calculator would. It shares
// only data types with the program, and takes names to be plain, with no two spaces in a row.

part audit_changes, audit_inexact, audit_unserved

import /src/demand { Chain, Limits, Store, Units }
import ./model { fits, is_whole_combination, least_misfit, surplus_and_shortage }

// `current` and `current_names` are empty if no current mixes are given.
pub data Request {
  chain: Chain,
  size: Int,
  max_mixes: Int,
  current: List<List<Units>> = [],
  current_names: List<Text> = [],
  pinned: List<Int> = [],  // positions in `current`
  changes: Int? = none,
  retool: Int = 0,
  sleeve: Int = 1,
}

pub data Fault { message: Text }

fn insist(holds: Bool, rule: Str, line: Str) {
  if not holds { fail Fault { message: "expected {rule}: {line}" } }
}

fn number_in(text: Str) -> Int {
  text.to_int() else fail Fault { message: "expected a number: {text}" }
}

// Columns are at least two spaces apart.
fn cells_of(line: Str) -> List<Text> {
  line.split_text("  ").filter(cell => not cell.is_blank()).map(cell => "{cell.trim()}")
}

fn insist_on_row(line: Str, expected: [Text]) {
  insist(cells_of(line) == expected, expected.join(" | "), line)
}

type Recipes { names: List<Text> = [], units: List<List<Units>> = [], to_pack: List<Int> = [] }

fn audit_recipes(request: Request, section: Str) -> Recipes {
  (lines, flavors) = (section.lines(), request.chain.flavors)
  insist(lines[0] == "Recipes, for cartons of {request.size}", "the carton size", lines[0])
  insist_on_row(lines[1], ["Mix"] + flavors + ["Cartons to pack"])
  var recipes = Recipes {}
  for line in lines[2..] {
    cells = cells_of(line)
    insist(cells.size == flavors.size + 2, "a cell for each flavor", line)
    units = cells[1..=flavors.size].map(cell => Units(number_in(cell)))
    insist(units.sum(amount => Int(amount)) == request.size, "a full carton", line)
    is_whole = units.all(amount => amount % request.sleeve == 0)
    insist(is_whole or request.current.has(units), "whole sleeves in an added mix", line)
    recipes.names.push(cells[0])
    recipes.units.push(units)
    recipes.to_pack.push(number_in(cells[flavors.size + 1]))
  }

  insist(1 <= recipes.units.size <= request.max_mixes, "no more mixes than are allowed", section)
  recipes
}

fn units_cell(units: Int, wanted: Int) -> Text {
  if units == wanted { return "{units}" }
  "({if units > wanted { "+" } else { "-" }}{(units - wanted).abs()}) {units}"
}

// Returns the cartons of each mix in a served store's row.
fn audit_order(store: Store, recipes: [List<Units>], fewest_off: Int, line: Str) -> List<Int> {
  cartons = cells_of(line)[1..].first_items(recipes.size).map(cell => number_in(cell))
  var units = List.filled(store.needs.size, 0)
  for mix, recipe in recipes {
    insist(cartons[mix] >= 0, "no negative cartons", line)
    for flavor, amount in recipe { units[flavor] += cartons[mix] * amount }
  }

  (surplus, shortage) = surplus_and_shortage(store, units)
  insist(fits(store, units), "an order within the limits", line)
  insist(surplus + shortage == fewest_off, "an order that's {fewest_off} units off", line)

  var row: List<Text> = [store.name]
  row.extend(cartons.map(count => "{count}"))
  for flavor, need in store.needs { row.push(units_cell(units[flavor], need.wanted)) }
  insist_on_row(line, row + ["{surplus}", "{shortage}"])
  cartons
}

fn audit_orders(chain: Chain, recipes: Recipes, misfits: [Int?], section: Str) {
  lines = section.lines()
  insist(lines[0].starts_with("Orders: "), "the orders", lines[0])
  insist_on_row(lines[1], ["Store"] + recipes.names + chain.flavors + ["Surplus", "Short"])
  insist(lines.size == chain.stores.size + 2, "a row for each store", "{lines.size} lines")
  var to_pack = List.filled(recipes.units.size, 0)
  for at, store in chain.stores {
    if misfits[at] is some(off) {
      for mix, count in audit_order(store, recipes.units, off, lines[at + 2]) {
        to_pack[mix] += count
      }
    } else {
      insist_on_row(lines[at + 2], [store.name, "unserved"])
    }
  }

  insist(recipes.to_pack == to_pack, "{to_pack} cartons to pack", "{recipes.to_pack}")
}

// Returns the unserved stores and the units off.
fn score_of(stores: [Store], misfits: [Int?]) -> (Int, Int) {
  var units_off = 0
  for at, store in stores {
    units_off += misfits[at] else store.needs.sum(need => Int(need.wanted))
  }

  (misfits.count(off => off is none), units_off)
}

fn score_row(name: Str, request: Request, misfits: [Int?], retooling: Int = 0) -> List<Text> {
  (unserved, units_off) = score_of(request.chain.stores, misfits)
  exact_fits = "{misfits.count(off => off == 0)} of {misfits.size}"
  if request.retool == 0 { return [name, "{unserved}", "{units_off}", exact_fits] }
  [name, "{unserved}", "{units_off}", "{retooling}", exact_fits]
}

fn audit_advice(request: Request, recipes: Recipes, misfits: [Int?], section: Str) {
  (lines, stores) = (section.lines(), request.chain.stores)
  var rows: List<List<Text>> = [["Mixes", "Unserved stores", "Units off", "Exact fits"]]
  if request.retool > 0 { rows[0].insert(3, "Retooling") }
  if request.current.is_empty() {
    insist(lines[0].starts_with("These are the best mixes found."), "no comparison", lines[0])
    rows.push(score_row("New", request, misfits))
    _ = audit_changes(request, recipes)
  } else if lines[0].starts_with("Keep the current mixes:") {
    are_current = recipes.units == request.current and recipes.names == request.current_names
    insist(are_current, "the current recipes", "{recipes.names} {recipes.units}")
    rows.push(score_row("Current", request, misfits))
  } else {
    today = stores.map(store => least_misfit(store, request.current))
    insist(lines[0].starts_with("Switch to the new mixes:"), "advice", lines[0])
    retooling = request.retool * recipes.units.count(recipe => not request.current.has(recipe))
    (unserved, units_off) = score_of(stores, misfits)
    insist(
      (unserved, units_off + retooling) < score_of(stores, today),
      "the new mixes to win",
      section,
    )
    rows.push(score_row("Current", request, today))
    rows.push(score_row("New", request, misfits, retooling))
    rows.extend(audit_changes(request, recipes).map(line => [line]))
    for at, store in stores {
      if today[at] is not none and misfits[at] is none {
        rows.push(["Warning: {store.name} is served today, but not by the new mixes."])
      }
    }
  }

  insist(lines.size == rows.size + 1, "{rows}", section)
  for at, row in rows { insist_on_row(lines[at + 1], row) }
}

// Returns the lines below a title. A section that would have none is left out.
fn body_of(title: Str, sections: [Str]) -> List<Text> {
  section = sections.first_where(text => text.starts_with("{title}\n")) else return []
  section.lines()[1..].map(line => "{line}")
}

pub data Findings { names: List<Text>, recipes: List<List<Units>>, unserved: Int }

// Fails at the first thing in the report that's false or missing.
pub fn audit(request: Request, report: Str) -> Findings {
  sections = report.split_text("\n\n")
  insist(sections.size >= 3, "advice, recipes and orders", report)
  recipes = audit_recipes(request, sections[1])
  misfits = request.chain.stores.map(store => least_misfit(store, recipes.units))
  audit_orders(request.chain, recipes, misfits, sections[2])
  audit_advice(request, recipes, misfits, sections[0])
  audit_unserved(request, recipes.units, misfits, body_of("Unserved", sections))
  audit_inexact(
    request,
    recipes.units,
    misfits,
    body_of("Why an exact fit is impossible", sections),
  )
  Findings {
    names: recipes.names,
    recipes: recipes.units,
    unserved: misfits.count(off => off is none),
  }
}
