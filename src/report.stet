// Words the advice for the merchandiser.

import unicode { Align }
import ./explanations
import ./input { key_of }
import ./plans { Advice, Plan }
import ./serving { Order }
import ./terms { NamedMix }

// Kept mixes have their current names, and the rest get numbers that no current mix has.
fn name_new_set(designed: Plan) -> List<NamedMix> {
  claim result.map(mix => mix.recipe) == designed.mixes.recipes

  current = designed.terms.current
  taken = Set.of(current.map(mix => key_of(mix.name)))
  var named = List<NamedMix>(), number = 1
  for mix, recipe in designed.mixes.recipes {
    if designed.terms.source_of(designed.mixes.recipes, mix) is some(source) {
      named.push(NamedMix { name: current[source].name, recipe })
    } else {
      while taken.has(key_of("Mix {number}")) { number += 1 }
      named.push(NamedMix { name: "Mix {number}", recipe })
      number += 1
    }
  }

  named
}

// Returns the advised mixes, as the report names and orders them, without their pins.
pub fn advised_mixes(advice: Advice) -> List<NamedMix> {
  proved require if advice is :keep(today) { today.mixes.recipes == today.terms.recipes() }
  claim result.map(mix => mix.recipe) == advice.chosen().mixes.recipes

  match advice {
    :keep(today) => today.terms.current.map(mix => NamedMix { ..mix, is_pinned: false })
    :start(designed) | :switch(_, designed) => name_new_set(designed)
  }
}

// The first column holds names, and the rest hold numbers.
fn tabulate(rows: [List<Text>]) -> Text {
  alignments = List.filled_by(rows[0].size, at => if at == 0 { Align.left } else { Align.right })
  unicode.format_table(rows, alignments)
}

fn row_of(name: Str, cells: [Text]) -> List<Text> {
  var row: List<Text> = [name]
  row.extend(cells)
  row
}

fn score_header(plan: Plan) -> List<Text> {
  var header: List<Text> = ["Mixes", "Unserved stores", "Units off"]
  if plan.terms.retool > 0 { header.push("Retooling") }
  header + ["Exact fits"]
}

fn score_row(name: Str, plan: Plan) -> List<Text> {
  exact_fits = plan.outcomes.count(outcome => outcome.is_exact())
  var row: List<Text> = [name, "{plan.score.unserved}", "{plan.score.units_off}"]
  if plan.terms.retool > 0 { row.push("{plan.score.retooling}") }
  row + ["{exact_fits} of {plan.outcomes.size}"]
}

fn summary(advice: Advice, mix_names: [Text]) -> Text {
  match advice {
    :start(designed) =>
      "These are the best mixes found. Give --current to compare them with today's.\n"
        + tabulate([score_header(designed), score_row("New", designed)])
    :keep(current) => "Keep the current mixes: no set that was tried beats them.\n"
      + tabulate([score_header(current), score_row("Current", current)])
    :switch(current, designed) => "Switch to the new mixes: they beat the current ones.\n"
      + tabulate([score_header(current), score_row("Current", current), score_row("New", designed)])
      + changes(designed, mix_names)
      + dropped_stores(current, designed)
  }
}

fn name_line(label: Str, names: [Text]) -> Text {
  if names.is_empty() { "" } else { "{label}: {names.join(", ")}\n" }
}

fn changes(designed: Plan, mix_names: [Text]) -> Text {
  kept_count = designed.mixes.recipes.count(recipe => designed.terms.is_current(recipe))
  current_names = designed.terms.current.map(mix => mix.name)
  name_line("Kept", mix_names[..kept_count])
    + name_line("Added", mix_names[kept_count..])
    + name_line("Retired", current_names.filter(name => not mix_names.has(name)))
}

fn dropped_stores(current: Plan, designed: Plan) -> Text {
  var warnings = ""
  for at, outcome in designed.outcomes {
    if outcome.order is none and current.outcomes[at].order is not none {
      warnings.add("Warning: {outcome.store.name} is served today, but not by the new mixes.\n")
    }
  }

  warnings
}

fn recipes(plan: Plan, mix_names: [Text], flavors: [Text]) -> Text {
  var rows: List<List<Text>> = [row_of("Mix", flavors) + ["Cartons to pack"]]
  for mix, recipe in plan.mixes.recipes {
    rows.push(row_of(mix_names[mix], recipe.map(units => "{units}")) + ["{plan.cartons_of(mix)}"])
  }

  "Recipes, for cartons of {plan.mixes.packing.carton_size}\n{tabulate(rows)}"
}

fn order_cells(order: Order, wanted: [Int]) -> List<Text> {
  var cells = order.cartons.map(count => "{count}"), surplus = 0, short = 0
  for flavor, units in order.delivered {
    extra = units - wanted[flavor]
    if extra > 0 {
      surplus += extra
      cells.push("(+{extra}) {units}")
    } else if extra < 0 {
      short -= extra
      cells.push("({extra}) {units}")
    } else {
      cells.push("{units}")
    }
  }

  cells + ["{surplus}", "{short}"]
}

fn store_orders(plan: Plan, mix_names: [Text], flavors: [Text]) -> Text {
  var rows: List<List<Text>> = [row_of("Store", mix_names) + flavors + ["Surplus", "Short"]]
  for outcome in plan.outcomes {
    rows.push(match outcome.order {
      some(order) => row_of(outcome.store.name, order_cells(order, outcome.store.wanted()))
      none => row_of(outcome.store.name, ["unserved"])
    })
  }

  "Orders: cartons of each mix, then units of each flavor (over or under what's wanted)\n"
    + tabulate(rows)
}

pub fn report(advice: Advice, flavors: [Text]) -> Text {
  proved require if advice is :keep(today) { today.mixes.recipes == today.terms.recipes() }
  claim before summary(given, _) { given == advice }
  claim before recipes(shown, _, _) { shown == advice.chosen() }
  claim before store_orders(shown, _, _) { shown == advice.chosen() }
  claim before explanations.unserved_stores(shown, _) { shown == advice.chosen() }
  claim before explanations.inexact_fits(shown, _) { shown == advice.chosen() }

  plan = match advice {
    :start(chosen) | :keep(chosen) | :switch(_, chosen) => chosen
  }

  mix_names = advised_mixes(advice).map(mix => mix.name)
  sections = [
    summary(advice, mix_names),
    recipes(plan, mix_names, flavors),
    store_orders(plan, mix_names, flavors),
    explanations.unserved_stores(plan, flavors),
    explanations.inexact_fits(plan, flavors),
  ]
  sections.filter(section => not section.is_empty()).join("\n")
}
