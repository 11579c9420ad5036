// Words why a store is unserved, and why its demand has no exact fit.

import big { Integer }
import ./demand { Store }
import ./divisibility { Reason, Rulebook, weigh }
import ./lattice { Rule }
import ./mixes { Cartons, Mixes }
import ./obstacles { find_obstacle }
import ./plans { Plan }
import ./serving { can_serve }

fn why_unserved(store: Store, mixes: Mixes, flavors: [Text]) -> Text {
  // This makes the sentence for a store with no plain obstacle true.
  proved require every order: Cartons { not can_serve(order.counts, store, mixes) }

  obstacle = find_obstacle(store, mixes)
    else return "every order of these mixes that reaches its minimums passes a shelf limit"
  size = mixes.packing.carton_size
  match obstacle {
    :too_few_shelves(least, most) => "it needs at least {least} units, but has shelves for {most}"
    :no_whole_cartons(least, most) =>
      "it takes {least} to {most} units, and no multiple of {size} is in that range"
    :missing_flavor(flavor, minimum) =>
      "it needs at least {minimum} {flavors[flavor]}, which is in no mix"
    :flavor_step(flavor, minimum, shelf, step) =>
      "it takes {minimum} to {shelf} {flavors[flavor]}, which only comes in multiples of {step}"
  }
}

pub fn unserved_stores(plan: Plan, flavors: [Text]) -> Text {
  var lines = ""
  for outcome in plan.outcomes {
    if outcome.order is none {
      lines.add("  {outcome.store.name}: {why_unserved(outcome.store, plan.mixes, flavors)}.\n")
    }
  }

  if lines.is_empty() { "" } else { "Unserved\n{lines}" }
}

// Writes a weighted sum, such as "yuzu - 3 × ume", with the terms that are added first.
fn formula(weights: [Integer], flavors: [Text]) -> Text {
  var added = List<Text>(), subtracted = ""
  for flavor, weight in weights {
    factor = if weight.magnitude.to_u64() == 1 { "" } else { "{weight.magnitude} × " }
    if weight.sign() > 0 { added.push("{factor}{flavors[flavor]}") }
    if weight.sign() < 0 { subtracted.add(" - {factor}{flavors[flavor]}") }
  }

  (added.join(" + ") + subtracted).trim()
}

fn statement(reason: Reason, flavors: [Text]) -> Text {
  step = reason.rule.step
  match reason.subject {
    :carton_size => "Every order totals a multiple of the carton size, {step}."
    :flavor(flavor) if step.is_zero() => "No mix has any {flavors[flavor]}."
    :flavor(flavor) =>
      "In every mix, and so in every order, {flavors[flavor]} is a multiple of {step}."
    :several_flavors => {
      value = if step.is_zero() { "0" } else { "a multiple of {step}" }
      "In every mix, and so in every order, {formula(reason.rule.weights, flavors)} is {value}."
    }
  }
}

fn breach(store: Store, rule: Rule) -> Text {
  proved require rule.weights.size == store.needs.size

  sum = weigh(rule.weights, store.wanted())
  division = sum.div_rem_floor(rule.step) else return "{store.name} would need {sum}"
  "{store.name} would need {sum}, which leaves {division.remainder}"
}

// A reason, and the stores that it applies to.
type Group { heading: Text, lines: List<Text> = [] }

pub fn inexact_fits(plan: Plan, flavors: [Text]) -> Text {
  book = Rulebook.of(plan.mixes)
  var by_rule = book.reasons.map(reason => Group { heading: statement(reason, flavors) })
  var by_limits = Group { heading: "What's wanted is outside the store's own limits." }
  var by_sign = Group {
    heading: "The numbers divide, but it would take a negative number of cartons.",
  }

  for outcome in plan.outcomes {
    if outcome.is_exact() { continue }
    store = outcome.store
    broken = book.broken_by(store.wanted())
    for at in broken { by_rule[at].lines.push(breach(store, book.reasons[at].rule)) }
    if not store.accepts(store.wanted()) {
      by_limits.lines.push(store.name)
    } else if broken.is_empty() {
      by_sign.lines.push(store.name)
    }
  }

  var text = ""
  for group in by_rule + [by_limits, by_sign] {
    if not group.lines.is_empty() { text.add("  {group.heading}\n") }
    for line in group.lines { text.add("    {line}\n") }
  }

  if text.is_empty() { "" } else { "Why an exact fit is impossible\n{text}" }
}
