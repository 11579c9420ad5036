// Words why a store is unserved, and why its demand has no exact fit.

import big { Integer }
import ./demand { Store }
import ./divisibility { Reason, Rulebook, weigh }
import ./lattice { Rule }
import ./mixes { Mixes }
import ./plans { Plan }

fn why_unserved(store: Store, mixes: Mixes, flavors: [Text]) -> Text {
  (room, size) = (store.room(), mixes.packing.carton_size)
  if room.most is some(most) and not room.fits_cartons_of(size) {
    if room.least > most {
      return "it needs at least {room.least} units, but has shelves for {most}"
    }

    return "it takes {room.least} to {most} units, and no multiple of {size} is in that range"
  }

  for flavor, need in store.needs {
    (name, step, minimum) = (flavors[flavor], mixes.step_of(flavor), Int(need.limits.minimum))
    if step == 0 and minimum > 0 {
      return "it needs at least {minimum} {name}, which is in no mix"
    }

    if step > 0 and need.limits.shelf is some(shelf) and minimum.round_up(step) > shelf {
      return "it takes {minimum} to {shelf} {name}, which only comes in multiples of {step}"
    }
  }

  "every order of these mixes that reaches its minimums passes a shelf limit"
}

pub fn unserved_stores(plan: Plan, flavors: [Text]) -> Text {
  var lines = ""
  for outcome in plan.outcomes {
    if outcome.order is none {
      lines.add("  {outcome.store.name}: {why_unserved(outcome.store, plan.mixes, flavors)}.\n")
    }
  }

  if lines.is_empty() { "" } else { "Unserved\n{lines}" }
}

// Writes a weighted sum, such as "yuzu - 3 × ume", with the terms that are added first.
fn formula(weights: [Integer], flavors: [Text]) -> Text {
  var added = List<Text>(), subtracted = ""
  for flavor, weight in weights {
    factor = if weight.magnitude.to_u64() == 1 { "" } else { "{weight.magnitude} × " }
    if weight.sign() > 0 { added.push("{factor}{flavors[flavor]}") }
    if weight.sign() < 0 { subtracted.add(" - {factor}{flavors[flavor]}") }
  }

  (added.join(" + ") + subtracted).trim()
}

fn statement(reason: Reason, flavors: [Text]) -> Text {
  step = reason.rule.step
  match reason.subject {
    :carton_size => "Every order totals a multiple of the carton size, {step}."
    :flavor(flavor) if step.is_zero() => "No mix has any {flavors[flavor]}."
    :flavor(flavor) =>
      "In every mix, and so in every order, {flavors[flavor]} is a multiple of {step}."
    :several_flavors => {
      value = if step.is_zero() { "0" } else { "a multiple of {step}" }
      "In every mix, and so in every order, {formula(reason.rule.weights, flavors)} is {value}."
    }
  }
}

fn breach(store: Store, rule: Rule) -> Text {
  proved require rule.weights.size == store.needs.size

  sum = weigh(rule.weights, store.wanted())
  division = sum.div_rem_floor(rule.step) else return "{store.name} would need {sum}"
  "{store.name} would need {sum}, which leaves {division.remainder}"
}

// A reason, and the stores that it applies to.
type Group { heading: Text, lines: List<Text> = [] }

pub fn inexact_fits(plan: Plan, flavors: [Text]) -> Text {
  book = Rulebook.of(plan.mixes)
  var by_rule = book.reasons.map(reason => Group { heading: statement(reason, flavors) })
  var by_limits = Group { heading: "What's wanted is outside the store's own limits." }
  var by_sign = Group {
    heading: "The numbers divide, but it would take a negative number of cartons.",
  }

  for outcome in plan.outcomes {
    if outcome.is_exact() { continue }
    store = outcome.store
    broken = book.broken_by(store.wanted())
    for at in broken { by_rule[at].lines.push(breach(store, book.reasons[at].rule)) }
    if not store.accepts(store.wanted()) {
      by_limits.lines.push(store.name)
    } else if broken.is_empty() {
      by_sign.lines.push(store.name)
    }
  }

  var text = ""
  for group in by_rule + [by_limits, by_sign] {
    if not group.lines.is_empty() { text.add("  {group.heading}\n") }
    for line in group.lines { text.add("    {line}\n") }
  }

  if text.is_empty() { "" } else { "Why an exact fit is impossible\n{text}" }
}
