// Audits the sentences under "Unserved", by listing all that could truly be said of each store.

part of audit

fn has_multiple(low: Int, high: Int, step: Int) -> Bool {
  for units in low..=high {
    if units % step == 0 { return true }
  }

  false
}

fn reasons_about_total(store: Store, size: Int) -> List<Text> {
  var minimums = 0, shelves: Int? = 0
  for need in store.needs {
    minimums += need.limits.minimum
    shelves = if shelves is some(sum) and need.limits.shelf is some(shelf) {
      sum + shelf
    } else {
      none
    }
  }

  if store.total.shelf is some(shelf) { shelves = min(Int(shelf), shelves else shelf) }
  least = max(minimums, store.total.minimum)
  most = shelves else return []
  if least > most {
    return ["it needs at least {least} units, but has shelves for {most}"]
  }

  if has_multiple(least, most, size) { return [] }
  ["it takes {least} to {most} units, and no multiple of {size} is in that range"]
}

fn reasons_about_flavor(name: Str, limits: Limits, amounts: [Units]) -> List<Text> {
  (minimum, largest) = (Int(limits.minimum), Int(amounts.max() else 0))
  var reasons = List<Text>()
  if largest == 0 and minimum > 0 {
    reasons.push("it needs at least {minimum} {name}, which is in no mix")
  }

  shelf = limits.shelf else return reasons
  for step in 2..=largest {
    if amounts.all(amount => amount % step == 0) and not has_multiple(minimum, shelf, step) {
      reasons.push("it takes {minimum} to {shelf} {name}, which only comes in multiples of {step}")
    }
  }

  reasons
}

fn reasons_for(store: Store, request: Request, recipes: [List<Units>]) -> List<Text> {
  var reasons = reasons_about_total(store, request.size)
  for flavor, name in request.chain.flavors {
    amounts = recipes.map(recipe => recipe[flavor])
    reasons.append(reasons_about_flavor(name, store.needs[flavor].limits, amounts))
  }

  // This is true of any unserved store, so it's only accepted if nothing plainer is.
  if reasons.is_empty() {
    reasons.push("every order of these mixes that reaches its minimums passes a shelf limit")
  }

  reasons
}

fn audit_unserved(request: Request, recipes: [List<Units>], misfits: [Int?], lines: [Text]) {
  insist(
    lines.size == misfits.count(off => off is none),
    "a line for each unserved store",
    "{lines}",
  )
  var listed = 0
  for at, store in request.chain.stores {
    if misfits[at] is not none { continue }
    true_lines = reasons_for(store, request, recipes).map(reason => "  {store.name}: {reason}.")
    insist(true_lines.has(lines[listed]), "one of {true_lines}", lines[listed])
    listed += 1
  }
}
