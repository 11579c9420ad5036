// Audits the section "Why an exact fit is impossible": each rule has to hold for every recipe, each
// store below it has to break it, and no store may lack a reason.

part of audit

const outside_limits = "What's wanted is outside the store's own limits."
const negative_cartons = "The numbers divide, but it would take a negative number of cartons."
const every_mix = "In every mix, and so in every order, "

// A line about one store, and the heading that it's under.
data Note { heading: Text, line: Text }

fn notes_by_store(lines: [Text]) -> Map<Text, List<Note>> {
  var notes = Map<Text, List<Note>>(), heading = ""
  for line in lines {
    if line.strip_prefix("    ") is some(text) {
      notes.get_or_insert(text.cut(' ').0, []).push(Note { heading, line: text })
    } else {
      heading = line.trim()
    }
  }

  notes
}

// Returns the note that's due if `sum` isn't a multiple of `step`.
fn breach(heading: Str, store: Store, sum: Int, step: Int) -> Note? {
  if step == 0 {
    return if sum == 0 { none } else { Note { heading, line: "{store.name} would need {sum}" } }
  }

  if sum % step == 0 { return none }
  Note { heading, line: "{store.name} would need {sum}, which leaves {sum.floor_mod(step)}" }
}

// Returns the notes that are due about the carton size and single flavors.
fn plain_notes(store: Store, request: Request, recipes: [List<Units>]) -> List<Note> {
  by_size = "Every order totals a multiple of the carton size, {request.size}."
  var notes: List<Note?> = [
    breach(by_size, store, store.needs.sum(need => Int(need.wanted)), request.size),
  ]
  for flavor, name in request.chain.flavors {
    var step = Int(recipes.map(recipe => recipe[flavor]).max() else 0)
    while step > 0 and recipes.any(recipe => recipe[flavor] % step != 0) { step -= 1 }
    heading = if step == 0 {
      "No mix has any {name}."
    } else {
      "{every_mix}{name} is a multiple of {step}."
    }

    notes.push(breach(heading, store, store.needs[flavor].wanted, step))
  }

  notes.filter_map(note => note)
}

// Works out a formula such as "yuzu - 3 × ume".
fn evaluate(formula: Str, flavors: [Text], units: [Int]) -> Int {
  var sum = 0, factor = 1
  for word in formula.words() {
    if word == "-" {
      factor = -1
    } else if flavors.find_where(name => name == word) is some(flavor) {
      sum += factor * units[flavor]
      factor = 1
    } else if word != "+" and word != "×" {
      factor *= number_in(word)
    }
  }

  sum
}

// Any true rule about several flavors will do, so this reads the printed one and tries it.
fn combined_note(heading: Str, store: Store, flavors: [Text], recipes: [List<Units>]) -> Note {
  (formula, some(value)) = heading.trim_prefix(every_mix).trim_suffix(".").cut_text(" is ")
    else fail Fault { message: "expected a rule that {store.name} breaks: {heading}" }
  step = number_in(value.trim_prefix("a multiple of "))
  for recipe in recipes {
    sum = evaluate(formula, flavors, recipe)
    insist(breach(heading, store, sum, step) is none, "a rule that {recipe} obeys", heading)
  }

  breach(heading, store, evaluate(formula, flavors, wanted_by(store)), step)
    else fail Fault { message: "expected {store.name} to break the rule: {heading}" }
}

fn wanted_by(store: Store) -> List<Int> { store.needs.map(need => Int(need.wanted)) }

fn audit_inexact(request: Request, recipes: [List<Units>], misfits: [Int?], lines: [Text]) {
  var unread = notes_by_store(lines)
  for at, store in request.chain.stores {
    if misfits[at] == 0 { continue }
    printed = unread.swap_remove(store.name)
      else fail Fault { message: "expected a reason for {store.name}" }
    does_divide = is_whole_combination(wanted_by(store), recipes)
    var due = plain_notes(store, request, recipes)
    if due.is_empty() and not does_divide {
      due.push(combined_note(printed[0].heading, store, request.chain.flavors, recipes))
    }

    if not fits(store, wanted_by(store)) {
      due.push(Note { heading: outside_limits, line: store.name })
    } else if does_divide {
      due.push(Note { heading: negative_cartons, line: store.name })
    }

    insist(printed == due, "{due}", "{printed}")
  }

  insist(unread.is_empty(), "no reason for a store that's fitted exactly", "{unread}")
}
