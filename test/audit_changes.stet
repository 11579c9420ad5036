// Audits the names and the order of a new set's mixes.

part of audit

// Returns the names that mixes without a current one get, in order.
fn free_names(request: Request, count: Int) -> List<Text> {
  taken = request.current_names.map(name => name.lower_ascii())
  List
    .filled_by(count + taken.size, at => "Mix {at + 1}")
    .filter(name => not taken.has(name.lower_ascii()))
}

// Of current mixes that share a recipe, those that are pinned are kept, or else the first.
fn may_be_kept(request: Request, at: Int) -> Bool {
  recipe = request.current[at]
  if request.pinned.any(pin => request.current[pin] == recipe) { return request.pinned.has(at) }
  request.current.find(recipe) == at
}

// Returns the lines that say which mixes are kept, added and retired.
fn audit_changes(request: Request, recipes: Recipes) -> List<Text> {
  var names = List<Text>(), units = List<List<Units>>(), retired = List<Text>()
  var rest = copy recipes.units
  for at, recipe in request.current {
    if may_be_kept(request, at) and rest.find(recipe) is some(mix) {
      names.push(request.current_names[at])
      units.push(rest.remove(mix))
    } else {
      insist(not request.pinned.has(at), "a pinned mix to be kept", request.current_names[at])
      retired.push(request.current_names[at])
    }
  }

  names.extend(free_names(request, rest.size)[..rest.size])
  units.extend(rest.filter(recipe => request.current.has(recipe)))
  kept_count = units.size
  units.extend(rest.filter(recipe => not request.current.has(recipe)).sorted().reversed())
  insist(recipes.names == names, "the names {names}", "{recipes.names}")
  insist(recipes.units == units, "the order {units}", "{recipes.units}")

  added = names.size - kept_count
  insist(added <= (request.changes else added), "no more changes than are allowed", "{added}")

  var lines = List<Text>()
  if kept_count > 0 { lines.push("Kept: {names[..kept_count].join(", ")}") }
  if kept_count < names.size { lines.push("Added: {names[kept_count..].join(", ")}") }
  if not retired.is_empty() { lines.push("Retired: {retired.join(", ")}") }
  lines
}
