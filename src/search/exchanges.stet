// Exchanges whole mixes between sets, so that a few strict stores get the mixes that they need and
// the rest of the chain keeps its own.

part of rescue

// Mixes are exchanged from one start at most this many times, each on a larger sample.
const max_exchanges = 3

// Tries a recipe in each mix's place and in an empty one, and takes the best of those if it helps.
fn bring_in(stores: [Store], take plan: Plan, recipe: List<Units>, edit work_left: Int) -> Plan {
  proved require plan.is_for(stores)
  claim result.is_for(stores) and result.has_packing_and_terms_of(old plan)

  (packing, terms, recipes) = (plan.mixes.packing, plan.terms, plan.mixes.recipes)
  if recipes.has(recipe) { return plan }

  for place in 0..min(recipes.size + 1, packing.max_mixes) {
    invariant plan.is_for(stores) and plan.has_packing_and_terms_of(old plan)

    var changed = recipes + [recipe]
    if place < recipes.size { _ = changed.swap_remove(place) }
    if work_left <= 0 or not terms.allow(changed) { continue }
    next = evaluate(stores, pack(packing, changed), terms, edit work_left) else continue
    if next.score.beats(plan.score) { plan = next }
  }

  plan
}

// Returns up to `most` of the unserved stores, leaving out those that no mixes could serve.
fn sample_unserved(plan: Plan, most: Int, edit rng: random.Rng) -> List<Store> {
  unserved = hopeful_outcomes(plan, outcome => outcome.order is none)
  rng.sample(unserved, min(unserved.size, most)).map(outcome => outcome.store)
}

// Brings in these recipes, and mixes of their own for unserved stores, for as long as that helps.
fn exchange_mixes(
  stores: [Store],
  take plan: Plan,
  recipes: [List<Units>],
  edit rng: random.Rng,
  edit work_left: Int,
) -> Plan {
  proved require plan.is_for(stores)
  claim result.is_for(stores) and result.has_packing_and_terms_of(old plan)

  packing = plan.mixes.packing
  loop {
    before = plan.score
    unserved = sample_unserved(plan, packing.max_mixes, edit rng)
    own = Reach.of_added_mixes(packing)
      .stand_ins(unserved)
      .map(stand_in => recipe_like(stand_in.wanted(), packing, edit rng))
    for recipe in own + recipes { plan = bring_in(stores, plan, recipe, edit work_left) }
    if not plan.score.beats(before) { return plan }
  }
}

// A set wins by serving one more store, however badly it suits the rest, and a large chain's sample
// seldom has that store. So `plan` may have given up mixes that the rest need, which `first` had.
// This shares the places between the two, on a sample that has the stores that they leave out.
pub fn share_places(
  stores: [Store],
  take plan: Plan,
  first: Plan,
  work: Int,
  edit rng: random.Rng,
) -> Plan {
  proved require plan.is_for(stores) and first.has_packing_and_terms_of(plan)
  claim result.is_for(stores) and result.has_packing_and_terms_of(old plan)

  var left_out =
    sample_unserved(first, panel_size, edit rng) + sample_unserved(plan, panel_size, edit rng)
  if left_out.is_empty() or plan.is_unbeatable() { return plan }

  var sample = rng.sample(stores, min(stores.size, sample_size))
  terms = plan.terms.for_sample(sample.size, stores.size)
  recipes = Set.of(terms.recipes() + first.mixes.recipes + plan.mixes.recipes).keys()
  for mixes in [first.mixes, plan.mixes] {
    var work_left = work / 2

    // An exchange may drop a store that the sample lacks, and is then made again with that store.
    for _ in 0..max_exchanges {
      for store in left_out { sample.push_unique(store) }
      start = evaluate(sample, mixes, terms, edit work_left) else break
      draft = exchange_mixes(sample, start, recipes, edit rng, edit work_left)
      if draft.mixes == mixes { break }

      next = Plan.attempt(stores, draft.mixes, plan.terms, work) catch _ { break }
      left_out = sample_unserved(next, panel_size, edit rng)
      if next.score.beats(plan.score) { plan = next }
      if work_left <= 0 or left_out.all(store => sample.has(store)) { break }
    }
  }

  // With fewer places, the rest may need other mixes. It's worth a search if they've lost a tenth.
  // That doesn't start afresh, since a fresh set would drop the strict stores again.
  if 10 * plan.score.units_off <= 11 * first.score.units_off { return plan }
  start = Plan.attempt(sample, plan.mixes, terms, work) catch _ { return plan }
  challenge(stores, plan, refine(sample, start, work, edit rng).mixes, work)
}
