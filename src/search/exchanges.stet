// Exchanges whole mixes between sets, so that a few strict stores get the mixes that they need and
// the rest of the chain keeps its own.

part of rescue

// Mixes are exchanged from one start at most this many times, each on a larger sample.
const max_exchanges = 3

// At most this many of the stores that one set leaves out join the sample.
const max_left_out = 40

// Tries a recipe in each mix's place and in an empty one, and takes the best of those if it helps.
fn bring_in(stores: [Store], take plan: Plan, recipe: List<Units>, edit work_left: Int) -> Plan {
  proved require plan.is_for(stores)
  claim result.is_for(stores) and result.has_packing_and_terms_of(old plan)

  (packing, terms, recipes) = (plan.mixes.packing, plan.terms, plan.mixes.recipes)
  if recipes.has(recipe) { return plan }

  for place in 0..min(recipes.size + 1, packing.max_mixes) {
    invariant plan.is_for(stores) and plan.has_packing_and_terms_of(old plan)

    var changed = recipes + [recipe]
    if place < recipes.size { _ = changed.swap_remove(place) }
    if work_left <= 0 or not terms.allow(changed) { continue }
    next = evaluate(stores, pack(packing, changed), terms, edit work_left) else continue
    if next.score.beats(plan.score) { plan = next }
  }

  plan
}

// Returns up to `most` of the unserved stores, leaving out those that no mixes could serve.
fn sample_unserved(plan: Plan, most: Int, edit rng: random.Rng) -> List<Store> {
  unserved = hopeful_outcomes(plan, outcome => outcome.order is none)
  rng.sample(unserved, min(unserved.size, most)).map(outcome => outcome.store)
}

// Brings in these recipes, and mixes of their own for unserved stores, for as long as that helps.
fn exchange_mixes(
  stores: [Store],
  take plan: Plan,
  recipes: [List<Units>],
  edit rng: random.Rng,
  edit work_left: Int,
) -> Plan {
  proved require plan.is_for(stores)
  claim result.is_for(stores) and result.has_packing_and_terms_of(old plan)

  packing = plan.mixes.packing
  loop {
    before = plan.score
    unserved = sample_unserved(plan, packing.max_mixes, edit rng)
    own = Reach.of_added_mixes(packing)
      .stand_ins(unserved)
      .map(stand_in => recipe_like(stand_in.wanted(), packing, edit rng))
    for recipe in own + recipes { plan = bring_in(stores, plan, recipe, edit work_left) }
    if not plan.score.beats(before) { return plan }
  }
}

// Stores that stand for the chain, with their share of the retooling in `terms`. Those in
// `left_out` were unserved by a recent set, and join the others before the next exchange.
type Sample { stores: List<Store>, terms: Terms, left_out: List<Store> }

// Returns none if neither plan leaves out a store that might be served.
fn Sample.draw(stores: [Store], first: Plan, plan: Plan, edit rng: random.Rng) -> Sample? {
  left_out =
    sample_unserved(first, max_left_out, edit rng) + sample_unserved(plan, max_left_out, edit rng)
  if left_out.is_empty() { return none }

  count = min(stores.size, sample_size)
  Sample {
    stores: rng.sample(stores, count),
    terms: plan.terms.for_sample(count, stores.size),
    left_out,
  }
}

// Brings `recipes` into `mixes` for the sample, and takes that set if it beats `plan` for the whole
// chain. An exchange may drop a store that the sample lacks, and is then redone with that store.
fn exchange_on_sample(
  stores: [Store],
  take plan: Plan,
  mixes: Mixes,
  recipes: [List<Units>],
  edit sample: Sample,
  work: Int,
  edit rng: random.Rng,
) -> Plan {
  proved require plan.is_for(stores) and mixes.packing == plan.mixes.packing
  claim result.is_for(stores) and result.has_packing_and_terms_of(old plan)

  // `share_places` starts from two sets, which get half of the work each.
  var work_left = work / 2
  for _ in 0..max_exchanges {
    for store in sample.left_out { sample.stores.push_unique(store) }
    start = evaluate(sample.stores, mixes, sample.terms, edit work_left) else break
    draft = exchange_mixes(sample.stores, start, recipes, edit rng, edit work_left)
    if draft.mixes == mixes { break }

    next = Plan.attempt(stores, draft.mixes, plan.terms, work) catch _ { break }
    sample.left_out = sample_unserved(next, max_left_out, edit rng)
    if next.score.beats(plan.score) { plan = next }
    if work_left <= 0 or sample.left_out.all(store => sample.stores.has(store)) { break }
  }

  plan
}

// Unlike `redraft`, this never starts afresh, which would drop the strict stores again.
fn refine_on_sample(
  stores: [Store],
  take plan: Plan,
  sample: Sample,
  work: Int,
  edit rng: random.Rng,
) -> Plan {
  proved require plan.is_for(stores)
  claim result.is_for(stores) and result.has_packing_and_terms_of(old plan)

  start = Plan.attempt(sample.stores, plan.mixes, sample.terms, work) catch _ { return plan }
  challenge(stores, plan, refine(sample.stores, start, work, edit rng).mixes, work)
}

// A set wins by serving one more store, however badly it suits the rest, and a large chain's sample
// seldom has that store. So `plan` may have given up mixes that the rest need, which `first` had.
// This shares the places between the two, on a sample that has the stores that they leave out.
pub fn share_places(
  stores: [Store],
  take plan: Plan,
  first: Plan,
  work: Int,
  edit rng: random.Rng,
) -> Plan {
  proved require plan.is_for(stores) and first.has_packing_and_terms_of(plan)
  claim result.is_for(stores) and result.has_packing_and_terms_of(old plan)

  if plan.is_unbeatable() { return plan }

  var sample = Sample.draw(stores, first, plan, edit rng) else return plan
  recipes = Set.of(plan.terms.recipes() + first.mixes.recipes + plan.mixes.recipes).keys()
  for mixes in [first.mixes, plan.mixes] {
    plan = exchange_on_sample(stores, plan, mixes, recipes, edit sample, work, edit rng)
  }

  // With fewer places, the rest may need other mixes. It's worth a search if they've lost a tenth.
  if 10 * plan.score.units_off <= 11 * first.score.units_off { return plan }
  refine_on_sample(stores, plan, sample, work, edit rng)
}
