// The stages that try to serve stores which the plain search leaves out: `fit_tight_stores`,
// `serve_more` and, in exchanges.stet, `share_places`.

part exchanges

import random
import ../demand { Store, Units }
import ../mixes { Mixes, Packing }
import ../plans { Outcome, Plan }
import ../terms { Terms }
import ./conforming { conform, recipe_near }
import ./deduction { deduce_recipes }
import ./drawing { pack, recipe_like }
import ./reach { Reach }
import ./trials { challenge, evaluate, sample_size, settle, work_per_set }
import ./walking { redraft, refine, search }

// Mixes are deduced from at most this many stores, and each guess is judged on the same ones.
const panel_size = 40

// Returns the chosen outcomes, without those of stores that no set could serve.
fn hopeful_outcomes(plan: Plan, is_chosen: fn(Outcome) -> Bool) -> List<Outcome> {
  reach = Reach.of_any_set(plan.mixes.packing, plan.terms)
  plan.outcomes.filter(outcome => is_chosen(outcome) and reach.might_serve(outcome.store))
}

// Says whether each flavor that the store wants is limited to a range of a quarter of a carton.
fn is_tight(store: Store, carton_size: Int) -> Bool {
  store.needs.all(need => {
    need.wanted == 0
      or (need.limits.shelf is some(shelf) and shelf - need.limits.minimum <= carton_size / 4)
  })
}

// Returns the best of many guesses at the mixes that these stores' demands are made of.
fn deduce_plan(
  stores: [Store],
  packing: Packing,
  terms: Terms,
  work: Int,
  edit rng: random.Rng,
) -> Plan? {
  claim if result is some(plan) { plan.mixes.packing == packing and plan.terms == terms }

  demands = Reach.of_any_set(packing, terms).stand_ins(stores).map(stand_in => stand_in.wanted())
  var best: Plan? = none, work_left = work
  while work_left > 0 {
    work_left -= work_per_set
    guess = deduce_recipes(demands, packing, edit rng, edit work_left) else continue
    mixes = pack(packing, guess.map(units => recipe_near(units, packing, terms, edit rng)))
    solved = evaluate(stores, conform(mixes, terms, edit rng), terms, edit work_left) else continue
    next = settle(stores, solved, edit work_left)
    if next.is_unbeatable() { return next }
    if best is not some(plan) or next.score.beats(plan.score) { best = next }
  }

  best
}

// Tries mixes that are worked out from what the tight stores and the unserved ones want.
pub fn fit_tight_stores(stores: [Store], take plan: Plan, work: Int, edit rng: random.Rng) -> Plan {
  proved require plan.is_for(stores)
  claim result.is_for(stores) and result.has_packing_and_terms_of(plan)

  if plan.is_unbeatable() { return plan }

  packing = plan.mixes.packing
  demanding = hopeful_outcomes(plan, outcome => {
    outcome.order is none or is_tight(outcome.store, packing.carton_size)
  })

  // One demand says nothing about how it divides into mixes.
  if demanding.size < 2 or demanding.all(outcome => outcome.is_exact()) { return plan }

  panel = rng.sample(demanding, min(demanding.size, panel_size)).map(outcome => outcome.store)
  terms = plan.terms.for_sample(panel.size, demanding.size)
  draft = deduce_plan(panel, packing, terms, work, edit rng) else return plan
  drafted = challenge(stores, plan, draft.mixes, work)
  if drafted.score.beats(plan.score) { search(stores, drafted, work, edit rng) } else { plan }
}

// Under tight limits nearly every set serves nobody, so the search can't tell which are close. This
// tries again from mixes that are designed without the flavors' limits.
pub fn serve_more(stores: [Store], take plan: Plan, work: Int, edit rng: random.Rng) -> Plan {
  proved require plan.is_for(stores)
  claim result.is_for(stores) and result.has_packing_and_terms_of(plan)

  stand_ins = Reach.of_any_set(plan.mixes.packing, plan.terms).stand_ins(stores)
  served = stores.size - plan.score.unserved
  if served == stand_ins.size { return plan }

  sample = rng.sample(stand_ins, min(stand_ins.size, sample_size))

  // Serving another store is worth any retooling.
  drafted = redraft(stores, plan, sample, Terms { ..plan.terms, retool: 0 }, work, edit rng)
  if drafted.score.beats(plan.score) { search(stores, drafted, work, edit rng) } else { plan }
}
