// Designs a set of mixes, by running the stages in src/search in turn. Each takes the best plan so
// far, and returns one that's no worse. The same seed always gives the same design. The stages
// share one stream of random numbers, so adding or moving a draw changes what later ones find.

import random
import ./demand { Store }
import ./mixes { Packing }
import ./plans { Plan, stands_against_unmixed }
import ./search/drawing { pack, sample_recipe }
import ./search/finishing { finish }
import ./search/listing { try_every_set }
import ./search/rescue { fit_tight_stores, serve_more, share_places }
import ./search/trials { challenge, sample_size }
import ./search/walking { redraft, search }
import ./terms { Terms }

// Without current mixes the search starts from one mix, since that's never too hard to solve.
fn single_mix(stores: [Store], packing: Packing, edit rng: random.Rng) -> Plan {
  claim result.is_for(stores) and result.mixes.packing == packing and result.terms == Terms {}

  mixes = pack(packing, [sample_recipe(stores, packing, edit rng)])
  Plan.attempt(stores, mixes, Terms {}, spare_work: 0) catch _ {
    panic("one mix only takes a few branches")
  }
}

pub data Effort { work: Size, seed: Int }

// The new set is designed on the current plan's terms.
pub fn design(stores: [Store], packing: Packing, current: Plan?, effort: Effort) -> Plan {
  require not stores.is_empty()
  require current is not none or packing.fits_sleeves()
  proved require if current is some(today) {
    today.is_for(stores) and today.mixes.packing == packing
  }

  claim result.is_for(stores) and result.mixes.packing == packing
  claim result.terms == (current?.terms else Terms {})
  claim result.terms.are_sorted(result.mixes.recipes)
  claim result.wastes_no_place(stores, effort.work)
  claim if result.terms.unmixed_with_pins(packing) is not none {
    stands_against_unmixed(result.score, stores, packing, result.terms, effort.work)
  }

  var rng = random.new(effort.seed)
  var start = current else single_mix(stores, packing, edit rng)

  // The same work tries far more sets on a sample, so the whole chain only has to improve on those.
  if stores.size > sample_size {
    terms = start.terms.for_sample(sample_size, stores.size)
    start = redraft(stores, start, rng.sample(stores, sample_size), terms, effort.work, edit rng)
  }

  // With loose limits this is usually enough, and the next two stages return at once.
  var best = search(stores, start, effort.work, edit rng)

  // Deduction goes first, since it often serves every store, and then `serve_more` skips its two
  // searches. The other way round, tight limits took about twice as long.
  best = fit_tight_stores(stores, best, effort.work, edit rng)
  best = serve_more(stores, best, effort.work, edit rng)

  // Any of those may have served a few stores at the cost of the rest, so this has to follow them.
  best = share_places(stores, best, start, effort.work, edit rng)

  // These rivals don't build on the best plan. Trying every set is skipped if that's unbeatable.
  best = try_every_set(stores, best, effort.work)
  if best.terms.unmixed_with_pins(packing) is some(rival) {
    best = challenge(stores, best, rival, effort.work)
  }

  // This comes last, since any other stage may leave a spare mix or an empty place.
  finish(stores, best, effort.work)
}
