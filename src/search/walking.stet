// Walks from a set to better ones. It shakes the set, lets swaps settle it, and moves there unless
// that's worse.

import random
import ../demand { Store }
import ../mixes { Mixes }
import ../plans { Plan }
import ../terms { Terms }
import ./conforming { conform }
import ./drawing { fresh_mixes, shake }
import ./trials { challenge, evaluate, ordered_mixes, settle }

// The search starts afresh after this many shakes in a row that don't help.
const patience = 60

type Walk { latest: Plan, best: Plan, work_left: Int }

// Both plans are for these stores, with the packing and terms of `start`.
spec fn Walk.is_from(self, start: Plan, stores: [Store]) -> Bool {
  @latest.is_for(stores)
    and @latest.has_packing_and_terms_of(start)
    and @best.is_for(stores)
    and @best.has_packing_and_terms_of(start)
}

fn Walk.new(stores: [Store], take start: Plan, work: Int) -> Walk {
  proved require start.is_for(stores)
  claim result.is_from(old start, stores)

  var work_left = work
  settled = settle(stores, start, edit work_left)
  Walk { latest: settled, best: settled, work_left }
}

fn Walk.is_over(self) -> Bool { @work_left <= 0 or @best.is_unbeatable() }

// Returns the plan that a proposed set settles into, or none if the set is too hard.
fn Walk.visit(edit self, stores: [Store], take proposed: Mixes, edit rng: random.Rng) -> Plan? {
  proved require proposed.packing == @latest.mixes.packing
  claim if result is some(plan) {
    plan.is_for(stores) and plan.has_packing_and_terms_of(@latest)
  }

  mixes = conform(proposed, @latest.terms, edit rng)
  solved = try evaluate(stores, mixes, @latest.terms, edit @work_left)
  settle(stores, solved, edit @work_left)
}

fn Walk.move_to(edit self, take next: Plan) {
  if next.score.beats(@best.score) { @best = next }
  @latest = next
}

// Shakes the latest set, and says whether that helped.
fn Walk.step(edit self, stores: [Store], edit rng: random.Rng) -> Bool {
  proved require @is_from(@latest, stores)
  claim @is_from(old @latest, stores)

  shaken = shake(ordered_mixes(@latest), stores, edit rng)
  next = @visit(stores, shaken, edit rng) else return false
  has_helped = next.score.beats(@latest.score)
  if not @latest.score.beats(next.score) { @move_to(next) }
  has_helped
}

// Moves to a fresh set, even a worse one. Fresh sets may all be too hard, so after one that is, the
// walk builds on the latest set for a while.
fn Walk.start_afresh(edit self, stores: [Store], edit rng: random.Rng) {
  proved require @is_from(@latest, stores)
  claim @is_from(old @latest, stores)

  fresh = fresh_mixes(stores, @latest.mixes.packing, edit rng)
  next = @visit(stores, fresh, edit rng) else return
  @move_to(next)
}

// Returns the best plan on a walk that starts afresh whenever shakes stop helping.
pub fn search(stores: [Store], take start: Plan, work: Int, edit rng: random.Rng) -> Plan {
  proved require start.is_for(stores)
  claim result.is_for(stores) and result.has_packing_and_terms_of(old start)

  var walk = Walk(stores, start, work), setbacks = 0

  // Starting afresh is the quickest way to fill a set that has room for more mixes.
  if walk.latest.mixes.recipes.size < walk.latest.mixes.packing.max_mixes { setbacks = patience }
  while not walk.is_over() {
    invariant walk.is_from(old start, stores)

    if setbacks < patience {
      setbacks = if walk.step(stores, edit rng) { 0 } else { setbacks + 1 }
    } else {
      walk.start_afresh(stores, edit rng)
      setbacks = 0
    }
  }

  walk.best
}

// Returns the best plan on a walk that never starts afresh.
pub fn refine(stores: [Store], take start: Plan, work: Int, edit rng: random.Rng) -> Plan {
  proved require start.is_for(stores)

  var walk = Walk(stores, start, work)
  while not walk.is_over() {
    invariant walk.is_from(old start, stores)

    _ = walk.step(stores, edit rng)
  }

  walk.best
}

// Designs mixes for `stand_ins` on `terms`, and takes them if they beat `plan` for the real stores.
pub fn redraft(
  stores: [Store],
  take plan: Plan,
  stand_ins: [Store],
  terms: Terms,
  work: Int,
  edit rng: random.Rng,
) -> Plan {
  proved require plan.is_for(stores)
  claim result.is_for(stores) and result.has_packing_and_terms_of(plan)

  start = Plan.attempt(stand_ins, plan.mixes, terms, work) catch _ { return plan }
  draft = search(stand_ins, start, work, edit rng)
  challenge(stores, plan, draft.mixes, work)
}
