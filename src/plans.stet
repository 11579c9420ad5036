// What one set of mixes means for the whole chain, and which of two sets to recommend.

part proofs/moving

import parallel
import ./demand { Limits, Store, Units }
import ./mixes { Cartons, Mixes, Packing, moved_up, units_in }
import ./orders { Solution, solve }
import ./serving { Order, can_serve, is_closest, is_fit_to_send }
import ./terms { Terms }

// A store with no order is unserved.
pub data Outcome { store: Store, order: Order? }

// An unserved store gets nothing, so it's short of all that it wants.
spec fn Outcome.misfit(self) -> Int {
  @store.misfit(
    if @order is some(order) { order.delivered } else { List.filled(@store.needs.size, 0) }
  )
}

pub fn Outcome.units_off(self) -> Int {
  claim result == @misfit()

  if @order is some(order) { return @store.units_off(order.delivered) }
  @store.units_off(List.filled(@store.needs.size, 0))
}

pub fn Outcome.is_exact(self) -> Bool { @order is not none and @units_off() == 0 }

pub data Score { unserved: Int, units_off: Int, retooling: Int = 0 }

pub fn Score.beats(self, other: Score) -> Bool {
  (@unserved, @units_off + @retooling) < (other.unserved, other.units_off + other.retooling)
}

pub type Plan {
  pub readonly mixes: Mixes,
  pub readonly terms: Terms,
  pub readonly outcomes: List<Outcome>,
  pub readonly score: Score,
  pub readonly branches: Int,
}
  claim @terms.allow(@mixes.recipes)
  claim @terms.allow_sleeves(@mixes.recipes, @mixes.packing)
  claim every outcome in @outcomes { outcome.store.needs.size == @mixes.packing.flavor_count }
  claim every outcome in @outcomes {
    if outcome.order is some(order) { is_fit_to_send(order, outcome.store, @mixes) }
  }
  claim every outcome in @outcomes { is_closest(outcome.order, outcome.store, @mixes) }
  claim @score.unserved == @outcomes.count(outcome => outcome.order is none)
  claim @score.units_off == @outcomes.sum(outcome => outcome.misfit())
  claim @score.retooling == @terms.retool * @terms.added_count(@mixes.recipes)

// Says whether no set with an added mix could win, even if it fitted every store exactly.
pub fn Plan.is_unbeatable(self) -> Bool {
  if not @mixes.packing.fits_sleeves() { return true }
  if not @terms.may_add(1) or @terms.pinned().size == @mixes.packing.max_mixes { return true }
  not Score { unserved: 0, units_off: 0, retooling: @terms.retool }.beats(@score)
}

pub spec fn Plan.is_for(self, stores: [Store]) -> Bool {
  @outcomes.size == stores.size and every at, store in stores { @outcomes[at].store == store }
}

pub spec fn Plan.has_packing_and_terms_of(self, other: Plan) -> Bool {
  @mixes.packing == other.mixes.packing and @terms == other.terms
}

pub spec fn Plan.has_stores_of(self, other: Plan) -> Bool {
  @outcomes.size == other.outcomes.size
    and every at, outcome in @outcomes { outcome.store == other.outcomes[at].store }
}

// Nearly every store takes far fewer branches than this. The rest mostly want huge quantities, so
// that countless orders tie.
pub const usual_branches = 10_000

// Work is counted and not timed, so that every machine gives the same report.
pub fn work_per_branch(mixes: Mixes) -> Int { mixes.recipes.size + mixes.packing.flavor_count }

spec fn is_answer(found: Solution?, store: Store, mixes: Mixes) -> Bool {
  store.needs.size == mixes.packing.flavor_count
    and if found is some(solution) {
      is_closest(solution.order, store, mixes)
        and if solution.order is some(order) { is_fit_to_send(order, store, mixes) }
    } else {
      not mixes.are_unmixed() or store.total != Limits {}
    }
}

// Solves the stores side by side, and adds up their branches. One that's too hard has no solution.
pub fn solve_each(
  stores: [Store],
  mixes: Mixes,
  max_branches: Int,
  edit branches: Int,
) -> List<Solution?> {
  claim result.size == stores.size
  claim every at, store in stores { is_answer(result[at], store, mixes) }

  solutions =
    parallel.map(stores, store => some(solve(store, mixes, max_branches)) catch _ { none })
  branches += solutions.sum(solution => solution?.branches else max_branches)
  solutions
}

// Stores are solved this many at a time, so that a set that's too hard isn't tried on them all.
const batch_size = 500

pub data HardStore { name: Text, branches: Int }

// The stores that need more than the usual branches share `spare_work`. If that runs out it fails,
// so that no plan holds a guess.
pub fn Plan.attempt(stores: [Store], take mixes: Mixes, terms: Terms, spare_work: Int) -> Plan {
  require terms.allow(mixes.recipes)
  require terms.allow_sleeves(mixes.recipes, mixes.packing)
  claim if succeeds {
    result.is_for(stores) and result.mixes == mixes and result.terms == terms
  }

  // However little work is allowed, and however many flavors and stores there are.
  claim if mixes.are_unmixed() and stores.all(store => store.total == Limits {}) { succeeds }

  var quick = List<Solution?>(), outcomes = List<Outcome>()
  var branches = 0, spare_branches = spare_work / work_per_branch(mixes)
  for at, store in stores {
    invariant at <= quick.size <= stores.size
      and every known, found in quick { is_answer(found, stores[known], mixes) }

    if at == quick.size {
      batch = stores[at..].first_items(batch_size)
      quick.append(solve_each(batch, mixes, usual_branches, edit branches))
    }

    if quick[at] is some(solution) {
      outcomes.push(Outcome { store, order: solution.order })
    } else {
      solution = solve(store, mixes, spare_branches) catch _ {
        fail HardStore { name: store.name, branches: branches + spare_branches }
      }

      branches += solution.branches
      spare_branches -= solution.branches
      outcomes.push(Outcome { store, order: solution.order })
    }
  }

  score = Score {
    unserved: outcomes.count(outcome => outcome.order is none),
    units_off: outcomes.sum(outcome => outcome.units_off()),
    retooling: terms.retooling(mixes.recipes),
  }

  Plan { mixes, terms, outcomes, score, branches }
}

// Unmixed cartons and the pinned mixes were solved for these stores and didn't beat `score`, or
// `work` wasn't enough.
pub spec fn stands_against_unmixed(
  score: Score,
  stores: [Store],
  packing: Packing,
  terms: Terms,
  work: Int,
) -> Bool {
  (any Plan.attempt returned rival {
    rival.is_for(stores)
      and terms.unmixed_with_pins(packing) == rival.mixes
      and rival.terms == terms
      and not rival.score.beats(score)
  })
    or any Plan.attempt(tried, mixes, _, spare_work) failed _ {
      tried == stores and terms.unmixed_with_pins(packing) == mixes and spare_work == work
    }
}

// The plan's mixes and one more were solved for these stores and didn't beat it, or `work` wasn't
// enough.
pub spec fn Plan.stands_without(self, recipe: List<Units>, stores: [Store], work: Int) -> Bool {
  (any Plan.attempt returned rival {
    rival.is_for(stores)
      and rival.mixes.recipes == @mixes.recipes + [recipe]
      and rival.has_packing_and_terms_of(self)
      and not rival.score.beats(@score)
  })
    or any Plan.attempt(tried, mixes, _, spare_work) failed _ {
      tried == stores and mixes.recipes == @mixes.recipes + [recipe] and spare_work == work
    }
}

// If the plan leaves a place empty, no mix that it retires would be of use there.
pub spec fn Plan.wastes_no_place(self, stores: [Store], work: Int) -> Bool {
  @mixes.recipes.size == @mixes.packing.max_mixes or every mix in @terms.current {
    @mixes.recipes.has(mix.recipe) or @stands_without(mix.recipe, stores, work)
  }
}

// Has a mix change places with the one before it, in the set and in every order.
fn Plan.move_up(edit self, mix: Size) {
  claim @score == old @score and @has_packing_and_terms_of(old self)
  claim @has_stores_of(old self)
  claim @mixes.recipes == moved_up(old @mixes.recipes, mix)

  spec before = self
  @mixes.move_up(mix)
  for at in 0..@outcomes.size {
    if edit @outcomes[at].order is some(order) { order.cartons.swap(mix - 1, mix) }
  }

  proof moving_keeps_plan(before, @mixes, @outcomes, mix)
}

// The stores aren't solved again, since that could be too hard with the mixes in another order.
pub fn Plan.sort_mixes(edit self) {
  claim @terms.are_sorted(@mixes.recipes)
  claim @score == old @score and @has_packing_and_terms_of(old self)
  claim @has_stores_of(old self)

  var mix = 1
  while mix < @mixes.recipes.size {
    if mix > 0 and @terms.is_misplaced(@mixes.recipes, mix) {
      @move_up(mix)
      mix -= 1
    } else {
      mix += 1
    }
  }
}

// Returns how many cartons of a mix the whole chain orders.
pub fn Plan.cartons_of(self, mix: Size) -> Int {
  @outcomes.sum(outcome => if outcome.order is some(order) { order.cartons[mix] } else { 0 })
}

pub type Advice =
  | start(designed: Plan)
  | keep(current: Plan)
  | switch(current: Plan, designed: Plan)

// The plan that the merchandiser is told to follow.
pub spec fn Advice.chosen(self) -> Plan {
  match self {
    :start(plan) | :keep(plan) | :switch(_, plan) => plan
  }
}

pub fn advise(take current: Plan?, take designed: Plan) -> Advice {
  proved require if current is some(today) { today.score.retooling == 0 }
  claim if current is none { result == :start(designed) }
  claim if current is some(today) {
    if designed.score.unserved < today.score.unserved
        or (designed.score.unserved == today.score.unserved
          and today.score.units_off - designed.score.units_off > designed.score.retooling) {
      result == :switch(today, designed)
    } else {
      result == :keep(today)
    }
  }

  // Nobody retools the packing line only to send every store what it gets today.
  claim if result is :switch(before, after) { after.outcomes != before.outcomes }

  today = current else return :start(designed)
  if designed.score.beats(today.score) { :switch(today, designed) } else { :keep(today) }
}
