// Finds a store's closest order in whole cartons. Unmixed cartons are ordered by rounding each
// flavor, unless that breaks the store's limits on its total. Everything else goes by branch and
// bound. Floats steer that search, but an order is only kept, and a branch only dropped, by
// arithmetic on whole numbers.

part proofs/bounds, proofs/equations, proofs/trades, proofs/search

import ./demand { Limits, Need, Store, Units }
import ./lattice
import ./mixes { Cartons, Mixes, is_step, orders_fill_cartons, orders_keep_step, units_in }
import ./relaxation { Evidence, Measure, Relaxation, value_tolerance }
import ./rounding { round_order }
import ./serving { Order, can_serve, is_closest, is_fit_to_send }

// The measures are each mix's count, then the number of cartons, and then each flavor's units.
type Equations { measures: List<Measure> = [], per_carton: List<List<Int>> = [] }

// No closest order has more cartons than this of one mix, since one fewer would still cover all
// that's wanted of its flavors, and every minimum.
fn most_cartons(store: Store) -> Int {
  claim is_plenty(result, store)

  var most = Int(store.total.minimum)
  for need in store.needs { most = max(most, max(need.wanted, need.limits.minimum)) }
  most
}

// Narrows limits to the multiples of `step` within them, up to `most`.
fn in_steps(limits: Limits, step: Int, most: Int) -> (Int, Int) {
  proved require step > 0 and most >= 0
  claim spans(result.0, result.1, limits, step, most)

  high = if limits.shelf is some(shelf) { min(Int(shelf), most) } else { most }
  (Int(limits.minimum).round_up(step), high - high % step)
}

fn measure_cartons(total: Limits, mixes: Mixes, most: Int) -> Measure {
  proved require most >= 0
  claim measures_cartons(result, total, mixes, most)

  size = mixes.packing.carton_size
  (least_units, most_units) = in_steps(total, size, most * mixes.recipes.size * size)
  measure = Measure { low: least_units / size, high: most_units / size }
  prove every rival: Cartons {
    if is_capped(rival.counts, mixes, most)
        and not total.are_broken_by(mixes.units_for(rival.counts).sum()) {
      measure.low <= rival.counts.sum() <= measure.high
    }
  } by {
    cartons_are_spanned(least_units, most_units, total, mixes, most, rival.counts)
  }

  measure
}

fn measure_flavor(need: Need, flavor: Size, mixes: Mixes, most: Int) -> Measure {
  proved require most >= 0
  claim measures_flavor(result, need, flavor, mixes, most)

  step = max(mixes.step_of(flavor), 1)
  (low, high) = in_steps(need.limits, step, most * mixes.recipes.sum(recipe => Int(recipe[flavor])))
  measure = Measure { low, high, target: need.wanted, price: 1, step }
  prove every rival: Cartons {
    if is_capped(rival.counts, mixes, most)
        and not need.limits.are_broken_by(units_in(mixes.recipes, rival.counts, flavor)) {
      allows(measure, units_in(mixes.recipes, rival.counts, flavor))
    }
  } by {
    flavor_is_spanned(low, high, need.limits, step, flavor, mixes, most, rival.counts)
  }

  measure
}

fn Equations.of(store: Store, mixes: Mixes, most: Int) -> Equations {
  proved require store.needs.size == mixes.packing.flavor_count and most >= 0
  claim result.describe(store, mixes, most)

  mix_count = mixes.recipes.size
  var equations = Equations {}
  for mix in 0..mix_count {
    equations.measures.push(Measure { low: 0, high: most })
    equations.per_carton.push(List.filled_by(mix_count, other => if other == mix { 1 } else { 0 }))
  }

  equations.measures.push(measure_cartons(store.total, mixes, most))
  equations.per_carton.push(List.filled(mix_count, 1))

  for flavor, need in store.needs {
    equations.measures.push(measure_flavor(need, flavor, mixes, most))
    equations.per_carton.push(mixes.recipes.map(recipe => Int(recipe[flavor])))
  }

  equations
}

// Returns a number that's at most `scale` times the cost of any order in a branch. For any slopes,
// an order's cost is the sum of (cost - slope * value) over the measures, plus the sum of
// slope * value. Each term of the first sum is least at a limit or the target, and the second is
// linear in the counts.
fn Equations.bound(self, branch: Relaxation, evidence: Evidence) -> i128 {
  claim result == @exact_bound(branch.measures(), evidence, @per_carton[0].size)

  scale = i128(evidence.scale)
  var bound: i128 = 0
  for at, slope in evidence.slopes {
    invariant bound == least_net_costs(branch.measures(), evidence, at)

    measure = branch.rows[at].measure
    price = scale * measure.price
    least_at = if slope > price {
      measure.high
    } else if slope < -price {
      measure.low
    } else {
      measure.target.clamp(measure.low, measure.high)
    }

    bound += scale * measure.cost(least_at) - i128(slope) * least_at
  }

  for mix in 0..@per_carton[0].size {
    invariant bound == @exact_bound(branch.measures(), evidence, mix)

    var gain: i128 = 0
    for at, slope in evidence.slopes {
      invariant gain == @gain_of(mix, evidence.slopes, at)

      gain += i128(slope) * @per_carton[at][mix]
    }

    count = branch.rows[mix].measure
    bound += gain * (if gain > 0 { count.low } else { count.high })
  }

  bound
}

// Says whether every order in a branch is at least `goal` units off. With no goal, it says whether
// the branch has no order at all.
fn Equations.rules_out(self, branch: Relaxation, evidence: Evidence, goal: Int?) -> Bool {
  proved require @is_well_formed() and evidence.slopes.size == branch.rows.size
  claim every rival: Cartons {
    if result and @admits(branch.measures(), rival.counts) {
      goal is some(off) and @cost_of(branch.measures(), rival.counts, @per_carton.size) >= off
    }
  } by {
    bound_is_sound(self, branch.measures(), evidence, rival.counts)
  }

  off = goal else return evidence.scale == 0 and @bound(branch, evidence) > 0
  @bound(branch, evidence) > i128(evidence.scale) * (off - 1)
}

// Chooses a measure to branch on, or none if the branch holds just one order. Fractional ones take
// turns, or two of them could push each other up a carton at a time while a third, which would
// settle the branch, waited. The number of cartons goes first, since fixing it does the most to
// raise the bound.
fn measure_to_split(branch: Relaxation, mix_count: Size) -> Size? {
  require mix_count < branch.rows.size
  claim if result is none { is_single(branch.measures(), mix_count) }

  var chosen: Size? = none, earliest = (false, 0, false, 0.0)
  for at, row in branch.rows {
    if row.measure.low == row.measure.high { continue }
    steps = row.value / F64(row.measure.step)
    fraction = (steps - steps.round()).abs()
    is_whole = fraction < value_tolerance

    // A flavor is only worth splitting if it's held at a demand that whole cartons can't meet.
    if at > mix_count and (is_whole or not row.is_pinned) { continue }
    turn = (is_whole, Int(row.times_narrowed), at != mix_count, -fraction)
    if chosen is none or turn < earliest { (chosen, earliest) = (at, turn) }
  }

  chosen
}

// Adds a branch's two halves to the stack, with the one that's nearer its answer on top.
fn split(take branch: Relaxation, at: Size, edit stack: List<Relaxation>) {
  claim every equations: Equations {
    every rival: Cartons {
      if equations.is_pending(old stack, rival.counts)
          or equations.is_in((old branch).measures(), rival.counts) {
        equations.is_pending(stack, rival.counts)
      }
    }
  }

  value = branch.rows[at].value
  Measure { low, high, step, .. } = branch.rows[at].measure
  below = value.floor().to_int_clamped(low, high - 1)
  cut = below - below.floor_mod(step)
  spec whole = branch.measures()
  var fewer = copy branch
  fewer.narrow(at, low, cut)
  branch.narrow(at, cut + step, high)
  proof halves_hold_all(whole, fewer.measures(), branch.measures(), at, cut)
  stack.push(fewer)
  stack.push(branch)
  if value < F64(cut) + F64(step) / 2.0 { stack.swap(stack.size - 2, stack.size - 1) }
}

// Cartons that can be traded for others with the same contents, such as two of 6 + 6 for one of
// 12 + 0 and one of 0 + 12. The earliest mix in a trade is given up, so that trades can't go round
// in circles.
type Trade { given: List<Size>, taken: List<Size>, earliest: Size }

fn Trade.is_fair(self, mixes: Mixes) -> Bool {
  proved require @given.size == mixes.recipes.size and @taken.size == mixes.recipes.size
  claim if result { is_trade(self, mixes) }

  @given[@earliest] > 0
    and @taken[..=@earliest].all(count => count == 0)
    and mixes.contents(@given) == mixes.contents(@taken)
}

// Looks for a trade among these mixes that gives up at most `most` cartons of each.
fn find_trade(mixes: Mixes, among: [Size], most: Int) -> Trade? {
  claim if result is some(trade) { is_trade(trade, mixes) }

  by_flavor = List.filled_by(
    mixes.packing.flavor_count,
    flavor => among.map(mix => mixes.recipes[mix][flavor]),
  )
  rules = lattice.rules_of(by_flavor, among.size)
  balance = try rules.first_where(rule => rule.step.is_zero())
  first = try balance.weights.find_where(weight => not weight.is_zero())
  no_cartons = List.filled(mixes.recipes.size, Size(0))
  var trade = Trade { given: no_cartons, taken: no_cartons, earliest: among[first] }
  for at, weight in balance.weights {
    edit side = if weight.sign() == balance.weights[first].sign() {
      trade.given
    } else {
      trade.taken
    }

    side[among[at]] = try Size.of(try weight.abs().to_int())
  }

  if trade.given.any(count => count > most) { return none }
  if not trade.is_fair(mixes) {
    panic("a trade that was derived from the recipes isn't fair")
  }

  trade
}

// Lists of caps on each mix's count. `found` between them hold each order that can't be traded and
// is within any of `covered`.
type Caps { found: List<List<Int>> = [], covered: Set<List<Int>> = Set() }

// Many mixes have countless trades, and finding one takes about the cube of their number. Those
// that are left unfound only cost the search more branches.
const max_trade_work = 1_000_000

// An order that can't make a trade has too few cartons of some mix that the trade gives up.
fn Caps.cover(edit self, caps: List<Int>, mixes: Mixes, most: Int) {
  proved require caps.size == mixes.recipes.size and @are_sound(mixes)
  claim @are_sound(mixes) and covers(@found, caps, mixes)
  claim (old @found).is_prefix_of(@found)

  if @covered.has(caps) { return }
  uncapped = List.filled_by(caps.size, mix => Size(mix)).filter(mix => caps[mix] == most)
  has_time = @covered.size * caps.size.pow(3) < max_trade_work
  if has_time and find_trade(mixes, uncapped, most) is some(trade) {
    for mix, count in reverse trade.given {
      invariant every rival: Cartons {
        if is_under(rival.counts, caps)
            and not can_trade(rival.counts, mixes)
            and any later in mix..caps.size { rival.counts[later] < trade.given[later] } {
          is_under_any(rival.counts, @found)
        }
      }

      if count == 0 { continue }
      var lower = copy caps
      lower[mix] = count - 1
      @cover(lower, mixes, most)
    }
  } else {
    @found.push(caps)
  }

  @covered.add(caps)
}

// Trades turn any order into one that has too few of some mix to trade again. These branches cover
// only such orders, which leaves out the countless others that tie with them.
fn branches_without_trades(equations: Equations, mixes: Mixes, most: Int) -> List<Relaxation> {
  proved require equations.is_well_formed() and equations.mix_count() == mixes.recipes.size
  claim every rival: Cartons {
    if equations.admits(equations.measures, rival.counts)
        and is_capped(rival.counts, mixes, most)
        and not can_trade(rival.counts, mixes) {
      equations.is_pending(result, rival.counts)
    }
  }

  var all_caps = Caps {}
  all_caps.cover(List.filled(mixes.recipes.size, most), mixes, most)
  all_caps.found.map(caps => equations.branch_under(caps))
}

fn Equations.branch_under(self, caps: [Int]) -> Relaxation {
  claim every rival: Cartons {
    if @is_well_formed()
        and caps.size == @mix_count()
        and @admits(@measures, rival.counts)
        and is_under(rival.counts, caps) {
      @is_in(result.measures(), rival.counts)
    }
  } by {
    counts_are_measured(self, rival.counts)
  }

  var branch = Relaxation.new(@measures, @per_carton)
  for mix, cap in caps {
    invariant every at, measure in @measures {
      branch.measures()[at]
        == if at < mix { Measure { ..measure, low: 0, high: caps[at] } } else { measure }
    }

    branch.narrow(mix, 0, cap)
  }

  branch
}

// `order` is none if no order is within the store's limits. `branches` measures the work done.
pub data Solution { order: Order?, branches: Int }

pub data TooHard { branches: Int }

// Looking for trades is slow, so only a search that reaches `restart_at` branches does it.
pub fn solve(store: Store, mixes: Mixes, max_branches: Int, restart_at: Int = 20_000) -> Solution {
  require store.needs.size == mixes.packing.flavor_count
  claim if succeeds and result.order is some(order) { is_fit_to_send(order, store, mixes) }
  claim if succeeds { is_closest(result.order, store, mixes) }
  claim if mixes.are_unmixed() and store.total == Limits {} { succeeds }

  if mixes.are_unmixed() {
    order = round_order(store, mixes)
    if store.accepts(order.delivered) { return Solution { order, branches: 1 } }

    // Unless it's the total that's refused, some flavor's limits allow no number of cartons.
    if store.total.allow(order.delivered.sum()) { return Solution { order: none, branches: 1 } }
  }

  most = most_cartons(store)
  equations = Equations.of(store, mixes, most)
  proof contenders_are_admitted(equations, store, mixes, most)
  if equations.measures.any(measure => measure.low > measure.high) {
    proof search_is_complete(none, none, store, mixes, most)
    return Solution { order: none, branches: 1 }
  }

  mix_count = mixes.recipes.size
  var best: Order? = none, best_off: Int? = none, branches = 0
  var stack: List<Relaxation> = [Relaxation.new(equations.measures, equations.per_carton)]
  loop {
    // Only checked orders are kept, so they're fit to send however the search goes.
    invariant if best is some(order) { is_fit_to_send(order, store, mixes) }

    // `best_off` is how far off the best order is.
    invariant is_misfit_of(best, best_off, store)

    // Each contender is either no closer than the best order, or in a branch that's still to come.
    invariant every rival: Cartons {
      if is_contender(rival.counts, store, mixes, most) {
        is_matched(rival.counts, best_off, store, mixes)
          or equations.is_pending(stack, rival.counts)
      }
    }

    if branches == restart_at { stack = branches_without_trades(equations, mixes, most) }

    var branch = stack.pop() else break
    if branches >= max_branches { fail TooHard { branches } }
    branches += 1
    evidence = branch.solve()
    proof branch_keeps_costs(equations, branch.measures(), store, mixes, most)
    if equations.rules_out(branch, evidence, best_off) { continue }

    cartons = branch.rows[..mix_count].map(row => {
      Size(row.value.round().to_int_clamped(row.measure.low, row.measure.high))
    })

    delivered = mixes.contents(cartons)
    proof if is_single(branch.measures(), mix_count) {
      branch_has_one_order(equations, branch.measures(), cartons, delivered, mixes)
    }

    if store.accepts(delivered)
        and (best_off is not some(off) or store.units_off(delivered) < off) {
      best_off = store.units_off(delivered)
      best = Order { cartons, delivered }
      if equations.rules_out(branch, evidence, best_off) { continue }
    }

    if measure_to_split(branch, mix_count) is some(at) { split(branch, at, edit stack) }
  }

  proof search_is_complete(best, best_off, store, mixes, most)
  Solution { order: best, branches }
}
