// Proves that the search loses nothing by leaving out orders that have too many cartons of a mix,
// or that could be traded for others.

part of orders

spec fn is_trade(trade: Trade, mixes: Mixes) -> Bool {
  trade.given.size == mixes.recipes.size
    and trade.taken.size == mixes.recipes.size
    and trade.earliest < mixes.recipes.size
    and trade.given[trade.earliest] > 0
    and every mix in 0..=trade.earliest { trade.taken[mix] == 0 }
    and every flavor in 0..mixes.packing.flavor_count {
      units_in(mixes.recipes, trade.given, flavor) == units_in(mixes.recipes, trade.taken, flavor)
    }
}

spec fn can_give(counts: [Int], trade: Trade) -> Bool {
  every mix, count in trade.given { item(counts, mix) >= count }
}

spec fn can_trade(counts: [Int], mixes: Mixes) -> Bool {
  any trade: Trade { is_trade(trade, mixes) and can_give(counts, trade) }
}

spec fn is_under(counts: [Int], caps: [Int]) -> Bool {
  counts.size == caps.size and every mix, cap in caps { 0 <= counts[mix] <= cap }
}

spec fn is_under_any(counts: [Int], found: [List<Int>]) -> Bool {
  any caps in found { is_under(counts, caps) }
}

spec fn covers(found: [List<Int>], caps: [Int], mixes: Mixes) -> Bool {
  every rival: Cartons {
    if is_under(rival.counts, caps) and not can_trade(rival.counts, mixes) {
      is_under_any(rival.counts, found)
    }
  }
}

spec fn Caps.are_sound(self, mixes: Mixes) -> Bool {
  every caps in @covered { covers(@found, caps, mixes) }
}

// The search only has to consider these orders.
spec fn is_contender(counts: [Int], store: Store, mixes: Mixes, most: Int) -> Bool {
  can_serve(counts, store, mixes)
    and is_capped(counts, mixes, most)
    and not can_trade(counts, mixes)
}

// An order has been found, which is `off` units off, and these cartons come no closer.
spec fn is_matched(counts: [Int], off: Int?, store: Store, mixes: Mixes) -> Bool {
  off is some(least) and least <= store.misfit(mixes.units_for(counts))
}

spec fn contenders_are_matched(off: Int?, store: Store, mixes: Mixes, most: Int) -> Bool {
  every rival: Cartons {
    if is_contender(rival.counts, store, mixes, most) {
      is_matched(rival.counts, off, store, mixes)
    }
  }
}

spec fn capped(counts: [Int], most: Int) -> [Int] { counts.map(count => min(count, most)) }

spec fn traded(counts: [Int], trade: Trade) -> [Int] {
  range_list(0, counts.size)
    .map(mix => counts[mix] - item(trade.given, mix) + item(trade.taken, mix))
}

// Reads the first counts as the digits of a number, which each trade makes smaller.
spec fn rank(counts: [Int], most: Int, digits: Int) -> Int {
  claim result >= 0

  if digits <= 0 or most < 0 { return 0 }
  rank(counts, most, digits - 1) * (most + 1) + min(max(item(counts, digits - 1), 0), most)
}

// Capping and trading, in turn, lead from any order to a contender that's at least as close.
proof fn contenders_suffice(off: Int?, store: Store, mixes: Mixes, most: Int, counts: [Int]) {
  require is_plenty(most, store) and contenders_are_matched(off, store, mixes, most)
  require can_serve(counts, store, mixes)
  claim is_matched(counts, off, store, mixes)
  decreases rank(counts, most, counts.size)

  fewer = Cartons { counts: capped(counts, most) }
  capping_is_harmless(store, mixes, most, counts)
  prove every trade: Trade {
    if is_trade(trade, mixes) and can_give(fewer.counts, trade) {
      is_matched(fewer.counts, off, store, mixes)
    }
  } by {
    next = traded(fewer.counts, trade)
    trading_is_harmless(mixes, fewer.counts, trade)
    rank_falls(counts, next, most, trade.earliest, counts.size)
    contenders_suffice(off, store, mixes, most, next)
  }
}

proof fn rank_falls(before: [Int], after: [Int], most: Int, earliest: Int, digits: Int) {
  require 0 <= earliest and 0 <= item(after, earliest) < min(item(before, earliest), most)
  require every mix in 0..earliest { item(after, mix) <= item(before, mix) }
  claim rank(after, most, digits) <= rank(before, most, digits)
  claim if digits > earliest { rank(after, most, digits) < rank(before, most, digits) }

  if digits > 0 { rank_falls(before, after, most, earliest, digits - 1) }
}

proof fn trading_is_harmless(mixes: Mixes, counts: [Int], trade: Trade) {
  require is_trade(trade, mixes) and counts.size == mixes.recipes.size
  claim mixes.units_for(traded(counts, trade)) == mixes.units_for(counts)

  prove every flavor in 0..mixes.packing.flavor_count {
    units_in(mixes.recipes, traded(counts, trade), flavor)
      == units_in(mixes.recipes, counts, flavor)
  } by {
    units_are_traded(mixes.recipes, counts, trade, flavor)
  }
}

proof fn units_are_traded(recipes: [List<Units>], counts: [Int], trade: Trade, flavor: Int) {
  require recipes.size <= counts.size
  claim units_in(recipes, traded(counts, trade), flavor)
    == units_in(recipes, counts, flavor)
      - units_in(recipes, trade.given, flavor)
      + units_in(recipes, trade.taken, flavor)

  if recipes.size > 0 {
    units_are_traded(recipes[..recipes.size - 1], counts, trade, flavor)
  }
}

// A quantity is as it was, or else smaller but still plenty.
spec fn is_trimmed(after: Int, before: Int, most: Int) -> Bool {
  0 <= after <= before and (after == before or after >= most)
}

proof fn capping_is_harmless(store: Store, mixes: Mixes, most: Int, counts: [Int]) {
  require is_plenty(most, store) and can_serve(counts, store, mixes)
  claim can_serve(capped(counts, most), store, mixes)
  claim store.misfit(mixes.units_for(capped(counts, most))) <= store.misfit(mixes.units_for(counts))

  (before, after) = (mixes.units_for(counts), mixes.units_for(capped(counts, most)))
  prove every flavor in 0..before.size { is_trimmed(after[flavor], before[flavor], most) } by {
    flavor_is_trimmed(mixes.recipes, counts, most, flavor)
  }

  total_is_trimmed(after, before, most)
}

proof fn flavor_is_trimmed(recipes: [List<Units>], counts: [Int], most: Int, flavor: Int) {
  require most >= 0 and every count in counts { count >= 0 }
  claim is_trimmed(
    units_in(recipes, capped(counts, most), flavor),
    units_in(recipes, counts, flavor),
    most,
  )

  if recipes.size > 0 {
    flavor_is_trimmed(recipes[..recipes.size - 1], counts, most, flavor)
  }
}

proof fn total_is_trimmed(after: [Int], before: [Int], most: Int) {
  require after.size == before.size
  require every flavor in 0..after.size { is_trimmed(after[flavor], before[flavor], most) }
  claim is_trimmed(after.sum(), before.sum(), most)

  if after.size > 0 {
    total_is_trimmed(after[..after.size - 1], before[..after.size - 1], most)
  }
}
