import random
import /test/model { least_misfit }
import ./demand { Need, Units }
import ./helpers {
  fewest_units_off, mixes_of, random_mixes, random_store, realistic_mixes, realistic_store,
  tidy_mixes, trading_case, wanting,
}

const plenty = 1_000_000

test "an exact fit is found" {
  expect solve(wanting([14, 16]), mixes_of([[4, 2], [2, 4]]), plenty).order
    == Order { cartons: [2, 3], delivered: [14, 16] }
}

test "limits outrank closeness" {
  mixes = mixes_of([[3, 3]])
  store = wanting([7, 7])
  expect solve(store, mixes, plenty).order?.cartons == [2]
  expect solve(Store { ..store, total: Limits { minimum: 13 } }, mixes, plenty).order?.cartons
    == [3]
  expect solve(Store { ..store, total: Limits { shelf: 11 } }, mixes, plenty).order?.cartons == [1]
  expect solve(Store { ..store, total: Limits { minimum: 7, shelf: 11 } }, mixes, plenty).order
    is none
}

test "a minimum of a flavor that's in no mix can't be met" {
  store = Store { name: "a", needs: [Need { wanted: 6 }, Need { limits: Limits { minimum: 1 } }] }
  expect solve(store, mixes_of([[6, 0]]), plenty).order is none
}

test "the largest quantities are solved exactly" {
  mixes = mixes_of([[7, 3, 2], [1, 9, 2], [2, 2, 8]])
  expect solve(wanting([880_010, 960_014, 800_012]), mixes, plenty).order?.cartons
    == [100_001, 60_001, 60_001]
}

test "the order is as close as any that trying them all finds" {
  var rng = random.new(each(0..40))
  for _ in 0..40 {
    flavors = rng.between(1, 4)
    mixes = random_mixes(edit rng, rng.between(1, 4), flavors, rng.between(4, 9))
    store = random_store(edit rng, flavors, 12)
    fewest = fewest_units_off(store, mixes.recipes, 13)
    expect least_misfit(store, mixes.recipes) == fewest
    for solution in [solve(store, mixes, plenty), solve(store, mixes, plenty, restart_at: 0)] {
      expect solution.order.map(order => store.units_off(order.delivered)) == fewest
    }
  }
}

// The search may turn to trades at any point, so that's tried early, late and never.
fn expect_closest(store: Store, mixes: Mixes) -> Int? {
  fewest = least_misfit(store, mixes.recipes)
  for restart_at in [0, 3, 20_000] {
    order = solve(store, mixes, plenty, restart_at: restart_at).order
    expect order.map(found => store.units_off(found.delivered)) == fewest
  }

  fewest
}

test "the order is the closest at a real chain's sizes" {
  var rng = random.new(each(0..10))
  mix_count = each(2..=6)
  misfits = List.filled_by(30, _ => {
    mixes = realistic_mixes(edit rng, mix_count)
    expect_closest(realistic_store(edit rng, mixes), mixes)
  })

  expect misfits.has(none) and misfits.any(off => (off else 0) > 0)
}

test "the order is the closest at those sizes when some mixes are blends of others" {
  var rng = random.new(each(0..100))
  (flavors, half) = (rng.between(6, 12), each(12, 24))
  halves = random_mixes(edit rng, 3, flavors, half)
  pairs: List<List<Size>> = [[2, 0, 0], [0, 2, 0], [0, 0, 2], [1, 1, 0], [1, 0, 1], [0, 1, 1]]
  mixes = mixes_of(List.filled_by(rng.between(4, 5), _ => {
    halves.contents(pairs[rng.below(pairs.size)]).map(units => Units(units))
  }))

  _ = expect_closest(realistic_store(edit rng, mixes), mixes)
}

test "unmixed cartons get the closest order, though some repeat and some flavors have none" (
  seed: Int,
) {
  var rng = random.new(seed)
  usual = realistic_mixes(edit rng, 3)
  unmixed = usual.packing.unmixed()
  mixes = mixes_of(List.filled_by(rng.between(1, 6), _ => unmixed[rng.below(unmixed.size)]))
  _ = expect_closest(realistic_store(edit rng, if rng.chance(0.5) { usual } else { mixes }), mixes)
}

test "a search that runs out of branches fails, and doesn't guess" {
  expect solve(wanting([15, 16]), mixes_of([[4, 2], [2, 4]]), max_branches: 1) fails TooHard {
    branches: 1,
  }
}

test "huge quantities are solved even when some mixes are blends of others" {
  mixes = mixes_of([[12, 0, 0], [0, 12, 0], [0, 0, 12], [6, 6, 0], [4, 4, 4], [0, 6, 6]])
  store = wanting([600_001, 840_001, 959_999])
  order = solve(store, mixes, max_branches: 30_000).order else panic("the store has no limits")
  expect store.units_off(order.delivered) == 3
}

test "a narrow range that no order reaches is found out quickly" {
  // The first flavor comes in 8s and 15s, which make 24 or 30.
  mixes = mixes_of([
    [0, 12, 0, 0, 0, 12],
    [8, 16, 0, 0, 0, 0],
    [0, 1, 10, 4, 7, 2],
    [0, 0, 0, 8, 0, 16],
    [0, 0, 12, 6, 0, 6],
    [15, 6, 0, 1, 1, 1],
    [0, 0, 12, 12, 0, 0],
  ])
  var store = wanting([25, 50, 50, 50, 50, 50])
  store.needs[0].limits = Limits { minimum: 25, shelf: 28 }
  expect solve(store, mixes, max_branches: 10_000).order is none
}

test "a store of ordinary size is solved in a moment, whatever the mixes and its limits" {
  var rng = random.new(each(0..20))
  (size, most) = each((24, 100), (48, 100), (144, 400), (1200, 3000))
  for _ in 0..250 {
    (count, flavors) = (rng.between(2, 8), rng.between(2, 12))
    var store = random_store(edit rng, flavors, most)
    if rng.chance(0.5) {
      store = wanting(store.needs.map(need => need.wanted))
      minimum = rng.below(50)
      store.needs[0].limits = Limits { minimum, shelf: minimum + rng.below(6) }
    }

    for mixes in [
      tidy_mixes(edit rng, count, flavors, size),
      random_mixes(edit rng, count, flavors, size),
    ] {
      expect solve(store, mixes, max_branches: 50_000) succeeds
    }
  }
}

test "wanting a flavor between two of its multiples doesn't make the search try every tie" {
  // The second flavor comes in 8s, so each of the many orders that tie is a little off in it.
  mixes = mixes_of([[0, 24, 0, 0, 0], [12, 0, 0, 12, 0], [8, 8, 0, 0, 8], [8, 0, 16, 0, 0]])
  store = wanting([900_001, 873_601, 756_501, 845_901, 802_101])
  expect solve(store, mixes, max_branches: 10_000) succeeds
}

test "trades settle a store that branching alone doesn't" {
  (store, mixes) = trading_case()
  expect solve(store, mixes, 30_000, restart_at: Int.max_value()) fails TooHard { .. }
  expect solve(store, mixes, 30_000) succeeds
}

test "rounding errors don't hide that every carton is too much for a shelf" {
  mixes =
    mixes_of([[394, 606], [343, 657], [835, 165], [342, 658], [852, 148], [737, 263], [765, 235]])
  var store = wanting([2879, 2599])
  store.needs[0].limits = Limits { minimum: 29, shelf: 32 }
  expect solve(store, mixes, max_branches: 10_000).order is none
}

test "looking for trades ends in time, however many mixes there are" {
  var rng = random.new(1)
  (count, flavors) = (each(12, 20, 30), each(3, 6, 12))
  mixes = random_mixes(edit rng, count, flavors, 24)
  var caps = Caps {}
  caps.cover(List.filled(count, 30_000), mixes, 30_000)

  // Each becomes a branch, and they're all held at once.
  expect caps.found.size <= 10_000
}
