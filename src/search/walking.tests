import ../helpers { hard_case, plan_of, wanting }
import ./drawing { pack }

test "the search goes on past sets that are too hard, to one that isn't" {
  var rng = random.new(1)
  (depot, hard) = hard_case()
  stores = hard.recipes.map(recipe => wanting(recipe)) + [depot]
  poor = plan_of(stores, pack(hard.packing, [hard.recipes[0]]))
  expect search(stores, poor, 5_000_000, edit rng).score.beats(poor.score)
}

test "a plan stands if there's no time to solve the stand-ins, or the draft" {
  var rng = random.new(1)
  (depot, hard) = hard_case()
  kiosks = hard.recipes.map(recipe => wanting(recipe))
  exact = plan_of(kiosks, hard)
  expect redraft(kiosks, exact, [depot], Terms {}, 100_000, edit rng) == exact

  // The kiosks lead to the hard mixes, which would beat a single one.
  poor = plan_of([depot], pack(hard.packing, [hard.recipes[0]]))
  expect redraft([depot], poor, kiosks, Terms {}, 2_000_000, edit rng) == poor
}
