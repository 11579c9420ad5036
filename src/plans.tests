import ./demand { Limits, Need, Units }
import ./helpers { hard_case, mixes_of, plan_of, terms_of, trading_case, wanting }

test "a closer set is recommended, and an equal or worse one isn't" {
  stores = [wanting([3, 3])]
  (exact, low, high) = (
    plan_of(stores, mixes_of([[3, 3]])),
    plan_of(stores, mixes_of([[2, 4]])),
    plan_of(stores, mixes_of([[4, 2]])),
  )
  expect advise(low, exact) == :switch(low, exact)
  expect advise(low, high) == :keep(low)
  expect advise(exact, low) == :keep(exact)
  expect advise(none, low) == :start(low)
}

test "serving one more store outranks any number of units" {
  strict = Store { name: "a", needs: [Need {}, Need { wanted: 3, limits: Limits { minimum: 3 } }] }
  stores = [wanting([60, 0]), strict]
  (close, serving) = (plan_of(stores, mixes_of([[6, 0]])), plan_of(stores, mixes_of([[3, 3]])))
  expect close.score == Score { unserved: 1, units_off: 3 }
  expect serving.score == Score { unserved: 0, units_off: 63 }
  expect advise(close, serving) == :switch(close, serving)
  expect advise(serving, close) == :keep(serving)
}

test "a store that's too hard to solve isn't passed off as unserved" {
  (hard, mixes) = hard_case()
  stores = [wanting([0, 0, 0, 0, 0]), Store { ..hard, name: "Depot" }]

  // The easy store takes one branch. The depot uses up the usual ones, and then the spare ones.
  spare = 500
  expect Plan.attempt(stores, mixes, Terms {}, spare * work_per_branch(mixes)) fails HardStore {
    name: "Depot",
    branches: 1 + usual_branches + spare,
  }
}

test "a set that's too hard for one store isn't tried on the whole chain" {
  (hard, mixes) = hard_case()
  var stores = List.filled(20_000, wanting([0, 0, 0, 0, 0]))
  stores[batch_size] = hard

  // It stops after the second batch, which has the hard store. Each easy one takes one branch.
  easy_stores_tried = 2 * batch_size - 1
  expect Plan.attempt(stores, mixes, Terms {}, 0) fails HardStore {
    name: "store",
    branches: easy_stores_tried + usual_branches,
  }
}

test "hard stores share the spare work, however many there are" {
  (store, mixes) = trading_case()
  alone = solve(store, mixes, 30_000)
  work = 3 * alone.branches * work_per_branch(mixes)
  plan = Plan.attempt(List.filled(3, store), mixes, Terms {}, work)
  expect plan.outcomes.all(outcome => outcome.order == alone.order)
  expect Plan.attempt(List.filled(4, store), mixes, Terms {}, work) fails HardStore { .. }
}

test "mixes are sorted by each flavor in turn, and every store keeps its cartons" {
  stores = [
    wanting([9, 17, 10]),
    Store { ..wanting([1, 1, 1]), total: Limits { minimum: 1, shelf: 5 } },
  ]
  sorted: List<List<Units>> = [[3, 2, 1], [3, 0, 3], [0, 5, 1]]
  var recipes = copy sorted
  recipes.swap(0, each(0..3))
  recipes.swap(1, each(1..3))
  var plan = plan_of(stores, mixes_of(recipes))
  plan.sort_mixes()
  expect plan.mixes.recipes == sorted
  expect plan.outcomes[0].order == Order { cartons: [1, 2, 3], delivered: [9, 17, 10] }
  expect plan.outcomes[1].order is none
}

test "kept mixes are sorted first, in the file's order, and then a spare that repeats one" {
  sorted: List<List<Units>> = [[1, 5], [3, 3], [1, 5], [6, 0], [2, 4]]
  var recipes = copy sorted
  for at in 0..4 { recipes.swap(at, each(at..5)) }
  var plan = plan_of([wanting([4, 8])], mixes_of(recipes), terms_of([[1, 5], [0, 6], [3, 3]]))
  plan.sort_mixes()
  expect plan.mixes.recipes == sorted
}

test "a switch has to save more than its added mixes cost" {
  (retool, pays) = each((0, true), (3, true), (4, false), (5, false))
  (stores, terms) =
    ([wanting([4, 2]), wanting([0, 6])], Terms { ..terms_of([[6, 0], [0, 6]]), retool })
  today = plan_of(stores, mixes_of([[6, 0], [0, 6]]), terms)
  designed = plan_of(stores, mixes_of([[4, 2], [0, 6]]), terms)
  expect today.score == Score { unserved: 0, units_off: 4, retooling: 0 }
  expect designed.score == Score { unserved: 0, units_off: 0, retooling: retool }
  expect (advise(today, designed) is :switch(_, _)) == pays
}

test "a plan is unbeatable if no mix may be added, or none could pay" {
  current = mixes_of([[6, 0], [0, 6]])
  free = terms_of(current.recipes)
  (terms, is_unbeatable) = each(
    (free, false),
    (Terms { ..free, max_added: 1, retool: 3 }, false),
    (terms_of(current.recipes, pinned: [1]), false),
    (Terms { ..free, retool: 4 }, true),
    (Terms { ..free, max_added: 0 }, true),
    (terms_of(current.recipes, pinned: [0, 1]), true),
  )
  expect plan_of([wanting([4, 2])], current, terms).is_unbeatable() == is_unbeatable
}
