import ../demand { Limits, Need }
import ../helpers { hard_case, mixes_of, plan_of, unserved_hard_case, wanting }
import ../mixes { Swap }
import ../plans { usual_branches }

test "a set that's too hard is passed over, and still uses up work" {
  (store, mixes) = hard_case()
  var work_left = 0
  expect evaluate([store], mixes, Terms {}, edit work_left) is none
  expect work_left < -usual_branches
}

test "solving an unserved store to guide the swaps uses up work" {
  (store, mixes) = unserved_hard_case()
  var work_left = usual_work
  _ = settle([store], plan_of([store], mixes), edit work_left)
  expect usual_work - work_left == 1000 * work_per_branch(mixes)
}

test "a plan stands if its swaps lead to a set that's too hard" {
  (depot, hard) = hard_case()
  var near = copy hard
  near.apply(Swap { mix: 0, from: 4, to: 1, units: 1 })

  // Each of these can only take 20,000 cartons of one mix, so between them they outweigh the depot.
  warehouses = hard.recipes.map(recipe => Store {
    name: "warehouse",
    needs: recipe.map(units => if units == 0 {
      Need { limits: Limits { shelf: 0 } }
    } else {
      Need { wanted: units * 20_000 }
    }),
    total: Limits { minimum: 960_000, shelf: 960_000 },
  })

  stores = warehouses + warehouses + [depot]
  plan = plan_of(stores, near)
  var work_left = usual_work
  expect swap_units(plan, edit work_left) == hard
  expect settle(stores, plan, edit work_left) == plan
}

test "a spare mix is kept if there's no time to solve the stores without it" {
  (depot, hard) = hard_case()
  var stores = hard.recipes.map(recipe => wanting(recipe))

  // A tenth of the depot is still hard, but can be solved.
  stores.push(wanting(depot.wanted().map(units => units / 480 * 48 + units % 48)))
  plan = plan_of(stores, mixes_of(hard.recipes + [hard.recipes[0]]))
  expect without_spare_mixes(stores, plan, 0) == plan
  expect without_spare_mixes(stores, plan, usual_work).mixes.recipes == hard.recipes
}
