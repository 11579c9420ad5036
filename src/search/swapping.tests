import ../demand { Limits }
import ../helpers { mixes_of, plan_of, terms_of, unserved_hard_case, wanting }

fn after_swaps(plan: Plan) -> Mixes {
  var work_left = 0
  swap_units(plan, edit work_left)
}

test "swaps bring a mix to the stores' proportions, however large the carton" {
  scale = each(1, 10_001)
  stores = [wanting([2 * scale, 4 * scale, 6 * scale]), wanting([scale, 2 * scale, 3 * scale])]
  expect after_swaps(plan_of(stores, mixes_of([[2 * scale, 2 * scale, 2 * scale]]))).recipes
    == [[scale, 2 * scale, 3 * scale]]
}

test "an unserved store pulls a mix toward its minimum, unless no mix could serve it" {
  needs: List<Need> = [Need { wanted: 4 }, Need { wanted: 2, limits: Limits { minimum: 2 } }]
  strict = Store { name: "strict", needs }
  tiny = Store { name: "tiny", needs, total: Limits { shelf: 5 } }
  expect after_swaps(plan_of([wanting([12, 0]), strict], mixes_of([[6, 0]]))).recipes == [[4, 2]]
  expect after_swaps(plan_of([wanting([12, 0]), tiny], mixes_of([[6, 0]]))).recipes == [[6, 0]]
}

test "an unserved store that's too hard without its limits is left out of the swaps" {
  (store, mixes) = unserved_hard_case()
  plan = plan_of([store], mixes)
  expect plan.score.unserved == 1 and Reach.of_added_mixes(mixes.packing).might_serve(store)

  var work_left = 0
  expect hold_orders(plan, edit work_left).is_empty()
  expect after_swaps(plan) == mixes
}

test "swaps leave a pinned mix alone, and only make changes that are allowed and pay" {
  (stores, current) = ([wanting([5, 1]), wanting([1, 5])], mixes_of([[6, 0], [0, 6]]))
  (terms, swapped): (Terms, List<List<Units>>) = each(
    (terms_of(current.recipes), [[5, 1], [1, 5]]),
    (terms_of(current.recipes, pinned: [0]), [[6, 0], [1, 5]]),
    (Terms { ..terms_of(current.recipes), max_added: 1 }, [[5, 1], [0, 6]]),
    (Terms { ..terms_of(current.recipes), retool: 1 }, [[5, 1], [1, 5]]),
    (Terms { ..terms_of(current.recipes), retool: 2 }, [[6, 0], [0, 6]]),
  )
  expect after_swaps(plan_of(stores, current, terms)).recipes == swapped
}
