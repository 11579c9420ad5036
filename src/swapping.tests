import ./helpers { mixes_of, plan_of, wanting }

test "swaps bring a mix to the stores' proportions, however large the carton" {
  scale = each(1, 10_001)
  stores = [wanting([2 * scale, 4 * scale, 6 * scale]), wanting([scale, 2 * scale, 3 * scale])]
  expect swap_units(plan_of(stores, mixes_of([[2 * scale, 2 * scale, 2 * scale]]))).recipes
    == [[scale, 2 * scale, 3 * scale]]
}

test "an unserved store pulls a mix toward its minimum, unless no mix could serve it" {
  needs: List<Need> = [Need { wanted: 4 }, Need { wanted: 2, limits: Limits { minimum: 2 } }]
  strict = Store { name: "strict", needs }
  tiny = Store { name: "tiny", needs, total: Limits { shelf: 5 } }
  expect swap_units(plan_of([wanting([12, 0]), strict], mixes_of([[6, 0]]))).recipes == [[4, 2]]
  expect swap_units(plan_of([wanting([12, 0]), tiny], mixes_of([[6, 0]]))).recipes == [[6, 0]]
}
