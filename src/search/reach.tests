import ../helpers { terms_of, wanting }

test "a stand-in wants what sleeves can bring, and there's none if they miss a flavor's limits" {
  packing = Packing { carton_size: 12, max_mixes: 2, flavor_count: 2, sleeve: 3 }
  var store = wanting([7, 5])
  store.needs[0].limits = Limits { minimum: 7, shelf: 10 }
  expect Reach.of_added_mixes(packing).stand_ins([store])[0].wanted() == [9, 5]

  store.needs[0].limits.shelf = 8
  expect Reach.of_any_set(packing, terms_of([[6, 6]])).stand_ins([store]).is_empty()
  expect Reach.of_any_set(packing, terms_of([[7, 5]])).stand_ins([store])[0].wanted() == [7, 5]
}
