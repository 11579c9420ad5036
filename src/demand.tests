import ./helpers { wanting }

test "a delivery has to be within each flavor's limits and the store's, ends included" {
  store = Store {
    name: "Ueno",
    needs: [Need { wanted: 4, limits: Limits { minimum: 2, shelf: 5 } }, Need { wanted: 4 }],
    total: Limits { minimum: 6, shelf: 10 },
  }

  expect store.accepts([2, 4]) and store.accepts([5, 5])
  expect not store.accepts([1, 6]) and not store.accepts([6, 1])
  expect not store.accepts([2, 3]) and not store.accepts([5, 6])
}

test "a surplus of one flavor doesn't make up for a shortage of another" {
  expect wanting([4, 4]).units_off([6, 2]) == 4
}
