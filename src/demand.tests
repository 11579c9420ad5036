import ./helpers { wanting }

test "a delivery has to be within each flavor's limits and the store's, ends included" {
  store = Store {
    name: "Ueno",
    needs: [Need { wanted: 4, limits: Limits { minimum: 2, shelf: 5 } }, Need { wanted: 4 }],
    total: Limits { minimum: 6, shelf: 10 },
  }

  expect store.accepts([2, 4]) and store.accepts([5, 5])
  expect not store.accepts([1, 6]) and not store.accepts([6, 1])
  expect not store.accepts([2, 3]) and not store.accepts([5, 6])
}

test "a surplus of one flavor doesn't make up for a shortage of another" {
  expect wanting([4, 4]).units_off([6, 2]) == 4
}

test "a store's room is the tighter of its own limits and its flavors'" {
  need = Need { limits: Limits { minimum: 4, shelf: 5 } }
  expect Store { name: "a", needs: [need, need] }.room() == Room { least: 8, most: 10 }
  expect Store { name: "a", needs: [need, Need {}] }.room() == Room { least: 4, most: none }
  expect Store { name: "a", needs: [need, need], total: Limits { minimum: 9, shelf: 9 } }.room()
    == Room { least: 9, most: 9 }
  expect Room { least: 8, most: 10 }.fits_cartons_of(5)
  expect not Room { least: 8, most: 10 }.fits_cartons_of(6)
}
