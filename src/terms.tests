import ./helpers { terms_of }

test "a set needs a mix for every pin" {
  terms = terms_of([[6, 0], [3, 3], [6, 0]], pinned: [0, 2])
  expect terms.allow([[6, 0], [1, 5], [6, 0]])
  expect not terms.allow([[6, 0], [3, 3]])
  expect not terms.allow([[1, 5]])
}

test "unmixed cartons need room beside the pinned mixes, and may be among them" {
  packing = Packing { carton_size: 6, max_mixes: 3, flavor_count: 2 }
  current: List<List<Units>> = [[0, 6], [3, 3], [2, 4]]
  expect terms_of(current).unmixed_with_pins(packing)?.recipes == [[6, 0], [0, 6]]
  expect terms_of(current, pinned: [0, 1]).unmixed_with_pins(packing)?.recipes
    == [[0, 6], [3, 3], [6, 0]]
  expect terms_of(current, pinned: [1, 2]).unmixed_with_pins(packing) is none
}

test "only recipes that aren't current count as changes, among unmixed cartons too" {
  terms = Terms { ..terms_of([[6, 0], [3, 3]]), max_added: 1 }
  expect terms.allow([[3, 3], [1, 5], [6, 0]])
  expect not terms.allow([[2, 4], [1, 5]])

  packing = Packing { carton_size: 6, max_mixes: 2, flavor_count: 2 }
  expect terms.unmixed_with_pins(packing) is not none
  expect Terms { ..terms, max_added: 0 }.unmixed_with_pins(packing) is none
}
