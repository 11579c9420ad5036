import ./helpers { mixes_of }

test "a set needs full cartons, every flavor, and no more mixes than are allowed" {
  packing = Packing { carton_size: 6, max_mixes: 2, flavor_count: 2 }
  expect Mixes.of(packing, [[6, 0], [2, 4]]) is not none
  expect Mixes.of(packing, [[6, 0], [2, 3]]) is none
  expect Mixes.of(packing, [[6]]) is none
  expect Mixes.of(packing, [[6, 0], [2, 4], [3, 3]]) is none
  expect Mixes.of(packing, []) is none
}

test "a swap moves units between two flavors of one mix" {
  var mixes = mixes_of([[6, 0], [2, 4]])
  mixes.apply(Swap { mix: 1, from: 1, to: 0, units: 3 })
  expect mixes.recipes == [[6, 0], [5, 1]]
}

expect mixes_of([[6, 0], [2, 4]]).contents([1, 3]) == [12, 12]
