import ./helpers { mixes_of }

test "a set needs full cartons, every flavor, and no more mixes than are allowed" {
  packing = Packing { carton_size: 6, max_mixes: 2, flavor_count: 2 }
  expect Mixes.of(packing, [[6, 0], [2, 4]]) is not none
  expect Mixes.of(packing, [[6, 0], [2, 3]]) is none
  expect Mixes.of(packing, [[6]]) is none
  expect Mixes.of(packing, [[6, 0], [2, 4], [3, 3]]) is none
  expect Mixes.of(packing, []) is none
}

test "a swap moves units between two flavors of one mix" {
  var mixes = mixes_of([[6, 0], [2, 4]])
  mixes.apply(Swap { mix: 1, from: 1, to: 0, units: 3 })
  expect mixes.recipes == [[6, 0], [5, 1]]
}

expect mixes_of([[6, 0], [2, 4]]).contents([1, 3]) == [12, 12]

test "a recipe is rounded to the nearest full carton of whole sleeves" {
  packing = Packing { carton_size: 12, max_mixes: 1, flavor_count: 4, sleeve: 4 }
  expect packing.round_to_sleeves([1, 7, 0, 4]) == [0, 8, 0, 4]
  expect packing.round_to_sleeves([3, 3, 3, 3]) == [4, 4, 4, 0]
  expect packing.round_to_sleeves([1, 1, 10, 0]) == [0, 0, 12, 0]
  expect packing.round_to_sleeves([0, 4, 8, 0]) == [0, 4, 8, 0]
}
