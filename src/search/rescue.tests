import ../helpers { mixes_of, wanting }

test "a deduced set that's too hard is passed over" {
  var rng = random.new(1), work_left = 0
  hard =
    mixes_of([[4, 0, 0, 4, 8, 8], [0, 0, 0, 0, 8, 16], [24, 0, 0, 0, 0, 0], [0, 0, 0, 24, 0, 0]])
  depot = wanting([806_808, 0, 893_424, 0, 277_992, 277_992])
  stores = List.filled_by(32, at => wanting(hard.recipes[at % 4])) + [depot]
  expect evaluate(stores, hard, Terms {}, edit work_left) is none
  expect deduce_plan(stores, hard.packing, Terms {}, 5_000_000, edit rng) is not none
}
