import ../helpers { in_sleeves, mixes_of, terms_of }

test "a current mix that splits sleeves comes back into a full set now and then" {
  var rng = random.new(1)
  proposed = in_sleeves(mixes_of([[12, 0], [3, 9]]), 3)
  sets = List.filled_by(50, _ => conform(proposed, terms_of([[7, 5]]), edit rng))
  expect 0 < sets.count(mixes => mixes.recipes.has([7, 5])) < 25
}
