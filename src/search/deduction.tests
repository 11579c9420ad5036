import ../demand { max_units }
import ../helpers { mixes_of }

test "a mix is found though every demand has an even number of it" {
  hidden = mixes_of([[1, 17, 1, 2, 3], [5, 6, 10, 2, 1], [6, 2, 1, 10, 5]])
  orders: List<List<Size>> = [[2, 1, 5], [6, 3, 5], [4, 6, 2], [2, 4, 3]]
  demands = orders.map(cartons => hidden.contents(cartons))
  var rng = random.new(1), work_left = 1_000_000
  guesses =
    List.filled_by(50, _ => deduce_recipes(demands, hidden.packing, edit rng, edit work_left))
  expect guesses.any(
    guess => guess?.sorted() == hidden.recipes.map(recipe => recipe.map(units => Int(units)))
  )
}

test "a guess has the packing's shape, even for empty, repeated or huge demands" (seed: Int) {
  var rng = random.new(seed), work_left = 200_000
  packing = Packing {
    carton_size: [1, 24, max_units][rng.below(3)],
    max_mixes: rng.between(1, 6),
    flavor_count: rng.between(1, 6),
  }

  most = [0, 1, 100, max_units][rng.below(4)]
  demands = List.filled_by(rng.between(1, 8), _ => {
    List.filled_by(packing.flavor_count, _ => rng.between(0, most))
  })

  for _ in 0..10 {
    recipes = deduce_recipes(demands, packing, edit rng, edit work_left) else continue
    expect 1 <= recipes.size <= packing.max_mixes
    expect recipes.all(recipe => recipe.size == packing.flavor_count)
  }
}
