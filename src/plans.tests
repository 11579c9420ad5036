import ./demand { Limits, Need }
import ./helpers { mixes_of, wanting }

test "a closer set is recommended, and an equal or worse one isn't" {
  stores = [wanting([3, 3])]
  (exact, low, high) = (
    Plan.of(stores, mixes_of([[3, 3]])),
    Plan.of(stores, mixes_of([[2, 4]])),
    Plan.of(stores, mixes_of([[4, 2]])),
  )
  expect advise(low, exact) == :switch(low, exact)
  expect advise(low, high) == :keep(low)
  expect advise(exact, low) == :keep(exact)
  expect advise(none, low) == :start(low)
}

test "serving one more store outranks any number of units" {
  strict = Store { name: "a", needs: [Need {}, Need { wanted: 3, limits: Limits { minimum: 3 } }] }
  stores = [wanting([60, 0]), strict]
  (close, serving) = (Plan.of(stores, mixes_of([[6, 0]])), Plan.of(stores, mixes_of([[3, 3]])))
  expect close.score == Score { unserved: 1, units_off: 3 }
  expect serving.score == Score { unserved: 0, units_off: 63 }
  expect advise(close, serving) == :switch(close, serving)
  expect advise(serving, close) == :keep(serving)
}

test "a store that's too hard to solve isn't passed off as unserved" {
  stores = [wanting([4, 2]), wanting([15, 16])]
  expect Plan.attempt(stores, mixes_of([[4, 2], [2, 4]]), 1) fails TooHard { branches: 2 }
}
