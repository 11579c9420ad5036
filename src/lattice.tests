fn rules_for(recipes: [List<Units>]) -> List<Text> {
  rules_of(recipes, recipes[0].size).map(rule => "{rule.weights} by {rule.step}")
}

test "single units obey no rule" { expect rules_for([[1, 0], [0, 1]]).is_empty() }

test "one mix fixes a proportion and a step" {
  expect rules_for([[2, 4]]) == ["[1, 0] by 2", "[-2, 1] by 0"]
}

test "a rule can tie flavors together, though neither has a step of its own" {
  expect rules_for([[3, 1], [1, 3]]) == ["[-3, 1] by 8"]
}

test "a step can be too large for 64 bits" {
  recipes: List<List<Units>> = [
    [999_999, 1, 0, 0],
    [0, 999_999, 1, 0],
    [0, 0, 999_999, 1],
    [0, 0, 0, 1_000_000],
  ]
  expect rules_of(recipes, 4).map(rule => "{rule.step}") == ["999997000002999999000000"]
}
