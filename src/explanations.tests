import ./demand { Limits, Need, Units }
import ./helpers { mixes_of, plan_of, wanting }

const flavors: List<Text> = ["ume", "yuzu"]

fn explained(recipes: List<List<Units>>, store: Store) -> Text {
  inexact_fits(plan_of([store], mixes_of(recipes)), flavors)
    .lines()[1..]
    .map(line => line.trim())
    .join(" ")
}

test "each kind of obstacle to an exact fit has its own words" {
  expect explained([[1, 2], [2, 1]], wanting([2, 2]))
    == "Every order totals a multiple of the carton size, 3. store would need 4, which leaves 1"
  expect explained([[2, 3], [4, 1]], wanting([3, 2]))
    == "In every mix, and so in every order, ume is a multiple of 2. store would need 3, which leaves 1"
  expect explained([[6, 0]], wanting([0, 6])) == "No mix has any yuzu. store would need 6"
  expect explained([[3, 1], [1, 3]], wanting([2, 2]))
    == "In every mix, and so in every order, yuzu - 3 × ume is a multiple of 8. "
      + "store would need -4, which leaves 4"
  expect explained([[1, 1]], wanting([1, 3]))
    == "In every mix, and so in every order, yuzu - ume is 0. store would need 2"
  expect explained([[1, 2], [2, 1]], wanting([3, 0]))
    == "The numbers divide, but it would take a negative number of cartons. store"
  expect explained([[1, 1]], Store { ..wanting([3, 3]), total: Limits { shelf: 4 } })
    == "What's wanted is outside the store's own limits. store"
}

test "an exact fit needs no explanation" {
  plan = plan_of([wanting([3, 3])], mixes_of([[1, 1]]))
  expect inexact_fits(plan, flavors) == "" and unserved_stores(plan, flavors) == ""
}

test "an unserved store is told which limit can't be met" {
  (recipe, ume, total, why) = each(
    (
      [3, 3],
      Limits { minimum: 9 },
      Limits { shelf: 8 },
      "it needs at least 9 units, but has shelves for 8",
    ),
    (
      [3, 3],
      Limits {},
      Limits { minimum: 7, shelf: 11 },
      "it takes 7 to 11 units, and no multiple of 6 is in that range",
    ),
    ([0, 6], Limits { minimum: 1 }, Limits {}, "it needs at least 1 ume, which is in no mix"),
    (
      [3, 3],
      Limits { minimum: 4, shelf: 5 },
      Limits {},
      "it takes 4 to 5 ume, which only comes in multiples of 3",
    ),
    (
      [3, 3],
      Limits { minimum: 4 },
      Limits { shelf: 6 },
      "every order of these mixes that reaches its minimums passes a shelf limit",
    ),
  )
  store = Store { name: "Ueno", needs: [Need { limits: ume }, Need {}], total }
  plan = plan_of([store], mixes_of([recipe.map(units => Units(units))]))
  expect unserved_stores(plan, flavors) == "Unserved\n  Ueno: {why}.\n"
}
