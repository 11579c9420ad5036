// Finds the arithmetic rules that a set of recipes all obey, by diagonalizing them over the whole
// numbers. The numbers can grow as large as the recipes' determinant, so they're big integers.

import big { Integer }
import ./demand { Units }

// A rule says that the weighted sum of the flavors is a multiple of `step`. So if `step` is 0, the
// sum is 0.
pub data Rule { weights: List<Integer>, step: Integer }

// A weighted sum of flavors, and what it comes to in each recipe.
type Column { weights: List<Integer>, sums: List<Integer> }

pub fn only_flavor(flavor: Int, flavor_count: Size) -> List<Integer> {
  List.filled_by(flavor_count, at => Integer.from_int(if at == flavor { 1 } else { 0 }))
}

fn nearest_quotient(a: Integer, b: Integer) -> Integer {
  a.div_rounded(b, :half_even) else panic("a pivot or a rule's length is never 0")
}

fn least_remainder(a: Integer, b: Integer) -> Integer { a.sub(b.mul(nearest_quotient(a, b))) }

fn minus_multiple(a: [Integer], times: Integer, b: [Integer]) -> List<Integer> {
  List.filled_by(a.size, at => a[at].sub(times.mul(b[at])))
}

fn dot(a: [Integer], b: [Integer]) -> Integer {
  var sum = Integer.from_int(0)
  for at, item in a { sum = sum.add(item.mul(b[at])) }
  sum
}

fn is_shorter(a: [Integer], b: [Integer]) -> Bool { dot(a, a).compare(dot(b, b)) < 0 }

// Returns the column and the row of the smallest sum that isn't 0.
fn find_pivot(columns: [Column]) -> (Size, Size)? {
  var found: (Size, Size)? = none
  for at, column in columns {
    for row, sum in column.sums {
      if sum.is_zero() { continue }
      if found is some((c, r)) and columns[c].sums[r].magnitude.compare(sum.magnitude) <= 0 {
        continue
      }

      found = (at, row)
    }
  }

  found
}

// Adding one balance to another gives a third, so this trades them for ones with smaller weights.
fn shorten(edit balances: [List<Integer>]) {
  claim every at, balance in balances { balance.size == (old balances)[at].size }

  var has_changed = true
  while has_changed {
    has_changed = false
    for at in 0..balances.size {
      for other in 0..balances.size {
        if other == at { continue }
        times = nearest_quotient(
          dot(balances[at], balances[other]),
          dot(balances[other], balances[other]),
        )
        shorter = minus_multiple(balances[at], times, balances[other])
        if is_shorter(shorter, balances[at]) {
          balances[at] = shorter
          has_changed = true
        }
      }
    }
  }
}

// Quantities obey all of these rules just if they're a sum of whole multiples of the recipes,
// counting negative multiples. Those with the smallest weights come first.
pub fn rules_of(recipes: [List<Units>], flavor_count: Size) -> List<Rule> {
  claim every rule in result { rule.weights.size == flavor_count }

  var rules = List<Rule>()
  var columns = List.filled_by(flavor_count, flavor => Column {
    weights: only_flavor(flavor, flavor_count),
    sums: recipes.map(recipe => Integer.from_int(recipe[flavor])),
  })

  // As in Euclid's algorithm, each pass finishes a column or leaves a smaller pivot.
  while find_pivot(columns) is some((at, row)) {
    invariant every column in columns { column.weights.size == flavor_count }
    invariant every rule in rules { rule.weights.size == flavor_count }

    var chosen = columns.remove(at)
    pivot = copy chosen.sums[row]
    for edit column in columns {
      times = nearest_quotient(column.sums[row], pivot)
      column.weights = minus_multiple(column.weights, times, chosen.weights)
      column.sums = minus_multiple(column.sums, times, chosen.sums)
    }

    if columns.all(column => column.sums[row].is_zero()) {
      // Taking this recipe from the others now changes no other column.
      chosen.sums = chosen.sums.map(sum => least_remainder(sum, pivot))
      if chosen.sums.all(sum => sum.is_zero()) {
        weights = chosen.weights.map(weight => least_remainder(weight, pivot))
        if weights.any(weight => not weight.is_zero()) {
          rules.push(Rule { weights, step: pivot.abs() })
        }

        continue
      }

      chosen.sums[row] = pivot
    }

    columns.push(chosen)
  }

  var balances = columns.map(column => column.weights)
  shorten(edit balances)
  rules.extend(balances.map(weights => Rule { weights, step: Integer.from_int(0) }))
  prove every rule in rules { rule.weights.size == flavor_count }
  rules.sort_with((a, b) => is_shorter(a.weights, b.weights))
  rules
}
