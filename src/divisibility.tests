import random
import /test/model { is_whole_combination }
import ./helpers { mixes_of, random_mixes, realistic_mixes }

fn subjects(recipes: List<List<Units>>, wanted: [Int]) -> List<Subject> {
  book = Rulebook.of(mixes_of(recipes))
  book.broken_by(wanted).map(at => book.reasons[at].subject)
}

test "each plain reason is given, and a combined one only if there's none" {
  expect subjects([[4, 2], [2, 4]], [6, 6]).is_empty()
  expect subjects([[4, 2], [2, 4]], [6, 5]) == [:carton_size, :flavor(1)]
  expect subjects([[6, 0]], [0, 6]) == [:flavor(1)]
  expect subjects([[3, 1], [1, 3]], [2, 2]) == [:several_flavors]
  expect subjects([[1, 1]], [3, 1]) == [:several_flavors]
}

fn determinant(a: [Int], b: [Int], c: [Int]) -> Int {
  a[0] * (b[1] * c[2] - b[2] * c[1])
    - a[1] * (b[0] * c[2] - b[2] * c[0])
    + a[2] * (b[0] * c[1] - b[1] * c[0])
}

test "there's a reason just when Cramer's rule needs a fraction, or a mix that's left out" {
  var rng = random.new(each(0..100))
  size = rng.between(2, 6)
  recipes = random_mixes(edit rng, 3, 3, size).recipes
  (a, b, c) = (recipes[0], recipes[1], recipes[2])
  divisor = determinant(a, b, c)
  if divisor == 0 { return }

  used = each(1, 2, 3)
  book = Rulebook.of(mixes_of(recipes[..used]))
  for first in 0..=2 * size {
    for second in 0..=2 * size - first {
      wanted = [first, second, 2 * size - first - second]
      shares = [determinant(wanted, b, c), determinant(a, wanted, c), determinant(a, b, wanted)]
      is_whole =
        shares.all(share => share % divisor == 0) and shares[used..].all(share => share == 0)
      expect book.broken_by(wanted).is_empty() == is_whole
      expect is_whole_combination(wanted, recipes[..used]) == is_whole
    }
  }
}

test "at a real chain's sizes, there's a reason just when no whole combination fits" {
  var rng = random.new(each(0..100))
  mixes = realistic_mixes(edit rng, rng.between(1, 7))
  book = Rulebook.of(mixes)
  for _ in 0..10 {
    more = mixes.contents(mixes.recipes.map(_ => Size(rng.between(0, 5))))
    less = mixes.contents(mixes.recipes.map(_ => Size(rng.between(0, 2))))
    var wanted = List.filled_by(more.size, flavor => more[flavor] - less[flavor])
    expect book.broken_by(wanted).is_empty()

    // This keeps the total, so the carton size can't be the reason.
    wanted[rng.below(wanted.size)] += 1
    wanted[rng.below(wanted.size)] -= 1
    expect book.broken_by(wanted).is_empty() == is_whole_combination(wanted, mixes.recipes)
  }
}

// Mixes and demands are built from the same thirds of a carton. So they keep the same proportions,
// which would otherwise be the reason nearly every time.
test "at those sizes, a demand that needs a fraction of a carton has a reason" {
  var rng = random.new(each(0..100))
  thirds = random_mixes(edit rng, rng.between(2, 5), rng.between(6, 12), each(8, 16))
  blends = List.filled_by(thirds.recipes.size + 10, _ => {
    var counts = List.filled(thirds.recipes.size, Size(0))
    for _ in 0..3 { counts[rng.below(counts.size)] += 1 }
    thirds.contents(counts)
  })

  recipes = blends[10..].map(blend => blend.map(units => Units(units)))
  book = Rulebook.of(mixes_of(recipes))
  for wanted in blends[..10] {
    expect book.broken_by(wanted).is_empty() == is_whole_combination(wanted, recipes)
  }
}

test "the rules of large and repeated mixes pass their check" {
  var rng = random.new(each(0..40))
  mixes = random_mixes(edit rng, rng.between(1, 8), rng.between(1, 10), each(2, 48, 1_000_000))
  expect Rulebook.of(mixes).broken_by(mixes.contents(List.filled(mixes.recipes.size, 3))).is_empty()
}
