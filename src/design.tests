import ./demand { Limits, Units }
import ./helpers {
  chain_from, in_sleeves, insisting, mixes_of, plan_of, random_mixes, random_store, random_terms,
  standing, terms_of, tight_chain, wanting,
}
import ./plans { Score }
import ./search/trials { usual_work }

const effort = Effort { work: 5_000_000, seed: 1 }

test "the mixes that the demands were built from are found again" {
  hidden = mixes_of([[7, 3, 2, 0], [1, 4, 1, 6]])
  orders: List<List<Size>> = [[1, 2], [3, 1], [2, 5], [4, 4], [1, 1]]
  stores = orders.map(cartons => wanting(hidden.contents(cartons)))
  expect design(stores, hidden.packing, none, effort).score == Score { unserved: 0, units_off: 0 }
}

// Lists every carton of three flavors that's in whole sleeves.
fn all_recipes(size: Int, sleeve: Int = 1) -> List<List<Units>> {
  var recipes = List<List<Units>>()
  for a in 0..=size {
    for b in 0..=size - a { recipes.push([a, b, size - a - b]) }
  }

  recipes.filter(recipe => recipe.all(units => units % sleeve == 0))
}

// Lists every way to choose `count` recipes, with repeats. It checks src/listing, so keep it apart.
fn all_sets(recipes: [List<Units>], count: Int) -> List<List<List<Units>>> {
  if count == 0 { return [[]] }

  var sets = List<List<List<Units>>>()
  for at, last in recipes {
    for others in all_sets(recipes[..=at], count - 1) { sets.push(others + [last]) }
  }

  sets
}

expect all_recipes(4).size == 15 and all_sets(all_recipes(4), 3).size == 15 * 16 * 17 / 6

// A smaller set does no better than with a current or repeated mix in each empty place.
fn best_standing(
  stores: [Store],
  recipes: [List<Units>],
  mix_count: Int,
  terms: Terms,
  most: Int,
) -> (Int, Int)? {
  all_sets(recipes, mix_count).filter_map(set => standing(stores, set, terms, most)).min()
}

test "a small chain gets the best of all pairs of mixes" {
  var rng = random.new(each(0..12))
  stores = List.filled_by(5, _ => random_store(edit rng, 3, 6))
  found = design(stores, Packing { carton_size: 4, max_mixes: 2, flavor_count: 3 }, none, effort)
  expect (found.score.unserved, found.score.units_off)
    == best_standing(stores, all_recipes(4), mix_count: 2, Terms {}, most: 7)
}

test "however short the search, it's no worse than the current mixes" {
  var rng = random.new(each(0..30))
  stores = List.filled_by(6, _ => random_store(edit rng, 3, 20))
  current = random_mixes(edit rng, 3, 3, 8)
  found = design(stores, current.packing, plan_of(stores, current), Effort {
    work: each(0, 1, 100_000),
    seed: 1,
  })

  expect not plan_of(stores, current).score.beats(found.score)
}

test "mixes that repeat or that nobody orders are dropped, down to one" {
  current = mixes_of([[6, 0], [3, 3], [3, 3]])
  stores = [wanting([9, 9])]
  expect design(stores, current.packing, plan_of(stores, current), effort).mixes.recipes == [[3, 3]]
  expect design([wanting([0, 0])], current.packing, none, effort).mixes.recipes.size == 1
}

test "a drawn chain's new set has no mix that nobody orders" (seed: Int) {
  var rng = random.new(seed)
  stores = List.filled_by(4, _ => random_store(edit rng, 4, 20))
  current = random_mixes(edit rng, 5, 4, 8)
  found = design(stores, current.packing, plan_of(stores, current), Effort { work: 20_000, seed })
  mix_count = found.mixes.recipes.size
  for mix in 0..mix_count { expect mix_count == 1 or found.cartons_of(mix) > 0 }
}

test "a store that the sample may miss is still served" {
  var stores = List.filled(4 * sample_size, wanting([6, 0]))
  stores[0].needs[1].limits.minimum = 1
  packing = Packing { carton_size: 6, max_mixes: 1, flavor_count: 2 }
  found = design(stores, packing, none, Effort { work: 100_000, seed: each(1..5) })
  expect found.outcomes.size == stores.size and found.mixes.recipes == [[5, 1]]
}

test "mixes are found that are more lopsided than any store's demand" {
  hidden = mixes_of([[20, 1, 3, 0], [0, 17, 2, 5], [4, 0, 9, 11]])
  var rng = random.new(1)
  stores = chain_from(hidden, 12, cartons: (1, 4), edit rng)
  found = design(stores, hidden.packing, none, Effort { work: usual_work, seed: 1 })
  expect found.score == Score { unserved: 0, units_off: 0 }
}

test "a lone store that takes only what it wants is served" {
  store = insisting([66, 26, 94, 104, 125, 41], 0)
  packing = Packing { carton_size: 24, max_mixes: 3, flavor_count: 6 }
  expect design([store], packing, none, Effort { work: usual_work, seed: 1 }).score.unserved == 0
}

test "limits that an exact fit meets don't keep it from being found" {
  var rng = random.new(each(0..4))
  slack = each(0, 2)
  hidden = random_mixes(edit rng, 4, 8, 48)
  stores = chain_from(hidden, 20, cartons: (0, 4), edit rng, slack: slack)
  found = design(stores, hidden.packing, none, Effort { work: 20_000_000, seed: 1 })
  expect found.score == Score { unserved: 0, units_off: 0 }
}

test "unmixed cartons never beat the design, however short the search" {
  var rng = random.new(each(0..40))
  (flavors, size, most) = (rng.between(1, 7), rng.between(1, 24), each(100, 5000))
  packing = Packing { carton_size: size, max_mixes: flavors + rng.below(2), flavor_count: flavors }
  stores = List.filled_by(6, _ => random_store(edit rng, flavors, most))
  var recipes = List.filled(flavors, List.filled(flavors, Units(0)))
  for flavor in 0..flavors { recipes[flavor][flavor] = size }
  rival = plan_of(stores, mixes_of(recipes))

  today = plan_of(stores, pack(packing, random_mixes(edit rng, 1, flavors, size).recipes))
  for current in [none, some(today)] {
    found = design(stores, packing, current, Effort { work: 20_000, seed: 1 })
    expect not rival.score.beats(found.score)
  }
}

test "a tight chain that some mixes fit exactly is fitted, even with few stores" {
  var rng = random.new(each(0..5))
  (store_count, flavors, mix_count) = each((4, 5, 3), (8, 5, 3), (6, 6, 4), (12, 8, 5))
  hidden = random_mixes(edit rng, mix_count, flavors, 24)
  stores = tight_chain(hidden, store_count, noise: 0, edit rng)
  expect design(stores, hidden.packing, none, effort).score == Score { unserved: 0, units_off: 0 }
}

test "a tight chain is served though its demands are a unit off whole cartons" {
  var rng = random.new(each(0..4))
  hidden = random_mixes(edit rng, 3, 6, 24)
  stores = tight_chain(hidden, 30, noise: 1, edit rng)
  expect design(stores, hidden.packing, none, effort).score.unserved == 0
}

test "a few tight stores are served among many loose ones, with a mix to spare" {
  var rng = random.new(each(0..4))
  hidden = random_mixes(edit rng, 3, 6, 24)
  loose = List.filled_by(50, _ => wanting(List.filled_by(6, _ => Units(rng.below(40)))))
  stores = loose + tight_chain(hidden, 6, noise: 0, edit rng)
  expect design(stores, Packing { ..hidden.packing, max_mixes: 4 }, none, effort).score.unserved
    == 0
}

// Most stores want 0 to 3 cartons of each usual mix, give or take a unit of each flavor. Each kiosk
// insists on a carton or two of a mix of its own. The usual mixes and the kiosks' are the rival.
test "a few strict stores are served, and don't cost the rest the mixes that they need" {
  set_time_limit(300s)
  var rng = random.new(each(0..3))
  (flavors, usual_count, kiosk_count) = (rng.between(4, 6), rng.between(2, 3), rng.between(1, 4))
  rival = random_mixes(edit rng, usual_count + kiosk_count, flavors, 24)
  packing = Packing { ..rival.packing, max_mixes: rival.recipes.size + rng.below(2) }
  usual = pack(packing, rival.recipes[..usual_count])
  var stores = chain_from(usual, 5 * sample_size, cartons: (0, 3), edit rng, noise: 1)
  for recipe in rival.recipes[usual_count..] {
    cartons = rng.between(1, 2)
    stores.push(insisting(recipe.map(units => cartons * units), slack: rng.below(4)))
  }

  current = each(some(plan_of(stores, usual, terms_of(usual.recipes))), none)
  found = design(stores, packing, current, Effort { work: 10_000_000, seed: 1 }).score
  expect found.unserved == 0
  expect found.units_off <= 2 * plan_of(stores, rival).score.units_off
}

test "however short the search, no place is left empty that a retired mix would improve" (
  seed: Int,
) {
  var rng = random.new(seed)
  stores = List.filled_by(8, _ => random_store(edit rng, 3, 7))
  packing = Packing { carton_size: 6, max_mixes: rng.between(3, 5), flavor_count: 3 }
  current = pack(packing, random_mixes(edit rng, rng.between(1, 3), 3, 6).recipes)
  terms = random_terms(edit rng, current)
  short = Effort { work: rng.below(10_000), seed }
  recipes = design(stores, packing, plan_of(stores, current, terms), short).mixes.recipes
  if recipes.size == packing.max_mixes { return }

  advised = standing(stores, recipes, terms, 7) else panic("the design keeps to the terms")
  for recipe in current.recipes {
    expect standing(stores, recipes + [recipe], terms, 7) is some(fuller) and fuller >= advised
  }
}

test "a small chain gets the best set of three mixes that its terms allow" {
  var rng = random.new(each(0..40))
  stores = List.filled_by(5, _ => random_store(edit rng, 3, 5))
  current = pack(
    Packing { carton_size: 4, max_mixes: 3, flavor_count: 3 },
    random_mixes(edit rng, rng.between(1, 3), 3, 4).recipes,
  )
  terms = random_terms(edit rng, current)
  found = design(stores, current.packing, plan_of(stores, current, terms), effort)
  expect standing(stores, found.mixes.recipes, terms, most: 5)
    == best_standing(stores, all_recipes(4), mix_count: 3, terms, most: 5)
}

test "however short the search, it keeps to the terms and only pinned mixes go unordered" (
  seed: Int,
) {
  var rng = random.new(seed)
  stores = List.filled_by(4, _ => random_store(edit rng, 3, 6))
  current = random_mixes(edit rng, rng.between(1, 4), 3, 3)
  terms = random_terms(edit rng, current)
  today = plan_of(stores, current, terms)
  found = design(stores, current.packing, today, Effort { work: rng.below(100_000), seed })
  recipes = found.mixes.recipes
  expect standing(stores, recipes, terms, 6)
    == (found.score.unserved, found.score.units_off + found.score.retooling)
  expect not today.score.beats(found.score)
  for mix, recipe in recipes {
    pins = terms.current.count(other => other.is_pinned and other.recipe == recipe)
    expect recipes.count(other => other == recipe) == max(pins, 1)
    expect recipes.size == 1 or pins > 0 or found.cartons_of(mix) > 0
  }
}

test "unmixed cartons join a pinned mix where that's allowed and pays, with no search" {
  stores = [wanting([12, 0, 0, 0]), wanting([0, 6, 0, 0]), wanting([0, 0, 6, 0])]
  current: List<List<Units>> = [[0, 0, 0, 6], [1, 1, 1, 3], [6, 0, 0, 0]]
  (max_mixes, max_added, retool, are_taken) =
    each((5, 2, 5, true), (4, 2, 5, false), (5, 1, 5, false), (5, 2, 6, false))
  packing = Packing { carton_size: 6, max_mixes, flavor_count: 4 }
  terms = Terms { ..terms_of(current, pinned: [1]), max_added, retool }
  today = plan_of(stores, pack(packing, current), terms)
  found = design(stores, packing, today, Effort { work: 0, seed: 1 })
  expect found.mixes.recipes
    == current[1..] + if are_taken { [[0, 6, 0, 0], [0, 0, 6, 0]] } else { [] }
}

test "an unmixed carton that nobody orders isn't charged" {
  current = pack(Packing { carton_size: 6, max_mixes: 2, flavor_count: 2 }, [[3, 3]])
  stores = [wanting([6, 0])]
  today = plan_of(stores, current, Terms { ..terms_of(current.recipes), retool: 5 })
  expect design(stores, current.packing, today, Effort { work: 0, seed: 1 }).mixes.recipes
    == [[6, 0]]
}

test "a large chain makes the one change that pays, though its sample alone couldn't pay for it" {
  var rng = random.new(each(0..3))
  hidden = mixes_of([[12, 2, 4, 6], [1, 13, 8, 2], [3, 3, 3, 15]])
  stores = chain_from(hidden, 5 * sample_size, cartons: (0, 3), edit rng)
  current = mixes_of([[6, 8, 4, 6], [1, 13, 7, 3], [3, 3, 3, 15]])
  mended = plan_of(stores, mixes_of([[12, 2, 4, 6], [1, 13, 7, 3], [3, 3, 3, 15]])).score.units_off
  terms = Terms { ..terms_of(current.recipes), retool: 2 * mended }
  found = design(stores, current.packing, plan_of(stores, current, terms), effort)
  expect found.score.retooling == terms.retool and found.score.units_off <= mended
}

test "a tight chain is served by the one change that's allowed, whatever it costs" {
  var rng = random.new(each(0..4))
  hidden = random_mixes(edit rng, 3, 6, 24)
  stores = tight_chain(hidden, 8, noise: 0, edit rng)
  current = mixes_of(random_mixes(edit rng, 1, 6, 24).recipes + hidden.recipes[1..])
  terms = Terms { ..terms_of(current.recipes, pinned: [2]), max_added: 1, retool: 1_000_000 }
  expect design(stores, hidden.packing, plan_of(stores, current, terms), effort).score
    == Score { unserved: 0, units_off: 0, retooling: 1_000_000 }
}

test "whatever the sleeve and the terms, only current mixes split sleeves" (seed: Int) {
  var rng = random.new(seed)
  sleeve = rng.between(2, 13)
  stores = List.filled_by(3, _ => random_store(edit rng, 3, 20))
    + tight_chain(random_mixes(edit rng, 2, 3, 12), rng.below(4), noise: 1, edit rng)
  current = in_sleeves(random_mixes(edit rng, rng.between(1, 4), 3, 12), sleeve)
  today = plan_of(stores, current, random_terms(edit rng, current))
  found = design(stores, current.packing, today, Effort { work: rng.below(200_000), seed })
  expect not today.score.beats(found.score)
  for recipe in found.mixes.recipes {
    expect current.recipes.has(recipe) or recipe.all(units => units % sleeve == 0)
  }
}

// Recipes for cartons of 24, in sleeves of 3.
fn sleeved_recipes(edit rng: random.Rng, count: Size, flavors: Size) -> List<List<Units>> {
  sleeves = random_mixes(edit rng, count, flavors, 8)
  sleeves.recipes.map(recipe => recipe.map(held => Units(3 * held)))
}

test "a tight chain is fitted by two mixes that split sleeves and two that are added" {
  var rng = random.new(each(0..6))
  current = in_sleeves(random_mixes(edit rng, 4, 8, 24), 3)
  hidden = mixes_of(current.recipes[..2] + sleeved_recipes(edit rng, 2, 8))
  stores = tight_chain(hidden, 12, noise: 0, edit rng)
  today = plan_of(stores, current, terms_of(current.recipes))
  expect design(stores, current.packing, today, effort).score == Score { unserved: 0, units_off: 0 }
}

test "a tight chain is served in sleeves, though it's a unit off and has stores that can't be" {
  var rng = random.new(each(0..6))
  hidden = in_sleeves(mixes_of(sleeved_recipes(edit rng, 4, 6)), 3)
  var hopeless = tight_chain(random_mixes(edit rng, 4, 6, 24), 8, noise: 0, edit rng)
  for edit store in hopeless { store.needs[0].limits = Limits { minimum: 7, shelf: 8 } }

  stores = hopeless + tight_chain(hidden, 8, noise: 1, edit rng)
  expect design(stores, hidden.packing, none, effort).score.unserved == hopeless.size
}

test "a small chain gets the best set of three mixes that are current or in whole sleeves" {
  var rng = random.new(each(0..40))
  sleeve = rng.between(2, 6)
  stores = List.filled_by(5, _ => random_store(edit rng, 3, 7))
  current = pack(
    Packing { carton_size: 6, max_mixes: 3, flavor_count: 3, sleeve },
    random_mixes(edit rng, rng.between(1, 3), 3, 6).recipes,
  )
  terms = random_terms(edit rng, current)
  recipes = current.recipes + all_recipes(6, sleeve)
  best = best_standing(stores, recipes, mix_count: 3, terms, most: 7)

  today = plan_of(stores, current, terms)
  for found in [
    design(stores, current.packing, today, effort),
    try_every_set(stores, today, effort.work),
  ] {
    expect standing(stores, found.mixes.recipes, terms, most: 7) == best
  }
}
