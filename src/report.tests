import random
import /test/audit { Request, audit }
import ./demand { Chain, Store, Units }
import ./helpers {
  mixes_of, plan_of, random_mixes, random_store, realistic_mixes, realistic_store, terms_of,
}
import ./mixes { Mixes }
import ./plans { advise }
import ./terms { Terms }

// Two sets that are drawn at random stand in for today's mixes and the search's.
type Case {
  stores: List<Store>,
  current: Mixes?,
  designed: Mixes,
  pinned: List<Int> = [],
  retool: Units = 0,
}

fn Case.request(self) -> Request {
  var stores = copy @stores
  for at in 0..stores.size { stores[at].name = "s{at}" }
  packing = @designed.packing
  current = @current?.recipes else []
  Request {
    chain: Chain { flavors: List.filled_by(packing.flavor_count, at => "f{at}"), stores },
    size: packing.carton_size,
    max_mixes: max(packing.max_mixes, current.size),
    current,
    pinned: @pinned,
    retool: @retool,
    current_names: List.filled_by(current.size, at => if at % 2 == 0 {
      "old{at}"
    } else {
      "MIX {at}"
    }),
  }
}

fn Case.printed(self) -> Text {
  request = @request()
  stores = request.chain.stores
  var terms = Terms { ..terms_of(request.current, @pinned), retool: @retool }
  for at, name in request.current_names { terms.current[at].name = name }
  var designed = plan_of(stores, @designed, terms)
  designed.sort_mixes()
  advice = advise(@current.map(mixes => plan_of(stores, mixes, terms)), designed)
  report(advice, request.chain.flavors)
}

fn rival_of(mixes: Mixes, edit rng: random.Rng) -> Mixes? {
  if rng.chance(0.2) { return none }
  packing = mixes.packing
  random_mixes(edit rng, rng.between(1, 4), packing.flavor_count, packing.carton_size)
}

fn small_case(edit rng: random.Rng) -> Case {
  flavors = rng.between(1, 4)
  designed = random_mixes(edit rng, rng.between(1, 4), flavors, rng.between(1, 9))
  stores = List.filled_by(8, _ => random_store(edit rng, flavors, 12))
  Case { stores, current: rival_of(designed, edit rng), designed }
}

fn realistic_case(edit rng: random.Rng) -> Case {
  designed = realistic_mixes(edit rng, rng.between(1, 5))
  stores = List.filled_by(8, _ => realistic_store(edit rng, designed))
  Case { stores, current: rival_of(designed, edit rng), designed }
}

// The new set keeps some current mixes, of which some are pinned. Small cartons often repeat.
fn gradual_case(edit rng: random.Rng) -> Case {
  (flavors, size) = (rng.between(2, 3), rng.between(2, 5))
  current = random_mixes(edit rng, rng.between(1, 4), flavors, size)
  var recipes = copy random_mixes(edit rng, rng.between(1, 2), flavors, size).recipes
  var pinned = List<Int>()
  for at, recipe in current.recipes {
    if rng.chance(0.5) { continue }
    recipes.push(recipe)
    if rng.chance(0.5) { pinned.push(at) }
  }

  stores = List.filled_by(8, _ => random_store(edit rng, flavors, 12))
  Case { stores, current, designed: mixes_of(recipes), pinned, retool: rng.below(4) }
}

test "a drawn chain's report passes the audit" (seed: Int) {
  var rng = random.new(seed)
  for case in [small_case(edit rng), realistic_case(edit rng), gradual_case(edit rng)] {
    expect audit(case.request(), case.printed()) succeeds
  }
}

const phrases: List<Text> = [
  "These are the best",
  "Keep the",
  "Switch to",
  "Kept:",
  "Added:",
  "Retired:",
  "Warning:",
  "(+",
  "(-",
  "but has shelves for",
  "is in that range",
  "which is in no mix",
  "only comes in multiples",
  "passes a shelf limit",
  "Every order totals",
  "No mix has any",
  "f0 is a multiple of",
  " × ",
  " is 0.",
  "outside the store's own limits",
  "negative number of cartons",
]

test "every kind of sentence is audited" {
  var rng = random.new(1), unseen = copy phrases
  for _ in 0..300 {
    case = small_case(edit rng)
    printed = case.printed()
    expect audit(case.request(), printed) succeeds
    unseen.retain(phrase => not printed.contains(phrase))
  }

  expect unseen == []
}
