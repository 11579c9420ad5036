// Works out recipes from demands that are whole cartons of a few mixes, or nearly. Under tight
// limits those may be the only mixes that serve every store, and swaps seldom stumble on them.

import random
import ./factoring { Factors, Matrix, add_multiple, factor, transposed, work_of }
import ../mixes { CartonSize, Packing }

// More stores average out more of their noise, but take longer to factor.
const max_stores_per_mix = 6

// A demand's number of cartons weighs so much more than its units that it's met exactly.
const carton_weight = 100.0

// A few demands may not add and subtract to a single carton, as when each has an even number of one
// mix. This makes up others from the finest whole-number parts that the demands share.
fn made_up_demands(
  demands: Matrix,
  mix_count: Size,
  carton_size: CartonSize,
  noise: F64,
  edit rng: random.Rng,
  edit work_left: Int,
) -> Matrix {
  finest = factor(transposed(demands), mix_count, noise, edit work_left).counts
  var made_up: Matrix = []
  for _ in 0..rng.between(0, mix_count) {
    var blend = List.filled(demands[0].size, 0.0)
    for part in finest { add_multiple(edit blend, F64(rng.between(-2, 2)), part) }
    total = blend.sum().abs().to_int() else continue
    to_fill_cartons = F64(carton_size / total.gcd(carton_size))
    made_up.push(blend.map(units => units * to_fill_cartons))
  }

  made_up
}

// Factors the demands into parts that each total one carton, though some units may be negative.
fn factor_into_cartons(
  take demands: Matrix,
  mix_count: Size,
  size: F64,
  noise: F64,
  edit work_left: Int,
) -> Factors? {
  for edit demand in demands {
    demand.push((demand.sum() / size).round() * size * carton_weight)
  }

  var factors = factor(demands, mix_count, noise, edit work_left)
  for edit part in factors.parts { part.pop() }

  // The weight leaves all the cartons in the last part, so the others are differences from it.
  last = mix_count - 1
  if factors.parts[last].sum() < 0.0 { factors.negate(last) }
  for mix in 0..last { factors.shift(mix, 1.0, last) }
  if not factors.parts.all(part => (part.sum() / size).round() == 1.0) { return none }
  factors
}

fn amount_below_zero(rows: Matrix) -> F64 {
  var twice = 0.0
  for row in rows {
    for item in row { twice += item.abs() - item }
  }

  twice / 2.0
}

// This is 1 for a negative carton in each order, or a negative quarter of a carton in the recipes.
fn negativity(factors: Factors, size: F64) -> F64 {
  amount_below_zero(factors.counts) / F64(factors.counts[0].size)
    + 4.0 * amount_below_zero(factors.parts) / size
}

// Makes a mix into `mix + a - b`, or if it's mirrored, `a + b - mix`. Either still totals a carton,
// and is undone by doing it again with a and b exchanged.
fn reshape(edit factors: Factors, mix: Int, a: Int, b: Int, is_mirrored: Bool) {
  if is_mirrored { factors.negate(mix) }
  factors.shift(mix, 1.0, a)
  factors.shift(mix, if is_mirrored { 1.0 } else { -1.0 }, b)
}

// Reshapes mixes at random until nothing is negative, and keeps fewer of the setbacks as it goes.
fn anneal(edit factors: Factors, size: F64, edit rng: random.Rng, edit work_left: Int) {
  count = factors.parts.size
  steps = 100 * count * (count - 1)
  var latest = negativity(factors, size)
  for step in 0..steps {
    if latest < 1e-6 or work_left <= 0 { return }
    work_left -= work_of(count * (factors.counts[0].size + factors.parts[0].size) / 2)

    mix = rng.below(count)
    a = (mix + rng.between(1, count - 1)) % count
    b = (mix + rng.between(1, count - 1)) % count
    is_mirrored = rng.chance(0.5)
    reshape(edit factors, mix, a, b, is_mirrored)

    next = negativity(factors, size)
    temperature = 0.5 * F64(steps - step) / F64(steps)
    if next <= latest - temperature * rng.float().ln() {
      latest = next
    } else {
      reshape(edit factors, mix, b, a, is_mirrored)
    }
  }
}

// Makes one guess, from a sample of the demands, and returns none if it's plainly wrong. The units
// are rounded, so a recipe may not total exactly a carton.
pub fn deduce_recipes(
  demands: [List<Int>],
  packing: Packing,
  edit rng: random.Rng,
  edit work_left: Int,
) -> List<List<Int>>? {
  require not demands.is_empty()

  // It isn't known how many mixes the demands are made of, or how exactly.
  most = min(demands.size, min(packing.max_mixes, packing.flavor_count))
  mix_count = if rng.chance(0.5) { most } else { rng.between(1, most) }
  noise = 0.001 + if rng.chance(0.5) { 0.0 } else { 4.0 * rng.float() }

  store_count = min(demands.size, rng.between(mix_count, max_stores_per_mix * mix_count))
  sample = rng.sample(demands, store_count).map(demand => demand.map(units => F64(units)))
  made_up = made_up_demands(sample, mix_count, packing.carton_size, noise, edit rng, edit work_left)
  size = F64(packing.carton_size)
  var factors = try factor_into_cartons(sample + made_up, mix_count, size, noise, edit work_left)
  for edit counts in factors.counts { counts.truncate(store_count) }

  anneal(edit factors, size, edit rng, edit work_left)
  if negativity(factors, size) > 1.0 { return none }
  factors.parts.map(part => part.map(units => units.round().to_int_clamped(0, packing.carton_size)))
}
