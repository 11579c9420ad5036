// Proves that the bound on a branch holds for every order in it, whatever slopes the floats gave.
// Each sum here takes the number of terms as its last argument.

part of orders

spec fn item(numbers: [Int], at: Int) -> Int { numbers.get(at) else 0 }

spec fn Equations.mix_count(self) -> Int { @per_carton.get(0)?.size else 0 }

spec fn Equations.amount(self, at: Int, mix: Int) -> Int {
  if @per_carton.get(at) is some(amounts) { item(amounts, mix) } else { 0 }
}

// The first measures are the mixes' own counts.
spec fn Equations.is_well_formed(self) -> Bool {
  @mix_count() < @per_carton.size and every at in 0..@mix_count() {
    every mix in 0..@mix_count() {
      @amount(at, mix) == if mix == at { 1 } else { 0 }
    }
  }
}

// What a measure comes to in an order.
spec fn Equations.value_of(self, at: Int, counts: [Int], mixes: Int) -> Int {
  if mixes <= 0 { return 0 }
  @value_of(at, counts, mixes - 1) + item(counts, mixes - 1) * @amount(at, mixes - 1)
}

spec fn allows(measure: Measure, value: Int) -> Bool {
  measure.low <= value <= measure.high and value % measure.step == 0
}

spec fn Equations.admits(self, measures: [Measure], counts: [Int]) -> Bool {
  measures.size == @per_carton.size
    and every at, measure in measures { allows(measure, @value_of(at, counts, @mix_count())) }
}

spec fn Equations.cost_of(self, measures: [Measure], counts: [Int], terms: Int) -> Int {
  if terms <= 0 { return 0 }
  measure = measures.get(terms - 1) else return 0
  @cost_of(measures, counts, terms - 1)
    + measure.exact_cost(@value_of(terms - 1, counts, @mix_count()))
}

spec fn net_cost(measure: Measure, slope: Int, scale: Int, value: Int) -> Int {
  scale * measure.exact_cost(value) - slope * value
}

spec fn least_net_cost(measure: Measure, slope: Int, scale: Int) -> Int {
  price = scale * measure.price
  nearest = min(max(measure.target, measure.low), measure.high)
  least_at = if slope > price {
    measure.high
  } else if slope < -price {
    measure.low
  } else {
    nearest
  }

  net_cost(measure, slope, scale, least_at)
}

spec fn least_net_costs(measures: [Measure], evidence: Evidence, terms: Int) -> Int {
  if terms <= 0 { return 0 }
  measure = measures.get(terms - 1) else return 0
  least_net_costs(measures, evidence, terms - 1)
    + least_net_cost(measure, item(evidence.slopes, terms - 1), evidence.scale)
}

// What one carton of a mix adds to the sum of slope * value.
spec fn Equations.gain_of(self, mix: Int, slopes: [Int], terms: Int) -> Int {
  if terms <= 0 { return 0 }
  @gain_of(mix, slopes, terms - 1) + item(slopes, terms - 1) * @amount(terms - 1, mix)
}

spec fn Equations.exact_bound(self, measures: [Measure], evidence: Evidence, mixes: Int) -> Int {
  if mixes <= 0 {
    return least_net_costs(measures, evidence, evidence.slopes.size)
  }

  count = measures.get(mixes - 1) else return 0
  gain = @gain_of(mixes - 1, evidence.slopes, evidence.slopes.size)
  @exact_bound(measures, evidence, mixes - 1)
    + gain * (if gain > 0 { count.low } else { count.high })
}

// The sum of slope * value, taken mix by mix.
spec fn Equations.gains(self, slopes: [Int], counts: [Int], terms: Int, mixes: Int) -> Int {
  if mixes <= 0 { return 0 }
  @gains(slopes, counts, terms, mixes - 1)
    + @gain_of(mixes - 1, slopes, terms) * item(counts, mixes - 1)
}

proof fn bound_is_sound(
  equations: Equations,
  measures: [Measure],
  evidence: Evidence,
  counts: [Int],
) {
  require equations.is_well_formed() and evidence.slopes.size == measures.size
  require equations.admits(measures, counts)
  claim equations.exact_bound(measures, evidence, equations.mix_count())
    <= evidence.scale * equations.cost_of(measures, counts, measures.size)

  net_costs_are_least(equations, measures, evidence, counts, measures.size)
  gains_are_least(equations, measures, evidence, counts, equations.mix_count())
}

proof fn net_cost_is_least(measure: Measure, slope: Int, scale: Int, value: Int) {
  require scale >= 0 and measure.low <= value <= measure.high
  claim least_net_cost(measure, slope, scale) <= net_cost(measure, slope, scale, value)
}

proof fn net_costs_are_least(
  equations: Equations,
  measures: [Measure],
  evidence: Evidence,
  counts: [Int],
  terms: Int,
) {
  require equations.admits(measures, counts) and 0 <= terms <= measures.size
  claim least_net_costs(measures, evidence, terms)
      + equations.gains(evidence.slopes, counts, terms, equations.mix_count())
    <= evidence.scale * equations.cost_of(measures, counts, terms)

  gains_grow(equations, evidence.slopes, counts, terms, equations.mix_count())
  if terms > 0 {
    net_costs_are_least(equations, measures, evidence, counts, terms - 1)
    value = equations.value_of(terms - 1, counts, equations.mix_count())
    net_cost_is_least(measures[terms - 1], item(evidence.slopes, terms - 1), evidence.scale, value)
  }
}

// Summing mix by mix gives the same as summing measure by measure.
proof fn gains_grow(equations: Equations, slopes: [Int], counts: [Int], terms: Int, mixes: Int) {
  claim equations.gains(slopes, counts, terms, mixes)
    == if terms <= 0 {
      0
    } else {
      equations.gains(slopes, counts, terms - 1, mixes)
        + item(slopes, terms - 1) * equations.value_of(terms - 1, counts, mixes)
    }

  if mixes > 0 { gains_grow(equations, slopes, counts, terms, mixes - 1) }
}

proof fn gains_are_least(
  equations: Equations,
  measures: [Measure],
  evidence: Evidence,
  counts: [Int],
  mixes: Int,
) {
  require equations.is_well_formed() and equations.admits(measures, counts)
  require 0 <= mixes <= equations.mix_count()
  claim equations.exact_bound(measures, evidence, mixes)
    <= least_net_costs(measures, evidence, evidence.slopes.size)
      + equations.gains(evidence.slopes, counts, evidence.slopes.size, mixes)

  if mixes > 0 {
    gains_are_least(equations, measures, evidence, counts, mixes - 1)
    count_is_measured(equations, mixes - 1, counts, equations.mix_count())
  }
}

proof fn count_is_measured(equations: Equations, mix: Int, counts: [Int], mixes: Int) {
  require equations.is_well_formed() and 0 <= mix < equations.mix_count()
  require mixes <= equations.mix_count()
  claim equations.value_of(mix, counts, mixes) == if mix < mixes { item(counts, mix) } else { 0 }

  if mixes > 0 { count_is_measured(equations, mix, counts, mixes - 1) }
}
