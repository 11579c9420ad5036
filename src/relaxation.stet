// Finds a store's closest order as if cartons could be split, by the dual simplex method.
// It works in floats, so the search for whole orders only takes its answers as advice.

// A quantity that follows from an order, such as the units of one flavor. It has to be from `low`
// to `high`, and costs `price` for each unit that it's away from `target`. In whole cartons, it's
// always a multiple of `step`.
pub data Measure { low: Int, high: Int, target: Int = 0, price: Size = 0, step: Step = 1 }

pub type Step = Int where it >= 1

pub spec fn Measure.exact_cost(self, value: Int) -> Int {
  @price * max(value - @target, @target - value)
}

pub fn Measure.cost(self, value: Int) -> Int {
  claim result == @exact_cost(value)

  @price * (value - @target).abs()
}

// Returns the slopes of the cost just below and just above a value. A limit is a vertical wall.
fn Measure.slopes_at(self, value: F64) -> (F64, F64) {
  (price, target) = (F64(@price), F64(@target))
  (
    if value <= F64(@low) { -F64.infinity() } else if value <= target { -price } else { price },
    if value >= F64(@high) { F64.infinity() } else if value >= target { price } else { -price },
  )
}

// Returns the nearest value at which the cost has this slope.
fn Measure.nearest_with_slope(self, value: F64, slope: F64) -> F64 {
  target = F64(@target)
  sided = if slope < 0.0 {
    min(value, target)
  } else if slope > 0.0 {
    max(value, target)
  } else {
    value
  }

  min(max(sided, F64(@low)), F64(@high))
}

// A pinned row is held at its target or at a limit, and the other rows' values follow from those.
pub data Row { measure: Measure, value: F64, slope: F64, is_pinned: Bool, times_narrowed: Size = 0 }

// `pinned` has as many rows as there are mixes. For each row in turn, `rates` says how fast its
// value changes with each of the pinned ones.
pub type Relaxation { pub readonly rows: List<Row>, pinned: List<Size>, rates: List<F64> }

pub spec fn Relaxation.measures(self) -> [Measure] { @rows.map(row => row.measure) }

// `per_carton` says what a carton of each mix adds to each measure. The first measures have to be
// the mixes' own counts, which start at 0.
pub fn Relaxation.new(measures: [Measure], per_carton: [List<Int>]) -> Relaxation {
  claim result.measures() == measures

  mix_count = per_carton[0].size
  var rows = List<Row>(), rates = List<F64>()
  for at, measure in measures {
    rows.push(Row { measure, value: 0.0, slope: F64(measure.price), is_pinned: at < mix_count })
    for mix, amount in per_carton[at] {
      rates.push(F64(amount))
      if at >= mix_count { rows[mix].slope -= F64(measure.price * amount) }
    }
  }

  Relaxation { rows, pinned: List.filled_by(mix_count, mix => mix), rates }
}

fn Relaxation.rate(self, row: Int, pin: Int) -> F64 { @rates[row * @pinned.size + pin] }

fn Relaxation.move_pin(edit self, pin: Int, distance: F64) {
  claim @measures() == (old self).measures()

  for row in 0..@rows.size { @rows[row].value += distance * @rate(row, pin) }
}

// Tightens a measure's limits. The next `solve` carries on from the last answer.
pub fn Relaxation.narrow(edit self, row: Size, low: Int, high: Int) {
  claim @measures()
    == (old self).measures().with_item_at(row, Measure { ..(old @rows)[row].measure, low, high })

  @rows[row].measure.low = low
  @rows[row].measure.high = high
  @rows[row].times_narrowed += 1
  if @pinned.find(row) is some(pin) {
    value = @rows[row].value
    @move_pin(pin, value.clamp(F64(low), F64(high)) - value)
  }
}

pub const value_tolerance = 1e-7
const rate_tolerance = 1e-11

// Returns the row that's furthest from where its slope says it should be, and that place.
fn Relaxation.most_misplaced(self) -> (Size, F64)? {
  var found: (Size, F64)? = none, furthest = value_tolerance
  for at, row in @rows {
    if row.is_pinned { continue }
    goal = row.measure.nearest_with_slope(row.value, row.slope)
    if (goal - row.value).abs() > furthest {
      furthest = (goal - row.value).abs()
      found = (at, goal)
    }
  }

  found
}

// A rate that cancels out has to become exactly 0. A pivot on its rounding error would ruin every
// later answer, and the search would then try each order in turn.
fn difference(a: F64, b: F64) -> F64 {
  if (a - b).abs() <= 1e-9 * a.abs() { 0.0 } else { a - b }
}

// Pins `row` at `goal`, in place of the row that `pin` held.
fn Relaxation.pivot(edit self, row: Size, goal: F64, pin: Int) {
  claim @measures() == (old self).measures()

  width = @pinned.size
  pivot_rate = @rate(row, pin)
  @move_pin(pin, (goal - @rows[row].value) / pivot_rate)
  for other in 0..@rows.size {
    factor = @rate(other, pin) / pivot_rate
    if other == row or factor == 0.0 { continue }
    for column in 0..width {
      @rates[other * width + column] = difference(@rate(other, column), factor * @rate(row, column))
    }

    @rates[other * width + pin] = factor
  }

  for column in 0..width {
    @rates[row * width + column] = if column == pin { 1.0 } else { 0.0 }
  }

  @rows[@pinned[pin]].is_pinned = false
  @rows[row].is_pinned = true
  @rows[row].value = goal
  @pinned[pin] = row
}

// Turns a row's slope toward `goal`, with the pinned rows' slopes turning to balance it, until one
// of them can turn no further. Returns false if none ever stops, which means that limits conflict.
fn Relaxation.turn(edit self, row: Size, goal: F64, direction: F64) -> Bool {
  claim @measures() == (old self).measures()

  (below_goal, above_goal) = @rows[row].measure.slopes_at(goal)
  var stopped = row, last_slope = if direction > 0.0 { above_goal } else { below_goal }
  var step = (last_slope - @rows[row].slope) * direction
  for pin, held in @pinned {
    speed = -direction * @rate(row, pin)
    if speed.abs() < rate_tolerance { continue }
    (below, above) = @rows[held].measure.slopes_at(@rows[held].value)
    end = if speed > 0.0 { above } else { below }
    room = (end - @rows[held].slope) / speed
    if room < step { (stopped, last_slope, step) = (held, end, room) }
  }

  if step == F64.infinity() { return false }

  @rows[row].slope += direction * step
  for pin, held in @pinned { @rows[held].slope -= direction * step * @rate(row, pin) }
  @rows[stopped].slope = last_slope
  if @pinned.find(stopped) is some(pin) { @pivot(row, goal, pin) }
  true
}

// Slopes, one for each measure, from which a lower bound on the cost can be worked out exactly.
// They're fractions over `scale`, which is 0 if they're meant to show that the limits conflict.
pub data Evidence { slopes: List<Int>, scale: Size }

const max_slope = 1 << 50

fn round_evidence(slopes: [F64], is_conflict: Bool) -> Evidence {
  var steepest = 1.0
  for slope in slopes { steepest = max(steepest, slope.abs()) }
  scale = (F64(max_slope) / steepest).to_int_clamped(1, max_slope)
  Evidence {
    slopes: slopes.map(slope => (slope * F64(scale)).to_int_clamped(-max_slope, max_slope)),
    scale: if is_conflict { 0 } else { scale },
  }
}

pub fn Relaxation.solve(edit self) -> Evidence {
  claim @measures() == (old self).measures() and result.slopes.size == @rows.size

  // Ties can make the method cycle. Stopping early only weakens the evidence.
  for _ in 0..10 * @rows.size {
    (row, goal) = @most_misplaced() else break
    direction = if @rows[row].value > goal { 1.0 } else { -1.0 }
    if not @turn(row, goal, direction) {
      var slopes = List.filled(@rows.size, 0.0)
      slopes[row] = direction
      for pin, held in @pinned { slopes[held] = -direction * @rate(row, pin) }
      return round_evidence(slopes, true)
    }
  }

  round_evidence(@rows.map(row => row.slope), false)
}
