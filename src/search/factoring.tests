import random

// Twenty sums of the same few parts, with each number moved by up to `noise`.
fn drawn_rows(part_count: Size, noise: Int, edit rng: random.Rng) -> Matrix {
  parts = List.filled_by(part_count, _ => List.filled_by(8, _ => F64(rng.below(100))))
  List.filled_by(20, _ => {
    var row = List.filled_by(8, _ => F64(rng.between(-noise, noise)))
    for part in parts { add_multiple(edit row, F64(rng.below(7)), part) }
    row
  })
}

fn is_within(error: F64, factors: Factors, rows: Matrix) -> Bool {
  var left = copy rows
  for at, part in factors.parts {
    for row, count in factors.counts[at] { add_multiple(edit left[row], -count.round(), part) }
  }

  left.all(row => row.all(item => item.abs() < error))
}

test "rows are rebuilt from whole counts of a few parts, however those are shifted" {
  var rng = random.new(each(0..10)), work_left = 10_000_000
  part_count = each(2..=5)
  rows = drawn_rows(part_count, noise: 0, edit rng)
  var factors = factor(rows, part_count, 0.001, edit work_left)
  expect factors.parts.size == part_count and is_within(1e-6, factors, rows)

  factors.shift(0, 3.0, 1)
  factors.negate(1)
  expect is_within(1e-6, factors, rows)
}

test "rows that are a little off are rebuilt about as closely" {
  var rng = random.new(each(0..10)), work_left = 10_000_000
  rows = drawn_rows(3, noise: 1, edit rng)
  expect is_within(2.0, factor(rows, 3, 2.0, edit work_left), rows)
}

test "factoring stops when the work runs out" {
  var rng = random.new(1), work_left = 1000
  _ = factor(drawn_rows(5, noise: 1, edit rng), 5, 0.001, edit work_left)
  expect -1000 < work_left <= 0
}
