// Writes many rows of numbers as whole multiples of a few parts, exactly or nearly. It works in
// floats, so its answers are only advice.

pub type Matrix = List<List<F64>>

// Adding up floats is far quicker than solving orders, so it counts for less work. Deducing mixes
// relies on that, since from noisy demands only about one guess in a hundred is right.
pub fn work_of(additions: Int) -> Int { additions.ceil_div(10) }

fn dot(a: [F64], b: [F64]) -> F64 {
  var sum = 0.0
  for at, item in a { sum += item * b[at] }
  sum
}

pub fn add_multiple(edit row: [F64], times: F64, other: [F64]) {
  for at, item in other { row[at] += times * item }
}

fn add_row(edit rows: Matrix, to: Int, times: F64, from: Int) {
  rows.edit_two(to, from, (row, other) => add_multiple(edit row, times, other))
}

pub fn transposed(rows: Matrix) -> Matrix {
  List.filled_by(rows[0].size, column => rows.map(row => row[column]))
}

fn diagonal(size: Size, value: F64) -> Matrix {
  List.filled_by(size, row => List.filled_by(size, at => if at == row { value } else { 0.0 }))
}

// Shortens the rows by taking whole multiples of one from another, by the LLL algorithm, and
// returns how many of each shortened row make up each of the given ones. Those that cancel out, to
// within about `noise` for each row that went into them, come first.
fn reduce(rows: Matrix, noise: F64, edit work_left: Int) -> Matrix {
  var short = diagonal(rows.size, noise), counts = diagonal(rows.size, 1.0)
  for index, row in rows { short[index].extend(row) }

  // These hold the part of each row that's at right angles to all before it, and its square.
  var upright = copy short, squares = List.filled(rows.size, 0.0)
  var at = 0
  while at < rows.size and work_left > 0 {
    work_left -= work_of((at + 1) * short[at].size)
    for earlier in reverse 0..at {
      times = (dot(short[at], upright[earlier]) / squares[earlier]).round()
      if times == 0.0 { continue }
      add_row(edit short, at, -times, earlier)
      add_row(edit counts, earlier, times, at)
    }

    upright[at] = short[at]
    var overlap = 0.0
    for earlier in 0..at {
      overlap = dot(upright[at], upright[earlier]) / squares[earlier]
      add_row(edit upright, at, -overlap, earlier)
    }

    squares[at] = dot(upright[at], upright[at])
    if at > 0 and squares[at] < (0.99 - overlap * overlap) * squares[at - 1] {
      short.swap(at - 1, at)
      counts.swap(at - 1, at)
      at -= 1
    } else {
      at += 1
    }
  }

  counts
}

// Returns the parts that come closest to the rows with these counts, by least squares.
fn closest_parts(rows: Matrix, counts: Matrix) -> Matrix {
  columns = counts + transposed(rows)
  var equations = counts.map(count => columns.map(column => dot(count, column)))
  for at in 0..counts.size {
    pivot = equations[at][at]
    for edit item in equations[at] { item /= pivot }
    for other in 0..counts.size {
      if other != at { add_row(edit equations, other, -equations[other][at], at) }
    }
  }

  equations.map(equation => copy equation[counts.size..])
}

// Row r is about the sum of `counts[p][r]` times `parts[p]`. Counts are whole, but may be negative.
pub data Factors { parts: Matrix, counts: Matrix }

// `noise` is about how far each row may be from a sum of parts. The longest part comes last.
pub fn factor(rows: Matrix, part_count: Size, noise: F64, edit work_left: Int) -> Factors {
  require 0 < part_count <= rows.size

  counts = copy reduce(rows, noise, edit work_left).last_items(part_count)
  Factors { parts: closest_parts(rows, counts), counts }
}

// Adds a multiple of another part to one. The counts change so that the rows don't.
pub fn Factors.shift(edit self, part: Int, times: F64, other: Int) {
  add_row(edit @parts, part, times, other)
  add_row(edit @counts, other, -times, part)
}

pub fn Factors.negate(edit self, part: Int) {
  for edit item in @parts[part] { item = -item }
  for edit count in @counts[part] { count = -count }
}
