// The mixes are 3 + 1 and 1 + 3, and the store wants 5 + 3.
fn example() -> Relaxation {
  count = Measure { low: 0, high: 9 }
  flavor = Measure { low: 0, high: 99, price: 1 }
  Relaxation.new(
    [count, count, Measure { ..flavor, target: 5 }, Measure { ..flavor, target: 3 }],
    [[1, 0], [0, 1], [3, 1], [1, 3]],
  )
}

fn Relaxation.values(self) -> Text { @rows.map(row => row.value.to_fixed(2)).join(" ") }

test "split cartons meet a demand that lies between the mixes" {
  var relaxation = example()
  expect relaxation.solve().scale > 0
  expect relaxation.values() == "1.50 0.50 5.00 3.00"
}

test "a narrowed count moves the answer, whether or not it was pinned" {
  var relaxation = example()
  if each(false, true) { _ = relaxation.solve() }
  relaxation.narrow(0, 2, 9)
  _ = relaxation.solve()
  expect relaxation.values() == "2.00 0.33 6.33 3.00"
}

test "limits that conflict are reported" {
  var relaxation = example()
  relaxation.narrow(0, 2, 9)
  relaxation.narrow(2, 0, 5)
  expect relaxation.solve().scale == 0
}
