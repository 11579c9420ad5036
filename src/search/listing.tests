import ../helpers { terms_of }

const halves = Packing { carton_size: 6, max_mixes: 2, flavor_count: 2, sleeve: 3 }

test "each set is listed once, with the pins and no more changes than are allowed" {
  terms = Terms { ..terms_of([[5, 1], [3, 3]], pinned: [0]), max_added: 1 }
  expect every_set(Packing { ..halves, max_mixes: 3 }, terms, 100)?.sorted() == [
    [[5, 1]],
    [[5, 1], [0, 6]],
    [[5, 1], [3, 3]],
    [[5, 1], [3, 3], [0, 6]],
    [[5, 1], [3, 3], [6, 0]],
    [[5, 1], [6, 0]],
  ]
}

test "nothing is listed if there are too many sets, however many that is" {
  expect every_set(halves, Terms {}, 6)?.size == 6
  expect every_set(halves, Terms {}, 5) is none

  vast = Packing {
    carton_size: 1_000_000,
    max_mixes: 40,
    flavor_count: 40,
    sleeve: each(2, 1_000_000),
  }

  expect every_set(vast, Terms {}, 1000) is none
}
