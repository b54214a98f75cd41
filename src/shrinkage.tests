fn pack(cuts: [Volume], shrinkage: Shrinkage) -> List<Volume> {
  packed_cuts(cuts.map(cut => Station { position: 0, cut }), shrinkage)
}

test "a cut loses its percentage" {
  expect pack([1000, 0, 200], 15) == [850, 0, 170]
  expect pack([1000], 12.5) == [875]
  expect pack([7, 1_000_000_000], 0) == [7, 1_000_000_000]
  expect pack([1_000_000_000], 99.99) == [100_000]
}

test "small cuts aren't all rounded the same way" {
  expect pack([1, 1, 1, 1], 50) == [1, 0, 1, 0]
  expect pack([1, 1, 1, 1, 1], 20).sum() == 4
}

test "a station with no cut gets none of its neighbors' fractions" {
  expect pack([1, 0, 0, 1, 0, 1], 60) == [0, 0, 0, 1, 0, 0]
}
