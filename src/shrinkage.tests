test "a cut loses its percentage" {
  expect whole_yards([1000, 0, 200], 15) == [850, 0, 170]
  expect whole_yards([1000], 12.5) == [875]
  expect whole_yards([7, 1_000_000_000], 0) == [7, 1_000_000_000]
  expect whole_yards([1_000_000_000], 99.99) == [100_000]
}

test "small cuts aren't all rounded the same way" {
  expect whole_yards([1, 1, 1, 1], 50) == [1, 0, 1, 0]
  expect whole_yards([1, 1, 1, 1, 1], 20).sum() == 4
}

test "a station with no cut gets none of its neighbors' fractions" {
  expect whole_yards([1, 0, 0, 1, 0, 1], 60) == [0, 0, 0, 1, 0, 0]
}

test "half a cubic yard goes up" {
  expect whole_yards([250.49]) == [250]
  expect whole_yards([250.5]) == [251]
  expect whole_yards([0.5, 999_999_999.99, 1_000_000_000]) == [1, 999_999_999, 1_000_000_000]
}

test "fractions are neither lost nor multiplied along the road" {
  expect whole_yards([0.4, 0.4, 0, 0.4, 0.4, 0.4]) == [0, 1, 0, 0, 1, 0]
  expect whole_yards([10.5, 10.5, 7, 10.5, 10.5]) == [11, 10, 7, 11, 10]
}

test "a cut shrinks before it's rounded" {
  expect whole_yards([10.6], 50) == [5]
  expect whole_yards([1.4], 60) == [1]
}
