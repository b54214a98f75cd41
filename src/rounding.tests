fn packed_cuts(cuts: [ExactVolume], shrinkage: Shrinkage = 0) -> List<Volume> {
  whole_yards(cuts.map(cut => Station { position: 0, cut }), shrinkage).packed
}

test "a cut loses its percentage" {
  expect packed_cuts([1000, 0, 200], 15) == [850, 0, 170]
  expect packed_cuts([1000], 12.5) == [875]
  expect packed_cuts([7, 1_000_000_000], 0) == [7, 1_000_000_000]
  expect packed_cuts([1_000_000_000], 99.99) == [100_000]
}

test "small cuts aren't all rounded the same way" {
  expect packed_cuts([1, 1, 1, 1], 50) == [1, 0, 1, 0]
  expect packed_cuts([1, 1, 1, 1, 1], 20).sum() == 4
}

test "a station with no cut gets none of its neighbors' fractions" {
  expect packed_cuts([1, 0, 0, 1, 0, 1], 60) == [0, 0, 0, 1, 0, 0]
}

test "half a cubic yard goes up" {
  expect packed_cuts([250.49]) == [250]
  expect packed_cuts([250.5]) == [251]
  expect packed_cuts([0.5, 999_999_999.99, 1_000_000_000]) == [1, 999_999_999, 1_000_000_000]
}

test "fractions are neither lost nor multiplied along the road" {
  expect packed_cuts([0.4, 0.4, 0, 0.4, 0.4, 0.4]) == [0, 1, 0, 0, 1, 0]
  expect packed_cuts([10.5, 10.5, 7, 10.5, 10.5]) == [11, 10, 7, 11, 10]
}

test "a cut shrinks before it's rounded" {
  expect packed_cuts([10.6], 50) == [5]
  expect packed_cuts([1.4], 60) == [1]
}

test "a balanced station's volumes round together, and the others make up the totals" {
  (even, cut, fill) = (
    Station { position: 0, cut: 0.5, fill: 0.4 },
    Station { position: 0, cut: 0.25 },
    Station { position: 0, fill: 0.7 },
  )
  expect whole_yards([cut, even, fill], 20) == WholeYards { packed: [1, 0, 0], placed: [0, 0, 1] }
  expect whole_yards([even, fill, even, cut], 20)
    == WholeYards { packed: [0, 0, 1, 0], placed: [0, 1, 1, 0] }
  expect whole_yards([even, even, even, even], 20)
    == WholeYards { packed: [0, 1, 0, 1], placed: [0, 1, 0, 1] }
}

test "the cut in the ground is rounded once, with a half going up" {
  (last, total) = each((ExactVolume(0.69), 1), (ExactVolume(0.7), 2))
  cuts: [ExactVolume] = [0.4, 0.4, last]
  stations = List.filled_by(3, at => Station { position: at, cut: cuts[at] })
  expect cut_in_ground(Route { stations }) == total
}
