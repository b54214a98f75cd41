// The stations are 100 yards apart.
fn hauls_of(loads: [Int]) -> List<Haul> {
  stations = List.filled_by(loads.size + 1, i => Station { position: 100 * i })
  find(Route { stations }, loads)
}

test "hauls end where the load runs out or turns around" {
  expect hauls_of([5, 0, 7, -2, -2]) == [
    Haul { first: 0, last: 1, direction: :ahead, volume: 5, work: 500 },
    Haul { first: 2, last: 3, direction: :ahead, volume: 7, work: 700 },
    Haul { first: 3, last: 5, direction: :back, volume: 2, work: 400 },
  ]
  expect hauls_of([0, 0]).is_empty()
}

test "a haul with two humps counts the soil from both cuts" {
  sign = each(1, -1)
  [haul] = hauls_of([10 * sign, 4 * sign, 9 * sign]) else panic("that's one haul")
  expect haul.volume == 15
  expect haul.average_distance() == 153
  expect (haul.origin(), haul.destination()) == if sign > 0 { (0, 3) } else { (3, 0) }
}

test "the average distance is rounded half up" {
  expect hauls_of([200, 1])[0].average_distance() == 101
  expect hauls_of([201, 1])[0].average_distance() == 100
}
