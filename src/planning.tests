import ./model { Dollars, Spot, Spots, least_cost, route_of }

// Hauling pays for up to 500 yards.
const usual = Prices { haul: 0.01, dump: 2, buy: 3 }

fn plan_of(rows: Str, loss: Shrinkage = 0) -> Plan {
  cheapest_plan(route.parse("station,cut,fill,impassable\n{rows.replace(" ", "\n")}"), loss, usual)
}

test "what shrinkage takes is bought at the farthest fill" {
  plan = plan_of("0,100,0, 100,0,50, 200,0,50,", 20)
  expect plan.surplus == [80, 30, -20]
  expect plan.levels == [0, 0, -20]
  expect plan.dumped == [0, 0, 0] and plan.bought == [0, 0, 20]
  expect plan.hauls == [Haul { first: 0, last: 2, direction: :ahead, volume: 80, work: 11_000 }]
}

test "a yard either side of the longest haul" {
  expect plan_of("0,10,0, 499,0,10,").loads == [10]
  expect plan_of("0,10,0, 501,0,10,").loads == [0]
}

test "each side of a river balances by itself" {
  plan = plan_of("0,10,0, 1,,,yes 2,0,10,")
  expect plan.hauls.is_empty()
  expect plan.dumped == [10, 0, 0] and plan.bought == [0, 0, 10]
}

test "an impassable station's own soil stays there" {
  plan = plan_of("0,0,5, 1,10,3,yes 2,0,5,")
  expect plan.dumped == [0, 7, 0] and plan.bought == [5, 0, 5]
}

test "the plan costs the same as the best pairing of single cubic yards" (
  spots: Spots,
  dump: Dollars,
  buy: Dollars,
) {
  road = route_of(spots)
  rates = Prices { haul: 0.0001, dump: prices.Price.units(dump), buy: prices.Price.units(buy) }
  plan = cheapest_plan(road, 0, rates)
  var known = Map<List<Int>, Int>()
  expect plan.hauls.sum(haul => Int(haul.work)) + plan.dumped.sum() * dump + plan.bought.sum() * buy
    == least_cost(road.stations, rates, edit known)
}

test "hauls only pair cuts with fills, along a level line" (
  first: Spot,
  rest: List<Spot>,
  buy: Dollars,
) {
  road = route_of([first] + rest)
  plan =
    cheapest_plan(road, each(0, 15), Prices { haul: 0.0001, dump: 0, buy: prices.Price.units(buy) })
  var spare = 0
  for at, station in road.stations {
    difference = plan.packed[at] - station.fill
    expect plan.dumped[at] <= max(difference, 0) and plan.bought[at] <= max(-difference, 0)
    spare += max(difference, 0)
  }

  expect plan.hauls.sum(haul => haul.volume) == spare - plan.dumped.sum()
  for haul in plan.hauls {
    expect plan.levels[haul.first..haul.last].all(level => level == plan.levels[haul.first])
  }
}
