import ./model { Dollars, Quotes, Spot, Spots, least_cost, route_of, sites_of, yards }

// Hauling pays for up to 500 yards.
const usual = Prices { haul: 0.01, dump: 2, buy: 3 }

fn plan_of(rows: Str, loss: Shrinkage = 0) -> Plan {
  cheapest_plan(route.parse("station,cut,fill,impassable\n{rows.replace(" ", "\n")}"), loss, usual)
}

test "what shrinkage takes is bought at the farthest fill" {
  plan = plan_of("0,100,0, 100,0,50, 200,0,50,", 20)
  expect plan.packed == [80, 0, 0] and plan.placed == [0, 50, 50]
  expect plan.surplus == [80, 30, -20]
  expect plan.levels == [0, 0, -20]
  expect plan.dumped == [0, 0, 0] and plan.bought == [0, 0, 20]
  expect plan.hauls == [Haul { first: 0, last: 2, direction: :ahead, volume: 80, work: 11_000 }]
}

test "a yard either side of the longest haul" {
  expect plan_of("0,10,0, 499,0,10,").loads == [10]
  expect plan_of("0,10,0, 501,0,10,").loads == [0]
}

test "each side of a river balances by itself" {
  plan = plan_of("0,10,0, 1,,,yes 2,0,10,")
  expect plan.hauls.is_empty()
  expect plan.dumped == [10, 0, 0] and plan.bought == [0, 0, 10]
}

test "an impassable station's own soil stays there" {
  plan = plan_of("0,0,5, 1,10,3,yes 2,0,5,")
  expect plan.dumped == [0, 7, 0] and plan.bought == [5, 0, 5]
}

test "the plan costs the same as the best pairing of single cubic yards" (
  spots: Spots,
  dump: Dollars,
  buy: Dollars,
) {
  road = route_of(spots)
  rates = Prices { haul: 0.0001, dump: prices.Price.units(dump), buy: prices.Price.units(buy) }
  plan = cheapest_plan(road, 0, rates)
  var known = Map<List<Int>, Int>()
  expect plan.hauls.sum(haul => Int(haul.work)) + plan.dumped.sum() * dump + plan.bought.sum() * buy
    == least_cost(road.stations, rates, edit known)
}

test "hauls only pair cuts with fills, along a level line" (
  first: Spot,
  rest: List<Spot>,
  buy: Dollars,
) {
  road = route_of([first] + rest)
  plan =
    cheapest_plan(road, each(0, 15), Prices { haul: 0.0001, dump: 0, buy: prices.Price.units(buy) })
  var spare = 0
  for at, station in road.stations {
    difference = plan.packed[at] - yards(station.fill)
    expect plan.dumped[at] <= max(difference, 0) and plan.bought[at] <= max(-difference, 0)
    spare += max(difference, 0)
  }

  expect plan.hauls.sum(haul => haul.volume) == spare - plan.dumped.sum()
  for haul in plan.hauls {
    expect plan.levels[haul.first..haul.last].all(level => level == plan.levels[haul.first])
  }
}

test "with sites, the plan costs the same as the best fate for each cubic yard" (
  spots: Spots,
  quotes: Quotes,
  dump: Dollars,
  buy: Dollars,
) {
  road = route_of(spots)
  quoted = sites_of(quotes, road)
  rates = Prices { haul: 1, dump: prices.Price(dump), buy: prices.Price(buy) }
  plan = cheapest_plan(road, 0, rates, quoted)
  var dollars =
    plan.hauls.sum(haul => Int(haul.work)) + plan.dumped.sum() * dump + plan.bought.sum() * buy
  for index, site in quoted {
    dollars += plan.volumes[index] * (site.price.units / 10_000 + site.offset)
  }

  var known = Map<List<Int>, Int>()
  expect 10_000 * dollars == least_cost(road.stations, rates, edit known, quoted)
}

test "free soil is never passed from a pit to a tip or a dump" {
  road = route.parse("station,cut,fill\n0,{each(0, 5)},{each(0, 3)}\n10,{each(0, 2)},{each(0, 4)}")
  capacity: Volume? = each(none, 1, 100)
  free = each(["pit", "tip"], ["tip", "pit"], ["pit", "tip", "pit", "tip"]).map(name => {
    Site { name, kind: if name == "pit" { :pit } else { :tip }, at: 0, price: 0, capacity }
  })

  plan = cheapest_plan(road, 0, Prices { haul: 0.01, dump: each(0, 2), buy: each(0, 3) }, free)
  var bought = plan.bought.sum(), dumped = plan.dumped.sum()
  for index, site in free {
    if site.kind is :pit { bought += plan.volumes[index] } else { dumped += plan.volumes[index] }
  }

  expect bought <= road.stations.sum(station => max(yards(station.fill) - yards(station.cut), 0))
  expect dumped <= road.stations.sum(station => max(yards(station.cut) - yards(station.fill), 0))
}

test "an unlimited pit can give more than any station holds" {
  road = Route {
    stations: List.filled_by(4, at => Station {
      position: at,
      fill: route.ExactVolume(route.max_volume),
    }),
  }

  plan = cheapest_plan(road, 0, usual, [Site { name: "Knoll", kind: :pit, at: 0, price: 1 }])
  expect plan.volumes == [4_000_000_000]
  expect plan.hauls.map(haul => haul.volume) == [3_000_000_000]
}
