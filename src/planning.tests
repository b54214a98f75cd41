// Hauling pays for up to 500 yards.
const usual = Prices { haul: 0.01, dump: 2, buy: 3 }

fn plan_of(rows: Str, loss: Shrinkage = 0) -> Plan {
  cheapest_plan(route.parse("station,cut,fill,impassable\n{rows.replace(" ", "\n")}"), loss, usual)
}

test "what shrinkage takes is bought at the farthest fill" {
  plan = plan_of("0,100,0, 100,0,50, 200,0,50,", 20)
  expect plan.surplus == [80, 30, -20]
  expect plan.levels == [0, 0, -20]
  expect plan.dumped == [0, 0, 0] and plan.bought == [0, 0, 20]
  expect plan.hauls == [Haul { first: 0, last: 2, direction: :ahead, volume: 80, work: 11_000 }]
}

test "a yard either side of the longest haul" {
  expect plan_of("0,10,0, 499,0,10,").loads == [10]
  expect plan_of("0,10,0, 501,0,10,").loads == [0]
}

test "each side of a river balances by itself" {
  plan = plan_of("0,10,0, 1,,,yes 2,0,10,")
  expect plan.hauls.is_empty()
  expect plan.dumped == [10, 0, 0] and plan.bought == [0, 0, 10]
}

test "an impassable station's own soil stays there" {
  plan = plan_of("0,0,5, 1,10,3,yes 2,0,5,")
  expect plan.dumped == [0, 7, 0] and plan.bought == [5, 0, 5]
}

type Gap = Int where 1 <= it <= 4
type Little = Int where 0 <= it <= 3
type Dollars = Int where 0 <= it <= 9
data Spot { gap: Gap, cut: Little, fill: Little, dice: Dollars }
type Spots = List<Spot> where 1 <= it.size <= 6

fn route_of(spots: [Spot]) -> Route {
  var stations = List<Station>(), position = 0
  for spot in spots {
    position += spot.gap
    stations.push(Station {
      position,
      cut: spot.cut,
      fill: spot.fill,
      is_impassable: spot.dice == 7,
    })
  }

  Route { stations }
}

// Tries every fate for each cubic yard that's dug: the dump, or any fill that it can reach.
fn least_cost(stations: [Station], rates: Prices, edit known: Map<List<Int>, Int>) -> Int {
  from = stations.find_where(station => station.cut > 0)
    else return stations.sum(station => station.fill) * rates.buy.units
  key = stations.map(station => 10 * station.cut + station.fill)
  if known.get(key) is some(cost) { return cost }

  var rest = copy stations
  rest[from].cut -= 1
  var best = rates.dump.units + least_cost(rest, rates, edit known)
  for to, station in stations {
    way = stations[min(from, to)..max(from, to) + 1]
    if station.fill == 0 or (to != from and way.any(passed => passed.is_impassable)) { continue }
    trip = (station.position - stations[from].position).abs() * rates.haul.units
    rest[to].fill -= 1
    best = min(best, trip + least_cost(rest, rates, edit known))
    rest[to].fill += 1
  }

  known[key] = best
  best
}

test "the plan costs the same as the best pairing of single cubic yards" (
  spots: Spots,
  dump: Dollars,
  buy: Dollars,
) {
  road = route_of(spots)
  rates = Prices { haul: 0.0001, dump: prices.Price.units(dump), buy: prices.Price.units(buy) }
  plan = cheapest_plan(road, 0, rates)
  var known = Map<List<Int>, Int>()
  expect plan.hauls.sum(haul => Int(haul.work)) + plan.dumped.sum() * dump + plan.bought.sum() * buy
    == least_cost(road.stations, rates, edit known)
}

test "hauls only pair cuts with fills, along a level line" (
  first: Spot,
  rest: List<Spot>,
  buy: Dollars,
) {
  road = route_of([first] + rest)
  plan =
    cheapest_plan(road, each(0, 15), Prices { haul: 0.0001, dump: 0, buy: prices.Price.units(buy) })
  var spare = 0
  for at, station in road.stations {
    difference = plan.packed[at] - station.fill
    expect plan.dumped[at] <= max(difference, 0) and plan.bought[at] <= max(-difference, 0)
    spare += max(difference, 0)
  }

  expect plan.hauls.sum(haul => haul.volume) == spare - plan.dumped.sum()
  for haul in plan.hauls {
    expect plan.levels[haul.first..haul.last].all(level => level == plan.levels[haul.first])
  }
}
