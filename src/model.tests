// Small routes to generate, and a slow way to price them that shares no code with the planner.
import ./prices { Prices }
import ./route { Route, Station }

pub type Gap = Int where 1 <= it <= 4
pub type Little = Int where 0 <= it <= 3
pub type Dollars = Int where 0 <= it <= 9
pub data Spot { gap: Gap, cut: Little, fill: Little, dice: Dollars }
pub type Spots = List<Spot> where 1 <= it.size <= 6

pub fn route_of(spots: [Spot]) -> Route {
  var stations = List<Station>(), position = 0
  for spot in spots {
    position += spot.gap
    stations.push(Station {
      position,
      cut: spot.cut,
      fill: spot.fill,
      is_impassable: spot.dice == 7,
    })
  }

  Route { stations }
}

// Tries every fate for each cubic yard that's dug: the dump, or any fill that it can reach.
pub fn least_cost(stations: [Station], rates: Prices, edit known: Map<List<Int>, Int>) -> Int {
  from = stations.find_where(station => station.cut > 0)
    else return stations.sum(station => station.fill) * rates.buy.units
  key = stations.map(station => 10 * station.cut + station.fill)
  if known.get(key) is some(cost) { return cost }

  var rest = copy stations
  rest[from].cut -= 1
  var best = rates.dump.units + least_cost(rest, rates, edit known)
  for to, station in stations {
    way = stations[min(from, to)..max(from, to) + 1]
    if station.fill == 0 or (to != from and way.any(passed => passed.is_impassable)) { continue }
    trip = (station.position - stations[from].position).abs() * rates.haul.units
    rest[to].fill -= 1
    best = min(best, trip + least_cost(rest, rates, edit known))
    rest[to].fill += 1
  }

  known[key] = best
  best
}
