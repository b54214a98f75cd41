// Decides what's hauled, dumped and bought along a route.
import ./balance { Job, Toll }
import ./hauls { Haul }
import ./prices { Prices }
import ./route { Route, Station, Volume }
import ./shrinkage { Shrinkage, packed_cuts }

// Volumes are in packed cubic yards. The first five lists have an item for each station.
pub data Plan {
  packed: List<Volume>,  // Its cut, after shrinkage.
  dumped: List<Int>,
  bought: List<Int>,
  surplus: List<Int>,  // All the cut up to and including it, less all the fill.
  levels: List<Int>,   // The height of the balance line after it.
  loads: List<Int>,    // What goes from each station to the next. It's negative if it goes back.
  hauls: List<Haul>,
}

pub fn cheapest_plan(road: Route, loss: Shrinkage, rates: Prices) -> Plan {
  stations = road.stations
  packed = packed_cuts(stations, loss)
  surplus = running_surplus(stations, packed)
  tolls = List.filled_by(stations.size - 1, i => toll(stations[i], stations[i + 1], rates))
  levels =
    balance.cheapest_levels(Job { surplus, tolls, dump: rates.dump.units, buy: rates.buy.units })
  dumped = List.filled_by(stations.size, i => max(rise_at(levels, i), 0))
  bought = List.filled_by(stations.size, i => max(-rise_at(levels, i), 0))
  loads = List.filled_by(tolls.size, i => surplus[i] - levels[i])
  Plan { packed, dumped, bought, surplus, levels, hauls: hauls.find(stations, loads), loads }
}

fn running_surplus(stations: [Station], packed: [Volume]) -> List<Int> {
  var surplus = List<Int>(), total = 0
  for at, station in stations {
    total += packed[at] - station.fill
    surplus.push(total)
  }

  surplus
}

// Returns the price of carrying a cubic yard between two neighboring stations. Next to an
// impassable one, it's more than any haul could save, so the cheapest plan never pays it.
fn toll(from: Station, to: Station, rates: Prices) -> Toll {
  require from.position < to.position

  if from.is_impassable or to.is_impassable { return rates.dump.units + rates.buy.units + 1 }
  (to.position - from.position) * rates.haul.units
}

fn rise_at(levels: [Int], at: Size) -> Int {
  levels[at] - if at == 0 { 0 } else { levels[at - 1] }
}
