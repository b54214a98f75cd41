// Why the cheapest levels give a plan that keeps the rules.
part of planning

proof fn totals_run(stations: [Station], plan: Plan, count: Int) {
  require is_consistent(stations, plan), 1 <= count <= stations.size
  claim plan.surplus[count - 1]
    == plan.packed[..count].sum()
      - stations[..count].sum(station => station.fill)
      + sites.traded_between(plan.sites, plan.volumes, :pit, 0, count)
      - sites.traded_between(plan.sites, plan.volumes, :tip, 0, count)
  claim plan.levels[count - 1] == plan.dumped[..count].sum() - plan.bought[..count].sum()

  if count > 1 { totals_run(stations, plan, count - 1) }
}

// No station both dumps and buys.
spec fn is_frugal(plan: Plan) -> Bool {
  plan.dumped.size == plan.bought.size
    and every i, dumped in plan.dumped { dumped == 0 or plan.bought[i] == 0 }
}

proof fn line_is_level(stations: [Station], plan: Plan, haul: Haul, last: Int) {
  require is_consistent(stations, plan), wastes_no_load(plan), hauls.is_carried(haul, plan.loads)
  require haul.first <= last < haul.last
  claim every i in haul.first..last + 1 { plan.levels[i] == plan.levels[haul.first] }

  if last > haul.first { line_is_level(stations, plan, haul, last - 1) }
}

proof fn spare_soil_is_picked_up(stations: [Station], plan: Plan, count: Int) {
  require is_consistent(stations, plan), wastes_no_load(plan), is_frugal(plan)
  require 0 <= count <= stations.size
  claim hauls.picked_up(plan.loads, count)
    == spare_soil(stations, plan, count) - plan.dumped[..count].sum()

  if count > 0 {
    at = count - 1
    spare_soil_is_picked_up(stations, plan, at)
  }
}

proof fn work_prices_the_loads(stations: [Station], rates: Prices, loads: [Int], count: Int) {
  require 0 <= count <= loads.size < stations.size
  claim hauls.work_between(stations, loads, 0, count) * rates.haul.units
    == hauling_cost(stations, rates, loads, count)

  if count > 0 { work_prices_the_loads(stations, rates, loads, count - 1) }
}

proof fn work_is_limited(road: Route, loads: [Int], count: Int) {
  require 0 <= count <= loads.size < road.stations.size
  require every load in loads { load.abs() <= 2 * balance.max_surplus }
  claim hauls.work_between(road.stations, loads, 0, count)
    <= 2 * balance.max_surplus * road.stations[count].position

  if count > 0 { work_is_limited(road, loads, count - 1) }
}
