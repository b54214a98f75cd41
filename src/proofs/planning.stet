// Why the cheapest levels give a plan that keeps the rules.
part of planning

proof fn totals_run(stations: [Station], plan: Plan, count: Int) {
  require is_consistent(stations, plan), 1 <= count <= stations.size
  claim plan.surplus[count - 1]
    == plan.packed[..count].sum() - stations[..count].sum(station => station.fill)
  claim plan.levels[count - 1] == plan.dumped[..count].sum() - plan.bought[..count].sum()

  if count > 1 { totals_run(stations, plan, count - 1) }
}

// The job has the route's tolls and the plan's running surplus.
spec fn describes(job: Job, road: Route, rates: Prices, plan: Plan) -> Bool {
  is_consistent(road.stations, plan)
    and job.surplus == plan.surplus
    and job.dump == rates.dump.units
    and job.buy == rates.buy.units
    and every i in 0..job.tolls.size {
      (from, to) = (road.stations[i], road.stations[i + 1])
      if from.is_impassable or to.is_impassable {
        job.tolls[i] > job.dump + job.buy
      } else {
        job.tolls[i] == (to.position - from.position) * rates.haul.units
      }
    }
}

proof fn affordable_road_is_open(
  job: Job,
  road: Route,
  rates: Prices,
  plan: Plan,
  first: Int,
  last: Int,
) {
  require describes(job, road, rates, plan), 0 <= first < last <= job.tolls.size
  require job.tolls[first..last].sum() <= job.dump + job.buy
  claim every i in first..last + 1 { not road.stations[i].is_impassable }
  claim job.tolls[first..last].sum()
    == (road.stations[last].position - road.stations[first].position) * rates.haul.units

  if first < last - 1 {
    affordable_road_is_open(job, road, rates, plan, first, last - 1)
  }
}

proof fn haul_keeps_rules(job: Job, road: Route, rates: Prices, plan: Plan, haul: Haul) {
  require describes(job, road, rates, plan), balance.is_cheapest(job, plan.levels)
  require hauls.is_carried(haul, plan.loads)
  claim is_passable(road.stations, haul) and is_worth_it(road.stations, rates, haul)

  balance.every_haul_pays(job, plan.levels, haul.first, haul.last, haul.direction.sign)
  affordable_road_is_open(job, road, rates, plan, haul.first, haul.last)
}

proof fn trip_pays(job: Job, road: Route, rates: Prices, plan: Plan, from: Int, to: Int) {
  require describes(job, road, rates, plan), balance.is_cheapest(job, plan.levels)
  require 0 <= from < road.stations.size, 0 <= to < road.stations.size
  require can_travel(plan.loads, from, to)
  claim (road.stations[to].position - road.stations[from].position).abs() * rates.haul.units
    <= rates.dump.units + rates.buy.units

  if from != to {
    (first, last) = (min(from, to), max(from, to))
    balance.every_haul_pays(job, plan.levels, first, last, if from < to { 1 } else { -1 })
    affordable_road_is_open(job, road, rates, plan, first, last)
  }
}

proof fn no_run_is_too_far(job: Job, road: Route, rates: Prices, plan: Plan) {
  require describes(job, road, rates, plan), balance.is_cheapest(job, plan.levels)
  claim is_never_too_far(road.stations, rates, plan.loads)

  prove every from in 0..road.stations.size {
    every to in 0..road.stations.size {
      if can_travel(plan.loads, from, to) {
        (road.stations[to].position - road.stations[from].position).abs() * rates.haul.units
          <= rates.dump.units + rates.buy.units
      }
    }
  } by {
    trip_pays(job, road, rates, plan, from, to)
  }
}

// No station both dumps and buys.
spec fn is_frugal(plan: Plan) -> Bool {
  plan.dumped.size == plan.bought.size
    and every i, dumped in plan.dumped { dumped == 0 or plan.bought[i] == 0 }
}

proof fn nothing_is_wasted(job: Job, road: Route, rates: Prices, plan: Plan) {
  require describes(job, road, rates, plan), balance.is_cheapest(job, plan.levels), is_frugal(plan)
  claim wastes_no_load(plan)

  prove every i in 0..plan.loads.size {
    if plan.loads[i] > 0 { plan.bought[i] == 0 and plan.dumped[i + 1] == 0 }
  } by {
    if plan.loads[i] > 0 { balance.no_load_is_wasted(job, plan.levels, i, 1) }
  }

  prove every i in 0..plan.loads.size {
    if plan.loads[i] < 0 { plan.dumped[i] == 0 and plan.bought[i + 1] == 0 }
  } by {
    if plan.loads[i] < 0 { balance.no_load_is_wasted(job, plan.levels, i, -1) }
  }
}

proof fn loads_change_slowly(stations: [Station], plan: Plan) {
  require is_consistent(stations, plan), wastes_no_load(plan), is_frugal(plan)
  claim hauls.are_gradual(plan.loads)
}

proof fn line_is_level(stations: [Station], plan: Plan, haul: Haul, last: Int) {
  require is_consistent(stations, plan), wastes_no_load(plan), hauls.is_carried(haul, plan.loads)
  require haul.first <= last < haul.last
  claim every i in haul.first..last + 1 { plan.levels[i] == plan.levels[haul.first] }

  if last > haul.first { line_is_level(stations, plan, haul, last - 1) }
}

proof fn spare_soil_is_picked_up(stations: [Station], plan: Plan, count: Int) {
  require is_consistent(stations, plan), wastes_no_load(plan), is_frugal(plan)
  require 0 <= count <= stations.size
  claim hauls.picked_up(plan.loads, count)
    == spare_soil(stations, plan.packed, count) - plan.dumped[..count].sum()

  if count > 0 {
    at = count - 1
    spare_soil_is_picked_up(stations, plan, at)
  }
}

proof fn work_prices_the_loads(stations: [Station], rates: Prices, loads: [Int], count: Int) {
  require 0 <= count <= loads.size < stations.size
  claim hauls.work_between(stations, loads, 0, count) * rates.haul.units
    == hauling_cost(stations, rates, loads, count)

  if count > 0 { work_prices_the_loads(stations, rates, loads, count - 1) }
}

proof fn work_is_limited(road: Route, loads: [Int], count: Int) {
  require 0 <= count <= loads.size < road.stations.size
  require every load in loads { load.abs() <= 2 * balance.max_level }
  claim hauls.work_between(road.stations, loads, 0, count)
    <= 2 * balance.max_level * road.stations[count].position

  if count > 0 { work_is_limited(road, loads, count - 1) }
}

spec fn spent_through(stations: [Station], rates: Prices, plan: Plan, last: Int) -> Int {
  require is_consistent(stations, plan), 0 <= last < stations.size

  hauling_cost(stations, rates, plan.loads, last)
    + plan.dumped[..last + 1].sum() * rates.dump.units
    + plan.bought[..last + 1].sum() * rates.buy.units
}

proof fn fee_is_least(job: Job, dumped: Int, bought: Int) {
  require dumped >= 0, bought >= 0
  claim balance.fee(job, dumped - bought) <= dumped * job.dump + bought * job.buy
}

proof fn levels_price_the_plan(job: Job, road: Route, rates: Prices, plan: Plan, last: Int) {
  require describes(job, road, rates, plan), respects_barriers(road.stations, plan.loads)
  require 0 <= last < road.stations.size
  claim balance.cost_through(job, plan.levels, last)
    <= spent_through(road.stations, rates, plan, last)
  claim if is_frugal(plan) {
    balance.cost_through(job, plan.levels, last) == spent_through(road.stations, rates, plan, last)
  }

  fee_is_least(job, plan.dumped[last], plan.bought[last])
  prove plan.dumped[..last + 1].sum() == plan.dumped[..last].sum() + plan.dumped[last]
  prove plan.bought[..last + 1].sum() == plan.bought[..last].sum() + plan.bought[last]
  if last > 0 { levels_price_the_plan(job, road, rates, plan, last - 1) }
}

proof fn alternative_is_no_cheaper(job: Job, road: Route, rates: Prices, plan: Plan, other: Plan) {
  require describes(job, road, rates, plan), balance.is_cheapest(job, plan.levels), is_frugal(plan)
  require respects_barriers(road.stations, plan.loads), is_alternative(road.stations, plan, other)
  claim moving_cost(road.stations, rates, plan) <= moving_cost(road.stations, rates, other)

  prove every i in 0..road.stations.size { other.surplus[i] == plan.surplus[i] }

  levels_price_the_plan(job, road, rates, plan, job.tolls.size)
  levels_price_the_plan(job, road, rates, other, job.tolls.size)
}
