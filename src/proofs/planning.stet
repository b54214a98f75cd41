// Why the cheapest flow gives a plan that keeps the rules.
part of planning

proof fn totals_run(stations: [Station], plan: Plan, count: Int) {
  require is_consistent(stations, plan), 1 <= count <= stations.size
  claim plan.surplus[count - 1]
    == plan.packed[..count].sum()
      - plan.placed[..count].sum()
      + sites.traded_between(plan.sites, plan.volumes, :pit, 0, count)
      - sites.traded_between(plan.sites, plan.volumes, :tip, 0, count)
  claim plan.levels[count - 1] == plan.dumped[..count].sum() - plan.bought[..count].sum()

  sites.trades_add_up(plan.sites, plan.volumes, :pit, count)
  if count > 1 { totals_run(stations, plan, count - 1) }
}

// The running surplus with the sites.

spec fn counts_sites(job: Job, volumes: [Int], surplus: [Int]) -> Bool {
  surplus.size <= job.surplus.size and every i in 0..surplus.size {
    surplus[i].abs() <= cost_curve.max_level
      and surplus[i]
        == job.surplus[i]
          + sites.traded_between(job.sites, volumes, :pit, 0, i + 1)
          - sites.traded_between(job.sites, volumes, :tip, 0, i + 1)
  }
}

spec fn is_first_from(listed: [Site], count: Int, at: Int) -> Bool {
  0 <= count <= listed.size
    and (every k in 0..count { listed[k].at <= at })
    and every k in count..listed.size { listed[k].at >= at }
}

spec fn has_counted(job: Job, volumes: [Int], count: Int, given: Int, taken: Int) -> Bool {
  0 <= count <= job.sites.size
    and given == traded(job.sites[..count], volumes, :pit)
    and 0 <= given <= balance.max_surplus
    and taken == traded(job.sites[..count], volumes, :tip)
    and 0 <= taken <= balance.max_surplus
}

proof fn one_more_is_counted(job: Job, volumes: [Int], count: Int, given: Int, taken: Int) {
  require has_counted(job, volumes, count, given, taken), count < job.sites.size
  require are_within_capacity(job.sites, volumes)
  require traded(job.sites, volumes, :pit) <= balance.max_surplus
  require traded(job.sites, volumes, :tip) <= balance.max_surplus
  claim if job.sites[count].kind is :pit {
    has_counted(job, volumes, count + 1, given + volumes[count], taken)
  } else {
    has_counted(job, volumes, count + 1, given, taken + volumes[count])
  }
}

proof fn station_is_counted(job: Job, volumes: [Int], count: Int, given: Int, taken: Int, at: Int) {
  require has_counted(job, volumes, count, given, taken), is_first_from(job.sites, count, at)
  require count == job.sites.size or job.sites[count].at != at
  claim is_first_from(job.sites, count, at + 1)
  claim given == sites.traded_between(job.sites, volumes, :pit, 0, at + 1)
  claim taken == sites.traded_between(job.sites, volumes, :tip, 0, at + 1)
}

// The job has the running surplus of these cuts and fills.
spec fn has_soil(job: Job, packed: [Volume], placed: [Volume]) -> Bool {
  job.surplus.size == packed.size == placed.size
    and every i in 0..packed.size { change(job.surplus, i) == packed[i] - placed[i] }
}

proof fn trade_is_in_range(job: Job, road: Route, packed: [Volume], placed: [Volume], flow: Flow) {
  require packed.size == road.stations.size,
    has_soil(job, packed, placed),
    balance.is_best(job, flow)

  spec count = road.stations.size
  claim balance.flat_total(flow.rises, :tip, count) + traded(job.sites, flow.volumes, :tip)
    <= packed.sum()
    <= balance.max_surplus
  claim balance.flat_total(flow.rises, :pit, count) + traded(job.sites, flow.volumes, :pit)
    <= placed.sum()
    <= balance.max_surplus

  route.stations_are_few(road)
  balance.trade_is_needed(job, flow, :pit)
  balance.trade_is_needed(job, flow, :tip)  // The same goes for what's dumped.
}

// The job has the route's tolls, and the plan's soil and sites.
spec fn describes(job: Job, road: Route, rates: Prices, plan: Plan) -> Bool {
  plan.packed.size == road.stations.size
    and has_soil(job, plan.packed, plan.placed)
    and job.sites == plan.sites
    and job.dump == rates.dump.units
    and job.buy == rates.buy.units
    and (every k in 0..job.sites.size { job.fees[k] == roadside_price(job.sites[k], rates.haul) })
    and every i in 0..job.tolls.size {
      (from, to) = (road.stations[i], road.stations[i + 1])
      if from.is_impassable or to.is_impassable {
        job.tolls[i] > job.dump + job.buy
      } else {
        job.tolls[i] == (to.position - from.position) * rates.haul.units
      }
    }
}

spec fn is_flow_of(flow: Flow, plan: Plan) -> Bool {
  flow.loads == plan.loads
    and flow.volumes == plan.volumes
    and flow.rises.size == plan.dumped.size == plan.bought.size
    and every i in 0..flow.rises.size { flow.rises[i] == plan.dumped[i] - plan.bought[i] }
}

// The plan is the job's cheapest flow.
spec fn is_solved(job: Job, road: Route, rates: Prices, flow: Flow, plan: Plan) -> Bool {
  describes(job, road, rates, plan)
    and balance.is_best(job, flow)
    and is_consistent(road.stations, plan)
    and is_flow_of(flow, plan)
    and is_frugal(plan)
}

proof fn flow_makes_plan(job: Job, road: Route, rates: Prices, flow: Flow, plan: Plan) {
  spec count = road.stations.size

  require describes(job, road, rates, plan), balance.is_best(job, flow)
  require plan.loads == flow.loads, plan.volumes == flow.volumes
  require plan.dumped.size == count, plan.bought.size == count
  require plan.surplus.size == count, plan.levels.size == count
  require counts_sites(job, flow.volumes, plan.surplus)
  require every i in 0..count { plan.dumped[i] == max(flow.rises[i], 0) }
  require every i in 0..count { plan.bought[i] == max(-flow.rises[i], 0) }
  require every i in 0..count {
    plan.levels[i] == plan.surplus[i] - (flow.loads.get(i) else 0)
  }

  claim is_solved(job, road, rates, flow, plan)
}

proof fn flat_totals_agree(flow: Flow, plan: Plan, count: Int) {
  require is_flow_of(flow, plan), is_frugal(plan), 0 <= count <= flow.rises.size
  require every i in 0..count { plan.dumped[i] >= 0 and plan.bought[i] >= 0 }
  claim balance.flat_total(flow.rises, :tip, count) == plan.dumped[..count].sum()
  claim balance.flat_total(flow.rises, :pit, count) == plan.bought[..count].sum()

  if count > 0 { flat_totals_agree(flow, plan, count - 1) }
}

proof fn totals_balance(job: Job, road: Route, rates: Prices, flow: Flow, plan: Plan) {
  require is_solved(job, road, rates, flow, plan)

  spec bought = plan.bought.sum() + traded(plan.sites, plan.volumes, :pit)
  spec dumped = plan.dumped.sum() + traded(plan.sites, plan.volumes, :tip)
  spec placed = plan.placed.sum()
  claim plan.packed.sum() + bought == placed + dumped
  claim bought <= placed <= balance.max_surplus
    and dumped <= plan.packed.sum() <= balance.max_surplus

  totals_run(road.stations, plan, road.stations.size)
  sites.all_are_traded(plan.sites, plan.volumes, :pit, road.stations.size)
  trade_is_in_range(job, road, plan.packed, plan.placed, flow)
  flat_totals_agree(flow, plan, road.stations.size)
}

proof fn affordable_road_is_open(
  job: Job,
  road: Route,
  rates: Prices,
  plan: Plan,
  first: Int,
  last: Int,
) {
  require describes(job, road, rates, plan), 0 <= first < last <= job.tolls.size
  require job.tolls[first..last].sum() <= job.dump + job.buy
  claim every i in first..last + 1 { not road.stations[i].is_impassable }
  claim job.tolls[first..last].sum()
    == (road.stations[last].position - road.stations[first].position) * rates.haul.units

  if first < last - 1 {
    affordable_road_is_open(job, road, rates, plan, first, last - 1)
  }
}

proof fn trip_pays(
  job: Job,
  road: Route,
  rates: Prices,
  flow: Flow,
  plan: Plan,
  from: Int,
  to: Int,
) {
  require is_solved(job, road, rates, flow, plan), balance.carries(plan.loads, from, to)
  claim (road.stations[to].position - road.stations[from].position).abs() * rates.haul.units
    <= rates.dump.units + rates.buy.units
  claim from == to
    or every i in min(from, to)..max(from, to) + 1 { not road.stations[i].is_impassable }

  if from != to {
    balance.every_haul_pays(job, flow, from, to)
    affordable_road_is_open(job, road, rates, plan, min(from, to), max(from, to))
  }
}

proof fn haul_keeps_rules(
  job: Job,
  road: Route,
  rates: Prices,
  flow: Flow,
  plan: Plan,
  haul: Haul,
) {
  require is_solved(job, road, rates, flow, plan), hauls.is_carried(haul, plan.loads)
  claim is_passable(road.stations, haul) and is_worth_it(road.stations, rates, haul)

  if haul.direction is :ahead {
    trip_pays(job, road, rates, flow, plan, haul.first, haul.last)
  } else {
    trip_pays(job, road, rates, flow, plan, haul.last, haul.first)
  }
}

proof fn no_run_is_too_far(job: Job, road: Route, rates: Prices, flow: Flow, plan: Plan) {
  require is_solved(job, road, rates, flow, plan)
  claim is_never_too_far(road.stations, rates, plan.loads)
  claim respects_barriers(road.stations, plan.loads)

  prove every from in 0..road.stations.size {
    every to in 0..road.stations.size {
      if can_travel(plan.loads, from, to) {
        (road.stations[to].position - road.stations[from].position).abs() * rates.haul.units
          <= rates.dump.units + rates.buy.units
      }
    }
  } by {
    trip_pays(job, road, rates, flow, plan, from, to)
  }

  prove every i in 0..plan.loads.size {
    plan.loads[i] == 0 or not (road.stations[i].is_impassable or road.stations[i + 1].is_impassable)
  } by {
    if plan.loads[i] > 0 { trip_pays(job, road, rates, flow, plan, i, i + 1) }
    if plan.loads[i] < 0 { trip_pays(job, road, rates, flow, plan, i + 1, i) }
  }
}

proof fn nothing_is_wasted(job: Job, road: Route, rates: Prices, flow: Flow, plan: Plan) {
  require is_solved(job, road, rates, flow, plan)
  claim wastes_no_load(plan) and never_passes_through(plan) and is_own_soil(road.stations, plan)

  prove every i in 0..plan.loads.size {
    if plan.loads[i] > 0 { plan.bought[i] == 0 and plan.dumped[i + 1] == 0 }
  } by {
    balance.no_load_is_wasted(job, flow, i, i + 1)
  }

  prove every i in 0..plan.loads.size {
    if plan.loads[i] < 0 { plan.dumped[i] == 0 and plan.bought[i + 1] == 0 }
  } by {
    balance.no_load_is_wasted(job, flow, i + 1, i)
  }

  prove every i in 0..road.stations.size {
    plan.dumped[i] <= max(plan.packed[i] - plan.placed[i], 0)
      and plan.bought[i] <= max(plan.placed[i] - plan.packed[i], 0)
  } by {
    sites.trade_has_a_site(plan.sites, plan.volumes, :pit, i)
  }

  prove every from in 0..road.stations.size {
    every to in 0..road.stations.size {
      if can_travel(plan.loads, from, to) {
        plan.bought[from] + traded_at(plan.sites, plan.volumes, :pit, from) == 0
          or plan.dumped[to] + traded_at(plan.sites, plan.volumes, :tip, to) == 0
      }
    }
  } by {
    balance.nothing_passes_through(job, flow, from, to)
  }
}

proof fn spare_soil_is_limited(stations: [Station], plan: Plan, count: Int) {
  require is_consistent(stations, plan), 0 <= count <= stations.size
  claim spare_soil(plan, count)
    <= plan.packed[..count].sum() + sites.traded_between(plan.sites, plan.volumes, :pit, 0, count)

  sites.trades_add_up(plan.sites, plan.volumes, :pit, count)
  if count > 0 {
    sites.trade_has_a_site(plan.sites, plan.volumes, :pit, count - 1)
    spare_soil_is_limited(stations, plan, count - 1)
  }
}

proof fn loads_are_limited(job: Job, road: Route, rates: Prices, flow: Flow, plan: Plan) {
  require is_solved(job, road, rates, flow, plan)
  claim hauls.are_limited(plan.loads)

  nothing_is_wasted(job, road, rates, flow, plan)
  totals_balance(job, road, rates, flow, plan)
  spare_soil_is_picked_up(road.stations, plan, road.stations.size)
  spare_soil_is_limited(road.stations, plan, road.stations.size)
  sites.all_are_traded(plan.sites, plan.volumes, :pit, road.stations.size)
}

// No station both dumps and buys.
spec fn is_frugal(plan: Plan) -> Bool {
  plan.dumped.size == plan.bought.size
    and every i, dumped in plan.dumped { dumped == 0 or plan.bought[i] == 0 }
}

proof fn line_is_level(stations: [Station], plan: Plan, haul: Haul, last: Int) {
  require is_consistent(stations, plan), wastes_no_load(plan), hauls.is_carried(haul, plan.loads)
  require haul.first <= last < haul.last
  claim every i in haul.first..last + 1 { plan.levels[i] == plan.levels[haul.first] }

  if last > haul.first { line_is_level(stations, plan, haul, last - 1) }
}

proof fn spare_soil_is_picked_up(stations: [Station], plan: Plan, count: Int) {
  require is_consistent(stations, plan), wastes_no_load(plan), is_frugal(plan)
  require 0 <= count <= stations.size
  claim hauls.picked_up(plan.loads, count) == spare_soil(plan, count) - plan.dumped[..count].sum()

  if count > 0 {
    at = count - 1
    spare_soil_is_picked_up(stations, plan, at)
  }
}

proof fn work_prices_the_loads(stations: [Station], rates: Prices, loads: [Int], count: Int) {
  require 0 <= count <= loads.size < stations.size
  claim hauls.work_between(stations, loads, 0, count) * rates.haul.units
    == hauling_cost(stations, rates, loads, count)

  if count > 0 { work_prices_the_loads(stations, rates, loads, count - 1) }
}

proof fn work_is_limited(road: Route, loads: [Int], count: Int) {
  require 0 <= count <= loads.size < road.stations.size
  require every load in loads { load.abs() <= 2 * cost_curve.max_level }
  claim hauls.work_between(road.stations, loads, 0, count)
    <= 2 * cost_curve.max_level * road.stations[count].position

  if count > 0 { work_is_limited(road, loads, count - 1) }
}

proof fn tolls_price_the_loads(job: Job, road: Route, rates: Prices, plan: Plan, count: Int) {
  require describes(job, road, rates, plan), respects_barriers(road.stations, plan.loads)
  require 0 <= count <= plan.loads.size
  claim balance.haulage(job, plan.loads, count)
    == hauling_cost(road.stations, rates, plan.loads, count)

  if count > 0 { tolls_price_the_loads(job, road, rates, plan, count - 1) }
}

proof fn fees_price_the_sites(job: Job, road: Route, rates: Prices, plan: Plan, count: Int) {
  require describes(job, road, rates, plan), 0 <= count <= plan.sites.size == plan.volumes.size
  claim balance.site_fees(job, plan.volumes, count)
    == site_cost(plan.sites, rates, plan.volumes, count)

  if count > 0 { fees_price_the_sites(job, road, rates, plan, count - 1) }
}

proof fn fees_price_the_rest(job: Job, flow: Flow, plan: Plan, count: Int) {
  require is_flow_of(flow, plan), 0 <= count <= flow.rises.size
  require every i in 0..count { plan.dumped[i] >= 0 and plan.bought[i] >= 0 }

  spec spent = plan.dumped[..count].sum() * job.dump + plan.bought[..count].sum() * job.buy
  claim balance.flat_fees(job, flow.rises, count) <= spent
  claim if is_frugal(plan) { balance.flat_fees(job, flow.rises, count) == spent }

  if count > 0 {
    last = count - 1
    balance.fee_is_least(job, plan.dumped[last], plan.bought[last])
    fees_price_the_rest(job, flow, plan, last)
  }
}

proof fn flow_prices_the_plan(job: Job, road: Route, rates: Prices, flow: Flow, plan: Plan) {
  require describes(job, road, rates, plan), is_consistent(road.stations, plan)
  require is_flow_of(flow, plan), respects_barriers(road.stations, plan.loads)
  claim balance.is_complete(job, flow)
  claim balance.cost(job, flow) <= moving_cost(road.stations, rates, plan)
  claim if is_frugal(plan) {
    balance.cost(job, flow) == moving_cost(road.stations, rates, plan)
  }

  tolls_price_the_loads(job, road, rates, plan, plan.loads.size)
  fees_price_the_sites(job, road, rates, plan, plan.sites.size)
  fees_price_the_rest(job, flow, plan, road.stations.size)
  prove every i in 0..road.stations.size { balance.conserves_soil(job, flow, i) }
}

proof fn no_plan_is_cheaper(job: Job, road: Route, rates: Prices, flow: Flow, plan: Plan) {
  require is_solved(job, road, rates, flow, plan), respects_barriers(road.stations, plan.loads)
  claim is_cheapest(road.stations, rates, plan)

  flow_prices_the_plan(job, road, rates, flow, plan)
  prove every other: Plan {
    if is_alternative(road.stations, plan, other) {
      balance.cost(job, flow) <= moving_cost(road.stations, rates, other)
    }
  } by {
    spec rises = range_list(0, road.stations.size).map(i => other.dumped[i] - other.bought[i])
    flow_prices_the_plan(
      job,
      road,
      rates,
      Flow { loads: other.loads, rises, volumes: other.volumes },
      other,
    )
  }
}
