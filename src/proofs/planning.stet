// Why the cheapest levels give a plan that keeps the rules.
part of planning

proof fn totals_run(stations: [Station], plan: Plan, count: Int) {
  require is_consistent(stations, plan), 1 <= count <= stations.size
  claim plan.surplus[count - 1]
    == plan.packed[..count].sum() - stations[..count].sum(station => station.fill)
  claim plan.levels[count - 1] == plan.dumped[..count].sum() - plan.bought[..count].sum()

  if count > 1 { totals_run(stations, plan, count - 1) }
}

// The job has the route's tolls and the plan's running surplus.
spec fn describes(job: Job, road: Route, rates: Prices, plan: Plan) -> Bool {
  is_consistent(road.stations, plan)
    and job.surplus == plan.surplus
    and job.dump == rates.dump.units
    and job.buy == rates.buy.units
    and every i in 0..job.tolls.size {
      (from, to) = (road.stations[i], road.stations[i + 1])
      if from.is_impassable or to.is_impassable {
        job.tolls[i] > job.dump + job.buy
      } else {
        job.tolls[i] == (to.position - from.position) * rates.haul.units
      }
    }
}

proof fn affordable_road_is_open(
  job: Job,
  road: Route,
  rates: Prices,
  plan: Plan,
  first: Int,
  last: Int,
) {
  require describes(job, road, rates, plan), 0 <= first < last <= job.tolls.size
  require job.tolls[first..last].sum() <= job.dump + job.buy
  claim every i in first..last + 1 { not road.stations[i].is_impassable }
  claim job.tolls[first..last].sum()
    == (road.stations[last].position - road.stations[first].position) * rates.haul.units

  prove job.tolls[first..last].sum() == job.tolls[first..last - 1].sum() + job.tolls[last - 1]

  if first < last - 1 {
    affordable_road_is_open(job, road, rates, plan, first, last - 1)
  }
}

proof fn haul_keeps_rules(job: Job, road: Route, rates: Prices, plan: Plan, haul: Haul) {
  require describes(job, road, rates, plan), balance.is_cheapest(job, plan.levels)
  require hauls.is_carried(haul, plan.loads)
  claim is_passable(road.stations, haul) and is_worth_it(road.stations, rates, haul)

  balance.every_haul_pays(job, plan.levels, haul.first, haul.last, haul.direction.sign)
  affordable_road_is_open(job, road, rates, plan, haul.first, haul.last)
}
