// Why the cheapest levels give a plan that keeps the rules.
part of planning

proof fn totals_run(stations: [Station], plan: Plan, count: Int) {
  require is_consistent(stations, plan), 1 <= count <= stations.size
  claim plan.surplus[count - 1]
    == plan.packed[..count].sum() - stations[..count].sum(station => station.fill)
  claim plan.levels[count - 1] == plan.dumped[..count].sum() - plan.bought[..count].sum()

  if count > 1 { totals_run(stations, plan, count - 1) }
}
