// Why the totals fit.
part of estimate

proof fn totals_fit(road: Route, plan: Plan) {
  require planning.is_consistent(road.stations, plan)
  claim plan.placed.sum() <= max_surplus and plan.packed.sum() <= max_surplus
  claim plan.dumped.sum() >= 0 and traded(plan.sites, plan.volumes, :tip) >= 0
  claim plan.bought.sum() >= 0 and traded(plan.sites, plan.volumes, :pit) >= 0

  route.stations_are_few(road)
}
