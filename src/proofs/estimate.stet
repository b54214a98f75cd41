// Why the totals fit, and the costs are close to the exact ones.
part of estimate

proof fn totals_fit(road: Route, plan: Plan) {
  require planning.is_consistent(road.stations, plan)
  claim plan.placed.sum() <= max_surplus and plan.packed.sum() <= max_surplus
  claim plan.dumped.sum() >= 0 and traded(plan.sites, plan.volumes, :tip) >= 0
  claim plan.bought.sum() >= 0 and traded(plan.sites, plan.volumes, :pit) >= 0

  route.stations_are_few(road)
}

proof fn sites_are_rounded(job: Estimate, count: Int) {
  require 0 <= count <= job.plan.sites.size
  claim -50 * count
    <= 100 * (cents_at_sites(job, :pit, count) + cents_at_sites(job, :tip, count))
      - planning.site_cost(job.plan.sites, job.rates, job.plan.volumes, count)
    <= 50 * count

  if count > 0 { sites_are_rounded(job, count - 1) }
}
