// Why the costs are close to the exact ones.
part of costs

proof fn sites_are_rounded(job: Estimate, count: Int) {
  require 0 <= count <= job.plan.sites.size
  claim -50 * count
    <= 100 * (cents_at_sites(job, :pit, count) + cents_at_sites(job, :tip, count))
      - planning.site_cost(job.plan.sites, job.rates, job.plan.volumes, count)
    <= 50 * count

  if count > 0 { sites_are_rounded(job, count - 1) }
}
