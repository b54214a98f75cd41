// What an estimate's digging, hauls, dumps and purchases cost.
part proofs/costs

import ./estimate { Estimate }
import ./hauls { Haul }
import ./money { Money, charge, nearest_cent }
import ./planning { Plan }
import ./prices { Price }
import ./sites { Kind, roadside_price }

pub data Costs { digging: Money, hauling: Money, dumping: Money, buying: Money }

pub fn Costs.total(self) -> Money {
  claim result.cents == @digging.cents + @hauling.cents + @dumping.cents + @buying.cents

  Money { cents: @digging.cents + @hauling.cents + @dumping.cents + @buying.cents }
}

pub fn haul_cost(job: Estimate, haul: Haul) -> Money {
  claim result.cents == nearest_cent(haul.work * job.rates.haul.units)

  charge(haul.work, job.rates.haul.units)
}

// Far more than a site could cost, and far less than would overflow.
const max_site_cents: i128 = 1 << 110

// A site's volume at its price, and along its track at the haul price.
pub spec fn site_cents(job: Estimate, index: Int) -> Int {
  require 0 <= index < job.plan.sites.size

  nearest_cent(job.plan.volumes[index] * roadside_price(job.plan.sites[index], job.rates.haul))
}

pub fn site_cost(job: Estimate, index: Size) -> Money {
  require index < job.plan.sites.size
  claim never panics
  claim result.cents == site_cents(job, index) and result.cents <= max_site_cents

  charge(job.plan.volumes[index], job.plan.sites[index].fee(job.rates.haul))
}

// What the sites of one kind cost, among the first `count`.
pub spec fn cents_at_sites(job: Estimate, kind: Kind, count: Int) -> Int {
  require 0 <= count <= job.plan.sites.size

  if count == 0 { return 0 }
  cents_at_sites(job, kind, count - 1)
    + if job.plan.sites[count - 1].kind == kind { site_cents(job, count - 1) } else { 0 }
}

// What it costs to dump, for a tip, or to buy, for a pit, at the flat price and at all the sites.
fn trade_cost(job: Estimate, kind: Kind, flat_volume: Int, flat_price: Price) -> Money {
  require flat_volume >= 0
  claim result.cents
    == nearest_cent(flat_volume * flat_price.units) + cents_at_sites(job, kind, job.plan.sites.size)
  claim result.cents <= (sites.max_sites + 1) * max_site_cents

  var cents = charge(flat_volume, flat_price.units).cents
  for index, site in job.plan.sites {
    invariant 0 <= cents <= (index + 1) * max_site_cents

    if site.kind == kind { cents += site_cost(job, index).cents }
  }

  Money { cents }
}

// What a plan for this estimate's route costs in all, before any cost is rounded.
pub spec fn exact_cost(job: Estimate, plan: Plan) -> Int {
  require planning.is_consistent(job.stations, plan)

  job.totals.cut * job.rates.dig.units + planning.moving_cost(job.stations, job.rates, plan)
}

// Half a cent for each haul and each site, and for each of digging, dumping and buying.
pub spec fn rounding_allowance(job: Estimate) -> Int {
  50 * (job.plan.hauls.size + job.plan.sites.size + 3)
}

// Each haul and each site is rounded before it's added, so that the printed costs add up.
pub fn Costs.new(job: Estimate) -> Costs {
  claim never panics
  claim terminates
  claim result.total() returns _
  claim result.digging.cents == nearest_cent(job.totals.cut * job.rates.dig.units)
  claim result.dumping.cents
    == nearest_cent(job.plan.dumped.sum() * job.rates.dump.units)
      + cents_at_sites(job, :tip, job.plan.sites.size)
  claim result.buying.cents
    == nearest_cent(job.plan.bought.sum() * job.rates.buy.units)
      + cents_at_sites(job, :pit, job.plan.sites.size)
  claim result.hauling.cents
    == job.plan.hauls.sum(haul => nearest_cent(haul.work * job.rates.haul.units))

  // Apart from that rounding, the total is what the plan costs.
  claim (100 * result.total().cents - exact_cost(job, job.plan)).abs() <= rounding_allowance(job)

  // So no other way of moving the soil would beat the total that an estimator reads by any more.
  claim every other: Plan {
    if planning.is_alternative(job.stations, job.plan, other) {
      100 * result.total().cents <= exact_cost(job, other) + rounding_allowance(job)
    }
  }

  var hauling: i128 = 0
  for at, haul in job.plan.hauls {
    invariant (
      100 * hauling - job.plan.hauls[..at].sum(done => done.work) * job.rates.haul.units
    ).abs() <= 50 * at

    hauling += haul_cost(job, haul).cents
  }

  proof sites_are_rounded(job, job.plan.sites.size)
  Costs {
    digging: charge(job.totals.cut, job.rates.dig.units),
    hauling: Money { cents: hauling },
    dumping: trade_cost(job, :tip, job.plan.dumped.sum(), job.rates.dump),
    buying: trade_cost(job, :pit, job.plan.bought.sum(), job.rates.buy),
  }
}
