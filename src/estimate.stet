// Adds up a plan's volumes and what they cost.
part proofs/estimate

import sorted
import ./balance { max_surplus }
import ./hauls { Haul }
import ./money { Money, charge, nearest_cent }
import ./planning { Plan }
import ./prices { Price, Prices }
import ./route { Route, Station }
import ./rounding { Shrinkage, is_nearest }
import ./sites { Kind, Site, Sites, roadside_price, traded }

// Whole cubic yards over all the route. All but `cut` are packed. Pits count as bought, and tips as
// dumped.
pub data Totals { cut: Int, dug: Int, bought: Int, placed: Int, dumped: Int }

// All that the report and the diagram show. Other modules can't make or change one.
pub type Estimate {
  pub readonly stations: List<Station>,
  pub readonly loss: Shrinkage,
  pub readonly rates: Prices,
  pub readonly plan: Plan,
  pub readonly totals: Totals,
}
  claim planning.is_consistent(@stations, @plan)
  // The totals are the route's, to the nearest cubic yard, and the plan's own.
  claim is_nearest(@totals.cut, @stations.sum(station => station.cut.units), 0)
  claim is_nearest(@totals.dug, @stations.sum(station => station.cut.units), @loss)
  claim is_nearest(@totals.placed, @stations.sum(station => station.fill.units), 0)
  claim @totals.dug == @plan.packed.sum() and @totals.placed == @plan.placed.sum()
  claim @totals.bought == @plan.bought.sum() + traded(@plan.sites, @plan.volumes, :pit)
  claim @totals.dumped == @plan.dumped.sum() + traded(@plan.sites, @plan.volumes, :tip)
  // No station both dumps and buys.
  claim every i in 0..@stations.size { @plan.dumped[i] == 0 or @plan.bought[i] == 0 }
  // The hauls that are charged for are the loads that are carried.
  claim every haul in @plan.hauls { haul.work > 0 }
  claim @plan.hauls.sum(haul => haul.work) * @rates.haul.units
    == planning.hauling_cost(@stations, @rates, @plan.loads, @plan.loads.size)
  // A plan that ignored a barrier could also cost no more than any that respects it.
  claim planning.respects_barriers(@stations, @plan.loads)
  claim planning.is_cheapest(@stations, @rates, @plan)
  // These keep the costs in range.
  claim @totals.cut >= 0
  claim 0 <= @plan.dumped.sum() <= @totals.dumped and 0 <= @plan.bought.sum() <= @totals.bought
  claim @plan.hauls.sum(haul => haul.work) <= planning.max_work

pub fn Estimate.new(road: Route, loss: Shrinkage, rates: Prices, sites: Sites = []) -> Estimate {
  require every site in sites { site.at < road.stations.size }
  claim never panics except [sorted.SortedMap.count_one_more]
  claim terminates
  claim identical(result.stations, road.stations) and result.loss == loss and result.rates == rates
  claim result.plan == planning.cheapest_plan(road, loss, rates, sites)

  // Rounding never makes soil seem to swell, or to shrink when it doesn't.
  claim result.totals.dug <= result.totals.cut
  claim if loss == 0 { result.totals.dug == result.totals.cut }
  claim result.totals.dug + result.totals.bought == result.totals.placed + result.totals.dumped

  plan = planning.cheapest_plan(road, loss, rates, sites)
  proof route.stations_are_few(road)
  proof totals_fit(road, plan)
  totals = Totals {
    cut: rounding.cut_in_ground(road),
    dug: plan.packed.sum(),
    bought: add_up(plan.bought) + volume_traded(plan, :pit),
    placed: plan.placed.sum(),
    dumped: add_up(plan.dumped) + volume_traded(plan, :tip),
  }

  Estimate { stations: road.stations, loss, rates, plan, totals }
}

// None of the volumes is negative, so no sum on the way to their total can overflow.
fn add_up(volumes: [Int]) -> Int {
  proved require every volume in volumes { volume >= 0 }
  proved require volumes.sum() <= max_surplus
  claim never panics
  claim result == volumes.sum()

  volumes.sum()
}

fn volume_traded(plan: Plan, kind: Kind) -> Int {
  proved require sites.are_within_capacity(plan.sites, plan.volumes)
  proved require traded(plan.sites, plan.volumes, kind) <= max_surplus
  claim result == traded(plan.sites, plan.volumes, kind)

  var total = 0
  for index, site in plan.sites {
    invariant total == traded(plan.sites[..index], plan.volumes, kind)

    if site.kind == kind { total += plan.volumes[index] }
  }

  total
}

pub data Costs { digging: Money, hauling: Money, dumping: Money, buying: Money }

pub fn Costs.total(self) -> Money {
  claim result.cents == @digging.cents + @hauling.cents + @dumping.cents + @buying.cents

  Money { cents: @digging.cents + @hauling.cents + @dumping.cents + @buying.cents }
}

pub fn Estimate.haul_cost(self, haul: Haul) -> Money {
  claim result.cents == nearest_cent(haul.work * @rates.haul.units)

  charge(haul.work, @rates.haul.units)
}

// Far more than a site could cost, and far less than would overflow.
const max_site_cents: i128 = 1 << 110

// A site's volume at its price, and along its track at the haul price.
pub spec fn site_cents(job: Estimate, index: Int) -> Int {
  require 0 <= index < job.plan.sites.size

  nearest_cent(job.plan.volumes[index] * roadside_price(job.plan.sites[index], job.rates.haul))
}

pub fn Estimate.site_cost(self, index: Size) -> Money {
  require index < @plan.sites.size
  claim never panics
  claim result.cents == site_cents(self, index) and result.cents <= max_site_cents

  charge(@plan.volumes[index], @plan.sites[index].fee(@rates.haul))
}

// What the sites of one kind cost, among the first `count`.
pub spec fn cents_at_sites(job: Estimate, kind: Kind, count: Int) -> Int {
  require 0 <= count <= job.plan.sites.size

  if count == 0 { return 0 }
  cents_at_sites(job, kind, count - 1)
    + if job.plan.sites[count - 1].kind == kind { site_cents(job, count - 1) } else { 0 }
}

// What it costs to dump, for a tip, or to buy, for a pit, at the flat price and at all the sites.
fn Estimate.trade_cost(self, kind: Kind, flat_volume: Int, flat_price: Price) -> Money {
  require flat_volume >= 0
  claim result.cents
    == nearest_cent(flat_volume * flat_price.units) + cents_at_sites(self, kind, @plan.sites.size)
  claim result.cents <= (sites.max_sites + 1) * max_site_cents

  var cents = charge(flat_volume, flat_price.units).cents
  for index, site in @plan.sites {
    invariant 0 <= cents <= (index + 1) * max_site_cents

    if site.kind == kind { cents += @site_cost(index).cents }
  }

  Money { cents }
}

// What a plan for this estimate's route costs in all, before any cost is rounded.
pub spec fn exact_cost(job: Estimate, plan: Plan) -> Int {
  require planning.is_consistent(job.stations, plan)

  job.totals.cut * job.rates.dig.units + planning.moving_cost(job.stations, job.rates, plan)
}

// Half a cent for each haul and each site, and for each of digging, dumping and buying.
pub spec fn rounding_allowance(job: Estimate) -> Int {
  50 * (job.plan.hauls.size + job.plan.sites.size + 3)
}

// Each haul and each site is rounded before it's added, so that the printed costs add up.
pub fn Estimate.costs(self) -> Costs {
  claim never panics
  claim terminates
  claim result.total() returns _
  claim result.digging.cents == nearest_cent(@totals.cut * @rates.dig.units)
  claim result.dumping.cents
    == nearest_cent(@plan.dumped.sum() * @rates.dump.units)
      + cents_at_sites(self, :tip, @plan.sites.size)
  claim result.buying.cents
    == nearest_cent(@plan.bought.sum() * @rates.buy.units)
      + cents_at_sites(self, :pit, @plan.sites.size)
  claim result.hauling.cents == @plan.hauls.sum(haul => nearest_cent(haul.work * @rates.haul.units))

  // Apart from that rounding, the total is what the plan costs.
  claim (100 * result.total().cents - exact_cost(self, @plan)).abs() <= rounding_allowance(self)

  // So no other way of moving the soil would beat the total that an estimator reads by any more.
  claim every other: Plan {
    if planning.is_alternative(@stations, @plan, other) {
      100 * result.total().cents <= exact_cost(self, other) + rounding_allowance(self)
    }
  }

  var hauling: i128 = 0
  for at, haul in @plan.hauls {
    invariant (100 * hauling - @plan.hauls[..at].sum(done => done.work) * @rates.haul.units).abs()
      <= 50 * at

    hauling += @haul_cost(haul).cents
  }

  proof sites_are_rounded(self, @plan.sites.size)
  Costs {
    digging: charge(@totals.cut, @rates.dig.units),
    hauling: Money { cents: hauling },
    dumping: @trade_cost(:tip, @plan.dumped.sum(), @rates.dump),
    buying: @trade_cost(:pit, @plan.bought.sum(), @rates.buy),
  }
}
