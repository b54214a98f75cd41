// A route's cheapest plan, with its total volumes.
part proofs/estimate

import sorted
import ./balance { max_surplus }
import ./planning { Plan }
import ./prices { Prices }
import ./route { Route, Station }
import ./rounding { Shrinkage, is_nearest }
import ./sites { Kind, Sites, traded }

// Whole cubic yards over all the route. All but `cut` are packed. Pits count as bought, and tips as
// dumped.
pub data Totals { cut: Int, dug: Int, bought: Int, placed: Int, dumped: Int }

// All that the report and the diagram show. Other modules can't make or change one.
pub type Estimate {
  pub readonly stations: List<Station>,
  pub readonly loss: Shrinkage,
  pub readonly rates: Prices,
  pub readonly plan: Plan,
  pub readonly totals: Totals,
}
  claim planning.is_consistent(@stations, @plan)
  // The totals are the route's, to the nearest cubic yard, and the plan's own.
  claim is_nearest(@totals.cut, @stations.sum(station => station.cut.units), 0)
  claim is_nearest(@totals.dug, @stations.sum(station => station.cut.units), @loss)
  claim is_nearest(@totals.placed, @stations.sum(station => station.fill.units), 0)
  claim @totals.dug == @plan.packed.sum() and @totals.placed == @plan.placed.sum()
  claim @totals.bought == @plan.bought.sum() + traded(@plan.sites, @plan.volumes, :pit)
  claim @totals.dumped == @plan.dumped.sum() + traded(@plan.sites, @plan.volumes, :tip)
  // No station both dumps and buys.
  claim every i in 0..@stations.size { @plan.dumped[i] == 0 or @plan.bought[i] == 0 }
  // The hauls that are charged for are the loads that are carried.
  claim every haul in @plan.hauls { haul.work > 0 }
  claim @plan.hauls.sum(haul => haul.work) * @rates.haul.units
    == planning.hauling_cost(@stations, @rates, @plan.loads, @plan.loads.size)
  // A plan that ignored a barrier could also cost no more than any that respects it.
  claim planning.respects_barriers(@stations, @plan.loads)
  claim planning.is_cheapest(@stations, @rates, @plan)
  // These keep the costs in range.
  claim @totals.cut >= 0
  claim 0 <= @plan.dumped.sum() <= @totals.dumped and 0 <= @plan.bought.sum() <= @totals.bought
  claim @plan.hauls.sum(haul => haul.work) <= planning.max_work

pub fn Estimate.new(road: Route, loss: Shrinkage, rates: Prices, sites: Sites = []) -> Estimate {
  require every site in sites { site.at < road.stations.size }
  claim never panics except [sorted.SortedMap.count_one_more]
  claim terminates
  claim identical(result.stations, road.stations) and result.loss == loss and result.rates == rates
  claim result.plan == planning.cheapest_plan(road, loss, rates, sites)

  // Rounding never makes soil seem to swell, or to shrink when it doesn't.
  claim result.totals.dug <= result.totals.cut
  claim if loss == 0 { result.totals.dug == result.totals.cut }
  claim result.totals.dug + result.totals.bought == result.totals.placed + result.totals.dumped

  plan = planning.cheapest_plan(road, loss, rates, sites)
  proof route.stations_are_few(road)
  proof totals_fit(road, plan)
  totals = Totals {
    cut: rounding.cut_in_ground(road),
    dug: plan.packed.sum(),
    bought: add_up(plan.bought) + volume_traded(plan, :pit),
    placed: plan.placed.sum(),
    dumped: add_up(plan.dumped) + volume_traded(plan, :tip),
  }

  Estimate { stations: road.stations, loss, rates, plan, totals }
}

// None of the volumes is negative, so no sum on the way to their total can overflow.
fn add_up(volumes: [Int]) -> Int {
  proved require every volume in volumes { volume >= 0 }
  proved require volumes.sum() <= max_surplus
  claim never panics
  claim result == volumes.sum()

  volumes.sum()
}

fn volume_traded(plan: Plan, kind: Kind) -> Int {
  proved require sites.are_within_capacity(plan.sites, plan.volumes)
  proved require traded(plan.sites, plan.volumes, kind) <= max_surplus
  claim result == traded(plan.sites, plan.volumes, kind)

  var total = 0
  for index, site in plan.sites {
    invariant total == traded(plan.sites[..index], plan.volumes, kind)

    if site.kind == kind { total += plan.volumes[index] }
  }

  total
}
