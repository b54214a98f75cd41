// Decides what's hauled, dumped and bought along a route.
part proofs/planning

import sorted
import ./balance { Flow, Job, change }
import ./cost_curve { Fee, Toll }
import ./hauls { Haul }
import ./prices { Prices }
import ./route { Route, Station, Volume }
import ./rounding { Shrinkage, WholeYards, whole_yards }
import ./sites { Site, Sites, are_within_capacity, roadside_price, traded, traded_at }

// More than any route's hauls could add up to. At the highest price, it still fits in an i128.
pub const max_work: i128 = 1 << 86

// Volumes are in whole packed cubic yards. The first six lists have an item for each station.
pub data Plan {
  packed: List<Volume>,  // Its cut, after shrinkage.
  placed: List<Volume>,  // Its fill.
  dumped: List<Int>,     // At the flat price.
  bought: List<Int>,     // At the flat price.
  // All the cut and pits' soil up to and including it, less the fill and tips'.
  surplus: List<Int>,
  levels: List<Int>,  // The height of the balance line after it.
  loads: List<Int>,   // What goes from each station to the next. It's negative if it goes back.
  hauls: List<Haul>,
  sites: Sites,
  volumes: List<Int>,  // What each site gives or takes.
}

// What a station's pits give, less what its tips take.
pub spec fn from_sites(plan: Plan, at: Int) -> Int {
  traded_at(plan.sites, plan.volumes, :pit, at) - traded_at(plan.sites, plan.volumes, :tip, at)
}

// The plan's lists agree with each other and with the route, no site is over its capacity, and no
// soil is left over at the end.
pub spec fn is_consistent(stations: [Station], plan: Plan) -> Bool {
  count = stations.size
  plan.packed.size == count
    and plan.placed.size == count
    and plan.dumped.size == count
    and plan.bought.size == count
    and plan.surplus.size == count
    and plan.levels.size == count
    and plan.loads.size == count - 1
    and (every i in 0..count { plan.dumped[i] >= 0 and plan.bought[i] >= 0 })
    and are_within_capacity(plan.sites, plan.volumes)
    and (every i in 0..count {
      change(plan.surplus, i) == plan.packed[i] - plan.placed[i] + from_sites(plan, i)
    })
    and (every i in 0..count { change(plan.levels, i) == plan.dumped[i] - plan.bought[i] })
    and (every i in 0..count - 1 { plan.loads[i] == plan.surplus[i] - plan.levels[i] })
    and plan.levels[count - 1] == plan.surplus[count - 1]
}

pub spec fn is_passable(stations: [Station], haul: Haul) -> Bool {
  every i, station in stations {
    if haul.first <= i <= haul.last { not station.is_impassable }
  }
}

// Even a cubic yard that went the haul's whole length would cost no more than dumping and buying
// it.
pub spec fn is_worth_it(stations: [Station], rates: Prices, haul: Haul) -> Bool {
  haul.first < haul.last < stations.size
    and (stations[haul.last].position - stations[haul.first].position) * rates.haul.units
      <= rates.dump.units + rates.buy.units
}

// Soil could only get from one station to another along an unbroken run of loads. However the hauls
// are drawn, no such run costs more than dumping and buying.
pub spec fn is_never_too_far(stations: [Station], rates: Prices, loads: [Int]) -> Bool {
  every from in 0..stations.size {
    every to in 0..stations.size {
      if can_travel(loads, from, to) {
        (stations[to].position - stations[from].position).abs() * rates.haul.units
          <= rates.dump.units + rates.buy.units
      }
    }
  }
}

pub spec fn can_travel(loads: [Int], from: Int, to: Int) -> Bool {
  (every i in from..to { hauls.goes(:ahead, loads, i) })
    and every i in to..from { hauls.goes(:back, loads, i) }
}

// Nothing is carried to or from an impassable station.
pub spec fn respects_barriers(stations: [Station], loads: [Int]) -> Bool {
  loads.size + 1 == stations.size and every i, load in loads {
    if stations[i].is_impassable or stations[i + 1].is_impassable { load == 0 }
  }
}

// At the flat prices, nothing that's dumped was carried there, and nothing that's bought is carried
// away.
pub spec fn wastes_no_load(plan: Plan) -> Bool {
  plan.dumped.size == plan.bought.size == plan.loads.size + 1 and every i, load in plan.loads {
    (if load > 0 { plan.bought[i] == 0 and plan.dumped[i + 1] == 0 })
      and if load < 0 { plan.dumped[i] == 0 and plan.bought[i + 1] == 0 }
  }
}

// At the flat prices, a station only dumps its own cut, and only buys for its own fill.
pub spec fn is_own_soil(stations: [Station], plan: Plan) -> Bool {
  is_consistent(stations, plan) and every i in 0..stations.size {
    plan.dumped[i] <= max(plan.packed[i] - plan.placed[i], 0)
      and plan.bought[i] <= max(plan.placed[i] - plan.packed[i], 0)
  }
}

// Soil that's bought, from a pit or at the flat price, has no way to get to where any is tipped or
// dumped, even at its own station.
pub spec fn never_passes_through(plan: Plan) -> Bool {
  every from, bought in plan.bought {
    every to, dumped in plan.dumped {
      if can_travel(plan.loads, from, to) {
        bought + traded_at(plan.sites, plan.volumes, :pit, from) == 0
          or dumped + traded_at(plan.sites, plan.volumes, :tip, to) == 0
      }
    }
  }
}

// What the first `count` stations have left after their own fills and tips, counting their pits.
pub spec fn spare_soil(plan: Plan, count: Int) -> Int {
  require 0 <= count <= plan.packed.size, plan.placed.size == plan.packed.size

  if count == 0 { return 0 }
  at = count - 1
  spare_soil(plan, at) + max(plan.packed[at] - plan.placed[at] + from_sites(plan, at), 0)
}

// The haul's balance line is level.
pub spec fn is_level(levels: [Int], haul: Haul) -> Bool {
  haul.first < haul.last < levels.size
    and every i in haul.first..haul.last { levels[i] == levels[haul.first] }
}

pub spec fn is_alternative(stations: [Station], plan: Plan, other: Plan) -> Bool {
  other.packed == plan.packed
    and other.placed == plan.placed
    and other.sites == plan.sites
    and is_consistent(stations, other)
    and respects_barriers(stations, other.loads)
}

// The cost of hauling on the first `count` stretches of road.
pub spec fn hauling_cost(stations: [Station], rates: Prices, loads: [Int], count: Int) -> Int {
  require 0 <= count <= loads.size < stations.size

  if count == 0 { return 0 }
  yards = stations[count].position - stations[count - 1].position
  hauling_cost(stations, rates, loads, count - 1)
    + yards * rates.haul.units * max(loads[count - 1], -loads[count - 1])
}

// The exact cost of the first `count` sites, with their tracks.
pub spec fn site_cost(sites: [Site], rates: Prices, volumes: [Int], count: Int) -> Int {
  require 0 <= count <= sites.size, volumes.size == sites.size

  if count == 0 { return 0 }
  site_cost(sites, rates, volumes, count - 1)
    + volumes[count - 1] * roadside_price(sites[count - 1], rates.haul)
}

// The exact cost of all but digging, which is the same for every plan.
pub spec fn moving_cost(stations: [Station], rates: Prices, plan: Plan) -> Int {
  require is_consistent(stations, plan)

  hauling_cost(stations, rates, plan.loads, plan.loads.size)
    + plan.dumped.sum() * rates.dump.units
    + plan.bought.sum() * rates.buy.units
    + site_cost(plan.sites, rates, plan.volumes, plan.sites.size)
}

// No other plan for the same soil and sites costs less.
pub spec fn is_cheapest(stations: [Station], rates: Prices, plan: Plan) -> Bool {
  is_consistent(stations, plan) and every other: Plan {
    if is_alternative(stations, plan, other) {
      moving_cost(stations, rates, plan) <= moving_cost(stations, rates, other)
    }
  }
}

pub fn cheapest_plan(road: Route, loss: Shrinkage, rates: Prices, sites: Sites = []) -> Plan {
  require every site in sites { site.at < road.stations.size }

  // Every route gets a plan. The exception is for 2^48 bends, and there's at most one to a station
  // or a site.
  claim never panics except [sorted.SortedMap.count_one_more]
  claim terminates
  claim is_consistent(road.stations, result) and result.sites == sites

  // No pit gives, and no tip takes, more than its capacity.
  claim every k, site in sites {
    0 <= result.volumes[k] <= (site.capacity else result.volumes[k])
  }

  // Soil dug plus soil bought equals soil placed plus soil dumped.
  claim result.packed == whole_yards(road.stations, loss).packed
  claim result.placed == whole_yards(road.stations, loss).placed
  claim result.packed.sum() + result.bought.sum() + traded(sites, result.volumes, :pit)
    == result.placed.sum() + result.dumped.sum() + traded(sites, result.volumes, :tip)

  // Nor does soil appear or vanish at any one station.
  claim every i in 0..road.stations.size {
    (result.loads.get(i - 1) else 0) + result.packed[i] + result.bought[i] + from_sites(result, i)
      == result.placed[i] + result.dumped[i] + (result.loads.get(i) else 0)
  }

  // A station whose cut shrinks to exactly its fill has nothing over or short. So nothing is dumped
  // or bought there, and only its sites can change the load that passes it.
  claim every i, station in road.stations {
    if station.cut.units * (10_000 - loss.units) == station.fill.units * 10_000 {
      result.packed[i] == result.placed[i]
        and result.dumped[i] == 0
        and result.bought[i] == 0
        and (result.loads.get(i) else 0) == (result.loads.get(i - 1) else 0) + from_sites(result, i)
    }
  }

  // Wherever soil is carried, just one haul shows it, from end to end, and points its way.
  claim every i, load in result.loads { load == 0 or hauls.covers(result.hauls, i) }
  claim every i in 1..result.hauls.size { result.hauls[i - 1].last <= result.hauls[i].first }
  claim every haul in result.hauls {
    hauls.is_carried(haul, result.loads) and hauls.is_whole(haul, result.loads)
  }

  // Each haul's volume and work are those of its loads.
  claim every haul in result.hauls { hauls.is_measured(haul, road.stations, result.loads) }

  // A pit's soil only goes into fills, and a tip only takes soil from cuts. So no more is bought
  // than is placed, and no more is dumped than is dug.
  claim never_passes_through(result)
  claim result.bought.sum() + traded(sites, result.volumes, :pit) <= result.placed.sum()
  claim result.dumped.sum() + traded(sites, result.volumes, :tip) <= result.packed.sum()

  // Soil at the flat prices is never hauled, so hauls run along level lines.
  claim wastes_no_load(result)
  claim every haul in result.hauls { is_level(result.levels, haul) }
  claim is_own_soil(road.stations, result)

  // So the hauls' volumes add up to all that the stations have to spare, less what's dumped.
  claim result.hauls.sum(haul => haul.volume)
    == spare_soil(result, road.stations.size) - result.dumped.sum()

  // No haul crosses an impassable station, or goes so far that dumping and buying would be cheaper.
  claim every haul in result.hauls {
    is_passable(road.stations, haul) and is_worth_it(road.stations, rates, haul)
  }

  claim respects_barriers(road.stations, result.loads)
  claim is_never_too_far(road.stations, rates, result.loads)

  // The hauls' work, at the price of hauling, is what the loads cost.
  claim result.hauls.sum(haul => haul.work) * rates.haul.units
    == hauling_cost(road.stations, rates, result.loads, result.loads.size)

  claim result.hauls.sum(haul => haul.work) <= max_work
  claim is_cheapest(road.stations, rates, result)

  stations = road.stations
  proof route.stations_are_few(road)
  WholeYards { packed, placed } = whole_yards(stations, loss)
  tolls = List.filled_by(stations.size - 1, i => toll(stations[i], stations[i + 1], rates))
  job = Job {
    surplus: running_surplus(packed, placed),
    tolls,
    dump: rates.dump.units,
    buy: rates.buy.units,
    sites,
    fees: sites.map(site => Fee(site.fee(rates.haul))),
  }

  flow = balance.cheapest_flow(job)
  proof trade_is_in_range(job, road, packed, placed, flow)
  surplus = with_sites(job, flow.volumes)
  dumped = flow.rises.map(rise => max(rise, 0))
  bought = flow.rises.map(rise => max(-rise, 0))
  levels = List.filled_by(stations.size, i => surplus[i] - (flow.loads.get(i) else 0))
  spec best = flow
  Flow { loads, volumes, .. } = take flow
  var plan = Plan {
    packed,
    placed,
    dumped,
    bought,
    surplus,
    levels,
    loads,
    hauls: [],
    sites,
    volumes,
  }

  // The hauls are added last. Finding them needs a limit on the loads, and that's proved from the
  // rest of the plan.
  proof flow_makes_plan(job, road, rates, best, plan)
  proof loads_are_limited(job, road, rates, best, plan)
  plan.hauls = hauls.find(road, plan.loads)

  proof flow_makes_plan(job, road, rates, best, plan)
  proof totals_balance(job, road, rates, best, plan)
  proof nothing_is_wasted(job, road, rates, best, plan)
  prove every haul in plan.hauls {
    is_passable(stations, haul) and is_worth_it(stations, rates, haul)
  } by {
    haul_keeps_rules(job, road, rates, best, plan, haul)
  }

  prove every haul in plan.hauls { is_level(plan.levels, haul) } by {
    line_is_level(stations, plan, haul, haul.last - 1)
  }

  proof spare_soil_is_picked_up(stations, plan, stations.size)
  proof work_prices_the_loads(stations, rates, plan.loads, plan.loads.size)
  proof work_is_limited(road, plan.loads, plan.loads.size)
  proof no_run_is_too_far(job, road, rates, best, plan)
  proof no_plan_is_cheaper(job, road, rates, best, plan)
  plan
}

fn running_surplus(packed: [Volume], placed: [Volume]) -> List<Int> {
  require packed.size == placed.size
  proved require placed.size <= route.max_position + 1
  claim result.size == placed.size and balance.are_in_range(result)
  claim every i in 0..placed.size { change(result, i) == packed[i] - placed[i] }

  var surplus = List<Int>(), total = 0
  for at, fill in placed {
    invariant -at * route.max_volume <= total <= at * route.max_volume

    total += packed[at] - fill
    surplus.push(total)
  }

  surplus
}

// Returns the running surplus, with a pit's soil counted as cut and a tip's as fill.
fn with_sites(job: Job, volumes: [Int]) -> List<Int> {
  proved require balance.are_in_range(job.surplus) and are_within_capacity(job.sites, volumes)
  proved require traded(job.sites, volumes, :pit) <= balance.max_surplus
  proved require traded(job.sites, volumes, :tip) <= balance.max_surplus
  claim result.size == job.surplus.size and counts_sites(job, volumes, result)

  var surplus = List<Int>(), given = 0, taken = 0, count: Size = 0
  surplus.reserve(job.surplus.size)
  for at, own in job.surplus {
    while job.sites.get(count) is some(site) and site.at == at {
      invariant has_counted(job, volumes, count, given, taken)
        and is_first_from(job.sites, count, at)
      decreases job.sites.size - count

      proof one_more_is_counted(job, volumes, count, given, taken)
      if site.kind is :pit { given += volumes[count] } else { taken += volumes[count] }
      count += 1
    }

    proof station_is_counted(job, volumes, count, given, taken, at)
    surplus.push(own + given - taken)
  }

  surplus
}

// Returns the price of carrying a cubic yard between two neighboring stations. Next to an
// impassable one, it's more than any haul could save, so the cheapest plan never pays it.
fn toll(from: Station, to: Station, rates: Prices) -> Toll {
  require from.position < to.position

  if from.is_impassable or to.is_impassable { return rates.dump.units + rates.buy.units + 1 }
  (to.position - from.position) * rates.haul.units
}
