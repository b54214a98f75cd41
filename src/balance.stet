// Places the balance lines, and chooses each site's volume.
//
// The *level* after a station is all that has been dumped or tipped so far, less all that has been
// bought. Whatever the route's own running surplus has above that level is on its way to the next
// station, and whatever it lacks is on its way back. So the levels decide the whole job.
//
// The cheapest levels are found by dynamic programming. A pass along the road keeps the least cost
// of reaching each level, and notes where each way of changing the level starts to pay. A pass back
// from the end then follows those notes.
part proofs/balance, proofs/savings

import sorted
import ./cost_curve { Curve, Fee, Level, Toll, best_volume, has_room, margin, signed, volume_for }
import ./route
import ./sites { Kind, Site, Sites, are_within_capacity, traded_at }

// No route has more soil than this, in cubic yards.
pub const max_surplus = 1 << 57

pub spec fn are_in_range(surplus: [Int]) -> Bool {
  every total in surplus { -max_surplus <= total <= max_surplus }
}

pub data Job {
  surplus: List<Int>,  // The running surplus after each station, without the sites.
  tolls: List<Toll>,   // For carrying soil between each station and the next.
  dump: Fee,
  buy: Fee,
  sites: Sites = [],
  fees: List<Fee> = [],  // For each site's soil, where its track meets the road.
}
  where surplus.size == tolls.size + 1,
    fees.size == sites.size,
    every site in sites { site.at < surplus.size }

pub data Flow {
  loads: List<Int>,    // What goes from each station to the next. It's negative if it goes back.
  rises: List<Int>,    // What each station dumps at the flat price. It's negative if it buys.
  volumes: List<Int>,  // What each site gives or takes.
}

// How much a running total changes at one station.
pub spec fn change(totals: [Int], at: Int) -> Int {
  (totals.get(at) else 0) - (totals.get(at - 1) else 0)
}

// No soil appears or vanishes at the station.
pub spec fn conserves_soil(job: Job, flow: Flow, at: Int) -> Bool {
  change(job.surplus, at) + traded_at(job.sites, flow.volumes, :pit, at)
    == change(flow.loads, at)
      + (flow.rises.get(at) else 0)
      + traded_at(job.sites, flow.volumes, :tip, at)
}

pub spec fn fits(job: Job, flow: Flow) -> Bool {
  flow.loads.size == job.tolls.size
    and flow.rises.size == job.surplus.size
    and flow.volumes.size == job.sites.size
}

pub spec fn is_complete(job: Job, flow: Flow) -> Bool {
  fits(job, flow)
    and are_within_capacity(job.sites, flow.volumes)
    and every at in 0..job.surplus.size { conserves_soil(job, flow, at) }
}

// The cost of raising the level by dumping, or of lowering it by buying.
pub spec fn fee(job: Job, rise: Int) -> Int {
  if rise > 0 { rise * job.dump } else { -rise * job.buy }
}

// The cost of hauling on the first `count` stretches of road.
pub spec fn haulage(job: Job, loads: [Int], count: Int) -> Int {
  require 0 <= count <= loads.size, loads.size == job.tolls.size

  if count == 0 { return 0 }
  haulage(job, loads, count - 1) + job.tolls[count - 1] * max(loads[count - 1], -loads[count - 1])
}

// The cost of dumping and buying at the first `count` stations.
pub spec fn flat_fees(job: Job, rises: [Int], count: Int) -> Int {
  require 0 <= count <= rises.size

  if count == 0 { return 0 }
  flat_fees(job, rises, count - 1) + fee(job, rises[count - 1])
}

// The cost of the first `count` sites.
pub spec fn site_fees(job: Job, volumes: [Int], count: Int) -> Int {
  require 0 <= count <= volumes.size, volumes.size == job.fees.size

  if count == 0 { return 0 }
  site_fees(job, volumes, count - 1) + job.fees[count - 1] * volumes[count - 1]
}

pub spec fn cost(job: Job, flow: Flow) -> Int {
  require fits(job, flow)

  haulage(job, flow.loads, flow.loads.size)
    + flat_fees(job, flow.rises, flow.rises.size)
    + site_fees(job, flow.volumes, flow.volumes.size)
}

pub spec fn is_cheapest(job: Job, flow: Flow) -> Bool {
  is_complete(job, flow) and every other: Flow {
    if is_complete(job, other) { cost(job, flow) <= cost(job, other) }
  }
}

// Soil comes onto the road at this station, from a pit or at the flat price.
pub spec fn imports(job: Job, flow: Flow, at: Int) -> Bool {
  (flow.rises.get(at) else 0) < 0 or traded_at(job.sites, flow.volumes, :pit, at) > 0
}

// Soil leaves the road at this station, to a tip or at the flat price.
pub spec fn exports(job: Job, flow: Flow, at: Int) -> Bool {
  (flow.rises.get(at) else 0) > 0 or traded_at(job.sites, flow.volumes, :tip, at) > 0
}

// No station does both. If both were free, that would be no dearer.
pub spec fn is_frugal(job: Job, flow: Flow) -> Bool {
  every at in 0..job.surplus.size { not (imports(job, flow, at) and exports(job, flow, at)) }
}

pub spec fn is_in_range(flow: Flow) -> Bool {
  (every load in flow.loads { load.abs() <= 2 * cost_curve.max_level })
    and every rise in flow.rises { rise.abs() <= 2 * cost_curve.max_level }
}

// Soil can get from one station to the other along an unbroken run of loads.
pub spec fn carries(loads: [Int], from: Int, to: Int) -> Bool {
  0 <= from <= loads.size
    and 0 <= to <= loads.size
    and (every i in from..to { loads[i] > 0 })
    and every i in to..from { loads[i] < 0 }
}

// All that's known of the flow that `cheapest_flow` returns.
pub spec fn is_best(job: Job, flow: Flow) -> Bool {
  is_cheapest(job, flow) and is_frugal(job, flow) and is_in_range(flow)
}

// The levels that are worth having on one stretch of road. If the next level is outside them, it's
// cheaper to dump or buy the difference at the end of the stretch. Either end may be open.
data Window { low: Level?, high: Level? }

fn Window.nearest(self, level: Level) -> Level {
  claim result == nearest(self, level)

  capped = if @high is some(high) { min(level, high) } else { level }
  if @low is some(low) { max(capped, low) } else { capped }
}

// A window for each stretch, and the level beyond which each site saves money, if it ever does.
data Notes { windows: List<Window>, starts: List<Level?> }

pub fn cheapest_flow(job: Job) -> Flow {
  proved require are_in_range(job.surplus)
  claim never panics except [sorted.SortedMap.count_one_more]
  claim is_best(job, result)

  notes = take_notes(job)
  flow = follow_notes(job, notes)
  prove every other: Flow {
    if is_complete(job, other) { cost(job, flow) <= cost(job, other) }
  } by {
    notes_beat_flow(job, notes, other)
  }

  flow
}

// At each station, the flat prices come first, and then its sites.
fn take_notes(job: Job) -> Notes {
  proved require are_in_range(job.surplus)
  claim are_finished(job, result)

  var curve = Curve(job.dump, job.buy), windows = List<Window>(), starts = List<Level?>()
  windows.reserve(job.tolls.size)
  while windows.size < job.tolls.size or starts.size < job.sites.size {
    invariant is_place(job, windows.size, starts.size) and are_best(job, windows, starts)

    // The flat prices keep the curve from getting any steeper.
    invariant curve.fall <= job.buy and curve.climb <= job.dump
    invariant curve.reach <= max_surplus + starts.size * route.max_volume
    invariant every level: i128 {
      curve.cost(level) == cost_by_notes(job, windows, starts, level)
    }

    decreases job.tolls.size - windows.size + job.sites.size - starts.size

    at = windows.size
    spec before = curve
    if job.sites.get(starts.size) is some(site) and site.at == at {
      start = curve.allow(site.kind, job.fees[starts.size], site.capacity)
      proof one_more_start(job, windows, starts, before, curve, start)
      starts.push(start)
    } else {
      curve.add_toll(job.surplus[at], job.tolls[at])
      spec tolled = curve
      low = curve.allow(:pit, job.buy, none)
      spec bought = curve
      high = curve.allow(:tip, job.dump, none)
      proof flat_prices_make_window(job, tolled, bought, curve, Window { low, high })
      proof one_more_window(job, windows, starts, before, tolled, curve, Window { low, high })
      windows.push(Window { low, high })
    }
  }

  Notes { windows, starts }
}

fn follow_notes(job: Job, notes: Notes) -> Flow {
  proved require are_in_range(job.surplus) and are_finished(job, notes)
  claim is_complete(job, result) and is_frugal(job, result) and is_in_range(result)
  claim cost(job, result) == least_cost(job, notes)

  var flow = Flow {
    loads: List.filled(job.tolls.size, 0),
    rises: List.filled(job.surplus.size, 0),
    volumes: List.filled(job.sites.size, 0),
  }

  var at = job.tolls.size, count = job.sites.size, level: Level = job.surplus[at]
  proof tracing_starts(job, notes, flow)
  while at > 0 or count > 0 {
    invariant is_traced(job, notes, flow, at, count, level) and is_in_range(flow)
    decreases at + count

    spec earlier = flow
    if job.sites.get(count - 1) is some(site) and site.at == at {
      count -= 1
      volume = best_volume(site.kind, site.capacity, notes.starts[count], level)
      flow.volumes[count] = volume
      proof site_is_traced(job, notes, earlier, flow, at, count, level)
      level = if site.kind is :tip { level - volume } else { level + volume }
    } else {
      before = notes.windows[at - 1].nearest(level)
      flow.rises[at] = level - before
      at -= 1
      flow.loads[at] = job.surplus[at] - before
      proof stretch_is_traced(job, notes, earlier, flow, at, count, level)
      level = before
    }
  }

  spec earlier = flow
  flow.rises[0] = level
  proof tracing_ends(job, notes, earlier, flow, level)
  flow
}
