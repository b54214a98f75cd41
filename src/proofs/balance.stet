// Why following the notes gives the cheapest flow.
//
// Both passes go by *places*. A place is a station, `at`, and the `count` of sites that are behind.
part of balance

spec fn is_place(job: Job, at: Int, count: Int) -> Bool {
  0 <= at <= job.tolls.size
    and 0 <= count <= job.sites.size
    and (every k in 0..count { job.sites[k].at <= at })
    and every k in count..job.sites.size { job.sites[k].at >= at }
}

// The last step to this place was a site, and not a stretch of road.
spec fn follows_site(job: Job, at: Int, count: Int) -> Bool {
  0 < count <= job.sites.size and job.sites[count - 1].at == at
}

spec fn nearest(window: Window, level: Int) -> Int {
  capped = if window.high is some(high) { min(level, high) } else { level }
  if window.low is some(low) { max(capped, low) } else { capped }
}

spec fn toll_at(job: Job, at: Int, level: Int) -> Int {
  require 0 <= at < job.tolls.size

  job.tolls[at] * max(job.surplus[at] - level, level - job.surplus[at])
}

// The cost of reaching a level by working back through the notes.
spec fn cost_by_notes(job: Job, windows: [Window], starts: [Level?], level: Int) -> Int {
  require windows.size <= job.tolls.size
  decreases windows.size + starts.size

  if follows_site(job, windows.size, starts.size) {
    k = starts.size - 1
    volume = volume_for(job.sites[k].kind, job.sites[k].capacity, starts[k], level)
    return cost_by_notes(job, windows, starts[..k], level - signed(job.sites[k].kind, volume))
      + job.fees[k] * volume
  }

  if windows.size == 0 { return fee(job, level) }
  at = windows.size - 1
  from = nearest(windows[at], level)
  cost_by_notes(job, windows[..at], starts, from) + toll_at(job, at, from) + fee(job, level - from)
}

// The last site does no better at any other volume, and does worse at any smaller one.
spec fn start_is_best(job: Job, windows: [Window], starts: [Level?]) -> Bool {
  opaque

  require windows.size <= job.tolls.size, 0 < starts.size <= job.sites.size

  k = starts.size - 1
  site = job.sites[k]
  every level: i128 {
    every from: i128 {
      volume = signed(site.kind, level - from)
      if has_room(site.capacity, volume) {
        cost_by_notes(job, windows, starts, level)
            + margin(volume, volume_for(site.kind, site.capacity, starts[k], level))
          <= cost_by_notes(job, windows, starts[..k], from) + job.fees[k] * volume
      }
    }
  }
}

// The last stretch does no better at any other level.
spec fn window_is_best(job: Job, windows: [Window], starts: [Level?]) -> Bool {
  opaque

  require 0 < windows.size <= job.tolls.size

  at = windows.size - 1
  every level: i128 {
    every from: i128 {
      cost_by_notes(job, windows, starts, level)
        <= cost_by_notes(job, windows[..at], starts, from)
          + toll_at(job, at, from)
          + fee(job, level - from)
    }
  }
}

spec fn are_best(job: Job, windows: [Window], starts: [Level?]) -> Bool {
  require windows.size <= job.tolls.size
  decreases windows.size + starts.size

  if follows_site(job, windows.size, starts.size) {
    return start_is_best(job, windows, starts) and are_best(job, windows, starts[..starts.size - 1])
  }

  windows.size == 0
    or (window_is_best(job, windows, starts) and are_best(job, windows[..windows.size - 1], starts))
}

spec fn are_finished(job: Job, notes: Notes) -> Bool {
  notes.windows.size == job.tolls.size
    and notes.starts.size == job.sites.size
    and are_best(job, notes.windows, notes.starts)
}

// The pass along the road.

spec fn agrees(job: Job, windows: [Window], starts: [Level?], curve: Curve) -> Bool {
  is_place(job, windows.size, starts.size)
    and are_best(job, windows, starts)
    and every level: i128 {
      curve.cost(level) == cost_by_notes(job, windows, starts, level)
    }
}

proof fn one_more_start(
  job: Job,
  windows: [Window],
  starts: [Level?],
  before: Curve,
  after: Curve,
  start: Level?,
) {
  require agrees(job, windows, starts, before), follows_site(job, windows.size, starts.size + 1)

  spec site = job.sites[starts.size]

  require cost_curve.is_allowed(
    before,
    after,
    site.kind,
    job.fees[starts.size],
    site.capacity,
    start,
  )

  claim agrees(job, windows, starts + [start], after)

  prove every level: i128 {
    after.cost(level) == cost_by_notes(job, windows, starts + [start], level)
  }
}

// Each level costs what it takes to get there by way of the window, and no other way costs less.
spec fn is_window(job: Job, before: Curve, after: Curve, window: Window) -> Bool {
  (every level: i128 {
    after.cost(level)
      == before.cost(nearest(window, level)) + fee(job, level - nearest(window, level))
  })
    and every level: i128 {
      every from: i128 {
        after.cost(level) <= before.cost(from) + fee(job, level - from)
      }
    }
}

proof fn allowed_at(
  before: Curve,
  after: Curve,
  kind: Kind,
  price: Int,
  start: Level?,
  level: i128,
  from: i128,
) {
  require cost_curve.is_allowed(before, after, kind, price, none, start)

  spec best = volume_for(kind, none, start, level)
  claim after.cost(level) == before.cost(level - signed(kind, best)) + price * best
  claim if signed(kind, level - from) >= 0 {
    after.cost(level) <= before.cost(from) + price * signed(kind, level - from)
  }
}

pub proof fn fee_is_least(job: Job, dumped: Int, bought: Int) {
  require dumped >= 0, bought >= 0
  claim fee(job, dumped - bought) <= dumped * job.dump + bought * job.buy
}

proof fn flat_prices_make_window(
  job: Job,
  before: Curve,
  between: Curve,
  after: Curve,
  window: Window,
) {
  require cost_curve.is_allowed(before, between, :pit, job.buy, none, window.low)
  require cost_curve.is_allowed(between, after, :tip, job.dump, none, window.high)
  claim is_window(job, before, after, window)

  prove every level: i128 {
    every from: i128 {
      after.cost(level) <= before.cost(from) + fee(job, level - from)
    }
  } by {
    allowed_at(between, after, :tip, job.dump, window.high, level, min(level, from))
    allowed_at(before, between, :pit, job.buy, window.low, min(level, from), from)
  }
}

proof fn one_more_window(
  job: Job,
  windows: [Window],
  starts: [Level?],
  before: Curve,
  tolled: Curve,
  after: Curve,
  window: Window,
) {
  require agrees(job, windows, starts, before), is_place(job, windows.size + 1, starts.size)
  require every level: i128 {
    tolled.cost(level) == before.cost(level) + toll_at(job, windows.size, level)
  }

  require is_window(job, tolled, after, window)
  claim agrees(job, windows + [window], starts, after)
}

// One step back from a place, by the notes and by any other way.

spec fn is_noted(job: Job, notes: Notes, at: Int, count: Int) -> Bool {
  are_finished(job, notes)
    and is_place(job, at, count)
    and are_best(job, notes.windows[..at], notes.starts[..count])
}

spec fn cost_at(job: Job, notes: Notes, at: Int, count: Int, level: Int) -> Int {
  opaque

  require 0 <= at <= notes.windows.size <= job.tolls.size, 0 <= count <= notes.starts.size

  cost_by_notes(job, notes.windows[..at], notes.starts[..count], level)
}

spec fn least_cost(job: Job, notes: Notes) -> Int {
  require are_finished(job, notes)

  cost_at(job, notes, job.tolls.size, job.sites.size, job.surplus[job.tolls.size])
}

proof fn back_over_site(job: Job, notes: Notes, at: Int, k: Int, level: i128, from: i128) {
  require is_noted(job, notes, at, k + 1), follows_site(job, at, k + 1)

  spec site = job.sites[k]
  spec best = volume_for(site.kind, site.capacity, notes.starts[k], level)
  spec volume = signed(site.kind, level - from)
  claim is_noted(job, notes, at, k)
  claim cost_at(job, notes, at, k + 1, level)
    == cost_at(job, notes, at, k, level - signed(site.kind, best)) + job.fees[k] * best
  claim if has_room(site.capacity, volume) {
    cost_at(job, notes, at, k + 1, level) + margin(volume, best)
      <= cost_at(job, notes, at, k, from) + job.fees[k] * volume
  }
}

proof fn back_over_stretch(job: Job, notes: Notes, at: Int, count: Int, level: i128, from: i128) {
  require at >= 0, is_noted(job, notes, at + 1, count), not follows_site(job, at + 1, count)

  spec best = nearest(notes.windows[at], level)
  claim is_noted(job, notes, at, count)
  claim cost_at(job, notes, at + 1, count, level)
    == cost_at(job, notes, at, count, best) + toll_at(job, at, best) + fee(job, level - best)
  claim cost_at(job, notes, at + 1, count, level)
    <= cost_at(job, notes, at, count, from) + toll_at(job, at, from) + fee(job, level - from)
}

// No flow costs less than the notes say.

// How far the sites from `count` on raise the level at one station.
spec fn still_to_come(job: Job, volumes: [Int], at: Int, count: Int) -> Int {
  require 0 <= count <= job.sites.size, volumes.size == job.sites.size
  decreases job.sites.size - count

  if count == job.sites.size { return 0 }
  still_to_come(job, volumes, at, count + 1)
    + if job.sites[count].at == at { signed(job.sites[count].kind, volumes[count]) } else { 0 }
}

proof fn to_come_is_limited(job: Job, flow: Flow, at: Int, count: Int) {
  require fits(job, flow), 0 <= count <= job.sites.size
  decreases job.sites.size - count
  claim still_to_come(job, flow.volumes, at, count).abs() <= (job.sites.size - count) * (1 << 63)
  claim if every k in count..job.sites.size { job.sites[k].at != at } {
    still_to_come(job, flow.volumes, at, count) == 0
  }

  if count < job.sites.size { to_come_is_limited(job, flow, at, count + 1) }
}

spec fn level_at(job: Job, flow: Flow, at: Int, count: Int) -> Int {
  require fits(job, flow), 0 <= at <= job.tolls.size, 0 <= count <= job.sites.size

  job.surplus[at] - (flow.loads.get(at) else 0) - still_to_come(job, flow.volumes, at, count)
}

// Before its sites, a station's level is the last stretch's, with what it dumps or buys.
proof fn level_on_arrival(job: Job, flow: Flow, at: Int, count: Int) {
  require is_complete(job, flow), is_place(job, at, count), not follows_site(job, at, count)
  claim level_at(job, flow, at, count) - flow.rises[at]
    == if at == 0 { 0 } else { job.surplus[at - 1] - flow.loads[at - 1] }
  claim at == 0 or level_at(job, flow, at - 1, count) == job.surplus[at - 1] - flow.loads[at - 1]

  if count > 0 { sites.are_in_order(job.sites, count - 1) }
}

proof fn notes_beat_flow_to(job: Job, notes: Notes, flow: Flow, at: Int, count: Int) {
  require is_noted(job, notes, at, count), is_complete(job, flow)
  decreases at + count

  spec level = level_at(job, flow, at, count)
  claim cost_at(job, notes, at, count, level)
    <= haulage(job, flow.loads, at)
      + flat_fees(job, flow.rises, at + 1)
      + site_fees(job, flow.volumes, count)

  to_come_is_limited(job, flow, at, count)
  if follows_site(job, at, count) {
    back_over_site(job, notes, at, count - 1, level, level_at(job, flow, at, count - 1))
    notes_beat_flow_to(job, notes, flow, at, count - 1)
  } else if at > 0 {
    level_on_arrival(job, flow, at, count)
    back_over_stretch(job, notes, at - 1, count, level, level_at(job, flow, at - 1, count))
    notes_beat_flow_to(job, notes, flow, at - 1, count)
  } else {
    level_on_arrival(job, flow, at, count)
  }
}

proof fn notes_beat_flow(job: Job, notes: Notes, flow: Flow) {
  require are_finished(job, notes), is_complete(job, flow)
  claim least_cost(job, notes) <= cost(job, flow)

  notes_beat_flow_to(job, notes, flow, job.tolls.size, job.sites.size)
}

// How the cost changes with one load, one rise or one volume.

proof fn one_load_changes(job: Job, loads: [Int], other: [Int], at: Int, count: Int) {
  require 0 <= count <= loads.size, loads.size == other.size == job.tolls.size, 0 <= at < loads.size
  require every i in 0..loads.size { i == at or other[i] == loads[i] }
  claim haulage(job, other, count) - haulage(job, loads, count)
    == if at < count {
      job.tolls[at] * max(other[at], -other[at]) - job.tolls[at] * max(loads[at], -loads[at])
    } else {
      0
    }

  if count > 0 { one_load_changes(job, loads, other, at, count - 1) }
}

proof fn one_rise_changes(job: Job, rises: [Int], other: [Int], at: Int, count: Int) {
  require 0 <= count <= rises.size, rises.size == other.size, 0 <= at < rises.size
  require every i in 0..rises.size { i == at or other[i] == rises[i] }
  claim flat_fees(job, other, count) - flat_fees(job, rises, count)
    == if at < count { fee(job, other[at]) - fee(job, rises[at]) } else { 0 }

  if count > 0 { one_rise_changes(job, rises, other, at, count - 1) }
}

proof fn one_volume_changes(job: Job, volumes: [Int], other: [Int], k: Int, count: Int) {
  require 0 <= count <= volumes.size,
    volumes.size == other.size == job.fees.size,
    0 <= k < volumes.size
  require every i in 0..volumes.size { i == k or other[i] == volumes[i] }
  claim site_fees(job, other, count) - site_fees(job, volumes, count)
    == if k < count { job.fees[k] * other[k] - job.fees[k] * volumes[k] } else { 0 }

  if count > 0 { one_volume_changes(job, volumes, other, k, count - 1) }
}

// The pass back from the end.

// The flow has nothing before this place, and is settled at the stations after it.
spec fn is_settled(job: Job, flow: Flow, at: Int, count: Int) -> Bool {
  fits(job, flow)
    and are_within_capacity(job.sites, flow.volumes)
    and 0 <= at <= job.tolls.size
    and 0 <= count <= job.sites.size
    and (every i in 0..at { flow.loads[i] == 0 })
    and (every i in 0..at + 1 { flow.rises[i] == 0 })
    and (every k in 0..count { flow.volumes[k] == 0 })
    and every i in at + 1..job.surplus.size {
      conserves_soil(job, flow, i) and not (imports(job, flow, i) and exports(job, flow, i))
    }
}

spec fn is_traced(job: Job, notes: Notes, flow: Flow, at: Int, count: Int, level: Int) -> Bool {
  if not is_noted(job, notes, at, count) or not is_settled(job, flow, at, count) { return false }

  (given, taken) =
    (traded_at(job.sites, flow.volumes, :pit, at), traded_at(job.sites, flow.volumes, :tip, at))
  here = cost_at(job, notes, at, count, level)
  level + taken - given == job.surplus[at] - (flow.loads.get(at) else 0)
    and here + cost(job, flow) == least_cost(job, notes)
    // A tip is only used if one more cubic yard would have cost more to be rid of before it. So
    // nothing before it, at this station, brings soil in. A pit is the other way around.
    and (taken == 0 or cost_at(job, notes, at, count, level + 1) > here)
    and (given == 0 or cost_at(job, notes, at, count, level - 1) > here)
    and (given == 0 or taken == 0)
}

proof fn nothing_costs_nothing(job: Job, flow: Flow) {
  require fits(job, flow), is_settled(job, flow, job.tolls.size, job.sites.size)
  claim cost(job, flow) == 0
}

proof fn tracing_starts(job: Job, notes: Notes, flow: Flow) {
  require are_finished(job, notes), is_settled(job, flow, job.tolls.size, job.sites.size)
  claim is_traced(job, notes, flow, job.tolls.size, job.sites.size, job.surplus[job.tolls.size])

  nothing_costs_nothing(job, flow)
}

proof fn site_is_traced(
  job: Job,
  notes: Notes,
  earlier: Flow,
  flow: Flow,
  at: Int,
  k: Int,
  level: Level,
) {
  require is_traced(job, notes, earlier, at, k + 1, level), follows_site(job, at, k + 1)

  spec site = job.sites[k]
  spec volume = volume_for(site.kind, site.capacity, notes.starts[k], level)
  spec from = level - signed(site.kind, volume)

  require flow.loads == earlier.loads, flow.rises == earlier.rises
  require flow.volumes == earlier.volumes.with_item_at(k, volume)

  claim is_traced(job, notes, flow, at, k, from)

  back_over_site(job, notes, at, k, level, from + 1)
  back_over_site(job, notes, at, k, level, from - 1)
  back_over_site(job, notes, at, k, level + 1, from + 1)
  back_over_site(job, notes, at, k, level - 1, from - 1)
  back_over_site(job, notes, at, k, level - signed(site.kind, 1), from)
  one_volume_changes(job, earlier.volumes, flow.volumes, k, job.sites.size)
  sites.one_trade_changes(job.sites, earlier.volumes, flow.volumes, k)
  prove cost_at(job, notes, at, k, from) + cost(job, flow) == least_cost(job, notes)
}

proof fn stretch_is_traced(
  job: Job,
  notes: Notes,
  earlier: Flow,
  flow: Flow,
  at: Int,
  count: Int,
  level: Level,
) {
  require at >= 0,
    is_traced(job, notes, earlier, at + 1, count, level),
    not follows_site(job, at + 1, count)

  spec from = nearest(notes.windows[at], level)

  require flow.loads == earlier.loads.with_item_at(at, job.surplus[at] - from)
  require flow.rises == earlier.rises.with_item_at(at + 1, level - from),
    flow.volumes == earlier.volumes

  claim is_traced(job, notes, flow, at, count, from)

  back_over_stretch(job, notes, at, count, level, from)
  back_over_stretch(job, notes, at, count, level + 1, from)
  back_over_stretch(job, notes, at, count, level - 1, from)
  one_load_changes(job, earlier.loads, flow.loads, at, job.tolls.size)
  one_rise_changes(job, earlier.rises, flow.rises, at + 1, job.surplus.size)
  sites.trade_has_a_site(job.sites, flow.volumes, :pit, at)
  sites.trade_has_a_site(job.sites, flow.volumes, :tip, at)
  prove conserves_soil(job, flow, at + 1)
  prove not (imports(job, flow, at + 1) and exports(job, flow, at + 1))
  prove is_settled(job, flow, at, count)
  prove cost_at(job, notes, at, count, from) + cost(job, flow) == least_cost(job, notes)
}

proof fn tracing_ends(job: Job, notes: Notes, earlier: Flow, flow: Flow, level: Level) {
  require is_traced(job, notes, earlier, 0, 0, level)
  require flow.loads == earlier.loads, flow.volumes == earlier.volumes
  require flow.rises == earlier.rises.with_item_at(0, level)
  claim is_complete(job, flow) and is_frugal(job, flow)
  claim cost(job, flow) == least_cost(job, notes)

  one_rise_changes(job, earlier.rises, flow.rises, 0, job.surplus.size)
  prove cost_at(job, notes, 0, 0, level) == fee(job, level)
}
