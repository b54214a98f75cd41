// What the cheapest flow never does, since carrying one cubic yard less would save money.
part of balance

// The tolls along a haul never add up to more than dumping and buying.
pub proof fn every_haul_pays(job: Job, flow: Flow, from: Int, to: Int) {
  require is_best(job, flow), carries(flow.loads, from, to), from != to
  claim tolls_between(job, from, to) <= job.dump + job.buy

  one_yard_less_saves(job, flow, from, to)
}

// At the flat prices, soil is never bought and then carried, or carried and then dumped. Doing
// either at the other end would save the tolls.
pub proof fn no_load_is_wasted(job: Job, flow: Flow, from: Int, to: Int) {
  require is_best(job, flow), carries(flow.loads, from, to), from != to
  claim flow.rises[from] >= 0 and flow.rises[to] <= 0

  one_yard_less_saves(job, flow, from, to)
}

// Soil that's brought in has no way to get to where any is taken out.
pub proof fn nothing_passes_through(job: Job, flow: Flow, from: Int, to: Int) {
  require is_best(job, flow), carries(flow.loads, from, to)
  claim not (imports(job, flow, from) and exports(job, flow, to))

  if from != to and imports(job, flow, from) and exports(job, flow, to) {
    spec bought = at_flat_price(job, flow, :pit, from)
    flat_price_is_enough(job, flow, :pit, from)
    spec dumped = at_flat_price(job, bought, :tip, to)
    flat_price_is_enough(job, bought, :tip, to)
    one_yard_less_saves(job, dumped, from, to)
  }
}

// So no more is taken out than the stations have to spare, and no more is brought in than they
// lack.
pub proof fn trade_is_needed(job: Job, flow: Flow, kind: Kind) {
  require is_best(job, flow)
  claim flat_total(flow.rises, kind, job.surplus.size) + sites.traded(job.sites, flow.volumes, kind)
    <= needed(job, kind, job.surplus.size)

  trade_is_needed_so_far(job, flow, kind, job.surplus.size)
}

pub spec fn tolls_between(job: Job, from: Int, to: Int) -> Int {
  require 0 <= from <= job.tolls.size, 0 <= to <= job.tolls.size

  job.tolls[min(from, to)..max(from, to)].sum()
}

// What the first `count` stations dump at the flat price, for a tip, or else what they buy.
pub spec fn flat_total(rises: [Int], kind: Kind, count: Int) -> Int {
  require 0 <= count <= rises.size
  claim result >= 0

  if count == 0 { return 0 }
  flat_total(rises, kind, count - 1) + max(signed(kind, rises[count - 1]), 0)
}

// What the first `count` stations have to spare, for a tip, or else what they lack.
pub spec fn needed(job: Job, kind: Kind, count: Int) -> Int {
  if count <= 0 { return 0 }
  needed(job, kind, count - 1) + max(signed(kind, change(job.surplus, count - 1)), 0)
}

spec fn has_headroom(flow: Flow, most: Int) -> Bool {
  every rise in flow.rises { -most <= rise <= most }
}

spec fn lighter_loads(loads: [Int], from: Int, to: Int) -> [Int] {
  require carries(loads, from, to)

  range_list(0, loads.size)
    .map(i => loads[i] + if from <= i < to { -1 } else if to <= i < from { 1 } else { 0 })
}

proof fn tolls_are_saved(job: Job, loads: [Int], other: [Int], first: Int, last: Int, count: Int) {
  require loads.size == other.size == job.tolls.size
  require 0 <= first <= last <= loads.size, 0 <= count <= loads.size
  require every i in 0..loads.size {
    max(other[i], -other[i]) == max(loads[i], -loads[i]) - if first <= i < last { 1 } else { 0 }
  }

  claim haulage(job, loads, count) - haulage(job, other, count)
    == job.tolls[first..max(first, min(count, last))].sum()

  if count > 0 { tolls_are_saved(job, loads, other, first, last, count - 1) }
}

// One cubic yard could be dumped where it starts, and another bought where it ends.
proof fn one_yard_less_saves(job: Job, flow: Flow, from: Int, to: Int) {
  require is_complete(job, flow), has_headroom(flow, 1 << 62)
  require carries(flow.loads, from, to), from != to
  claim tolls_between(job, from, to) > 0
  claim any other: Flow {
    is_complete(job, other)
      and cost(job, other)
        == cost(job, flow)
          - tolls_between(job, from, to)
          + fee(job, flow.rises[from] + 1)
          - fee(job, flow.rises[from])
          + fee(job, flow.rises[to] - 1)
          - fee(job, flow.rises[to])
  }

  spec dumped = flow.rises.with_item_at(from, flow.rises[from] + 1)
  spec rises = dumped.with_item_at(to, flow.rises[to] - 1)
  spec other = Flow { loads: lighter_loads(flow.loads, from, to), rises, volumes: flow.volumes }
  tolls_are_saved(job, flow.loads, other.loads, min(from, to), max(from, to), job.tolls.size)
  one_rise_changes(job, flow.rises, dumped, from, job.surplus.size)
  one_rise_changes(job, dumped, rises, to, job.surplus.size)
  prove every at in 0..job.surplus.size { conserves_soil(job, other, at) }
}

spec fn used_site(job: Job, flow: Flow, kind: Kind, at: Int) -> Int? {
  require fits(job, flow)

  range_list(0, job.sites.size)
    .find_where(k => job.sites[k].at == at and job.sites[k].kind == kind and flow.volumes[k] > 0)
}

// Moves one cubic yard from one of the station's sites, if it uses any, to the flat price.
spec fn at_flat_price(job: Job, flow: Flow, kind: Kind, at: Int) -> Flow {
  require fits(job, flow), 0 <= at < job.surplus.size, has_headroom(flow, 1 << 61)

  k = used_site(job, flow, kind, at) else return flow
  Flow {
    loads: flow.loads,
    rises: flow.rises.with_item_at(at, flow.rises[at] + signed(kind, 1)),
    volumes: flow.volumes.with_item_at(k, flow.volumes[k] - 1),
  }
}

proof fn flat_price_is_enough(job: Job, flow: Flow, kind: Kind, at: Int) {
  require is_complete(job, flow), 0 <= at < job.surplus.size, has_headroom(flow, 1 << 61)
  require signed(kind, flow.rises[at]) >= 0, outside(job, flow, kind, at) > 0

  spec other = at_flat_price(job, flow, kind, at)
  claim is_complete(job, other) and other.loads == flow.loads
  claim cost(job, other) <= cost(job, flow) + if kind is :tip { job.dump } else { job.buy }
  claim signed(kind, other.rises[at]) > 0 and (other.rises[at] - flow.rises[at]).abs() <= 1
  claim every i in 0..job.surplus.size { i == at or other.rises[i] == flow.rises[i] }
  claim if kind is :pit {
    every i in 0..job.surplus.size {
      traded_at(job.sites, other.volumes, :tip, i) == traded_at(job.sites, flow.volumes, :tip, i)
    }
  }

  sites.trade_has_a_site(job.sites, flow.volumes, kind, at)
  if used_site(job, flow, kind, at) is some(k) {
    one_rise_changes(job, flow.rises, other.rises, at, job.surplus.size)
    one_volume_changes(job, flow.volumes, other.volumes, k, job.sites.size)
    sites.one_trade_changes(job.sites, flow.volumes, other.volumes, k)
    prove every i in 0..job.surplus.size { conserves_soil(job, other, i) } by {
      prove conserves_soil(job, flow, i)
    }
  }
}

// The rest is worded for tips. For pits, it's the same with every load turned around.

// What a station takes out, to its tips or at the flat price.
spec fn outside(job: Job, flow: Flow, kind: Kind, at: Int) -> Int {
  max(signed(kind, flow.rises.get(at) else 0), 0) + traded_at(job.sites, flow.volumes, kind, at)
}

spec fn load(flow: Flow, kind: Kind, at: Int) -> Int { signed(kind, flow.loads.get(at) else 0) }

// The station's soil can be taken out, here or by going ahead.
spec fn leaves_ahead(job: Job, flow: Flow, kind: Kind, at: Int) -> Bool {
  decreases max(flow.loads.size - at, 0)

  outside(job, flow, kind, at) > 0
    or (at < flow.loads.size and load(flow, kind, at) > 0 and leaves_ahead(job, flow, kind, at + 1))
}

spec fn leaves_behind(job: Job, flow: Flow, kind: Kind, at: Int) -> Bool {
  decreases max(at, 0)

  outside(job, flow, kind, at) > 0
    or (at > 0 and load(flow, kind, at - 1) < 0 and leaves_behind(job, flow, kind, at - 1))
}

spec fn opposite(kind: Kind) -> Kind {
  if kind is :tip { :pit } else { :tip }
}

spec fn leads(flow: Flow, kind: Kind, from: Int, to: Int) -> Bool {
  if kind is :tip { carries(flow.loads, from, to) } else { carries(flow.loads, to, from) }
}

proof fn ends_differ(job: Job, flow: Flow, kind: Kind, from: Int, to: Int) {
  require is_best(job, flow), leads(flow, kind, from, to), outside(job, flow, kind, to) > 0
  claim outside(job, flow, opposite(kind), from) <= 0

  // A pit's soil goes the other way.
  if kind is :tip {
    nothing_passes_through(job, flow, from, to)
  } else {
    nothing_passes_through(job, flow, to, from)
  }
}

proof fn none_enters_before(job: Job, flow: Flow, kind: Kind, from: Int, to: Int) {
  require is_best(job, flow),
    from <= to,
    leads(flow, kind, from, to),
    leaves_ahead(job, flow, kind, to)
  decreases flow.loads.size - to
  claim outside(job, flow, opposite(kind), from) <= 0

  if outside(job, flow, kind, to) > 0 {
    ends_differ(job, flow, kind, from, to)
  } else {
    none_enters_before(job, flow, kind, from, to + 1)
  }
}

proof fn none_enters_after(job: Job, flow: Flow, kind: Kind, from: Int, to: Int) {
  require is_best(job, flow),
    to <= from,
    leads(flow, kind, from, to),
    leaves_behind(job, flow, kind, to)
  decreases to
  claim outside(job, flow, opposite(kind), from) <= 0

  if outside(job, flow, kind, to) > 0 {
    ends_differ(job, flow, kind, from, to)
  } else {
    none_enters_after(job, flow, kind, from, to - 1)
  }
}

// A stretch's load, if it's on its way to be taken out.
spec fn outbound(job: Job, flow: Flow, kind: Kind, at: Int) -> Int {
  carried = load(flow, kind, at)
  is_leaving = if carried > 0 {
    leaves_ahead(job, flow, kind, at + 1)
  } else {
    leaves_behind(job, flow, kind, at)
  }

  if is_leaving { carried } else { 0 }
}

proof fn trade_is_needed_at(job: Job, flow: Flow, kind: Kind, at: Int) {
  require is_best(job, flow), 0 <= at < job.surplus.size
  claim outside(job, flow, kind, at)
      + outbound(job, flow, kind, at)
      - outbound(job, flow, kind, at - 1)
    <= max(signed(kind, change(job.surplus, at)), 0)

  if leaves_ahead(job, flow, kind, at) { none_enters_before(job, flow, kind, at, at) }
  if leaves_behind(job, flow, kind, at) { none_enters_after(job, flow, kind, at, at) }
}

proof fn trade_is_needed_so_far(job: Job, flow: Flow, kind: Kind, count: Int) {
  require is_best(job, flow), 0 <= count <= job.surplus.size
  claim flat_total(flow.rises, kind, count)
      + sites.traded_between(job.sites, flow.volumes, kind, 0, count)
      + outbound(job, flow, kind, count - 1)
    <= needed(job, kind, count)

  sites.trades_add_up(job.sites, flow.volumes, kind, count)
  if count > 0 {
    trade_is_needed_at(job, flow, kind, count - 1)
    trade_is_needed_so_far(job, flow, kind, count - 1)
  }
}
