// Places the balance lines.
//
// The *level* after a station is all that has been dumped so far, less all that has been bought.
// Whatever the running surplus has above that level is on its way to the next station, and whatever
// it lacks is on its way back. So the levels decide the whole job, and a run of equal ones is a
// balance line.
//
// The cheapest levels are found by dynamic programming. The least cost of reaching each level is a
// convex curve of straight pieces, so it's enough to keep its bends (the "slope trick").
part proofs/balance

import sorted { SortedMap }

// What one cubic yard costs, in any one unit of money.
pub type Fee = Int where 0 <= it <= 1 << 60
pub type Toll = Int where 1 <= it <= 1 << 60

// A running surplus or a level, in cubic yards. No route has more soil than this.
pub const max_level = 1 << 57
type Level = Int where -max_level <= it <= max_level

pub spec fn are_in_range(levels: [Int]) -> Bool {
  every level in levels { -max_level <= level <= max_level }
}

pub data Job {
  surplus: List<Int>,  // The running surplus after each station.
  tolls: List<Toll>,   // For carrying soil between each station and the next.
  dump: Fee,
  buy: Fee,
} where surplus.size == tolls.size + 1

// The cost of raising the level by dumping, or of lowering it by buying.
pub spec fn fee(job: Job, rise: Int) -> Int {
  if rise > 0 { rise * job.dump } else { -rise * job.buy }
}

// The cost of hauling between a station and the next.
pub spec fn haulage(job: Job, at: Int, level: Int) -> Int {
  require 0 <= at < job.tolls.size

  job.tolls[at] * max(job.surplus[at] - level, level - job.surplus[at])
}

// The cost of these levels, up to and including the station `last`.
pub spec fn cost_through(job: Job, levels: [Int], last: Int) -> Int {
  require 0 <= last < job.surplus.size, levels.size == job.surplus.size

  if last == 0 { return fee(job, levels[0]) }
  cost_through(job, levels, last - 1)
    + haulage(job, last - 1, levels[last - 1])
    + fee(job, levels[last] - levels[last - 1])
}

// There's a level for each station, and no soil is left over at the end.
pub spec fn is_complete(job: Job, levels: [Int]) -> Bool {
  levels.size == job.surplus.size and levels[job.tolls.size] == job.surplus[job.tolls.size]
}

pub spec fn is_cheapest(job: Job, levels: [Int]) -> Bool {
  is_complete(job, levels) and every other: [Int] {
    if is_complete(job, other) {
      cost_through(job, levels, job.tolls.size) <= cost_through(job, other, job.tolls.size)
    }
  }
}

// The tolls along a haul never add up to more than dumping and buying. If they did, carrying one
// cubic yard less would be cheaper. `sign` is 1 for a haul ahead, and -1 for one that goes back.
pub proof fn every_haul_pays(job: Job, levels: [Int], first: Int, last: Int, sign: Int) {
  require is_cheapest(job, levels), 0 <= first < last <= job.tolls.size, sign == 1 or sign == -1
  require every i in first..last {
    if sign == 1 { levels[i] < job.surplus[i] } else { levels[i] > job.surplus[i] }
  }

  claim job.tolls[first..last].sum() <= job.dump + job.buy

  other = range_list(0, levels.size)
    .map(i => if first <= i < last { levels[i] + sign } else { levels[i] })
  one_yard_less(job, levels, other, first, last, sign, job.tolls.size)
  prove is_complete(job, other)
}

// Soil is never bought and then carried, or carried and then dumped. Doing either at the other end
// of the stretch would save the toll. `sign` is 1 if the soil goes ahead, and -1 if it goes back.
pub proof fn no_load_is_wasted(job: Job, levels: [Int], at: Int, sign: Int) {
  require is_cheapest(job, levels), 0 <= at < job.tolls.size, sign == 1 or sign == -1
  require if sign == 1 { levels[at] < job.surplus[at] } else { levels[at] > job.surplus[at] }
  claim sign * (levels[at] - (levels.get(at - 1) else 0)) >= 0
  claim sign * (levels[at + 1] - levels[at]) <= 0

  other = levels.with_item_at(at, levels[at] + sign)
  one_level_moved(job, levels, other, at, job.tolls.size)
}

// How much the cost curve's slope rises at each level. Below them all, the slope is `-buy`.
type Bends = SortedMap<Level, Int>

// The levels that are worth having on one stretch of road. If the next level is outside them, it's
// cheaper to dump or buy the difference at the end of the stretch.
data Window { low: Level, high: Level }

fn Window.nearest(self, level: Int) -> Int { max(@low, min(level, @high)) }

// Returns the level after each station.
pub fn cheapest_levels(job: Job) -> List<Int> {
  proved require are_in_range(job.surplus)
  claim never panics except [sorted.SortedMap.count_one_more]
  claim is_cheapest(job, result) and are_in_range(result)

  windows = find_windows(job)
  var levels = copy job.surplus
  for at in reverse 0..windows.size {
    invariant is_complete(job, levels) and are_in_range(levels)

    levels[at] = windows[at].nearest(levels[at + 1])
  }

  proof levels_follow_windows(job, windows, levels)
  levels
}

fn find_windows(job: Job) -> List<Window> {
  proved require are_in_range(job.surplus)
  claim result.size == job.tolls.size
  claim beats_all_levels(job, result)

  var bends: Bends = SortedMap.new(), windows = List<Window>()
  add_bend(edit bends, 0, job.dump + job.buy)
  spec var base = 0
  for at in 0..job.tolls.size {
    // The bends give the cost of reaching each level.
    invariant every level: Int {
      cost_by_windows(job, windows, level) == base + curve(job, bends, level)
    }

    // No other levels get there for less.
    invariant beats_all_levels(job, windows)

    spec before = bends
    window = advance(edit bends, job, at)
    proof one_more_window(job, windows, before, bends, window, base)
    spec base += dropped(job, at, before, bends, window)
    windows.push(window)
  }

  windows
}

// Turns one station's cost curve into the next one's. Hauling adds a V, with its point where
// nothing is carried. Dumping or buying at the next station then limits how steep the curve's ends
// can be.
fn advance(edit bends: Bends, job: Job, at: Size) -> Window {
  require at < job.tolls.size
  proved require is_convex(bends) and total_rise(bends.entries()) == job.dump + job.buy
  proved require are_in_range(job.surplus)
  claim is_convex(bends) and total_rise(bends.entries()) == job.dump + job.buy
  claim is_next_curve(job, at, old bends, bends, result)

  toll = job.tolls[at]
  add_bend(edit bends, job.surplus[at], 2 * toll)
  low = flatten_low_end(edit bends, toll)
  high = flatten_high_end(edit bends, toll)
  prove low <= high and none_below(bends.entries(), low)
  prove every level: Int {
    if level <= low { height(bends.entries(), level) == 0 }
  }

  prove every level: Int {
    if level >= high {
      height(bends.entries(), level)
        == height(bends.entries(), high) + (job.dump + job.buy) * (level - high)
    }
  } by {
    straight_above(bends.entries(), high, level)
  }

  Window { low, high }
}

fn add_bend(edit bends: Bends, level: Level, rise: Int) {
  proved require is_convex(bends) and rise >= 0
  proved require total_rise(bends.entries()) + rise <= 1 << 62
  claim is_convex(bends)
  claim total_rise(bends.entries()) == total_rise((old bends).entries()) + rise
  claim every x: Int {
    height(bends.entries(), x) == height((old bends).entries(), x) + rise * max(x - level, 0)
  }

  claim every x: Int {
    if x <= level and none_below((old bends).entries(), x) { none_below(bends.entries(), x) }
  }

  claim every x: Int {
    if x >= level and none_above((old bends).entries(), x) { none_above(bends.entries(), x) }
  }

  _ = bends.put(level, (bends.get(level) else 0) + rise)
}

// Takes `rise` out of the lowest bends, and returns the level of the last one that it touched.
fn flatten_low_end(edit bends: Bends, rise: Toll) -> Level {
  proved require is_convex(bends)
  proved require rise <= total_rise(bends.entries()) <= 1 << 62
  claim is_convex(bends) and none_below(bends.entries(), result)
  claim total_rise(bends.entries()) == total_rise((old bends).entries()) - rise
  claim every x: Int {
    lost(old bends, bends, x) >= lost(old bends, bends, result) + rise * (x - result)
  }

  claim every x: Int {
    if x >= result {
      lost(old bends, bends, x) == lost(old bends, bends, result) + rise * (x - result)
    }
  }

  var left: Int = rise
  spec var offset = 0
  spec var reached = Int.min_value()
  loop {
    invariant is_convex(bends) and left > 0 and none_below(bends.entries(), reached)
    invariant total_rise(bends.entries()) == total_rise((old bends).entries()) - (rise - left)
    invariant every x: Int { lost(old bends, bends, x) >= (rise - left) * x - offset }
    invariant every x: Int {
      if x >= reached { lost(old bends, bends, x) == (rise - left) * x - offset }
    }

    bend = bends.pop_first() else panic("the bends add up to at least the toll")
    if bend.value > left { add_bend(edit bends, bend.key, bend.value - left) }
    if bend.value >= left {
      // What's lost above the last bend is a straight line. Saying so keeps the proof short.
      prove every x: Int {
        if x >= bend.key {
          lost(old bends, bends, x) == rise * x - offset - left * bend.key
        }
      }

      return bend.key
    }

    left -= bend.value
    spec offset += bend.value * bend.key
    spec reached = bend.key
  }
}

// Takes `rise` out of the highest bends, and returns the level of the last one that it touched.
fn flatten_high_end(edit bends: Bends, rise: Toll) -> Level {
  proved require is_convex(bends)
  proved require rise <= total_rise(bends.entries()) <= 1 << 62
  claim is_convex(bends) and none_above(bends.entries(), result)
  claim total_rise(bends.entries()) == total_rise((old bends).entries()) - rise
  claim every x: Int { lost(old bends, bends, x) >= 0 }
  claim every x: Int {
    if x <= result { lost(old bends, bends, x) == 0 }
  }

  claim every x: Int {
    if none_below((old bends).entries(), x) { x <= result and none_below(bends.entries(), x) }
  }

  var left: Int = rise
  spec var reached = Int.max_value()
  loop {
    invariant is_convex(bends) and left > 0 and none_above(bends.entries(), reached)
    invariant total_rise(bends.entries()) == total_rise((old bends).entries()) - (rise - left)
    invariant every x: Int { lost(old bends, bends, x) >= 0 }
    invariant every x: Int {
      if x <= reached { lost(old bends, bends, x) == 0 }
    }

    invariant every x: Int {
      if none_below((old bends).entries(), x) { none_below(bends.entries(), x) }
    }

    bend = bends.pop_last() else panic("the bends add up to at least the toll")
    if bend.value > left { add_bend(edit bends, bend.key, bend.value - left) }
    if bend.value >= left { return bend.key }
    left -= bend.value
    spec reached = bend.key
  }
}
