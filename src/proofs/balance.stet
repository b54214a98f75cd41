// Why following the windows gives the cheapest levels.
part of balance

type Bend = sorted.Entry<Level, Int>

spec fn is_convex(bends: Bends) -> Bool {
  bends.is_valid() and every bend in bends.entries() { bend.value >= 0 }
}

spec fn none_below(bends: [Bend], level: Int) -> Bool {
  every bend in bends { bend.key >= level }
}

spec fn none_above(bends: [Bend], level: Int) -> Bool {
  every bend in bends { bend.key <= level }
}

spec fn total_rise(bends: [Bend]) -> Int { bends.sum(bend => bend.value) }

// How high these bends take a line that starts out flat.
spec fn height(bends: [Bend], level: Int) -> Int {
  bends.sum(bend => bend.value * max(level - bend.key, 0))
}

spec fn lost(before: Bends, after: Bends, level: Int) -> Int {
  height(before.entries(), level) - height(after.entries(), level)
}

proof fn straight_above(bends: [Bend], high: Int, level: Int) {
  require none_above(bends, high)
  claim if level >= high {
    height(bends, level) == height(bends, high) + total_rise(bends) * (level - high)
  }

  if bends.size > 0 { straight_above(bends[..bends.size - 1], high, level) }
}

proof fn slope_is_limited(bends: [Bend], from: Int, to: Int) {
  require from <= to, every bend in bends { bend.value >= 0 }
  claim 0 <= height(bends, to) - height(bends, from) <= total_rise(bends) * (to - from)

  if bends.size > 0 { slope_is_limited(bends[..bends.size - 1], from, to) }
}

// The least cost of reaching a level, apart from a constant.
spec fn curve(job: Job, bends: Bends, level: Int) -> Int {
  height(bends.entries(), level) - job.buy * level
}

spec fn nearest(window: Window, level: Int) -> Int { max(window.low, min(level, window.high)) }

// The cost of reaching a level by working back through the windows.
spec fn cost_by_windows(job: Job, windows: [Window], level: Int) -> Int {
  require windows.size <= job.tolls.size

  if windows.size == 0 { return fee(job, level) }
  at = windows.size - 1
  from = nearest(windows[at], level)
  cost_by_windows(job, windows[..at], from) + haulage(job, at, from) + fee(job, level - from)
}

spec fn beats_all_levels(job: Job, windows: [Window]) -> Bool {
  windows.size <= job.tolls.size and every other: [Int] {
    if other.size == job.surplus.size {
      cost_by_windows(job, windows, other[windows.size]) <= cost_through(job, other, windows.size)
    }
  }
}

// The constant that the curve loses from one station to the next.
spec fn dropped(job: Job, at: Int, before: Bends, after: Bends, window: Window) -> Int {
  require 0 <= at < job.tolls.size

  curve(job, before, window.low) + haulage(job, at, window.low) - curve(job, after, window.low)
}

// No level is cheaper to haul at than `after` says, and going by the window costs just what it
// says.
spec fn is_next_curve(job: Job, at: Int, before: Bends, after: Bends, window: Window) -> Bool {
  require 0 <= at < job.tolls.size

  constant = dropped(job, at, before, after, window)
  (every level: Int {
    curve(job, after, level) + constant <= curve(job, before, level) + haulage(job, at, level)
  })
    and every level: Int {
      from = nearest(window, level)
      curve(job, after, level) + constant
        == curve(job, before, from) + haulage(job, at, from) + fee(job, level - from)
    }
}

proof fn fee_covers_any_step(job: Job, bends: Bends, from: Int, to: Int) {
  require is_convex(bends) and total_rise(bends.entries()) == job.dump + job.buy
  claim curve(job, bends, to) <= curve(job, bends, from) + fee(job, to - from)

  slope_is_limited(bends.entries(), min(from, to), max(from, to))
}

proof fn one_more_window(
  job: Job,
  windows: [Window],
  before: Bends,
  after: Bends,
  window: Window,
  base: Int,
) {
  require windows.size < job.tolls.size, beats_all_levels(job, windows)
  require is_convex(after) and total_rise(after.entries()) == job.dump + job.buy
  require every level: Int {
    cost_by_windows(job, windows, level) == base + curve(job, before, level)
  }

  require is_next_curve(job, windows.size, before, after, window)
  claim every level: Int {
    cost_by_windows(job, windows + [window], level)
      == base + dropped(job, windows.size, before, after, window) + curve(job, after, level)
  }

  claim beats_all_levels(job, windows + [window])

  at = windows.size

  prove every other: [Int] {
    if other.size == job.surplus.size {
      cost_by_windows(job, windows + [window], other[at + 1]) <= cost_through(job, other, at + 1)
    }
  } by {
    fee_covers_any_step(job, after, other[at], other[at + 1])
  }
}

proof fn levels_follow_windows(job: Job, windows: [Window], levels: [Int]) {
  require windows.size <= job.tolls.size, levels.size == job.surplus.size
  require every i in 0..windows.size { levels[i] == nearest(windows[i], levels[i + 1]) }
  claim cost_through(job, levels, windows.size)
    == cost_by_windows(job, windows, levels[windows.size])

  if windows.size > 0 {
    levels_follow_windows(job, windows[..windows.size - 1], levels)
  }
}

proof fn one_yard_less(
  job: Job,
  levels: [Int],
  other: [Int],
  first: Int,
  last: Int,
  sign: Int,
  at: Int,
) {
  require levels.size == job.surplus.size, other.size == levels.size
  require 0 <= first < last <= job.tolls.size, 0 <= at <= job.tolls.size, sign == 1 or sign == -1
  require every i in first..last {
    if sign == 1 { levels[i] < job.surplus[i] } else { levels[i] > job.surplus[i] }
  }

  require every i in 0..levels.size {
    other[i] == if first <= i < last { levels[i] + sign } else { levels[i] }
  }

  claim cost_through(job, other, at) - cost_through(job, levels, at)
    <= if at < first {
      0
    } else if at < last {
      fee(job, sign) - job.tolls[first..at].sum()
    } else {
      job.dump + job.buy - job.tolls[first..last].sum()
    }

  if at > 0 { one_yard_less(job, levels, other, first, last, sign, at - 1) }
}

// The part of the cost that depends on the level after one station, up to the station `last`.
spec fn cost_around(job: Job, levels: [Int], at: Int, last: Int) -> Int {
  require 0 <= at < job.tolls.size, levels.size == job.surplus.size

  if last < at { return 0 }
  arriving = fee(job, levels[at] - (levels.get(at - 1) else 0))
  if last == at { return arriving }
  arriving + haulage(job, at, levels[at]) + fee(job, levels[at + 1] - levels[at])
}

proof fn one_level_moved(job: Job, levels: [Int], other: [Int], at: Int, last: Int) {
  require levels.size == job.surplus.size, other.size == levels.size
  require 0 <= at < job.tolls.size, 0 <= last <= job.tolls.size
  require every i in 0..levels.size { i == at or other[i] == levels[i] }
  claim cost_through(job, other, last) - cost_through(job, levels, last)
    == cost_around(job, other, at, last) - cost_around(job, levels, at, last)

  if last > 0 { one_level_moved(job, levels, other, at, last - 1) }
}
