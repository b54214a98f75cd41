// Places the balance lines.
//
// The *level* after a station is all that has been dumped so far, less all that has been bought.
// Whatever the running surplus has above that level is on its way to the next station, and whatever
// it lacks is on its way back. So the levels decide the whole job, and a run of equal ones is a
// balance line.
//
// The cheapest levels are found by dynamic programming. The least cost of reaching each level is a
// convex curve of straight pieces, so it's enough to keep its bends (the "slope trick").
import sorted { SortedMap }

// What one cubic yard costs, in any one unit of money.
pub type Fee = Int where 0 <= it <= 1 << 60
pub type Toll = Int where 1 <= it <= 1 << 60

pub data Job {
  surplus: List<Int>,  // The running surplus after each station.
  tolls: List<Toll>,   // For carrying soil between each station and the next.
  dump: Fee,
  buy: Fee,
} where surplus.size == tolls.size + 1

// How much the cost curve's slope rises at each level. Below them all, the slope is `-buy`.
type Bends = SortedMap<Int, Int>

// The levels that are worth having on one stretch of road. If the next level is outside them, it's
// cheaper to dump or buy the difference at the end of the stretch.
data Window { low: Int, high: Int }

fn Window.nearest(self, level: Int) -> Int { max(@low, min(level, @high)) }

// Returns the level after each station. The last is the whole surplus, as no soil leaves the road.
pub fn cheapest_levels(job: Job) -> List<Int> {
  windows = find_windows(job)
  var levels = copy job.surplus
  for at in reverse 0..windows.size { levels[at] = windows[at].nearest(levels[at + 1]) }
  levels
}

fn find_windows(job: Job) -> List<Window> {
  var bends: Bends = SortedMap.new(), windows = List<Window>()
  add_bend(edit bends, 0, job.dump + job.buy)
  for at, toll in job.tolls {
    // Hauling adds a V, with its point where nothing is carried. Dumping or buying at the next
    // station then limits how steep the curve's ends can be.
    add_bend(edit bends, job.surplus[at], 2 * toll)
    low = flatten_low_end(edit bends, toll)
    high = flatten_high_end(edit bends, toll)
    windows.push(Window { low, high })
  }

  windows
}

fn add_bend(edit bends: Bends, level: Int, rise: Int) {
  _ = bends.put(level, (bends.get(level) else 0) + rise)
}

// Takes `rise` out of the lowest bends, and returns the level of the last one that it touched.
fn flatten_low_end(edit bends: Bends, rise: Toll) -> Int {
  var left: Int = rise
  loop {
    bend = bends.pop_first() else panic("the bends add up to at least the toll")
    if bend.value > left { add_bend(edit bends, bend.key, bend.value - left) }
    if bend.value >= left { return bend.key }
    left -= bend.value
  }
}

// Takes `rise` out of the highest bends, and returns the level of the last one that it touched.
fn flatten_high_end(edit bends: Bends, rise: Toll) -> Int {
  var left: Int = rise
  loop {
    bend = bends.pop_last() else panic("the bends add up to at least the toll")
    if bend.value > left { add_bend(edit bends, bend.key, bend.value - left) }
    if bend.value >= left { return bend.key }
    left -= bend.value
  }
}
