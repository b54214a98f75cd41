// Why following a loop measures its haul.
part of hauls

proof fn work_adds_up(stations: [Station], loads: [Int], middle: Int, last: Int) {
  require 0 <= middle <= last <= loads.size < stations.size
  claim work_between(stations, loads, 0, last)
    == work_between(stations, loads, 0, middle) + work_between(stations, loads, middle, last)

  if last > middle { work_adds_up(stations, loads, middle, last - 1) }
}

// How much the load grows by, from nothing, along the stretches from `first` to `last`.
spec fn rises(loads: [Int], first: Int, last: Int) -> Int {
  require 0 <= first <= last <= loads.size

  if last == first { return 0 }
  previous = if last - 1 == first { 0 } else { loads[last - 2].abs() }
  rises(loads, first, last - 1) + max(loads[last - 1].abs() - previous, 0)
}

// A haul that goes back is followed from where it ends, so its rises are what it puts down. That
// comes to the same as what it picks up.
proof fn rises_are_picked_up(haul: Haul, loads: [Int], last: Int) {
  require is_carried(haul, loads), haul.first <= last <= haul.last
  claim rises(loads, haul.first, last)
    == range_list(haul.first, last).sum(at => max(taken(haul, loads, at), 0))
      + max(-share(haul, loads, last - 1), 0)

  if last > haul.first { rises_are_picked_up(haul, loads, last - 1) }
}

// The soil that the stretches before this station carry. Some may be picked up there, to go back.
spec fn accounted_for(loads: [Int], station: Int) -> Int {
  picked_up(loads, station) + max(-(loads.get(station - 1) else 0), 0)
}

proof fn volume_adds_up(haul: Haul, loads: [Int], last: Int) {
  require is_carried(haul, loads), is_whole(haul, loads), haul.first <= last <= haul.last
  claim accounted_for(loads, last)
    == accounted_for(loads, haul.first) + rises(loads, haul.first, last)

  if last > haul.first { volume_adds_up(haul, loads, last - 1) }
}

proof fn accounts_only_grow(loads: [Int], from: Int, to: Int) {
  require 0 <= from <= to
  decreases to
  claim 0 <= accounted_for(loads, from) <= accounted_for(loads, to)

  if to > from {
    accounts_only_grow(loads, from, to - 1)
  } else if from > 0 {
    accounts_only_grow(loads, from - 1, from - 1)
  }
}

proof fn rises_are_accounted_for(loads: [Int], first: Int, last: Int) {
  require 0 <= first <= last <= loads.size
  claim rises(loads, first, last) <= accounted_for(loads, last)
  claim (loads.get(last - 1) else 0).abs() <= accounted_for(loads, last)

  if last > 0 {
    rises_are_accounted_for(loads, min(first, last - 1), last - 1)
  }
}

proof fn rises_are_limited(loads: [Int], first: Int, last: Int) {
  require 0 <= first < last <= loads.size, are_limited(loads)
  claim rises(loads, first, last) <= max_picked_up and loads[last - 1].abs() <= max_picked_up

  rises_are_accounted_for(loads, first, last)
  accounts_only_grow(loads, last, loads.size + 1)
}
