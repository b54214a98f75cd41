// A haul is one loop of the running surplus above or below a balance line: an unbroken run of road
// on which soil all goes the same way.
part proofs/hauls

import ./route { Route, Station }

const max_picked_up = 1 << 58

// Ahead is toward the higher stations.
pub table Direction | sign: Int {
  ahead             | 1
  back              | -1
}

pub data Haul {
  first: Size,  // The index of the station at its low end, whichever way it goes.
  last: Size,
  direction: Direction,
  volume: Int,  // The packed cubic yards that are picked up along it.
  work: i128,   // The sum of the yards that each of those is carried.
}

// Returns the index of the first station that it takes soil from.
pub fn Haul.origin(self) -> Size {
  if @direction is :ahead { @first } else { @last }
}

// Returns the index of the last station that it brings soil to.
pub fn Haul.destination(self) -> Size {
  if @direction is :ahead { @last } else { @first }
}

// Returns how far a cubic yard goes on average, to the nearest yard.
pub fn Haul.average_distance(self) -> Int {
  claim if @volume > 0 and @work >= 0 { -@volume < 2 * (result * @volume - @work) <= @volume }

  Int(@work.div_round(@volume, :half_up) else panic("a haul carries some soil"))
}

// Soil goes the haul's way on every stretch between its ends.
pub spec fn is_carried(haul: Haul, loads: [Int]) -> Bool {
  haul.first < haul.last <= loads.size and every i in haul.first..haul.last {
    if haul.direction is :ahead { loads[i] > 0 } else { loads[i] < 0 }
  }
}

// There's such a stretch of road, and soil goes this way on it.
pub spec fn goes(direction: Direction, loads: [Int], stretch: Int) -> Bool {
  0 <= stretch < loads.size
    and if direction is :ahead { loads[stretch] > 0 } else { loads[stretch] < 0 }
}

// The haul is a whole loop: none of its soil comes from or goes beyond its ends.
pub spec fn is_whole(haul: Haul, loads: [Int]) -> Bool {
  not goes(haul.direction, loads, haul.first - 1) and not goes(haul.direction, loads, haul.last)
}

pub spec fn covers(hauls: [Haul], stretch: Int) -> Bool {
  any haul in hauls { haul.first <= stretch < haul.last }
}

// The part of a stretch's load that belongs to this haul.
pub spec fn share(haul: Haul, loads: [Int], stretch: Int) -> Int {
  if haul.first <= stretch < haul.last { loads.get(stretch) else 0 } else { 0 }
}

// What the haul takes away from a station, less what it brings there.
pub spec fn taken(haul: Haul, loads: [Int], station: Int) -> Int {
  share(haul, loads, station) - share(haul, loads, station - 1)
}

// Each cubic yard that's carried between two stations, times the yards that it goes there.
pub spec fn work_between(stations: [Station], loads: [Int], first: Int, last: Int) -> Int {
  require 0 <= first <= last <= loads.size < stations.size

  if last == first { return 0 }
  yards = stations[last].position - stations[last - 1].position
  work_between(stations, loads, first, last - 1) + yards * loads[last - 1].abs()
}

// The haul's volume is what it picks up, and its work is that of the loads between its ends. So its
// soil goes at least a yard on average, and no farther than from end to end.
pub spec fn is_measured(haul: Haul, stations: [Station], loads: [Int]) -> Bool {
  haul.first < haul.last <= loads.size < stations.size
    and haul.volume
      == range_list(haul.first, haul.last + 1).sum(at => max(taken(haul, loads, at), 0))
    and haul.work == work_between(stations, loads, haul.first, haul.last)
    and 0 < haul.volume <= haul.work
    and haul.work <= haul.volume * (stations[haul.last].position - stations[haul.first].position)
}

// All that's picked up at the first `count` stations, whichever way it goes.
pub spec fn picked_up(loads: [Int], count: Int) -> Int {
  if count <= 0 { return 0 }
  picked_up(loads, count - 1)
    + max((loads.get(count - 1) else 0) - (loads.get(count - 2) else 0), 0)
}

// No more is picked up than any route could dig and buy. That keeps a haul's volume in range.
pub spec fn are_limited(loads: [Int]) -> Bool { picked_up(loads, loads.size + 1) <= max_picked_up }

// `loads` has what's carried from each station to the next, which is negative if it goes back.
pub fn find(road: Route, loads: [Int]) -> List<Haul> {
  require loads.size + 1 == road.stations.size
  proved require are_limited(loads)
  claim every haul in result { is_carried(haul, loads) and is_whole(haul, loads) }
  claim every i in 0..loads.size { loads[i] == 0 or covers(result, i) }
  claim every i in 1..result.size { result[i - 1].last <= result[i].first }
  claim every haul in result { is_measured(haul, road.stations, loads) }

  // All the soil and all the work are counted, and none of either twice.
  claim result.sum(haul => haul.volume) == picked_up(loads, road.stations.size)
  claim result.sum(haul => haul.work) == work_between(road.stations, loads, 0, loads.size)

  var hauls = List<Haul>(), first: Size = 0
  while first < loads.size {
    invariant not (goes(:ahead, loads, first - 1) and goes(:ahead, loads, first))
    invariant not (goes(:back, loads, first - 1) and goes(:back, loads, first))
    invariant first <= loads.size
    invariant hauls.sum(haul => haul.volume) == accounted_for(loads, first)
    invariant hauls.sum(haul => haul.work) == work_between(road.stations, loads, 0, first)

    if loads[first] == 0 {
      first += 1
      continue
    }

    haul = follow(road, loads, first)
    proof volume_adds_up(haul, loads, haul.last)
    proof rises_are_picked_up(haul, loads, haul.last)
    proof work_adds_up(road.stations, loads, first, haul.last)
    hauls.push(haul)
    first = haul.last
  }

  hauls
}

// Returns the haul whose low end is at `first`.
fn follow(road: Route, loads: [Int], first: Size) -> Haul {
  proved require first < loads.size < road.stations.size and loads[first] != 0
  proved require are_limited(loads)
  claim never panics
  claim result.first == first and is_carried(result, loads)
  claim not goes(result.direction, loads, result.last)
  claim is_measured(result, road.stations, loads)

  stations = road.stations
  proof route.stations_are_few(road)
  direction: Direction = if loads[first] > 0 { :ahead } else { :back }
  var last = first, volume = 0, work: i128 = 0, previous = 0
  while last < loads.size and loads[last].sign() == direction.sign {
    invariant first <= last <= loads.size
    invariant previous == if last == first { 0 } else { loads[last - 1].abs() }
    invariant volume == rises(loads, first, last)
    invariant work == work_between(stations, loads, first, last)
    invariant 0 <= previous <= volume <= work and (last == first or volume > 0)
    invariant stations[first].position <= stations[last].position
    invariant work <= volume * (stations[last].position - stations[first].position)

    proof rises_are_limited(loads, first, last + 1)
    load = loads[last].abs()
    volume += max(load - previous, 0)
    work += i128(load) * (stations[last + 1].position - stations[last].position)
    previous = load
    last += 1
  }

  haul = Haul { first, last, direction, volume, work }
  proof rises_are_picked_up(haul, loads, last)
  haul
}
