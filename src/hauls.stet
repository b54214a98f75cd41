// A haul is one loop of the running surplus above or below a balance line: an unbroken run of road
// on which soil all goes the same way.
import ./route { Station }

// Ahead is toward the higher stations.
pub table Direction | sign: Int {
  ahead             | 1
  back              | -1
}

pub data Haul {
  first: Size,  // The index of the station at its low end, whichever way it goes.
  last: Size,
  direction: Direction,
  volume: Int,  // The packed cubic yards that are picked up along it.
  work: i128,   // The sum of the yards that each of those is carried.
}

// Returns the index of the first station that it takes soil from.
pub fn Haul.origin(self) -> Size {
  if @direction is :ahead { @first } else { @last }
}

// Returns the index of the last station that it brings soil to.
pub fn Haul.destination(self) -> Size {
  if @direction is :ahead { @last } else { @first }
}

// Returns how far a cubic yard goes on average, to the nearest yard.
pub fn Haul.average_distance(self) -> Int {
  Int(@work.div_round(@volume, :half_up) else panic("a haul carries some soil"))
}

// Soil goes the haul's way on every stretch between its ends.
pub spec fn is_carried(haul: Haul, loads: [Int]) -> Bool {
  haul.first < haul.last <= loads.size and every i in haul.first..haul.last {
    if haul.direction is :ahead { loads[i] > 0 } else { loads[i] < 0 }
  }
}

// There's such a stretch of road, and soil goes this way on it.
pub spec fn goes(direction: Direction, loads: [Int], stretch: Int) -> Bool {
  0 <= stretch < loads.size
    and if direction is :ahead { loads[stretch] > 0 } else { loads[stretch] < 0 }
}

// The haul is a whole loop: none of its soil comes from or goes beyond its ends.
pub spec fn is_whole(haul: Haul, loads: [Int]) -> Bool {
  not goes(haul.direction, loads, haul.first - 1) and not goes(haul.direction, loads, haul.last)
}

pub spec fn covers(hauls: [Haul], stretch: Int) -> Bool {
  any haul in hauls { haul.first <= stretch < haul.last }
}

// `loads` has what's carried from each station to the next, which is negative if it goes back.
pub fn find(stations: [Station], loads: [Int]) -> List<Haul> {
  require loads.size + 1 == stations.size
  claim every haul in result { is_carried(haul, loads) and is_whole(haul, loads) }
  claim every i in 0..loads.size { loads[i] == 0 or covers(result, i) }
  claim every i in 1..result.size { result[i - 1].last <= result[i].first }

  var hauls = List<Haul>(), first: Size = 0
  while first < loads.size {
    invariant not (goes(:ahead, loads, first - 1) and goes(:ahead, loads, first))
    invariant not (goes(:back, loads, first - 1) and goes(:back, loads, first))

    if loads[first] == 0 {
      first += 1
      continue
    }

    haul = follow(stations, loads, first)
    hauls.push(haul)
    first = haul.last
  }

  hauls
}

// Returns the haul whose low end is at `first`.
fn follow(stations: [Station], loads: [Int], first: Size) -> Haul {
  proved require first < loads.size and loads[first] != 0
  claim result.first == first and is_carried(result, loads)
  claim not goes(result.direction, loads, result.last)

  direction: Direction = if loads[first] > 0 { :ahead } else { :back }
  var last = first, volume = 0, work: i128 = 0, previous = 0
  while last < loads.size and loads[last].sign() == direction.sign {
    load = loads[last].abs()
    volume += max(load - previous, 0)
    work += i128(load) * (stations[last + 1].position - stations[last].position)
    previous = load
    last += 1
  }

  Haul { first, last, direction, volume, work }
}
