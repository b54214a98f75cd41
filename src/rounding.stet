// Rounds a route's cuts and fills to whole cubic yards. A cut shrinks first, since soil takes less
// room when it's packed into a fill than it did in the ground.
import ./route { ExactVolume, Route, Station, Volume }

// The percentage of its volume that soil loses.
pub type Shrinkage = Decimal(2) where 0 <= it < 100, "must be at least 0 and under 100"

// 100%, in a Shrinkage's units.
const hundred_percent = 10_000

// A cubic yard, in the units of an ExactVolume times a Shrinkage.
const cubic_yard = 100 * hundred_percent
const hundredth = cubic_yard / 100

// The claims below count in those units, so they're only about percentages and cubic yards while
// this holds.
claim 100 * Shrinkage(1).units == hundred_percent and ExactVolume(1).units == 100

// How far some whole cubic yards are above what `hundredths` of one exactly shrink to, in
// millionths of a cubic yard.
pub spec fn rounding_error(rounded: Int, hundredths: Int, shrinkage: Shrinkage) -> Int {
  rounded * 1_000_000 - hundredths * (10_000 - shrinkage.units)
}

// `rounded` is the nearest whole cubic yards to what `hundredths` shrink to, with a half going up.
pub spec fn is_nearest(rounded: Int, hundredths: Int, shrinkage: Shrinkage) -> Bool {
  -500_000 < rounding_error(rounded, hundredths, shrinkage) <= 500_000
}

// The station's cut shrinks to exactly its fill.
pub fn is_balanced(station: Station, shrinkage: Shrinkage) -> Bool {
  station.cut.units * (hundred_percent - shrinkage.units) == station.fill.units * hundred_percent
}

// Returns the odd hundredths of a cubic yard in a balanced station's fill, and 0 for any other.
fn balanced_fraction(station: Station, shrinkage: Shrinkage) -> Int {
  if is_balanced(station, shrinkage) { station.fill.units % 100 } else { 0 }
}

// The fraction of a cubic yard that's passed from one station to the next.
type Carry = Int where 0 <= it < cubic_yard

// Returns the whole cubic yards in a shrunken volume plus the carry, and carries what's left.
fn carry_on(edit carry: Carry, volume: ExactVolume, shrinkage: Shrinkage) -> Volume {
  claim rounding_error(result, volume.units, shrinkage) == old carry - carry

  exact = volume.units * (hundred_percent - shrinkage.units) + carry
  carry = exact % cubic_yard
  exact / cubic_yard
}

// Each station's cut, after shrinkage, and its fill.
pub data WholeYards { packed: List<Volume>, placed: List<Volume> }

// How far the packed cut of the first `count` stations is above the exact one.
pub spec fn packed_error(
  stations: [Station],
  shrinkage: Shrinkage,
  packed: [Volume],
  count: Int,
) -> Int {
  require 0 <= count <= stations.size, count <= packed.size

  rounding_error(
    packed[..count].sum(),
    stations[..count].sum(station => station.cut.units),
    shrinkage,
  )
}

// The same for their fill.
pub spec fn placed_error(stations: [Station], placed: [Volume], count: Int) -> Int {
  require 0 <= count <= stations.size, count <= placed.size

  rounding_error(placed[..count].sum(), stations[..count].sum(station => station.fill.units), 0)
}

// Rounds a route's volumes. The fraction that's left at one station is carried to the next, so that
// rounding doesn't pile up. Balanced stations have a carry of their own, and are rounded once for
// both their volumes.
pub fn whole_yards(stations: [Station], shrinkage: Shrinkage) -> WholeYards {
  claim result.packed.size == stations.size and result.placed.size == stations.size

  // Rounding never leaves a balanced station over or short.
  claim every i, station in stations {
    if is_balanced(station, shrinkage) { result.packed[i] == result.placed[i] }
  }

  // The totals are within half a cubic yard of the exact ones.
  claim is_nearest(result.packed.sum(), stations.sum(station => station.cut.units), shrinkage)
  claim is_nearest(result.placed.sum(), stations.sum(station => station.fill.units), 0)

  // The totals up to any station are within a cubic yard and a half.
  claim every count in 0..=stations.size {
    -1_500_000 < packed_error(stations, shrinkage, result.packed, count) < 1_500_000
      and -1_500_000 < placed_error(stations, result.placed, count) < 1_500_000
  }

  // If no balanced station has a fraction, they're the nearest too. Only one result meets this.
  claim if (every station in stations {
    not is_balanced(station, shrinkage) or station.fill.units % 100 == 0
  }) {
    every count in 0..=stations.size {
      -500_000 < packed_error(stations, shrinkage, result.packed, count) <= 500_000
        and -500_000 < placed_error(stations, result.placed, count) <= 500_000
    }
  }

  // Rounding never shifts a whole cubic yard to or from a station.
  claim every i, station in stations {
    -1_000_000 < rounding_error(result.packed[i], station.cut.units, shrinkage) < 1_000_000
      and -1_000_000 < rounding_error(result.placed[i], station.fill.units, 0) < 1_000_000
  }

  // A carry that starts at half a cubic yard rounds a running total to the nearest. The balanced
  // stations' carry does, and `left_over` is what it will end with, once their fractions are added
  // and the whole cubic yards are taken out. The other two start from there, and not from another
  // half. So each total is rounded just once, as if one carry had passed all the balanced stations
  // and then all the others.
  fractions = stations.sum(station => balanced_fraction(station, shrinkage))
  prove (fractions == 0) == every station in stations { balanced_fraction(station, shrinkage) == 0 }
  left_over: Carry = (fractions + 50) % 100 * hundredth
  var balanced_carry: Carry = cubic_yard / 2
  var cut_carry: Carry = left_over, fill_carry: Carry = left_over
  var packed = List<Volume>(), placed = List<Volume>()
  for at, station in stations {
    invariant packed.size == at and placed.size == at
    invariant balanced_carry
      == (stations[..at].sum(done => balanced_fraction(done, shrinkage)) + 50) % 100 * hundredth
    invariant packed_error(stations, shrinkage, packed, at)
      == cubic_yard / 2 - balanced_carry + left_over - cut_carry
    invariant placed_error(stations, placed, at)
      == cubic_yard / 2 - balanced_carry + left_over - fill_carry
    invariant every count in 0..=at {
      -1_500_000 < packed_error(stations, shrinkage, packed, count) < 1_500_000
        and -1_500_000 < placed_error(stations, placed, count) < 1_500_000
    }

    invariant if fractions == 0 { balanced_carry == cubic_yard / 2 }
    invariant if fractions == 0 {
      every count in 0..=at {
        -500_000 < packed_error(stations, shrinkage, packed, count) <= 500_000
          and -500_000 < placed_error(stations, placed, count) <= 500_000
      }
    }

    if is_balanced(station, shrinkage) {
      yards = carry_on(edit balanced_carry, station.fill, 0)
      packed.push(yards)
      placed.push(yards)
    } else {
      packed.push(carry_on(edit cut_carry, station.cut, shrinkage))
      placed.push(carry_on(edit fill_carry, station.fill, 0))
    }
  }

  WholeYards { packed, placed }
}

// Returns all the cut as it lies in the ground, to the nearest cubic yard.
pub fn cut_in_ground(road: Route) -> Int {
  claim never panics
  claim is_nearest(result, road.stations.sum(station => station.cut.units), 0)

  proof route.stations_are_few(road)

  // The longest route's hundredths wouldn't fit in an Int.
  hundredths = road.stations.sum(station => i128(station.cut.units))
  Int((hundredths + 50) / 100)
}
