// Soil takes less room when it's packed into a fill than it did in the ground.
import ./route { Station, Volume }

// The percentage of its volume that soil loses.
pub type Shrinkage = Decimal(2) where 0 <= it < 100, "must be at least 0 and under 100"

// 100%, in a Shrinkage's units.
const whole = 10_000

// The claims below count in those units, so they're only about percentages while this holds.
claim 100 * Shrinkage(1).units == whole

// How far some packed cubic yards are above what `cut` exactly packs down to, in ten-thousandths of
// a cubic yard.
pub spec fn rounding_error(packed: Int, cut: Int, shrinkage: Shrinkage) -> Int {
  packed * 10_000 - cut * (10_000 - shrinkage.units)
}

// Returns the whole cubic yards that each station's cut packs down to. The fraction that's left at
// one station is carried to the next, so that rounding doesn't pile up.
pub fn packed_cuts(stations: [Station], shrinkage: Shrinkage) -> List<Volume> {
  claim result.size == stations.size

  // Rounding never makes soil out of nothing.
  claim every i in 0..stations.size { result[i] <= stations[i].cut }

  // The total is within half a cubic yard of the exact one.
  claim -5_000
    <= rounding_error(result.sum(), stations.sum(station => station.cut), shrinkage)
    <= 5_000

  // So is the total up to any station, with a half rounded up. Only one list meets this.
  claim every count in 0..=stations.size {
    cut = stations[..count].sum(station => station.cut)
    -5_000 < rounding_error(result[..count].sum(), cut, shrinkage) <= 5_000
  }

  // Rounding never shifts a whole cubic yard to or from a station.
  claim every i in 0..stations.size {
    -10_000 < rounding_error(result[i], stations[i].cut, shrinkage) < 10_000
  }

  kept = whole - shrinkage.units
  var packed = List<Volume>(), carry = whole / 2
  for at, station in stations {
    invariant 0 <= carry < whole
    invariant packed.sum() * whole + carry
      == stations[..at].sum(done => done.cut) * kept + whole / 2
    invariant every count in 0..=at {
      cut = stations[..count].sum(done => done.cut)
      -5_000 < rounding_error(packed[..count].sum(), cut, shrinkage) <= 5_000
    }

    exact = station.cut * kept + carry
    packed.push(exact / whole)
    carry = exact % whole
  }

  packed
}
