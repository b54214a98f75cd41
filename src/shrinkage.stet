// Soil takes less room when it's packed into a fill than it did in the ground.
import ./route { Station, Volume }

// The percentage of its volume that soil loses.
pub type Shrinkage = Decimal(2) where 0 <= it < 100, "must be at least 0 and under 100"

// 100%, in a Shrinkage's units.
const whole = 10_000

// Returns the whole cubic yards that each station's cut packs down to. The fraction that's left at
// one station is carried to the next, so that rounding doesn't pile up.
pub fn packed_cuts(stations: [Station], shrinkage: Shrinkage) -> List<Volume> {
  claim result.size == stations.size

  // Rounding never makes soil out of nothing.
  claim every i in 0..stations.size { result[i] <= stations[i].cut }

  // The total is within half a cubic yard of the exact one.
  claim -5_000
    <= result.sum() * 10_000 - stations.sum(station => station.cut) * (10_000 - shrinkage.units)
    <= 5_000

  kept = whole - shrinkage.units
  var packed = List<Volume>(), carry = whole / 2
  for at, station in stations {
    invariant 0 <= carry < whole
    invariant packed.sum() * whole + carry
      == stations[..at].sum(done => done.cut) * kept + whole / 2

    exact = station.cut * kept + carry
    packed.push(exact / whole)
    carry = exact % whole
  }

  packed
}
