// Soil takes less room when it's packed into a fill than it did in the ground. This allows for
// that, and rounds a route's volumes to whole cubic yards.
import ./route { ExactVolume, Volume }

// The percentage of its volume that soil loses.
pub type Shrinkage = Decimal(2) where 0 <= it < 100, "must be at least 0 and under 100"

// 100%, in a Shrinkage's units.
const whole = 10_000

// A cubic yard, in the units of an ExactVolume times a Shrinkage.
const cubic_yard = 100 * whole

// The claims below count in those units, so they're only about percentages and cubic yards while
// this holds.
claim 100 * Shrinkage(1).units == whole and ExactVolume(1).units == 100

// How far some whole cubic yards are above what `hundredths` of one exactly shrink to, in
// millionths of a cubic yard.
pub spec fn rounding_error(rounded: Int, hundredths: Int, shrinkage: Shrinkage) -> Int {
  rounded * 1_000_000 - hundredths * (10_000 - shrinkage.units)
}

// `rounded` is the nearest whole cubic yards to what `hundredths` shrink to, with a half going up.
pub spec fn is_nearest(rounded: Int, hundredths: Int, shrinkage: Shrinkage) -> Bool {
  -500_000 < rounding_error(rounded, hundredths, shrinkage) <= 500_000
}

// Returns the whole cubic yards that each station's volume comes to, after any shrinkage. The
// fraction that's left at one station is carried to the next, so that rounding doesn't pile up.
pub fn whole_yards(volumes: [ExactVolume], shrinkage: Shrinkage = 0) -> List<Volume> {
  claim result.size == volumes.size

  // Rounding never makes soil out of nothing: at most, it completes a cubic yard that was begun.
  claim every i in 0..volumes.size { 100 * result[i] < volumes[i].units + 100 }

  // The total is within half a cubic yard of the exact one.
  claim is_nearest(result.sum(), volumes.sum(volume => volume.units), shrinkage)

  // So is the total up to any station. Only one list meets this.
  claim every count in 0..=volumes.size {
    is_nearest(result[..count].sum(), volumes[..count].sum(volume => volume.units), shrinkage)
  }

  // Rounding never shifts a whole cubic yard to or from a station.
  claim every i in 0..volumes.size {
    -1_000_000 < rounding_error(result[i], volumes[i].units, shrinkage) < 1_000_000
  }

  kept = whole - shrinkage.units
  var rounded = List<Volume>(), carry = cubic_yard / 2
  for at, volume in volumes {
    invariant 0 <= carry < cubic_yard
    invariant rounded.sum() * cubic_yard + carry
      == volumes[..at].sum(done => done.units) * kept + cubic_yard / 2
    invariant every count in 0..=at {
      is_nearest(rounded[..count].sum(), volumes[..count].sum(done => done.units), shrinkage)
    }

    exact = volume.units * kept + carry
    rounded.push(exact / cubic_yard)
    carry = exact % cubic_yard
  }

  rounded
}
