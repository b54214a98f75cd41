// The least cost of reaching each level. It's a convex curve of straight pieces, so it's enough to
// keep its bends (the "slope trick").
//
// A *level* is all the soil that has left the road so far, less all that has been brought to it. So
// a tip raises the level, and a pit lowers it.
import sorted { SortedMap }
import ./route { Volume }
import ./sites { Kind }

// What one cubic yard costs, in any one unit of money.
pub type Fee = Int where 0 <= it <= 1 << 60
pub type Toll = Int where 1 <= it <= 1 << 60

// In cubic yards. This has room for any route's soil, and for its sites' capacities beyond that.
pub const max_level = 1 << 58
pub type Level = Int where -max_level <= it <= max_level

type Bend = sorted.Entry<Level, Int>

pub type Curve {
  bends: SortedMap<Level, Int>,  // How much the slope rises at each level.
  fall: Int,                     // Below all the bends, the slope is `-fall`.
  climb: Int,                    // Above them all, it's `climb`.
}

// The cost of reaching each level from 0, by dumping or buying.
pub fn Curve.new(dump: Fee, buy: Fee) -> Curve {
  var curve = Curve { bends: SortedMap.new(), fall: 0, climb: 0 }
  curve.add_bend(0, buy, dump)
  curve
}

// Charges for carrying the difference between the level and the running surplus. That adds a V,
// with its point where nothing is carried.
pub fn Curve.add_toll(edit self, surplus: Level, toll: Toll) { @add_bend(surplus, toll, toll) }

// Lets the level be changed by a pit or a tip. Returns the level beyond which that saves money, or
// none if it never does.
//
// Where the curve is steeper than the price, it's flattened to the price. The steeper part starts
// again once the capacity has been used.
pub fn Curve.allow(edit self, kind: Kind, price: Fee, capacity: Volume?) -> Level? {
  var excess = (if kind is :tip { @climb } else { @fall }) - price
  if excess <= 0 { return none }

  var displaced = List<Bend>()
  loop {
    bend = @remove_outermost(kind, excess)
    excess -= bend.value
    if capacity is not none { displaced.push(bend) }
    if excess > 0 { continue }

    if capacity is some(gap) { @put_back(kind, displaced, gap) }
    return bend.key
  }
}

// Returns how much of a pit or a tip to use on the way to `level`. `start` is what `allow`
// returned.
pub fn best_volume(kind: Kind, capacity: Volume?, start: Level?, level: Level) -> Int {
  from = start else return 0
  wanted = max(if kind is :tip { level - from } else { from - level }, 0)
  if capacity is some(most) { min(wanted, most) } else { wanted }
}

// Makes the curve steeper by `fall` below the level, and by `climb` above it.
fn Curve.add_bend(edit self, level: Level, fall: Int, climb: Int) {
  _ = @bends.put(level, (@bends.get(level) else 0) + fall + climb)
  @fall += fall
  @climb += climb
}

// Takes up to `most` out of the highest bend for a tip, or the lowest for a pit, and returns that.
fn Curve.remove_outermost(edit self, kind: Kind, most: Int) -> Bend {
  outermost = if kind is :tip { @bends.pop_last() } else { @bends.pop_first() }
  bend = outermost else panic("a curve that's steep has a bend")
  taken = min(bend.value, most)
  if bend.value > taken { _ = @bends.put(bend.key, bend.value - taken) }
  if kind is :tip { @climb -= taken } else { @fall -= taken }
  Bend { key: bend.key, value: taken }
}

fn Curve.put_back(edit self, kind: Kind, displaced: [Bend], gap: Volume) {
  for bend in displaced {
    match kind {
      :tip => @add_bend(bend.key + gap, 0, bend.value)
      :pit => @add_bend(bend.key - gap, bend.value, 0)
    }
  }
}
