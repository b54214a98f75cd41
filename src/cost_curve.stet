// The least cost of reaching each level. It's a convex curve of straight pieces, so it's enough to
// keep its bends (the "slope trick").
//
// A *level* is all the soil that has left the road so far, less all that has been brought to it. So
// a tip raises the level, and a pit lowers it.
part proofs/cost_curve

import sorted { SortedMap }
import ./route { Volume }
import ./sites { Kind }

// What one cubic yard costs, in any one unit of money.
pub type Fee = Int where 0 <= it <= 1 << 60
pub type Toll = Int where 1 <= it <= 1 << 60

// In cubic yards. This has room for any route's soil, and for its sites' capacities beyond that.
pub const max_level = 1 << 58
pub type Level = Int where -max_level <= it <= max_level

type Bend = sorted.Entry<Level, Int>

pub type Curve {
  bends: SortedMap<Level, Int>,  // How much the slope rises at each level.
  pub readonly fall: Int,  // Below all the bends, the slope is `-fall`.
  pub readonly climb: Int,  // Above them all, it's `climb`.
  pub readonly reach: ProofOnly<Int>,  // No bend is farther than this from 0.
  base: ProofOnly<Amount>,  // The choices only depend on the curve's shape, and not on this.
}
  claim @bends.is_valid()
  claim every bend in @bends.entries() { bend.value >= 0 and -@reach <= bend.key <= @reach }
  claim @fall >= 0 and @climb >= 0 and total_rise(@bends.entries()) == @fall + @climb
  claim @fall + @climb <= 1 << 62

pub spec fn Curve.cost(self, level: Int) -> Int {
  opaque

  @base.value + height(@bends.entries(), level) - @fall * level
}

// How far a volume at a pit or a tip raises the level. This is its own inverse.
pub spec fn signed(kind: Kind, volume: Int) -> Int {
  if kind is :tip { volume } else { -volume }
}

// All that takes the level beyond `start`, as far as the capacity allows.
pub spec fn volume_for(kind: Kind, capacity: Volume?, start: Level?, level: Int) -> Int {
  from = start else return 0
  wanted = max(signed(kind, level - from), 0)
  if capacity is some(most) { min(wanted, most) } else { wanted }
}

pub spec fn has_room(capacity: Volume?, volume: Int) -> Bool {
  volume >= 0 and if capacity is some(most) { volume <= most }
}

// Each level costs what it takes to get there with the volume for `start`. No other volume costs
// less, and any smaller one costs more.
pub spec fn is_allowed(
  before: Curve,
  after: Curve,
  kind: Kind,
  price: Int,
  capacity: Volume?,
  start: Level?,
) -> Bool {
  (every level: i128 {
    volume = volume_for(kind, capacity, start, level)
    after.cost(level) == before.cost(level - signed(kind, volume)) + price * volume
  })
    and every level: i128 {
      every from: i128 {
        volume = signed(kind, level - from)
        if has_room(capacity, volume) {
          after.cost(level) + margin(volume, volume_for(kind, capacity, start, level))
            <= before.cost(from) + price * volume
        }
      }
    }
}

// The cost of reaching each level from 0, by dumping or buying.
pub fn Curve.new(dump: Fee, buy: Fee) -> Curve {
  claim result.climb == dump and result.fall == buy and result.reach == 0
  claim every level: i128 {
    result.cost(level) == dump * max(level, 0) + buy * max(-level, 0)
  }

  var curve = Curve {
    bends: SortedMap.new(),
    fall: 0,
    climb: 0,
    reach: proof_only(0),
    base: proof_only(Amount { value: 0 }),
  }

  curve.add_bend(0, buy, dump)
  curve
}

// Charges for carrying the difference between the level and the running surplus. That adds a V,
// with its point where nothing is carried.
pub fn Curve.add_toll(edit self, surplus: Level, toll: Toll) {
  proved require @fall + @climb <= 1 << 61
  claim @reach == max(old @reach, max(surplus, -surplus))
  claim every level: i128 {
    @cost(level) == (old self).cost(level) + toll * max(surplus - level, level - surplus)
  }

  @add_bend(surplus, toll, toll)
}

// Lets the level be changed by a pit or a tip. Returns the level beyond which that saves money, or
// none if it never does.
//
// Where the curve is steeper than the price, it's flattened to the price. The steeper part starts
// again once the capacity has been used.
pub fn Curve.allow(edit self, kind: Kind, price: Fee, capacity: Volume?) -> Level? {
  proved require @reach + (capacity else 0) <= max_level
  claim @reach <= old @reach + (capacity else 0)
  claim @fall <= old @fall and @climb <= old @climb
  claim if capacity is none { steepness(self, kind) <= price }

  claim is_allowed(old self, self, kind, price, capacity, result)

  excess = (if kind is :tip { @climb } else { @fall }) - price
  if excess <= 0 {
    proof never_pays(self, kind, price)
    return none
  }

  (start, displaced) = @flatten(kind, excess, is_kept: capacity is not none)
  spec flat = self
  if capacity is some(gap) { @put_back(kind, displaced.bends, gap) }
  prove every level: i128 {
    volume = volume_for(kind, capacity, start, level)
    @cost(level) == (old self).cost(level - signed(kind, volume)) + price * volume
  } by {
    best_volume_is_priced(flat, displaced.all, kind, price, capacity, start, level)
  }

  prove every level: i128 {
    every from: i128 {
      volume = signed(kind, level - from)
      if has_room(capacity, volume) {
        @cost(level) + margin(volume, volume_for(kind, capacity, start, level))
          <= (old self).cost(from) + price * volume
      }
    }
  } by {
    no_volume_is_better(flat, displaced.all, kind, price, capacity, start, level, from)
  }

  start
}

pub spec fn steepness(curve: Curve, kind: Kind) -> Int {
  if kind is :tip { curve.climb } else { curve.fall }
}

// The least that a volume has to cost above the best one.
pub spec fn margin(volume: Int, best: Int) -> Int {
  if volume < best { 1 } else { 0 }
}

// Returns how much of a pit or a tip to use on the way to `level`. `start` is what `allow`
// returned.
pub fn best_volume(kind: Kind, capacity: Volume?, start: Level?, level: Level) -> Int {
  claim result == volume_for(kind, capacity, start, level)

  from = start else return 0
  wanted = max(if kind is :tip { level - from } else { from - level }, 0)
  if capacity is some(most) { min(wanted, most) } else { wanted }
}

// Makes the curve steeper by `fall` below the level, and by `climb` above it.
fn Curve.add_bend(edit self, level: Level, fall: Int, climb: Int) {
  proved require fall >= 0 and climb >= 0 and @fall + @climb + fall + climb <= 1 << 62
  claim @fall == old @fall + fall and @climb == old @climb + climb
  claim @reach == max(old @reach, max(level, -level))
  claim every x: i128 {
    @cost(x) == (old self).cost(x) + fall * max(level - x, 0) + climb * max(x - level, 0)
  }

  _ = @bends.put(level, (@bends.get(level) else 0) + fall + climb)
  @fall += fall
  @climb += climb
  @reach = proof_only(max(@reach, max(level, -level)))
  @base = proof_only(Amount { value: @base.value + fall * level })
}

// What was taken out of the curve. It's only stored if it will be put back.
data Displaced { bends: List<Bend>, all: ProofOnly<List<Bend>> }

// Takes `excess` out of the outermost bends, and returns the level of the last one that it touched.
fn Curve.flatten(edit self, kind: Kind, excess: Int, is_kept: Bool) -> (Level, Displaced) {
  proved require 0 < excess <= steepness(self, kind)
  claim steepness(self, kind) == steepness(old self, kind) - excess
  claim @fall + @climb == old @fall + old @climb - excess and @reach == old @reach
  claim none_beyond(@bends.entries(), kind, result.0) and starts_at(result.1.all, kind, result.0)
  claim total_rise(result.1.all) == excess
  claim every bend in result.1.all { -@reach <= bend.key <= @reach }
  claim if is_kept { result.1.bends == result.1.all }
  claim every x: i128 { (old self).cost(x) == @cost(x) + lift(result.1.all, kind, x) }

  var left = excess, displaced = Displaced { bends: [], all: proof_only([]) }
  spec var reached = signed(kind, max_level)
  loop {
    invariant 0 < left <= excess and total_rise(displaced.all) == excess - left
    invariant @fall + @climb == old @fall + old @climb - (excess - left) and @reach == old @reach
    invariant -max_level <= reached <= max_level and none_beyond(@bends.entries(), kind, reached)

    // What's been taken out makes up the difference.
    invariant every x: i128 {
      (old self).cost(x) == @cost(x) + lift(displaced.all, kind, x)
    }

    decreases @bends.entries().size

    bend = @remove_outermost(kind, left)
    if is_kept { displaced.bends.push(bend) }
    displaced.all = proof_only(displaced.all + [bend])
    if bend.value == left { return (bend.key, displaced) }
    left -= bend.value
    spec reached = bend.key
  }
}

// Takes up to `most` out of the highest bend for a tip, or the lowest for a pit, and returns that.
fn Curve.remove_outermost(edit self, kind: Kind, most: Int) -> Bend {
  proved require 0 < most <= steepness(self, kind)
  claim 0 <= result.value <= most and -@reach <= result.key <= @reach and @reach == old @reach
  claim steepness(self, kind) == steepness(old self, kind) - result.value
  claim @fall + @climb == old @fall + old @climb - result.value
  claim result.value == most or @bends.entries().size < (old self).bends.entries().size
  claim none_beyond(@bends.entries(), kind, result.key)
  claim every x: Int {
    if none_beyond((old self).bends.entries(), kind, x) { signed(kind, result.key - x) <= 0 }
  }

  claim every x: i128 {
    (old self).cost(x) == @cost(x) + result.value * max(signed(kind, x - result.key), 0)
  }

  outermost = if kind is :tip { @bends.pop_last() } else { @bends.pop_first() }
  bend = outermost else panic("a curve that's steep has a bend")
  spec others = @bends.entries()
  prove every x: i128 {
    height((old self).bends.entries(), x) == height(others, x) + bend.value * max(x - bend.key, 0)
  }

  taken = min(bend.value, most)
  if bend.value > taken { _ = @bends.put(bend.key, bend.value - taken) }

  if kind is :tip {
    @climb -= taken
  } else {
    @fall -= taken
    @base = proof_only(Amount { value: @base.value - taken * bend.key })
  }

  Bend { key: bend.key, value: taken }
}

// Adds the bends again, `gap` farther out.
fn Curve.put_back(edit self, kind: Kind, displaced: [Bend], gap: Volume) {
  proved require @reach + gap <= max_level and @fall + @climb + total_rise(displaced) <= 1 << 62
  proved require every bend in displaced { bend.value >= 0 and -@reach <= bend.key <= @reach }
  claim @reach <= old @reach + gap
  claim steepness(self, kind) == steepness(old self, kind) + total_rise(displaced)
  claim @fall + @climb == old @fall + old @climb + total_rise(displaced)
  claim every x: i128 {
    @cost(x) == (old self).cost(x) + lift(displaced, kind, x - signed(kind, gap))
  }

  for at, bend in displaced {
    invariant @fall + @climb == old @fall + old @climb + total_rise(displaced[..at])

    match kind {
      :tip => @add_bend(bend.key + gap, 0, bend.value)
      :pit => @add_bend(bend.key - gap, bend.value, 0)
    }
  }
}
