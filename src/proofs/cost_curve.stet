// Why flattening a curve and moving its steep end gives the cost with a pit or a tip.
part of cost_curve

spec data Amount { value: Int }

spec fn total_rise(bends: [Bend]) -> Int { bends.sum(bend => bend.value) }

// How high these bends take a line that starts out flat.
spec fn height(bends: [Bend], level: Int) -> Int {
  bends.sum(bend => bend.value * max(level - bend.key, 0))
}

// The same, going up from below for a tip, or down from above for a pit.
spec fn lift(bends: [Bend], kind: Kind, level: Int) -> Int {
  bends.sum(bend => bend.value * max(signed(kind, level - bend.key), 0))
}

spec fn none_beyond(bends: [Bend], kind: Kind, level: Int) -> Bool {
  every bend in bends { signed(kind, bend.key - level) <= 0 }
}

// The last of the bends is a real one at `start`, and none comes before that level.
spec fn starts_at(bends: [Bend], kind: Kind, start: Int) -> Bool {
  bends.size > 0
    and bends[bends.size - 1].key == start
    and bends[bends.size - 1].value > 0
    and every bend in bends { bend.value >= 0 and signed(kind, bend.key - start) >= 0 }
}

proof fn slope_is_limited(bends: [Bend], from: Int, to: Int) {
  require from <= to, every bend in bends { bend.value >= 0 }
  claim 0 <= height(bends, to) - height(bends, from) <= total_rise(bends) * (to - from)

  if bends.size > 0 { slope_is_limited(bends[..bends.size - 1], from, to) }
}

proof fn straight_beyond(bends: [Bend], kind: Kind, from: Int, to: Int) {
  require none_beyond(bends, kind, from), signed(kind, to - from) >= 0
  claim height(bends, to) - height(bends, from)
    == if kind is :tip { total_rise(bends) * (to - from) } else { 0 }

  if bends.size > 0 { straight_beyond(bends[..bends.size - 1], kind, from, to) }
}

// Going out, the curve is never steeper than at its end, and past its bends it's just that steep.
proof fn steepest_at_end(curve: Curve, kind: Kind, from: Int, to: Int) {
  require signed(kind, to - from) >= 0
  claim curve.cost(to) <= curve.cost(from) + steepness(curve, kind) * signed(kind, to - from)
  claim if none_beyond(curve.bends.entries(), kind, from) {
    curve.cost(to) == curve.cost(from) + steepness(curve, kind) * signed(kind, to - from)
  }

  slope_is_limited(curve.bends.entries(), min(from, to), max(from, to))
  if none_beyond(curve.bends.entries(), kind, from) {
    straight_beyond(curve.bends.entries(), kind, from, to)
  }
}

proof fn never_pays(curve: Curve, kind: Kind, price: Int) {
  require steepness(curve, kind) <= price
  claim every level: i128 {
    every from: i128 {
      if signed(kind, level - from) >= 0 {
        curve.cost(level) <= curve.cost(from) + price * signed(kind, level - from)
      }
    }
  } by {
    steepest_at_end(curve, kind, from, level)
  }
}

// What the displaced bends add to the flattened curve, once they've been moved by the capacity.
spec fn moved_lift(displaced: [Bend], kind: Kind, capacity: Volume?, level: Int) -> Int {
  if capacity is some(gap) { lift(displaced, kind, level - signed(kind, gap)) } else { 0 }
}

spec fn is_flattened(flat: Curve, displaced: [Bend], kind: Kind, price: Int, start: Int) -> Bool {
  steepness(flat, kind) == price
    and none_beyond(flat.bends.entries(), kind, start)
    and starts_at(displaced, kind, start)
}

proof fn best_volume_is_priced(
  flat: Curve,
  displaced: [Bend],
  kind: Kind,
  price: Int,
  capacity: Volume?,
  start: Level,
  level: Int,
) {
  require is_flattened(flat, displaced, kind, price, start)

  spec volume = volume_for(kind, capacity, start, level)
  spec from = level - signed(kind, volume)
  claim flat.cost(level) == flat.cost(from) + price * volume
  claim moved_lift(displaced, kind, capacity, level) == lift(displaced, kind, from)

  if volume > 0 { steepest_at_end(flat, kind, from, level) }
}

proof fn no_volume_is_better(
  flat: Curve,
  displaced: [Bend],
  kind: Kind,
  price: Int,
  capacity: Volume?,
  start: Level,
  level: Int,
  from: Int,
) {
  spec volume = signed(kind, level - from)
  spec best = volume_for(kind, capacity, start, level)

  require is_flattened(flat, displaced, kind, price, start), has_room(capacity, volume)

  claim flat.cost(level) <= flat.cost(from) + price * volume
  claim moved_lift(displaced, kind, capacity, level) + margin(volume, best)
    <= lift(displaced, kind, from)

  steepest_at_end(flat, kind, from, level)
}
