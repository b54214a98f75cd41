test "a site is only used where it saves money" {
  var curve = Curve(2, 8)
  expect curve.allow(:tip, 2, none) is none
  expect curve.allow(:pit, 5, 100) == 0
  expect curve.allow(:pit, 6, none) == -100
  expect curve.allow(:pit, 7, 50) is none
  expect [30, -30, -130].map(level => best_volume(:pit, 100, 0, level)) == [0, 30, 100]
}

type Small = Int where 0 <= it <= 4
type Step = toll(below: Small, above: Small, extra: Small) | site(Kind, price: Small, Small?)
type Steps = List<Step> where it.size <= 8

// No step's effect gets as far as this.
const edge = 40

// What each level from `-edge` to `edge` costs, above the cheapest.
fn Curve.heights(self) -> List<Int> {
  above_cheapest(List.filled_by(2 * edge + 1, at => {
    var cost = -@fall * (at - edge)
    for bend in @bends.iter() { cost += bend.value * max(at - edge - bend.key, 0) }
    cost
  }))
}

fn above_cheapest(costs: [Int]) -> List<Int> {
  least = costs.min() else panic("there are levels")
  costs.map(cost => cost - least)
}

test "the curve is the same as a table that tries every volume" (
  steps: Steps,
  dump: Small,
  buy: Small,
) {
  var curve = Curve(dump, buy)
  var costs = List.filled_by(2 * edge + 1, at => max((at - edge) * dump, (edge - at) * buy))
  for step in steps {
    match step {
      :toll(below, above, extra) => {
        curve.add_toll(above - below, 1 + extra)
        for at, edit cost in costs { cost += (1 + extra) * (at - edge - (above - below)).abs() }
      }
      :site(kind, price, limit) => {
        capacity = limit.map(most => Volume(most))
        start = curve.allow(kind, price, capacity)
        sign = if kind is :tip { 1 } else { -1 }
        costs = List.filled_by(costs.size, at => {
          ways = List
            .filled_by(1 + (limit else (2 * edge)), volume => volume)
            .filter_map(volume => (try costs.get(at - sign * volume)) + price * volume)
          best = ways.find_min_by(cost => cost) else panic("a site can be left unused")
          expect best_volume(kind, capacity, start, at - edge) == best
          ways[best]
        })
      }
    }

    expect curve.heights() == above_cheapest(costs)
  }
}
