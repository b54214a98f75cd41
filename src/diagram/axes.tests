import ../estimate { Estimate }
import ../prices { Prices }
import ../route { ExactVolume }
import ./sheet { curve_bottom, curve_top }
import ./svg { number, texts_of }

// The margin to the left of a panel has room for "-50,000,000,000".
const longest_tick = 15

test "a surplus of trillions fits beside its axis" {
  stations =
    List.filled_by(3000, at => Station { position: at, cut: ExactVolume(route.max_volume) })
  svg = sheet.draw(Estimate(route.Route { stations }, 0, Prices { haul: 0.01, dump: 2, buy: 3 }))
  for (words, _) in texts_of(svg, "muted end") { expect words.size <= longest_tick }
}

test "an axis of any size has numbers that fit, at the right heights" (leading: i8) {
  surplus = F64(leading) * F64(10.pow(each(0..=15)))
  panel = Panel([Station { position: 0 }], [0.0, surplus], curve_top, curve_bottom, 0.17)
  ticks = texts_of(panel.value_axis(10).xml(), "muted end")
  expect ticks.size >= 2
  for (words, at) in ticks {
    expect words.size <= longest_tick
    expect (panel.up.at(number(words)) - (at.y - 4.0)).abs() < 0.1
  }
}
