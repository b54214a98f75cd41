import ../model { Dollars, Quotes, Spot, yards }
import ../route
import ./axes { left, right }
import ./samples {
  MoreSpots, job_of, quarry_road, quarry_sites, sheet_of, sheet_with_sites, two_hauls,
}
import ./sheet { curve_bottom, curve_top }
import ./svg { Ruler, area_of, shapes_of, whole }

// The curve, the hauls, the dumps and the purchases.

test "the curve stays in its panel" (volumes: List<(route.Volume, route.Volume)>) {
  var rows = "station,cut,fill\n0,0,0\n"
  for at, (cut, fill) in volumes { rows.add("{100 * at + 100},{cut},{fill}\n") }
  svg = sheet_of(rows)
  expect not svg.contains("NaN")
  for point in shapes_of(svg, "curve")[0] {
    expect left < point.x < right and curve_top < point.y < curve_bottom
  }
}

test "read against its own axes, the curve is the running surplus" (
  first: Spot,
  second: Spot,
  rest: MoreSpots,
  buy: Dollars,
) {
  job = job_of([first, second] + rest, buy)
  svg = sheet.draw(job)
  var corners = List<(Int, Int)>(), surplus = 0
  for station in job.stations {
    corners.push((station.position, surplus))
    surplus += yards(station.cut) - yards(station.fill)
    corners.push((station.position, surplus))
  }

  expect Ruler(svg).measure(svg, "curve") == [corners]
}

test "hauls ahead are shaded above their balance lines, and hauls back below" {
  svg = sheet_of(two_hauls)
  [ahead] = shapes_of(svg, "haul ahead") else panic("one haul goes ahead")
  [back] = shapes_of(svg, "haul back") else panic("one haul goes back")
  lines = shapes_of(svg, "balance")
  expect lines.all(line => line[0].y == line[1].y)
  expect ahead.all(point => point.y <= lines[0][0].y and lines[0][0].x <= point.x <= lines[0][1].x)
  expect back.all(point => point.y >= lines[1][0].y and lines[1][0].x <= point.x <= lines[1][1].x)

  // The hauls cost $700 and $45.
  expect (area_of(back) / area_of(ahead) * 700.0).round() == 45.0
}

test "a dump rises at its station, and a purchase falls" {
  svg = sheet_of(two_hauls)
  (dump, purchase) = (shapes_of(svg, "dump")[0], shapes_of(svg, "buy")[0])
  lines = shapes_of(svg, "balance")
  expect dump[1].y < dump[0].y and dump[1] == lines[0][0]
  expect purchase[1].y > purchase[0].y and purchase[1] == lines[1][0]
}

test "read against its own axes, the sheet shows every haul, dump, purchase and barrier" (
  first: Spot,
  second: Spot,
  rest: MoreSpots,
  buy: Dollars,
) {
  job = job_of([first, second] + rest, buy)
  (svg, plan) = (sheet.draw(job), job.plan)
  ruler = Ruler(svg)
  expect ruler.measure(svg, "balance") == plan.hauls.map(haul => {
    [haul.first, haul.last].map(at => (Int(job.stations[at].position), plan.levels[haul.first]))
  })

  for direction in hauls.Direction.all {
    shown = plan.hauls.filter(haul => haul.direction == direction)
    loops = ruler.measure(svg, "haul {direction.name}")
    expect loops.map(corners => area_of(corners.map(((x, y)) => Point(F64(x), F64(y)))))
      == shown.map(haul => F64(Int(haul.work)))
    for at, corners in loops {
      expect corners.all(((_, y)) => direction.sign * (y - plan.levels[shown[at].first]) >= 0)
    }

    // The band under the profile has its tail where the haul starts, and its tip where it ends.
    bands = shapes_of(svg, "reach {direction.name}")
    expect bands.map(band => [ruler.station(band[0]), ruler.station(band[2])])
      == shown.map(haul => {
        (low, high) =
          (Int(job.stations[haul.first].position), Int(job.stations[haul.last].position))
        if direction is :ahead { [low, high] } else { [high, low] }
      })
  }

  var dumps = List<List<(Int, Int)>>(), purchases = List<List<(Int, Int)>>(), level = 0
  for at, station in job.stations {
    next = level + plan.dumped[at] - plan.bought[at]
    if next > level {
      dumps.push([(station.position, level), (station.position, next)])
    }

    if next < level {
      purchases.push([(station.position, level), (station.position, next)])
    }

    level = next
  }

  expect ruler.measure(svg, "dump") == dumps
  expect ruler.measure(svg, "buy") == purchases

  barriers = job.stations.filter(station => station.is_impassable).map(river => Int(river.position))
  expect shapes_of(svg, "barrier").map(line => ruler.station(line[0])) == barriers + barriers
}

// Pits and tips.

test "the curve counts a pit's soil as cut and a tip's as fill" {
  svg = sheet_with_sites(quarry_road, quarry_sites)
  expect Ruler(svg)
      .measure(svg, "curve")[0]
      .chunks(2)
      .map(step => step[1].1)
      .map(height => (height + 5) / 10 * 10)
    == [450, 700, 0, 900, 500, 0]
}

test "read against its own axes, each used site is on the curve, and each haul is a whole loop" (
  first: Spot,
  second: Spot,
  rest: MoreSpots,
  quotes: Quotes,
  buy: Dollars,
) {
  job = job_of([first, second] + rest, buy, quotes)
  (svg, plan) = (sheet.draw(job), job.plan)
  var corners = List<(Int, Int)>(), surplus = 0, marks = List<(Text, Int, Int)>()
  for at, station in job.stations {
    corners.push((station.position, surplus))
    surplus += yards(station.cut) - yards(station.fill)
    for index, site in plan.sites {
      if site.at == at {
        surplus += plan.volumes[index] * if site.kind is :pit { 1 } else { -1 }
      }
    }

    corners.push((station.position, surplus))
    for index, site in plan.sites {
      if site.at == at and plan.volumes[index] > 0 {
        marks.push((site.kind.name, station.position, surplus))
      }
    }
  }

  ruler = Ruler(svg)
  expect ruler.measure(svg, "curve") == [corners]
  for class in ["pit", "tip"] {
    centers = shapes_of(svg, class)
      .filter(mark => curve_top < mark[0].y < curve_bottom)
      .map(mark => (ruler.station(mark[0]), whole(ruler.up.at((mark[0].y + mark[1].y) / 2.0))))
    expect centers == marks.filter(mark => mark.0 == class).map(mark => (mark.1, mark.2))
  }

  // Each balance line is level, and meets the curve's steps at both its ends.
  for line in ruler.measure(svg, "balance") {
    expect line[0].1 == line[1].1
    for (position, level) in line {
      step = corners.filter(corner => corner.0 == position).map(corner => corner.1)
      expect min(step[0], step[1]) <= level <= max(step[0], step[1])
    }
  }
}
