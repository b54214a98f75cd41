import ../prices { Prices }
import ../route

// This has a dump, a haul ahead, a purchase and a haul back.
const two_hauls = "station,cut,fill\n0,900,0\n100,0,300\n200,0,200\n900,0,600\n950,90,0\n"

fn sheet_of(rows: Str) -> Text {
  draw(Estimate(route.parse(rows), 0, Prices { haul: 0.01, dump: 2, buy: 3 }))
}

// Returns the points of each shape that has this class.
fn shapes_of(svg: Str, class: Str) -> List<List<Point>> {
  svg.lines().filter_map(line => {
    points = try line.cut_text("class='{class}' points='").1
    points.cut('\'').0.words().map(pair => {
      numbers = pair.split(',').map(number => number.to_float() else panic("that's a coordinate"))
      Point(numbers[0], numbers[1])
    })
  })
}

fn area_of(points: [Point]) -> F64 {
  var twice = 0.0
  for at, point in points {
    next = points[(at + 1) % points.size]
    twice += point.x * next.y - next.x * point.y
  }

  twice.abs() / 2.0
}

test "hauls ahead are shaded above their balance lines, and hauls back below" {
  svg = sheet_of(two_hauls)
  [ahead] = shapes_of(svg, "haul ahead") else panic("one haul goes ahead")
  [back] = shapes_of(svg, "haul back") else panic("one haul goes back")
  lines = shapes_of(svg, "balance")
  expect lines.all(line => line[0].y == line[1].y)
  expect ahead.all(point => point.y <= lines[0][0].y and lines[0][0].x <= point.x <= lines[0][1].x)
  expect back.all(point => point.y >= lines[1][0].y and lines[1][0].x <= point.x <= lines[1][1].x)

  // The hauls cost $700 and $45.
  expect (area_of(back) / area_of(ahead) * 700.0).round() == 45.0
}

test "a dump rises at its station, and a purchase falls" {
  svg = sheet_of(two_hauls)
  (dump, purchase) = (shapes_of(svg, "dump")[0], shapes_of(svg, "buy")[0])
  lines = shapes_of(svg, "balance")
  expect dump[1].y < dump[0].y and dump[1] == lines[0][0]
  expect purchase[1].y > purchase[0].y and purchase[1] == lines[1][0]
}

test "the curve stays in its panel" (volumes: List<(route.Volume, route.Volume)>) {
  var rows = "station,cut,fill\n0,0,0\n"
  for at, (cut, fill) in volumes { rows.add("{100 * at + 100},{cut},{fill}\n") }
  svg = sheet_of(rows)
  expect not svg.contains("NaN")
  for point in shapes_of(svg, "curve")[0] {
    expect left < point.x < right and curve_top < point.y < curve_bottom
  }
}

// Returns all the sheet's words, with a bar after each piece of text.
fn words_of(svg: Str) -> Text {
  svg.lines()
    .filter_map(line => "{try (try line.strip_suffix("</text>")).cut_last('>').1}|")
    .join("")
}

test "each haul has an arrow, a volume and an average distance" {
  svg = sheet_of(two_hauls)
  [ahead, back] = shapes_of(svg, "arrowhead") else panic("there are two hauls")
  expect ahead[0].x > ahead[1].x and back[0].x < back[1].x
  expect words_of(svg).contains(
    each("H1 →|500 yd³|avg 140 yd|", "← H2|90 yd³|avg 50 yd|", "Dump|400 yd³|", "Buy|510 yd³|")
  )
}

test "the ground is drawn above the curve, at the same stations" {
  svg = sheet_of("station,cut,fill,ground,grade\n0,9,0,12,10\n50,0,0,,\n100,0,9,8,10")
  (ground, grade) = (shapes_of(svg, "ground")[0], shapes_of(svg, "grade")[0])
  expect ground[0].y < grade[0].y and grade[1].y < ground[1].y < curve_top
  expect ground.map(point => point.x) == shapes_of(svg, "balance")[0].map(point => point.x)
  expect not svg.contains("sketched")
}

test "with no heights, the ground is sketched with its cuts above the road" {
  svg = sheet_of(two_hauls)
  road = shapes_of(svg, "grade")[0][0].y
  expect shapes_of(svg, "ground")[0].map(point => point.y < road)
    == [true, false, false, false, true]
  expect svg.contains("sketched from the volumes")
}

test "a barrier crosses both panels, and its name is escaped" {
  svg = sheet_of("station,cut,fill,impassable,name\n0,9,0,,\n50,0,0,yes,<B&O>\u{1}\n100,0,9,,")
  expect shapes_of(svg, "barrier").map(line => line[0].x) == [730.0, 730.0]
  expect words_of(svg).contains("&lt;B&amp;O&gt;\u{fffd}|impassable|")
}

test "on a crowded sheet, every haul is still in the table" {
  var rows = "station,cut,fill\n"
  for i in 1..=300 { rows.add("{3 * i},{i},0\n{3 * i + 1},0,{i}\n") }
  words = words_of(sheet_of(rows))
  for i in 1..=300 {
    expect words.contains("|H{i}|ahead|{3 * i}|{3 * i + 1}|{i} yd³|1 yd|$")
  }
}

test "any heights, names and barriers can be drawn" (
  first: route.Station,
  rest: List<route.Station>,
) {
  var stations = ([first] + rest).sorted_by(station => station.position)
  stations.dedup_by(station => station.position)
  svg = draw(Estimate(route.Route { stations }, 10, Prices { haul: 0.01, dump: 2, buy: 3 }))
  for point in shapes_of(svg, "ground")[0] + shapes_of(svg, "grade")[0] {
    expect left < point.x < right and profile_top < point.y < profile_bottom
  }
}

test "a dump's label keeps off the haul beside it" {
  svg = sheet_of("station,cut,fill\n0,1001,0\n100,0,1000")
  [label] = shapes_of(svg, "backing") else panic("only the dump's label is outside the curve")
  expect label.all(corner => corner.y > shapes_of(svg, "balance")[0][0].y)
}

test "a label isn't put between the curve and a balance line" {
  // The second haul's first step is next to the dump, and just tall enough to hold its label.
  svg = sheet_of("station,cut,fill\n0,0,1000\n100,1180,0\n200,1000,0\n300,0,1170")
  [label] = shapes_of(svg, "backing") else panic("only the dump's label is outside the curve")
  [foot, top, ..] = shapes_of(svg, "haul ahead")[0] else panic("a haul has corners")
  expect not label.any(corner => corner.x > foot.x and top.y < corner.y < foot.y)
}
