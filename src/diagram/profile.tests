import ../prices { Prices }
import ../route { ExactVolume }
import ./axes { left, right }
import ./samples { NameSize, sheet_of, two_hauls }
import ./sheet { curve_top, profile_bottom, profile_top }
import ./svg { shapes_of, words_of }

// The ground and the road.

test "the ground is drawn above the curve, at the same stations" {
  svg = sheet_of("station,cut,fill,ground,grade\n0,9,0,12,10\n50,0,0,,\n100,0,9,8,10")
  (ground, grade) = (shapes_of(svg, "ground")[0], shapes_of(svg, "grade")[0])
  expect ground[0].y < grade[0].y and grade[1].y < ground[1].y < curve_top
  expect ground.map(point => point.x) == shapes_of(svg, "balance")[0].map(point => point.x)
  expect not svg.contains("sketched")
}

test "a cut is shaded between the road and the ground above it, and a fill below it" {
  svg = sheet_of("station,cut,fill,ground,grade\n0,9,0,12,10\n100,0,9,8,10")
  expect shapes_of(svg, "cut")[0][0].y == profile_top
  expect shapes_of(svg, "fill")[0][0].y == profile_bottom
  expect shapes_of(svg, "").map(clip => clip[0].y) == [profile_bottom, profile_top]
  expect svg.contains("<g class='underground'><polygon class='cut'")
  expect svg.contains("<g class='sky'><polygon class='fill'")
}

test "with no heights, the ground is sketched with its cuts above the road" {
  svg = sheet_of(two_hauls)
  road = shapes_of(svg, "grade")[0][0].y
  expect shapes_of(svg, "ground")[0].map(point => point.y < road)
    == [true, false, false, false, true]
  expect svg.contains("sketched from the volumes")
}

test "one height isn't enough for a profile" {
  expect sheet_of("station,cut,fill,ground\n0,9,0,12\n100,0,9,").contains("sketched")
}

test "any heights, names and barriers can be drawn" (
  first: route.Station,
  rest: List<route.Station>,
) {
  var stations = ([first] + rest).sorted_by(station => station.position)
  stations.dedup_by(station => station.position)
  svg = sheet.draw(Estimate(route.Route { stations }, 10, Prices { haul: 0.01, dump: 2, buy: 3 }))
  for point in shapes_of(svg, "ground")[0] + shapes_of(svg, "grade")[0] {
    expect left < point.x < right and profile_top < point.y < profile_bottom
  }
}

// The names of stations.

test "a river at the bottom of a valley has its name" {
  rows = "station,cut,fill,ground,impassable,name\n0,,,120,,\n500,,,90,yes,Mill Creek\n1000,,,118,,"
  expect words_of(sheet_of(rows)).contains("|Mill Creek|impassable|")
}

data Survey { cut: u8, fill: u8, ground: u8?, grade: u8? }

test "a profile's only name is shown, whatever the shape of the ground" (surveys: [Survey; 5]) {
  var stations = List.filled_by(5, at => route.Station {
    position: 100 * at,
    cut: ExactVolume(surveys[at].cut),
    fill: ExactVolume(surveys[at].fill),
    ground: surveys[at].ground.map(height => route.Elevation(F64(height))),
    grade: surveys[at].grade.map(height => route.Elevation(F64(height))),
  })

  river = each(0..5)
  stations[river].name = "Mill Creek"
  stations[river].is_impassable = true
  svg = sheet.draw(Estimate(route.Route { stations }, 0, Prices { haul: 0.01, dump: 2, buy: 3 }))
  expect words_of(svg).contains("|Mill Creek|impassable|")
  expect shapes_of(svg, "leader")[0][0].x == shapes_of(svg, "barrier")[0][0].x
}

// Checks that the name is inside the profile, with a line from its station's `x` to its edge.
fn expect_in_profile(svg: Str, name: Str, x: F64) {
  expect svg.contains(">{name}</text>")
  before = svg.cut_text(">{name}</text>").0
  box = shapes_of(before, "backing").last() else panic("a name has a backing")
  line = shapes_of(before, "leader").last() else panic("a name has a line")
  expect box.all(corner => left < corner.x < right and profile_top < corner.y < profile_bottom)
  expect line[0].x == x and box[0].x <= line[1].x <= box[2].x and box[0].y <= line[1].y <= box[2].y
}

test "long names at both ends of the road are on the profile" {
  (first, last) =
    ("Junction with State Route 9 at Millbrook", "Junction with County Road 12 at Fairview")
  svg = sheet_of(
    [
      "station,cut,fill,ground,grade,name",
      "0,500,0,102,100,{first}",
      "100,0,300,99,100,\"Culvert\nwest\"",
      "200,0,200,99,100,{last}",
    ].join("\n")
  )
  for at, name in [first, "Culvert\nwest", last] {
    expect_in_profile(svg, name, shapes_of(svg, "ground")[0][at].x)
  }
}

data NamedSpot { gap: u8, ground: u8 }

test "any two names that a panel could hold are on the profile, whatever the ground is like" (
  spots: [NamedSpot; 4],
  sizes: (NameSize, NameSize),
) {
  var stations = List<route.Station>(), position = 0
  for spot in spots {
    position += 1 + Int(spot.gap)
    stations.push(route.Station { position, ground: route.Elevation(F64(spot.ground)) })
  }

  (first, second) = each((0, 3), (0, 1), (1, 2), (2, 3))
  stations[first].name = "a".repeat(sizes.0)
  stations[second].name = "b".repeat(sizes.1)
  svg = sheet.draw(Estimate(route.Route { stations }, 0, Prices { haul: 0.01, dump: 2, buy: 3 }))
  for at in [first, second] {
    expect_in_profile(svg, stations[at].name, shapes_of(svg, "ground")[0][at].x)
  }
}
