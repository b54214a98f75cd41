// The labels around the curve, and how room is found. profile.tests has the stations' names.
import ../estimate { Estimate }
import ../model { Dollars, Spot }
import ../prices { Prices }
import ../route { ExactVolume }
import ../sites
import ./samples {
  MoreSpots, NameSize, job_of, quarry_road, quarry_sites, sheet_of, sheet_with_sites, two_hauls,
}
import ./sheet { hauls_top }
import ./svg { Ruler, labeled_volumes, number, shapes_of, whole, words_of }

// Finding room on a skyline.

type Across = Int where 200 <= it <= 400

test "labels overlap neither the curve nor each other" (first: Across, rest: List<Across>) {
  scale = axes.Scale { low: 0.0, high: 1.0, start: 400.0, end: 0.0 }
  var skyline =
    Skyline(Panel { across: scale, up: scale }, [Point(left, 200.0), Point(right, 200.0)])
  label = Label { class: "", lines: ["H1", "500 yd³"] }
  var placed = List<Point>()
  for x in [first] + rest {
    center =
      skyline.reserve_nearby(Note { label: copy label, target: Point(F64(x), 200.0) }) else continue
    expect (center.y - 200.0).abs() > label.height() / 2.0
    for other in placed {
      expect (other.x - center.x).abs() > label.width()
        or (other.y - center.y).abs() > label.height()
    }

    placed.push(center)
  }

  expect not placed.is_empty()
}

test "a label stays clear of both sides of a valley or a hill" (x: Across, y: Across) {
  scale = axes.Scale { low: 0.0, high: 1.0, start: 600.0, end: 0.0 }
  bend = Point(F64(x), F64(y))
  line = [Point(190.0, 300.0), bend, Point(410.0, 300.0)]
  var skyline = Skyline(Panel { across: scale, up: scale }, line)
  label = Label { class: "", lines: ["Mill Creek"] }
  center =
    skyline.reserve_nearby(Note { label, target: bend }) else panic("the panel is almost empty")
  for end in [line[0], line[2]] {
    for percent in 0..=100 {
      along = F64(percent) / 100.0
      expect (bend.x + along * (end.x - bend.x) - center.x).abs() > label.width() / 2.0
        or (bend.y + along * (end.y - bend.y) - center.y).abs() > label.height() / 2.0
    }
  }
}

type Anywhere = Int where 110 <= it <= 1350

test "a name fits in clear of all that's drawn, unless there's no room over or beside its place" (
  towers: List<Anywhere>,
  place: Anywhere,
  size: u8,
) {
  scale = axes.Scale { low: 0.0, high: 1.0, start: 250.0, end: 0.0 }
  var skyline =
    Skyline(Panel { across: scale, up: scale }, [Point(left, 200.0), Point(right, 200.0)])
  skyline.fill_below()
  for x in towers { skyline.avoid([Point(F64(x), 200.0), Point(F64(x), 20.0)]) }
  label = Label { class: "", lines: ["a".repeat(1 + Int(size))] }
  (target, half) = (Point(F64(place), 200.0), label.width() / 2.0)
  if skyline.reserve_overhead(Note { label, target }) is some(center) {
    expect left < center.x - half and center.x + half < right and 0.0 < center.y < 190.0
    expect (center.x - target.x).abs() <= half + 12.0
    expect towers.all(x => (F64(x) - center.x).abs() > half)
    return
  }

  for x in 0..sheet_width {
    if (F64(x) - target.x).abs() > half { continue }
    expect ([100, 1360] + towers.map(tower => Int(tower))).any(
      wall => F64((wall - x).abs()) < half + 7.0
    )
  }
}

test "the highest priority chooses first, and only a note that has a second try gets one" {
  scale = axes.Scale { low: 0.0, high: 1.0, start: 250.0, end: 0.0 }
  var skyline =
    Skyline(Panel { across: scale, up: scale }, [Point(left, 200.0), Point(right, 200.0)])
  short = Note { label: Label { class: "", lines: ["H1"] }, target: Point(700.0, 200.0) }
  urgent = Note { ..short, label: Label { class: "", lines: ["H2"] }, priority: 1 }
  has_second_try = each(false, true)
  long = Note {
    label: Label { class: "", lines: ["a".repeat(60)] },
    target: Point(left, 200.0),
    has_second_try,
  }

  placed = skyline.place([long, short, urgent])
  expect placed.nearby.map(callout => callout.words.xml().contains(">H2<")) == [true, false]
  expect placed.overhead.size == if has_second_try { 1 } else { 0 }
}

// Hauls, dumps and purchases.

test "each haul has an arrow, a volume and an average distance" {
  svg = sheet_of(two_hauls)
  [ahead, back] = shapes_of(svg, "arrowhead") else panic("there are two hauls")
  expect ahead[0].x > ahead[1].x and back[0].x < back[1].x
  expect words_of(svg).contains(
    each("H1 →|500 yd³|avg 140 yd|", "← H2|90 yd³|avg 50 yd|", "Dump|400 yd³|", "Buy|510 yd³|")
  )
}

test "a tall dump and a tall purchase have their labels" {
  words = words_of(sheet_of("station,cut,fill\n0,1000,0\n1000,0,1000"))
  expect words.contains("|Dump|1,000 yd³|") and words.contains("|Buy|1,000 yd³|")
}

test "on an uncrowded sheet, all that's hauled, dumped and bought has a label" (
  volumes: [(u16, u16); 3],
) {
  gap = each(100, 400, 1000)
  stations = List.filled_by(3, at => {
    route.Station {
      position: gap * at,
      cut: ExactVolume(volumes[at].0),
      fill: ExactVolume(volumes[at].1),
    }
  })

  job = Estimate(route.Route { stations }, 0, Prices { haul: 0.01, dump: 2, buy: 3 })
  svg = sheet.draw(job)
  expect svg.count(">avg ") == job.plan.hauls.size
  expect labeled_volumes(svg, "Dump").sum() == job.totals.dumped
  expect labeled_volumes(svg, "Buy").sum() == job.totals.bought
}

test "dumps at neighboring stations share a label" {
  expect words_of(sheet_of("station,cut,fill\n0,10,0\n100,25,0\n200,0,0")).contains("|Dump|35 yd³|")
}

test "a label for dumps on both sides of a river says where they are" {
  svg = sheet_of("station,cut,fill,impassable\n0,5000,,\n1000,10,,yes\n2000,3000,,")
  expect words_of(svg).contains("|Dump|8,010 yd³|at 0–2,000|")
}

test "a label has the volume at the stations that it names, or else where it points" (
  first: Spot,
  second: Spot,
  rest: MoreSpots,
  buy: Dollars,
) {
  job = job_of([first, second] + rest, buy)
  svg = sheet.draw(job)
  (ruler, leaders) = (Ruler(svg), shapes_of(svg, "leader"))
  for index, callout in svg.split_text("class='backing'").list()[1..] {
    words = words_of(callout).split('|').map(word => Text(word))
    if words[0] is not "Dump" | "Buy" { continue }

    ends: List<Int> = match words[2].strip_prefix("at ") {
      some(range) => range.split_text("–").map(end => whole(number(end)))
      none => [ruler.station(leaders[index][0])]
    }

    volumes = if words[0] == "Dump" { job.plan.dumped } else { job.plan.bought }
    var volume = 0
    for at, station in job.stations {
      if ends[0] <= station.position <= ends[ends.size - 1] { volume += volumes[at] }
    }

    expect words[1] == "{volume} yd³"
  }
}

test "a dump's label keeps off the haul beside it" {
  svg = sheet_of("station,cut,fill\n0,1001,0\n100,0,1000")
  [label] = shapes_of(svg, "backing") else panic("only the dump's label is outside the curve")
  expect label.all(corner => corner.y > shapes_of(svg, "balance")[0][0].y)
}

test "a label isn't put between the curve and a balance line" {
  // The second haul's first step is next to the dump, and just tall enough to hold its label.
  svg = sheet_of("station,cut,fill\n0,0,1000\n100,1180,0\n200,1000,0\n300,0,1170")
  [label] = shapes_of(svg, "backing") else panic("only the dump's label is outside the curve")
  [foot, top, ..] = shapes_of(svg, "haul ahead")[0] else panic("a haul has corners")
  expect not label.any(corner => corner.x > foot.x and top.y < corner.y < foot.y)
}

// Pits and tips.

test "a used site has its name and volume, and an unused one has no label" {
  words = words_of(sheet_with_sites(quarry_road, quarry_sites).cut_text("y='{hauls_top}'").0)
  expect words.contains("|Gravel Lane|250 yd³|") and words.contains("|Old Quarry|400 yd³|")
  expect not words.contains("Dear")
}

test "on an uncrowded sheet, a used site has its label" (volumes: [(u16, u16); 3], capacity: u16?) {
  (gap, at, kind) = (each(100, 1000), each(0..3), each(sites.Kind.all))
  stations = List.filled_by(3, i => {
    route.Station {
      position: gap * i,
      cut: ExactVolume(volumes[i].0),
      fill: ExactVolume(volumes[i].1),
    }
  })

  limit = capacity.map(most => route.Volume(most))
  site = sites.Site { name: "Old Quarry, north face", kind, at, price: 0.5, capacity: limit }
  job = Estimate(route.Route { stations }, 0, Prices { haul: 0.01, dump: 2, buy: 3 }, [site])
  expect labeled_volumes(sheet.draw(job), site.name).sum() == job.plan.volumes[0]
}

test "a site has its label at either end of the road, however long its name is" (size: NameSize) {
  (rows, kind) = each(("0,0,500\n100,0,300", "pit"), ("0,500,0\n100,300,0", "tip"))
  name = "a".repeat(size)
  svg = sheet_with_sites(rows, "{name},{kind},{each(0, 100)},0,")
  expect labeled_volumes(svg, name).size == 1
}
