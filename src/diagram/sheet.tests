import ../model { Dollars, Fractions, Quotes, Spot, Spots, route_of, sites_of, with_fractions }
import ../prices { Prices }
import ../route { ExactVolume }
import ./samples {
  MoreSpots, NameSize, job_of, quarry_road, quarry_sites, sheet_of, sheet_with_sites, two_hauls,
}
import ./svg { Ruler, labeled_volumes, number, shapes_of, texts_of, whole, words_of }

test "but for a sketched profile, decimals are drawn as the whole cubic yards they come to" {
  heading = "station,cut,fill,ground\n"
  expect sheet_of("{heading}0,400.49,0.4,12\n100,0.01,250.4,9\n900,,199.69,8")
    == sheet_of("{heading}0,400,0,12\n100,1,251,9\n900,,199,8")
}

test "every volume on the sheet is a whole number" (
  spots: Spots,
  fractions: Fractions,
  quotes: Quotes,
) {
  road = with_fractions(route_of(spots), fractions)
  job = Estimate(road, each(0, 12.5), Prices { haul: 1, dump: 3, buy: 6 }, sites_of(quotes, road))
  words = words_of(draw(job)).replace("|Running surplus, in packed yd³", "")
  pieces = words.replace("|", " ").split_text(" yd³").list()
  expect pieces.size > 4
  for piece in pieces[..pieces.size - 1] {
    expect piece.words().last()?.parse_digits(10) is not none
  }
}

test "each haul has an arrow, a volume and an average distance" {
  svg = sheet_of(two_hauls)
  [ahead, back] = shapes_of(svg, "arrowhead") else panic("there are two hauls")
  expect ahead[0].x > ahead[1].x and back[0].x < back[1].x
  expect words_of(svg).contains(
    each("H1 →|500 yd³|avg 140 yd|", "← H2|90 yd³|avg 50 yd|", "Dump|400 yd³|", "Buy|510 yd³|")
  )
}

test "a barrier crosses both panels, and its name is escaped" {
  svg = sheet_of("station,cut,fill,impassable,name\n0,9,0,,\n50,0,0,yes,<B&O>\u{1}\n100,0,9,,")
  expect shapes_of(svg, "barrier").map(line => line[0].x) == [730.0, 730.0]
  expect words_of(svg).contains("&lt;B&amp;O&gt;\u{fffd}|impassable|")
}

test "a dump's label keeps off the haul beside it" {
  svg = sheet_of("station,cut,fill\n0,1001,0\n100,0,1000")
  [label] = shapes_of(svg, "backing") else panic("only the dump's label is outside the curve")
  expect label.all(corner => corner.y > shapes_of(svg, "balance")[0][0].y)
}

test "a label isn't put between the curve and a balance line" {
  // The second haul's first step is next to the dump, and just tall enough to hold its label.
  svg = sheet_of("station,cut,fill\n0,0,1000\n100,1180,0\n200,1000,0\n300,0,1170")
  [label] = shapes_of(svg, "backing") else panic("only the dump's label is outside the curve")
  [foot, top, ..] = shapes_of(svg, "haul ahead")[0] else panic("a haul has corners")
  expect not label.any(corner => corner.x > foot.x and top.y < corner.y < foot.y)
}

test "the heading has the soil balance and every cost" {
  rates = Prices { dig: 4, haul: 0.01, dump: 2, buy: 3 }
  expect words_of(draw(Estimate(route.parse(two_hauls), 12.5, rates))).starts_with(
    [
      "Earth hauling diagram",
      "866 yd³ dug + 522 yd³ bought = 1,100 yd³ placed + 288 yd³ dumped",
      "Soil shrinks by 12.5%, and hauling pays for up to 500 yd",
      "$6,841.00",
      "Digging $3,960.00 · Hauling $739.00",
      "Dumping $576.00 · Buying $1,566.00",
    ].join("|")
  )
}

// Checks that the words are in the legend, just after a shape that has this class.
fn expect_in_legend(svg: Str, class: Str, words: Str) {
  (_, at) = texts_of(svg, "muted").first_where(((text, _)) => text == words)
    else panic("the legend has those words")
  expect shapes_of(svg, class)
    .any(key => 0.0 < at.x - key[1].x < 10.0 and (at.y - key[1].y).abs() <= 10.0)
}

test "the legend names each color" {
  (class, words) = each(
    ("cut", "Cut"),
    ("fill", "Fill"),
    ("ahead", "Hauled ahead"),
    ("back", "Hauled back"),
    ("dump", "Dumped"),
    ("buy", "Bought"),
  )
  svg = sheet_of(two_hauls)
  expect_in_legend(svg, class, words)
}

test "a haul has the same name and color in the profile, on the curve and in the table" {
  svg = sheet_of("station,cut,fill\n0,900,0\n400,0,900\n500,0,100\n510,100,0\n900,0,0")
  (names, ruler) = (texts_of(svg, "label middle bold"), Ruler(svg))
  expect names.map(((name, _)) => name) == ["H1", "H1 →", "← H2"]
  expect names[..2].map(((_, at)) => ruler.station(at) / 10) == [19, 20]

  // The second haul is too small to hold its label, so a line leads to it.
  expect ruler.measure(svg, "leader").map(line => line[0].0) == [505]

  rows = texts_of(svg, "cell start")
  for (name, class) in [("H1", "ahead"), ("H2", "back")] {
    (_, at) = rows.first_where(((text, _)) => text == name) else panic("the table has that haul")
    expect shapes_of(svg, class).any(swatch => swatch[0].y < at.y < swatch[2].y)
  }
}

test "dumps at neighboring stations share a label" {
  expect words_of(sheet_of("station,cut,fill\n0,10,0\n100,25,0\n200,0,0")).contains("|Dump|35 yd³|")
}

test "a label for dumps on both sides of a river says where they are" {
  svg = sheet_of("station,cut,fill,impassable\n0,5000,,\n1000,10,,yes\n2000,3000,,")
  expect words_of(svg).contains("|Dump|8,010 yd³|at 0–2,000|")
}

test "a label has the volume at the stations that it names, or else where it points" (
  first: Spot,
  second: Spot,
  rest: MoreSpots,
  buy: Dollars,
) {
  job = job_of([first, second] + rest, buy)
  svg = draw(job)
  (ruler, leaders) = (Ruler(svg), shapes_of(svg, "leader"))
  for index, callout in svg.split_text("class='backing'").list()[1..] {
    words = words_of(callout).split('|').map(word => Text(word))
    if words[0] is not "Dump" | "Buy" { continue }

    ends: List<Int> = match words[2].strip_prefix("at ") {
      some(range) => range.split_text("–").map(end => whole(number(end)))
      none => [ruler.station(leaders[index][0])]
    }

    volumes = if words[0] == "Dump" { job.plan.dumped } else { job.plan.bought }
    var volume = 0
    for at, station in job.stations {
      if ends[0] <= station.position <= ends[ends.size - 1] { volume += volumes[at] }
    }

    expect words[1] == "{volume} yd³"
  }
}

test "a tall dump and a tall purchase have their labels" {
  words = words_of(sheet_of("station,cut,fill\n0,1000,0\n1000,0,1000"))
  expect words.contains("|Dump|1,000 yd³|") and words.contains("|Buy|1,000 yd³|")
}

test "on an uncrowded sheet, all that's hauled, dumped and bought has a label" (
  volumes: [(u16, u16); 3],
) {
  gap = each(100, 400, 1000)
  stations = List.filled_by(3, at => {
    route.Station {
      position: gap * at,
      cut: ExactVolume(volumes[at].0),
      fill: ExactVolume(volumes[at].1),
    }
  })

  job = Estimate(route.Route { stations }, 0, Prices { haul: 0.01, dump: 2, buy: 3 })
  svg = draw(job)
  expect svg.count(">avg ") == job.plan.hauls.size
  expect labeled_volumes(svg, "Dump").sum() == job.totals.dumped
  expect labeled_volumes(svg, "Buy").sum() == job.totals.bought
}

test "a used site has its name and volume, and an unused one has no label" {
  words = words_of(sheet_with_sites(quarry_road, quarry_sites).cut_text("y='{hauls_top}'").0)
  expect words.contains("|Gravel Lane|250 yd³|") and words.contains("|Old Quarry|400 yd³|")
  expect not words.contains("Dear")
}

test "the legend explains pits and tips, which point opposite ways, but only if there are sites" {
  (class, words, way) = each(("pit", "From a pit", -1.0), ("tip", "To a tip", 1.0))
  svg = sheet_with_sites(quarry_road, quarry_sites)
  expect_in_legend(svg, class, words)
  expect shapes_of(svg, class).all(mark => (mark[0].y - mark[1].y) * way > 0.0)
  expect svg.contains("polygon.{class} ") and not sheet_of(two_hauls).contains(class)
}

test "on an uncrowded sheet, a used site has its label" (volumes: [(u16, u16); 3], capacity: u16?) {
  (gap, at, kind) = (each(100, 1000), each(0..3), each(sites.Kind.all))
  stations = List.filled_by(3, i => {
    route.Station {
      position: gap * i,
      cut: ExactVolume(volumes[i].0),
      fill: ExactVolume(volumes[i].1),
    }
  })

  limit = capacity.map(most => route.Volume(most))
  site = sites.Site { name: "Old Quarry, north face", kind, at, price: 0.5, capacity: limit }
  job = Estimate(route.Route { stations }, 0, Prices { haul: 0.01, dump: 2, buy: 3 }, [site])
  expect labeled_volumes(draw(job), site.name).sum() == job.plan.volumes[0]
}

test "a site has its label at either end of the road, however long its name is" (size: NameSize) {
  (rows, kind) = each(("0,0,500\n100,0,300", "pit"), ("0,500,0\n100,300,0", "tip"))
  name = "a".repeat(size)
  svg = sheet_with_sites(rows, "{name},{kind},{each(0, 100)},0,")
  expect labeled_volumes(svg, name).size == 1
}
