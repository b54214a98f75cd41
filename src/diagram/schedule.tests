import ../model { Dollars, Quotes, Spot, route_of }
import ../prices { Prices }
import ../route
import ./samples { MoreSpots, job_of, quarry_road, quarry_sites, sheet_of, sheet_with_sites }
import ./sheet { curve_bottom, hauls_top }
import ./svg { listed_runs, number, shapes_of, texts_of, whole, words_of }

// The hauls.

test "on a crowded sheet, every haul is still in the table" {
  var rows = "station,cut,fill\n"
  for i in 1..=300 { rows.add("{3 * i},{i},0\n{3 * i + 1},0,{i}\n") }
  words = words_of(sheet_of(rows))
  for i in 1..=300 {
    expect words.contains("|H{i}|ahead|{3 * i}|{3 * i + 1}|{i} yd³|1 yd|$")
  }
}

// The sites.

test "the sites are listed between the hauls and the dumps, with the report's cells" {
  expect words_of(sheet_with_sites(quarry_road, quarry_sites)).ends_with(
    [
      "|$1,400.00",
      "Site|Kind|Station|Volume|Capacity|Cost",
      "Dear|pit|0|0 yd³|unlimited|$0.00",
      "Gravel Lane|pit|100|250 yd³|1,200 yd³|$500.38",
      "Old Quarry|tip|3,100|400 yd³|unlimited|$133.40",
      "Nothing else is dumped or bought.|",
    ].join("|")
  )
}

test "a site's name is escaped, and a long one is kept whole inside its column" {
  svg = sheet_with_sites("0,0,5", "<B&O>{" yard".repeat(30)},pit,0,1,")
  expect words_of(svg).contains("|&lt;B&amp;O&gt;{" yard".repeat(30)}|pit|0|5 yd³|")
  expect svg.count("textLength") == 1 and not svg.contains("<B&O>")
}

// The dumps and purchases.

const three_runs =
  "station,cut,fill\n0,300,0\n100,200,0\n200,0,0\n300,50,0\n1000,400,0\n1100,0,500\n1200,0,150"

test "the dumps and purchases are listed under the hauls, a run to a row" {
  expect words_of(sheet_of(three_runs)).ends_with(
    [
      "|H1|ahead|1,000|1,100|400 yd³|100 yd|$400.00",
      "From|To|Volume",
      "Dump|0|100|500 yd³",
      "Dump|300|300|50 yd³",
      "Buy|1,100|1,200|250 yd³|",
    ].join("|")
  )
}

test "a dump's or a purchase's row has its swatch, and its numbers are under their headings" {
  svg = sheet_of(three_runs)
  rows = texts_of(svg, "cell start").last_items(3).map(((_, at)) => at)
  swatches =
    (shapes_of(svg, "dump") + shapes_of(svg, "buy")).filter(line => line[0].y > curve_bottom)
  expect swatches.size == 3 and swatches[2] == shapes_of(svg, "buy").last()
  for at, swatch in swatches {
    expect 0.0 < rows[at].y - swatch[0].y < 10.0 and swatch[0].x < swatch[1].x < rows[at].x
  }

  headings = texts_of(svg, "bold end").last_items(3).map(((_, at)) => at.x)
  for cells in texts_of(svg, "cell end").last_items(9).chunks(3) {
    expect cells.map(((_, at)) => at.x) == headings
  }
}

test "with nothing dumped or bought, the sheet says so and has no headings for them" {
  (rows, above) = each(("0,5,5", "Nothing is hauled."), ("0,5,0\n100,0,5", "$5.00"))
  expect words_of(sheet_of("station,cut,fill\n{rows}"))
    .ends_with("|{above}|Nothing is dumped or bought.|")
}

test "on a crowded sheet, every dump and purchase is still in a table" {
  var rows = "station,cut,fill\n", listed = "|Nothing is hauled.|From|To|Volume|"
  for i in 0..30 {
    (position, volume) = (1000 * i, 601 + i)
    (action, cells) = if i % 2 == 0 { ("Dump", "{volume},0") } else { ("Buy", "0,{volume}") }
    rows.add("{position},{cells}\n")
    listed.add("{action}|{position.with_commas()}|{position.with_commas()}|{volume} yd³|")
  }

  expect words_of(sheet_of(rows)).ends_with(listed)
}

test "however crowded the sheet is, each station's dump or purchase is in just one row" (
  first: Spot,
  rest: MoreSpots,
  buy: Dollars,
) {
  // A distant last station squeezes all the others together.
  var stations = route_of([first] + rest).stations
  stations.push(route.Station { position: each(200, route.max_position) })
  rates = Prices { haul: 1, dump: 3, buy: prices.Price(buy) }
  job = Estimate(route.Route { stations }, each(0, 30), rates)
  svg = sheet.draw(job)
  rows = listed_runs(svg)
  heading = texts_of(svg, "note")[0].0
  for (action, volumes, done) in [
    ("Dump", job.plan.dumped, "dumped"),
    ("Buy", job.plan.bought, "bought"),
  ] {
    listed = rows.filter(row => row.action == action)
    expect heading.contains("+ {listed.sum(row => row.volume)} yd³ {done}")
    for at, station in stations {
      expect listed.count(row => row.from <= station.position <= row.to) == min(volumes[at], 1)
    }

    for row in listed {
      low = stations.find_where(station => station.position == row.from)
        else panic("that's a station")
      high =
        stations.find_where(station => station.position == row.to) else panic("that's a station")
      expect row.volume == volumes[low..high + 1].sum() and row.volume > 0
      expect (volumes.get(low - 1) else 0) == 0 and (volumes.get(high + 1) else 0) == 0
    }
  }

  for at in 1..rows.size { expect rows[at - 1].to < rows[at].from }
}

// The tables together.

test "the rows of sites, dumps and purchases add up to the heading" (
  first: Spot,
  rest: MoreSpots,
  quotes: Quotes,
  buy: Dollars,
) {
  job = job_of([first] + rest, buy, quotes)
  svg = sheet.draw(job)
  (words, numbers) = (texts_of(svg, "cell start"), texts_of(svg, "cell end"))
  expect words.count(((word, _)) => word is "pit" | "tip") == job.plan.sites.size
  for (kind, action, done) in [("pit", "Buy", "bought"), ("tip", "Dump", "dumped")] {
    var total = listed_runs(svg).filter(row => row.action == action).sum(row => row.volume)
    for (word, start) in words {
      if word != kind { continue }
      volume = numbers.filter(((_, at)) => at.y == start.y)[1].0
      total += whole(number(volume.trim_suffix(" yd³")))
    }

    expect texts_of(svg, "note")[0].0.contains("+ {total} yd³ {done}")
  }
}

test "the tables' rows keep clear of each other, and of the foot of the sheet" (
  first: Spot,
  rest: MoreSpots,
  quotes: Quotes,
  buy: Dollars,
) {
  job = job_of([first] + rest, buy, each([], quotes))
  svg = sheet.draw(job)
  var lines = ["note", "bold end", "cell start"]
    .flat_map(class => texts_of(svg, class).map(((_, at)) => whole(at.y)))
    .filter(y => y >= hauls_top)
    .sorted()
  lines.dedup()
  for at in 1..lines.size { expect lines[at] - lines[at - 1] >= 20 }
  site_lines = job.plan.sites.size + min(job.plan.sites.size, 1)
  expect lines.size == 2 + job.plan.hauls.size + site_lines + listed_runs(svg).size
  expect F64(lines[lines.size - 1] + 20) < shapes_of(svg, "paper")[0][2].y
}

test "the sheet is tall enough for its table" {
  var rows = "station,cut,fill\n"
  for i in 0..40 { rows.add("{3 * i},1,0\n{3 * i + 1},0,1\n") }
  svg = sheet_of(rows)
  foot = shapes_of(svg, "paper")[0][2].y
  expect svg.contains(`viewBox="0 0 1400 ` + "{foot}\"")
  expect texts_of(svg, "cell start").all(((_, at)) => at.y < foot)
}
