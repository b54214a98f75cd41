// The heading, the legend and what spans the whole sheet. Each part has its own tests beside it.
import ../model { Fractions, Quotes, Spots, route_of, sites_of, with_fractions }
import ../prices { Prices }
import ../route
import ./samples { quarry_road, quarry_sites, sheet_of, sheet_with_sites, two_hauls }
import ./svg { Ruler, shapes_of, texts_of, words_of }

test "the heading has the soil balance and every cost" {
  rates = Prices { dig: 4, haul: 0.01, dump: 2, buy: 3 }
  expect words_of(draw(Estimate(route.parse(two_hauls), 12.5, rates))).starts_with(
    [
      "Earth hauling diagram",
      "866 yd³ dug + 522 yd³ bought = 1,100 yd³ placed + 288 yd³ dumped",
      "Soil shrinks by 12.5%, and hauling pays for up to 500 yd",
      "$6,841.00",
      "Digging $3,960.00 · Hauling $739.00",
      "Dumping $576.00 · Buying $1,566.00",
    ].join("|")
  )
}

// Checks that the words are in the legend, just after a shape that has this class.
fn expect_in_legend(svg: Str, class: Str, words: Str) {
  (_, at) = texts_of(svg, "muted").first_where(((text, _)) => text == words)
    else panic("the legend has those words")
  expect shapes_of(svg, class)
    .any(key => 0.0 < at.x - key[1].x < 10.0 and (at.y - key[1].y).abs() <= 10.0)
}

test "the legend names each color" {
  (class, words) = each(
    ("cut", "Cut"),
    ("fill", "Fill"),
    ("ahead", "Hauled ahead"),
    ("back", "Hauled back"),
    ("dump", "Dumped"),
    ("buy", "Bought"),
  )
  svg = sheet_of(two_hauls)
  expect_in_legend(svg, class, words)
}

test "the legend explains pits and tips, which point opposite ways, but only if there are sites" {
  (class, words, way) = each(("pit", "From a pit", -1.0), ("tip", "To a tip", 1.0))
  svg = sheet_with_sites(quarry_road, quarry_sites)
  expect_in_legend(svg, class, words)
  expect shapes_of(svg, class).all(mark => (mark[0].y - mark[1].y) * way > 0.0)
  expect svg.contains("polygon.{class} ") and not sheet_of(two_hauls).contains(class)
}

test "a haul has the same name and color in the profile, on the curve and in the table" {
  svg = sheet_of("station,cut,fill\n0,900,0\n400,0,900\n500,0,100\n510,100,0\n900,0,0")
  (names, ruler) = (texts_of(svg, "label middle bold"), Ruler(svg))
  expect names.map(((name, _)) => name) == ["H1", "H1 →", "← H2"]
  expect names[..2].map(((_, at)) => ruler.station(at) / 10) == [19, 20]

  // The second haul is too small to hold its label, so a line leads to it.
  expect ruler.measure(svg, "leader").map(line => line[0].0) == [505]

  rows = texts_of(svg, "cell start")
  for (name, class) in [("H1", "ahead"), ("H2", "back")] {
    (_, at) = rows.first_where(((text, _)) => text == name) else panic("the table has that haul")
    expect shapes_of(svg, class).any(swatch => swatch[0].y < at.y < swatch[2].y)
  }
}

test "a barrier crosses both panels, and its name is escaped" {
  svg = sheet_of("station,cut,fill,impassable,name\n0,9,0,,\n50,0,0,yes,<B&O>\u{1}\n100,0,9,,")
  expect shapes_of(svg, "barrier").map(line => line[0].x) == [730.0, 730.0]
  expect words_of(svg).contains("&lt;B&amp;O&gt;\u{fffd}|impassable|")
}

test "but for a sketched profile, decimals are drawn as the whole cubic yards they come to" {
  heading = "station,cut,fill,ground\n"
  expect sheet_of("{heading}0,400.49,0.4,12\n100,0.01,250.4,9\n900,,199.69,8")
    == sheet_of("{heading}0,400,0,12\n100,1,251,9\n900,,199,8")
}

test "every volume on the sheet is a whole number" (
  spots: Spots,
  fractions: Fractions,
  quotes: Quotes,
) {
  road = with_fractions(route_of(spots), fractions)
  job = Estimate(road, each(0, 12.5), Prices { haul: 1, dump: 3, buy: 6 }, sites_of(quotes, road))
  words = words_of(draw(job)).replace("|Running surplus, in packed yd³", "")
  pieces = words.replace("|", " ").split_text(" yd³").list()
  expect pieces.size > 4
  for piece in pieces[..pieces.size - 1] {
    expect piece.words().last()?.parse_digits(10) is not none
  }
}
