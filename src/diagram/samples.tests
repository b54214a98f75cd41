// The routes and jobs that the other tests in this folder draw.
import ../estimate { Estimate }
import ../model { Dollars, Quote, Spot, route_of, sites_of }
import ../prices { Prices }
import ../route
import ../sites
import ./sheet

// This has a dump, a haul ahead, a purchase and a haul back.
pub const two_hauls = "station,cut,fill\n0,900,0\n100,0,300\n200,0,200\n900,0,600\n950,90,0\n"

pub fn sheet_of(rows: Str) -> Text {
  sheet.draw(Estimate(route.parse(rows), 0, Prices { haul: 0.01, dump: 2, buy: 3 }))
}

pub const quarry_road = "0,500,0\n100,0,0\n200,0,700\n3000,1000,0\n3100,0,0\n3200,0,500"

pub const quarry_sites =
  "Old Quarry,tip,3100,0.3335,\nGravel Lane,pit,100,2.0015,1200\nDear,pit,0,9,"

pub fn sheet_with_sites(rows: Str, quotes: Str) -> Text {
  road = route.parse("station,cut,fill\n{rows}")
  quoted = sites.parse("name,kind,station,price,capacity\n{quotes}", road)
  sheet.draw(Estimate(road, 10, Prices { haul: 0.01, dump: 4, buy: 8 }, quoted))
}

// With so few, a yard and a cubic yard are each more than a pixel.
pub type MoreSpots = List<Spot> where it.size <= 30

pub fn job_of(spots: [Spot], buy: Dollars, quotes: [Quote] = []) -> Estimate {
  road = route_of(spots)
  Estimate(road, 0, Prices { haul: 1, dump: 3, buy: prices.Price(buy) }, sites_of(quotes, road))
}

// A panel is wide enough for 189 characters.
pub type NameSize = Int where 1 <= it <= 189
