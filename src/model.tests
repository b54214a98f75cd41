// Small routes to generate, and slow ways to round and price them that share no code with the
// planner.
import ./prices { Prices }
import ./route { ExactVolume, Route, Station }
import ./sites { Kind, Site, Sites }

pub type Gap = Int where 1 <= it <= 4
pub type Little = Int where 0 <= it <= 3
pub type Dollars = Int where 0 <= it <= 9
pub data Spot { gap: Gap, cut: Little, fill: Little, dice: Dollars }
pub type Spots = List<Spot> where 1 <= it.size <= 6

pub fn route_of(spots: [Spot]) -> Route {
  var stations = List<Station>(), position = 0
  for spot in spots {
    position += spot.gap
    stations.push(Station {
      position,
      cut: ExactVolume(spot.cut),
      fill: ExactVolume(spot.fill),
      is_impassable: spot.dice == 7,
    })
  }

  Route { stations }
}

pub fn csv_of(stations: [Station]) -> Text {
  var rows = "impassable,fill,station,cut\n"
  for station in stations {
    mark = if station.is_impassable { "yes" } else { "" }
    rows.add("{mark},{station.fill},{station.position},{station.cut}\n")
  }

  rows
}

pub type Fraction = Int where 0 <= it <= 99

// Hundredths to add to the cut and the fill of each of a route's spots.
pub type Fractions = [(Fraction, Fraction); 6]

pub fn with_fractions(road: Route, fractions: Fractions) -> Route {
  var stations = copy road.stations
  for at, edit station in stations {
    station.cut += ExactVolume.units(fractions[at].0)
    station.fill += ExactVolume.units(fractions[at].1)
  }

  Route { stations }
}

// For a volume that's known to be whole.
pub fn yards(volume: ExactVolume) -> Int {
  if volume.units % 100 != 0 { panic("that's a whole volume") }
  volume.units / 100
}

// The total of the cuts, less `percent`, to the nearest cubic yard.
pub fn total_cut(stations: [Station], percent: Int) -> Int {
  (stations.sum(station => station.cut.units) * (100 - percent) + 5_000) / 10_000
}

fn total_fill(stations: [Station]) -> Int {
  (stations.sum(station => station.fill.units) + 50) / 100
}

// Shrinks the cuts, and rounds the exact running totals of packed cut and of fill, as NOTES.md
// says: first over the balanced stations, and then on over the others.
pub fn rounded(stations: [Station], percent: Int) -> List<Station> {
  order = List
    .filled_by(stations.size, at => at)
    .sorted_by(at => stations[at].cut.units * (100 - percent) != stations[at].fill.units * 100)
  var packed = copy stations, done = List<Station>()
  for at in order {
    (cut, fill) = (total_cut(done, percent), total_fill(done))
    done.push(stations[at])
    packed[at].cut = ExactVolume(total_cut(done, percent) - cut)
    packed[at].fill = ExactVolume(total_fill(done) - fill)
  }

  packed
}

// A site that's often free, and often shares its station.
pub data Quote { kind: Kind, place: u8, price: Little, capacity: Little?, offset: Little }
pub type Quotes = List<Quote> where it.size <= 4

// A quote for an impassable station is left out.
pub fn sites_of(quotes: [Quote], road: Route) -> Sites {
  var listed = List<Site>()
  for index, quote in quotes {
    at = Int(quote.place) % road.stations.size
    if road.stations[at].is_impassable { continue }
    listed.push(Site {
      name: "S{index}",
      kind: quote.kind,
      at,
      price: prices.Price(quote.price),
      capacity: quote.capacity.map(most => route.Volume(most)),
      offset: quote.offset / 2,
    })
  }

  listed.sorted_by(site => site.at)
}

// Returns none if a barrier is in the way.
fn trip_cost(stations: [Station], rates: Prices, from: Size, to: Size) -> Int? {
  way = stations[min(from, to)..max(from, to) + 1]
  if to != from and way.any(passed => passed.is_impassable) { return none }
  (stations[to].position - stations[from].position).abs() * rates.haul.units
}

// Tries every fate for each cubic yard that's dug: the dump, or any fill or tip that it can reach.
// Then it tries every source for each one that's still needed: a purchase, or any pit in reach.
pub fn least_cost(
  stations: [Station],
  rates: Prices,
  edit known: Map<List<Int>, Int>,
  quoted: [Site] = [],
) -> Int {
  at = stations.find_where(station => station.cut > 0)
    else stations.find_where(station => station.fill > 0)
    else return 0
  key = stations.map(station => 10 * yards(station.cut) + yards(station.fill))
    + quoted.map(site => Int(site.capacity else 0))
  if known.get(key) is some(cost) { return cost }

  is_cut = stations[at].cut > 0
  var rest = copy stations
  if is_cut { rest[at].cut -= 1 } else { rest[at].fill -= 1 }
  flat_price = if is_cut { rates.dump } else { rates.buy }
  var best = flat_price.units + least_cost(rest, rates, edit known, quoted)
  for to, station in stations {
    if not is_cut or station.fill == 0 { continue }
    trip = trip_cost(stations, rates, at, to) else continue
    rest[to].fill -= 1
    best = min(best, trip + least_cost(rest, rates, edit known, quoted))
    rest[to].fill += 1
  }

  for index, site in quoted {
    if (site.kind is :tip) != is_cut or site.capacity == 0 { continue }
    trip = trip_cost(stations, rates, at, site.at) else continue
    var left = copy quoted
    left[index].capacity = site.capacity.map(room => route.Volume(room - 1))
    charge = site.price.units + site.offset * rates.haul.units
    best = min(best, trip + charge + least_cost(rest, rates, edit known, left))
  }

  known[key] = best
  best
}
