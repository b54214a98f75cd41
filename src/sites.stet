// Borrow pits and tips, and how they're read from CSV.
part proofs/sites

import csv
import unicode
import ./prices { HaulPrice, Price }
import ./route { Position, Route, Volume }
import ./spreadsheet

pub const max_sites = 100

// Yards of track between a site and the road.
pub type Offset = Int where 0 <= it <= 100_000

// A pit sells soil, and a tip takes it.
pub type Kind = pit | tip

pub data Site {
  name: Text,
  kind: Kind,
  at: Size,                  // The index of the station where its track meets the road.
  price: Price,              // For a packed cubic yard, at the site itself.
  capacity: Volume? = none,  // With none, it's unlimited.
  offset: Offset = 0,
}

// What a cubic yard costs where the track meets the road, in a price's units.
pub spec fn roadside_price(site: Site, haul: HaulPrice) -> Int {
  site.price.units + site.offset * haul.units
}

pub fn Site.fee(self, haul: HaulPrice) -> Int {
  claim result == roadside_price(self, haul)

  @price.units + @offset * haul.units
}

// In road order.
pub type Sites = List<Site>
  where it.size <= max_sites and every i in 1..it.size { it[i - 1].at <= it[i].at }

// There's a volume for each site, and no site gives or takes more than it can.
pub spec fn are_within_capacity(sites: [Site], volumes: [Int]) -> Bool {
  volumes.size == sites.size and every k in 0..sites.size {
    volumes[k] >= 0 and if sites[k].capacity is some(most) { volumes[k] <= most }
  }
}

// What the sites of one kind give or take at the stations from `first`, up to but not at `end`.
pub spec fn traded_between(sites: [Site], volumes: [Int], kind: Kind, first: Int, end: Int) -> Int {
  site = sites.last() else return 0
  is_counted = site.kind == kind and first <= site.at < end
  traded_between(sites[..sites.size - 1], volumes, kind, first, end)
    + if is_counted { volumes.get(sites.size - 1) else 0 } else { 0 }
}

// What all the sites of one kind give or take.
pub spec fn traded(sites: [Site], volumes: [Int], kind: Kind) -> Int {
  claim if (every volume in volumes { volume >= 0 }) { result >= 0 }

  site = sites.last() else return 0
  traded(sites[..sites.size - 1], volumes, kind)
    + if site.kind == kind { volumes.get(sites.size - 1) else 0 } else { 0 }
}

pub spec fn traded_at(sites: [Site], volumes: [Int], kind: Kind, at: Int) -> Int {
  traded_between(sites, volumes, kind, at, at + 1)
}

pub data Mistake { line: Int, problem: Problem }

pub type Problem =
  | not_text
  | bad_heading(spreadsheet.BadHeading)
  | too_many
  | blank_name
  | wrapped_name
  | repeated_name(name: Text, first_line: Int)
  | unknown_kind
  | no_such_station(Int)
  | impassable_station(Int)

pub Mistake is Shown {
  fn text(self) -> Text {
    "line {@line}: " + match @problem {
      :not_text => "this isn't UTF-8 text"
      :bad_heading(heading) => "{heading}"
      :too_many => "there can't be more than {max_sites} sites"
      :blank_name => "a site needs a name"
      :wrapped_name => "a site's name must be on one line"
      :repeated_name(name, first_line) => "\"{name}\" is already on line {first_line}"
      :unknown_kind => "kind must be pit or tip"
      :no_such_station(position) => "the route has no station {position}"
      :impassable_station(position) => "station {position} is impassable"
    }
  }
}

data Row {
  name: Text,
  kind: Text,
  station: Position,
  price: Price,
  capacity: Volume?,
  offset: Offset?,
}

Row is csv.Csv

const columns = spreadsheet.Columns {
  optional: ["capacity", "offset"],
  numbers: ["station", "price", "capacity", "offset"],
  always_needs_headings: true,
}

// A valid row, whose station hasn't been looked up.
data Listing { line: Int, name: Text, kind: Kind, row: Row }

fn text_of(input: [u8]) -> Str {
  if input.utf8() is some(text) { return text }

  index = input.split('\n').list().find_where(line => line.utf8() is none)
    else panic("no character runs over two lines")
  fail Mistake { line: index + 1, problem: :not_text }
}

fn name_problem(name: Str, earlier: [Listing]) -> Problem? {
  if name.is_blank() { return :blank_name }
  if name.chars.any(c => c is '\n'..='\r' | '\u{85}' | '\u{2028}' | '\u{2029}') {
    return :wrapped_name
  }

  earlier
    .first_where(other => other.name == name)
    .map(other => Problem.repeated_name(name, other.line))
}

fn read_listings(input: [u8]) -> List<Listing> {
  var listings = List<Listing>()
  spreadsheet.each_row(text_of(input), columns, (row: Row, line: Int) => {
    name = unicode.trim(row.name)
    if listings.size == max_sites { fail Mistake { line, problem: :too_many } }
    if name_problem(name, listings) is some(problem) { fail Mistake { line, problem } }
    kind = Kind.from_name(row.kind.lower_ascii()) else fail Mistake { line, problem: :unknown_kind }
    listings.push(Listing { line, name, kind, row })
  }) catch spreadsheet.BadHeading(heading) {
    fail Mistake { line: heading.line, problem: :bad_heading(heading) }
  }

  listings
}

fn Listing.locate(self, road: Route) -> Site {
  position = @row.station
  at = road.stations.partition_point(station => station.position < position)
  if road.stations.get(at)?.position != position {
    fail Mistake { line: @line, problem: :no_such_station(position) }
  }

  if road.stations[at].is_impassable {
    fail Mistake { line: @line, problem: :impassable_station(position) }
  }

  Site {
    name: @name,
    kind: @kind,
    at,
    price: @row.price,
    capacity: @row.capacity,
    offset: @row.offset else 0,
  }
}

// Sites that share a station stay in the file's order.
pub fn parse(input: [u8], road: Route) -> Sites {
  read_listings(input).map(listing => listing.locate(road)).sorted_by(site => site.at)
}
