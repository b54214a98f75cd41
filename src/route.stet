// The surveyed route, and how it's read from CSV.
import csv
import format
import ./figures { Hundredths }
import ./spreadsheet

// These ranges are far beyond any road's, and keep every total exact.
pub const max_position = 100_000_000
pub const max_volume = 1_000_000_000

// Yards along the road.
pub type Position = Int where 0 <= it <= max_position

// Whole cubic yards at one station.
pub type Volume = Int where 0 <= it <= max_volume

// Cubic yards at one station, as the route gives them.
pub type ExactVolume = Hundredths where 0 <= it <= max_volume

// A height in any unit, which is only drawn.
pub type Elevation = F64 where -1e9 <= it <= 1e9, "must be within a billion of 0"

pub data Station {
  position: Position,
  cut: ExactVolume = 0,   // As it lies in the ground.
  fill: ExactVolume = 0,  // Packed.
  ground: Elevation? = none,
  grade: Elevation? = none,  // The height of the finished road.
  is_impassable: Bool = false,
  name: Text = "",
}

pub data Route { stations: List<Station> }
  where stations.size > 0,
    every i in 1..stations.size { stations[i - 1].position < stations[i].position }

// No two stations are at the same yard, which limits how much soil a route can have.
pub proof fn stations_are_few(road: Route) {
  claim road.stations.size <= max_position + 1

  prove every i in 0..road.stations.size { road.stations[i].position >= i }
}

pub type Problem = not_text | no_stations | out_of_order(line: Int, position: Int, previous: Int)

pub Problem is Shown {
  fn text(self) -> Text {
    match self {
      :not_text => "the route isn't UTF-8 text"
      :no_stations => "the route has no stations"
      :out_of_order(line, position, previous) =>
        "line {line}: stations must increase, but {position} follows {previous}"
    }
  }
}

// A cut or a fill. It has its own reader, since there's one message for how it's written and
// another for its range.
data VolumeCell { volume: ExactVolume }

const volume_range = "must be 0 to {max_volume}"

VolumeCell is csv.Csv {
  fn put_to(self, edit out: csv.Out, _: format.Levels) { out.put_text("{@volume}") }

  fn get_from<I: format.Reader of csv.In>(edit input: I, _: format.Levels) -> VolumeCell? {
    figure = figures.read(try input.text_to_read())
    number = try input.read_or_unfit(figure, "must be a number with up to two decimal places")
    VolumeCell { volume: try input.read_or_unfit(ExactVolume.of(number), volume_range) }
  }
}

data Row {
  station: Position,
  cut: VolumeCell?,
  fill: VolumeCell?,
  ground: Elevation?,
  grade: Elevation?,
  impassable: Bool?,
  name: Text?,
}

Row is csv.Csv

const columns = spreadsheet.Columns {
  optional: ["ground", "grade", "impassable", "name"],
  numbers: ["station", "cut", "fill", "ground", "grade"],
}

// A blank cell means no soil, no barrier or no name.
fn Row.to_station(self) -> Station {
  Station {
    position: @station,
    cut: @cut?.volume else 0,
    fill: @fill?.volume else 0,
    ground: @ground,
    grade: @grade,
    is_impassable: @impassable else false,
    name: @name else "",
  }
}

pub fn parse(input: [u8]) -> Route {
  text = input.utf8() else fail Problem.not_text
  var stations = List<Station>()
  spreadsheet.each_row(text, columns, (row: Row, line: Int) => {
    station = row.to_station()
    if stations.last() is some(previous) and previous.position >= station.position {
      fail Problem.out_of_order(line, station.position, previous.position)
    }

    stations.push(station)
  })

  if stations.is_empty() { fail Problem.no_stations }
  Route { stations }
}
