// The surveyed route, and how it's read from CSV.
import csv
import ./thousands

// These ranges are far beyond any road's, and keep every total exact.
pub const max_position = 100_000_000
pub const max_volume = 1_000_000_000

// Yards along the road.
pub type Position = Int where 0 <= it <= max_position

// Cubic yards at one station.
pub type Volume = Int where 0 <= it <= max_volume

// A height in any unit, which is only drawn.
pub type Elevation = F64 where -1e9 <= it <= 1e9, "must be within a billion of 0"

pub data Station {
  position: Position,
  cut: Volume = 0,   // As it lies in the ground.
  fill: Volume = 0,  // Packed.
  ground: Elevation? = none,
  grade: Elevation? = none,  // The height of the finished road.
  is_impassable: Bool = false,
  name: Text = "",
}

pub data Route { stations: List<Station> }
  where stations.size > 0,
    every i in 1..stations.size { stations[i - 1].position < stations[i].position }

// No two stations are at the same yard, which limits how much soil a route can have.
pub proof fn stations_are_few(road: Route) {
  claim road.stations.size <= max_position + 1

  prove every i in 0..road.stations.size { road.stations[i].position >= i }
}

pub type Problem =
  | not_text
  | no_stations
  | unknown_column(Text)
  | missing_heading(line: Int, column: Int)
  | stray_comma(line: Int, column: Text)
  | stray_quote(line: Int)
  | out_of_order(line: Int, position: Int, previous: Int)

pub Problem is Shown {
  fn text(self) -> Text {
    match self {
      :not_text => "the route isn't UTF-8 text"
      :no_stations => "the route has no stations"
      :unknown_column(name) =>
        "unknown column \"{name}\" (the columns are {csv.column_names<Row>().join(", ")})"
      :missing_heading(line, column) =>
        "line {line}: column {column} has no heading, but isn't blank"
      :stray_comma(line, column) =>
        "line {line}: a comma in {column} can only separate thousands, as in 12,500"
      :stray_quote(line) => "line {line}: a quotation mark isn't closed until a later row"
      :out_of_order(line, position, previous) =>
        "line {line}: stations must increase, but {position} follows {previous}"
    }
  }
}

data Row {
  station: Position,
  cut: Volume?,
  fill: Volume?,
  ground: Elevation?,
  grade: Elevation?,
  impassable: Bool?,
  name: Text?,
}

Row is csv.Csv

const number_columns = ["station", "cut", "fill", "ground", "grade"]

// A blank cell means no soil, no barrier or no name.
fn Row.to_station(self) -> Station {
  Station {
    position: @station,
    cut: @cut else 0,
    fill: @fill else 0,
    ground: @ground,
    grade: @grade,
    is_impassable: @impassable else false,
    name: @name else "",
  }
}

fn is_blank_row(line: Str) -> Bool {
  line.split(',').all(cell => {
    cell.count("\"") is 0 | 2 and cell.bytes.all(byte => byte == '"' or byte.is_space())
  })
}

// Empties each line that has only blank cells. The reader skips an empty line, but would take
// these for the headings, or for a row of the wrong length. Every line keeps its number.
fn clear_blank_lines(text: Str) -> Text {
  var cleared = "", is_in_quotes = false
  for line in text.trim_prefix("\u{feff}").split('\n') {
    if is_in_quotes or not is_blank_row(line) { cleared.add(line) }

    cleared.add("\n")
    if line.count("\"") % 2 == 1 { is_in_quotes = not is_in_quotes }
  }

  cleared
}

// Empties each blank heading. The reader lets empty ones repeat, but would refuse two that are both
// a space. Every row keeps its line number.
fn clear_blank_headings(take text: Text) -> Text {
  var reader = csv.reader(text, ','), changes = List<csv.Change>(), line_breaks = 0
  if not reader.next() { return text }
  for column, heading in reader.row {
    if heading.is_empty() or not heading.is_blank() { continue }
    changes.push(:set(reader.row_number, column, ""))
    line_breaks += heading.count("\n")
  }

  if changes.is_empty() { return text }
  "\n".repeat(line_breaks) + csv.with_changes(text, csv.Writer.for_programs(','), changes)
}

// Two stray quotes, such as ditto marks, join their rows into one, with all that's between them in
// a single cell. Unlike a name that's only wrapped, that cell has a whole row's commas.
fn hides_another_row(cells: [Text], named_columns: Size) -> Bool {
  cells.any(cell => cell.has('\n') and cell.count(",") >= named_columns - 1)
}

// Anything under a blank heading might be a barrier that lost its own.
fn check_empty_columns(reader: csv.Reader) {
  for column, name in reader.names {
    if name.is_empty() and not reader.row[column].is_blank() {
      fail Problem.missing_heading(reader.line, column + 1)
    }
  }
}

fn decode_row(reader: csv.Reader) -> Row {
  optional = ["ground", "grade", "impassable", "name"]
  options = csv.RecordOptions { allow_missing: optional, trim_cells: true }
  var grouped = List<Size>()
  for column, cell in reader.row {
    if cell.has(',') and number_columns.has(reader.names[column]) { grouped.push(column) }
  }

  if grouped.is_empty() { return reader.decode<Row>(options) }

  var cells = copy reader.row
  for column in grouped {
    cells[column] = thousands.remove_separators(cells[column])
      else fail Problem.stray_comma(reader.line, reader.names[column])
  }

  // A reader's cells can't be changed, so these are decoded as a file of one row. That gives them
  // the same limits and messages as any others.
  var plain = ""
  csv.add_exact_row(edit plain, reader.names, ',')
  csv.add_exact_row(edit plain, cells, ',')
  rows = csv.decode<Row>(plain, ',', options) catch csv.RecordError(e) {
    fail csv.RecordError { ..e, line: reader.line }
  }

  rows[0]
}

pub fn parse(input: [u8]) -> Route {
  text = clear_blank_headings(clear_blank_lines(input.utf8() else fail Problem.not_text))
  var reader = csv.named_reader(text, ',')
  reader.rename_columns(name => name.trim().lower_ascii())

  // If unknown columns were ignored, a heading of "impassible" would send trucks across a river.
  named = reader.names.filter(name => not name.is_empty())
  for name in named {
    if not csv.column_names<Row>().has(name) { fail Problem.unknown_column(name) }
  }

  var stations = List<Station>()
  while reader.next() {
    if reader.row.all(cell => cell.is_blank()) { continue }
    if hides_another_row(reader.row, named.size) { fail Problem.stray_quote(reader.line) }
    check_empty_columns(reader)
    station = decode_row(reader).to_station()
    if stations.last() is some(previous) and previous.position >= station.position {
      fail Problem.out_of_order(reader.line, station.position, previous.position)
    }

    stations.push(station)
  }

  if stations.is_empty() { fail Problem.no_stations }
  Route { stations }
}
