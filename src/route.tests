const every_column = """
  station,cut,fill,ground,grade,impassable,name
  0,120,5,101.5,100,no,
  50,,,,,yes,"Mill Creek, east"
  """

fn complaint(input: [u8]) -> Text {
  _ = parse(input) catch e { return "{e}" }
  "accepted"
}

const wrapped_comma =
  "a cell can't have both a line break and a comma (is there a stray quotation mark?)"

test "every column is read, and blank cells hold nothing" {
  expect parse(every_column).stations == [
    Station { position: 0, cut: 120, fill: 5, ground: 101.5, grade: 100.0 },
    Station { position: 50, is_impassable: true, name: "Mill Creek, east" },
  ]
}

test "a spreadsheet's capitals, spaces, line endings and blank rows are accepted" {
  expect parse("\u{feff}Fill, Station ,CUT\r\n1, 2 ,3\r\n,,\r\n").stations
    == [Station { position: 2, cut: 3, fill: 1 }]
}

test "a blank row is skipped wherever it is, and still counts as a line" {
  blank = each("", "  ", ",", ",,", " , ,\r", ",,,,")
  expect parse("\u{feff}{blank}\nstation,cut,fill\n{blank}\n2,3,1\n{blank}").stations
    == [Station { position: 2, cut: 3, fill: 1 }]
  expect complaint("{blank}\nstation,cut,fill\n9,0,0\n{blank}\n5,0,0")
    == "line 5: stations must increase, but 5 follows 9"
}

test "an export that quotes every cell may start with a blank row" {
  rows = [`"","",""`, `"station","cut","fill"`, `"2","3","1"`]
  expect complaint(rows.join("\r\n")) == "accepted"
}

data BlankCell { is_quoted: Bool, has_space: Bool }

test "no blank row changes a route" (cells: List<BlankCell>) {
  written = cells.map(cell => {
    inside: Text = if cell.has_space { " " } else { "" }
    if cell.is_quoted { "\"{inside}\"" } else { inside }
  })

  var rows = every_column.lines().map(line => Text(line))
  rows.insert(each(0..4), written.join(","))
  expect parse(rows.join(each("\n", "\r\n"))) == parse(every_column)
}

test "a line inside a quoted name isn't a blank row" {
  expect parse("station,cut,fill,name\n0,0,0,\"a \"\"\n \nb\"").stations[0].name == "a \"\n \nb"
  expect complaint("station,cut,fill,name\n0,0,0,\"a \"\"\n,\nb\"") == "line 2: {wrapped_comma}"
}

test "a misspelled barrier is refused, and not ignored" {
  expect complaint("station,cut,fill,impassible\n0,0,0,yes")
    == "unknown column \"impassible\" (the columns are station, cut, fill, ground, grade, impassable, name)"
  expect complaint("station,cut,fill,impassable\n0,0,0,river")
    == "impassable: must be true or false, on line 2"
}

test "a barrier is read however a spreadsheet says yes" {
  (word, is_impassable) = each(
    ("Yes", true),
    (" yes ", true),
    ("y", true),
    ("TRUE", true),
    ("1", true),
    ("No", false),
    ("FALSE", false),
    ("0", false),
    (" ", false),
  )
  expect parse("station,cut,fill,impassable\n0,0,0,{word}").stations
    == [Station { position: 0, is_impassable }]
}

test "a barrier can't be lost to a repeated heading or a stray cell" {
  expect complaint("station,cut,fill,impassable,Impassable\n0,0,0,,yes")
    == "two columns have the same name, on line 1"
  expect complaint(each("station,cut,fill\n0,0,0,yes", "station,cut,fill,impassable\n0,0,yes"))
    == "a row has a different number of cells than the header, on line 2"
  expect complaint("station,cut,fill,impassable\n,,,yes")
    == "station: is empty, but must be a whole number, on line 2"
}

table Blank      | cell: Str {
  empty          | ""
  space          | " "
  tab            | "\t"
  no_break_space | "\u{a0}"
  quoted         | `""`
  quoted_space   | `" "`
  wrapped        | "\"\n\""
}

// A route's heading and three rows. The last row's name is wrapped.
const grid: List<List<Text>> = [
  ["station", "cut", "fill", "impassable", "name"],
  ["0", "120", "5", "", ""],
  ["50", "", "", "yes", `"Mill Creek, east"`],
  ["90", "0", "70", "", "\"Culvert\nwest\""],
]

data EmptyColumn { place: u8, cells: [Blank; 4] }

fn grid_with(columns: [EmptyColumn]) -> List<List<Text>> {
  var rows = copy grid
  for column in columns {
    place = Int(column.place) % (rows[0].size + 1)
    for at, blank in column.cells { rows[at].insert(place, blank.cell) }
  }

  rows
}

fn csv_of(rows: [List<Text>], ending: Str = "\n") -> Text {
  rows.map(row => row.join(",")).join(ending)
}

test "no empty columns change a route" (columns: List<EmptyColumn>) {
  expect parse(csv_of(grid_with(columns), each("\n", "\r\n"))) == parse(csv_of(grid))
}

test "anything under a blank heading is refused, with its line" (
  first: EmptyColumn,
  rest: List<EmptyColumn>,
) {
  var rows = grid_with([first] + rest)
  (row, word) = (each(1..4), each("yes", "0", `","`))
  line = csv_of(rows[..row]).count("\n") + 2
  for column, heading in rows[0] {
    if grid[0].has(heading) { continue }
    var marked = copy rows
    marked[row][column] = word
    expect complaint(csv_of(marked)).starts_with("line {line}: column {column + 1} has no heading")
  }
}

test "empty columns don't get a bad route accepted" {
  (rows, reason) = each(
    ("0,1,0,,,\n,,,,yes,", "line 3: column 5 has no heading, but isn't blank"),
    ("0,1,0,,", "a row has a different number of cells than the header, on line 2"),
    ("0,5,000,0,,,", "a row has a different number of cells than the header, on line 2"),
    ("0,1,0,\",,\n5,1,0,\",,", "line 2: {wrapped_comma}"),
    ("0,1,0,\"a,b,\nc,d\",,", "line 2: {wrapped_comma}"),
  )
  expect complaint("station,cut,fill,name, , \n{rows}") == reason
}

test "lines that end in CR alone are refused" {
  end = each("\r", ",\r", ", , \r")
  expect parse("station,cut,fill{end}0,1,0{end}5,0,1{end}") fails csv.ParseError {
    line: 1,
    kind: :bare_cr,
  }
}

test "ditto marks can't hide a barrier" {
  rows = [
    "station,cut,fill,impassable,name",
    "0,500,0,,Mill Creek",
    `50,0,0,,"`,
    `60,0,0,yes,"`,
    "100,0,500,,",
  ]
  expect complaint(rows.join("\n")) == "line 3: {wrapped_comma}"
}

table TypedName | cell: Str                       | is_valid: Bool {
  blank         | ""                              | true
  plain         | "Mill Creek"                    | true
  quoted        | `"Mill Creek, 24"" pipe, a, b"` | true
  wrapped       | "\"Mill Creek\neast bank\""     | true
  wrapped_comma | "\"Mill Creek,\neast bank\""    | false
  ditto         | `"`                             | false
  unclosed      | `"Big cut`                      | false
  inches        | `pipe 24"`                      | false
}

test "however names are quoted, every row is read or the route is refused" (
  first: TypedName,
  rest: List<TypedName>,
) {
  (names, column, ending) = ([first] + rest, each(0..5), each("\n", "\r\n"))
  var rows: List<List<Text>> = [["station", "cut", "fill", "impassable"]]
  rows[0].insert(column, "name")
  for at, name in names {
    rows.push(["{at}", "7", "", "yes"])
    rows[at + 1].insert(column, name.cell)
  }

  road = parse(csv_of(rows, ending)) catch _ {
    expect not names.all(name => name.is_valid)
    return
  }

  expect road.stations.map(station => Station { ..station, name: "" })
    == List.filled_by(names.size, at => Station { position: at, cut: 7, is_impassable: true })
}

// A row that's typed by hand may stop short, and may have a ditto mark for its name.
type Missing = Int where 0 <= it <= 3
data TypedRow { missing: Missing, has_ditto: Bool, ends_in_cr: Bool }

test "however rows are mistyped, every one is read or the route is refused" (typed: [TypedRow; 3]) {
  (column, count) = (each(0..5), each(2, 3))
  var headings: List<Text> = ["station", "cut", "fill", "impassable"]
  headings.insert(column, "name")
  var text = "{headings.join(",")}\n"
  for at, row in typed[..count] {
    var cells: List<Text> = ["{at}", "7", "", "yes"]
    cells.truncate(4 - row.missing)
    cells.insert(min(column, cells.size), if row.has_ditto { `"` } else { "" })
    text.add(cells.join(",") + if row.ends_in_cr { "\r" } else { "\n" })
  }

  road = parse(text) catch _ {
    expect typed[..count].any(row => row.missing > 0 or row.has_ditto or row.ends_in_cr)
    return
  }

  expect road.stations.map(station => Int(station.position)) == List.filled_by(count, at => at)
}

test "any cell with a line break and a comma is refused, with the line where its row begins" {
  var rows = grid_with([EmptyColumn { place: 2, cells: [:empty; 4] }])
  (row, column, line_break) = (each(0..4), each(0..6), each("\n", "\r\n", "\r"))
  rows[row][column] = each("\",{line_break}\"", "\"1{line_break}1,000\"")
  expect complaint("\n{csv_of(rows)}") == "line {row + 2}: {wrapped_comma}"
}

test "numbers are accepted up to their limits, and no further" {
  heading = "station,cut,fill,ground,grade\n"
  expect parse("{heading}100000000,1000000000,1000000000,-1e9,1e9").stations == [
    Station {
      position: 100_000_000,
      cut: 1_000_000_000,
      fill: 1_000_000_000,
      ground: -1e9,
      grade: 1e9,
    },
  ]
  (row, column) = each(
    ("100000001,0,0,,", "station"),
    ("-1,0,0,,", "station"),
    ("12+50,0,0,,", "station"),
    ("0,1000000001,0,,", "cut"),
    ("0,0,1000000001,,", "fill"),
    ("0,0,0,NaN,", "ground"),
    ("0,0,0,,-1000000001", "grade"),
  )
  expect complaint("{heading}{row}").starts_with("{column}: must be")
}

test "any number may have thousands separators, and a name keeps its commas" {
  rows = [
    "station,cut,fill,ground,grade,name",
    `"1,000"," 5,000 ","1,004,200.00","-1,204.5","+1,190","1,000"`,
  ]
  expect parse(rows.join("\n")).stations == [
    Station {
      position: 1000,
      cut: 5000,
      fill: 1_004_200,
      ground: -1204.5,
      grade: 1190.0,
      name: "1,000",
    },
  ]
}

fn with_volume(column: Str, cell: Str) -> Text {
  "station,{column},{if column == "cut" { "fill" } else { "cut" }}\n0,,\n9,{cell},"
}

fn volume_in(column: Str, cell: Str) -> ExactVolume {
  station = parse(with_volume(column, cell)).stations[1]
  if column == "cut" { station.cut } else { station.fill }
}

test "a cut or a fill may have up to two decimal places" {
  column = each("cut", "fill")
  expect volume_in(column, each("1250.12", `"1,250.12"`, " +1250.12 ", "1250.1200")) == 1250.12
  expect volume_in(column, each("0.5", "0.50", ".5")) == 0.5
  expect volume_in(column, "999999999.99") == 999_999_999.99
  expect volume_in(column, "1000000000.00") == 1_000_000_000
}

test "a whole volume may have a sign, extra zeros or an exponent" {
  column = each("cut", "fill")
  expect volume_in(column, each("5", "+5", "005", "5.0", "5.00", "5.0000", "5.{"0".repeat(40)}"))
    == 5
  expect volume_in(column, each("", " ", "-0", "-0.00", ".0")) == 0
  expect volume_in(column, each("1e+05", "1.000e+05", "1.e+5", `"1,000e+2"`)) == 100_000
}

test "a whole volume may be spelled in just the ways that a station may" {
  digits = each("", "0", "12", "123456") + each("", ".", ".0", ".5", ".000", ".0000", ".23457")
  cell = each("", "+") + digits + each("", "e2", "e+2", "e+06", "E+02", "e-1", "e+0002")
  position = parse("station,cut,fill\n{cell},1,").stations[0].position catch _ {
    volume = volume_in("cut", cell) catch _ { return }
    expect cell == "" or volume.units % 100 != 0 or volume.units > 100 * max_position
    return
  }

  expect volume_in("cut", cell).units == 100 * position
}

test "any volume is read to the hundredth" (volume: ExactVolume) {
  cell =
    each("{volume}", volume.text().without_trailing_zeros(), "\"{volume.text().with_commas()}\"")
  expect volume_in(each("cut", "fill"), cell) == volume
}

test "a volume that would only be in range once it's rounded is refused" {
  (column, cell) = (each("cut", "fill"), each("-0.01", "1000000000.01", `"1,000,000,000.49"`))
  expect complaint(with_volume(column, cell)) == "{column}: must be 0 to 1000000000, on line 3"
}

test "a third decimal place is refused, and so is a volume that could be misread" {
  column = each("cut", "fill")
  cell = each(
    "5.125",
    "5.0001",
    "5.000",
    "5.250",
    "0.000",
    " 5.000 ",
    `"1,250.120"`,
    "1.250.000",
    "5.",
    ".",
    "1e3",
    "1.25E+03",
    "1.23457e+06",
    "1.25e+1",
    "NaN",
    "5 yd",
  )
  expect complaint(with_volume(column, cell))
    == "{column}: must be a number with up to two decimal places, on line 3"
}

// Returns the stations, or else why they're refused.
fn outcome(input: Str) -> Text { "{(parse(input) catch e { return "{e}" }).stations}" }

test "a number is read or refused the same with separators as without" (
  digits: u32,
  shift: u8,
  column: u8,
) {
  number = Int(digits) >> (shift % 32)
  (sign, decimals) = (each("", "-"), each("", ".0", ".25"))
  var rows: List<List<Text>> = [
    ["", "station", "cut", "fill", "ground", "grade", "impassable", "name"],
    ["", "0", "", "", "", "", "", "\"two\nlines\""],
    ["", "7", "1", "2", "3", "4", "yes", `"24"" pipe, east"`],
  ]
  at = 1 + Int(column) % 5
  rows[2][at] = "{sign}{number}{decimals}"
  plain = csv_of(rows)
  rows[2][at] = "\"{sign}{number.with_commas()}{decimals}\""
  expect outcome(csv_of(rows)) == outcome(plain)
}

test "any other comma in a number is refused, with its line" {
  column = each(0..5)
  var rows: List<List<Text>> = [
    ["station", "cut", "fill", "ground", "grade"],
    ["0", "", "", "", ""],
  ]
  rows[1][column] = each(`"12,50"`, `"0,500"`, `","`, `"1.234,500"`)
  expect complaint(csv_of(rows))
    == "line 2: a comma in {rows[0][column]} can only separate thousands, as in 12,500"
}

test "stations must increase" {
  expect complaint("station,cut,fill\n9,0,0\n5,0,0")
    == "line 3: stations must increase, but 5 follows 9"
  expect complaint("station,cut,fill\n9,0,0\n9,0,0")
    == "line 3: stations must increase, but 9 follows 9"
}

test "a route that can't be used says why" {
  expect complaint(each("", "station,cut,fill\n")) == "the route has no stations"
  expect complaint([0xff]) == "the route isn't UTF-8 text"
  expect complaint("station,cut\n0,1") == "fill: there's no column with this name, on line 2"
  expect complaint("station,cut,fill\n0,-1,0") == "cut: must be 0 to 1000000000, on line 2"
  expect complaint("station,cut,fill\n0.5,1,0") == "station: must be a whole number, on line 2"
  expect complaint("station,cut,fill,ground\n0,1,0,1e300")
    == "ground: must be within a billion of 0, on line 2"
}

test "damaged input is read or refused, with no panic" (position: u16, new_byte: u8?) {
  var input = copy every_column.bytes
  index = Int(position) % input.size
  if new_byte is some(byte) { input[index] = byte } else { input.truncate(index) }
  expect not complaint(input).is_empty()
}
