const heading = "name,kind,station,price,capacity,offset\n"

fn road() -> Route {
  route.parse("station,cut,fill,impassable\n0,,,\n50,,,yes\n100,,,\n3100,,,")
}

fn complaint(input: [u8]) -> Text {
  _ = parse(input, road()) catch e { return "{e}" }
  "accepted"
}

test "every column is read, and a blank capacity isn't a capacity of 0" {
  expect parse("{heading}Hill Farm,pit,100,1.50,0,50\nMarsh,tip,3100,0,,", road()) == [
    Site { name: "Hill Farm", kind: :pit, at: 2, price: 1.5, capacity: 0, offset: 50 },
    Site { name: "Marsh", kind: :tip, at: 3, price: 0 },
  ]
}

test "a spreadsheet's export is read by the route's rules" {
  rows = [
    "\u{feff},,",
    "Kind, Name ,PRICE,Station,Capacity, ,Offset,",
    ` TIP ,"Old Quarry, 1,000","1,000.3335","3,100","1,200",,"2,500",`,
    ",,,",
  ]
  expect parse(rows.join("\r\n"), road()) == [
    Site {
      name: "Old Quarry, 1,000",
      kind: :tip,
      at: 3,
      price: 1000.3335,
      capacity: 1200,
      offset: 2500,
    },
  ]
}

test "sites come in road order, and then in the file's" (choices: List<u8>) {
  stations = choices.first_items(max_sites).map(choice => [0, 100, 3100][choice % 3])
  var rows = Text(heading), expected = List<Text>()
  for index, station in stations { rows.add("{index},pit,{station},1,,\n") }
  for position in [0, 100, 3100] {
    for index, station in stations {
      if station == position { expected.push("{index} at {station}") }
    }
  }

  stops = road().stations
  expect parse(rows, road()).map(site => "{site.name} at {stops[site.at].position}") == expected
}

test "headings alone mean no sites, but they have to be the right ones" {
  expect parse(each(heading, "price,station,kind,name"), road()).is_empty()
  expect complaint("") == "line 1: there's no \"name\" column"
  expect complaint("\nname,kind,station") == "line 2: there's no \"price\" column"
  expect complaint("name,kind,station,price,capcity")
    .starts_with("line 1: unknown column \"capcity\"")
  expect complaint("name,kind,station,price,Price") == "two columns have the same name, on line 1"
}

test "a mistake is refused, with its line" {
  (row, reason) = each(
    (",pit,0,1,,", "line 4: a site needs a name"),
    ("\u{a0},pit,0,1,,", "line 4: a site needs a name"),
    ("\"Old\nQuarry\",pit,0,1,,", "line 4: a site's name must be on one line"),
    ("\"Old\rQuarry\",pit,0,1,,", "line 4: a site's name must be on one line"),
    (" Knoll\u{a0},tip,100,1,,", "line 4: \"Knoll\" is already on line 2"),
    ("Ford,quarry,0,1,,", "line 4: kind must be pit or tip"),
    ("Ford,,0,1,,", "line 4: kind must be pit or tip"),
    ("Ford,tip,50,1,,", "line 4: station 50 is impassable"),
    ("Ford,tip,60,1,,", "line 4: the route has no station 60"),
    ("Ford,tip,3101,1,,", "line 4: the route has no station 3101"),
    ("Ford,tip,0,\"1,50\",,", "line 4: a comma in price can only separate thousands, as in 12,500"),
    ("Ford,tip,0,1,5,000,", "a row has a different number of cells than the header, on line 4"),
  )
  expect complaint("{heading}Knoll,pit,0,1,,\n\n{row}") == reason
  expect complaint(concat([heading, "Knoll,pit,0,1,,\nCaf", [0xe9], ",pit,0,1,,"]))
    == "line 3: this isn't UTF-8 text"
}

test "any cell with a line break and a comma is refused, with the line where its row begins" {
  var rows =
    [heading.trim(), "Knoll,pit,0,1,5,5"].map(row => row.split(',').map(cell => Text(cell)))
  (row, column, line_break) = (each(0, 1), each(0..6), each("\n", "\r\n", "\r"))
  rows[row][column] = each("\",{line_break}\"", "\"1,000{line_break}\"")
  expect complaint(rows.map(cells => "\n" + cells.join(",")).join(""))
    .starts_with("line {row + 2}: a cell can't have both")
}

test "numbers are accepted up to their limits, and no further" {
  expect complaint("{heading}Knoll,pit,0,1000000,1000000000,100000") == "accepted"
  (cells, column) = each(
    (",1,,", "station"),
    ("0,,,", "price"),
    ("0,-0.0001,,", "price"),
    ("0,0.00005,,", "price"),
    ("0,1000000.0001,,", "price"),
    ("0,1,-1,", "capacity"),
    ("0,1,1.5,", "capacity"),
    ("0,1,1000000001,", "capacity"),
    ("0,1,,-1", "offset"),
    ("0,1,,0.5", "offset"),
    ("0,1,,100001", "offset"),
  )
  reason = complaint("{heading}Knoll,pit,{cells}")
  expect reason.starts_with("{column}: ") and reason.ends_with("on line 2")
}

test "there may be 100 sites, and no more" {
  rows = heading + List.filled_by(100, index => "Pit {index},pit,0,1,,\n").join("")
  expect parse(rows, road()).size == 100
  expect complaint("{rows}Last,tip,0,1,,") == "line 102: there can't be more than 100 sites"
}

test "damaged input is read, or refused with a line" (position: u16, new_byte: u8?) {
  var input = copy "{heading}\"Hill, east\",pit,100,1.50,\"1,000\",50\nMarsh,tip,0,0,,".bytes
  index = Int(position) % input.size
  if new_byte is some(byte) { input[index] = byte } else { input.truncate(index) }
  reason = complaint(input)
  expect reason == "accepted" or reason.contains("line ")
}
