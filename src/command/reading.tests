// What the command makes of a route or a sites file, and how it refuses one.
import server/scenarios { CommandResult, read_file, run_command, write_file }
import ../main { dear_rates, rates, run_with_sites, with_tool }

pub const padded_road = ",station,cut,fill,impassable,,\r\n,0,500,0,,,\r\n,50,0,0,yes,,\r\n,100,0,300,,\"\", \r\n,200,100,0,,,\r\n"

const padded_report = """
  Hauling pays for up to 500 yd.

  Haul  Direction  From   To   Volume  Average     Cost
  H1    back        200  100  100 yd³   100 yd  $100.00

        Station   Volume
  Dump        0  500 yd³
  Buy       100  200 yd³

  600 yd³ of cut shrinks by 0% when it's packed.
  600 yd³ dug + 200 yd³ bought = 300 yd³ placed + 500 yd³ dumped

  Digging      $0.00
  Hauling    $100.00
  Dumping  $1,000.00
  Buying     $600.00
  Total    $1,700.00

  """

pub const grouped_road = """
  station,cut,fill,ground
  900,"5,000",0,"1,204.5"
  "1,000",0,"1,004,200","1,190"
  """

const grouped_report = """
  Hauling pays for up to 500 yd.

  Haul  Direction  From     To     Volume  Average       Cost
  H1    ahead       900  1,000  5,000 yd³   100 yd  $5,000.00

       Station       Volume
  Buy    1,000  999,200 yd³

  5,000 yd³ of cut shrinks by 0% when it's packed.
  5,000 yd³ dug + 999,200 yd³ bought = 1,004,200 yd³ placed + 0 yd³ dumped

  Digging          $0.00
  Hauling      $5,000.00
  Dumping          $0.00
  Buying   $2,997,600.00
  Total    $3,002,600.00

  """

test "a spreadsheet's export is read as it is" with scenarios {
  with_tool(() => {
    expect run_command(rates, input: padded_road) == CommandResult { stdout: padded_report }
    expect run_command(rates, input: grouped_road) == CommandResult { stdout: grouped_report }
  })
}

test "an export may have blank rows, exponents and its headings in any order" with scenarios {
  rows = "\u{feff},,\r\nFill, Station ,CUT\r\n,0,1e+05\r\n60000,100,\r\n,,\r\n,200,50000\r\n90000,300,\r\n"
  expected = """
    Hauling pays for up to 1,000 yd.

    Haul  Direction  From   To       Volume  Average         Cost
    H1    ahead         0  300  150,000 yd³   153 yd  $230,000.00

    Nothing is dumped or bought.

    150,000 yd³ of cut shrinks by 0% when it's packed.
    150,000 yd³ dug + 0 yd³ bought = 150,000 yd³ placed + 0 yd³ dumped

    Digging        $0.00
    Hauling  $230,000.00
    Dumping        $0.00
    Buying         $0.00
    Total    $230,000.00

    """
  with_tool(() => {
    write_file("road.csv", rows)
    expect run_command("road.csv {dear_rates}") == CommandResult { stdout: expected }
  })
}

pub const takeoff = "station,cut,fill,impassable\r\n0,\"1,250.12\",0.00,\r\n50,499.75,120.20,\r\n200,0.00,\"1,099.9\",\r\n250,0.00,0.00,yes\r\n300,0.00,80.05,\r\n"

test "a takeoff is read as it comes, and digging is paid on the cut that's shown" with scenarios {
  expected = """
    Hauling pays for up to 550 yd.

    Haul  Direction  From   To     Volume  Average       Cost
    H1    ahead         0  200  1,100 yd³   187 yd  $4,120.00

          Station   Volume
    Dump        0  180 yd³
    Buy       300   80 yd³

    1,750 yd³ of cut shrinks by 20% when it's packed.
    1,400 yd³ dug + 80 yd³ bought = 1,300 yd³ placed + 180 yd³ dumped

    Digging   $6,125.00
    Hauling   $4,120.00
    Dumping     $540.00
    Buying      $640.00
    Total    $11,425.00

    """
  with_tool(() => {
    options = "--haul 0.02 --dump 3 --buy 8 --dig 3.50 --shrink 20 --svg road.svg"
    expect run_command(options, input: takeoff) == CommandResult { stdout: expected }
    saved = read_file("road.svg") else panic("the diagram was saved")
    expect saved.contains(">1,400 yd³ dug + 80 yd³ bought = 1,300 yd³ placed + 180 yd³ dumped<")
    expect saved.contains(">Digging $6,125.00 ·") and saved.contains(">$11,425.00<")
  })
}

// Mistakes in the route.

test "a bad route exits with 1, and a missing one with 2" with scenarios {
  with_tool(() => {
    expect run_command(rates, input: "")
      == CommandResult { exit_code: 1, stderr: "masshaul: the route has no stations\n" }
    expect run_command("x {rates}")
      == CommandResult { exit_code: 2, stderr: "masshaul: \"x\": no such file or folder\n" }
  })
}

test "a misspelled heading is refused, with the list of columns" with scenarios {
  rows = "station,cut,fill,impassible\n0,500,0,\n50,0,0,yes\n100,0,500,\n"
  with_tool(() => {
    expect run_command(dear_rates, input: rows) == CommandResult {
      exit_code: 1,
      stderr: "masshaul: unknown column \"impassible\" (the columns are station, cut, fill, ground, grade, impassable, name)\n",
    }
  })
}

test "an export that could be misread exits with 1, and gives the line" with scenarios {
  (rows, line) = each(
    ("station,cut,fill\n0,500,0\n100,0,\"12,50\"\n", "line 3"),
    ("station,cut,fill\n0,\"0,500\",0\n100,0,500\n", "line 2"),
    ("station,cut,fill,\n0,500,0,\n50,0,0,yes\n100,0,500,\n", "line 3"),
    ("station,cut,fill,\n0,5,000,0,\n100,0,500,\n", "line 2"),
    ("station,cut,fill\n0,1e+05,0\n100,0,1.25E+03\n", "line 3"),
    ("\nstation,cut,fill,\"name,\nnote\"\n0,500,0,\n", "line 2: a cell can't have both"),
  )
  with_tool(() => {
    refusal = run_command(rates, input: rows)
    expect refusal.exit_code == 1 and refusal.stdout == "" and refusal.stderr.contains(line)
  })
}

test "ditto marks can't hide a row that's a cell short" with scenarios {
  rows = [
    "station,cut,fill,impassable,name",
    "0,500,0,,Mill Creek",
    `50,0,0,yes,"`,
    `60,0,900,"`,
    "100,0,500,,",
  ]
  with_tool(() => {
    refusal = run_command(dear_rates, input: rows.join("\n"))
    expect refusal.exit_code == 1 and refusal.stdout == "" and refusal.stderr.contains("line 3")
  })
}

test "a decimal that isn't allowed exits with 1, and gives the line" with scenarios {
  (rows, reason) = each(
    ("0,500.25,0\n100,0,5.000\n", "fill: must be a number with up to two decimal places"),
    ("0,500.25,0\n100,-0.25,300\n", "cut: must be 0 to 1000000000"),
    ("0,999999999.99,0\n100,0,1000000000.01\n", "fill: must be 0 to 1000000000"),
    ("0,500.25,0\n100.5,0,300\n", "station: must be a whole number"),
  )
  with_tool(() => {
    expect run_command(rates, input: "station,cut,fill\n{rows}")
      == CommandResult { exit_code: 1, stderr: "masshaul: {reason}, on line 3\n" }
  })
}

// Mistakes in the sites.

pub const barred_road = "station,cut,fill,impassable\n0,500,0,\n50,0,0,yes\n100,0,500,\n"

test "a mistake in the sites exits with 1, and names the file and the line" with scenarios {
  (quotes, reason) = each(
    ("Knoll,pit,100,1\nFord,tip,50,1\n", "line 3: station 50 is impassable"),
    ("Knoll,pit,120,1\n", "line 2: the route has no station 120"),
    ("Knoll,pit,100\n", "a row has a different number of cells than the header, on line 2"),
  )
  with_tool(() => {
    expect run_with_sites(
      "{rates} --svg road.svg",
      barred_road,
      "name,kind,station,price\n{quotes}",
    ) == CommandResult { exit_code: 1, stderr: "masshaul: sites.csv: {reason}\n" }
    expect read_file("road.svg") is none
  })
}

test "a misspelled heading in the sites is refused, with its line and the columns" with scenarios {
  rows = "station,cut,fill\n0,500,0\n100,0,600\n"
  quotes = ",,,,\nname,kind,station,price,capcity\nKnoll,pit,100,1,50\n"
  with_tool(() => {
    expect run_with_sites(dear_rates, rows, quotes) == CommandResult {
      exit_code: 1,
      stderr: "masshaul: sites.csv: line 2: unknown column \"capcity\" (the columns are name, kind, station, price, capacity, offset)\n",
    }
  })
}

test "a site's capacity and offset must be whole numbers" with scenarios {
  column = each("capacity", "offset")
  quotes = "name,kind,station,price,{column}\nKnoll,pit,0,1,100\nCopse,pit,0,1,100.5\n"
  with_tool(() => {
    expect run_with_sites(rates, "station,cut,fill\n0,0,300.25\n", quotes) == CommandResult {
      exit_code: 1,
      stderr: "masshaul: sites.csv: {column}: must be a whole number, on line 3\n",
    }
  })
}

test "a missing sites file exits with 2" with scenarios {
  with_tool(() => {
    expect run_command("road.csv {rates} --sites x")
      == CommandResult { exit_code: 2, stderr: "masshaul: \"x\": no such file or folder\n" }
  })
}
