// These tests run the real main on a simulated machine.
import server/scenarios { CommandResult, read_file, run_command, start_command, write_file }

pub const road = "station,cut,fill\n0,1000,0\n100,0,300\n200,0,200\n900,0,600\n950,100,0\n"
pub const rates = "--haul 0.01 --dump 2 --buy 3"
pub const dear_rates = "--haul 0.01 --dump 2 --buy 8"

// This was worked out by hand.
pub const road_report = """
  Hauling pays for up to 500 yd.

  Haul  Direction  From   To   Volume  Average     Cost
  H1    ahead         0  200  500 yd³   140 yd  $700.00
  H2    back        950  900   90 yd³    50 yd   $45.00

        Station   Volume
  Dump        0  400 yd³
  Buy       900  510 yd³

  1,100 yd³ of cut shrinks by 10% when it's packed.
  990 yd³ dug + 510 yd³ bought = 1,100 yd³ placed + 400 yd³ dumped

  Digging  $4,400.00
  Hauling    $745.00
  Dumping    $800.00
  Buying   $1,530.00
  Total    $7,475.00

  """

pub fn with_tool(scene: fn()) {
  scenarios.run(main, autostart: false, files: [("road.csv", road)], scene)
}

test "the report for a route in a file or on standard input" with scenarios {
  with_tool(() => {
    options = "{rates} --dig 4 --shrink 10"
    expect run_command("road.csv {options}") == CommandResult { stdout: road_report }
    expect run_command(options, input: road) == CommandResult { stdout: road_report }
  })
}

// The fill at 320 is nearest to the cut at 280, but the river is between them.
const river_road = """
  station,cut,fill,impassable,name
  0,0,150,,
  280,500,0,,
  300,50,10,yes,Mill Creek
  320,0,400,,
  700,250,0,,
  """

// This was worked out by hand.
const river_report = """
  Hauling pays for up to 500 yd.

  Haul  Direction  From   To   Volume  Average     Cost
  H1    back        280    0  150 yd³   280 yd  $420.00
  H2    back        700  320  200 yd³   380 yd  $760.00

        Station   Volume
  Dump      280  250 yd³
  Dump      300   30 yd³
  Buy       320  200 yd³

  800 yd³ of cut shrinks by 20% when it's packed.
  640 yd³ dug + 200 yd³ bought = 560 yd³ placed + 280 yd³ dumped

  Digging  $3,200.00
  Hauling  $1,180.00
  Dumping    $560.00
  Buying     $600.00
  Total    $5,540.00

  """

test "soil is dumped on one side of a river and bought on the other" with scenarios {
  with_tool(() => {
    options = "{rates} --dig 4 --shrink 20"
    expect run_command("{options} --svg river.svg", input: river_road)
      == CommandResult { stdout: river_report }
    saved = read_file("river.svg") else panic("the diagram was saved")
    expect saved.contains(">Mill Creek<") and saved.contains(">impassable<")
    expect saved.contains(">$5,540.00<")

    // With a bridge, the same soil goes across.
    bridged = run_command(options, input: river_road.replace("yes", "no")).stdout
    expect bridged.contains("H2    ahead       280  320  400 yd³    39 yd  $154.00\n")
  })
}

test "an impassable station buys its own shortfall, with hauls on both sides" with scenarios {
  rows =
    "station,cut,fill,impassable\n0,400,0,\n100,0,250,\n150,20,90,yes\n200,0,300,\n400,100,0,\n"
  expected = """
    Hauling pays for up to 1,000 yd.

    Haul  Direction  From   To   Volume  Average     Cost
    H1    ahead         0  100  250 yd³   100 yd  $250.00
    H2    back        400  200  100 yd³   200 yd  $200.00

          Station   Volume
    Dump        0  150 yd³
    Buy       150   70 yd³
    Buy       200  200 yd³

    520 yd³ of cut shrinks by 0% when it's packed.
    520 yd³ dug + 270 yd³ bought = 640 yd³ placed + 150 yd³ dumped

    Digging      $0.00
    Hauling    $450.00
    Dumping    $300.00
    Buying   $2,160.00
    Total    $2,910.00

    """
  with_tool(() => {
    expect run_command(dear_rates, input: rows) == CommandResult { stdout: expected }
  })
}

test "long and wrapped names are read, and drawn over an old diagram" with scenarios {
  rows = "station,cut,fill,ground,grade,name\n0,500,0,102,100,Junction with State Route 9 at Millbrook\n100,0,300,99,100,\"Culvert\nwest\"\n200,0,200,99,100,Junction with County Road 12 at Fairview\n"
  expected = """
    Hauling pays for up to 1,000 yd.

    Haul  Direction  From   To   Volume  Average     Cost
    H1    ahead         0  200  500 yd³   140 yd  $700.00

    Nothing is dumped or bought.

    500 yd³ of cut shrinks by 0% when it's packed.
    500 yd³ dug + 0 yd³ bought = 500 yd³ placed + 0 yd³ dumped

    Digging    $0.00
    Hauling  $700.00
    Dumping    $0.00
    Buying     $0.00
    Total    $700.00

    """
  with_tool(() => {
    write_file("road.svg", "<svg xmlns=\"http://www.w3.org/2000/svg\"></svg>\n")
    options = "{dear_rates} --svg road.svg"
    expect run_command(options, input: rows) == CommandResult { stdout: expected }
    saved = read_file("road.svg") else panic("the diagram was saved")
    expect saved.contains(" at Millbrook<") and saved.contains(" at Fairview<")
  })
}

test "a route with nothing to move says so" with scenarios {
  with_tool(() => {
    printed = run_command(rates, input: "station,cut,fill\n0,5,5").stdout
    expect printed.contains("Nothing is hauled.\n\nNothing is dumped or bought.\n")
    expect printed.ends_with("Total    $0.00\n")
  })
}

test "each cost is rounded to a cent before it's added" with scenarios {
  with_tool(() => {
    // There are two hauls, a dump, a purchase and the digging, at half a cent each.
    rows = "station,cut,fill\n0,1,0\n1,0,1\n10,1,0\n11,0,1\n20,0,1\n30,3,2"
    printed = run_command("--haul 0.005 --dump 0.005 --buy 0.005 --dig 0.001", input: rows).stdout
    expect printed.ends_with(
      "Digging  $0.01\nHauling  $0.02\nDumping  $0.01\nBuying   $0.01\nTotal    $0.05\n"
    )
  })
}

test "a route that only dumps, or only buys, says where" with scenarios {
  (row, line) = each(("7,5,0", "Dump        7   5 yd³"), ("7,0,5", "Buy        7   5 yd³"))
  with_tool(() => {
    expect run_command(rates, input: "station,cut,fill\n{row}").stdout.lines().has(line)
  })
}

test "a price or a shrinkage that's missing or out of range is refused" with scenarios {
  (options, culprit) = each(
    ("--dump 2 --buy 3", "--haul"),
    ("--haul 0 --dump 2 --buy 3", "--haul"),
    ("--haul 0.00015 --dump 2 --buy 3", "--haul"),
    ("--haul 1 --dump -2 --buy 3", "--dump"),
    ("--haul 1 --dump 2 --buy 1000001", "--buy"),
    ("--haul 1 --dump 2 --buy 1,000", "--buy"),
    ("--haul 1 --dump 2 --buy 3 --shrink 100", "--shrink"),
    ("--haul 1 --dump 2 --buy 3 --shrink -1", "--shrink"),
    ("--haul 1 --dump 2 --buy 3 --shrink 12.345", "--shrink"),
  )
  with_tool(() => {
    refusal = run_command("road.csv {options}")
    expect refusal.exit_code == 2 and refusal.stdout == ""
    expect refusal.stderr.lines()[0].contains(culprit)
  })
}

test "any option that's given twice is refused by name, even with the same value" with scenarios {
  options = "{rates} --dig 4 --shrink 10 --sites sites.csv --svg road.svg"
  words = options.words().list()
  (at, joiner) = (2 * each(0..7), each(" ", "="))
  with_tool(() => {
    write_file("sites.csv", "name,kind,station,price\n")
    refusal = run_command("{options} road.csv {words[at]}{joiner}{words[at + 1]}")
    expect refusal.exit_code == 2 and refusal.stdout == "" and read_file("road.svg") is none
    expect refusal.stderr.lines()[0].contains("{words[at]} was given twice")
  })
}

test "a reader that goes away ends the tool with 141" with scenarios {
  with_tool(() => {
    process = start_command("road.csv {rates}")
    process.close_output()
    expect process.wait_for_exit(1m) == 141
  })
}

// Runs the command on a route, with this in sites.csv.
pub fn run_with_sites(options: Str, rows: Str, quotes: Str) -> CommandResult {
  write_file("sites.csv", quotes)
  run_command("--sites sites.csv {options}", input: rows)
}

test "each haul's cost and each site's is rounded half up by itself" with scenarios {
  rows = "station,cut,fill,impassable\n0,1,0,\n1,0,1,\n5000,1,0,\n5003,0,1,\n9000,0,2,\n"
  quotes =
    "name,kind,station,price,capacity,offset\nKnoll,pit,9000,1.0000,1,1\nCopse,pit,9000,2.0050,,0\n"
  expected = """
    Hauling pays for up to 2,000 yd.

    Haul  Direction   From     To  Volume  Average   Cost
    H1    ahead          0      1   1 yd³     1 yd  $0.01
    H2    ahead      5,000  5,003   1 yd³     3 yd  $0.02

    Site   Kind  Station  Volume   Capacity   Cost
    Knoll  pit     9,000   1 yd³      1 yd³  $1.01
    Copse  pit     9,000   1 yd³  unlimited  $2.01

    Nothing else is dumped or bought.

    2 yd³ of cut shrinks by 0% when it's packed.
    2 yd³ dug + 2 yd³ bought = 4 yd³ placed + 0 yd³ dumped

    Digging  $0.01
    Hauling  $0.03
    Dumping  $0.00
    Buying   $3.02
    Total    $3.06

    """
  with_tool(() => {
    options = "--haul 0.005 --dump 2 --buy 8 --dig 0.0025"
    expect run_with_sites(options, rows, quotes) == CommandResult { stdout: expected }
  })
}

test "a second sites file is refused, and doesn't replace the first" with scenarios {
  with_tool(() => {
    write_file("pits.csv", "name,kind,station,price\nA,pit,900,1\n")
    write_file("tips.csv", "name,kind,station,price\nB,tip,0,0\n")
    refusal = run_command(
      "{dear_rates} --sites pits.csv --sites tips.csv",
      input: "station,cut,fill\n0,500,0\n100,0,300\n900,0,200\n",
    )
    expect refusal.exit_code == 2 and refusal.stdout == ""
    expect refusal.stderr.lines()[0].contains("--sites")
  })
}

test "volumes with decimals are planned in whole cubic yards" with scenarios {
  rows = "station,cut,fill\n0,400.49,\n100,0.00,250.5\n900,,200.0\n"
  expected = """
    Hauling pays for up to 500 yd.

    Haul  Direction  From   To   Volume  Average     Cost
    H1    ahead         0  100  251 yd³   100 yd  $251.00

          Station   Volume
    Dump        0  149 yd³
    Buy       900  200 yd³

    400 yd³ of cut shrinks by 0% when it's packed.
    400 yd³ dug + 200 yd³ bought = 451 yd³ placed + 149 yd³ dumped

    Digging      $0.00
    Hauling    $251.00
    Dumping    $298.00
    Buying     $600.00
    Total    $1,149.00

    """
  with_tool(() => {
    expect run_command(rates, input: rows) == CommandResult { stdout: expected }
  })
}

test "a cut shrinks before it's rounded, and small fills add up" with scenarios {
  rows = "station,cut,fill\n0,10.6,0\n100,0,0.4\n200,0,0.4\n300,0,0.4\n400,0,0.4\n500,0,0.4\n"
  expected = """
    Hauling pays for up to 1,000 yd.

    Haul  Direction  From   To  Volume  Average   Cost
    H1    ahead         0  400   2 yd³   300 yd  $6.00

          Station  Volume
    Dump        0   3 yd³

    11 yd³ of cut shrinks by 50% when it's packed.
    5 yd³ dug + 0 yd³ bought = 2 yd³ placed + 3 yd³ dumped

    Digging  $38.50
    Hauling   $6.00
    Dumping   $6.00
    Buying    $0.00
    Total    $50.50

    """
  with_tool(() => {
    options = "{dear_rates} --dig 3.50 --shrink 50"
    expect run_command(options, input: rows) == CommandResult { stdout: expected }
  })
}

test "nothing is hauled between stations whose cuts meet their fills" with scenarios {
  rows = "station,cut,fill\n0,0.5,0\n100,10.5,10.5\n200,10.5,10.5\n"
  expected = """
    Hauling pays for up to 1,000 yd.
    Nothing is hauled.

          Station  Volume
    Dump        0   1 yd³

    22 yd³ of cut shrinks by 0% when it's packed.
    22 yd³ dug + 0 yd³ bought = 21 yd³ placed + 1 yd³ dumped

    Digging  $0.00
    Hauling  $0.00
    Dumping  $2.00
    Buying   $0.00
    Total    $2.00

    """
  with_tool(() => {
    expect run_command(dear_rates, input: rows) == CommandResult { stdout: expected }
  })
}

test "a bank that balances exactly dumps nothing" with scenarios {
  rows = "station,cut,fill,impassable\n0,100.3,0,\n50,0,0,yes\n100,50.3,50.3,\n"
  expected = """
    Hauling pays for up to 1,000 yd.
    Nothing is hauled.

          Station   Volume
    Dump        0  101 yd³

    151 yd³ of cut shrinks by 0% when it's packed.
    151 yd³ dug + 0 yd³ bought = 50 yd³ placed + 101 yd³ dumped

    Digging    $0.00
    Hauling    $0.00
    Dumping  $202.00
    Buying     $0.00
    Total    $202.00

    """
  with_tool(() => {
    expect run_command(dear_rates, input: rows) == CommandResult { stdout: expected }
  })
}

test "a station may balance only once its cut has shrunk" with scenarios {
  rows = "station,cut,fill\n0,100.5,0\n100,13.1,10.48\n200,13.1,10.48\n300,0,60\n"
  expected = """
    Hauling pays for up to 1,000 yd.

    Haul  Direction  From   To  Volume  Average     Cost
    H1    ahead         0  300  60 yd³   300 yd  $180.00

          Station  Volume
    Dump        0  20 yd³

    127 yd³ of cut shrinks by 20% when it's packed.
    101 yd³ dug + 0 yd³ bought = 81 yd³ placed + 20 yd³ dumped

    Digging    $0.00
    Hauling  $180.00
    Dumping   $40.00
    Buying     $0.00
    Total    $220.00

    """
  with_tool(() => {
    options = "{dear_rates} --shrink 20"
    expect run_command(options, input: rows) == CommandResult { stdout: expected }
  })
}

test "a thousand balanced stations add nothing to the cost" with scenarios {
  var rows = "station,cut,fill\n0,0.5,0\n"
  for i in 1..=1000 { rows.add("{100 * i},20.25,20.25\n") }
  with_tool(() => {
    printed = run_command(dear_rates, input: rows).stdout
    expect printed.ends_with("Total    $2.00\n") and printed.contains("Nothing is hauled.")
    expect printed.contains("20,251 yd³ dug + 0 yd³ bought = 20,250 yd³ placed + 1 yd³ dumped")
  })
}

test "a route's only fill is placed to the nearest cubic yard" with scenarios {
  (fill, placed) = each(("250.49", 250), ("250.5", 251))
  with_tool(() => {
    printed = run_command(rates, input: "station,cut,fill\n0,0,{fill}").stdout
    expect printed.contains("= {placed} yd³ placed")
  })
}
