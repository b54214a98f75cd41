// Reports for routes with no sites.
import server/scenarios { CommandResult, read_file, run_command, write_file }
import ../main { dear_rates, rates, road, road_report, with_tool }

test "the report for a route in a file or on standard input" with scenarios {
  with_tool(() => {
    options = "{rates} --dig 4 --shrink 10"
    expect run_command("road.csv {options}") == CommandResult { stdout: road_report }
    expect run_command(options, input: road) == CommandResult { stdout: road_report }
  })
}

test "a route with nothing to move says so" with scenarios {
  with_tool(() => {
    printed = run_command(rates, input: "station,cut,fill\n0,5,5").stdout
    expect printed.contains("Nothing is hauled.\n\nNothing is dumped or bought.\n")
    expect printed.ends_with("Total    $0.00\n")
  })
}

test "a route that only dumps, or only buys, says where" with scenarios {
  (row, line) = each(("7,5,0", "Dump        7   5 yd³"), ("7,0,5", "Buy        7   5 yd³"))
  with_tool(() => {
    expect run_command(rates, input: "station,cut,fill\n{row}").stdout.lines().has(line)
  })
}

test "long and wrapped names are read, and drawn over an old diagram" with scenarios {
  rows = "station,cut,fill,ground,grade,name\n0,500,0,102,100,Junction with State Route 9 at Millbrook\n100,0,300,99,100,\"Culvert\nwest\"\n200,0,200,99,100,Junction with County Road 12 at Fairview\n"
  expected = """
    Hauling pays for up to 1,000 yd.

    Haul  Direction  From   To   Volume  Average     Cost
    H1    ahead         0  200  500 yd³   140 yd  $700.00

    Nothing is dumped or bought.

    500 yd³ of cut shrinks by 0% when it's packed.
    500 yd³ dug + 0 yd³ bought = 500 yd³ placed + 0 yd³ dumped

    Digging    $0.00
    Hauling  $700.00
    Dumping    $0.00
    Buying     $0.00
    Total    $700.00

    """
  with_tool(() => {
    write_file("road.svg", "<svg xmlns=\"http://www.w3.org/2000/svg\"></svg>\n")
    options = "{dear_rates} --svg road.svg"
    expect run_command(options, input: rows) == CommandResult { stdout: expected }
    saved = read_file("road.svg") else panic("the diagram was saved")
    expect saved.contains(" at Millbrook<") and saved.contains(" at Fairview<")
  })
}

// Impassable stations.

// The fill at 320 is nearest to the cut at 280, but the river is between them.
const river_road = """
  station,cut,fill,impassable,name
  0,0,150,,
  280,500,0,,
  300,50,10,yes,Mill Creek
  320,0,400,,
  700,250,0,,
  """

// This was worked out by hand.
const river_report = """
  Hauling pays for up to 500 yd.

  Haul  Direction  From   To   Volume  Average     Cost
  H1    back        280    0  150 yd³   280 yd  $420.00
  H2    back        700  320  200 yd³   380 yd  $760.00

        Station   Volume
  Dump      280  250 yd³
  Dump      300   30 yd³
  Buy       320  200 yd³

  800 yd³ of cut shrinks by 20% when it's packed.
  640 yd³ dug + 200 yd³ bought = 560 yd³ placed + 280 yd³ dumped

  Digging  $3,200.00
  Hauling  $1,180.00
  Dumping    $560.00
  Buying     $600.00
  Total    $5,540.00

  """

test "soil is dumped on one side of a river and bought on the other" with scenarios {
  with_tool(() => {
    options = "{rates} --dig 4 --shrink 20"
    expect run_command("{options} --svg river.svg", input: river_road)
      == CommandResult { stdout: river_report }
    saved = read_file("river.svg") else panic("the diagram was saved")
    expect saved.contains(">Mill Creek<") and saved.contains(">impassable<")
    expect saved.contains(">$5,540.00<")

    // With a bridge, the same soil goes across.
    bridged = run_command(options, input: river_road.replace("yes", "no")).stdout
    expect bridged.contains("H2    ahead       280  320  400 yd³    39 yd  $154.00\n")
  })
}

test "an impassable station buys its own shortfall, with hauls on both sides" with scenarios {
  rows =
    "station,cut,fill,impassable\n0,400,0,\n100,0,250,\n150,20,90,yes\n200,0,300,\n400,100,0,\n"
  expected = """
    Hauling pays for up to 1,000 yd.

    Haul  Direction  From   To   Volume  Average     Cost
    H1    ahead         0  100  250 yd³   100 yd  $250.00
    H2    back        400  200  100 yd³   200 yd  $200.00

          Station   Volume
    Dump        0  150 yd³
    Buy       150   70 yd³
    Buy       200  200 yd³

    520 yd³ of cut shrinks by 0% when it's packed.
    520 yd³ dug + 270 yd³ bought = 640 yd³ placed + 150 yd³ dumped

    Digging      $0.00
    Hauling    $450.00
    Dumping    $300.00
    Buying   $2,160.00
    Total    $2,910.00

    """
  with_tool(() => {
    expect run_command(dear_rates, input: rows) == CommandResult { stdout: expected }
  })
}
