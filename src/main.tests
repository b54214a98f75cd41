// These tests run the real main on a simulated machine.
import server/scenarios { CommandResult, read_file, run_command, start_command, write_file }

pub const road = "station,cut,fill\n0,1000,0\n100,0,300\n200,0,200\n900,0,600\n950,100,0\n"
pub const rates = "--haul 0.01 --dump 2 --buy 3"
pub const dear_rates = "--haul 0.01 --dump 2 --buy 8"

// This was worked out by hand.
pub const road_report = """
  Hauling pays for up to 500 yd.

  Haul  Direction  From   To   Volume  Average     Cost
  H1    ahead         0  200  500 yd³   140 yd  $700.00
  H2    back        950  900   90 yd³    50 yd   $45.00

        Station   Volume
  Dump        0  400 yd³
  Buy       900  510 yd³

  1,100 yd³ of cut shrinks by 10% when it's packed.
  990 yd³ dug + 510 yd³ bought = 1,100 yd³ placed + 400 yd³ dumped

  Digging  $4,400.00
  Hauling    $745.00
  Dumping    $800.00
  Buying   $1,530.00
  Total    $7,475.00

  """

pub fn with_tool(scene: fn()) {
  scenarios.run(main, autostart: false, files: [("road.csv", road)], scene)
}

test "the report for a route in a file or on standard input" with scenarios {
  with_tool(() => {
    options = "{rates} --dig 4 --shrink 10"
    expect run_command("road.csv {options}") == CommandResult { stdout: road_report }
    expect run_command(options, input: road) == CommandResult { stdout: road_report }
  })
}

// The fill at 320 is nearest to the cut at 280, but the river is between them.
const river_road = """
  station,cut,fill,impassable,name
  0,0,150,,
  280,500,0,,
  300,50,10,yes,Mill Creek
  320,0,400,,
  700,250,0,,
  """

// This was worked out by hand.
const river_report = """
  Hauling pays for up to 500 yd.

  Haul  Direction  From   To   Volume  Average     Cost
  H1    back        280    0  150 yd³   280 yd  $420.00
  H2    back        700  320  200 yd³   380 yd  $760.00

        Station   Volume
  Dump      280  250 yd³
  Dump      300   30 yd³
  Buy       320  200 yd³

  800 yd³ of cut shrinks by 20% when it's packed.
  640 yd³ dug + 200 yd³ bought = 560 yd³ placed + 280 yd³ dumped

  Digging  $3,200.00
  Hauling  $1,180.00
  Dumping    $560.00
  Buying     $600.00
  Total    $5,540.00

  """

test "soil is dumped on one side of a river and bought on the other" with scenarios {
  with_tool(() => {
    options = "{rates} --dig 4 --shrink 20"
    expect run_command("{options} --svg river.svg", input: river_road)
      == CommandResult { stdout: river_report }
    saved = read_file("river.svg") else panic("the diagram was saved")
    expect saved.contains(">Mill Creek<") and saved.contains(">impassable<")
    expect saved.contains(">$5,540.00<")

    // With a bridge, the same soil goes across.
    bridged = run_command(options, input: river_road.replace("yes", "no")).stdout
    expect bridged.contains("H2    ahead       280  320  400 yd³    39 yd  $154.00\n")
  })
}

test "an impassable station buys its own shortfall, with hauls on both sides" with scenarios {
  rows =
    "station,cut,fill,impassable\n0,400,0,\n100,0,250,\n150,20,90,yes\n200,0,300,\n400,100,0,\n"
  expected = """
    Hauling pays for up to 1,000 yd.

    Haul  Direction  From   To   Volume  Average     Cost
    H1    ahead         0  100  250 yd³   100 yd  $250.00
    H2    back        400  200  100 yd³   200 yd  $200.00

          Station   Volume
    Dump        0  150 yd³
    Buy       150   70 yd³
    Buy       200  200 yd³

    520 yd³ of cut shrinks by 0% when it's packed.
    520 yd³ dug + 270 yd³ bought = 640 yd³ placed + 150 yd³ dumped

    Digging      $0.00
    Hauling    $450.00
    Dumping    $300.00
    Buying   $2,160.00
    Total    $2,910.00

    """
  with_tool(() => {
    expect run_command(dear_rates, input: rows) == CommandResult { stdout: expected }
  })
}

test "long and wrapped names are read, and drawn over an old diagram" with scenarios {
  rows = "station,cut,fill,ground,grade,name\n0,500,0,102,100,Junction with State Route 9 at Millbrook\n100,0,300,99,100,\"Culvert\nwest\"\n200,0,200,99,100,Junction with County Road 12 at Fairview\n"
  expected = """
    Hauling pays for up to 1,000 yd.

    Haul  Direction  From   To   Volume  Average     Cost
    H1    ahead         0  200  500 yd³   140 yd  $700.00

    Nothing is dumped or bought.

    500 yd³ of cut shrinks by 0% when it's packed.
    500 yd³ dug + 0 yd³ bought = 500 yd³ placed + 0 yd³ dumped

    Digging    $0.00
    Hauling  $700.00
    Dumping    $0.00
    Buying     $0.00
    Total    $700.00

    """
  with_tool(() => {
    write_file("road.svg", "<svg xmlns=\"http://www.w3.org/2000/svg\"></svg>\n")
    options = "{dear_rates} --svg road.svg"
    expect run_command(options, input: rows) == CommandResult { stdout: expected }
    saved = read_file("road.svg") else panic("the diagram was saved")
    expect saved.contains(" at Millbrook<") and saved.contains(" at Fairview<")
  })
}

test "a route with nothing to move says so" with scenarios {
  with_tool(() => {
    printed = run_command(rates, input: "station,cut,fill\n0,5,5").stdout
    expect printed.contains("Nothing is hauled.\n\nNothing is dumped or bought.\n")
    expect printed.ends_with("Total    $0.00\n")
  })
}

test "a route that only dumps, or only buys, says where" with scenarios {
  (row, line) = each(("7,5,0", "Dump        7   5 yd³"), ("7,0,5", "Buy        7   5 yd³"))
  with_tool(() => {
    expect run_command(rates, input: "station,cut,fill\n{row}").stdout.lines().has(line)
  })
}

test "a price or a shrinkage that's missing or out of range is refused" with scenarios {
  (options, culprit) = each(
    ("--dump 2 --buy 3", "--haul"),
    ("--haul 0 --dump 2 --buy 3", "--haul"),
    ("--haul 0.00015 --dump 2 --buy 3", "--haul"),
    ("--haul 1 --dump -2 --buy 3", "--dump"),
    ("--haul 1 --dump 2 --buy 1000001", "--buy"),
    ("--haul 1 --dump 2 --buy 1,000", "--buy"),
    ("--haul 1 --dump 2 --buy 3 --shrink 100", "--shrink"),
    ("--haul 1 --dump 2 --buy 3 --shrink -1", "--shrink"),
    ("--haul 1 --dump 2 --buy 3 --shrink 12.345", "--shrink"),
  )
  with_tool(() => {
    refusal = run_command("road.csv {options}")
    expect refusal.exit_code == 2 and refusal.stdout == ""
    expect refusal.stderr.lines()[0].contains(culprit)
  })
}

test "any option that's given twice is refused by name, even with the same value" with scenarios {
  options = "{rates} --dig 4 --shrink 10 --sites sites.csv --svg road.svg"
  words = options.words().list()
  (at, joiner) = (2 * each(0..7), each(" ", "="))
  with_tool(() => {
    write_file("sites.csv", "name,kind,station,price\n")
    refusal = run_command("{options} road.csv {words[at]}{joiner}{words[at + 1]}")
    expect refusal.exit_code == 2 and refusal.stdout == "" and read_file("road.svg") is none
    expect refusal.stderr.lines()[0].contains("{words[at]} was given twice")
  })
}

test "a reader that goes away ends the tool with 141" with scenarios {
  with_tool(() => {
    process = start_command("road.csv {rates}")
    process.close_output()
    expect process.wait_for_exit(1m) == 141
  })
}

// Runs the command on a route, with this in sites.csv.
pub fn run_with_sites(options: Str, rows: Str, quotes: Str) -> CommandResult {
  write_file("sites.csv", quotes)
  run_command("--sites sites.csv {options}", input: rows)
}

test "a second sites file is refused, and doesn't replace the first" with scenarios {
  with_tool(() => {
    write_file("pits.csv", "name,kind,station,price\nA,pit,900,1\n")
    write_file("tips.csv", "name,kind,station,price\nB,tip,0,0\n")
    refusal = run_command(
      "{dear_rates} --sites pits.csv --sites tips.csv",
      input: "station,cut,fill\n0,500,0\n100,0,300\n900,0,200\n",
    )
    expect refusal.exit_code == 2 and refusal.stdout == ""
    expect refusal.stderr.lines()[0].contains("--sites")
  })
}
