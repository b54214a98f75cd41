// Runs the real main on a simulated machine. This file tests its options, and has what's shared by
// the other tests of the whole command, which are in command/.
import server/scenarios { CommandResult, read_file, run_command, start_command, write_file }

pub const road = "station,cut,fill\n0,1000,0\n100,0,300\n200,0,200\n900,0,600\n950,100,0\n"
pub const rates = "--haul 0.01 --dump 2 --buy 3"
pub const dear_rates = "--haul 0.01 --dump 2 --buy 8"

// This was worked out by hand.
pub const road_report = """
  Hauling pays for up to 500 yd.

  Haul  Direction  From   To   Volume  Average     Cost
  H1    ahead         0  200  500 yd³   140 yd  $700.00
  H2    back        950  900   90 yd³    50 yd   $45.00

        Station   Volume
  Dump        0  400 yd³
  Buy       900  510 yd³

  1,100 yd³ of cut shrinks by 10% when it's packed.
  990 yd³ dug + 510 yd³ bought = 1,100 yd³ placed + 400 yd³ dumped

  Digging  $4,400.00
  Hauling    $745.00
  Dumping    $800.00
  Buying   $1,530.00
  Total    $7,475.00

  """

pub fn with_tool(scene: fn()) {
  scenarios.run(main, autostart: false, files: [("road.csv", road)], scene)
}

// Runs the command on a route, with this in sites.csv.
pub fn run_with_sites(options: Str, rows: Str, quotes: Str) -> CommandResult {
  write_file("sites.csv", quotes)
  run_command("--sites sites.csv {options}", input: rows)
}

test "a price or a shrinkage that's missing or out of range is refused" with scenarios {
  (options, culprit) = each(
    ("--dump 2 --buy 3", "--haul"),
    ("--haul 0 --dump 2 --buy 3", "--haul"),
    ("--haul 0.00015 --dump 2 --buy 3", "--haul"),
    ("--haul 1 --dump -2 --buy 3", "--dump"),
    ("--haul 1 --dump 2 --buy 1000001", "--buy"),
    ("--haul 1 --dump 2 --buy 1,000", "--buy"),
    ("--haul 1 --dump 2 --buy 3 --shrink 100", "--shrink"),
    ("--haul 1 --dump 2 --buy 3 --shrink -1", "--shrink"),
    ("--haul 1 --dump 2 --buy 3 --shrink 12.345", "--shrink"),
  )
  with_tool(() => {
    refusal = run_command("road.csv {options}")
    expect refusal.exit_code == 2 and refusal.stdout == ""
    expect refusal.stderr.lines()[0].contains(culprit)
  })
}

test "any option that's given twice is refused by name, even with the same value" with scenarios {
  options = "{rates} --dig 4 --shrink 10 --sites sites.csv --svg road.svg"
  words = options.words().list()
  (at, joiner) = (2 * each(0..7), each(" ", "="))
  with_tool(() => {
    write_file("sites.csv", "name,kind,station,price\n")
    refusal = run_command("{options} road.csv {words[at]}{joiner}{words[at + 1]}")
    expect refusal.exit_code == 2 and refusal.stdout == "" and read_file("road.svg") is none
    expect refusal.stderr.lines()[0].contains("{words[at]} was given twice")
  })
}

test "a second sites file is refused, and doesn't replace the first" with scenarios {
  with_tool(() => {
    write_file("pits.csv", "name,kind,station,price\nA,pit,900,1\n")
    write_file("tips.csv", "name,kind,station,price\nB,tip,0,0\n")
    refusal = run_command(
      "{dear_rates} --sites pits.csv --sites tips.csv",
      input: "station,cut,fill\n0,500,0\n100,0,300\n900,0,200\n",
    )
    expect refusal.exit_code == 2 and refusal.stdout == ""
    expect refusal.stderr.lines()[0].contains("--sites")
  })
}

test "a reader that goes away ends the tool with 141" with scenarios {
  with_tool(() => {
    process = start_command("road.csv {rates}")
    process.close_output()
    expect process.wait_for_exit(1m) == 141
  })
}
