// How a report rounds volumes to whole cubic yards, and costs to cents.
import server/scenarios { CommandResult, run_command }
import ../main { dear_rates, rates, run_with_sites, with_tool }

test "volumes with decimals are planned in whole cubic yards" with scenarios {
  rows = "station,cut,fill\n0,400.49,\n100,0.00,250.5\n900,,200.0\n"
  expected = """
    Hauling pays for up to 500 yd.

    Haul  Direction  From   To   Volume  Average     Cost
    H1    ahead         0  100  251 yd³   100 yd  $251.00

          Station   Volume
    Dump        0  149 yd³
    Buy       900  200 yd³

    400 yd³ of cut shrinks by 0% when it's packed.
    400 yd³ dug + 200 yd³ bought = 451 yd³ placed + 149 yd³ dumped

    Digging      $0.00
    Hauling    $251.00
    Dumping    $298.00
    Buying     $600.00
    Total    $1,149.00

    """
  with_tool(() => {
    expect run_command(rates, input: rows) == CommandResult { stdout: expected }
  })
}

test "a route's only fill is placed to the nearest cubic yard" with scenarios {
  (fill, placed) = each(("250.49", 250), ("250.5", 251))
  with_tool(() => {
    printed = run_command(rates, input: "station,cut,fill\n0,0,{fill}").stdout
    expect printed.contains("= {placed} yd³ placed")
  })
}

test "a cut shrinks before it's rounded, and small fills add up" with scenarios {
  rows = "station,cut,fill\n0,10.6,0\n100,0,0.4\n200,0,0.4\n300,0,0.4\n400,0,0.4\n500,0,0.4\n"
  expected = """
    Hauling pays for up to 1,000 yd.

    Haul  Direction  From   To  Volume  Average   Cost
    H1    ahead         0  400   2 yd³   300 yd  $6.00

          Station  Volume
    Dump        0   3 yd³

    11 yd³ of cut shrinks by 50% when it's packed.
    5 yd³ dug + 0 yd³ bought = 2 yd³ placed + 3 yd³ dumped

    Digging  $38.50
    Hauling   $6.00
    Dumping   $6.00
    Buying    $0.00
    Total    $50.50

    """
  with_tool(() => {
    options = "{dear_rates} --dig 3.50 --shrink 50"
    expect run_command(options, input: rows) == CommandResult { stdout: expected }
  })
}

// Balanced stations.

test "nothing is hauled between stations whose cuts meet their fills" with scenarios {
  rows = "station,cut,fill\n0,0.5,0\n100,10.5,10.5\n200,10.5,10.5\n"
  expected = """
    Hauling pays for up to 1,000 yd.
    Nothing is hauled.

          Station  Volume
    Dump        0   1 yd³

    22 yd³ of cut shrinks by 0% when it's packed.
    22 yd³ dug + 0 yd³ bought = 21 yd³ placed + 1 yd³ dumped

    Digging  $0.00
    Hauling  $0.00
    Dumping  $2.00
    Buying   $0.00
    Total    $2.00

    """
  with_tool(() => {
    expect run_command(dear_rates, input: rows) == CommandResult { stdout: expected }
  })
}

test "a bank that balances exactly dumps nothing" with scenarios {
  rows = "station,cut,fill,impassable\n0,100.3,0,\n50,0,0,yes\n100,50.3,50.3,\n"
  expected = """
    Hauling pays for up to 1,000 yd.
    Nothing is hauled.

          Station   Volume
    Dump        0  101 yd³

    151 yd³ of cut shrinks by 0% when it's packed.
    151 yd³ dug + 0 yd³ bought = 50 yd³ placed + 101 yd³ dumped

    Digging    $0.00
    Hauling    $0.00
    Dumping  $202.00
    Buying     $0.00
    Total    $202.00

    """
  with_tool(() => {
    expect run_command(dear_rates, input: rows) == CommandResult { stdout: expected }
  })
}

test "a station may balance only once its cut has shrunk" with scenarios {
  rows = "station,cut,fill\n0,100.5,0\n100,13.1,10.48\n200,13.1,10.48\n300,0,60\n"
  expected = """
    Hauling pays for up to 1,000 yd.

    Haul  Direction  From   To  Volume  Average     Cost
    H1    ahead         0  300  60 yd³   300 yd  $180.00

          Station  Volume
    Dump        0  20 yd³

    127 yd³ of cut shrinks by 20% when it's packed.
    101 yd³ dug + 0 yd³ bought = 81 yd³ placed + 20 yd³ dumped

    Digging    $0.00
    Hauling  $180.00
    Dumping   $40.00
    Buying     $0.00
    Total    $220.00

    """
  with_tool(() => {
    options = "{dear_rates} --shrink 20"
    expect run_command(options, input: rows) == CommandResult { stdout: expected }
  })
}

test "a thousand balanced stations add nothing to the cost" with scenarios {
  var rows = "station,cut,fill\n0,0.5,0\n"
  for i in 1..=1000 { rows.add("{100 * i},20.25,20.25\n") }
  with_tool(() => {
    printed = run_command(dear_rates, input: rows).stdout
    expect printed.ends_with("Total    $2.00\n") and printed.contains("Nothing is hauled.")
    expect printed.contains("20,251 yd³ dug + 0 yd³ bought = 20,250 yd³ placed + 1 yd³ dumped")
  })
}

// Cents.

test "each cost is rounded to a cent before it's added" with scenarios {
  with_tool(() => {
    // There are two hauls, a dump, a purchase and the digging, at half a cent each.
    rows = "station,cut,fill\n0,1,0\n1,0,1\n10,1,0\n11,0,1\n20,0,1\n30,3,2"
    printed = run_command("--haul 0.005 --dump 0.005 --buy 0.005 --dig 0.001", input: rows).stdout
    expect printed.ends_with(
      "Digging  $0.01\nHauling  $0.02\nDumping  $0.01\nBuying   $0.01\nTotal    $0.05\n"
    )
  })
}

test "each haul's cost and each site's is rounded half up by itself" with scenarios {
  rows = "station,cut,fill,impassable\n0,1,0,\n1,0,1,\n5000,1,0,\n5003,0,1,\n9000,0,2,\n"
  quotes =
    "name,kind,station,price,capacity,offset\nKnoll,pit,9000,1.0000,1,1\nCopse,pit,9000,2.0050,,0\n"
  expected = """
    Hauling pays for up to 2,000 yd.

    Haul  Direction   From     To  Volume  Average   Cost
    H1    ahead          0      1   1 yd³     1 yd  $0.01
    H2    ahead      5,000  5,003   1 yd³     3 yd  $0.02

    Site   Kind  Station  Volume   Capacity   Cost
    Knoll  pit     9,000   1 yd³      1 yd³  $1.01
    Copse  pit     9,000   1 yd³  unlimited  $2.01

    Nothing else is dumped or bought.

    2 yd³ of cut shrinks by 0% when it's packed.
    2 yd³ dug + 2 yd³ bought = 4 yd³ placed + 0 yd³ dumped

    Digging  $0.01
    Hauling  $0.03
    Dumping  $0.00
    Buying   $3.02
    Total    $3.06

    """
  with_tool(() => {
    options = "--haul 0.005 --dump 2 --buy 8 --dig 0.0025"
    expect run_with_sites(options, rows, quotes) == CommandResult { stdout: expected }
  })
}
