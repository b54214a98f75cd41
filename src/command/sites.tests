// Reports for routes with pits and tips.
import server/scenarios { CommandResult, run_command }
import ../main { dear_rates, rates, road, run_with_sites, with_tool }

test "a pit serves its own station, and fills on both sides until it runs out" with scenarios {
  rows = "station,cut,fill\n0,0,300\n200,0,100\n300,0,200\n1000,0,50\n"
  quotes = """
    name,kind,station,price,capacity,offset
    Hill Farm,pit,200,1.50,500,50
    """
  expected = """
    Hauling pays for up to 1,000 yd.

    Haul  Direction  From   To   Volume  Average     Cost
    H1    back        200    0  200 yd³   200 yd  $400.00
    H2    ahead       200  300  200 yd³   100 yd  $200.00

    Site       Kind  Station   Volume  Capacity       Cost
    Hill Farm  pit       200  500 yd³   500 yd³  $1,000.00

         Station   Volume
    Buy        0  100 yd³
    Buy    1,000   50 yd³

    0 yd³ of cut shrinks by 0% when it's packed.
    0 yd³ dug + 650 yd³ bought = 650 yd³ placed + 0 yd³ dumped

    Digging      $0.00
    Hauling    $600.00
    Dumping      $0.00
    Buying   $2,200.00
    Total    $2,800.00

    """
  with_tool(() => {
    options = "{dear_rates} --svg road.svg"
    expect run_with_sites(options, rows, quotes) == CommandResult { stdout: expected }
  })
}

test "a site's soil is part of the haul that carries it" with scenarios {
  rows = "station,cut,fill\n0,500,0\n100,0,0\n200,0,700\n3000,1000,0\n3100,0,0\n3200,0,500\n"
  quotes = "Kind,Name,Price,Station,Capacity,\r\ntip,\"Old Quarry, north face\",0.3335,\"3,100\",,\r\npit,Gravel Lane,2.0015,100,\"1,200\",\r\n"
  expected = """
    Hauling pays for up to 1,200 yd.

    Haul  Direction   From     To   Volume  Average       Cost
    H1    ahead          0    200  700 yd³   164 yd  $1,150.00
    H2    ahead      3,000  3,200  900 yd³   156 yd  $1,400.00

    Site                    Kind  Station   Volume   Capacity     Cost
    Gravel Lane             pit       100  250 yd³  1,200 yd³  $500.38
    Old Quarry, north face  tip     3,100  400 yd³  unlimited  $133.40

    Nothing else is dumped or bought.

    1,500 yd³ of cut shrinks by 10% when it's packed.
    1,350 yd³ dug + 250 yd³ bought = 1,200 yd³ placed + 400 yd³ dumped

    Digging  $5,250.00
    Hauling  $2,550.00
    Dumping    $133.40
    Buying     $500.38
    Total    $8,433.78

    """
  with_tool(() => {
    options = "--haul 0.01 --dump 4 --buy 8 --dig 3.50 --shrink 10 --svg road.svg"
    expect run_with_sites(options, rows, quotes) == CommandResult { stdout: expected }
  })
}

test "sites displace part of a haul" with scenarios {
  rows = "station,cut,fill\n0,600,0\n700,0,600\n"
  quotes = """
    name,kind,station,price,capacity
    Hollow,tip,0,0.50,250
    Knoll,pit,700,1,400
    """
  expected = """
    Hauling pays for up to 1,000 yd.

    Haul  Direction  From   To   Volume  Average       Cost
    H1    ahead         0  700  200 yd³   700 yd  $1,400.00

    Site    Kind  Station   Volume  Capacity     Cost
    Hollow  tip         0  250 yd³   250 yd³  $125.00
    Knoll   pit       700  400 yd³   400 yd³  $400.00

          Station   Volume
    Dump        0  150 yd³

    600 yd³ of cut shrinks by 0% when it's packed.
    600 yd³ dug + 400 yd³ bought = 600 yd³ placed + 400 yd³ dumped

    Digging      $0.00
    Hauling  $1,400.00
    Dumping    $425.00
    Buying     $400.00
    Total    $2,225.00

    """
  with_tool(() => {
    expect run_with_sites(dear_rates, rows, quotes) == CommandResult { stdout: expected }
  })
}

test "every site is listed, and none is used across a river" with scenarios {
  rows = "station,cut,fill,impassable\n0,0,300,\n100,0,0,\n150,0,0,yes\n200,0,400,\n300,0,0,\n"
  quotes = """
    name,kind,station,price,capacity,offset
    Top Field,pit,300,3,,600
    Bank Pit,pit,100,1,,
    Ash Pit,pit,300,2,150,0
    Marsh,tip,100,0,,
    """
  expected = """
    Hauling pays for up to 1,000 yd.

    Haul  Direction  From   To   Volume  Average     Cost
    H1    back        100    0  300 yd³   100 yd  $300.00
    H2    back        300  200  150 yd³   100 yd  $150.00

    Site       Kind  Station   Volume   Capacity     Cost
    Bank Pit   pit       100  300 yd³  unlimited  $300.00
    Marsh      tip       100    0 yd³  unlimited    $0.00
    Top Field  pit       300    0 yd³  unlimited    $0.00
    Ash Pit    pit       300  150 yd³    150 yd³  $300.00

         Station   Volume
    Buy      200  250 yd³

    0 yd³ of cut shrinks by 0% when it's packed.
    0 yd³ dug + 700 yd³ bought = 700 yd³ placed + 0 yd³ dumped

    Digging      $0.00
    Hauling    $450.00
    Dumping      $0.00
    Buying   $2,600.00
    Total    $3,050.00

    """
  with_tool(() => {
    expect run_with_sites(dear_rates, rows, quotes) == CommandResult { stdout: expected }
  })
}

test "a pit passes over the nearest fill" with scenarios {
  rows = "station,cut,fill\n0,200,0\n300,0,200\n400,0,0\n900,0,200\n"
  quotes = """
    name,kind,station,price,capacity
    Copse,pit,400,1,200
    """
  expected = """
    Hauling pays for up to 850 yd.

    Haul  Direction  From   To   Volume  Average       Cost
    H1    ahead         0  300  200 yd³   300 yd    $600.00
    H2    ahead       400  900  200 yd³   500 yd  $1,000.00

    Site   Kind  Station   Volume  Capacity     Cost
    Copse  pit       400  200 yd³   200 yd³  $200.00

    Nothing else is dumped or bought.

    200 yd³ of cut shrinks by 0% when it's packed.
    200 yd³ dug + 200 yd³ bought = 400 yd³ placed + 0 yd³ dumped

    Digging      $0.00
    Hauling  $1,600.00
    Dumping      $0.00
    Buying     $200.00
    Total    $1,800.00

    """
  with_tool(() => {
    options = "--haul 0.01 --dump 1 --buy 7.50"
    expect run_with_sites(options, rows, quotes) == CommandResult { stdout: expected }
  })
}

test "Knoll and knoll are two sites, and serve a route with decimals" with scenarios {
  rows = "station,cut,fill\n0,99.8,0\n100,0,600.25\n200,0,0\n"
  quotes = "name,kind,station,price,capacity\nKnoll,pit,100,1,300\nknoll,pit,200,2,150\n"
  expected = """
    Hauling pays for up to 1,000 yd.

    Haul  Direction  From   To   Volume  Average     Cost
    H1    ahead         0  100  100 yd³   100 yd  $100.00
    H2    back        200  100  150 yd³   100 yd  $150.00

    Site   Kind  Station   Volume  Capacity     Cost
    Knoll  pit       100  300 yd³   300 yd³  $300.00
    knoll  pit       200  150 yd³   150 yd³  $300.00

         Station  Volume
    Buy      100  50 yd³

    100 yd³ of cut shrinks by 0% when it's packed.
    100 yd³ dug + 500 yd³ bought = 600 yd³ placed + 0 yd³ dumped

    Digging      $0.00
    Hauling    $250.00
    Dumping      $0.00
    Buying   $1,000.00
    Total    $1,250.00

    """
  with_tool(() => {
    expect run_with_sites(dear_rates, rows, quotes) == CommandResult { stdout: expected }
  })
}

test "headings alone change neither the report nor the diagram" with scenarios {
  (rows, options) = (each(road, "station,cut,fill\n0,5,5"), each("{rates}", "{rates} --svg -"))
  with_tool(() => {
    expect run_with_sites(options, rows, "name,kind,station,price\n")
      == run_command(options, input: rows)
  })
}
