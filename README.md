# masshaul

masshaul is a command for road estimators, who have to price a road's earthwork. Building a road means
digging soil out of the high ground, which is called *cut*, and packing it into the low ground, which is
called *fill*. You give masshaul the cut and the fill at each station along the road, and your prices. It
works out the cheapest plan, and prints what's hauled, dumped and bought, and what that costs. It can also
draw the plan as a mass-haul diagram.

## A first estimate

Run these commands in this folder. They build the program, save a route of five stations and price it.

    stet build
    printf 'station,cut,fill\n0,1000,0\n100,0,300\n200,0,200\n900,0,600\n950,100,0\n' > tmp/road.csv
    tmp/main tmp/road.csv --haul 0.01 --dump 2 --buy 3 --dig 4 --shrink 10

The last one prints this report:

    Hauling pays for up to 500 yd.

    Haul  Direction  From   To   Volume  Average     Cost
    H1    ahead         0  200  500 yd³   140 yd  $700.00
    H2    back        950  900   90 yd³    50 yd   $45.00

          Station   Volume
    Dump        0  400 yd³
    Buy       900  510 yd³

    1,100 yd³ of cut shrinks by 10% when it's packed.
    990 yd³ dug + 510 yd³ bought = 1,100 yd³ placed + 400 yd³ dumped

    Digging  $4,400.00
    Hauling    $745.00
    Dumping    $800.00
    Buying   $1,530.00
    Total    $7,475.00

The 1,000 yd³ that are dug at station 0 pack down to 900, and the next two fills take 500 of them. The
fill at station 900 needs soil too, but carrying it there would cost $9 a cubic yard, and dumping it and
buying more costs $5. So the other 400 yd³ are dumped. That fill gets 90 yd³ from the cut at station 950,
and the rest is bought.

Add `--svg` to save the diagram, which opens in a browser. This command draws a longer road, with a creek
that trucks can't cross:

    tmp/main examples/mill-creek.csv --shrink 12 --dig 3.50 --haul 0.02 --dump 3 --buy 8 --svg tmp/road.svg

## Options

| Option | Meaning |
|-|-|
| `--haul` | Dollars to carry a packed cubic yard one yard. Required. |
| `--dump`, `--buy` | Dollars to dump or to buy a packed cubic yard, at any station and without limit. Required. |
| `--dig` | Dollars to dig a cubic yard out of the ground. 0 by default. |
| `--shrink` | The percentage of its volume that soil loses when it's packed. 0 by default. |
| `--sites` | A CSV file of borrow pits and tips, each with its own place, price and limit. |
| `--svg` | Where to save the diagram. With `-`, it's printed in place of the report. |

An option that's given twice exits with 2, and the message names it. So pits and tips go in one file.

`--svg` replaces a file only if it's empty or begins with `<svg`. For any other file, the command says
that it would overwrite it, leaves it alone, prints no report and exits with 2.

The command exits with 1 for a mistake in the route or the sites, 2 for a bad option or an unreadable file,
and 3 if it can't write its output.

## The route

The route is a CSV file with a row for each station. If you name no file, it's read from standard input.

| Column | Meaning |
|-|-|
| `station` | Whole yards along the road, in increasing order. |
| `cut` | Cubic yards to dig here, as they lie in the ground, from 0 to a billion, with up to two decimal places. Blank is 0. |
| `fill` | Cubic yards needed here, packed, from 0 to a billion, with up to two decimal places. Blank is 0. |
| `impassable` | Optional. `yes` if no soil can be carried past this station. No haul starts or ends here either, since the row can't say which bank it means. Volumes to be hauled need a row of their own beside it. |
| `ground`, `grade` | Optional. The heights of the ground and the finished road, for the profile. |
| `name` | Optional. A label for the profile. |

A spreadsheet's export can be read as it is. A quoted number may have thousands separators, as in
`"5,000"` or `"1,250.12"`, but a comma is never a decimal point. A cut or a fill such as `5.000` is
refused, since it may mean five thousand. A column with a blank heading is ignored, so long as all its
cells are blank.

A cell that holds both a line break and a comma is refused, with the line where its row begins. That's
what two stray quotation marks, such as ditto marks, make of the rows between them. A quoted name may
have commas, or run over several lines, but not both.

The plan, the report and the sheet are in whole cubic yards. Each station's fraction is carried on to
the next, so five fills of 0.4 place 2 yd³, and a lone fill of 250.5 places 251. A cut shrinks before
it's rounded. Digging is paid on the whole cubic yards of cut that the report gives.

A station is *balanced* if its cut, after shrinkage and before any rounding, exactly equals its fill. It
then has nothing over or short in the plan, and the other stations make up its fraction. The totals of
cut, soil dug and soil placed are the nearest whole cubic yard, with a half going up. Each station's packed
cut and fill are less than a cubic yard from exact, and totals partway along the road are within two.

## Pits and tips

`--sites` names a CSV file of up to 100 sites, in any order. It's read by the same rules as the route.

| Column | Meaning |
|-|-|
| `name` | Not blank, on one line, and not repeated. |
| `kind` | `pit`, which sells soil, or `tip`, which takes it, in any case. |
| `station` | Where its track meets the road. It must be a passable station of the route. Sites may share one. |
| `price` | Dollars for a packed cubic yard. |
| `capacity` | Optional. Whole packed cubic yards, up to a billion. Blank is unlimited. |
| `offset` | Optional. The track's length in whole yards, up to 100,000. Blank is 0. |

The plan chooses each site's volume, along with the hauls and what's dumped and bought at the flat
prices. A site costs its volume × (price + offset × the haul price). Along the road, its soil is part
of the haul that carries it.

Say that four fills need 650 yd³, and Hill Farm will sell 500 of it:

    printf 'name,kind,station,price,capacity,offset\nHill Farm,pit,200,1.50,500,50\n' > tmp/sites.csv
    printf 'station,cut,fill\n0,0,300\n200,0,100\n300,0,200\n1000,0,50\n' |
      tmp/main --sites tmp/sites.csv --haul 0.01 --dump 2 --buy 8

That prints:

    Hauling pays for up to 1,000 yd.

    Haul  Direction  From   To   Volume  Average     Cost
    H1    back        200    0  200 yd³   200 yd  $400.00
    H2    ahead       200  300  200 yd³   100 yd  $200.00

    Site       Kind  Station   Volume  Capacity       Cost
    Hill Farm  pit       200  500 yd³   500 yd³  $1,000.00

         Station   Volume
    Buy        0  100 yd³
    Buy    1,000   50 yd³

    0 yd³ of cut shrinks by 0% when it's packed.
    0 yd³ dug + 650 yd³ bought = 650 yd³ placed + 0 yd³ dumped

    Digging      $0.00
    Hauling    $600.00
    Dumping      $0.00
    Buying   $2,200.00
    Total    $2,800.00

With its 50 yards of track, the farm's soil costs $2.00 at the road. The fill at its own station takes
100 yd³ with no haul. It costs $3.00 at station 300, which takes 200, and $4.00 at station 0, which
gets the last 200. The other 150 yd³ are bought at the flat $8.00. Buying is $1,000 + $1,200.

For a longer example, add `--sites examples/mill-creek-sites.csv` to the Mill Creek command above.

## Reading the diagram

The upper panel is the ground profile. The lower one is the running surplus, which is all the soil dug so
far along the road, less all that's been placed.

The running surplus steps up at each cut and down at each fill. Each loop between it and a balance
line is one haul: blue above the line goes ahead, to higher stations, and amber below it goes back.
A loop's area is in proportion to its cost. What no loop balances is dumped (red) or bought (green).

A pit's soil counts as cut, and a tip's as fill. Each site that's used has a triangle on the curve at
its station, green and pointing up for a pit, or red and pointing down for a tip.

Under the diagram are tables of every haul, every site, and every dump and purchase at the flat
prices, in order along the road. Neighboring stations that all dump, or all buy, share a row, from the lowest to the highest.

## Limits

- An unquoted `5,000` in a row that also lacks a cell is read as two cells, with no warning. Under
  `station,cut,fill,name`, the row `0,5,000,0` is a cut of 5.
- The profile is drawn straight across a blank height, so it may shade a cut as a fill there. The numbers
  aren't affected.
- A very long site name in capitals may be printed over its kind in the sheet's table, and run out of its
  label. Widths are estimated, so a station's name in capitals may overrun its label and the profile too.
- Time and memory grow with the route. A million stations take about a second and 400 MB. With `--svg`,
  they took up to seven seconds and 1.7 GB, on routes that were made to have long tables. With 100 sites,
  100,000 stations took up to a second and a half, and a million up to 30 seconds, on routes that were
  made to be slow.

## What's proved

Stet's compiler proves these four rules for every route, with or without sites:

- After shrinkage, soil dug plus soil bought equals soil placed plus soil dumped, in whole cubic
  yards, with pits counted as bought and tips as dumped. Those totals are the plan's own. No soil
  appears or vanishes at any one station, either.
- No haul crosses an impassable station, starts at one or ends at one.
- No soil is carried so far that dumping it and buying more, at the flat prices, would be cheaper.
  "Hauling pays for up to" gives the longest distance, in whole yards, that keeps this rule.
- No other plan for the same rounded volumes costs less, if it keeps within the sites' capacities and
  carries nothing to, from or past an impassable station. That compares exact costs. Rounding them to
  cents moves the total by at most half a cent for each haul and each site, and a cent and a half more.

The proofs start from the stations, sites, prices and shrinkage as they were read, and end at the numbers
that are handed to the report and the drawing.

The plan is made after cuts and fills have been rounded to whole cubic yards, and what's proved of it is
about those rounded volumes. A station that isn't balanced has its cut and its fill rounded separately, and
fractions are carried along the whole road, even past an impassable station. So it may be left a cubic
yard over or short, and the plan pays to haul, dump or buy that yard. No limit is proved on what those
yards add to the cost.

These are proved for every route too:

- There's a plan, with totals and costs. Working them out ends, and nothing overflows. It could
  still run out of memory.
- No pit gives, and no tip takes, more than its capacity.
- A balanced station has nothing over or short. Nothing is dumped or bought there at the flat prices, and
  the load that passes it only changes by what its own pits and tips give or take.
- Each station's packed cut, and its fill, is less than a cubic yard from its exact volume. The soil dug
  and the soil placed are the nearest whole cubic yard, with a half going up.
- The total of each up to any station is within a cubic yard and a half. It's the nearest whole one unless
  some balanced station has a fraction in its fill.
- The total cut in the ground is the nearest whole cubic yard too, and digging is paid on that. It's
  never less than the soil dug, and with no shrinkage they're the same.
- Wherever soil is carried, just one haul shows it, and points the way that it goes. Each haul is a
  whole loop, on a level balance line.
- A pit's soil only goes into fills, and a tip only takes soil from cuts: nothing that's bought has a
  way to get to where any is tipped or dumped, even at its own station.
- At the flat prices, nothing is bought and then hauled, or hauled and then dumped.
- A haul's volume is the soil that it picks up, and its average distance is right to the nearest
  yard. The hauls' volumes add up to all that the stations have to spare, counting their sites, less
  what's dumped at the flat price.
- The rows that are handed to the table of dumps and purchases, together with the sites' volumes,
  add up to just the soil dumped and the soil bought. They go in order, and each station's dump or
  purchase is in exactly one. Each row is a whole run of neighboring stations, and has their volume.
- Each haul's cost, each site's with its track, the digging, and the dumping and buying at the flat
  prices are exact amounts rounded half up to a cent. Tips are added to Dumping, and pits to Buying.
  The total is the sum of them all.

It's also proved that the command writes no file but the diagram, and only after a check that it's safe to
save. What that check allows is only tested.

## What's only tested

- **Reading the input is only tested.** That covers the route, the sites and the options, and passing them
  to the planner. It includes finding each site's station, refusing an impassable one, and the sites' order.
  Generated routes are read the same with thousands separators and empty columns as without, and
  generated volumes are read back to the hundredth. Generated rows with stray quotation marks and missing
  cells are all read, or else refused.
- **The report's text is only tested,** including which end of a haul is From. The whole command is run on
  routes that were worked out by hand, and on small generated ones, with and without decimals, whose
  printed totals are compared with a brute-force model's.
- **The drawing is only tested.** Generated diagrams are measured against their own axes, for the curve, the
  shading, the balance lines, the dumps, the purchases, their labels, the sites' marks and the
  barriers. Uncrowded ones must have their labels. Their sites, dumps and purchases are read back from
  the tables, and compared with the heading. The hauls' labels, the heading, the table of hauls and
  the sites' other cells are read on examples. With decimals, generated sheets show only whole volumes.
  Any two names of up to 189 characters must be inside a generated profile, with lines to their stations.
- **The exit codes are only tested,** and so is which files `--svg` replaces. That's tried on generated
  files, written before the run or during it.

In that code, and in dividing out an average distance, overflow and indexes are checked at run time.

## Changing it

`stet prove` checks the proofs, and `stet test --scripts` runs the tests. Each module's tests are beside it
in src/, and those of the whole command are in src/main.tests and src/command/. NOTES.md has the rules that
a change must keep, and the smaller ones that this page leaves out.
