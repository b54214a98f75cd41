# masshaul

Plans the cheapest way to move soil along a road. It prints what's hauled, dumped and bought, and
what that costs. It also draws a mass-haul diagram as SVG: the ground profile, and under it the
running surplus, with its balance lines and shaded hauls.

    stet build
    tmp/main examples/mill-creek.csv --shrink 12 --dig 3.50 --haul 0.02 --dump 3 --buy 8 --svg tmp/road.svg

| Option | Meaning |
|-|-|
| `--haul` | Dollars to carry a packed cubic yard one yard. Required. |
| `--dump`, `--buy` | Dollars to dump or to buy a packed cubic yard. Required. |
| `--dig` | Dollars to dig a cubic yard out of the ground. 0 by default. |
| `--shrink` | The percentage of its volume that soil loses when it's packed. 0 by default. |
| `--svg` | Where to save the diagram. With `-`, it's printed in place of the report. |

## The route

The route is a CSV file, or standard input, with a row for each station.

    printf 'station,cut,fill\n0,500,0\n100,0,300\n900,0,200\n' | tmp/main --haul 0.01 --dump 2 --buy 3

| Column | Meaning |
|-|-|
| `station` | Whole yards along the road, in increasing order. |
| `cut` | Whole cubic yards to dig here, as they lie in the ground. Blank is 0. |
| `fill` | Whole cubic yards needed here, packed. Blank is 0. |
| `impassable` | Optional. `yes` if no soil can be carried past this station. No haul starts or ends here either, since the row can't say which bank it means. Volumes to be hauled need a row of their own beside it. |
| `ground`, `grade` | Optional. The heights of the ground and the finished road, for the profile. |
| `name` | Optional. A label for the profile. |

A spreadsheet's export can be read as it is. A quoted number may have thousands separators, as in
`"5,000"` or `"-1,204.5"`, but a comma is never a decimal point. A column with a blank heading is
ignored, so long as all its cells are blank.

It exits with 1 for a mistake in the route, 2 for a bad option or an unreadable file, and 3 if it
can't write its output.

## Reading the diagram

The running surplus steps up at each cut and down at each fill. Each loop between it and a balance
line is one haul: blue above the line goes ahead, to higher stations, and amber below it goes back.
A loop's area is in proportion to its cost. What no loop balances is dumped (red) or bought (green).

Under the diagram, one table has every haul, and another has every dump and purchase, in order along
the road. Neighboring stations that all dump, or all buy, share a row, from the lowest to the highest.

## What's proved

The proofs start from the stations, prices and shrinkage as they were read, and end at the numbers
that are handed to the report and the drawing. For every route:

- There's a plan, with totals and costs. Working them out ends, and nothing overflows. It could
  still run out of memory.
- After shrinkage, soil dug plus soil bought equals soil placed plus soil dumped, in whole cubic
  yards. Those totals are the route's and the plan's own. No soil appears or vanishes at any one
  station, either.
- Each station's cut packs to within a cubic yard of its exact volume. The total up to any station is
  within half a cubic yard.
- No haul crosses an impassable station, starts at one or ends at one.
- No soil is carried so far that dumping it and buying more would be cheaper. The distance that
  "hauling pays for" is the most whole yards at which that's so.
- Wherever soil is carried, just one haul shows it, and points the way that it goes. Each haul is a
  whole loop, on a level balance line.
- Nothing is bought and then hauled, or hauled and then dumped.
- A haul's volume is the soil that it picks up, and its average distance is right to the nearest
  yard. The volumes add up to all that the cuts have to spare, less what's dumped.
- The rows that are handed to the table of dumps and purchases add up to just the soil dumped and the
  soil bought. They go in order, and each station's dump or purchase is in exactly one. Each row is a
  whole run of neighboring stations, and has their volume.
- Each haul's cost, and the digging, dumping and buying, are exact amounts rounded half up to a cent.
  The total is their sum.
- Of all the ways to haul, dump and buy the same packed volumes that carry nothing to, from or past
  an impassable station, none costs less, before costs are rounded. Rounding moves the total by at
  most half a cent for each haul, and a cent and a half more.

## What's only tested

- **Reading the route and the options,** and passing them to the planner. Generated routes are read
  the same with thousands separators and empty columns as without.
- **The report's text,** including which end of a haul is From. The whole command is run on routes
  that were worked out by hand, and on small generated ones, whose printed totals are compared with a
  brute-force model's.
- **The drawing.** Generated diagrams are measured against their own axes, for the curve, the
  shading, the balance lines, the dumps, the purchases, their labels and the barriers. Uncrowded
  ones must have every label. Their dumps and purchases are read back from the table, and compared
  with the heading and the plan. The hauls' labels, the heading and the table of hauls are read on
  examples.
- **The exit codes,** and that `--svg` doesn't replace a route.

In that code, and in dividing out an average distance, overflow and indexes are checked at run time.
A million stations take about a second and 400 MB. With `--svg`, they took up to seven seconds and
1.7 GB, on routes that were made to have long tables.
