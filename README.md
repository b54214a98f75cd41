# masshaul

Plans the cheapest way to move soil along a road. It prints what's hauled, dumped and bought, and
what that costs. It also draws a mass-haul diagram as SVG: the ground profile, and under it the
running surplus, with its balance lines and shaded hauls.

    stet build
    tmp/main examples/mill-creek.csv --shrink 12 --dig 3.50 --haul 0.02 --dump 3 --buy 8 --svg tmp/road.svg

| Option | Meaning |
|-|-|
| `--haul` | Dollars to carry a packed cubic yard one yard. Required. |
| `--dump`, `--buy` | Dollars to dump or to buy a packed cubic yard. Required. |
| `--dig` | Dollars to dig a cubic yard out of the ground. 0 by default. |
| `--shrink` | The percentage of its volume that soil loses when it's packed. 0 by default. |
| `--svg` | Where to save the diagram. With `-`, it's printed in place of the report. |

## The route

The route is a CSV file, or standard input, with a row for each station.

    printf 'station,cut,fill\n0,500,0\n100,0,300\n900,0,200\n' | tmp/main --haul 0.01 --dump 2 --buy 3

| Column | Meaning |
|-|-|
| `station` | Whole yards along the road, in increasing order. |
| `cut` | Whole cubic yards to dig here, as they lie in the ground. Blank is 0. |
| `fill` | Whole cubic yards needed here, packed. Blank is 0. |
| `impassable` | Optional. `yes` if no soil can be carried past this station. |
| `ground`, `grade` | Optional. The heights of the ground and the finished road, for the profile. |
| `name` | Optional. A label for the profile. |

It exits with 1 for a mistake in the route, 2 for a bad option or an unreadable file, and 3 if it
can't write its output.

## Reading the diagram

The running surplus steps up at each cut and down at each fill. Each loop between it and a balance
line is one haul: blue above the line goes ahead, to higher stations, and amber below it goes back.
A loop's area is in proportion to its cost. What no loop balances is dumped (red) or bought (green).

## What's proved

For every plan that it makes:

- After shrinkage, soil dug plus soil bought equals soil placed plus soil dumped, in whole cubic
  yards. None appears or vanishes at any one station, either.
- No haul crosses an impassable station.
- No haul is so long that dumping its soil and buying more would be cheaper.
- No other way of hauling, dumping and buying costs less, before costs are rounded to cents.
- The packed total is within half a cubic yard of the exact one.
- Wherever soil is carried, there's a haul that points the way that it goes.

Only tested: reading the route and the options, each haul's volume and average distance, that its
balance line is level, the dollar amounts shown, the report and the drawing. Overflow and indexes are
checked at run time. A million stations take about five seconds and under a gigabyte.
