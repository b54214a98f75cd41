# Notes

## Open questions
None.

## What must always hold
1. After shrinkage, soil dug plus soil bought equals soil placed plus soil dumped, in whole cubic
   yards. Pits count as bought, and tips as dumped.
2. No haul crosses a point marked impassable.
3. Soil is never carried so far that dumping it and buying more would be cheaper.
4. No other way of moving the soil that keeps clear of the impassable stations, and within the sites'
   capacities, costs less before rounding.
5. Rounding doesn't pile up: the totals of cut, of packed cut and of fill are each within half a cubic
   yard of the exact one, however many stations there are. Each station is within a cubic yard, and the
   totals partway along the road are within two.
6. Wherever soil is carried, just one haul shows it, from end to end, and points the way that it goes.
7. A pit's soil only goes into fills, and a tip only takes soil from cuts, even when they're free. Soil
   that's dumped or bought at the flat prices is never hauled.
8. The volumes, distances and dollars shown are the plan's own, apart from rounding.
9. The sheet's rows of sites, dumps and purchases add up to just the soil dumped and the soil bought
   that its heading gives. Each site, and each station's dump or purchase, is in exactly one row.
10. Thousands separators and empty columns never change the report or the diagram, and nothing that's
    written in a route or a sites file is silently dropped because of them.
11. No pit gives, and no tip takes, more than its capacity.
12. Every volume on the report and the sheet is a whole number.
13. A route in whole cubic yards has the same plan and numbers, on the report and the sheet, as it did
    before decimals were read.
14. `--svg` never replaces a file that has anything in it, unless it begins with `<svg`.
15. Every row of a route or a sites file is read, or the file is refused.
16. A station whose packed cut exactly meets its fill has no soil hauled to or from it, dumped or bought
    on its account.

## Other rules
- Stations are whole yards along the road, not feet or `12+50`, and no distance is hauled free.
- Soil can be dumped or bought at any station, without limit, for a flat price that includes its trip.
  The flat prices alone set how far "hauling pays for".
- A site serves its own station with no haul. Along the road, its soil is part of the haul that carries
  it. Its track is charged in the site's own cost, and isn't part of any haul.
- A site's soil isn't dug, and doesn't shrink.
- Digging is paid on the volume in the ground, in the whole cubic yards that the report gives. Hauling,
  dumping and buying are paid on the packed volume, which is the one that balances.
- A station's volumes sit at that one point. Its cut goes into its own fill first, with no haul.
- No haul starts or ends at an impassable station, since its row can't say which bank it means. So its
  own difference is dumped or bought there.
- At exactly the distance where hauling costs the same as dumping and buying, either may be chosen.
  So may any other plan that ties for the cheapest.
- Cuts and fills are each rounded along the whole road, by their running total, with a half going up.
  Each total takes the balanced stations first, and then the others, both in road order. So two equal
  cuts, or two equal fills, may differ by one in the plan, and a balanced station's fraction may be made
  up before it, or across a barrier.
- A haul may still pass a balanced station, and a pit or a tip there is used like any other.
- A cut shrinks as it's written, and is only then rounded. So 10.6 yd³ at 50% is shown as 11 of cut
  and 5 dug.
- Each haul's cost, each site's, the digging, and the dumping and buying at the flat prices are rounded
  half up to a cent, and then added.
- A haul's From and To are its farthest ends. Its average distance is rounded to a whole yard.
- Prices have up to four decimal places, and go up to $1,000,000. The haul price must be above 0.
- Shrinkage has up to two decimal places, and is from 0 to under 100. Soil can't swell.
- Stations go from 0 to 100,000,000, volumes to a billion, and heights to a billion either side of 0.
  A cut or a fill is held to that as it's written, before any rounding.
- A cut or a fill has up to two decimal places. Zeros may follow them, as in `5.2500`, unless that makes
  just three digits after the point. `.5` is read, but `5.` is refused.
- A cut or a fill with an exponent is read only as a station would be. So `1e+05` and `1.000e+05` are
  read, but not `1.25E+03` or `1.23457e+06`, which may have lost digits, or `1.25e+1`.
- An unknown column is refused, so that a misspelled `impassable` can't be lost. Headings may be in any
  order or case, and blank rows are skipped, even above the headings.
- A column with a blank heading is ignored if all its cells are blank. Anything in one is refused, since
  it might be a barrier that lost its heading. A row still needs a cell for every column.
- A quoted number in a route may have commas between its thousands. The first group has one to three
  digits and doesn't begin with 0, and each later one has three. It's then read as it would be without
  them, with any sign or decimals. Any other comma in a number is refused. Options have no separators.
- Lines end in LF or CR LF. CR alone is refused. Inside quotes it counts as a line break, so it can't
  share a cell with a comma.
- A sites file is read by all those rules for a route's CSV. It needs its four required headings even
  if it has no sites, so an empty file is a mistake.
- `Knoll` and `knoll` are two sites. Spaces around a name don't count.
- Sites are listed in road order, and then file order, whether or not they're used.
- With fewer than two `ground` heights, the profile is sketched from the volumes as they're written,
  and says so.
- On the diagram, dumps at neighboring stations share one label, which names the first and last of
  those stations. So do purchases.
- From 100 billion, a number on the surplus axis is written as in `2.5e12`.
- A label or an arrow that has no room is left out. The tables under the diagram still have every haul,
  site, dump and purchase.
- A station's or a site's name has room if it fits inside its panel, above all that's drawn, anywhere over
  or just beside its station. Labels that can be centered near their stations choose first.
- A used site is marked where the curve leaves its station, so the marks of sites that share one lie on
  top of each other. In the sheet's table, a name that's too long for its column is squeezed, not cut.
- `--svg` looks at its file before any input is read, and again just before saving. A file that it can't
  read is left alone, with exit 2.
- Standard output and standard error count as devices under their names in /dev and /proc/self, even if
  they're redirected to a file. Any other link is judged by the file that it leads to.
