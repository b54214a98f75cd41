# Notes

## Open questions
None.

## What must always hold
1. After shrinkage, soil dug plus soil bought equals soil placed plus soil dumped, in whole cubic
   yards. Pits count as bought, and tips as dumped.
2. No haul crosses a point marked impassable.
3. Soil is never carried so far that dumping it and buying more would be cheaper.
4. No other way of moving the rounded volumes that keeps clear of the impassable stations, and within
   the sites' capacities, costs less before the costs are rounded to cents.
5. Every volume on the report and the sheet is a whole number, and rounding doesn't pile up. The totals
   of cut, of packed cut and of fill are each within half a cubic yard of the exact one, each station is
   within one, and the totals partway along the road are within two. A station whose packed cut exactly
   meets its fill has no soil hauled to or from it, dumped or bought on its account.
6. No pit gives, and no tip takes, more than its capacity. A pit's soil only goes into fills, and a tip
   only takes soil from cuts, even when they're free. Soil that's dumped or bought at the flat prices is
   never hauled.
7. The volumes, distances and dollars shown are the plan's own, apart from rounding. Wherever soil is
   carried, just one haul shows it, from end to end, and points the way that it goes. Each site, and each
   station's dump or purchase, is in exactly one of the sheet's rows, and those add up to its heading.
8. All that's written in a route or a sites file is read, or the file is refused. Thousands separators
   and empty columns never change the report or the diagram.
9. `--svg` never replaces a file that has anything in it, unless it begins with `<svg`.

## Other rules

### The plan
- No distance is hauled free, and a flat price for dumping or buying includes its trip.
- A station's volumes sit at that one point. Its cut goes into its own fill first, with no haul. At an
  impassable station, the difference is dumped or bought there.
- A site's soil isn't dug, and doesn't shrink.
- Any plan that ties for the cheapest may be chosen, as at exactly the distance where hauling costs the
  same as dumping and buying.
- Cuts and fills are each rounded by their running total, which takes the balanced stations first and
  then the others, both in road order. So two equal cuts, or two equal fills, may differ by one in the
  plan, and a balanced station's fraction may be made up before it.

### Numbers
- Prices have up to four decimal places, and go up to $1,000,000. The haul price must be above 0.
- Shrinkage has up to two decimal places, and is from 0 to under 100. Soil can't swell.
- Stations go from 0 to 100,000,000, and can't be written as `12+50`. Heights go to a billion either
  side of 0.
- A cut or a fill is held to its range as it's written, before any rounding. Zeros may follow its two
  decimal places, as in `5.2500`, unless that makes just three digits after the point. `.5` is read, but
  `5.` is refused. An exponent is read only as a station's would be. So `1e+05` and `1.000e+05` are read,
  but not `1.25E+03` or `1.23457e+06`, which may have lost digits, or `1.25e+1`.
- In a number with thousands separators, the first group has one to three digits and doesn't begin with
  0, and each later one has three. It may have a sign and decimals. Any other comma in a number is
  refused. Options have no separators.

### Files
- Headings may be in any order or case. An unknown one is refused, and so is anything under a blank one,
  so that a barrier can't be lost. A sites file needs its four required headings even if it has no sites,
  so an empty file is a mistake.
- Blank rows are skipped, even above the headings. Any other row needs a cell for every column, even one
  with a blank heading.
- Lines end in LF or CR LF. CR alone is refused. Inside quotes it counts as a line break, so it can't
  share a cell with a comma.
- `Knoll` and `knoll` are two sites. Spaces around a name don't count.
- `--svg` looks at its file before any input is read, and again just before saving. A file that it can't
  read is left alone, with exit 2. Devices and pipes are written to. Standard output and standard error
  count as devices under their names in /dev and /proc/self, even if they're redirected to a file. Any
  other link is judged by the file that it leads to.

### The report and the sheet
- A haul's From and To are its farthest ends.
- Sites are listed in road order, and then file order, whether or not they're used.
- With fewer than two `ground` heights, the profile is sketched from the volumes as they're written,
  and says so.
- From 100 billion, a number on the surplus axis is written as in `2.5e12`.
- Dumps at neighboring stations share one label, which names the first and last of those stations. So do
  purchases.
- A label or an arrow that has no room is left out. A station's or a site's name has room if it fits
  inside its panel, above all that's drawn, anywhere over or just beside its station. Labels that can be
  centered near their stations choose first.
- A used site is marked where the curve leaves its station, so the marks of sites that share one lie on
  top of each other. In the sheet's table, a name that's too long for its column is squeezed, not cut.
