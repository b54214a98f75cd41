# Notes

## Open questions
- **Is "every yard they carry it" a distance?** It's taken to be one. So stations are whole yards
  along the road, not feet or `12+50`, and no distance is hauled free.
- **Where can soil be dumped or bought?** At any station, for a flat price that includes the trip to
  the tip or from the pit.
- **Are prices for soil in the ground, or packed?** Digging is paid on the volume in the ground.
  Hauling, dumping and buying are paid on the packed volume, which is the one that balances.
- **May a haul start or end at an impassable station?** The spec only says that none crosses one. It's
  taken that it may not, since the row doesn't say which bank its volumes are on. That can cost more:
  a fill on a river's row is bought, even if a cut ten yards away is dumped. To have it hauled, give
  it a row of its own beside the river's.

## What must always hold
1. After shrinkage, soil dug plus soil bought equals soil placed plus soil dumped, in whole cubic
   yards.
2. No haul crosses a point marked impassable.
3. Soil is never carried so far that dumping it and buying more would be cheaper.
4. No other way of moving the soil that keeps clear of the impassable stations costs less.
5. Rounding doesn't pile up: the packed total is within half a cubic yard of the exact one, however
   many stations there are. Each station is within a cubic yard.
6. Wherever soil is carried, just one haul shows it, from end to end, and points the way that it goes.
7. Hauls only pair cuts with fills. Nothing is bought and then hauled, or hauled and then dumped.
8. The volumes, distances and dollars shown are the plan's own, apart from rounding.

## Other rules
- A station's volumes sit at that one point. Its cut goes into its own fill first, with no haul.
- Nothing is carried to or from an impassable station, so its own difference is dumped or bought there.
- At exactly the distance where hauling costs the same as dumping and buying, either may be chosen.
- Shrinkage is rounded along the whole road, so two equal cuts may pack to volumes that differ by one.
- Each haul's cost, and the digging, dumping and buying, are rounded half up to a cent, and then added.
- A haul's From and To are its farthest ends. Its average distance is rounded to a whole yard.
- Prices have up to four decimal places, and go up to $1,000,000. The haul price must be above 0.
- Shrinkage has up to two decimal places, and is from 0 to under 100. Soil can't swell.
- Stations go from 0 to 100,000,000, volumes to a billion, and heights to a billion either side of 0.
- An unknown column is refused, so that a misspelled `impassable` can't be lost. Headings may be in any
  order or case, and blank rows are skipped, even above the headings.
- A quoted name may run over several lines, but not if it has as many commas as a row. That's refused,
  so that two ditto marks (`"`) can't hide the rows between them.
- With fewer than two `ground` heights, the profile is sketched from the volumes, and says so.
- On the diagram, dumps at neighboring stations share one label, which names the first and last of
  those stations. So do purchases.
- From 100 billion, a number on the surplus axis is written as in `2.5e12`.
- A label or an arrow that has no room is left out. The table under the diagram has every haul.
- `--svg` replaces an existing file, unless it holds a valid route, whether or not it's this run's.
