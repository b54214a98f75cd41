# Notes

## Open questions
- **Is "every yard they carry it" a distance?** It's taken to be one. So stations are whole yards
  along the road, not feet or `12+50`, and no distance is hauled free.
- **Where can soil be dumped or bought?** At any station, for a flat price that includes the trip to
  the tip or from the pit.
- **Are prices for soil in the ground, or packed?** Digging is paid on the volume in the ground.
  Hauling, dumping and buying are paid on the packed volume, which is the one that balances.

## What must always hold
1. After shrinkage, soil dug plus soil bought equals soil placed plus soil dumped, in whole cubic
   yards.
2. No haul crosses a point marked impassable.
3. Soil is never carried so far that dumping it and buying more would be cheaper.
4. No other way of moving the soil costs less.
5. Rounding doesn't pile up: the packed total is within half a cubic yard of the exact one, however
   many stations there are.
6. Wherever soil is carried, a haul shows it, and points the way that it goes.
