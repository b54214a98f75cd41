#!/bin/sh
# Runs the built program on long routes, with every number at its limit.
set -eu

expect_text() {
  grep -qF -- "$2" "$1" || { echo "expected '$2' in $1, but got: $(tail "$1")"; exit 1; }
}

# One hill and one valley. Each of 10^14 cubic yards goes an average of 50,000,000 yards.
awk 'BEGIN {
  print "station,cut,fill"
  for (i = 1; i <= 200000; i++) printf "%d,%s\n", 500 * i, i <= 100000 ? "1000000000,0" : "0,1000000000"
}' > hill.csv
"$PROGRAM" hill.csv --haul 0.02 --dump 1000000 --buy 1000000 --dig 1000000 --svg hill.svg > out
expect_text out '100,000,000,000,000 yd³  50,000,000 yd  $100,000,000,000,000,000,000.00'
expect_text hill.svg '$200,000,000,000,000,000,000.00'

# The dearest haul there can be.
printf 'station,cut,fill\n0,1000000000,0\n100000000,0,1000000000\n' > far.csv
"$PROGRAM" far.csv --haul 1000000 --dump 1000000 --buy 1000000 --svg far.svg > out
expect_text out 'Nothing is hauled.'

# A haul between every two stations.
awk 'BEGIN {
  print "station,cut,fill"
  for (i = 0; i < 100000; i++) printf "%d,%s\n", 10 * i, i % 2 ? "0,7" : "7,0"
}' > bumps.csv
"$PROGRAM" bumps.csv --haul 0.01 --dump 2 --buy 3 --svg bumps.svg > out
expect_text out 'Total    $35,000.00'
expect_text bumps.svg '>H50000<'

# A spreadsheet's export, with a row in the sheet's table for every station.
awk 'BEGIN {
  print " ,station,cut,fill, ,"
  most = "\"1,000,000,000\""
  for (i = 1; i <= 100000; i++) printf ",%d,%s,,\r\n", 1000 * i, i % 2 ? most ",0" : "0," most
}' > export.csv
"$PROGRAM" export.csv --haul 0.01 --dump 2 --buy 3 --svg export.svg > out
expect_text out 'Total    $250,000,000,000,000.00'
rows=$(grep -c "class='cell end'.*>1,000,000,000 yd³<" export.svg)
[ "$rows" = 100000 ] || { echo "expected 100000 dumps and purchases, but got $rows"; exit 1; }

# A takeoff where rounding each station would add 2,000 yd³ of cut, and lose all the fill.
awk 'BEGIN {
  print "station,cut,fill"
  for (i = 1; i <= 200000; i++) printf "%d,\"999,999,999.99\",0.49\n", 500 * i
}' > takeoff.csv
"$PROGRAM" takeoff.csv --haul 0.01 --dump 2 --buy 3 --dig 1000000 --shrink 0.01 --svg takeoff.svg > out
expect_text out '199,999,999,998,000 yd³ of cut shrinks by 0.01%'
expect_text out 'Digging  $199,999,999,998,000,000,000.00'
expect_text takeoff.svg '199,979,999,998,000 yd³ dug + 0 yd³ bought = 98,000 yd³ placed'

# Balanced stations after half a cubic yard of cut, with far more long names than have room.
awk 'BEGIN {
  print "station,cut,fill,name\n0,1,0,"
  for (i = 1; i <= 100000; i++) printf "%d,999999999.9,499999999.95,%040d\n", 1000 * i, i
}' > even.csv
"$PROGRAM" even.csv --haul 0.0001 --dump 2 --buy 8 --shrink 50 --svg even.svg > out
expect_text out 'Nothing is hauled.'
expect_text out 'Total    $2.00'
expect_text even.svg '>00000000000000000000'

# 100 sites on a long hill. Each one moves all the bends before it, which is the slowest case.
awk 'BEGIN {
  print "station,cut,fill"
  for (i = 0; i < 100000; i++) printf "%d,1000000000,0\n", 1000 * i
}' > ridge.csv
awk 'BEGIN {
  print "name,kind,station,price,capacity"
  for (i = 0; i < 100; i++) printf "Tip %d,tip,99999000,%d,1000000000\n", i, 100 - i
}' > tips.csv
"$PROGRAM" ridge.csv --sites tips.csv --haul 0.0001 --dump 1000000 --buy 1000000 --svg ridge.svg > out
expect_text out '99,900,000  99,999,000  99,000,000,000 yd³  50,000 yd  $495,000,000,000.00'
expect_text out 'Dumping  $99,900,005,050,000,000,000.00'
expect_text ridge.svg '>Tip 99<'

# An unlimited tip takes the whole hill, at the end of the longest track.
printf 'name,kind,station,price,offset\nSea,tip,0,900000,100000\n' > sea.csv
"$PROGRAM" ridge.csv --sites sea.csv --haul 0.0001 --dump 1000000 --buy 0 --svg ridge.svg > out
expect_text out '100,000,000,000,000 yd³  unlimited  $90,001,000,000,000,000,000.00'
expect_text ridge.svg 'Nothing else is dumped or bought.'
