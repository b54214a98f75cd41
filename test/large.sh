#!/bin/sh
# Runs the built program on long routes, with every number at its limit.
set -eu

expect_text() {
  grep -qF -- "$2" "$1" || { echo "expected '$2' in $1, but got: $(tail "$1")"; exit 1; }
}

# One hill and one valley. Each of 10^14 cubic yards goes an average of 50,000,000 yards.
awk 'BEGIN {
  print "station,cut,fill"
  for (i = 1; i <= 200000; i++) printf "%d,%s\n", 500 * i, i <= 100000 ? "1000000000,0" : "0,1000000000"
}' > hill.csv
"$PROGRAM" hill.csv --haul 0.02 --dump 1000000 --buy 1000000 --dig 1000000 --svg hill.svg > out
expect_text out '100,000,000,000,000 yd³  50,000,000 yd  $100,000,000,000,000,000,000.00'
expect_text hill.svg '$200,000,000,000,000,000,000.00'

# The dearest haul there can be.
printf 'station,cut,fill\n0,1000000000,0\n100000000,0,1000000000\n' > far.csv
"$PROGRAM" far.csv --haul 1000000 --dump 1000000 --buy 1000000 --svg far.svg > out
expect_text out 'Nothing is hauled.'

# A haul between every two stations.
awk 'BEGIN {
  print "station,cut,fill"
  for (i = 0; i < 100000; i++) printf "%d,%s\n", 10 * i, i % 2 ? "0,7" : "7,0"
}' > bumps.csv
"$PROGRAM" bumps.csv --haul 0.01 --dump 2 --buy 3 --svg bumps.svg > out
expect_text out 'Total    $35,000.00'
expect_text bumps.svg '>H50000<'

# A spreadsheet's export, with a row in the sheet's table for every station.
awk 'BEGIN {
  print " ,station,cut,fill, ,"
  most = "\"1,000,000,000\""
  for (i = 1; i <= 100000; i++) printf ",%d,%s,,\r\n", 1000 * i, i % 2 ? most ",0" : "0," most
}' > export.csv
"$PROGRAM" export.csv --haul 0.01 --dump 2 --buy 3 --svg export.svg > out
expect_text out 'Total    $250,000,000,000,000.00'
rows=$(grep -c "class='cell end'.*>1,000,000,000 yd³<" export.svg)
[ "$rows" = 100000 ] || { echo "expected 100000 dumps and purchases, but got $rows"; exit 1; }
