#!/bin/sh
# Tests the output and exit codes of the built program, $PROGRAM. It runs in an empty folder.
set -eu

# Runs a command, saves what it prints in the files out and err, and checks its exit code.
expect_exit() {
  expected_code=$1
  shift
  code=0
  "$@" > out 2> err || code=$?
  if [ "$code" != "$expected_code" ]; then
    echo "$*: expected exit code $expected_code, but got $code: $(cat err)"
    exit 1
  fi
}

expect_text() {
  grep -qF -- "$2" "$1" || { echo "expected '$2' in $1, but got: $(cat "$1")"; exit 1; }
}

rates='--haul 0.01 --dump 2 --buy 3'

printf 'station,cut,fill\n0,1000,0\n100,0,500\n' > road.csv
expect_exit 0 "$PROGRAM" road.csv $rates
expect_text out '1,000 yd³ dug + 0 yd³ bought = 500 yd³ placed + 500 yd³ dumped'
expect_text out 'Total    $1,500.00'

ln -s road.csv link.svg
expect_exit 2 "$PROGRAM" road.csv $rates --svg link.svg
expect_text err 'would overwrite link.svg'
expect_text road.csv 'station,cut,fill'

expect_exit 2 "$PROGRAM" $rates --svg link.svg < road.csv
expect_text road.csv 'station,cut,fill'

printf 'name,kind,station,price\nHollow,tip,0,0.50\n' > sites.csv
expect_exit 0 "$PROGRAM" road.csv $rates --sites sites.csv
expect_text out 'Total    $750.00'

ln -s sites.csv sites.svg
expect_exit 2 "$PROGRAM" road.csv $rates --sites sites.csv --svg sites.svg
expect_text err 'would overwrite sites.svg'
expect_text sites.csv 'Hollow'

# A device, a pipe and a stream that's redirected to a file all have nothing to lose.
expect_exit 0 "$PROGRAM" road.csv $rates --svg /dev/null
mkfifo pipe
timeout 60 cat pipe > piped &
expect_exit 0 "$PROGRAM" road.csv $rates --svg pipe
wait
expect_text piped '</svg>'

for stream in /dev/stdout /dev/stderr /dev/fd/1 /dev/fd/2 /proc/self/fd/1 /proc/self/fd/2; do
  echo earlier > log
  "$PROGRAM" road.csv $rates --svg $stream >> log 2>&1
  expect_text log earlier
  expect_text log '</svg>'
done

expect_exit 2 "$PROGRAM" road.csv $rates --sites .

expect_exit 2 "$PROGRAM" missing $rates
expect_text err 'no such file or folder'

expect_exit 0 "$PROGRAM" --help
expect_text out usage
