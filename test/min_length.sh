#!/bin/sh
# Leaves needles out of a large panel with the built program, $PROGRAM.
set -eu

# With no ties, Euler's formula gives the cells less the holes from the ends that still touch
# something. The CSV is read twice, first to see which needles are there.
expect_cells() {
  least_holes=$1
  shift
  set -- --frame 10000x10000 --seeds 40000 --offshoot-gap 60 --hatch 10 "$@"
  timeout 100 "$PROGRAM" "$@" --tips | tail -n +2 > tips.csv
  timeout 100 "$PROGRAM" "$@" > panel.svg
  expected=$(awk -F , '
    NR == FNR { if (!($1 in kept)) needles++; kept[$1]; next }
    { touches += ($2 in kept) + ($9 == "frame" || $10 in kept) }
    END { print touches - needles + 1 }' tips.csv tips.csv)
  cells=$(grep -c " fill='" panel.svg)
  holes=$(grep -o ZM panel.svg | wc -l)
  [ "$holes" -ge "$least_holes" ] && [ $((cells - holes)) = "$expected" ] || {
    echo "$*: $cells cells and $holes holes, which should differ by $expected"
    exit 1
  }
}

expect_cells 0 --min-length 2
expect_cells 500 --min-length 90

# This panel was drawn before needles could be left out. Its one cell has three holes.
set -- --clear 200,50,20 --clear 50,150,20 --clear 50,50,20
[ "$("$PROGRAM" "$@" --seeds 0 --min-length 0 | cksum)" = "3150388345 15816" ]
