#!/bin/sh
# Tries clear areas at real size with the built program, $PROGRAM.
set -eu

# Draws a door with 50 discs of one radius, whose centers step down from an x and a y.
expect_door() {
  radius=$1 x=$2 y=$3 step=$4
  set -- --frame 900x2100 --seeds 2000
  for i in $(seq 0 49); do set -- "$@" --clear "$((x + i * 7)),$((y + i * step)),$radius"; done
  timeout 30 "$PROGRAM" "$@" > door.svg
  timeout 30 "$PROGRAM" "$@" --tips > tips.csv
  [ "$(grep -c '<polygon' door.svg)" -gt 3000 ]
  [ "$(grep -c ',clear,' tips.csv)" -gt 100 ]
}

expect_door 15 300 50 40
expect_door 300 280 1000 1
expect_door 10000 -10000 50 40
