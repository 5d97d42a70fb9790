#!/bin/sh
# Tries clear areas at real size with the built program, $PROGRAM.
set -eu

# Draws a door with 50 discs of one radius, whose centers step down from an x and a y.
expect_door() {
  radius=$1 x=$2 y=$3 step=$4
  set -- --frame 900x2100 --seeds 2000
  for i in $(seq 0 49); do set -- "$@" --clear "$((x + i * 7)),$((y + i * step)),$radius"; done
  timeout 30 "$PROGRAM" "$@" > door.svg
  timeout 30 "$PROGRAM" "$@" --tips > tips.csv
  [ "$(grep -c '<polygon' door.svg)" -gt 3000 ]
  [ "$(grep -c ',clear,' tips.csv)" -gt 100 ]
}

expect_door 15 300 50 40
expect_door 300 280 1000 1
expect_door 10000 -10000 50 40

# Checks a whole panel, and then all but its needles, which is as it was before there were clear
# areas.
expect_sums() {
  whole=$1 rest=$2
  shift 2
  "$PROGRAM" "$@" > plain.svg
  [ "$(cksum < plain.svg)" = "$whole" ]
  [ "$(sed '/<g id="needles"/,/<\/g>/d' plain.svg | cksum)" = "$rest" ]
}

expect_sums "4106969456 200928" "2786448878 179573"
expect_sums "4267974758 253791" "1175343465 201988" \
  --seeds 25 --offshoot-angle 60 --offshoot-gap 9 --generations 3 --palette ink
