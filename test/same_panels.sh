#!/bin/sh
# An etcher who kept his options has to get the same panel from every build, byte for byte. This
# checks that of the built program, $PROGRAM, on panels that are too large to keep as files.
set -eu

# Draws a panel into panel.svg, and compares its checksum.
expect_sum() {
  expected=$1
  shift
  "$PROGRAM" "$@" > panel.svg
  [ "$(cksum < panel.svg)" = "$expected" ] || {
    echo "this panel has changed: $*"
    exit 1
  }
}

# Compares all of panel.svg but its needles. A change that's only meant for the needles' strokes
# needs a new sum for the whole panel, and has to leave this one alone.
expect_sum_without_needles() {
  [ "$(sed '/<g id="needles"/,/<\/g>/d' panel.svg | cksum)" = "$1" ] || {
    echo "more than the needles has changed"
    exit 1
  }
}

# The default panel guards the random draws, the order of the cells and their colors.
expect_sum "4106969456 200928"
expect_sum_without_needles "2786448878 179573"

# These feathers guard slanted offshoots, three generations deep, and the hatching of small cells.
expect_sum "4267974758 253791" \
  --seeds 25 --offshoot-angle 60 --offshoot-gap 9 --generations 3 --palette ink
expect_sum_without_needles "1175343465 201988"

# One cell with three holes guards the sides of discs, the order of holes and the lines around them.
expect_sum "3150388345 15816" \
  --clear 200,50,20 --clear 50,150,20 --clear 50,50,20 --seeds 0 --min-length 0
