#!/bin/sh
# Grows large panels with the built program, $PROGRAM. Comparing every pair of tips would take
# many minutes.
set -eu

# Checks that a panel has one more cell than it has needles, as it must if there are no ties.
expect_whole_panel() {
  timeout 100 "$PROGRAM" "$@" --tips > tips.csv
  timeout 100 "$PROGRAM" "$@" > panel.svg
  needles=$(($(tail -n 1 tips.csv | cut -d , -f 1) + 1))
  cells=$(grep -c '<polygon' panel.svg)
  [ "$needles" -ge 30000 ] && [ "$cells" = $((needles + 1)) ] || {
    echo "$*: $needles needles and $cells cells"
    exit 1
  }
}

expect_whole_panel --frame 10000x10000 --seeds 40000 --offshoot-gap 60 --hatch 10
expect_whole_panel --frame 1000x1000 --seeds 1 --offshoot-gap 4 --generations 10

# Here a tip could cross much of the frame in a single tick.
expect_whole_panel --frame 3x2 --seeds 40000 --speed 0.1..1000
