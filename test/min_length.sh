#!/bin/sh
# Leaves needles out of a large panel with the built program, $PROGRAM.
set -eu

# Checks that every needle that a row names is listed. With no ties and no loose ends, Euler's
# formula then gives one more cell than there are needles, and none has a hole.
expect_cells() {
  least_left_out=$1
  shift
  set -- --frame 10000x10000 --seeds 40000 --offshoot-gap 60 --hatch 10 "$@"
  timeout 100 "$PROGRAM" "$@" --tips | tail -n +2 > tips.csv
  timeout 100 "$PROGRAM" "$@" > panel.svg
  loose=$(awk -F , '
    NR == FNR { kept[$1]; next }
    { loose += ($2 != "" && !($2 in kept)) + ($9 != "frame" && !($10 in kept)) }
    END { print loose }' tips.csv tips.csv)
  needles=$(cut -d , -f 1 tips.csv | uniq | wc -l)
  left_out=$(($(tail -n 1 tips.csv | cut -d , -f 1) + 1 - needles))
  cells=$(grep -c " fill='" panel.svg)
  [ "$loose" = 0 ] && [ "$left_out" -ge "$least_left_out" ] && [ "$cells" = $((needles + 1)) ] \
    && ! grep -q ZM panel.svg || {
    echo "$*: $needles needles, $left_out left out, $loose loose ends and $cells cells"
    exit 1
  }
}

expect_cells 500 --min-length 2
expect_cells 40000 --min-length 90
