#!/bin/sh
# Asks the built program, $PROGRAM, for far too many needles.
set -eu

# Checks that a panel is refused within some seconds, by a message that gives this limit.
expect_refusal() {
  seconds=$1 limit=$2
  shift 2
  code=0
  timeout "$seconds" "$PROGRAM" "$@" > out 2> err || code=$?
  [ "$code" = 2 ] && [ ! -s out ] && grep -q -- "--max-needles $limit " err || {
    echo "$*: exit $code"
    cat err
    exit 1
  }
}

expect_refusal 5 1000000 --seeds 1000000000

# These needles crowd into a tiny part of the frame. In a grid that's only sized by their number,
# this many take minutes to grow.
expect_refusal 90 100000 --offshoot-gap 0.01 --generations 10 --max-needles 100000
