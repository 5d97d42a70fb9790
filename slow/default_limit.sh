#!/bin/sh
# Tries the default limit at its real size, in an empty folder, with $PROGRAM as the built program.
# It takes about a minute and a half.
set -eu

timeout 300 "$PROGRAM" --seeds 1000000 --generations 0 --tips > tips.csv
[ "$(tail -n 1 tips.csv | cut -d , -f 1)" = 999999 ]

code=0
timeout 300 "$PROGRAM" --offshoot-gap 0.01 --generations 10 -o panel.svg 2> err || code=$?
[ "$code" = 2 ]
[ ! -e panel.svg ]
grep -q -- "--max-needles 1000000 " err
