#!/bin/sh
# Tries the built program, $PROGRAM, in an empty folder.
set -eu

"$PROGRAM" --patch 80,70,70:30,120 > printed.svg
"$PROGRAM" --patch 80,70,70:30,120 -o saved.svg
cmp printed.svg saved.svg
[ "$(tail -n 1 saved.svg)" = "</svg>" ]

# A refused option leaves an earlier panel as it was.
code=0
"$PROGRAM" --speed 0 -o saved.svg 2> err || code=$?
[ "$code" = 2 ]
grep -q -- --speed err
cmp printed.svg saved.svg

# A run that can't save makes no file or folder.
mkdir empty
code=0
(cd empty && "$PROGRAM" --seeds 5 -o no/panel.svg) > out 2> err || code=$?
[ "$code" = 1 ]
[ ! -s out ]
grep -q no/panel.svg err
[ -z "$(ls -A empty)" ]
