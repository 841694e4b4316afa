#!/bin/sh
# Runs the built program, $PROGRAM, in an empty folder.
set -eu

"$PROGRAM" invent --seed 7 > night.json
"$PROGRAM" run night.json > first
"$PROGRAM" run < night.json > second
diff first second
grep -q '^Birds simulated: 8 ' first

code=0
"$PROGRAM" run missing 2> err || code=$?
[ "$code" = 2 ]
grep -q 'no such file or folder' err
