#!/bin/sh
# Runs the built program, $PROGRAM, in an empty folder.
set -eu

rules="--street-wall 600 --street-slope 3 --cap 1300"
printf ' RR\nI##I\nI##I\n SS\n' > lot

"$PROGRAM" lot $rules > out
grep -q '^total  *10  *10.00$' out

code=0
"$PROGRAM" missing $rules 2> err || code=$?
test "$code" = 2
grep -q 'no such file or folder' err

# A reader that stops early ends it quietly.
tall="--street-wall 100000 --street-slope 3 --cap 100000 --floor-height 1"
{ "$PROGRAM" lot $tall 2> err || echo $? > code; } | head -n 1 > out
test "$(cat code)" = 141
test ! -s err
