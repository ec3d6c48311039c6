#!/bin/sh
# Runs the built program, $PROGRAM, in an empty folder.
set -eu

rules="--street-wall 600 --street-slope 3 --cap 1300"
printf ' RR\nI##I\nI##I\n SS\n' > lot

"$PROGRAM" lot $rules > out
grep -q '^total  *10  *10.00$' out

code=0
"$PROGRAM" missing $rules 2> err || code=$?
test "$code" = 2
grep -q 'no such file or folder' err
