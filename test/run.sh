#!/bin/sh
# Runs the built program, $PROGRAM, in an empty folder.
set -eu

rules="--street-wall 600 --street-slope 3 --cap 1300"
printf ' RR\nI##I\nI##I\n SS\n' > lot

"$PROGRAM" lot $rules > out
grep -q '^total  *10  *10.00$' out

code=0
"$PROGRAM" missing $rules 2> err || code=$?
test "$code" = 2
grep -q 'no such file or folder' err

# A reader that stops early ends it quietly.
tall="--street-wall 100000 --street-slope 3 --cap 100000 --floor-height 1"
{ "$PROGRAM" lot $tall 2> err || echo $? > code; } | head -n 1 > out
test "$(cat code)" = 141
test ! -s err

# A report that's lost exits with 3, whatever its verdict.
for case in "600 0" "601 4"; do
  set -- $case
  printf '0,0\n0,%s\n' "$1" > design
  code=0
  "$PROGRAM" lot $rules --proposal design > out || code=$?
  test "$code" = "$2"

  code=0
  "$PROGRAM" lot $rules --proposal design > /dev/full 2> err || code=$?
  test "$code" = 3
  grep -q 'the output is incomplete' err
done

# A design with no last newline gets one line of warning, and passes even if that line is lost.
printf '0,0\n0,60' > design
"$PROGRAM" lot $rules --proposal design > out 2> err
test "$(wc -l < err)" -eq 1
grep -q 'row 2 .*"60", may be cut off$' err
"$PROGRAM" lot $rules --proposal design 2> /dev/full > unwarned
cmp out unwarned
