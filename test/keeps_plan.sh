#!/bin/sh
# However the plan reaches the built program, $PROGRAM, and whatever name -o has for its file, the
# run is refused and the plan is kept.
set -eu

. "$(dirname "$0")/keeps.sh"

by_name() { "$PROGRAM" lot $rules -o "$1"; }
by_link() { "$PROGRAM" soft $rules -o "$1"; }
redirected() { "$PROGRAM" $rules -o "$1" < lot; }
piped() { cat lot | "$PROGRAM" $rules -o "$1"; }
piped_by_name() { cat lot | "$PROGRAM" /dev/stdin $rules -o "$1"; }
ways="by_name by_link redirected piped piped_by_name"

expect_kept plan lot ' RR\nI##I\n SS\n'
expect_kept plan lot '\357\273\277 RR\r\nI##I\r\n SS'
