#!/bin/sh
# However the design reaches the built program, $PROGRAM, and whatever name -o has for its file, the
# run is refused and the design is kept.
set -eu

. "$(dirname "$0")/keeps.sh"

by_name() { "$PROGRAM" lot $rules --proposal design -o "$1"; }
by_link() { "$PROGRAM" $rules --proposal soft -o "$1" < lot; }
redirected() { "$PROGRAM" lot $rules --proposal /dev/stdin -o "$1" < design; }
piped() { cat design | "$PROGRAM" lot $rules --proposal /dev/stdin -o "$1"; }
ways="by_name by_link redirected piped"

printf ' RR\nI##I\n SS\n' > lot
expect_kept design design '300,600\n'
expect_kept design design '\357\273\277300,\r\n'
