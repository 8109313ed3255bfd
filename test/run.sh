#!/bin/sh
# Tries the built program, $PROGRAM, in an empty folder.
set -eu
export NOSETAIL_LOT=lot TZ=UTC

"$PROGRAM" --help | grep -q usage
"$PROGRAM" add-lane A 150
test "$("$PROGRAM" show)" = "Lane A: 150 of 150 ft free"
