#!/bin/sh
# Runs each command on a lot of 1,000 lanes and 10,000 trucks, in the worst order for waking.
set -eu
export NOSETAIL_LOT=lot TZ=UTC

mkdir lot
awk 'BEGIN {
  for (lane = 1; lane <= 1000; lane++) {
    file = "lot/" lane ".lane"
    printf "{\"name\":\"%d\",\"length\":800,\"stranded\":0,\"holds\":[],\"parked\":[", lane > file
    for (n = 1; n <= 10; n++) {
      printf "%s{\"name\":\"L%dN%d\",\"length\":70,", (n > 1 ? "," : ""), lane, n > file
      printf "\"departs\":\"2999-01-01T%02d:00:00Z\"}", 20 - n > file
    }
    print "]}" > file
    close(file)
  }
}'

gate() { timeout 10 "$PROGRAM" "$@" > out; }

gate show
test "$(wc -l < out)" -eq 11000
gate wake
test "$(wc -l < out)" -eq 9000
gate hold NEW 70 8h
gate add-lane SPARE 70
gate reroute NEW
grep -q 'Send NEW to lane SPARE' out
gate replan NEW 9h
gate park NEW SPARE
gate leave NEW
gate remove-lane SPARE
gate leave L7N5 --woken
gate pull-up 7
grep -q 'Lane 7: 170 of 800 ft free' out
gate hold OTHER 70 8h
gate cancel OTHER
