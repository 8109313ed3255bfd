#!/bin/sh
# Runs each command on a lot of 1,000 lanes and 10,000 trucks, in the worst order for waking. Each
# lane has 7 parked trucks and 3 live holds, so `wake` has to look for a better lane 3,000 times.
set -eu
export NOSETAIL_LOT=lot TZ=UTC

# Takes each lane's stranded feet, and any more JSON for its holds.
write_lanes() {
  awk -v stranded="$1" -v extra="$2" '
  function truck(lane, n) {
    return sprintf("{\"name\":\"L%dN%d\",\"length\":70,\"departs\":\"2999-01-01T%02d:00:00Z\"}",
      lane, n, 20 - n)
  }
  BEGIN {
    for (lane = 1; lane <= 1000; lane++) {
      file = "lot/" lane ".lane"
      printf "{\"name\":\"%d\",\"length\":800,\"stranded\":%d,\"parked\":[", lane, stranded > file
      for (n = 1; n <= 7; n++) printf "%s%s", (n > 1 ? "," : ""), truck(lane, n) > file
      printf "],\"holds\":[" > file
      for (n = 8; n <= 10; n++) {
        printf "%s{%s\"truck\":%s,", (n > 8 ? "," : ""), extra, truck(lane, n) > file
        printf "\"expires\":\"2999-01-01T00:00:00Z\"}" > file
      }
      print "]}" > file
      close(file)
    }
  }'
}

mkdir lot
write_lanes 0 ''

# A command gets 2 seconds of processor time, which a busy machine doesn't use up as it would real
# time. The slowest needs about a tenth of a second.
gate() { (ulimit -t 2 && exec timeout 60 "$PROGRAM" "$@" > out); }

gate show
test "$(wc -l < out)" -eq 11000
gate wake
test "$(wc -l < out)" -eq 9000
gate hold ASKS 70 8h --lane 1000
grep -q 'Send ASKS to lane 1000' out
gate cancel ASKS
gate hold NEW 70 8h
gate add-lane SPARE 70
if gate hold ASKS 70 8h --lane 1000 2> refusal; then exit 1; fi
grep -q 'Lane SPARE would suit it' refusal
gate wake
test "$(grep -c '^Lane SPARE would suit' out)" -eq 3001
gate reroute NEW
grep -q 'Send NEW to lane SPARE' out
gate replan NEW 9h
gate replan NEW 9h --until 2h
grep -q 'The place is held until' out
gate park NEW SPARE
gate leave NEW
gate remove-lane SPARE
gate leave L7N5 --woken
gate pull-up 7
grep -q 'Lane 7: 170 of 800 ft free' out
gate hold OTHER 70 8h
gate cancel OTHER
gate found L1N1 2 --ahead-of L2N4
grep -q 'L1N1 is parked in lane 2' out
gate found L3N10 4
gate found L5N7 5 --ahead-of L5N1
gate found STRANGER 6 --feet 100 --leaves 8h
gate show
test "$(grep -c 'parked$' out)" -eq 7001

# The same lot, but it only looks full: every hold is waiting, and all the other room is stranded.
rm lot/*.lane
write_lanes 310 '"waiting":true,'
gate wake
test "$(grep -c '^Now, in lane' out)" -eq 1000
if gate hold NEW 100 8h 2> refusal; then exit 1; fi
grep -q 'With --make-room, it can wait for lane 1,' refusal
gate hold NEW 100 8h --make-room
grep -q 'NEW waits for lane 1\.' out
gate pull-up 1
test "$(grep -c '^Send' out)" -eq 4
test "$(grep -c '^By' out)" -eq 10
gate leave L1N1
gate found GAP 1 --ahead-of L1N2 --feet 70 --leaves 1h
grep -q 'GAP is parked in lane 1' out
gate add-lane SPARE 70
gate wake
test "$(grep -c '^Lane SPARE would suit' out)" -eq 3000
gate reroute L2N8
grep -q 'Send L2N8 to lane SPARE' out
gate show
test "$(grep -c 'waiting until' out)" -eq 2996
