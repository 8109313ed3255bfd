#!/bin/sh
# Runs the built program, $PROGRAM, as real processes that share one lot.
set -eu
export TZ=UTC

gate() { "$PROGRAM" "$@"; }
expect() { [ "$2" = "$3" ] || { echo "$1: expected '$3', but got '$2'"; exit 1; }; }

# Holds the lot's lock from outside, as a backup would, until the file `release` appears.
lock_from_outside() {
  rm -f locked release
  flock "$NOSETAIL_LOT" timeout 30 sh -c 'touch locked; until [ -e release ]; do sleep 0.1; done' &
  until [ -e locked ]; do sleep 0.1; done
}

# Twenty gates race for twelve places. Each one that's told a lane has a place in that lane.
export NOSETAIL_LOT=race
for lane in A B C D; do gate add-lane $lane 220 > /dev/null; done
for n in $(seq 20); do gate hold "T$n" 70 "${n}h" > "told.$n" 2>&1 & done
wait
expect "trucks turned away" "$(cat told.* | grep -c 'no lane has 70 ft free')" 8
sed -n 's/^Send \(.*\) to lane \(.\)\..*/\1 \2/p' told.* > sent
while read -r truck lane; do gate park "$truck" "$lane" > /dev/null & done < sent
wait
expect "trucks parked" "$(gate show | grep -c parked)" 12
expect "full lanes" "$(gate show | grep -c ': 10 of 220 ft free')" 4

# Ten gates ask for a lane that has three places. Nobody is sent to the other lane instead.
export NOSETAIL_LOT=showers
for lane in A B; do gate add-lane $lane 220 > /dev/null; done
for n in $(seq 10); do gate hold "T$n" 70 2999-01-01T06:00 --lane B > "asked.$n" 2>&1 & done
wait
expect "requests granted" "$(cat asked.* | grep -c '^Send .* to lane B')" 3
expect "requests refused" "$(cat asked.* | grep -c 'lane B has 10 ft free')" 7
expect "lanes after requests" "$(gate show | grep '^Lane')" "Lane A: 220 of 220 ft free
Lane B: 10 of 220 ft free"

# Gates disagree about where four trucks stand. Each truck ends up with one place.
export NOSETAIL_LOT=sightings
for lane in A B C D; do gate add-lane $lane 2000 > /dev/null; done
for n in 1 2 3 4; do gate hold "T$n" 70 8h > /dev/null; done
for n in 1 2 3 4; do
  for lane in A B C D; do gate found "T$n" $lane > "seen.$n$lane" & done
done
wait
expect "sightings recorded" "$(cat seen.* | grep -c 'is parked in lane')" 16
expect "places" "$(gate show | awk '/leaves/ { print $1, $NF }' | sort | paste -sd " ")" \
  "T1 parked T2 parked T3 parked T4 parked"

# Twenty gates race for the stranded room of two lanes, and half of them may wait for it.
export NOSETAIL_LOT=stranded
for lane in A B; do
  gate add-lane $lane 300
  gate found "GONE$lane" $lane --feet 220 --leaves 1h
  gate found "IN$lane" $lane --feet 70 --leaves 2h
  gate leave "GONE$lane"
done > /dev/null
for n in $(seq 10); do
  gate hold "W$n" 70 8h --make-room > "waits.$n" 2>&1 &
  gate hold "T$n" 70 8h > "waits.plain$n" 2>&1 &
done
wait
sed -n 's/^\(.*\) waits for lane \(.\)\..*/\1 \2/p' waits.* | sort > waiting_trucks
expect "trucks waiting" "$(wc -l < waiting_trucks)" 6
expect "trucks with no room" "$(cat waits.* | grep -c 'no lane has 70 ft free')" 14

# Others try to take that room as the lanes pull up, but it goes to those who waited.
for lane in A B; do gate pull-up $lane > "pulled.$lane" & done
for n in $(seq 10); do gate hold "T$n" 70 8h --make-room > "pulled.$n" 2>&1 & done
wait
expect "trucks let in" "$(sed -n 's/^Send \(.*\) to lane \(.\)\..*/\1 \2/p' pulled.* | sort)" \
  "$(cat waiting_trucks)"
expect "lanes filled" "$(gate show | grep -c ': 20 of 300 ft free$')" 2

# A gate waits for the lock, and sees that a hold expired while it waited.
export NOSETAIL_LOT=waiting
gate add-lane A 70 > /dev/null
gate hold LATE 70 8h --until 2s > /dev/null
lock_from_outside
gate hold NEXT 70 8h > next &
sleep 2.5
expect "output while locked" "$(cat next)" ""
touch release
wait
grep -q 'Send NEXT to lane A' next
expect "a late driver" "$(gate park LATE A 2> /dev/null || echo "exit $?")" "exit 1"

# A gate gives up if the lock is never released.
lock_from_outside
expect "a stuck lock" "$(gate park NEXT A 2>&1 || echo "exit $?")" \
  "nosetail: the lanes are still locked, so try again
exit 3"
touch release
wait

# A change stands even if the gate's screen is gone, and the exit code says so.
code=0
gate park NEXT A > /dev/full 2> /dev/null || code=$?
expect "lost output" $code 4
gate show | grep -q 'NEXT .* parked'
