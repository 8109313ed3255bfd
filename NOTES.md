# Notes

## Open questions
None.

## Rules that must always hold
1. No lane is promised more length than it has. Trucks that are still on their way count, and so do waiting holds.
2. A truck is never knowingly put behind one that leaves later while a suitable lane exists. A lane is suitable if it has the free feet, and nobody in it, on the way to it or waiting for it leaves later. That goes for a lane that's asked for too. `found` puts a truck nowhere: it records one that's already there, whoever is ahead of it.
3. An expired hold can't be confirmed into space since given to someone else, or taken by a found truck.
4. No truck is turned away while a lane has room for it that isn't stranded, unless a live hold waits for that lane. With `--make-room`, none is turned away while a lane would fit it after a pull-up. A truck that asks for a lane is given that lane or is refused, and never given another instead. It can then have a place without `--lane` on these terms.
5. Every driver who is in the way of a departure, or has to pull up for a live waiting hold, is on the wake list, and nobody else is.
6. Gates that work at the same moment act as if they took turns, and what a gate was told is saved. A crash or a power cut leaves all of a change or none of it. So the other rules hold through those too, and no truck ever has two places.
7. `found` leaves a truck exactly one place, where the gate said. It takes no room from any other parked truck or live hold, and doesn't change their order among themselves. Only `found --ahead-of` changes the order of trucks that stay parked in a lane.
8. No truck is confirmed into stranded room before a pull-up is recorded. The one exception is a truck that's new to a lane, and is found `--ahead-of` another.
9. Nobody who is parked or has a live ordinary hold is made to wait, or loses their place. Room that a live hold waits for goes to no other truck.
10. A time typed with an offset means that very moment, or is refused. A departure is still rounded down to the minute.

## Other rules
These are the ones that neither SPEC.md nor README.md gives.

### Times
- Departures are rounded down to the minute, and can't be before the current one, so an overdue stranger is found with `--leaves now`. A found truck that's on record keeps even an overdue departure.
- A time that the clocks skip or show twice is refused, and so is a date with no time, and any time after the year 9999 in UTC.

### Choosing a lane
- Waste is counted from the present in a lane that's empty, or whose departures have all passed. A tie goes to the tightest fit, then the closest departure, and then the first lane that `show` lists. For a truck that has to wait, waste and ties go by the feet free after a pull-up.
- If no lane is suitable, `hold --lane` gives the lane that's asked for, however many trucks there leave later.
- Rule 2 applies when a place is chosen. So `pull-up` lets a truck in even if another lane has since come to suit it, and the wake list advises `reroute`.

### Holds
- A hold expires at its exact time. It then ends if its truck gets a new hold, or as soon as any other truck is given a place in its lane, even if both would fit. Until it ends, `replan` and `reroute` move it as they would a live ordinary one, even if it was waiting.
- A driver who has been told a lane is only moved by their own `replan` or `reroute`, since they may be out of reach. So when a driver on the way puts off leaving, and blocks one who was sent after them, it's the blocked driver who moves, by `reroute`.
- When `replan` leaves a hold in its lane, its second line gives the new expiry of one that it renewed, or says that the hold has expired. For a parked truck, `--until` is read but does nothing.
- A truck that's found in the lane where it's parked or held needs no room, and ends nobody's hold.

### Lanes
- Woken drivers are taken to return to the same places.
- A departing truck's room is stranded by any hold in its lane, even an expired or a waiting one. It stays stranded even once everyone behind the gap has gone.
- A lane with a parked truck or a live hold can't be removed. One with only expired holds can.

### Messages
- `hold --lane` is refused for the first of these that applies: there's no such lane; the truck is parked or has a live hold; the lane hasn't the free feet, which is worded as for `found`; or rule 2 forbids it, and then the message names the lane that `hold` would pick. With `--make-room`, it's a wrong command line.
- If `hold` refuses a truck that `--make-room` would take, it names the lane and the drivers to wake, even if they're being woken for another truck already.
- When `park` refuses a truck that's held or parked in another lane, or has no hold, it points to `found`. When `park` or `found` refuses a waiting hold, live or expired, it points to `pull-up`.
- "N ft more if its drivers pull up" is what a pull-up would add to the free feet, and is left out for 0.
- A wake list begins with a "Now" line for each of its lanes that has live waiting holds. Its other calls mark a truck as "(due out)", or as "(on its way)" even if it's waiting. It advises `reroute` for each live hold that would move.
- A `pull-up` that lets nobody in prints only the lane's free feet.

### Files
- A gate waits 10 seconds for the lock, and then gives up.
- If the disk can't be synced, changes fail, but `show` and `wake` still answer, with a warning that a power cut may undo the latest change.
- One damaged lane file stops every command until it's mended or taken away. It's never overwritten.
- If a truck is moved to or from a lane whose file can't be saved, the move stands, and every later change fails until that file is mended.
