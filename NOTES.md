# Notes

## Open questions
None.

## Rules that must always hold
1. No lane is promised more length than it has. Trucks that are still on their way count, and so do waiting holds.
2. A truck is never knowingly put behind one that leaves later while a suitable lane exists. A lane is suitable if it has the free feet, and nobody in it, on the way to it or waiting for it leaves later. That goes for a lane that's asked for too. `found` puts a truck nowhere: it records one that's already there, whoever is ahead of it.
3. An expired hold can't be confirmed into space since given to someone else, or taken by a found truck.
4. No truck is turned away while a lane has room for it that isn't stranded, unless a live hold waits for that lane. With `--make-room`, none is turned away while a lane would fit it after a pull-up. A truck may be refused the lane that it asks for, but can then have a place without `--lane` on these terms.
5. Every driver who is in the way of a departure, or has to pull up for a live waiting hold, is on the wake list, and nobody else is.
6. Gates that work at the same moment act as if they took turns, and no truck has two places.
7. What a gate was told is saved. A crash or a power cut leaves all of a change or none of it.
8. `found` takes no room from any other parked truck or live hold, and doesn't change their order among themselves.
9. A found truck has exactly one place, where the gate said, even after a crash or with two gates at once.
10. No truck is confirmed into stranded room before a pull-up is recorded. The one exception is a truck that's new to a lane, and is found `--ahead-of` another.
11. Room that a live hold waits for goes to no other truck, even with two gates at once or after a crash.
12. Nobody who is parked or has a live ordinary hold is made to wait, or loses their place.
13. A truck that asks for a lane is given that lane, or is refused. It's never given another instead.
14. Only `found --ahead-of` changes the order of trucks that stay parked in a lane.
15. A time typed with an offset means that very moment, or is refused. A departure is still rounded down to the minute.

## Other rules
- Names are ASCII letters and digits. Case, spaces and hyphens are ignored, so ab-123 is AB123.
- Departures are rounded down to the minute, and can't be before the current one. Trucks that leave in the same minute aren't in each other's way until that minute comes.
- A time that the clocks skip or show twice is refused, and so is a date with no time, and any time after the year 9999 in UTC.
- Wasted room and wasted flexibility are multiplied: the feet left behind the truck, times how much later the lane's last departure becomes.
- If lanes have room but none is suitable, the truck is let in, to the lane with the fewest trucks that leave later.
- Waste is counted from the present in a lane that's empty, or whose departures have all passed. A tie goes to the tightest fit, then the closest departure, and then the first lane that `show` lists.
- A truck that's still there at its departure time is on the wake list for every truck behind it, marked "due out". It doesn't count in the choice, so a newcomer can be sent behind it while a lane is empty.
- Trucks on their way are expected to park in the order in which they were sent. They stand in the order in which they're confirmed, unless `found` says otherwise.
- A hold expires at its exact time, and from then on takes no room, and its truck isn't on the wake list. Until it ends, `replan` and `reroute` move it as they would a live ordinary one, even if it was waiting.
- An expired hold ends as soon as any other truck is given a place in its lane, even if both would fit. Until then, `park` still takes it, unless it's waiting.
- A truck with a live hold, even a waiting one, can't get a second. A new hold replaces an expired one. A rerouted truck's hold starts afresh.
- If `replan` leaves a live hold in its lane, `--until` sets when it expires, earlier or later, and the second line gives that time. It keeps its position, and a waiting hold still waits. An expired hold that stays is never revived, and the second line says so. For a parked truck, `--until` is read but does nothing.
- A driver who has been told a lane is only moved by their own `replan` or `reroute`, since they may be out of reach. So when a driver on the way puts off leaving, and blocks one who was sent after them, it's the blocked driver who moves, by `reroute`.
- Woken drivers are taken to return to the same places.
- Sleeping drivers don't roll forward. The room that a truck leaves ahead of them is *stranded* until the lane is empty or a gate records `pull-up`, even once everyone behind the gap has gone.
- A departing truck's room is stranded if any truck is behind it, or has a hold in the lane, since that one may have stopped behind it already. A waiting hold counts too.
- `hold --lane` gives an ordinary hold in that lane, however much it wastes. If no lane is suitable, it does so however many trucks there leave later. The request isn't remembered, so `reroute` and `replan` may move the hold.
- `hold --lane` is refused for the first of these that applies: there's no such lane; the truck is parked or has a live hold; the lane hasn't the free feet, which is worded as for `found`; or rule 2 forbids it, and then the message names the lane that `hold` would pick. With `--make-room`, it's a wrong command line.
- `hold --make-room` gives a *waiting* hold only if no lane has the free feet. It lasts 30 minutes unless `--until` is given, ends the lane's expired holds, and joins the back of its order. While it's live, the lane has no free feet.
- Of the lanes that would fit the truck after a pull-up, it waits for the one with the fewest trucks that leave later, and then the fewest drivers to wake. Those are the parked trucks and ordinary live holds, but count as none if a live hold waits there already. Waste and ties then go by the feet free after a pull-up.
- If `hold` refuses a truck that `--make-room` would take, it names the option, the lane and the drivers to wake. It names them even if they're being woken for another truck already.
- "N ft more if its drivers pull up" is what a pull-up would add to the free feet, and is left out for 0.
- A wake list begins with a "Now" line for each of its lanes that has live waiting holds. In its other calls, a waiting truck is "(on its way)".
- Only `pull-up` makes a waiting hold ordinary in its lane, even if those ahead leave or cancel. A live one then lasts until its own time or 15 minutes from now, whichever is later. An expired one stays expired.
- A `pull-up` that lets in a live hold ends with that lane's wake list, and any other prints only the lane's free feet. Rule 2 applies when a place is chosen, so a truck is let in even if another lane has since come to suit it, and the list advises `reroute`.
- `park` and `found` refuse to confirm a waiting hold in its own lane, live or expired, and point to `pull-up`.
- `reroute` and `replan` move a live waiting hold whenever a lane is suitable, and the wake list advises that. The new hold is ordinary. They never make a truck wait.
- `found` records a truck behind the lane's parked trucks and ahead of those on their way, or with `--ahead-of` directly ahead of another truck that's parked in that lane. It moves nobody else.
- A found truck that's on record keeps its length and departure, even an overdue one. `--feet` and `--leaves` are refused for one that's parked or has a live hold, and needed for one that isn't on record. They're read as `hold` reads them, so an overdue stranger leaves `now`.
- Given `--feet` and `--leaves`, a truck with only an expired hold, even a waiting one, counts as not on record. That hold goes, and the truck is new to the lane, even to that hold's. Without them, it keeps the hold's length and departure.
- If a found truck is parked in that lane already, `--ahead-of` changes only the order. Without it, nothing changes, and the truck is refused if others are parked behind it. The message names those. If its hold is there, it's confirmed or refused as by `park`. Neither needs room or ends anyone's hold.
- A found truck that's new to the lane needs the free feet that `show` gives. With `--ahead-of`, it takes those first and the rest from the stranded feet, unless a live hold waits for the lane. It ends the lane's expired holds, and gives up any hold elsewhere, or any parked place as by `leave --woken`. If it doesn't fit, the refusal gives the free feet, any that a pull-up would add, and the trucks with live holds.
- When `park` refuses a truck that's held or parked in another lane, or has no hold, it points to `found`.
- A lane with a parked truck or a live hold can't be removed.
- A gate waits 10 seconds for the lock, and then gives up.
- If the disk can't be synced, changes fail, but `show` and `wake` still answer, with a warning that a power cut may undo the latest change.
- One damaged lane file stops every command until it's mended or taken away. It's never overwritten.
- A lane file that's a symbolic link can't be saved. If a truck is moved to or from a lane whose file can't be saved, the move stands, and every later change fails until that file is mended.
