# Notes

## Open questions
SPEC.md is a short brief, so these were decided here. The owner may want another answer.

1. **Do sleeping drivers roll forward when the truck ahead leaves?** Assumed not. The room that it leaves is *stranded*, and isn't offered again until the lane is empty or a gate records that the drivers have pulled up. That's so even once everyone behind the gap has gone. If the last two of three 70 ft trucks leave a 220 ft lane, middle one first, 150 ft is open, but a 100 ft truck is turned away until `pull-up`. Offering it sooner means saving where each gap is.
2. **How does wasted room weigh against wasted flexibility?** They're multiplied: the feet left behind the truck, times how much later the lane's last departure becomes. That much room is closed for that long to trucks that leave earlier.
3. **What if lanes have room, but none is suitable?** The truck is let in, to the lane with the fewest trucks that leave later. It isn't turned away.
4. **When has an expired hold's space been "given to someone else"?** As soon as any other truck is given a place in that lane, even if both would fit. Until then, a late driver can still be confirmed. After that they can't, even if they're standing in the lane, and their new hold may be in another. The alternative is to keep an expired hold while everyone still fits.
5. **What if a driver parks in the wrong lane?** It can't be confirmed. The truck has to move to a lane that's held for it. Until it does, the ground that it stands on can be promised to someone else, and it's on no wake list there. The alternative is a command that records where a truck really is, which could also mend trucks that were confirmed in the wrong order.
6. **Should the choice avoid a truck that's overdue?** Assumed not, since its driver has to be woken anyway. So a newcomer can be sent behind it while a lane is empty. If no lane is suitable, one with two overdue trucks and a later one is preferred to one with two later trucks. The alternative is to count overdue trucks as leaving later.
7. **Who moves when a driver on the way puts off their departure, and so blocks one who was sent after them?** The blocked driver, if a gate can reach them and uses `reroute`. The alternative is to move the one who called, which today takes `cancel` and `hold`.

## Rules that must always hold
1. No lane is promised more length than it has. Trucks that are still on their way count.
2. A truck is never knowingly put behind one that leaves later while a suitable lane exists. A lane is suitable if it has room, and nobody in it or on the way to it leaves later.
3. An expired hold can't be confirmed into space since given to someone else.
4. No truck is turned away while a lane has room for it that isn't stranded.
5. Every driver who is in the way of a departure is on the wake list, and nobody else is.
6. Gates that work at the same moment act as if they took turns, and no truck has two places.
7. What a gate was told is saved. A crash or a power cut leaves all of a change or none of it.

## Other rules
- Names are ASCII letters and digits. Case, spaces and hyphens are ignored, so ab-123 is AB123.
- Departures are rounded down to the minute, and can't be before the current one. Trucks that leave in the same minute aren't in each other's way until that minute comes.
- A time that the clocks skip or show twice is refused, and so is a date with no time.
- Waste is counted from the present in a lane that's empty, or whose departures have all passed. A tie goes to the tightest fit, then the closest departure, and then the first lane that `show` lists.
- A truck that's still there at its departure time is on the wake list for every truck behind it, marked "due out". It doesn't make its lane unsuitable.
- Trucks on their way are expected to park in the order in which they were sent. They stand in the order in which they're confirmed.
- A hold expires at its exact time, and from then on takes no room, and its truck isn't on the wake list. While it can still be confirmed, `replan` and `reroute` move it as they would a live one.
- A truck with a live hold can't get a second. A new hold replaces an expired one. A rerouted truck's hold starts afresh.
- A driver who has been told a lane is only moved by their own `replan` or `reroute`, since they may be out of reach.
- Woken drivers are taken to return to the same places.
- A departing truck's room is stranded if any truck is behind it, or has a hold in the lane, since that one may have stopped behind it already.
- A lane with a parked truck or a live hold can't be removed.
- A gate waits 10 seconds for the lock, and then gives up.
- If the disk can't be synced, changes fail, but `show` and `wake` still answer, with a warning that a power cut may undo the latest change.
- One damaged lane file stops every command until it's mended or taken away. It's never overwritten.
- A lane file that's a symbolic link can't be saved. If a truck is moved to or from a lane whose file can't be saved, the move stands, and every later change fails until that file is mended.
