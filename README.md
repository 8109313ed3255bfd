# Nose to Tail Overnight

`nosetail` parks trucks in single-file lanes by departure time. Each gate of a truck stop runs it against one folder of lane files. It chooses a lane, holds the place while the driver gets there, and says who must be woken when things don't go to plan.

Build it with `stet release -o out/nosetail`, and put out/ on your PATH.

```sh
export NOSETAIL_LOT=lanes      # the same folder at every gate, or use --lot
nosetail add-lane A 150        # lengths are in whole feet
nosetail add-lane B 220

nosetail hold AB-123 70 8h     # Send AB123 to lane A.
nosetail hold CD-456 70 10h    # Send CD456 to lane A.
nosetail park CD-456 A         # It got there first, so it's in AB123's way.
nosetail reroute AB-123        # Send AB123 to lane B.
nosetail park AB-123 B
nosetail hold EF-789 70 9h     # Send EF789 to lane B.
nosetail park EF-789 B
nosetail replan AB-123 11h     # By …, in lane B, wake AB123 to let out EF789.
nosetail leave EF-789 --woken
nosetail found CD-456 B        # It's really in lane B, behind AB123.
nosetail show
```

| Command | What it does |
|-|-|
| `hold TRUCK FEET DEPARTURE` | Chooses a lane, and holds a place for 15 minutes, or `--until TIME`. Include in FEET any gap that the rig needs. |
| `park TRUCK LANE` | Confirms that the truck has parked. |
| `found TRUCK LANE` | Records a truck where it really stands: behind the lane's parked trucks, or directly `--ahead-of OTHER`. A truck that isn't on record needs `--feet FEET --leaves TIME`. |
| `replan TRUCK DEPARTURE` | Changes a departure. If that spoils the place of a truck that's still on its way, even a late one, it's sent to a suitable lane, if there is one. |
| `reroute TRUCK` | Does the same for a driver whose place was spoiled by someone else. The wake list says when it would help. |
| `cancel TRUCK` | Gives up a hold. |
| `leave TRUCK` | Records a departure. If the truck isn't at the front, it lists who to wake, and needs `--woken`. |
| `pull-up LANE` | Records that the lane's drivers have closed up to its front, which frees the room that others left there. |
| `wake`, `show` | List the drivers who must be woken, and the lanes. |
| `add-lane LANE FEET`, `remove-lane LANE` | Set up the lot. |

A time is `06:30` (the next one), `10h`, `9h30m`, `now` or `2027-01-09T06:30`, in the gate's time zone unless it has an offset.

**The choice.** A lane is *suitable* if it has room, and nobody in it or on the way to it leaves later. Of those, the truck gets the one that wastes least: the feet left behind it, times how much later the lane's last departure becomes. If none is suitable, it gets the lane with the fewest trucks that leave later. Trucks that are already due out don't count in the choice, though they're on the wake list.

**A truck in the wrong place.** `found` chooses nothing, and moves nobody else. In the truck's own lane, it confirms its hold or corrects the order. In any other, the truck needs the free feet that `show` gives, and gives up its old place as by `cancel` or `leave --woken`. If it doesn't fit, the message names any stranded room and live holds, which `pull-up` and `cancel` can free.

**Sharing.** The gates run on one Linux machine, and take turns by an flock on the folder, so `flock lanes cp -r lanes backup` makes a consistent copy. Gates with different accounts all need to be able to write the folder and its files.

**Exit codes.** 1: refused, and nothing changed. 2: a wrong command line or setting. 3: the files are locked, damaged or can't be written. 4: done, but the output was lost.

## What's proved
These hold for every lot and every reading of the clock. They're about the record: nothing can show that a truck is as long as the gate was told, or stands where it was confirmed.

- **Length.** The trucks in a lane, its holds and its stranded room never add up to more than its length. Only `leave` takes a parked truck off the record, and it strands the truck's room if anyone is or may be behind it. So does `found`, when it takes one to another lane. Stranded room only comes back by `pull-up`, or once nobody is in the lane or on the way to it.
- **One place.** No change can give a truck two places.
- **The choice.** `hold` uses a suitable lane whenever there is one, and otherwise one with the fewest trucks that leave later. No suitable lane wastes less than the one chosen, by the formula above. It refuses a truck only if no lane has room that isn't stranded, or the truck is parked or has a live hold.
- **Changing lanes.** `reroute` and `replan` move a truck exactly when its hold, live or expired, is behind a truck that leaves later, and some lane is suitable. It then has its one hold in a suitable lane that wastes the least. Neither command leaves the truck that it names with a hold behind a later one while a lane suits it.
- **Found trucks.** `found` leaves the truck with exactly one place, in the lane and at the position that the gate gave. One that's on record keeps its length and departure. Every other parked truck and live hold stays as it was, and in the same order. It's refused exactly when the lane is unknown, `--ahead-of` names no other truck that's parked there, a length and departure are missing for a new truck or given for a known one, or the truck is new to the lane and doesn't fit.
- **Nothing else changes.** Each command's claims say when the lot refuses it, and all that it changes. `hold`, `reroute` and `replan` leave every other parked truck and live hold in its place. A refusal changes nothing.
- **Late drivers.** Giving a place in a lane ends that lane's expired holds, and so does finding a truck that's new to it. `park` only confirms a truck in a lane that has its hold.
- **Waking.** A lane's order is its parked trucks as they were confirmed or found, and then its live holds as they were given. A truck's wake call lists exactly those ahead of it that leave later or are due out, and it has no call if there are none. A blocked `leave` names exactly the trucks ahead.
- **Saving.** A change takes the exclusive lock before it reads the lanes or the clock. Given the lot before and after a change, the saving step skips no lane that's new or altered. The pending file is only removed once all its lanes are saved. No command prints its result without asking for a sync first.

The proofs of the lot's rules start once the command line and the files have been read, and stop before anything is worded. The ones on saving are about the order of calls, and not what reaches the disk. None rules out a panic.

## What's checked at run time
Files can be edited or restored by hand, so each command checks as it reads them that no lane is overpromised and no truck has two places. If either fails, it stops before it writes anything.

## What's only tested
- How ties between lanes are broken.
- That each command passes on what was typed, and prints the right lane and wake list. Random nights are compared with a plain model, both in memory and through the real commands and their files. The model also tracks where each truck really stands.
- That the lock lasts until the change is saved, that the saving step is given the right lots and writes or removes the right files, and that a lane file reads back as it was written. What `show` lists after a failed save survives a power cut.
- Two gates at once act as if they took turns, and a kill, a power cut or a failing disk leaves all of a change or none. Both are simulated at each file operation of a sample of commands, which includes `found`. Twenty real processes also race for twelve places, and sixteen to say where four trucks stand.
- Reading names and times, including the nights when the clocks change, and all the messages.
- Each command takes under 2 seconds of processor time on a lot of 1,000 lanes, with 7,000 parked trucks and 3,000 holds that are all behind later trucks. `wake` is the slowest, at about 0.1 seconds.
