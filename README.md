# Nose to Tail Overnight

`nosetail` parks trucks in single-file lanes by departure time. Each gate of a truck stop runs it against one folder of lane files. It chooses a lane, holds the place while the driver gets there, and says who must be woken when things don't go to plan.

Build it with `stet release -o out/nosetail`, and put out/ on your PATH.

```sh
export NOSETAIL_LOT=lanes      # the same folder at every gate, or use --lot
nosetail add-lane A 150        # lengths are in whole feet
nosetail add-lane B 220

nosetail hold AB-123 70 8h     # Send AB123 to lane A.
nosetail hold CD-456 70 10h    # Send CD456 to lane A.
nosetail park CD-456 A         # It got there first, so it's in AB123's way.
nosetail reroute AB-123        # Send AB123 to lane B.
nosetail park AB-123 B
nosetail hold EF-789 70 9h     # Send EF789 to lane B.
nosetail park EF-789 B
nosetail replan AB-123 11h     # By …, in lane B, wake AB123 to let out EF789.
nosetail leave EF-789 --woken
nosetail show
```

| Command | What it does |
|-|-|
| `hold TRUCK FEET DEPARTURE` | Chooses a lane, and holds a place for 15 minutes, or `--until TIME`. Include in FEET any gap that the rig needs. |
| `park TRUCK LANE` | Confirms that the truck has parked. |
| `replan TRUCK DEPARTURE` | Changes a departure. If that spoils the place of a truck that's still on its way, it's sent to a suitable lane, if there is one. |
| `reroute TRUCK` | Does the same for a driver whose place was spoiled by someone else. The wake list says when it would help. |
| `cancel TRUCK` | Gives up a hold. |
| `leave TRUCK` | Records a departure. If the truck isn't at the front, it lists who to wake, and needs `--woken`. |
| `pull-up LANE` | Records that the lane's drivers have closed up to its front, which frees the room that others left there. |
| `wake`, `show` | List the drivers who must be woken, and the lanes. |
| `add-lane LANE FEET`, `remove-lane LANE` | Set up the lot. |

A time is `06:30` (the next one), `10h`, `9h30m`, `now` or `2027-01-09T06:30`, in the gate's time zone unless it has an offset.

**The choice.** A lane is *suitable* if it has room, and nobody in it or on the way to it leaves later. Of those, the truck gets the one that wastes least: the feet left behind it, times how much later the lane's last departure becomes. If none is suitable, it gets the lane where the fewest drivers must be woken.

**Sharing.** The gates run on one Linux machine, and take turns by an flock on the folder, so `flock lanes cp -r lanes backup` makes a consistent copy. Gates with different accounts all need to be able to write the folder and its files.

**Exit codes.** 1: refused, and nothing changed. 2: a wrong command line or setting. 3: the files are locked, damaged or can't be written. 4: done, but the output was lost.

## What's proved
- The trucks in a lane, its holds and its stranded room never add up to more than its length. Lane files are checked for that as they're read.
- `hold` uses a suitable lane whenever there is one, and otherwise one that wakes the fewest drivers. It turns a new truck away only if no lane has room. `reroute` only moves a truck to a suitable lane.
- No suitable lane wastes less than the one chosen. The formula for waste is only tested.
- Giving a place in a lane ends that lane's expired holds, and a truck can only be confirmed in a lane that has its hold.
- Given the order of a lane's trucks, each one that leaves later than a truck behind it is in that truck's wake call, and nobody is in a call who's due to leave in time. Keeping that order, and printing the calls, are only tested.

## What's only tested
- Random nights of holding, parking, replanning and leaving agree with a plain model, which also tracks where each truck really stands. No truck ever has two places, and that's checked whenever the files are read.
- Two gates at once act as if they took turns, and a kill, a power cut or a failing disk leaves all of a change or none. Both are simulated at each file operation of a sample of commands. Twenty real processes also race for twelve places.
- Reading times, including the nights when the clocks change, and all the messages.
- Each command on a lot of 1,000 lanes and 10,000 trucks.
