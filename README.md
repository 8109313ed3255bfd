# Nose to Tail Overnight

`nosetail` parks trucks in single-file lanes by departure time. Each gate of a truck stop runs it against one folder of lane files. It chooses a lane, holds the place while the driver gets there, and says who must be woken when things don't go to plan.

Build it with `stet release -o out/nosetail`, and put out/ on your PATH.

```sh
export NOSETAIL_LOT=lanes      # the same folder at every gate, or use --lot
nosetail add-lane A 150        # lengths are in whole feet
nosetail add-lane B 220

nosetail hold AB-123 70 8h     # Send AB123 to lane A.
nosetail hold CD-456 70 10h    # Send CD456 to lane A.
nosetail park CD-456 A         # It got there first, so it's in AB123's way.
nosetail reroute AB-123        # Send AB123 to lane B.
nosetail park AB-123 B
nosetail hold EF-789 70 9h     # Send EF789 to lane B.
nosetail park EF-789 B
nosetail replan AB-123 11h     # By …, in lane B, wake AB123 to let out EF789.
nosetail leave EF-789 --woken
nosetail found CD-456 B        # It's really in lane B, behind AB123.
nosetail show
```

| Command | What it does |
|-|-|
| `hold TRUCK FEET DEPARTURE` | Chooses a lane, and holds a place for 15 minutes, or `--until TIME`. Include in FEET any gap that the rig needs. With `--make-room`, a truck that no lane has the free feet for waits for a pull-up. With `--lane LANE`, it gets that lane or is refused. |
| `park TRUCK LANE` | Confirms that the truck has parked. |
| `found TRUCK LANE` | Records a truck where it really stands: behind the lane's parked trucks, or directly `--ahead-of OTHER`. A truck that isn't on record needs `--feet FEET --leaves TIME`, and one with only an expired hold may be given them. |
| `replan TRUCK DEPARTURE` | Changes a departure. If that spoils the place of a truck that's still on its way, even a late one, or the truck has a live waiting hold, it's sent to a suitable lane, if there is one. A live hold that stays lasts `--until TIME`, if that's given, whether earlier or later. An expired one that stays isn't renewed, and the gate is told to use `hold`. |
| `reroute TRUCK` | Sends a driver to a suitable lane if their place was spoiled by someone else, or they're waiting. The wake list says when it would help. |
| `cancel TRUCK` | Gives up a hold. |
| `leave TRUCK` | Records a departure. If the truck isn't at the front, it lists who to wake, and needs `--woken`. |
| `pull-up LANE` | Records that the lane's drivers have closed up to its front, which frees the room that others left there, and lets in the trucks that wait for it. If there are any, it ends with the lane's wake list. |
| `wake`, `show` | List the drivers who must be woken, and the lanes. |
| `add-lane LANE FEET`, `remove-lane LANE` | Set up the lot. |

A time is `06:30` (the next one), `10h`, `9h30m`, `now` or `2027-01-09T06:30`, in the gate's time zone unless it has an offset.

**The choice.** A lane is *suitable* if it has the free feet, and nobody in it or on the way to it leaves later. Of those, the truck gets the one that wastes least: the feet left behind it, times how much later the lane's last departure becomes. If none is suitable, it gets the lane with the fewest trucks that leave later. Trucks that are already due out don't count in the choice, though they're on the wake list.

**Asking for a lane.** `hold X 70 8h --lane B` holds an ordinary place in lane B, even if another lane would waste less. It's refused if B hasn't the free feet, and the message gives them. It's also refused if X would be behind a truck that leaves later while another lane is suitable, and the message names that lane. The request isn't remembered, so `reroute` and `replan` may move the hold. `--lane` can't be given with `--make-room`.

**When the lot only looks full.** Room that trucks have left ahead of sleeping drivers is *stranded* until those drivers pull up. If that's all the room there is, `hold` refuses, and says what `--make-room` would do. With the option, the truck gets a *waiting* hold for 30 minutes, or `--until TIME`, and stays at the gate.

```sh
nosetail hold X 70 8h --make-room   # X waits for lane A. Now, in lane A, wake P to pull up and let in X.
nosetail pull-up A                  # Send X to lane A.
nosetail park X A
```

Of the lanes that would fit it after a pull-up, it gets the one with the fewest trucks that leave later, then the fewest drivers to wake, and then the least waste. Drivers count as none if a live hold waits for them already. While the hold is live, its lane has no free feet, so only `--make-room` can add a truck there. `park` and `found` won't confirm it in that lane until `pull-up`, even if everyone ahead has gone. A live hold then has at least 15 minutes left.

**A truck in the wrong place.** `found` chooses nothing, and moves nobody else. In the truck's own lane, it confirms its hold, or with `--ahead-of` corrects the order. In any other, the truck needs the free feet that `show` gives, and gives up its old place as by `cancel` or `leave --woken`. If it doesn't fit, the message names any stranded room and live holds, which `pull-up` and `cancel` can free.

Without `--ahead-of`, `found` refuses a truck that's parked in that lane with others parked behind it, and names them. To move a truck to the back, put it ahead of the last truck, and then put that one ahead of it. With P, Q, R and S parked in that order:

```sh
nosetail found Q A --ahead-of S   # P, R, Q, S. Skip this if Q is next to last already.
nosetail found S A --ahead-of Q   # P, R, S, Q
```

For a truck that has backed into stranded room, use `--ahead-of`, and don't type a `pull-up` that hasn't happened. A truck that's new to the lane then takes the free feet first, and the rest from the stranded feet. It's refused if both together are too few, or a live hold waits for the lane.

An expired hold may be from an earlier visit. Given `--feet` and `--leaves`, its truck counts as not on record: the hold goes, and the truck needs room like any newcomer, even in that hold's lane. Without them, `found` and `park` take the hold's length and departure.

**Sharing.** The gates run on one Linux machine, and take turns by an flock on the folder, so `flock lanes cp -r lanes backup` makes a consistent copy. Gates with different accounts all need to be able to write the folder and its files. Upgrade all the gates together: an older `nosetail` reports a lane file with a waiting hold as damaged.

**Exit codes.** 1: refused, and nothing changed. 2: a wrong command line or setting. 3: the files are locked, damaged or can't be written. 4: done, but the output was lost.

## What's proved
These hold for every lot and every reading of the clock. They're about the record: nothing can show that a truck is as long as the gate was told, or stands where it was confirmed. A hold is *live* until it expires, and *ordinary* unless it's waiting for a pull-up. A truck only counts as on its way while its hold is live, so a late driver takes no free feet and is on no wake list.

- **Length.** A lane's parked trucks and all its holds never add up to more than its length. Nor do its parked trucks, its ordinary holds and its stranded room.
- **Leaving.** Only `leave` takes a parked truck off the record, and only `found` moves one. When either takes a truck out of a lane, its room is stranded if another is parked behind it or has a hold there. That room only comes back by `pull-up`, or once the lane has no parked truck or live hold. Until then, only a newcomer that's found `--ahead-of` another truck can be parked in it.
- **One place.** No change can give a truck two places.
- **The choice.** If any lane has the free feet, `hold` without `--lane` gives an ordinary hold. It takes the suitable lane that wastes least, or if none is suitable, one with the fewest trucks that leave later. It refuses a truck only if it's parked or has a live hold, or no lane has the free feet. With `--make-room`, the feet that a pull-up would free count too.
- **Asking for a lane.** The truck gets an ordinary hold at the back of that very lane, or is refused. It's refused exactly when the lane is unknown, the truck is parked or has a live hold, the lane hasn't the free feet, or the lane isn't suitable and another is.
- **Waiting.** A truck only waits if `--make-room` was given and no lane has the free feet. Its lane is chosen as described above. While its hold is live, any truck that's new to that lane has to wait too. Its hold can't be confirmed before a pull-up, and can be after one if it's still there. An ordinary hold never becomes a waiting one. `pull-up` makes all the lane's waiting holds ordinary, and extends only the live ones.
- **Changing lanes.** `reroute` and `replan` move a truck exactly when some lane is suitable, and the truck either has a live waiting hold, or has any hold, even an expired one, behind a truck that leaves later. It then has one ordinary hold, in the suitable lane that wastes least.
- **Phoning ahead.** If `replan --until` leaves a live hold in its lane, it lasts until exactly that time, keeps its position, and waits if it did. Any other hold that stays keeps its expiry, so an expired one isn't revived.
- **Not behind a later truck.** `hold`, `reroute` and `replan` never send a truck behind one that leaves later while a lane suits it. But it can still end up there: a truck ahead may put off leaving or get in first, and `park`, `found` and `pull-up` don't look for a better lane.
- **Found trucks.** `found` leaves the truck with exactly one place, in the lane and at the position that the gate gave. It has the length and departure that the gate gave, or else those on record. Every other parked truck and live hold stays as it was, and in the same order. A lane that's in use gains no free feet when a truck is found there. It's refused exactly when:
  - the lane is unknown, or `--ahead-of` names no other truck that's parked there
  - `--ahead-of` isn't given, and the truck is parked there with others parked behind it
  - a length and departure are missing for a truck that isn't on record, or given for one that's parked or has a live hold
  - they aren't given, and the truck's hold there is a waiting one
  - the truck is new to the lane, as it always is if they're given, and is longer than the free feet. With `--ahead-of`, the stranded feet count too, unless a live hold waits for the lane
- **Order.** Only `found --ahead-of` changes the order of trucks that stay parked in a lane.
- **Others keep their places.** `hold`, `reroute` and `replan` leave every other parked truck and live hold in its place. A refusal changes nothing.
- **Late drivers.** A lane's expired holds end when any truck is given a place there, or is found there and is new to it. `park` only confirms a truck in a lane that still has its ordinary hold, live or expired.
- **Waking.** A lane's order is its parked trucks as they were confirmed or found, and then its live holds as they were given. The drivers to wake for a truck are exactly those ahead of it who leave later or are due out. A pull-up needs exactly the lane's parked trucks and ordinary live holds to move, and lets in its live waiting holds. A blocked `leave` names exactly the trucks ahead.
- **Saving.** Only the order of the steps is proved. A change takes the lock before it reads the lanes or the clock, and asks to save every lane that's new or altered. That the change is on the disk by the time the gate is told is only tested.

Apart from saving, the proofs start once the command line and the files have been read, and stop before anything is worded or printed. None rules out a panic.

## What's checked at run time
Files can be edited or restored by hand, so each command checks as it reads them that no lane is overpromised and no truck has two places. If either fails, it stops before it writes anything.

## What's only tested
- How ties between lanes are broken, the 15 and 30 minutes, when a refusal names `--make-room`, which reason and lane a refused `--lane` names, that those two options can't be combined, and which trucks a refused `found` names.
- That each command passes on what was typed, and prints the right lane and wake list. Random nights are compared with a plain model, both in memory and through the real commands and their files. Some begin with a lot that only looks full, and in some every driver phones ahead. The model also tracks where each truck really stands.
- That the lock lasts until the change is saved, that the saving step is given the right lots and writes or removes the right files, and that a lane file reads back as it was written. A change that a gate was told of survives a power cut, and so does what `show` lists after a failed save.
- Two gates at once act as if they took turns, and a kill, a power cut or a failing disk leaves all of a change or none. Both are simulated at each file operation of a sample of commands, which includes `found`, `replan --until`, `hold --lane`, `hold --make-room` and `pull-up`. Twenty real processes also race for twelve places, twenty for six in stranded room, ten for three in a lane that they ask for, and sixteen to say where four trucks stand.
- Reading names and times, including the nights when the clocks change, and all the messages. A time with an offset means that very moment, or is refused, though a departure is then rounded down to the minute.
- Each command takes under 2 seconds of processor time on a lot of 1,000 lanes, with 7,000 parked trucks and 3,000 holds that are all behind later trucks. So do those that deal with waiting, when all 3,000 wait. `wake` is the slowest, at about 0.1 seconds.
