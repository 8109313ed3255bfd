# Nose to Tail Overnight

At a crowded truck stop, rigs park nose to tail in single-file lanes, and can only leave from the front. `nosetail` tells each arriving driver which lane to take, so that nobody is boxed in by a truck that leaves later. It holds the place while the driver gets there, and says who must be woken when things don't go to plan.

Every gate runs it on one Linux machine, against one folder of lane files. Build it with `stet release -o out/nosetail`, and put out/ on your PATH.

It's proved that no lane is promised more length than it has, that a place behind a truck that leaves later is never chosen while a suitable lane exists, and that a late driver can't be confirmed into a place that has gone to someone else. Reading what's typed, the messages, and what happens in a crash or with two gates at once are only tested. [What's proved](#whats-proved) has the details.

## An ordinary night
Set up the lanes once. Then `hold` a place for each truck as it arrives, `park` it when it gets there, and record it when it leaves. Lengths are in whole feet, so `70 8h` is a 70 ft truck that leaves in eight hours.

Each example here makes a lot of its own. The comment beside a command shows part of what it prints.

```sh
export NOSETAIL_LOT=lanes
nosetail add-lane A 150
nosetail add-lane B 220

nosetail hold AB-123 70 8h    # Send AB123 to lane A.
nosetail park AB-123 A        # AB123 is parked in lane A.
nosetail hold CD-456 70 10h   # Send CD456 to lane A.
nosetail park CD-456 A
nosetail show                 # Lane A: 10 of 150 ft free
nosetail wake                 # Nobody needs to be woken.

nosetail leave AB-123         # AB123 has left lane A.
nosetail leave CD-456
```

Every gate has to name the same folder, by NOSETAIL_LOT or `--lot FOLDER`. The names of trucks and lanes are ASCII letters and digits. Case, spaces and hyphens are ignored, so ab-123 is AB123.

A time is `06:30` (the next one), `10h`, `9h30m`, `now` or `2027-01-09T06:30`. It's in the gate's time zone, unless it has an offset.

## When things don't go to plan
Drivers overtake each other, change their plans and take the wrong lane. Tell `nosetail` what happened, and it says who has to be moved or woken.

```sh
export NOSETAIL_LOT=mixed-up
nosetail add-lane A 150
nosetail add-lane B 220
nosetail hold AB-123 70 8h      # Send AB123 to lane A.
nosetail hold CD-456 70 10h     # Send CD456 to lane A.

# CD456 gets there first, so it would be in AB123's way.
nosetail park CD-456 A          # Lane B would suit AB123.
nosetail reroute AB-123         # Send AB123 to lane B.
nosetail park AB-123 B
nosetail hold EF-789 70 9h      # Send EF789 to lane B.
nosetail park EF-789 B

# AB123's driver decides to sleep longer, and has to let EF789 out.
nosetail replan AB-123 11h      # in lane B, wake AB123 to let out EF789.
nosetail leave EF-789 --woken   # EF789 has left lane B.

# CD456 turns out to be standing in lane B.
nosetail found CD-456 B         # CD456 is parked in lane B.
```

## The commands
| Command | What it does |
|-|-|
| `hold TRUCK FEET DEPARTURE` | Chooses a lane, and holds a place for 15 minutes, or `--until TIME`. Include in FEET any gap that the rig needs. It also takes `--lane LANE` or `--make-room`, which are described below. |
| `park TRUCK LANE` | Confirms that the truck has parked. |
| `leave TRUCK` | Records a departure. If the truck isn't at the front, it lists who to wake, and needs `--woken`. |
| `wake` | Lists the drivers who must be woken, and when. |
| `show` | Lists the lanes and their trucks. |
| `replan TRUCK DEPARTURE` | Changes a departure, and may send a driver who is still on the way to a better lane. |
| `reroute TRUCK` | Sends a driver who is still on the way to a better lane. The wake list says when it would help. |
| `cancel TRUCK` | Gives up a hold. |
| `found TRUCK LANE` | Records a truck where it really stands. |
| `pull-up LANE` | Records that the lane's drivers have closed up to its front, which frees the room that others left there. |
| `add-lane LANE FEET`, `remove-lane LANE` | Add or remove an empty lane. |

The exit code is 1 if the command was refused and nothing changed, and 2 for a wrong command line or setting. It's 3 if the files are locked, damaged or can't be written, and 4 if the command was carried out but its output was lost.

## The finer rules
A hold is *live* until it expires. A truck only counts as on its way while its hold is live, so a late driver takes no free feet and is on no wake list.

### How a lane is chosen
A lane is *suitable* if it has the free feet, and nobody in it or on the way to it leaves later. Of those, the truck gets the one that wastes least. The waste is the feet left behind the truck, times how much later the lane's last departure becomes. If no lane is suitable, the truck gets the one with the fewest trucks that leave later.

A truck that's still there at its departure time is *due out*, and is on the wake list for every truck behind it. It doesn't count in the choice, so a newcomer can be sent behind it while another lane is empty.

### Changed plans and late drivers
`replan` and `reroute` send a truck to a suitable lane, if there is one, when its hold is behind a truck that leaves later. They do that even for a late driver, and for any live waiting hold. The new hold lasts 15 minutes, or `--until TIME`.

If `replan` leaves a live hold in its lane, `--until TIME` sets when it expires, whether that's earlier or later. An expired hold that stays isn't renewed, and the gate is told to use `hold`.

### Asking for a lane
With `--lane B`, `hold` gives a place in lane B, even if another lane would waste less. It's refused if B hasn't the free feet, and the message gives them. It's also refused if the truck would be behind one that leaves later while another lane is suitable, and the message names that lane. The request isn't remembered, so `reroute` and `replan` may move the hold. `--lane` can't be given with `--make-room`.

### When the lot only looks full
Sleeping drivers don't roll forward, so the room that a truck leaves ahead of them is *stranded* until they pull up. If that's all the room there is, `hold` refuses, and says what `--make-room` would do. With that option, the truck gets a *waiting* hold for 30 minutes, or `--until TIME`, and stays at the gate. Any other hold is *ordinary*.

```sh
export NOSETAIL_LOT=crowded
nosetail add-lane A 150
nosetail hold P 70 1h && nosetail park P A
nosetail hold Q 70 6h && nosetail park Q A
nosetail leave P
nosetail show                       # 10 of 150 ft free, and 70 ft more if its drivers pull up

nosetail hold X 70 8h --make-room   # X waits for lane A.
nosetail wake                       # Now, in lane A, wake Q to pull up and let in X.
nosetail pull-up A                  # Send X to lane A.
nosetail park X A
```

Of the lanes that would fit it after a pull-up, the truck gets the one with the fewest trucks that leave later, then the fewest drivers to wake, and then the least waste. Drivers count as none if a live hold waits for them already.

While the hold is live, its lane has no free feet, so only `--make-room` can add a truck there. `park` and `found` won't confirm it in that lane until `pull-up`, even if everyone ahead has gone. That lets in the trucks whose waiting holds are live, leaves each at least 15 minutes, and then prints the lane's wake list.

### A truck in the wrong place
`found` records a truck behind the lane's parked trucks, or directly `--ahead-of OTHER`. It chooses nothing, and moves nobody else. A truck that isn't on record needs `--feet FEET --leaves TIME`.

In the truck's own lane, `found` confirms its hold, or with `--ahead-of` corrects the order. In any other, the truck needs the free feet that `show` gives, and gives up its old place as by `cancel` or `leave --woken`. If it doesn't fit, the message names any stranded room and live holds, which `pull-up` and `cancel` can free.

Without `--ahead-of`, `found` refuses a truck that's parked in that lane with others parked behind it, and names them. To move a truck to the back, put it ahead of the last truck, and then put that one ahead of it.

```sh
export NOSETAIL_LOT=reordered
nosetail add-lane A 300
for truck in P Q R S; do nosetail found $truck A --feet 70 --leaves 8h; done

# This makes the order P, R, Q, S. Skip it if Q is next to last already.
nosetail found Q A --ahead-of S
# This makes it P, R, S, Q.
nosetail found S A --ahead-of Q
```

For a truck that has backed into stranded room, use `--ahead-of`, and don't type a `pull-up` that hasn't happened. A truck that's new to the lane then takes the free feet first, and the rest from the stranded feet. It's refused if both together are too few, or a live hold waits for the lane.

An expired hold may be from an earlier visit, so its truck may be given `--feet` and `--leaves` too. It then counts as not on record: the hold goes, and the truck needs room like any newcomer, even in that hold's lane. Without them, `found` and `park` take the hold's length and departure.

## Looking after the files
Each lane is a file, such as A.lane. The gates take turns by an flock on the folder, so a copy that's made under that lock is consistent. Stop using the gates while you restore one.

```sh
export NOSETAIL_LOT=stop
nosetail add-lane A 150

# Back up to a folder that doesn't exist yet.
flock stop cp -r stop backup-1

# Restore by replacing the whole folder.
mv stop stop-before-restore
cp -r backup-1 stop
nosetail show   # Lane A: 150 of 150 ft free
```

Upgrade all the gates together, since an older `nosetail` reports a lane file with a waiting hold as damaged.

## Limits
- The backup command is only right for a new folder. If the folder exists, `cp` puts the copy inside it, and a restore would bring back the earlier backup.
- A restore has to replace the whole folder, so that no pending.json is left over. A gate that dies while it moves a truck leaves that file, and it silently overrides the lane files that you copy back.
- Gates with different accounts all have to be able to write the folder and its files. So they need a umask that shares new files, such as 002 with a common group. Otherwise a file that one gate makes can shut the others out.
- A lane file mustn't be a link. One that leads out of the folder stops every command, and one that stays inside it can't be saved.
- A lane file that has gone isn't noticed. Its trucks drop off the record, and can be given a second place. On a folder with no lanes, `wake` says that nobody needs to be woken, so check with `show` that you've named the right folder.
- A truck that `found` refuses for lack of room isn't recorded in that lane, so nobody there is woken for it, and the ground that it stands on may still be promised to another. Free the room, and run `found` again.

## What's proved
These rules hold for every lot and every reading of the clock. They're about the record: nothing can show that a truck is as long as the gate was told, or stands where it was confirmed.

- **Length.** A lane's parked trucks and all its holds never add up to more than its length. Nor do its parked trucks, its ordinary holds and its stranded room.
- **Leaving.** Only `leave` takes a parked truck off the record, and only `found` moves one. When either takes a truck out of a lane, its room is stranded if another is parked behind it or has a hold there. That room only comes back by `pull-up`, or once the lane has no parked truck or live hold. Until then, only a newcomer that's found `--ahead-of` another truck can be parked in it.
- **One place.** No change can give a truck two places.
- **The choice.** If any lane has the free feet, `hold` without `--lane` gives an ordinary hold. It takes the suitable lane that wastes least, or if none is suitable, one with the fewest trucks that leave later. It refuses a truck only if it's parked or has a live hold, or no lane has the free feet. With `--make-room`, the feet that a pull-up would free count too.
- **Asking for a lane.** The truck gets an ordinary hold at the back of that very lane, or is refused. It's refused exactly when the lane is unknown, the truck is parked or has a live hold, the lane hasn't the free feet, or the lane isn't suitable and another is.
- **Waiting.** A truck only waits if `--make-room` was given and no lane has the free feet. Its lane is chosen as described above. While its hold is live, any truck that's new to that lane has to wait too. Its hold can't be confirmed before a pull-up, and can be after one if it's still there. An ordinary hold never becomes a waiting one. `pull-up` makes all the lane's waiting holds ordinary, and extends only the live ones.
- **Changing lanes.** `reroute` and `replan` move a truck exactly when some lane is suitable, and the truck either has a live waiting hold, or has any hold, even an expired one, behind a truck that leaves later. It then has one ordinary hold, in the suitable lane that wastes least.
- **Phoning ahead.** If `replan --until` leaves a live hold in its lane, it lasts until exactly that time, keeps its position, and waits if it did. Any other hold that stays keeps its expiry, so an expired one isn't revived.
- **Not behind a later truck.** `hold`, `reroute` and `replan` never send a truck behind one that leaves later while a lane suits it. But it can still end up there: a truck ahead may put off leaving or get in first, and `park`, `found` and `pull-up` don't look for a better lane.
- **Found trucks.** `found` leaves the truck with exactly one place, in the lane and at the position that the gate gave. It has the length and departure that the gate gave, or else those on record. Every other parked truck and live hold stays as it was, and in the same order. A lane that's in use gains no free feet when a truck is found there. It's refused exactly when:
  - the lane is unknown, or `--ahead-of` names no other truck that's parked there
  - `--ahead-of` isn't given, and the truck is parked there with others parked behind it
  - a length and departure are missing for a truck that isn't on record, or given for one that's parked or has a live hold
  - they aren't given, and the truck's hold there is a waiting one
  - the truck is new to the lane, as it always is if they're given, and is longer than the free feet. With `--ahead-of`, the stranded feet count too, unless a live hold waits for the lane
- **Order.** Only `found --ahead-of` changes the order of trucks that stay parked in a lane.
- **Others keep their places.** `hold`, `reroute` and `replan` leave every other parked truck and live hold in its place. A refusal changes nothing.
- **Late drivers.** A lane's expired holds end when any truck is given a place there, or is found there and is new to it. `park` only confirms a truck in a lane that still has its ordinary hold, live or expired.
- **Waking.** A lane's order is its parked trucks as they were confirmed or found, and then its live holds as they were given. The drivers to wake for a truck are exactly those ahead of it who leave later or are due out. A pull-up needs exactly the lane's parked trucks and ordinary live holds to move, and lets in its live waiting holds. A blocked `leave` names exactly the trucks ahead.
- **Saving.** Only the order of the steps is proved. A change takes the lock before it reads the lanes or the clock, and asks to save every lane that's new or altered. That the change is on the disk by the time the gate is told is only tested.

Apart from saving, the proofs start once the command line and the files have been read, and stop before anything is worded or printed. None rules out a panic.

## What's checked at run time
Files can be edited or restored by hand, so each command checks as it reads them that no lane is overpromised and no truck has two places. If either fails, it stops before it writes anything.

## What's only tested
- Tests check how ties between lanes are broken, the 15 and 30 minutes, and that `--lane` and `--make-room` can't be combined. They also check when a refusal names `--make-room`, which reason and lane a refused `--lane` names, and which trucks a refused `found` names.
- Random nights check that each command passes on what was typed, and prints the right lane and wake list. They're compared with a plain model, both in memory and through the real commands and their files. Some begin with a lot that only looks full, and in some every driver phones ahead. The model also tracks where each truck really stands.
- Tests check that the lock lasts until the change is saved, that the right files are written or removed, and that a lane file reads back as it was written. A change that a gate was told of survives a simulated power cut, and so does what `show` lists after a failed save.
- Simulations check that two gates at once act as if they took turns, and that a kill, a power cut or a failing disk leaves all of a change or none. They try each file operation of a sample of commands, which includes `found`, `replan --until`, `hold --lane`, `hold --make-room` and `pull-up`. Up to twenty real processes also race for places, for stranded room, for a lane that they ask for, and to say where trucks stand.
- Tests check the messages, and how names and times are read, even on the nights when the clocks change. A time with an offset means that very moment, or is refused, though a departure is then rounded down to the minute.
- A script checks that each command takes under 2 seconds of processor time on a lot of 1,000 lanes, with 7,000 parked trucks and 3,000 holds that are all behind later trucks. So do the commands that deal with waiting, when all 3,000 wait. Another script runs this page's examples.

## Working on the code
Run `stet prove --thorough` to prove the claims, and `stet test --thorough --scripts` for the tests. NOTES.md has the rules that must always hold, and the small ones that this page leaves out.

Start with src/lots.stet, which has what a gate can do, and src/lanes.stet, which has what happens in one lane. `Rank` in src/choice.stet is the order of preference among lanes. Each of the three has a folder of its name, for the terms that its claims use and for its lemmas. The tests in src/end_to_end/ run the real commands on a simulated machine, and the scripts in test/ run the built program.
