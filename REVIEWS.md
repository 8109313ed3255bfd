# Reviews

## 2027-01-09, at 7348753 (after `hold --lane`)
**No bug found.**

### What was tried
All of it went through the built program.
- 150 random nights, of about 17,000 commands on three lanes, with expired holds and overdue trucks. A separate check compared the free feet, the wake lists, when `hold` refuses with each option, the lane that a refused `--lane` names, and that refusals leave the files alone.
- About 70 spellings of times, clock times just before and after both clock changes, unknown time zones, odd names and options, and lengths up to 2^63 - 1.
- Lane files that were cut short, edited, linked or removed. A lot behind a link, inside another lot, or replaced while a gate waited. Closed output, and one command piped into another.
- 400 rounds of three `found` commands at once, with 233 killed in mid-run and 51 changes left pending. Every truck kept exactly one place.
- 2,000 lanes with 20,000 trucks. The slowest command was `wake`, at 0.07 s.

### Gaps for the owner to decide
Each was seen, and none is counted as a bug. The ones that could hurt most are first. Trucks are 70 ft.

1. **A truck that `found` refuses stays off the record, though it's standing there.** Lane A (150 ft) has P parked until 12h, and H on its way. `found N A --feet 70 --leaves 6h` is refused, and names H. If the gate stops there, `wake` says that nobody needs waking, though P blocks N, and `park H A` succeeds on N's ground. Likewise, two trucks that have swapped full lanes are both refused, so one has to `leave` and be entered again. Should the record keep a truck that doesn't fit?
2. **A plain `found` moves a parked truck to the back, without saying so.** P (1h), Q (9h) and R (5h) are parked in that order, and `wake` says to wake Q for R. An attendant who only means "I see Q in lane A" types `found Q A`. It prints "Q is parked in lane A.", the order becomes P, R, Q, and the wake call is gone. The ticket asks for this order. Should the output say that the order changed?
3. **An old expired hold lends its length and departure to a later visit.** It lasts until another truck is given a place in its lane. With such a hold for L at 40 ft, `found L A --feet 75 --leaves 10h` is refused, and `park L A` records 40 ft and the old departure, so 35 ft too much is offered. It takes `cancel` first, which the refusal doesn't suggest.
4. **A move can shorten a hold.** After `hold X 70 8h --until 2h`, `reroute X` holds the new place for 15 minutes. The new time is printed. `pull-up` keeps the later of the two times. Should a move do so too?
5. **Rule 2 refuses a request, but doesn't stop a pull-up.** With P (12h) in lane A and lane B suitable, `hold X 70 8h --lane A` is refused. If X is waiting for A, `pull-up A` says "Send X to lane A", and only then advises `reroute X`. The last ticket settled the pull-up. The refusal is still the open question in NOTES.md.
6. **README.md's backup command is only right the first time.** Once backup/ exists, `flock lanes cp -r lanes backup` copies to backup/lanes/, and `--lot backup` still shows the first copy. Each backup needs a new folder.
7. **A lane file that has gone isn't noticed.** Its trucks drop out of `show` with no warning, and can be given a second place. NOTES.md offers this as the way past a damaged file.
8. **A lane file that links outside the lot's folder stops every command,** even `show` and `wake`, with exit 3. NOTES.md only says that a linked file can't be saved, which is what happens for a link inside the folder.

### What README.md called proved
The rules of the lot match their claims. One sentence on saving could mislead: "No command prints its result without asking for a sync first." The sync that a change makes *before* it reads the lanes meets that claim. In a scratch copy whose saves were never synced (`durable: false`), all 166 claims were still proved, and the five "whatever fails" tests failed. So that a reported change is on the disk is only tested.

## 2027-01-09, at a95f167 (the same code, looking where the review above didn't)
**No bug found.**

### What was tried
All of it went through the built program, and most through the release that README.md says to build.
- Which lane is chosen, ties included, by `hold`, `--make-room`, `replan` and `reroute`. On 5,000 random lots, a separate check always agreed. The version from before `--lane` gave the same output and files on all of them.
- An error, a kill, Ctrl-C or a hang-up at each file call of seven commands, in about 5,300 runs. Each left all of the change or none, and the next change worked. No failure was reported as a success or as a refusal.
- Four gates moving trucks between lanes while up to 48 others ran `wake` in a loop. All 22,000 changes succeeded, and the slowest took 0.2 s.
- About 6,000 dates and times in 598 time zones, most at the edges of the clock changes in 2027 and 2041. All agreed with Python's zones. Also TZ as a rule, and departures in the year 9999.
- Odd folder names, empty and repeated options, lane files mended by hand or restored from a backup, a lot shared with the version from before waiting holds, and README.md's first example.
- One lane of 1,000 trucks, each blocking all those behind it. `wake` took 0.4 s.

### More gaps for the owner to decide
Each was seen, and none is counted as a bug. The eight above still stand. The ones that could hurt most are first. Trucks are 70 ft.

9. **A truck that has backed into stranded room can't be recorded there.** Lane A (290 ft) has R and S parked, 140 ft stranded ahead of them, and 10 ft free. N takes the gap, and `found N A --ahead-of R --feet 70 --leaves 5h` is refused, "and 140 ft more if its drivers pull up". An attendant can get N on the record by typing `pull-up A`, though nobody has moved. The next truck is then sent to the 10 ft behind S. The ticket asks for this refusal. Should `--ahead-of` be able to use stranded room?
10. **`replan` doesn't tell a late driver that their hold has expired, and ignores `--until` unless they move.** With X's hold expired, `replan X 9h --until 2h` prints only "X now leaves …", with exit 0. The next `hold` in that lane takes X's place, and `park X A` is refused. A live hold can't be extended either, except by `cancel` and a new `hold`, between which another gate can take the room. The help does say that `--until` is for a new hold. Should `replan` renew a hold that stays, or at least print when it ends?
11. **`wake` gives the all-clear on a folder that has no lanes.** If `--lot` names the wrong folder, or an empty one, it prints "Nobody needs to be woken.", with exit 0. `hold` says that no lane has the feet, as if the lot were full. Only `show` says that there are no lanes.
12. **A newcomer is sent behind an overdue truck while another lane is empty.** With P due out in lane A, and B empty, `hold X 70 8h` gives A, and says to wake P. NOTES.md gives this rule. But if P has broken down, it goes on drawing trucks until a gate replans it.
13. **One free place can be advised for several drivers.** X and Y are both on their way behind a later truck, and lane B has 80 ft. `wake` says that B would suit each. After `reroute X`, `reroute Y` is refused, perhaps once its driver has been called.
14. **Restoring a backup has two traps.** After a crash in mid-move, pending.json stays in the lot, and silently overrides the lane files that are copied back for those two lanes. README.md doesn't mention that file. And if one restored file gives a truck two places, every command stops with "a lane file is damaged: X has two places", which names neither file.
15. **New files take the umask of the gate that makes them.** Under umask 077, a new lane file and pending.json have mode 0600, even beside a lane file that's shared. By those modes, a crash in mid-move would shut out gates with other accounts, even from `wake`, until that account makes another change. Only the modes were seen, since a second account wasn't tried.
