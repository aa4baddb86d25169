# Reviews

## 2027-01-07, after RENAME
**No bug found.** I ran the built server on real sockets, and tried:
- About 100,000 random requests on a few reused names, with restarts, against a model in exact arithmetic. Replies, updates, SHOW, LOG and the export all matched. `recently_used` came just when a name had had other values at that version.
- Eight renamers, two colorists and two monitors at once, through 80 kills and stops. No confirmed change was lost, and each shot always had one name and its own values.
- Odd numbers, names and line endings, and requests that were cut off, trickled or split by an update.
- A day of 10,000 shots with the log filling 64 MB and 264 MB, 300 stuck monitors, and 100 monitors of 256 groups each.
- A journal that can't grow, a second server, a folder from the previous build, and folders that were linked, copied, moved, replaced, deleted or cut short.

### For the owner to decide
Each of these could hurt a user, though it's documented or comes from the library's store. I saw them all.

1. **In a folder from the previous build, a RENAME can break rule 9 with no warning** (NOTES.md, question 2). On that build, send `ADD sc12 12A 12B`, a BALANCE that gives 12B a red gain of 2, and `REMOVE 12A`. On this one, `RENAME 12B 12A` is accepted. 12A had a red slope of 1, and now has 2 at the same version. Trimming each group once after the upgrade avoids it.
2. **Swapping two mislabeled cameras' names can take two trims** (question 1), and each makes the colorist's next trim stale, which the ticket wanted to end. With 12A and 12B balanced differently, `RENAME 12A tmp` works, but `RENAME 12B 12A` gets `ERR recently_used`. After a trim that works, and then `RENAME tmp 12B` is refused until a second one. One trim is enough only if both shots take spare names before it.
3. **A name that's free, and safe to use, can get `ERR recently_used`** until the group's next trim. In the previous build's folder, that happened to a balanced shot's name that had left at an earlier version. After a REMOVE with the memory full, it happened to a name that had never been used.
4. **A BALANCE can land on the wrong camera after a swap.** Two neutral shots can swap names with no trim, so a BALANCE from a colorist who saw the old names isn't stale. That follows from the ticket, since a rename raises no version.
5. **Tampering with the data folder can lose confirmed trims, with only a line in the log.** When I cut the journal in half after a `kill -9`, the server started at version 6 and not 20, so versions would be used again. After a clean stop it refuses to start. When I moved the folder away and put a copy in its place, a trim and a rename were still confirmed, and the copy had neither. Writes were refused three seconds later.
6. **A missing or mistyped `--data` folder starts an empty day.** With `DATA_THERE=1` in its environment the server refuses to start instead, but README.md doesn't mention that.
7. **Anyone who can reach the port can trim or rename,** even a monitor. A script on ten connections used up the log's share of 64 MB in about 7 seconds, and all trims then got `ERR not_saved`.
8. **A power of 0 is exported,** which a grading suite may refuse. I had none to try.

## 2027-01-07, a second look
**One small bug found,** which takes a failing disk. I ran the built server, and tried what the review above didn't:
- Disk calls that fail or stall, injected by `strace`, while six colorists raced, and a restart on a disk that refuses writes. No confirmed or shown trim was lost, and no trim that got `not_saved` or `stale` landed.
- 25 kills and stops under load, 13 of them while the journal was being rewritten, and 164 journals with one bit flipped. The server had all of its data or refused to start.
- A day of 1.2 million trims in 264 MB, with kills. It restarts in under 3 seconds, and README.md's memory figures are about right.
- Days' folders inside one another or holding other files, a full day from before there were balances, and going back to older builds, which refuse to drop data.
- Trims from a subscriber that's flooded with updates, slow monitors, stuck exports, the 30-second timeout on real sockets, HTTP requests, negative zeros and numbers near a float's limits.

### Bugs
1. **A trim that LOG says didn't land can appear after a restart.** README.md says to send a trim again after `ERR maybe_saved`, and that "once that's been answered, `LOG` shows what did" land.

   **Input.** On a new folder, send `ADD sc12 12A`. Then make the disk fail and stay failed, with `strace -f -o /dev/null -p PID -e inject=fdatasync,ftruncate:error=EIO`, and send:

       > NUDGE sc12 0 0.5 0 0 0 0 0 0 0 0 0
       ERR maybe_saved
       > NUDGE sc12 0 0.5 0 0 0 0 0 0 0 0 0
       ERR not_saved
       > LOG sc12 0
       OK 0

   The export has a red slope of 1. Stop the server while the disk is still failing, and start it without `strace`.

   **Right answer.** sc12 is still at version 0 with a red slope of 1, since the repeat was answered and LOG listed no trim. Or else the colorist isn't told that the matter is settled.

   **What it did.** `LOG sc12 0` lists the nudge as version 1, and the export has a red slope of 1.5. So a colorist who followed README.md, and gave up on the trim, gets it on the monitors and in the next export. Only a later trim's `ERR stale 1` tells them. It also happens after a `kill -9`, and when writes fail as on a disk that has gone read-only. If the disk recovers before the stop, the repeat is accepted and lands once.

### For the owner to decide
These go on from the list above, and I saw them all.

9. **A slow monitor can show a look that's minutes old,** as README.md warns. With 20 shots trimmed about 30 times a second for four minutes, a monitor that drew one update a second ended at version 1,798 of 7,409, three minutes behind. One that drew ten a second was 19 seconds behind.
10. **The export can get `ERR busy`, which nothing tests.** A full day that had filled 264 MB started with 200 MB, but its export was refused. In 64 MB, twelve clients that asked for exports and read nothing also got a new one refused, though trims and a monitor carried on.
11. **64 MB allows only about 128 connections,** even idle ones, and the next gets `ERR busy`. README.md gives no limit on connections.
