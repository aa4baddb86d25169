# On-set look trim server

A TCP server where colorists trim the looks of groups of shots while monitors show them. A look is an ASC CDL: a slope, an offset and a power for each channel, and a saturation. Each shot also has a balance, which keeps its camera matched to the others through every trim. Every trim is on disk before anyone sees it, and the day's final looks can be exported for the grading suite.

Build it with `stet build`, and start it with a folder for the shooting day:

    tmp/main --listen 127.0.0.1:9000 --data data/day-01

There's no sign-in or encryption, so listen only on a network that you trust.

## Carrying on a day
A new folder starts an empty day, **even if its name is just mistyped.** So after a day's first start, always start it with `DATA_THERE=1`:

    DATA_THERE=1 tmp/main --listen 127.0.0.1:9000 --data data/day-01

That carries on the day's session, after a stop, a kill or a power failure, with nothing to repair. If the folder holds no day, the server exits with code 2 and never listens. It can't tell that you've named another day's folder.

**Don't move, replace or edit the folder or its files while the day is in use,** which includes the time between a kill and the next start. The server may not notice. If a copy is put in the folder's place while it runs, a trim can be confirmed and then lost. If a file is cut short after a kill, or an older copy is put back, it starts from an earlier version, and uses the later ones again for other values.

To back up a day or take it to another disk, first stop the server with Ctrl-C or SIGTERM, and wait for it to exit. Then copy the whole folder, and carry on in just one of the two, with `DATA_THERE=1`.

## Memory, connections and `ERR busy`
Set the server's memory with `STET_MEMORY`. Otherwise it's the container's limit, or the whole machine's memory.

    STET_MEMORY=256M tmp/main --listen 127.0.0.1:9000 --data data/day-01

The session log is kept in memory too. Give the server at least 64 MB, and 200 MB more for each million trims in a day. A BALANCE takes about 200 bytes more for each shot that it names, and a RENAME or a REMOVE takes up to about 200.

**Each MB allows two connections, even idle ones,** so 64 MB allows 128. There can be no more than three quarters of the limit on open files (`ulimit -Hn`), and one public Internet address may be held to half of them. The next client gets `ERR busy` and is closed, unless it can take the place of one that has never sent anything. The others carry on, and once one has left, a new one is served.

**An export needs 2 KB of free memory for each shot,** which is 20 MB for a full day. It waits up to 30 seconds for that, and then gets `ERR busy`. It doesn't wait if its client has closed its sending side, as a pipe into netcat may. The same goes for a large GET, SHOW, LOG or update, though they need less. Nothing is lost. Trims stop in time to leave that memory free, so look for one of these causes:

| Cause | How to get the export |
|-|-|
| Other clients asked for exports or other large replies, and haven't read them. A few can be enough in a full 64 MB | Close those clients, and ask again. If you can't find them, restart the server, which closes every connection |
| The day was started again with less memory than it had before | Restart it with at least as much as it had |
| Every connection is taken, in which case the refusal comes at once | Close one, or restart with more memory |

## The protocol
A request is one line of words. Here `>` marks what a client sends:

    > ADD sc12 12A 12B
    OK 0
    > SET sc12 0 1.1 1 0.9 0 0 0 1 1 1 1.2
    OK 1
    > NUDGE sc12 0 0 0 0 0.01 0 0 0 0 0 0
    ERR stale 1
    > NUDGE sc12 1 0 0 0 0.01 0 0 0 0 0 0
    OK 2
    > BALANCE sc12 2 1.1 1 1 0 0 0 0.5 12B
    OK 3
    > SHOW sc12
    OK 3
    sc12 3 1.100000 1.000000 0.900000 0.010000 0.000000 0.000000 1.000000 1.000000 1.000000 1.200000
    12A 1.000000 1.000000 1.000000 0.000000 0.000000 0.000000 1.000000
    12B 1.100000 1.000000 1.000000 0.000000 0.000000 0.000000 0.500000
    > SUBSCRIBE sc12
    OK
    UPDATE sc12 3 2
    12A sc12 3 1.100000 1.000000 0.900000 0.010000 0.000000 0.000000 1.000000 1.000000 1.000000 1.200000
    12B sc12 3 1.210000 1.000000 0.900000 0.010000 0.000000 0.000000 1.000000 1.000000 1.000000 0.600000

VALUES is ten numbers: the red, green and blue slopes, then the three offsets, the three powers and the saturation. A *shot line* is `SHOT GROUP VERSION VALUES`. A name is 1 to 64 ASCII letters, digits, `_`, `-` and `.`.

NUMBERS is a balance: the red, green and blue gains (0 to 10), three lifts (−1 to 1) and a saturation factor (0 to 4). It starts neutral, at `1 1 1 0 0 0 1`. A shot shows its balance under its group's look:
- slope = gain × the group's slope
- offset = lift × the group's slope + the group's offset
- power = the group's power
- saturation = factor × the group's saturation, stopping at 4

So a group's shots share one version, but may differ in values. **Start a SET from SHOW's values, and not a shot's,** or that shot's balance will be applied twice.

| Request | What it does | Reply |
|-|-|-|
| `ADD GROUP SHOT…` | Puts shots in a group. A new group has the neutral look, at version 0 | `OK VERSION` |
| `REMOVE SHOT` | Takes a shot out of its group. It has its balance again if it's added back, and starts neutral in any other | `OK` |
| `RENAME SHOT NEW` | Gives a shot a name that no shot has now. It keeps its group and its balance, and the old name is left as REMOVE leaves it. It isn't a trim, so it raises no version and LOG doesn't list it | `OK VERSION` |
| `SET GROUP VERSION VALUES` | Gives the group's own look new values. VERSION is the one you were looking at | `OK NEW_VERSION` |
| `NUDGE GROUP VERSION VALUES` | Adds to its values. Slopes and powers stop at 0, and the saturation at 0 and 4 | `OK NEW_VERSION` |
| `BALANCE GROUP VERSION NUMBERS SHOT…` | Replaces the balance of 1 to 100 of the group's shots, all or nothing. It's a trim too | `OK NEW_VERSION` |
| `GET SHOT…` | Reads any shots, all at one moment | `OK N`, and N shot lines |
| `SHOW GROUP` | Reads the group's own look and its shots' balances, all at one moment | `OK N`, and N lines: `GROUP VERSION VALUES`, then `SHOT NUMBERS` for each shot in byte order |
| `SUBSCRIBE GROUP` | Sends an update now, and whenever the group is trimmed or its shots change | `OK` |
| `UNSUBSCRIBE GROUP` | Stops those updates | `OK` |
| `LOG GROUP VERSION` | Lists the group's next 1,000 trims after that version, each with the look or the balance that it left | `OK N`, and N lines of `VERSION TIME set\|nudge VALUES` or `VERSION TIME balance NUMBERS SHOT…`, with each shot once, in byte order |
| `EXPORT` | Writes every shot's current values as a .ccc file. A removed shot isn't exported | `OK N`, and the file's N lines |

An update is `UPDATE GROUP VERSION N` and N shot lines, one for each of the group's shots. It may come between two replies, but never inside one. A monitor that falls behind first gets the updates that the network already holds, which can be thousands, and then skips to the latest version. So it should read all that has arrived before it draws.

| Error | Meaning |
|-|-|
| `ERR stale VERSION` | The group is at this version, and not the one that you named |
| `ERR range` | A SET or a BALANCE is out of bounds, or a trim would take the group's own look past ±1,000,000 |
| `ERR no_group GROUP`, `ERR no_shot SHOT` | It doesn't exist |
| `ERR taken SHOT GROUP` | The shot is in that other group. For a RENAME, a shot in that group has the new name, even if it's the same shot |
| `ERR recently_used NEW GROUP` | A RENAME's new name has had other values in that group at its current version, or the server can't rule that out |
| `ERR args`, `ERR bad_name`, `ERR bad_number` | There are too few or too many arguments, or one is malformed |
| `ERR full` | There's room for 10,000 groups, 10,000 shots, 1,000 shots in a group and 256 subscriptions on a connection |
| `ERR not_saved` | The disk or memory is full or failing, and no change is in doubt |
| `ERR maybe_saved` | The disk failed as a change was saved, which leaves that change in doubt. Until the server next saves a change or restarts, every connection gets this in place of `ERR not_saved` |
| `ERR unknown`, `ERR too_long`, `ERR busy` | The line isn't a command, it's over 65,130 bytes, or the server has no room for the connection or its reply (see above). The connection is then closed |

A refused request changes nothing. But a change that's in doubt isn't shown, and **may still turn up after a restart.** After `ERR maybe_saved` or a lost connection, it's safe to send the same trim again, since it's stale if it landed. These replies to the repeat settle the matter:
- `OK`: it has landed, once.
- `ERR stale` with a later version than you named: it has landed or never will, and `LOG` shows which.
- `ERR not_saved`: if the server doesn't show the change now, it never will.

Another `ERR maybe_saved` settles nothing, and nor does any other refusal, or a read that doesn't show the change. But once the server has restarted, or has saved anyone's later change, what it shows is final. A RENAME that's sent again then gets `ERR no_shot` if it landed, so long as nobody has used the old name since. All of this is about a first try that the server had begun. It can't know of one that's still on its way, or behind other requests on a lost connection.

A shot, a group and a version always mean the same values. So once a name has left a group, by REMOVE or RENAME, a shot that shows other values can't take it until the group's next trim, and gets `ERR recently_used`. Any trim will do, even `NUDGE GROUP VERSION 0 0 0 0 0 0 0 0 0 0`. A RENAME is checked for `no_shot`, then `taken`, and then that. A build from before RENAME didn't note who left. So in a group that hasn't been trimmed since one wrote it, every name counts as having left, and a balanced shot may have to wait for a trim even to take a fresh name.

**To swap two mislabeled cameras** with one trim, give both of them spare names first. Here sc12 is at version 1:

    > RENAME 12A x
    OK 1
    > RENAME 12B y
    OK 1
    > NUDGE sc12 1 0 0 0 0 0 0 0 0 0 0
    OK 2
    > RENAME x 12B
    OK 2
    > RENAME y 12A
    OK 2

Make that trim even if both shots are neutral, when the renames would be accepted without it. A BALANCE that's on its way under the old names then gets `ERR stale`, and can't land on the wrong camera. If the group hasn't been trimmed since a build from before RENAME wrote it, a balanced shot needs another trim before it can take its spare name.

To save the day's looks, in bash:

    exec 3<> /dev/tcp/127.0.0.1/9000
    echo EXPORT >&3
    read -r status lines <&3 && [ "$status" = OK ] &&
      head -n "$lines" <&3 > day-01.part && [ "$(wc -l < day-01.part)" -eq "$lines" ] &&
      mv day-01.part day-01.ccc || { echo "The export wasn't saved" >&2; false; }

That replaces day-01.ccc only if the whole export arrived.

## What's proved
These take the library's store to work as it's documented. A change that they call accepted can still be refused if the disk or memory is full or failing.
- **Shots are never mixed.** In one reply, update or export, two shots of a group have the same version, which is their group's current one, and each shows its own balance under the group's current look.
- **A shot's values follow the four formulas,** each to the nearest millionth. No slope or power is below zero, and the saturation is from 0 to 4.
- **No shot is left out.** An update has one line for each of its group's shots, and the export has one correction for each of the day's. Neither has any others. A GET has a line for each shot that it names, in that order. SHOW gathers each of the group's shots once, with the balance that its values come from.
- **An accepted trim raises its group's version by exactly one,** and changes no other group. No saved change skips a version, takes one back, or alters a look without raising it.
- **A trim that names any other version changes nothing,** and is refused with the current one. A SET or a NUDGE that names the current version is accepted if the look that it gives is in range. So is a BALANCE, if its shots are in the group and its rounded numbers are in range.
- **No look has a slope or a power below zero, or a saturation outside 0 to 4.** A nudge adds each of its numbers to the matching one, rounds to six places and stops at those bounds, which never get it refused. A SET leaves just its own numbers, rounded to six places, and is refused if one of those is out of range.
- **A BALANCE gives the shots that it names just its own numbers,** rounded to six places. It changes no other balance and no group's look, and no other request but a RENAME changes a balance.
- **A renamed shot shows just the values that it showed before, and so does every other shot.** In one change it leaves its old name and takes the new one, with its group and its balance. No other balance changes, and no look, version or line of the log.
- **A RENAME needs no room under the quotas.** It's accepted if the shot exists and the new name is free, unless the server counts that name as recently used in the group, with other values. Which names it counts is only tested: normally just those that have left the group since its last trim.
- **A shot, a group and a version always mean the same values,** even if the shot leaves and its name is used again. That includes names that left under a build from before RENAME. That such a build's groups are recognized as they're loaded is only tested.
- **A balance is never deleted.** It changes only when its group's version rises, or when a RENAME gives a free name its shot's balance.
- **Each trim's look is in the session log,** as are a BALANCE's numbers and shots, and nothing there is changed or removed.
- **ADD and REMOVE affect just the shots that they name,** and move no look, balance or version. Any shot can be removed. An ADD is accepted if none of its shots is in another group, and there would be room even if all of them were new.
- **Every shot's group exists,** in any data that this server has saved.
- **Each saved change to a group's look, balances or shots makes an update due** for its subscribers, and so does subscribing, even again. A connection can subscribe to any 256 groups, and can still repeat one of those.

The store also checks every change as the server runs, and saves nothing if it breaks the rules on versions, on balances, on the log, on a shot's group existing, on remembering a shot that leaves, or on making an update due. The bounds of each look and balance are checked as it's loaded.

The proofs start from a request that has been parsed, and end at the lines of a GET, an update or the export. They don't cover:
- How a line's ten numbers are written, including their order.
- The text of SHOW, of LOG or of a one-line reply, such as `OK 2` or `ERR stale 2`.
- What's inside one of the export's corrections, including its shot's name and its values.
- The code that runs a connection, which carries out each request, saves a change before confirming it, and sends the updates that are due.

## What's only tested
- Parsing, refusals at the quotas, the order of a BALANCE's other refusals, the order of shots in a listing, SHOW's and LOG's replies, and the timeouts.
- That a balance starts neutral and then shows just the group's look, and that a folder from before there were balances reads as it did.
- Which renames are accepted in a folder from before there were renames.
- That the swap above works, and refuses a BALANCE that was made before it.
- That a renamed shot has just one of its names after a crash.
- That the export has the same numbers as the monitors. It has been read by an XML parser, but not by a real grading suite.
- That a subscriber ends up on the latest look, and that a stuck one holds nobody up.
- That a confirmed trim is never lost, and that no monitor is shown one that could be. Simulations try crashes, power failures, and a disk that's slow, full or failing.
- That `ERR not_saved` never comes while a change is in doubt, even if tries overlap or the memory is full. One script fails the built server's disk with strace, and is skipped if it can't.
- That every read still works, at its largest, once the session log has filled the memory, with SETs or with balances. A RENAME still works then, and old names can't take the export's memory.
- That `DATA_THERE=1` refuses a folder with no day in it, and that a copy of a stopped day carries on.
- That 64 MB allows 128 connections, and that an export which got `ERR busy` works once the unread ones are closed, or the day has its memory back.
- That the commands above save a whole export or nothing.

Generated requests are run on the whole server, and its replies, pushed updates, log and export are compared with a plain model. Two simulations check at every step that no group is mixed, for monitors and in the export, while colorists race. A third checks that no scene is half balanced, and a fourth that a shot never has two names or none.
