# On-set look trim server

This is a TCP server for a film set, where colorists adjust the looks of shots while monitors around the stage show them. At the end of the day, it exports the final looks for the grading suite.

Shots are gathered into *groups*, such as every angle of one scene. A group has one *look*, which is an ASC CDL: a slope, an offset and a power for each channel, and a saturation. Each shot also has a *balance*, which keeps its camera matched to the others. A change to a look or a balance is a *trim*, and each one raises the group's *version*. A group's shots are never seen at different versions, and every change is on disk before anyone sees it.

## Running a day
Build the server with `stet build`. Then start it with an address and a folder for the shooting day, which may run past midnight:

```sh
tmp/main --listen 127.0.0.1:9000 --data data/day-01
```

Any client that sends lines over TCP can talk to it. In another terminal, in bash, connect as a colorist, put two shots in the group sc12, and trim them:

```bash
exec 3<> /dev/tcp/127.0.0.1/9000
ask() { echo "$*" >&3; read -r reply <&3; echo "$reply"; }

ask ADD sc12 12A 12B
ask SET sc12 0 1.1 1 0.9 0 0 0 1 1 1 1.2    # Give the group a look.
ask NUDGE sc12 0 0 0 0 0.01 0 0 0 0 0 0     # This names an old version.
ask NUDGE sc12 1 0 0 0 0.01 0 0 0 0 0 0     # Raise the red offset.
```

Each trim names the version that you were looking at, and each reply gives the group's version now. The first nudge is refused, since the SET had already moved the group on:

```text
OK 0
OK 1
ERR stale 1
OK 2
```

To see what a monitor sees, subscribe on a second connection. Then match 12B's camera to the other, with more red and half the saturation:

```bash
exec 4<> /dev/tcp/127.0.0.1/9000
echo SUBSCRIBE sc12 >&4
head -n 4 <&4

ask BALANCE sc12 2 1.1 1 1 0 0 0 0.5 12B
head -n 3 <&4
```

The monitor is sent the whole group at once, and again after the trim:

```text
OK
UPDATE sc12 2 2
12A sc12 2 1.100000 1.000000 0.900000 0.010000 0.000000 0.000000 1.000000 1.000000 1.000000 1.200000
12B sc12 2 1.100000 1.000000 0.900000 0.010000 0.000000 0.000000 1.000000 1.000000 1.000000 1.200000
OK 3
UPDATE sc12 3 2
12A sc12 3 1.100000 1.000000 0.900000 0.010000 0.000000 0.000000 1.000000 1.000000 1.000000 1.200000
12B sc12 3 1.210000 1.000000 0.900000 0.010000 0.000000 0.000000 1.000000 1.000000 1.000000 0.600000
```

Finally, save the day's looks. These commands replace day-01.ccc only if the whole export arrives:

```bash
exec 3<> /dev/tcp/127.0.0.1/9000
echo EXPORT >&3
read -r status lines <&3 && [ "$status" = OK ] &&
  head -n "$lines" <&3 > day-01.part && [ "$(wc -l < day-01.part)" -eq "$lines" ] &&
  mv day-01.part day-01.ccc || { echo "The export wasn't saved" >&2; false; }
```

Stop the server with Ctrl-C. Before you start it again on a real day, read "Carrying on a day" below.

## The protocol
A request is one line of words, which ends in LF or CR LF. A name is 1 to 64 ASCII letters, digits, `_`, `-` and `.`.

VALUES is ten numbers: the red, green and blue slopes, then the three offsets, the three powers and the saturation. Slopes and powers are at least 0, and the saturation is from 0 to 4. A *shot line* is `SHOT GROUP VERSION VALUES`.

NUMBERS is a balance: the red, green and blue gains (0 to 10), three lifts (−1 to 1) and a saturation factor (0 to 4). It starts neutral, at `1 1 1 0 0 0 1`. A shot shows its balance under its group's look:
- slope = gain × the group's slope
- offset = lift × the group's slope + the group's offset
- power = the group's power
- saturation = factor × the group's saturation, stopping at 4

So a group's shots share one version, but may differ in values. **Start a SET from SHOW's values, and not a shot's,** or that shot's balance will be applied twice.

| Request | What it does | Reply |
|-|-|-|
| `ADD GROUP SHOT…` | Puts shots in a group. A new group has the neutral look, at version 0 | `OK VERSION` |
| `REMOVE SHOT` | Takes a shot out of its group. It has its balance again if it's added back, even after a restart, and starts neutral in any other | `OK` |
| `RENAME SHOT NEW` | Gives a shot a name that no shot has now. It keeps its group and its balance, and the old name is left as REMOVE leaves it. It isn't a trim, so it raises no version and LOG doesn't list it. It needs no room under the quotas | `OK VERSION` |
| `SET GROUP VERSION VALUES` | Gives the group's own look new values. VERSION is the one you were looking at | `OK NEW_VERSION` |
| `NUDGE GROUP VERSION VALUES` | Adds to its values. Slopes and powers stop at 0, and the saturation at 0 and 4 | `OK NEW_VERSION` |
| `BALANCE GROUP VERSION NUMBERS SHOT…` | Replaces the balance of 1 to 100 of the group's shots, all or nothing. It's a trim too | `OK NEW_VERSION` |
| `GET SHOT…` | Reads any shots, all at one moment | `OK N`, and N shot lines |
| `SHOW GROUP` | Reads the group's own look and its shots' balances, all at one moment | `OK N`, and N lines: `GROUP VERSION VALUES`, then `SHOT NUMBERS` for each shot in byte order |
| `SUBSCRIBE GROUP` | Sends an update now, even if it's a repeat, and whenever the group is trimmed or its shots change | `OK` |
| `UNSUBSCRIBE GROUP` | Stops those updates | `OK` |
| `LOG GROUP VERSION` | Lists the group's next 1,000 trims after that version, each with the look or the balance that it left | `OK N`, and N lines of `VERSION TIME set\|nudge VALUES` or `VERSION TIME balance NUMBERS SHOT…`, with each shot once, in byte order |
| `EXPORT` | Writes every shot's current values as a .ccc file. A removed shot isn't exported | `OK N`, and the file's N lines |

An update is `UPDATE GROUP VERSION N` and N shot lines, one for each of the group's shots. It may come between two replies, but never inside one. A monitor that falls behind first gets the updates that the network already holds, which can be thousands, and then skips to the latest version. So it should read all that has arrived before it draws.

### Errors
A refused request changes nothing, apart from one that's left in doubt by `ERR maybe_saved`.

| Error | Meaning |
|-|-|
| `ERR stale VERSION` | The group is at this version, and not the one that you named |
| `ERR range` | A SET or a BALANCE is out of bounds, or a trim would take the group's own look past ±1,000,000 |
| `ERR no_group GROUP`, `ERR no_shot SHOT` | It doesn't exist |
| `ERR taken SHOT GROUP` | The shot is in that other group. For a RENAME, a shot in that group has the new name, even if it's the same shot |
| `ERR recently_used NEW GROUP` | A RENAME's new name has had other values in that group at its current version, or the server can't rule that out |
| `ERR args`, `ERR bad_name`, `ERR bad_number` | There are too few or too many arguments, or one is malformed |
| `ERR full` | There's room for 10,000 groups, 10,000 shots, 1,000 shots in a group and 256 subscriptions on a connection |
| `ERR not_saved` | The disk or memory is full or failing, and no change is in doubt |
| `ERR maybe_saved` | The disk failed as a change was saved, which leaves that change in doubt. Until the server next saves a change or restarts, every connection gets this in place of `ERR not_saved` |
| `ERR unknown`, `ERR too_long`, `ERR busy` | The line isn't a command, it's over 65,130 bytes, or the server has no room for the connection or its reply (see "Memory and connections"). The connection is then closed |

### Sending a change again
A change that's in doubt isn't shown, and **may still turn up after a restart.** After `ERR maybe_saved` or a lost connection, it's safe to send the same trim again, since it's stale if it landed. These replies to the repeat settle the matter:
- `OK`: it has landed, once.
- `ERR stale` with a later version than you named: it has landed or never will, and `LOG` shows which.
- `ERR not_saved`: if the server doesn't show the change now, it never will.

Another `ERR maybe_saved` settles nothing, and nor does any other refusal, or a read that doesn't show the change. But once the server has restarted, or has saved anyone's later change, what it shows is final. A RENAME that's sent again then gets `ERR no_shot` if it landed, so long as nobody has used the old name since. All of this is about a first try that the server had begun. It can't know of one that's still on its way, or behind other requests on a lost connection.

### Reusing a name
A shot, a group and a version always mean the same values. So once a name has left a group, by REMOVE or RENAME, a shot that shows other values can't take it until the group's next trim, and gets `ERR recently_used`. Any trim will do, even `NUDGE GROUP VERSION 0 0 0 0 0 0 0 0 0 0`. A RENAME is checked for `no_shot`, then `taken`, and then that.

**To swap two mislabeled cameras** with one trim, give both of them spare names first. Here sc12 is at version 1, and `>` marks what the client sends:

```text
> RENAME 12A x
OK 1
> RENAME 12B y
OK 1
> NUDGE sc12 1 0 0 0 0 0 0 0 0 0 0
OK 2
> RENAME x 12B
OK 2
> RENAME y 12A
OK 2
```

Make that trim even if both shots are neutral, when the renames would be accepted without it. A BALANCE that's on its way under the old names then gets `ERR stale`, and can't land on the wrong camera.

## Limits and warnings
There's no sign-in or encryption, so anyone who can reach the port may trim, even a monitor. Listen only on a network that you trust.

### Carrying on a day
A new folder starts an empty day, **even if its name is just mistyped.** Without `--data`, the folder is named data. So after a day's first start, always start it with `DATA_THERE=1`:

```sh
DATA_THERE=1 tmp/main --listen 127.0.0.1:9000 --data data/day-01
```

That carries on the day's session, after a stop, a kill or a power failure, with nothing to repair. If the folder holds no day, the server exits with code 2 and never listens. It can't tell that you've named another day's folder.

**Don't move, replace or edit the folder or its files while the day is in use,** which includes the time between a kill and the next start. The server may not notice. If a copy is put in the folder's place while it runs, a trim can be confirmed and then lost. If a file is cut short after a kill, or an older copy is put back, it starts from an earlier version, and uses the later ones again for other values.

To back up a day or take it to another disk, first stop the server with Ctrl-C or SIGTERM, and wait for it to exit. Then copy the whole folder, and carry on in just one of the two, with `DATA_THERE=1`.

### Memory and connections
Set the server's memory with `STET_MEMORY`. Otherwise it's the container's limit, or the whole machine's memory.

```sh
STET_MEMORY=256M tmp/main --listen 127.0.0.1:9000 --data data/day-01
```

The whole day is kept in memory, including the log of its trims. Give the server at least 64 MB, and 200 MB more for each million trims in a day. A BALANCE takes about 200 bytes more for each shot that it names, and a RENAME or a REMOVE takes up to about 200.

**Each MB allows two connections, even idle ones,** so 64 MB allows 128. There can be no more than three quarters of the limit on open files (`ulimit -Hn`), and one public Internet address may be held to half of them. The next client gets `ERR busy` and is closed, unless it can take the place of one that has never sent anything. The others carry on, and once one has left, a new one is served.

**An export needs 2 KB of free memory for each shot,** which is 20 MB for a full day. It waits up to 30 seconds for that, and then gets `ERR busy`. It doesn't wait if its client has closed its sending side, as a pipe into netcat may. The same goes for a large GET, SHOW, LOG or update, though they need less. Nothing is lost. Trims stop in time to leave that memory free, so look for one of these causes:

| Cause | How to get the export |
|-|-|
| Other clients asked for exports or other large replies, and haven't read them. A few can be enough in a full 64 MB | Close those clients, and ask again. If you can't find them, restart the server, which closes every connection |
| The day was started again with less memory than it had before | Restart it with at least as much as it had |
| Every connection is taken, in which case the refusal comes at once | Close one, or restart with more memory |

### Folders from older builds
The server carries on a day that an older build began.
- **If that build had no BALANCE,** every shot starts with a neutral balance, and shows what it showed before.
- **If it had no RENAME,** it didn't note which names left a group. So until a group's next trim, every name counts as having left it, with the balance that was kept for it or else a neutral one. A balanced shot may have to wait for a trim even to take a fresh name, so a swap needs another trim before the spare names.

## What's proved and what's tested
### Proved
The proofs take the library's store to work as it's documented. A change that they call accepted can still be refused if the disk or memory is full or failing.
- **Shots are never mixed.** In one reply, update or export, each shot has its group's current version, and shows its own balance under the current look. Its values follow the four formulas to the nearest millionth.
- **No shot is left out** of a GET, an update, the export or what SHOW gathers, and none is added.
- **An accepted trim raises its group's version by exactly one,** changes no other group, and leaves its look in the session log, where nothing is ever changed. A trim that names any other version changes nothing, and is refused with the current one. A valid one from the current version is accepted.
- **Values stay in bounds.** No slope or power is below zero, and no saturation is outside 0 to 4. A nudge stops at those bounds, and a SET outside them is refused.
- **Looks, balances and shots change only as asked.** A SET or a NUDGE gives the look its rounded numbers or adds them, and changes no balance. A BALANCE gives its rounded numbers to just the shots that it names. ADD and REMOVE affect just their own shots, and move no look, balance or version. A RENAME moves a shot to its new name in one change, and every shot shows what it did before.
- **A shot, a group and a version always mean the same values,** even if the shot leaves and its name is used again, or it left under an older build.
- **Each saved change to a group makes an update due** for its subscribers, and so does subscribing.

As the server runs, the store also checks every change against the rules in src/state/rules.stet, and saves nothing if one is broken. `stet prove --list-claims` lists every claim in full.

### Only tested
The proofs start from a request that has been parsed, and end at the lines of a GET, an update or the export. These are only tested:
- **The text.** That's parsing, how numbers are written, the order of shots in a listing, the text of SHOW, LOG and one-line replies, and what's inside each of the export's corrections. The export has been read by an XML parser, but not by a real grading suite.
- **The code that runs a connection.** It carries out each request, saves a change before confirming it, sends the updates that are due and keeps the timeouts. So it's only tested that a subscriber ends up on the latest look, and that a stuck one holds nobody up.
- **Failures.** Simulated crashes, power failures and bad disks lose no confirmed trim, show none that could be lost, and leave a renamed shot with one name. `ERR not_saved` never comes while a change is in doubt. One script fails the built server's disk with strace, and is skipped if it can't.
- **Some refusals and defaults.** These are refusals at the quotas, the order of a BALANCE's other refusals, which names count as recently used, and that a balance starts neutral.
- **Limits and older folders.** Every read still works at its largest once the memory is full. Folders from older builds are recognized, and read as they did.
- **This page's advice.** Tests follow the example, the swap, carrying on a day and the remedies for `ERR busy`.

Generated requests are also run on the whole server and compared with a plain model. Other simulations check at every step that no group is mixed or half balanced while colorists race.
