# Notes

## Rules that must always hold
1. I never see two shots of one group at different look versions, in a reply, an update or an export.
2. Each trim that's accepted raises its group's version by exactly one, even if it changes no value, and nothing else moves a version. A SET, a NUDGE and a BALANCE are all trims.
3. A trim made from a stale version changes nothing, and I'm told the current version. So I never overwrite a look that I haven't seen.
4. No slope or power is ever below zero, and the saturation is always from 0 to 4, in a group's look and in a shot's values.
5. A change that was confirmed is never lost, and a monitor never shows one that could be.
6. A subscribed monitor always ends up on its group's latest look, and a stuck one holds nobody up.
7. The export has every shot. There and on the monitors, a shot shows exactly its own balance under its group's look at the version shown.
8. A given shot, group and version always mean the same values, whichever build began the day.
9. A SET or a NUDGE never alters a balance, and a BALANCE never alters the group's look or any other shot's values.
10. A RENAME changes no shot's values. No update, SHOW or export has the shot under both names, or under neither, even after a crash.
11. If I repeat a change whose first try the server had begun, and I get `ERR not_saved`, and the server doesn't show that change, it never turns up later, even after a restart.

## Other rules
These are the ones that neither SPEC.md nor README.md gives.

### Values
- Every value is rounded to six decimal places when a trim is applied, before its range is checked. So a nudge of less than half a millionth has no effect.
- Each of a shot's values is worked out exactly, and rounded once. An exact half may go either way, and the result may pass ±1,000,000.
- A power of 0 is allowed and exported, though ASC CDL asks for one above zero.

### Shots and groups
- A group is never removed, even when it's empty, so none of its versions is used twice.
- ADD leaves alone a shot that's already in the group. A shot that was in another group takes the new one's look and version, which may be lower.
- A renamed shot's balance, even a neutral one, replaces any that was kept for the new name in that group. Balances kept in other groups stay as they are, and the log's earlier lines keep the names that they had.

### Requests and replies
- Commands and names are case-sensitive. An empty line isn't a command, so it closes the connection.
- A request names at most 1,000 shots. A name that's repeated counts each time, as it does toward a BALANCE's 100. A GET that names an unknown shot is refused whole.
- A BALANCE that's well formed gets the first refusal that applies: `no_group`, `stale`, `no_shot` or `taken` for the first named shot that isn't in the group, and then `range`.
- A trim or a RENAME gets `not_saved` or `maybe_saved` only if no other refusal applies.
- `not_saved` waits for the changes that are being saved at that moment, in case one is left in doubt. Any later change that gets `OK` ends a doubt, even an ADD that adds nothing.
- Updates and the export list shots in the byte order of their names. The log's times are in UTC.
- A group has to exist before it's subscribed to. Two of its updates in a row may have the same version, if its shots have changed.
- A connection with no subscription is closed after an hour of silence. Any connection is closed if a request takes 30 seconds to arrive, or if it reads nothing for a minute while the server has more to send than the network will hold.

### Memory
- The session log and the balances have no quota. Trims get `ERR not_saved` once those fill the disk, or their share of the memory, which is 70% less about 30 MB. Reads and the export still work then. So do ADD and REMOVE, unless it's the disk that's full.
- What's kept of removed and renamed shots' old names counts toward that share, and may go a few MB past it. So a RENAME still works when the log is full, and gets `ERR not_saved` once that's gone too. A REMOVE then works without noting the name, so every name counts as having left that group until its next trim.
