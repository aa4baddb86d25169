# Notes

## Open questions about the spec
1. **Is it enough that rule 13 covers a first try that the server had begun?** If a connection is given up with no reply, its request may still be in the network, or behind others on that connection. A repeat could get `ERR not_saved` from a full disk, and the first try could arrive once there's room. Ruling that out would take an id on each request. It can't happen after `ERR maybe_saved`.

## Rules that must always hold
1. I never see two shots of one group at different look versions, in a reply, an update or an export.
2. Each trim that's accepted raises its group's version by exactly one, and nothing else moves it. A BALANCE is a trim.
3. A trim made from a stale version changes nothing, and I'm told the current version. So I never overwrite a look that I haven't seen.
4. No slope or power is ever below zero, and the saturation never leaves its range.
5. A trim that was confirmed is never lost, and a monitor never shows one that could be.
6. A subscribed monitor always ends up on its group's latest look, and a stuck one holds nobody up.
7. The export has every shot, with exactly the values that the monitors show.
8. Every shot, on the monitors and in the export, shows exactly its own balance under its group's look at the version shown, with no negative slope or power, and a saturation from 0 to 4.
9. A given shot, group and version always mean the same values, whichever build began the day.
10. Trimming a group never alters a balance, and balancing shots never alters the group's look or any other shot's values.
11. A renamed shot shows exactly the values that it showed before, and no other shot's values change.
12. No update, SHOW or export has a renamed shot under both names, or under neither, even after a crash.
13. If I repeat a change and get `ERR not_saved`, and the server doesn't show that change, it never turns up later, even after a restart.

## Other rules
- Saturation runs from 0 to 4.
- A day is a data folder, so a night shoot can run past midnight.
- There's no sign-in, so anyone who can reach the port may trim, even a monitor.
- A power of 0 is allowed and exported, though ASC CDL asks for one above zero.
- A removed shot isn't exported.
- Each of a shot's values is worked out exactly, and rounded once to six places. An exact half may go either way. The limit of ±1,000,000 is on the group's own look, so a shot's values may pass it.
- A balance belongs to that shot in that group, and starts neutral, also in a folder from before there were balances. A shot that's removed and added back has it again, even after a restart.
- A RENAME leaves the old name as REMOVE would, with its balance kept. The shot's balance, even a neutral one, replaces any that was kept for the new name in that group. Balances kept in other groups stay as they are.
- A RENAME isn't a trim, so LOG doesn't list it, and earlier lines keep the names that they had. It's saved before it's confirmed or shown, and needs no room under the quotas on shots.
- A RENAME that's well formed gets the first refusal that applies: `no_shot`, `taken` if any shot has the new name, `recently_used`, and then `not_saved`.
- A RENAME gets `recently_used` if the new name has had other values in that group at its current version. In a group that hasn't been trimmed since a build from before RENAME wrote it, every name counts as having been there, with its kept balance, or neutral if it has none.
- A BALANCE that's well formed gets the first refusal that applies: `no_group`, `stale`, `no_shot` or `taken` for the first named shot that isn't in the group, `range`, and then `not_saved`.
- Wherever these notes say `not_saved`, it's `maybe_saved` while a change is in doubt. So it waits for the changes that are being saved at that moment. Any later change that gets `OK` ends the doubt, even an ADD that adds nothing.
- Every value is rounded to six decimal places when a trim is applied, before its range is checked. So a nudge of less than half a millionth has no effect.
- A trim that leaves the values as they were still raises the version.
- Adding, removing or renaming a shot doesn't change a version, so two updates in a row may have the same one.
- A group is never removed, even when it's empty, so none of its versions is used twice.
- A shot that's removed and added to another group takes that group's look and version, which may be lower.
- ADD is all or nothing, and leaves alone a shot that's already in the group.
- A request names at most 1,000 shots, and a BALANCE at most 100. A name that's repeated counts each time. A GET that names an unknown one is refused whole.
- Commands and names are case-sensitive. An empty line isn't a command, so it closes the connection.
- Updates and the export list shots in the byte order of their names. The log's times are in UTC.
- A group has to exist before it's subscribed to. Subscribing again sends its update again.
- A connection with no subscription is closed after an hour of silence. Any connection is closed if a request takes 30 seconds to arrive, or if it reads nothing for a minute while the server has more to send than the network will hold.
- The session log and the balances stay in memory, and have no quota. Trims get `ERR not_saved` once they fill the disk, or their share of the memory, which is 70% less about 30 MB. Reads and the export still work then. So do ADD and REMOVE, unless it's the disk that's full.
- What's kept of removed and renamed shots' old names counts toward that share, and may go a few MB past it. So a RENAME still works when the log is full, and gets `ERR not_saved` once that's gone too. A REMOVE then works without noting the name, so every name counts as having been in that group until its next trim.
