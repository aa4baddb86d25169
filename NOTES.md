# Notes

## Open questions about the spec
- **What is saturation's allowed range?** The spec doesn't say. It's 0 to 4 here.
- **Can two shots of one group have different values?** Every trim goes to a whole group, and the spec gives no other way to change a look. So here they can't: a shot shows its group's look, even if it joined late.
- **What is "the day"?** Here it's one data folder, so a night shoot can run past midnight. Start each shooting day on a new folder.
- **Who may trim?** The spec has no sign-in, so anyone who can reach the port may, even a monitor.
- **May a power be exactly zero?** The spec says "at least zero", so it may, and it's exported as it is. ASC CDL asks for a power above zero, so a grading suite may refuse such a look.
- **Should the session log move to the disk?** It's in memory, so a client that trims without pause can fill it, and then nobody can trim until the server gets more memory or a new folder. Stet's tables on disk would lift that limit, but they're experimental.
- **Should a folder with no session be refused?** A mistyped `--data` starts an empty day, with only a warning in the server's log. Setting `DATA_THERE=1` makes it refuse, but then a new day can't start.
- **Should a removed shot be exported?** Here it isn't, so a shot that's removed to clear the monitors is missing from the day's file.

## Rules that must always hold
1. I never see two shots of one group at different look versions, in a reply, an update or an export.
2. Each trim that's accepted raises its group's version by exactly one, and nothing else moves it.
3. A trim made from a stale version changes nothing, and I'm told the current version. So I never overwrite a look that I haven't seen.
4. No slope or power is ever below zero, and the saturation never leaves its range.
5. A trim that was confirmed is never lost, and a monitor never shows one that could be.
6. A subscribed monitor always ends up on its group's latest look, and a stuck one holds nobody up.
7. The export has every shot, with exactly the values that the monitors show.

## Other rules
- Every value is rounded to six decimal places when a trim is applied, before its range is checked. So a nudge of less than half a millionth has no effect.
- A trim that leaves the values as they were still raises the version.
- Adding or removing a shot doesn't change a version, so two updates in a row may have the same one.
- A group is never removed, even when it's empty, so none of its versions is used twice.
- A shot that's removed and added to another group takes that group's look and version, which may be lower.
- ADD is all or nothing, and leaves alone a shot that's already in the group.
- A request names at most 1,000 shots. A GET that names an unknown one is refused whole.
- Commands and names are case-sensitive. An empty line isn't a command, so it closes the connection.
- Updates and the export list shots in the byte order of their names. The log's times are in UTC.
- A group has to exist before it's subscribed to. Subscribing again sends its update again.
- A connection with no subscription is closed after an hour of silence. Any connection is closed if a request takes 30 seconds to arrive, or if it reads nothing for a minute while the server has more to send than the network will hold.
- The session log has no quota. Trims get `ERR not_saved` once it fills the disk, or its share of the memory, which is 70% less about 30 MB. Reads and the export still work then. So do ADD and REMOVE, unless it's the disk that's full.
