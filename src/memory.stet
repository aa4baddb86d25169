// The day's memory budget: what each reply takes to write, and what the saved data has to leave
// free so that the largest reply still fits. README.md and NOTES.md give figures that follow from
// these.
import server/config
import ./state { Departure, LogEntry, max_shots, State }

// The listener works out from this how many connections it can take.
pub const per_connection = 256 << 10

// ## Replies

// A line has two names, a version and ten numbers, and is copied as the reply grows.
const per_line = 1024

// A growing reply's old and new copies can take three times its size.
const per_name_byte = 3

// A shot takes about 500 bytes of the export, which are copied as the text grows.
const per_exported_shot = 2048

// No reply needs more than a full day's export, not even a page of balances from the log.
const for_largest_reply = max_shots * per_exported_shot

pub fn for_lines(count: Int) -> Int { count * per_line }

pub fn for_export(state: State) -> Int { state.count_shots() * per_exported_shot }

pub fn for_log_line(entry: LogEntry) -> Int {
  match entry.kind {
    :set | :nudge => per_line
    :balance(_, shots) => per_line + shots.sum(shot => shot.size * per_name_byte)
  }
}

// ## Saved data
// Shots and groups have quotas, and are never refused for memory. The log, the balances and old
// names have none, so they stop growing while there's still room for everything else.

// A stored shot takes about 350 bytes, and a group takes less.
const per_row = 384

// Trims leave this much for each shot and a group, which is more than those two rows need. Old
// names may use the difference, so a name can still be corrected once the log is full.
const per_shot_and_group = 1024

pub fn has_room_for_trim() -> Bool {
  config.has_memory_for_growth(for_largest_reply + max_shots * per_shot_and_group)
}

pub fn has_room_for_old_name(state: State) -> Bool {
  config.has_memory_for_growth(for_largest_reply + state.count_free_rows() * per_row)
}

// A REMOVE is never refused for memory, so it goes without its note if there's no room for one.
pub fn choose_departure(state: State) -> Departure {
  if has_room_for_old_name(state) { :noted } else { :unnoted }
}
