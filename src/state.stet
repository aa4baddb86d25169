// The saved data. A change runs on a draft, which readers see only once all of it is on disk, and
// which is discarded if the change fails. This file has the tables, and its parts have the rest.
part state/rules, state/shots, state/departures, state/trims, state/reads

import server/saved_state
import server/store
import ./balances { Balance, BalanceNumbers }
import ./groups { Group, Version }
import ./looks { Cdl, Look, LookTrim }
import ./names { Name }
import ./rejection { Rejection }

const max_groups = 10_000
pub const max_shots = 10_000
pub const max_shots_per_group = 1_000

data Shot { group: Name }
data ShotIndexes { group: store.Index<Name> }

ShotIndexes is store.Indexes<Name, Shot> {
  fn add_keys(edit self, _name: Name, shot: Shot) { @group.add(shot.group) }
}

// A balance's shots are in byte order, with none twice.
pub type LogKind = set | nudge | balance(balance: Balance, shots: List<Name>)

// An accepted trim, and the look that it left its group with.
pub data LogEntry { at: Moment, kind: LogKind, look: Look }

pub type State {
  groups: store.Table<Name, Group> = store.Table(max_rows: max_groups),
  shots: store.Table<Name, Shot, store.InMemory, ShotIndexes> = store.Table(max_rows: max_shots),
  session_log: store.Table<(Name, Version), LogEntry> = store.Table(),

  // The key is a group and a shot. A row stays when its shot is removed, in case that comes back.
  balances: store.Table<(Name, Name), Balance> = store.Table(),

  // The key is a group and a shot, and the value is the group's version when that shot last left.
  // state/departures.stet says what it's for.
  departures: store.Table<(Name, Name), Version> = store.Table(),
}

pub State is store.Tables

pub const database = saved_state.Database<State>.new()

pub fn State.new() -> State { State {} }

pub fn State.group(self, name: Name) -> Group {
  @groups.get(name) else fail Rejection.no_group(name)
}

pub fn State.count_shots(self) -> Size { @shots.size() }

// How many more shots and groups the quotas allow, together.
pub fn State.count_free_rows(self) -> Int {
  max_shots - @shots.size() + max_groups - @groups.size()
}

pub fn State.count_shots_in(self, group: Name) -> Int { @shots.count_by(it => it.group, group) }

fn State.balance_of(self, group: Name, shot: Name) -> Balance {
  @balances.get((group, shot)) else Balance.neutral()
}

spec fn State.saved_balance(self, group: Name, shot: Name) -> Balance {
  @balances.row((group, shot)) else Balance.neutral()
}
