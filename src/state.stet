// The saved data. A change runs on a draft, which readers see only once all of it is on disk, and
// which is discarded if the change fails.
import server/saved_state
import server/store
import ./names { Name }
import ./rejection { Rejection }

pub const max_shots = 10_000
pub const max_shots_per_group = 1_000

data Shot { group: Name }
data ShotIndexes { group: store.Index<Name> }

ShotIndexes is store.Indexes<Name, Shot> {
  fn add_keys(edit self, _name: Name, shot: Shot) { @group.add(shot.group) }
}

pub type State {
  shots: store.Table<Name, Shot, store.InMemory, ShotIndexes> = store.Table(max_rows: max_shots),
}

pub State is store.Tables

pub const database = saved_state.Database<State>.new()

pub State is saved_state.Stored {
  fn rules(_before: State, _after: State, edit _tx: saved_state.Tx) {}
}

pub fn State.count_shots_in(self, group: Name) -> Int { @shots.count_by(it => it.group, group) }

// Puts shots in a group. It's safe to repeat, since a shot that's already there is left alone.
pub fn State.add_shots(edit self, group: Name, shots: [Name]) {
  for name in shots {
    if @shots.get(name) is some(shot) {
      if shot.group != group { fail Rejection.taken(name, shot.group) }
      continue
    }

    if @shots.size() >= max_shots or @count_shots_in(group) >= max_shots_per_group {
      fail Rejection.full
    }

    @shots.insert(name, Shot { group })
  }
}
